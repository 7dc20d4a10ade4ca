// Moves topics within the order, which is the only way that a core number changes.
//
// Labels leave gaps, so a move usually writes only the topics that move. When a gap runs out, the
// labels around it are spread out again, as in Bender and others' "Two simplified algorithms for
// maintaining order in a list". That takes a logarithmic number of writes for each move on average.
import ./graph { Standing, Topic, order_index }
import ./mirror { Mirror }
import ./pager { Pager }
import ./snapshot { Index, Standings, are_distinct }

const label_bits = 62
pub const label_limit = 1 << label_bits

// No new gap is wider than this, so that moves to either end don't use up the labels.
const widest_gap = 1 << 20

// Where to put topics among those that have their new core number.
pub type Place = first | last | after(Topic)

// The index has just the topics with a number above 0, apart from those that are being moved.
pub spec fn is_indexed(standings: Standings, index: Index, moving: [Topic]) -> Bool {
  (every topic: Topic {
    (core, label) = (standings.core(topic), standings.label(topic))
    if core > 0 and not moving.has(topic) {
      0 <= label < label_limit and index.get(core, label) == topic
    }
  })
    and every core: Int, label: Int {
      if index.get(core, label) is some(topic) {
        core > 0
          and not moving.has(topic)
          and standings.core(topic) == core
          and standings.label(topic) == label
      }
    }
}

// The topics have this number, and are in this sequence. All others keep their numbers and their
// order, and no count has changed. But a topic that goes to 0 is forgotten.
pub spec fn is_moved(was: Standings, now: Standings, topics: [Topic], core: Int) -> Bool {
  (every topic: Topic {
    (before, after) = (was.of(topic), now.of(topic))
    if core == 0 and topics.has(topic) {
      after == Standing {}
    } else {
      after.core == (if topics.has(topic) { core } else { before.core })
        and after.later == before.later
        and after.support == before.support
    }
  })
    and (every a: Topic, b: Topic {
      if not topics.has(a) and not topics.has(b) { now.precedes(a, b) == was.precedes(a, b) }
    })
    and (core == 0 or every j in 0..topics.size {
      every i in 0..j { now.precedes(topics[i], topics[j]) }
    })
}

// A topic that stays where it is comes before this place.
pub spec fn is_before(standings: Standings, topic: Topic, place: Place) -> Bool {
  match place {
    :first => false
    :last => true
    :after(previous) => not standings.precedes(previous, topic)
  }
}

// Of the others at this number, the topics come after just those that had a label up to `low`.
spec fn is_put_after(was: Standings, now: Standings, topics: [Topic], core: Int, low: Int) -> Bool {
  every topic: Topic, other: Topic {
    if topics.has(topic) and not topics.has(other) and was.core(other) == core {
      now.precedes(other, topic) == (was.label(other) <= low)
    }
  }
}

// Gives these topics a core number, and puts them side by side, in this sequence. It may change the
// labels of other topics that have that number, so read their standings again afterward.
pub fn move(edit pager: Pager, edit mirror: Mirror, topics: [Topic], core: Size, place: Place) {
  spec was = old mirror.standings
  proved require if mirror.agrees { is_indexed(was, mirror.index, []) and are_distinct(topics) }
  proved require if mirror.agrees and place is :after(previous) {
    was.core(previous) == core and not topics.has(previous)
  }

  claim if mirror.agrees { old mirror.agrees }
  claim if succeeds and mirror.agrees {
    is_indexed(mirror.standings, mirror.index, []) and is_moved(was, mirror.standings, topics, core)
  }

  claim if succeeds and mirror.agrees and core > 0 {
    every topic: Topic, other: Topic {
      if topics.has(topic) and not topics.has(other) and was.core(other) == core {
        mirror.standings.precedes(other, topic) == is_before(was, other, place)
      }
    }
  }

  if topics.is_empty() { return }
  for done, topic in topics {
    invariant if mirror.agrees {
      old mirror.agrees and is_indexed(was, mirror.index, topics[..done])
    }

    standing = mirror.standing(edit pager, topic)
    if (standing.core - core).abs() > 1 { panic("a core number moves by at most one") }
    mirror.delete_label(edit pager, standing.core, standing.label)
  }

  if core == 0 {
    for done, topic in topics {
      invariant every other: Topic {
        mirror.standings.of(other)
          == if topics[..done].has(other) { Standing {} } else { was.of(other) }
      }

      mirror.delete_standing(edit pager, topic)
    }

    return
  }

  previous = match place {
    :first => none
    :last => mirror.last_label(edit pager, core)
    :after(topic) => some(mirror.standing(edit pager, topic).label)
  }

  // Those that come before the place are just those with a label up to this one.
  prove if mirror.agrees {
    every other: Topic {
      if not topics.has(other) and was.core(other) == core {
        is_before(was, other, place) == (was.label(other) <= (previous else -1))
      }
    }
  }

  insert(edit pager, edit mirror, topics, core, previous)
}

// Puts topics that are out of the index back in, after the label `previous`, or else first.
fn insert(edit pager: Pager, edit mirror: Mirror, topics: [Topic], core: Size, previous: Int?) {
  spec was = old mirror.standings
  proved require core > 0 and topics.size > 0
  proved require if mirror.agrees {
    is_indexed(was, mirror.index, topics)
      and are_distinct(topics)
      and 0 <= (previous else 0) < label_limit
  }

  claim if mirror.agrees { old mirror.agrees }
  claim if succeeds and mirror.agrees {
    is_indexed(mirror.standings, mirror.index, [])
      and is_moved(was, mirror.standings, topics, core)
      and is_put_after(was, mirror.standings, topics, core, previous else -1)
  }

  low = previous else -1
  high = mirror.next_label(edit pager, core, low)
  step = min(((high else label_limit) - low) / (topics.size + 1), widest_gap)
  if step == 0 { return spread(edit pager, edit mirror, topics, core, low) }

  start = match (previous, high) {
    (some(label), _) => label + step
    (none, some(label)) => label - step * topics.size
    (none, none) => (label_limit - step * topics.size) / 2
  }

  // The new labels all fit in the gap.
  prove if mirror.agrees {
    step > 0 and low < start and start + (topics.size - 1) * step < (high else label_limit)
  }

  assign(edit pager, edit mirror, topics, core, start, step)
}

pub fn highest_core(edit pager: Pager) -> Size {
  key = order_index.last_before(edit pager, [Int.max_value(), 0]) else return 0
  key[0]
}

// Visits each topic that has links and a core number of at least `lowest`, in the order.
pub fn each_from(edit pager: Pager, lowest: Int, visit: fn(Topic, Size)) {
  order_index.scan(edit pager, [lowest, 0], (key, value) => {
    visit(value[0], key[0])
    true
  })
}

// Makes room for the topics after the label `low`, by relabeling the smallest aligned range around
// it that's sparse enough.
fn spread(edit pager: Pager, edit mirror: Mirror, topics: [Topic], core: Size, low: Int) {
  spec was = old mirror.standings
  proved require core > 0 and topics.size > 0
  proved require if mirror.agrees {
    is_indexed(was, mirror.index, topics) and are_distinct(topics) and -1 <= low < label_limit
  }

  claim if mirror.agrees { old mirror.agrees }
  claim if succeeds and mirror.agrees {
    is_indexed(mirror.standings, mirror.index, [])
      and is_moved(was, mirror.standings, topics, core)
      and is_put_after(was, mirror.standings, topics, core, low)
  }

  for bits in 1..=label_bits {
    invariant identical(mirror.standings, was) and identical(mirror.index, old mirror.index)
    invariant if mirror.agrees { old mirror.agrees }

    size = 1 << bits
    start = max(low, 0) / size * size
    members = mirror.labeled(edit pager, core, start, start + size)
    total = members.size + topics.size
    if total > size / total and bits < label_bits { continue }

    prove if mirror.agrees { 0 <= start <= low + 1 and low < start + size <= label_limit } by {
      cases bits
    }

    relabel(edit pager, edit mirror, topics, core, low, start, size, members)
    return
  }
}

// Shares out `size` labels from `start` on, among the members that have them and the topics.
fn relabel(
  edit pager: Pager,
  edit mirror: Mirror,
  topics: [Topic],
  core: Size,
  low: Int,
  start: Int,
  size: Int,
  members: [(Int, Topic)],
) {
  spec was = old mirror.standings
  proved require core > 0 and topics.size > 0 and members.size + topics.size <= size
  proved require if mirror.agrees {
    is_indexed(was, mirror.index, topics)
      and are_distinct(topics)
      and mirror.index.is_range(core, start, start + size, members)
      and 0 <= start <= low + 1
      and low < start + size <= label_limit
  }

  claim if mirror.agrees { old mirror.agrees }
  claim if succeeds and mirror.agrees {
    is_indexed(mirror.standings, mirror.index, [])
      and is_moved(was, mirror.standings, topics, core)
      and is_put_after(was, mirror.standings, topics, core, low)
  }

  others = members.map(((_, topic)) => topic)
  for done, (label, _) in members {
    invariant if mirror.agrees { is_indexed(was, mirror.index, topics + others[..done]) }

    mirror.delete_label(edit pager, core, label)
  }

  split = members.partition_point(((label, _)) => label <= low)
  all = others[..split] + topics + others[split..]
  step = size / all.size
  prove if mirror.agrees {
    every i, other in others {
      was.core(other) == core
        and was.label(other) == members[i].0
        and not topics.has(other)
        and (i < split) == (was.label(other) <= low)
    }
  }

  prove if mirror.agrees {
    every other: Topic {
      if was.core(other) == core and not topics.has(other) {
        others.has(other) == (start <= was.label(other) < start + size)
      }
    }
  }

  assign(edit pager, edit mirror, all, core, start + step / 2, step)
  spec now = mirror.standings
  prove every other: Topic { all.has(other) == (topics.has(other) or others.has(other)) }

  prove if mirror.agrees {
    every j in 0..others.size {
      every i in 0..j { now.precedes(others[i], others[j]) }
    }
  }

  prove if mirror.agrees {
    every a in others {
      every b in others { now.precedes(a, b) == was.precedes(a, b) }
    }
  }

  prove if mirror.agrees {
    every topic in topics {
      every other in others { now.precedes(other, topic) == (was.label(other) <= low) }
    }
  }
}

fn assign(
  edit pager: Pager,
  edit mirror: Mirror,
  topics: [Topic],
  core: Size,
  start: Int,
  step: Int,
) {
  spec was = old mirror.standings
  spec last = start + (topics.size - 1) * step
  proved require if mirror.agrees {
    is_indexed(was, mirror.index, topics)
      and are_distinct(topics)
      and core > 0
      and step > 0
      and 0 <= start
      and last < label_limit
      and every label in start..last + 1 { not mirror.index.has(core, label) }
  }

  claim if mirror.agrees { old mirror.agrees }
  claim if succeeds and mirror.agrees {
    is_indexed(mirror.standings, mirror.index, [])
      and is_moved(was, mirror.standings, topics, core)
      and every topic: Topic {
        if topics.has(topic) {
          start <= mirror.standings.label(topic) <= last
        } else {
          mirror.standings.of(topic) == was.of(topic)
        }
      }
  }

  for i, topic in topics {
    spec now = mirror.standings

    invariant if mirror.agrees {
      old mirror.agrees and is_indexed(now, mirror.index, topics[i..])
    }

    invariant if mirror.agrees {
      every other: Topic {
        if topics[..i].has(other) {
          now.of(other) == Standing { ..was.of(other), core, label: now.of(other).label }
            and start <= now.label(other) <= start + (i - 1) * step
        } else {
          now.of(other) == was.of(other)
        }
      }
    }

    invariant if mirror.agrees {
      every b in 0..i {
        every a in 0..b { now.label(topics[a]) < now.label(topics[b]) }
      }
    }

    label = start + i * step
    prove if mirror.agrees { start <= label <= last and not mirror.index.has(core, label) }
    standing = mirror.standing(edit pager, topic)
    mirror.put_standing(edit pager, topic, Standing { ..standing, core, label })
    mirror.put_label(edit pager, core, label, topic)
  }
}
