// The search after a link is removed, which finds the topics whose number falls by one.
//
// A topic falls once it has less support than its number, and that takes support from its neighbors
// in the same level. So the search expands through just the topics that fall.
part proofs/demotion

import ./cores { are_sound, is_counted, later_of, support_at }
import ./graph { Revision, Standing, Topic }
import ./mirror { Mirror }
import ./order { is_indexed }
import ./pager { Pager }
import ./snapshot { Links, Standings, are_distinct, same_count }

// `ends` are the removed link's. Their stored standings no longer count it.
pub fn revise(edit pager: Pager, edit mirror: Mirror, level: Size, ends: [Topic]) -> Revision {
  spec was = old mirror.standings
  proved require if mirror.agrees {
    is_indexed(was, mirror.index, [])
      and may_fall(mirror.links, was, level)
      and are_distinct(ends)
      and every topic: Topic {
        was.of(topic).support >= was.core(topic)
          or (ends.has(topic) and is_short(was.of(topic), level))
      }
  }

  // It reads a topic's neighbors only if it found this number stored there.
  claim before graph.neighbors(_, expanded) {
    any graph.standing(_, topic) returned found { topic == expanded and found.core == level }
  }

  claim before order.move(_, _, _, core, _) { core == level - 1 }

  claim if mirror.agrees { old mirror.agrees }
  claim if succeeds {
    result.level == level and mirror.listed == old mirror.listed + result.expanded
  }

  claim if succeeds and mirror.agrees {
    are_sound(mirror.links, mirror.standings)
      and is_indexed(mirror.standings, mirror.index, [])
      and result.describes(was, mirror.standings, -1)
  }

  var falling = List<Topic>(), done = 0
  for at, end in ends {
    invariant if mirror.agrees {
      old mirror.agrees and are_distinct(falling) and every topic: Topic {
        falling.has(topic) == (ends[..at].has(topic) and is_short(was.of(topic), level))
      }
    }

    if is_short(mirror.standing(edit pager, end), level) { falling.push(end) }
  }

  while done < falling.size {
    spec now = mirror.standings

    invariant 0 <= done <= falling.size and mirror.listed == old mirror.listed + falling[..done]
    invariant if mirror.agrees {
      old mirror.agrees and is_indexed(now, mirror.index, []) and may_fall(mirror.links, now, level)
    }

    invariant if mirror.agrees {
      are_distinct(falling) and every topic in falling { was.core(topic) == level }
    }

    invariant if mirror.agrees {
      every topic: Topic {
        now.core(topic) == was.core(topic) - Int(falling[..done].has(topic))
      }
    }

    invariant if mirror.agrees {
      every topic: Topic {
        (now.of(topic).support < now.core(topic)) == falling[done..].has(topic)
      }
    }

    falling.append(demote(edit pager, edit mirror, falling[done], level))
    done += 1
  }

  Revision { level, expanded: falling, changed: falling }
}

// All is sound except for support, and those in the level have enough of that for the one below.
pub spec fn may_fall(links: Links, standings: Standings, level: Int) -> Bool {
  links.are_mutual() and level > 0 and every topic: Topic {
    is_counted(links, standings, topic)
      and standings.of(topic).later <= standings.core(topic)
      and (standings.core(topic) != level
        or support_at(links, standings, topic, level - 1) >= level - 1)
  }
}

// Support goes down one at a time, so this is true of a topic only when it first has too little.
pub fn is_short(standing: Standing, level: Size) -> Bool {
  standing.core == level and standing.support == level - 1
}

// Moves a topic to the end of the level below. Returns the neighbors that this leaves short.
fn demote(edit pager: Pager, edit mirror: Mirror, topic: Topic, level: Size) -> List<Topic> {
  spec was = old mirror.standings
  spec links = old mirror.links
  proved require if mirror.agrees {
    is_indexed(was, mirror.index, [])
      and may_fall(links, was, level)
      and was.core(topic) == level
      and was.of(topic).support < level
  }

  claim if mirror.agrees { old mirror.agrees }
  claim if succeeds { mirror.listed == old mirror.listed + [topic] }
  claim if succeeds and mirror.agrees {
    is_indexed(mirror.standings, mirror.index, [])
      and may_fall(links, mirror.standings, level)
      and mirror.standings.core(topic) == level - 1
      and mirror.standings.of(topic).support >= level - 1
      and are_told(links, was, mirror.standings, topic)
  }

  claim if succeeds and mirror.agrees {
    are_distinct(result) and every other: Topic {
      result.has(other)
        == (links.has(topic, other) and was.core(other) == level and was.of(other).support == level)
    }
  }

  old_standing = mirror.standing(edit pager, topic)
  if old_standing.core != level { panic("the search stays in its level") }

  var support = 0, short = List<Topic>()
  neighbors = mirror.neighbors(edit pager, topic)
  for at, neighbor in neighbors {
    invariant if mirror.agrees {
      old mirror.agrees and old_standing == was.of(topic) and links.are_listed(topic, neighbors)
    }

    invariant if mirror.agrees {
      support == neighbors[..at].count(other => was.core(other) >= level - 1)
    }

    invariant if mirror.agrees {
      every other: Topic {
        (before, now) = (was.of(other), mirror.standings.of(other))
        loss = Int(neighbors[..at].has(other) and before.core == level)
        now.core == before.core
          and now.label == before.label
          and now.support == before.support - loss
          and now.later == before.later - if was.precedes(other, topic) { loss } else { 0 }
      }
    }

    invariant if mirror.agrees {
      are_distinct(short) and every other: Topic {
        short.has(other)
          == (neighbors[..at].has(other)
            and was.core(other) == level
            and was.of(other).support == level)
      }
    }

    prove if mirror.agrees { not neighbors[..at].has(neighbor) }
    var standing = mirror.standing(edit pager, neighbor)
    if standing.core >= level - 1 { support += 1 }
    if standing.core != level { continue }

    standing.support -= 1
    if standing.label < old_standing.label { standing.later -= 1 }
    mirror.put_standing(edit pager, neighbor, standing)
    if is_short(standing, level) { short.push(neighbor) }
  }

  proof if mirror.agrees {
    same_count(
      neighbors,
      other => was.core(other) >= level - 1,
      links.of(topic),
      other => was.core(other) >= level - 1,
    )
  }

  // The neighbors that still supported it are exactly those that will come after it.
  new_standing = Standing { ..old_standing, later: old_standing.support, support }
  mirror.put_standing(edit pager, topic, new_standing)
  order.move(edit pager, edit mirror, [topic], level - 1, :last)
  proof if mirror.agrees { fall_is_counted(links, was, mirror.standings, topic, level) }
  short
}
