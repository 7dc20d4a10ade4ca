// Edits of the graph, which keep every core number right.
import ./btree
import ./cores { are_right, are_sound, is_counted, support_at }
import ./demotion
import ./graph { Revision, Standing, Topic }
import ./mirror { Mirror }
import ./order { is_indexed }
import ./pager { Pager }
import ./promotion
import ./snapshot { Links, Standings }

pub data Link { a: Topic, b: Topic } where a != b

// An empty graph is sound, and each edit keeps it so.
pub spec fn is_sound(mirror: Mirror) -> Bool {
  are_sound(mirror.links, mirror.standings) and is_indexed(mirror.standings, mirror.index, [])
}

pub proof fn empty_is_sound(mirror: Mirror) {
  require mirror.links.rows.is_empty(),
    mirror.standings.rows.is_empty(),
    mirror.index.rows.is_empty()
  claim is_sound(mirror)
}

// Returns none if the link is there already.
pub fn add_link(edit pager: Pager, edit mirror: Mirror, link: Link) -> Revision? {
  proved require if mirror.agrees { is_sound(mirror) }
  claim never uses Mirror.new
  claim never uses btree.Tree.scan except [Mirror.neighbors, Mirror.next_label, Mirror.labeled]
  claim if mirror.agrees { old mirror.agrees }

  // Rule 1: every number is right, and the next edit can rely on all that this one did.
  claim if succeeds and mirror.agrees {
    are_right(mirror.links, mirror.standings) and is_sound(mirror)
  }

  // Rule 2: the search stayed in one level, and moved no number by more than one.
  claim if succeeds and mirror.agrees {
    is_edited(old mirror, mirror, link, result, is_added: true)
  }

  if mirror.has_link(edit pager, link.a, link.b) {
    proof if mirror.agrees {
      cores.sound_numbers_are_right(mirror.links, mirror.standings)
    }

    return none
  }

  spec was = mirror
  mirror.put_link(edit pager, link.a, link.b)
  earlier = recount(edit pager, edit mirror, link, 1)
  proof if mirror.agrees {
    link_is_counted(was.links, mirror.links, was.standings, mirror.standings, link, 1)
  }

  revision = promotion.revise(edit pager, edit mirror, earlier.topic, earlier.standing)

  // The search restored the counts, and those show that the numbers are right.
  proof if mirror.agrees {
    cores.sound_numbers_are_right(mirror.links, mirror.standings)
  }

  revision
}

// Returns none if there's no such link.
pub fn remove_link(edit pager: Pager, edit mirror: Mirror, link: Link) -> Revision? {
  proved require if mirror.agrees { is_sound(mirror) }
  claim never uses Mirror.new
  claim never uses btree.Tree.scan except [Mirror.neighbors, Mirror.next_label, Mirror.labeled]
  claim if mirror.agrees { old mirror.agrees }

  // Rule 1: every number is right, and the next edit can rely on all that this one did.
  claim if succeeds and mirror.agrees {
    are_right(mirror.links, mirror.standings) and is_sound(mirror)
  }

  // Rule 2: the search stayed in one level, and moved no number by more than one.
  claim if succeeds and mirror.agrees {
    is_edited(old mirror, mirror, link, result, is_added: false)
  }

  if not mirror.has_link(edit pager, link.a, link.b) {
    proof if mirror.agrees {
      cores.sound_numbers_are_right(mirror.links, mirror.standings)
    }

    return none
  }

  spec was = mirror
  mirror.delete_link(edit pager, link.a, link.b)
  earlier = recount(edit pager, edit mirror, link, -1)
  proof if mirror.agrees {
    link_is_counted(was.links, mirror.links, was.standings, mirror.standings, link, -1)
    prove every topic: Topic {
      support_at(mirror.links, mirror.standings, topic, mirror.standings.core(topic) - 1)
        >= mirror.standings.of(topic).support
    }
  }

  revision = demotion.revise(edit pager, edit mirror, earlier.standing.core, [link.a, link.b])

  // The search restored the counts, and those show that the numbers are right.
  proof if mirror.agrees {
    cores.sound_numbers_are_right(mirror.links, mirror.standings)
  }

  revision
}

// Just this link was added or removed, unless it was that way already, and then nothing changed.
// The search read the neighbors of just the topics that it reports, and its level was the lower
// number of the link's two ends.
pub spec fn is_edited(
  was: Mirror,
  now: Mirror,
  link: Link,
  outcome: Revision?,
  is_added: Bool,
) -> Bool {
  now.links.are_set(was.links, link.a, link.b, is_added)
    and (outcome is none) == (was.links.has(link.a, link.b) == is_added)
    and if outcome is some(revision) {
      revision.level == min(was.standings.core(link.a), was.standings.core(link.b))
        and now.listed == was.listed + revision.expanded
        and revision.describes(was.standings, now.standings, if is_added { 1 } else { -1 })
    } else {
      now.listed == was.listed and identical(now.standings, was.standings)
    }
}

data End { topic: Topic, standing: Standing }

// Adds `change` to the counts that the link is part of. Returns the end that comes first in the
// order.
fn recount(edit pager: Pager, edit mirror: Mirror, link: Link, change: Int) -> End {
  spec was = old mirror.standings
  claim if mirror.agrees { old mirror.agrees }
  claim if succeeds and mirror.agrees {
    is_recounted(was, mirror.standings, link, change)
      and result.topic == (if was.precedes(link.a, link.b) { link.a } else { link.b })
      and result.standing == mirror.standings.of(result.topic)
  }

  var earlier = End { topic: link.a, standing: mirror.standing(edit pager, link.a) }
  var later = End { topic: link.b, standing: mirror.standing(edit pager, link.b) }
  if graph.rank(later.topic, later.standing) < graph.rank(earlier.topic, earlier.standing) {
    swap(edit earlier, edit later)
  }

  earlier.standing.later += change
  earlier.standing.support += change
  mirror.put_standing(edit pager, earlier.topic, earlier.standing)
  if later.standing.core == earlier.standing.core {
    later.standing.support += change
    mirror.put_standing(edit pager, later.topic, later.standing)
  }

  earlier
}

spec fn is_recounted(was: Standings, now: Standings, link: Link, change: Int) -> Bool {
  every topic: Topic {
    (before, after) = (was.of(topic), now.of(topic))
    other = if topic == link.a { link.b } else { link.a }
    gain = if topic == link.a or topic == link.b { change } else { 0 }
    after.core == before.core
      and after.label == before.label
      and after.later == before.later + (if was.precedes(topic, other) { gain } else { 0 })
      and after.support == before.support + if was.core(other) >= before.core { gain } else { 0 }
  }
}

proof fn link_is_counted(
  had: Links,
  links: Links,
  was: Standings,
  now: Standings,
  link: Link,
  change: Int,
) {
  require are_sound(had, was), links.are_set(had, link.a, link.b, not had.has(link.a, link.b))
  require change == (if had.has(link.a, link.b) { -1 } else { 1 }),
    is_recounted(was, now, link, change)
  claim links.are_mutual() and every topic: Topic { is_counted(links, now, topic) }

  prove every topic: Topic { is_counted(links, now, topic) } by {
    prove is_counted(had, was, topic)
    links.count_after_set(had, link.a, link.b, topic, other => was.precedes(topic, other))
    links.count_after_set(had, link.a, link.b, topic, other => was.core(other) >= was.core(topic))
  }
}
