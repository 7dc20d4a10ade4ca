// What a core number is, in SPEC.md's words, and why the counts that are stored show that each
// topic has the right one. None of this is compiled.
import ./graph { Topic }
import ./snapshot { Links, Standings }

pub spec data Group { members: List<Topic> }

// The topic belongs to the group, where everyone has at least k links inside the group.
pub spec fn belongs(topic: Topic, group: Group, k: Int, links: Links) -> Bool {
  group.members.has(topic) and every member in group.members {
    links.of(member).count(other => group.members.has(other)) >= k
  }
}

// Each topic's number is the largest k for which it belongs to such a group.
pub spec fn are_right(links: Links, standings: Standings) -> Bool {
  every topic: Topic {
    (any group: Group { belongs(topic, group, standings.core(topic), links) })
      and every group: Group, k: Int {
        if belongs(topic, group, k, links) { k <= standings.core(topic) }
      }
  }
}

pub spec fn later_of(links: Links, standings: Standings, topic: Topic) -> Int {
  links.of(topic).count(other => standings.precedes(topic, other))
}

// Counts the topic's neighbors whose number is at least k.
pub spec fn support_at(links: Links, standings: Standings, topic: Topic, k: Int) -> Int {
  links.of(topic).count(other => standings.core(other) >= k)
}

// The topic's two counts are right.
pub spec fn is_counted(links: Links, standings: Standings, topic: Topic) -> Bool {
  standing = standings.of(topic)
  standing.later == later_of(links, standings, topic)
    and standing.support == support_at(links, standings, topic, standing.core)
}

// This is what each edit relies on, and restores. `verify` checks it too.
pub spec fn are_sound(links: Links, standings: Standings) -> Bool {
  links.are_mutual() and every topic: Topic {
    standing = standings.of(topic)
    is_counted(links, standings, topic) and standing.later <= standing.core <= standing.support
  }
}

pub proof fn sound_numbers_are_right(links: Links, standings: Standings) {
  require are_sound(links, standings)
  claim are_right(links, standings)

  prove every topic: Topic {
    any group: Group { belongs(topic, group, standings.core(topic), links) }
  } by {
    is_reached(links, standings, topic)
  }

  prove every topic: Topic, group: Group, k: Int {
    if belongs(topic, group, k, links) { k <= standings.core(topic) }
  } by {
    is_not_exceeded(links, standings, topic, group, k)
  }
}

// Those whose number is at least the topic's are a group, since each has that much support.
proof fn is_reached(links: Links, standings: Standings, topic: Topic) {
  require are_sound(links, standings)
  claim any group: Group { belongs(topic, group, standings.core(topic), links) }

  k = standings.core(topic)
  group = Group {
    members: standings.rows.keys().filter(other => standings.core(other) >= k) + [topic],
  }

  prove every other: Topic {
    if k > 0 { group.members.has(other) == (standings.core(other) >= k) }
  }

  prove every member in group.members {
    links.of(member).count(other => group.members.has(other)) >= k
  } by {
    prove is_counted(links, standings, member)
    prove support_at(links, standings, member, k) >= k
  }
}

// A group's earliest member has all its links inside the group to later topics.
proof fn is_not_exceeded(links: Links, standings: Standings, topic: Topic, group: Group, k: Int) {
  require are_sound(links, standings), belongs(topic, group, k, links)
  claim k <= standings.core(topic)

  first = earliest(standings, group.members)
  prove links.of(first).count(other => group.members.has(other))
    <= later_of(links, standings, first)
}

spec fn earliest(standings: Standings, topics: [Topic]) -> Topic {
  require topics.size > 0
  claim topics.has(result)
  claim every topic in topics { topic == result or standings.precedes(result, topic) }

  if topics.size == 1 { return topics[0] }
  rest = earliest(standings, topics[1..])
  if standings.precedes(topics[0], rest) { topics[0] } else { rest }
}
