// Why a topic's fall leaves all the counts right. None of this is compiled.
part of demotion

// The topic's neighbors in its level no longer count on it, and no other number has changed.
spec fn are_told(links: Links, was: Standings, now: Standings, topic: Topic) -> Bool {
  every other: Topic {
    loss = Int(links.has(topic, other) and was.core(other) == was.core(topic))
    if other != topic {
      now.core(other) == was.core(other)
        and now.of(other).support == was.of(other).support - loss
        and now.of(other).later
          == was.of(other).later - if was.precedes(other, topic) { loss } else { 0 }
    }
  }
}

proof fn fall_is_counted(links: Links, was: Standings, now: Standings, topic: Topic, level: Int) {
  require may_fall(links, was, level), was.core(topic) == level, was.of(topic).support < level
  require are_told(links, was, now, topic), now.core(topic) == level - 1
  require every a: Topic, b: Topic {
    if a != topic and b != topic { now.precedes(a, b) == was.precedes(a, b) }
  }

  require if level == 1 {
    now.of(topic) == Standing {}
  } else {
    now.of(topic).later == was.of(topic).support
      and now.of(topic).support == support_at(links, was, topic, level - 1)
      and every other: Topic {
        if other != topic { now.precedes(other, topic) == (was.core(other) < level) }
      }
  }

  claim may_fall(links, now, level)

  // A topic that falls to 0 has no links left.
  prove every other: Topic {
    if level == 1 { not links.has(topic, other) }
  } by {
    count_range(links.of(other), far => was.precedes(other, far))
    count_range(links.of(topic), far => was.core(far) >= level)
  }

  prove every other: Topic {
    support_at(links, now, other, level - 1) == support_at(links, was, other, level - 1)
  }

  prove is_counted(links, now, topic) by {
    count_same(links.of(topic), far => now.precedes(topic, far), far => was.core(far) >= level)
    if level == 1 { prove links.of(topic).size == 0 }
  }

  prove every other: Topic {
    if other != topic { is_counted(links, now, other) }
  } by {
    core = was.core(other)
    prove now.of(other).later == later_of(links, now, other) by {
      links.count_differs(
        other,
        topic,
        far => was.precedes(other, far),
        far => now.precedes(other, far),
      )
    }

    prove now.of(other).support == support_at(links, now, other, core) by {
      links.count_differs(other, topic, far => was.core(far) >= core, far => now.core(far) >= core)
    }
  }
}
