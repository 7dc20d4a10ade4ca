// The search after a link is added, which finds the topics whose number rises by one.
//
// It's the order-based method of Zhang and others ("A fast order-based approach for core
// maintenance"). It peels the topics of one level again, in their order, but skips all those that
// the new link can't have affected. A topic with too many later neighbors to be peeled in its turn
// becomes a candidate. It's peeled after all if enough of them go, and otherwise it's promoted.
part proofs/promotion

import ./cores { are_sound, is_counted, later_of, support_at }
import ./graph { Revision, Standing, Topic }
import ./mirror { Mirror }
import ./order { is_indexed }
import ./pager { Pager }
import ./snapshot { Links, Standings, are_distinct, same_count }

type Status = waiting | candidate | peeled

// A topic of the level that the search has reached.
type Visit {
  standing: Standing,  // as it's stored
  left: Int,           // its neighbors that haven't been peeled, counted until it is
  status: Status = :waiting,
  behind: List<Topic> = [],  // earlier neighbors that became candidates
  ahead: List<Topic> = [],   // a candidate's later neighbors in the level
  above: List<Topic> = [],   // a candidate's neighbors in the next level
}

type Search {
  level: Size,
  visits: Map<Topic, Visit> = Map(),
  queue: Heap<(Int, Topic)> = Heap(),  // the waiting topics, by label
  expanded: List<Topic> = [],
  delayed: Map<Topic, List<Topic>> = Map(),  // a topic, and the candidates peeled right after it

  // The graph as the search found it, and each delayed topic's key and position in `delayed`.
  links: ProofOnly<Links>,
  was: ProofOnly<Standings>,
  follows: ProofOnly<SpecMap<Topic, (Topic, Int)>> = proof_only(SpecMap<Topic, (Topic, Int)>()),
}

// The topic's standing was read from the pages, and had this number.
spec fn was_found_at(topic: Topic, level: Int) -> Bool {
  any graph.standing(_, asked) returned found { asked == topic and found.core == level }
}

// All is sound, except that a topic may have one later neighbor too many.
pub spec fn may_rise(links: Links, standings: Standings) -> Bool {
  links.are_mutual() and every topic: Topic {
    standing = standings.of(topic)
    is_counted(links, standings, topic) and standing.later - 1 <= standing.core <= standing.support
  }
}

// `root` is the new link's earlier end. Its stored standing already counts the link.
pub fn revise(edit pager: Pager, edit mirror: Mirror, root: Topic, standing: Standing) -> Revision {
  spec was = old mirror.standings
  proved require if mirror.agrees {
    is_indexed(was, mirror.index, [])
      and may_rise(mirror.links, was)
      and standing == was.of(root)
      and every topic: Topic { topic == root or was.of(topic).later <= was.core(topic) }
  }

  claim if succeeds { result.level == standing.core }

  // It reads the neighbors of the root, and of topics that it found to have the root's number.
  claim before graph.neighbors(_, topic) { topic == root or was_found_at(topic, standing.core) }

  // A number stays as it is, or goes up to the next.
  claim before order.move(_, _, _, core, _) { core == standing.core or core == standing.core + 1 }

  claim if mirror.agrees { old mirror.agrees }
  claim if succeeds { mirror.listed == old mirror.listed + result.expanded }
  claim if succeeds and mirror.agrees {
    are_sound(mirror.links, mirror.standings)
      and is_indexed(mirror.standings, mirror.index, [])
      and result.describes(was, mirror.standings, 1)
  }

  var search = Search { level: standing.core, links: mirror.links, was: mirror.standings }
  if standing.later > standing.core { search.reach(root, standing) }
  prove if mirror.agrees { search.state().has_right_count(root) } by {
    prove is_counted(mirror.links, was, root)
    count_same(
      mirror.links.of(root),
      other => was.precedes(root, other),
      other => search.state().remains_for(root, other),
    )
  }

  while not search.queue.is_empty() {
    invariant every seen, _ in search.visits { seen == root or was_found_at(seen, standing.core) }
    invariant mirror.listed == old mirror.listed + search.expanded
    invariant if mirror.agrees { old mirror.agrees and search.is_between_turns() }

    topic = search.next_topic(mirror.agrees)
    if search.visits[topic].left > search.level {
      search.expand(edit pager, edit mirror, topic)
    } else {
      search.peel(topic, mirror.agrees)
    }
  }

  prove if mirror.agrees {
    every topic: Topic { not search.state().is_waiting(topic) }
  } by {
    prove every topic: Topic {
      search.queue.items().count_of((was.of(topic).label, topic)) == 0
    }
  }

  promoted = search.expanded.filter(topic => search.is_candidate(topic))
  prove if mirror.agrees { search.state().promotes(promoted) }
  search.save_counts(edit pager, edit mirror)
  search.save_support(edit pager, edit mirror, promoted)
  search.save_order(edit pager, edit mirror, promoted)
  proof if mirror.agrees { saving_is_sound(search.state(), mirror.standings, promoted) }
  Revision { level: search.level, expanded: search.expanded, changed: promoted }
}

fn Search.next_topic(edit self, agrees: ProofOnly<Bool>) -> Topic {
  proved require if agrees { @is_between_turns() }
  claim if agrees { @is_turn_of(result) }

  spec items = @queue.items()
  (label, topic) = @queue.pop((a, b) => a < b) else panic("a topic is waiting")
  prove if agrees { items.count_of((label, topic)) > 0 }
  prove if agrees {
    every other: Topic {
      if @state().is_waiting(other) { items.has((@was.of(other).label, other)) }
    }
  }

  topic
}

fn Search.is_candidate(self, topic: Topic) -> Bool { @visits[topic].status is :candidate }

fn Search.reach(edit self, topic: Topic, standing: Standing) {
  if @visits.has(topic) { return }
  @visits[topic] = Visit { standing, left: standing.later }
  @queue.push((standing.label, topic), (a, b) => a < b)
}

// Makes a topic a candidate. Its later neighbors will now find it still there in their turns.
fn Search.expand(edit self, edit pager: Pager, edit mirror: Mirror, topic: Topic) {
  spec before = (old self).state()
  proved require if mirror.agrees {
    @is_turn_of(topic)
      and before.visit(topic).left > @level
      and identical(@links, mirror.links)
      and identical(@was, mirror.standings)
  }

  claim @level == old @level
  claim every seen, _ in @visits { (old @visits).has(seen) or was_found_at(seen, @level) }
  claim if succeeds {
    @expanded == old @expanded + [topic] and mirror.listed == old mirror.listed + [topic]
  }

  claim if mirror.agrees { old mirror.agrees }
  claim if succeeds and mirror.agrees { @is_between_turns() }

  @expanded.push(topic)
  rank = graph.rank(topic, @visits[topic].standing)
  var ahead = List<Topic>(), above = List<Topic>()
  neighbors = mirror.neighbors(edit pager, topic)
  for at, neighbor in neighbors {
    invariant every seen, _ in @visits { (old @visits).has(seen) or was_found_at(seen, @level) }

    // On a line of its own, this keeps the proof of the claim above short.
    invariant if mirror.agrees { old mirror.agrees }
    invariant if mirror.agrees { @links.are_listed(topic, neighbors) }
    invariant if mirror.agrees { @is_queued(topic) }
    invariant if mirror.agrees {
      @state().has_told(before, topic, ahead) and @visits.get(topic) == before.visits.get(topic)
    }

    invariant if mirror.agrees {
      every other: Topic {
        seen = neighbors[..at].count_of(other)
        ahead.count_of(other) == (if before.is_ahead(topic, other) { seen } else { 0 })
          and above.count_of(other) == if before.is_above(topic, other) { seen } else { 0 }
      }
    }

    prove if mirror.agrees {
      @links.has(topic, neighbor)
        and neighbors[..at].count_of(neighbor) == 0
        and not ahead.has(neighbor)
    }

    standing = mirror.standing(edit pager, neighbor)
    if standing.core == @level + 1 {
      above.push(neighbor)
    } else if standing.core == @level and graph.rank(neighbor, standing) > rank {
      ahead.push(neighbor)
      @reach(neighbor, standing)
      edit other = @visits[neighbor]
      other.left += 1
      other.behind.push(topic)
    }
  }

  edit visit = @visits[topic]
  (visit.status, visit.ahead, visit.above) = (:candidate, ahead, above)
  proof if mirror.agrees { expanding_keeps(before, @state(), topic) }
}

// Peels a topic in its turn, and then each candidate that this leaves with too few neighbors.
fn Search.peel(edit self, first: Topic, agrees: ProofOnly<Bool>) {
  spec before = (old self).state()
  proved require if agrees { @is_turn_of(first) and before.visit(first).left <= @level }
  claim every seen, _ in @visits { (old @visits).has(seen) }
  claim if agrees { @is_between_turns() }

  var peeling: List<Topic> = [first], done = 0
  while done < peeling.size {
    spec state = @state()

    invariant every seen, _ in @visits { (old @visits).has(seen) }
    invariant 0 <= done <= peeling.size and peeling.size > 0 and peeling[0] == first
    invariant if agrees {
      state.is_kept() and are_distinct(peeling) and @has_moves(first)
    }

    invariant if agrees {
      every topic: Topic {
        state.is_waiting(topic) == (before.is_waiting(topic) and (done == 0 or topic != first))
      }
    }

    invariant if agrees {
      every topic: Topic {
        state.is_peeled(topic) == (before.is_peeled(topic) or peeling[..done].has(topic))
      }
    }

    invariant if agrees {
      every topic: Topic {
        (state.is_candidate(topic) and state.visit(topic).left <= @level)
          == peeling[max(done, 1)..].has(topic)
      }
    }

    invariant if agrees {
      done > 0 or (peeling.size == 1 and state.visit(first).left <= @level)
    }

    invariant if agrees {
      every topic: Topic {
        if state.is_candidate(topic) { before.is_candidate(topic) }
      }
    }

    invariant if agrees {
      every step in 1..done {
        @follows.get(peeling[step]) is some(turn) and turn.0 == first and turn.1 == step
      }
    }

    invariant if agrees {
      not @follows.has(first) and every topic: Topic {
        if @follows.get(topic) is some((anchor, step)) {
          if anchor == first {
            0 < step < done and peeling[step] == topic
          } else {
            before.is_peeled(anchor)
          }
        }
      }
    }

    topic = peeling[done]
    spec then = @state()
    prove if agrees { then.may_peel(topic, first, done) }
    @follows =
      proof_only(if done == 0 { @follows } else { @follows.with_entry(topic, (first, done)) })
    spec listed = peeling
    @release(topic, edit peeling)
    spec added = peeling[listed.size..]
    prove if agrees {
      every other in added { not listed.has(other) }
    }

    prove peeling == listed + added
    proof if agrees { distinct_join(listed, added) }
    proof if agrees { peeling_keeps(then, @state(), topic, first, done) }
    done += 1
  }

  prove if agrees { @is_queued(none) }
  prove if agrees { @state().is_settled() }
  spec all = peeling
  if peeling.size > 1 { @delayed[first] = peeling.split_off(1) }
  prove if agrees { @has_moves(none) }
}

// Peels one topic, and adds the candidates that this leaves with too few neighbors to `peeling`.
fn Search.release(edit self, topic: Topic, edit peeling: List<Topic>) {
  spec before = (old self).state()
  spec start = (old peeling).size
  claim @state().has_released(before, topic, before.visit(topic).behind + before.visit(topic).ahead)
  claim (old peeling).is_prefix_of(peeling) and are_distinct(peeling[start..])
  claim every other: Topic {
    peeling[start..].has(other) == @state().is_newly_short(before, other)
  }

  @visits[topic].status = :peeled
  neighbors = @visits[topic].behind + @visits[topic].ahead
  for at, neighbor in neighbors {
    invariant @state().has_released(before, topic, neighbors[..at])
    invariant (old peeling).is_prefix_of(peeling) and are_distinct(peeling[start..])
    invariant every other: Topic {
      peeling[start..].has(other) == @state().is_newly_short(before, other)
    }

    edit other = @visits[neighbor]
    if other.status is :peeled { continue }
    other.left -= 1
    if other.status is :candidate and other.left == @level { peeling.push(neighbor) }
  }
}

// The counts go first, because a move can change the labels that the visits remember.
fn Search.save_counts(self, edit pager: Pager, edit mirror: Mirror) {
  spec state = @state()
  proved require if mirror.agrees {
    state.has_right_visits() and identical(@was, mirror.standings)
  }

  claim if succeeds and mirror.agrees {
    is_in_place(@was, mirror.standings) and state.has_saved_counts(mirror.standings, [])
  }

  for topic, visit in @visits {
    invariant if mirror.agrees {
      is_in_place(@was, mirror.standings) and every other: Topic {
        now = mirror.standings.of(other)
        if _rest.has(other) {
          now == @was.of(other)
        } else {
          now.later == state.new_later(other) and now.support == state.new_support(other)
        }
      }
    }

    var standing = visit.standing
    standing.later = visit.left
    if visit.status is :candidate {
      standing.support = visit.left
      standing.later -= visit.behind.count(neighbor => @is_candidate(neighbor))
    }

    if standing != visit.standing { mirror.put_standing(edit pager, topic, standing) }
  }
}

// Each promoted topic now supports its neighbors in the next level.
fn Search.save_support(self, edit pager: Pager, edit mirror: Mirror, promoted: [Topic]) {
  spec state = @state()
  proved require if mirror.agrees {
    state.is_kept()
      and state.promotes(promoted)
      and is_in_place(@was, mirror.standings)
      and state.has_saved_counts(mirror.standings, [])
  }

  claim if mirror.agrees { old mirror.agrees }
  claim if succeeds and mirror.agrees {
    is_in_place(@was, mirror.standings) and state.has_saved_counts(mirror.standings, promoted)
  }

  for done, topic in promoted {
    invariant if mirror.agrees {
      old mirror.agrees
        and is_in_place(@was, mirror.standings)
        and state.has_saved_counts(mirror.standings, promoted[..done])
    }

    add_support(edit pager, edit mirror, @visits[topic].above)
  }
}

fn add_support(edit pager: Pager, edit mirror: Mirror, topics: [Topic]) {
  spec was = old mirror.standings
  claim if mirror.agrees { old mirror.agrees }
  claim if succeeds and mirror.agrees { is_supported(was, mirror.standings, topics) }

  for done, topic in topics {
    invariant if mirror.agrees {
      old mirror.agrees and is_supported(was, mirror.standings, topics[..done])
    }

    standing = mirror.standing(edit pager, topic)
    mirror.put_standing(edit pager, topic, Standing { ..standing, support: standing.support + 1 })
  }
}

fn Search.save_order(self, edit pager: Pager, edit mirror: Mirror, promoted: [Topic]) {
  spec state = @state()
  spec counted = old mirror.standings
  proved require if mirror.agrees {
    state.is_over()
      and state.promotes(promoted)
      and @has_moves(none)
      and is_in_place(@was, counted)
      and is_indexed(counted, mirror.index, [])
  }

  claim if mirror.agrees { old mirror.agrees }
  claim if succeeds and mirror.agrees {
    now = mirror.standings
    is_indexed(now, mirror.index, [])
      and has_same_counts(counted, now)
      and (every topic: Topic {
        now.core(topic) == @was.core(topic) + Int(state.is_candidate(topic))
      })
      and every a: Topic, b: Topic { now.precedes(a, b) == state.ends_before(a, b) }
  }

  for topic, followers in @delayed {
    spec now = mirror.standings

    invariant if mirror.agrees {
      old mirror.agrees and is_indexed(now, mirror.index, []) and has_same_counts(counted, now)
    }

    invariant if mirror.agrees {
      every other: Topic { now.core(other) == @was.core(other) }
    }

    invariant if mirror.agrees {
      every a: Topic, b: Topic { now.precedes(a, b) == state.is_moved_before(a, b, _rest) }
    }

    prove if mirror.agrees { @level > 0 } by { prove state.has_right_count(topic) }
    prove if mirror.agrees {
      every other: Topic {
        followers.has(other) == (other != topic and state.turn(other).0 == topic)
      }
    }

    order.move(edit pager, edit mirror, followers, @level, :after(topic))
  }

  order.move(edit pager, edit mirror, promoted, @level + 1, :first)
}
