// Why the search after a link is added leaves a sound graph. None of this is compiled.
//
// The search builds a new order as it goes. A topic that's peeled has its place in that order, and
// what's `left` of it is its count of later neighbors there. The candidates that remain will go
// after the whole level, and what's `left` of each is its support in the next one.
part of promotion

// A Search without its queue and its list of moves.
spec data State {
  links: Links,
  was: Standings,
  level: Int,
  visits: Map<Topic, Visit>,
  expanded: List<Topic>,
  follows: SpecMap<Topic, (Topic, Int)>,
}

spec fn Search.state(self) -> State {
  State {
    links: @links,
    was: @was,
    level: @level,
    visits: @visits,
    expanded: @expanded,
    follows: @follows,
  }
}

// A topic that hasn't been reached is as it would be if it were reached now.
spec fn State.visit(self, topic: Topic) -> Visit {
  @visits.get(topic) else Visit { standing: @was.of(topic), left: @was.of(topic).later }
}

spec fn State.is_waiting(self, topic: Topic) -> Bool {
  @visits.has(topic) and @visit(topic).status is :waiting
}

spec fn State.is_candidate(self, topic: Topic) -> Bool { @visit(topic).status is :candidate }

spec fn State.is_peeled(self, topic: Topic) -> Bool { @visit(topic).status is :peeled }

// `other` is a later neighbor in the level.
spec fn State.is_ahead(self, topic: Topic, other: Topic) -> Bool {
  @links.has(topic, other) and @was.core(other) == @level and @was.precedes(topic, other)
}

spec fn State.is_above(self, topic: Topic, other: Topic) -> Bool {
  @links.has(topic, other) and @was.core(other) == @level + 1
}

// The topic in whose turn this one goes, and how many steps after it.
spec fn State.turn(self, topic: Topic) -> (Topic, Int) { @follows.get(topic) else (topic, 0) }

spec fn State.is_sooner(self, a: (Topic, Int), b: (Topic, Int)) -> Bool {
  @was.precedes(a.0, b.0) or (a.0 == b.0 and a.1 < b.1)
}

// Whether a neighbor is one of those that are left of a topic which hasn't been peeled.
spec fn State.remains_for(self, topic: Topic, other: Topic) -> Bool {
  if @was.precedes(topic, other) { not @is_peeled(other) } else { @is_candidate(other) }
}

// The same, for a topic that has been peeled.
spec fn State.outlasts(self, topic: Topic, other: Topic) -> Bool {
  @is_waiting(other) or @is_candidate(other) or @is_sooner(@turn(topic), @turn(other))
}

spec fn State.has_right_count(self, topic: Topic) -> Bool {
  left = @visit(topic).left
  if @is_peeled(topic) {
    left <= @level and left == @links.of(topic).count(other => @outlasts(topic, other))
  } else {
    left == @links.of(topic).count(other => @remains_for(topic, other))
  }
}

spec fn State.has_right_counts(self) -> Bool {
  every topic: Topic {
    if @visits.has(topic) { @has_right_count(topic) }
  }
}

// Each visit is in the level, and any topic with too many later neighbors has one.
spec fn State.has_right_visits(self) -> Bool {
  every topic: Topic {
    if @visits.has(topic) {
      @visit(topic).standing == @was.of(topic)
        and @was.core(topic) == @level
        and (not @is_candidate(topic) or @expanded.has(topic))
        and (not @is_waiting(topic) or not @expanded.has(topic))
    } else {
      @was.of(topic).later <= @was.core(topic) and not @expanded.has(topic)
    }
  }
}

spec fn State.has_right_lists(self) -> Bool {
  every topic: Topic, other: Topic {
    visit = @visit(topic)
    visit.behind.count_of(other) == Int(@expanded.has(other) and @is_ahead(other, topic))
      and visit.ahead.count_of(other) == Int(@expanded.has(topic) and @is_ahead(topic, other))
      and visit.above.count_of(other) == Int(@expanded.has(topic) and @is_above(topic, other))
  }
}

// An expansion reaches all of the topic's later neighbors in the level.
spec fn State.has_reached_all(self) -> Bool {
  every topic: Topic, other: Topic {
    if @expanded.has(topic) and @is_ahead(topic, other) { @visits.has(other) }
  }
}

// The topics take their turns in the old order.
spec fn State.is_in_order(self) -> Bool {
  (every topic: Topic, other: Topic {
    if @visits.has(topic) and not @is_waiting(topic) and @is_waiting(other) {
      @was.precedes(topic, other)
    }
  })
    and every j in 0..@expanded.size {
      every i in 0..j { @was.precedes(@expanded[i], @expanded[j]) }
    }
}

// Only a candidate is peeled out of its turn, and that's in the turn of a later topic.
spec fn State.has_right_turns(self) -> Bool {
  every topic: Topic {
    if @follows.get(topic) is some((first, step)) {
      step > 0
        and @is_peeled(topic)
        and @expanded.has(topic)
        and @is_peeled(first)
        and not @follows.has(first)
        and @was.precedes(topic, first)
    }
  }
}

// This holds from one step of the search to the next.
spec fn State.is_kept(self) -> Bool {
  may_rise(@links, @was)
    and @has_right_visits()
    and @has_right_lists()
    and @has_reached_all()
    and @is_in_order()
    and @has_right_turns()
    and @has_right_counts()
}

// Each candidate has enough neighbors left to be promoted. At level 0, every topic has.
spec fn State.is_settled(self) -> Bool {
  every topic: Topic {
    if @is_candidate(topic) or (@level == 0 and @visits.has(topic)) { @visit(topic).left > @level }
  }
}

// It's this topic's turn.
spec fn State.is_next(self, topic: Topic) -> Bool {
  @is_waiting(topic) and every other: Topic {
    if @is_waiting(other) { not @was.precedes(other, topic) }
  }
}

// The queue has each waiting topic once, but for the one that was just taken from it.
spec fn Search.is_queued(self, taken: Topic?) -> Bool {
  is_heap(@queue.items(), (a, b) => a < b) and every label: Int, topic: Topic {
    @queue.items().count_of((label, topic))
      == Int(@state().is_waiting(topic) and topic != taken and label == @was.label(topic))
  }
}

// The moves list just the topics that were peeled out of their turns, apart from those of the turn
// that's going on.
spec fn Search.has_moves(self, current: Topic?) -> Bool {
  (every first, followers in @delayed {
    first != current
      and @state().is_peeled(first)
      and not @follows.has(first)
      and every at, topic in followers {
        @follows.get(topic) is some(turn) and turn.0 == first and turn.1 == at + 1
      }
  })
    and every topic: Topic {
      if @follows.get(topic) is some((first, step)) and first != current {
        @delayed.get(first) is some(followers) and followers.get(step - 1) == topic
      }
    }
}

spec fn Search.is_between_turns(self) -> Bool {
  @state().is_kept() and @state().is_settled() and @is_queued(none) and @has_moves(none)
}

spec fn Search.is_turn_of(self, topic: Topic) -> Bool {
  @state().is_kept()
    and @state().is_settled()
    and @is_queued(topic)
    and @has_moves(none)
    and @state().is_next(topic)
}

// These are the visits once `topic` has told the neighbors in `told` that it's a candidate.
spec fn State.has_told(self, before: State, topic: Topic, told: [Topic]) -> Bool {
  every other: Topic {
    visit = before.visit(other)
    if told.has(other) {
      @visits.has(other)
        and @visit(other).standing == visit.standing
        and @visit(other).status == visit.status
        and @visit(other).left == visit.left + 1
        and @visit(other).behind == visit.behind + [topic]
        and @visit(other).ahead == visit.ahead
        and @visit(other).above == visit.above
    } else {
      other == topic or @visits.get(other) == before.visits.get(other)
    }
  }
}

spec fn State.has_same_graph(self, other: State) -> Bool {
  identical(@links, other.links) and identical(@was, other.was) and @level == other.level
}

proof fn expanding_keeps(before: State, after: State, topic: Topic) {
  require before.is_kept(), before.is_next(topic), after.has_same_graph(before)
  require identical(after.follows, before.follows), after.expanded == before.expanded + [topic]
  require after.has_told(before, topic, after.visit(topic).ahead)
  require after.visits.has(topic), after.is_candidate(topic)
  require after.visit(topic).standing == before.visit(topic).standing
  require after.visit(topic).left == before.visit(topic).left
  require after.visit(topic).behind == before.visit(topic).behind
  require every other: Topic {
    after.visit(topic).ahead.count_of(other) == Int(before.is_ahead(topic, other))
      and after.visit(topic).above.count_of(other) == Int(before.is_above(topic, other))
  }

  claim after.is_kept()

  links = before.links
  prove every other: Topic {
    after.visit(topic).ahead.has(other) == before.is_ahead(topic, other)
  }

  prove every other: Topic { after.is_peeled(other) == before.is_peeled(other) }
  prove every other: Topic {
    after.is_candidate(other) == (before.is_candidate(other) or other == topic)
  }

  prove every other: Topic {
    after.visits.has(other) == (before.visits.has(other) or before.is_ahead(topic, other))
  }

  prove every other: Topic {
    after.expanded.has(other) == (before.expanded.has(other) or other == topic)
  }

  prove after.has_right_visits()
  prove after.has_right_lists()
  prove after.has_reached_all()
  prove after.is_in_order()
  prove after.has_right_turns()
  prove every each: Topic {
    if after.visits.has(each) { after.has_right_count(each) }
  } by {
    if not before.visits.has(each) {
      prove is_counted(links, before.was, each)
      count_same(
        links.of(each),
        other => before.was.precedes(each, other),
        other => before.remains_for(each, other),
      )
    }

    prove before.has_right_count(each)
    if before.is_peeled(each) {
      count_same(
        links.of(each),
        other => before.outlasts(each, other),
        other => after.outlasts(each, other),
      )
    } else {
      links.count_differs(
        each,
        topic,
        other => before.remains_for(each, other),
        other => after.remains_for(each, other),
      )
    }
  }
}

// These are the visits once `topic` has been peeled, and has told the neighbors in `told`.
spec fn State.has_released(self, before: State, topic: Topic, told: [Topic]) -> Bool {
  every other: Topic {
    (visit, now) = (before.visit(other), @visit(other))
    @visits.has(other) == before.visits.has(other)
      and now.standing == visit.standing
      and now.status == (if other == topic { :peeled } else { visit.status })
      and now.left == visit.left - (if now.status is :peeled { 0 } else { told.count_of(other) })
      and now.behind == visit.behind
      and now.ahead == visit.ahead
      and now.above == visit.above
  }
}

spec fn State.is_newly_short(self, before: State, topic: Topic) -> Bool {
  @is_candidate(topic) and @visit(topic).left <= @level < before.visit(topic).left
}

// `topic` may be peeled now, as this step of `first`'s turn.
spec fn State.may_peel(self, topic: Topic, first: Topic, step: Int) -> Bool {
  @visit(topic).left <= @level
    and (if step == 0 {
      topic == first and @is_next(first)
    } else {
      step > 0
        and @is_candidate(topic)
        and @is_peeled(first)
        and not @follows.has(first)
        and @was.precedes(topic, first)
    })
    and every other: Topic {
      if @is_peeled(other) { @is_sooner(@turn(other), (first, step)) }
    }
}

proof fn peeling_keeps(before: State, after: State, topic: Topic, first: Topic, step: Size) {
  require before.is_kept(), before.may_peel(topic, first, step), after.has_same_graph(before)
  require after.expanded == before.expanded
  require identical(
    after.follows,
    if step == 0 { before.follows } else { before.follows.with_entry(topic, (first, step)) },
  )
  require after.has_released(before, topic, before.visit(topic).behind + before.visit(topic).ahead)
  claim after.is_kept()

  links = before.links
  prove every other: Topic {
    after.is_peeled(other) == (before.is_peeled(other) or other == topic)
  }

  prove every other: Topic {
    after.is_candidate(other) == (before.is_candidate(other) and other != topic)
  }

  prove every other: Topic {
    after.is_waiting(other) == (before.is_waiting(other) and other != topic)
  }

  prove every other: Topic {
    after.turn(other) == if other == topic { (first, step) } else { before.turn(other) }
  }

  prove after.has_right_visits()
  prove after.has_right_lists()
  prove after.has_reached_all()
  prove after.is_in_order()
  prove after.has_right_turns()
  prove every each: Topic {
    if after.visits.has(each) { after.has_right_count(each) }
  } by {
    if each == topic {
      prove every other: Topic {
        if links.has(topic, other) {
          before.remains_for(topic, other) == after.outlasts(topic, other)
        }
      }

      count_same(
        links.of(each),
        other => before.remains_for(each, other),
        other => after.outlasts(each, other),
      )
    }

    if before.is_peeled(each) {
      count_same(
        links.of(each),
        other => before.outlasts(each, other),
        other => after.outlasts(each, other),
      )
    }

    if not after.is_peeled(each) {
      prove after.visit(each).left
        == before.visit(each).left - Int(links.has(each, topic) and before.remains_for(each, topic))
      links.count_differs(
        each,
        topic,
        other => before.remains_for(each, other),
        other => after.remains_for(each, other),
      )
    }
  }
}

spec fn is_in_place(was: Standings, now: Standings) -> Bool {
  every topic: Topic {
    now.core(topic) == was.core(topic) and now.label(topic) == was.label(topic)
  }
}

spec fn is_supported(was: Standings, now: Standings, topics: [Topic]) -> Bool {
  is_in_place(was, now) and every topic: Topic {
    now.of(topic).later == was.of(topic).later
      and now.of(topic).support == was.of(topic).support + topics.count_of(topic)
  }
}

spec fn has_same_counts(was: Standings, now: Standings) -> Bool {
  every topic: Topic {
    now.of(topic).later == was.of(topic).later and now.of(topic).support == was.of(topic).support
  }
}

// A topic's counts once the search is over, apart from support that it gains from promotions.
spec fn State.new_later(self, topic: Topic) -> Int {
  visit = @visit(topic)
  visit.left
    - if @is_candidate(topic) { visit.behind.count(other => @is_candidate(other)) } else { 0 }
}

spec fn State.new_support(self, topic: Topic) -> Int {
  if @is_candidate(topic) { @visit(topic).left } else { @was.of(topic).support }
}

// The order once the moves are made, but for those in `rest`, and before the promotions.
spec fn State.is_moved_before(self, a: Topic, b: Topic, rest: SpecMap<Topic, List<Topic>>) -> Bool {
  @is_sooner(
    if rest.has(@turn(a).0) { (a, 0) } else { @turn(a) },
    if rest.has(@turn(b).0) { (b, 0) } else { @turn(b) },
  )
}

// The order once the candidates are promoted too.
spec fn State.ends_before(self, a: Topic, b: Topic) -> Bool {
  match (@is_candidate(a), @is_candidate(b)) {
    (true, true) => @was.precedes(a, b)
    (true, false) => @was.core(b) > @level
    (false, true) => @was.core(a) <= @level
    (false, false) => @is_sooner(@turn(a), @turn(b))
  }
}

spec fn State.is_over(self) -> Bool {
  @is_kept() and @is_settled() and every topic: Topic { not @is_waiting(topic) }
}

// These are the candidates, in the old order.
spec fn State.promotes(self, promoted: [Topic]) -> Bool {
  (every topic: Topic { promoted.has(topic) == @is_candidate(topic) })
    and every j in 0..promoted.size {
      every i in 0..j { @was.precedes(promoted[i], promoted[j]) }
    }
}

spec fn State.has_saved_counts(self, now: Standings, promoted: [Topic]) -> Bool {
  every topic: Topic {
    now.of(topic).later == @new_later(topic)
      and now.of(topic).support
        == @new_support(topic) + promoted.count(other => @is_above(other, topic))
  }
}

proof fn saving_is_sound(state: State, now: Standings, promoted: [Topic]) {
  require state.is_over(), state.promotes(promoted), state.has_saved_counts(now, promoted)
  require every topic: Topic {
    now.core(topic) == state.was.core(topic) + Int(state.is_candidate(topic))
  }

  require every a: Topic, b: Topic { now.precedes(a, b) == state.ends_before(a, b) }
  claim are_sound(state.links, now)

  prove every topic: Topic {
    now.of(topic).later == later_of(state.links, now, topic)
      and now.of(topic).later <= now.core(topic)
  } by {
    later_is_right(state, topic)
  }

  prove every topic: Topic {
    now.of(topic).support == support_at(state.links, now, topic, now.core(topic))
      and now.of(topic).support >= now.core(topic)
  } by {
    support_is_right(state, now, promoted, topic)
  }
}

proof fn later_is_right(state: State, topic: Topic) {
  require state.is_over()
  claim state.new_later(topic)
    == state.links.of(topic).count(other => state.ends_before(topic, other))
  claim state.new_later(topic) <= state.was.core(topic) + Int(state.is_candidate(topic))

  (neighbors, was) = (state.links.of(topic), state.was)
  prove is_counted(state.links, was, topic)
  if state.is_candidate(topic) {
    same_count(
      state.visit(topic).behind,
      other => state.is_candidate(other),
      neighbors,
      other => state.is_candidate(other) and was.precedes(other, topic),
    )

    // Those that end after a candidate are the later neighbors that weren't peeled off.
    prove every other in neighbors {
      state.ends_before(topic, other) == (was.precedes(topic, other) and not state.is_peeled(other))
    }

    count_split(
      neighbors,
      other => state.remains_for(topic, other),
      other => state.is_candidate(other) and was.precedes(other, topic),
      other => state.ends_before(topic, other),
    )
    prove neighbors.count(other => state.ends_before(topic, other))
      <= later_of(state.links, was, topic)
  }

  if state.is_peeled(topic) {
    count_same(
      neighbors,
      other => state.outlasts(topic, other),
      other => state.ends_before(topic, other),
    )
  }

  if not state.visits.has(topic) {
    count_same(
      neighbors,
      other => was.precedes(topic, other),
      other => state.ends_before(topic, other),
    )
  }
}

proof fn support_is_right(state: State, now: Standings, promoted: [Topic], topic: Topic) {
  require state.is_over(), state.promotes(promoted), state.has_saved_counts(now, promoted)
  require every other: Topic {
    now.core(other) == state.was.core(other) + Int(state.is_candidate(other))
  }

  claim now.of(topic).support == support_at(state.links, now, topic, now.core(topic))
  claim now.of(topic).support >= now.core(topic)

  (neighbors, was, core) = (state.links.of(topic), state.was, now.core(topic))
  prove is_counted(state.links, was, topic)
  prove are_distinct(promoted)
  prove every other: Topic { promoted.count_of(other) == Int(state.is_candidate(other)) } by {
    distinct_count(promoted, other)
  }

  same_count(
    promoted,
    other => state.is_above(other, topic),
    neighbors,
    other => state.is_candidate(other) and was.core(topic) == state.level + 1,
  )

  if state.is_candidate(topic) {
    prove state.has_right_count(topic)
    count_same(
      neighbors,
      other => state.remains_for(topic, other),
      other => now.core(other) >= core,
    )
  } else {
    count_split(
      neighbors,
      other => now.core(other) >= core,
      other => was.core(other) >= core,
      other => state.is_candidate(other) and was.core(topic) == state.level + 1,
    )
  }
}

proof fn count_split(
  topics: [Topic],
  all: fn(Topic) -> Bool,
  f: fn(Topic) -> Bool,
  g: fn(Topic) -> Bool,
) {
  require every topic in topics { Int(all(topic)) == Int(f(topic)) + Int(g(topic)) }
  claim topics.count(all) == topics.count(f) + topics.count(g)
}

proof fn distinct_count(topics: [Topic], topic: Topic) {
  require are_distinct(topics)
  claim topics.count_of(topic) == Int(topics.has(topic))
}

proof fn distinct_join(a: [Topic], b: [Topic]) {
  require are_distinct(a), are_distinct(b), every topic in b { not a.has(topic) }
  claim are_distinct(a + b)
}
