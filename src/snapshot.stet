// What the graph's three trees hold, as values for claims to talk about. None of this is compiled.
import ./graph { Standing, Topic }

// Has a row for each direction of each link.
pub spec data Links { rows: SpecSet<(Topic, Topic)> }

pub spec fn Links.has(self, a: Topic, b: Topic) -> Bool { @rows.has((a, b)) }

// Lists each of a topic's neighbors once.
pub spec fn Links.of(self, topic: Topic) -> [Topic] {
  opaque

  claim every other: Topic { result.count_of(other) == Int(@has(topic, other)) }
  claim every other: Topic { result.has(other) == @has(topic, other) }

  far_ends(@rows.keys(), topic)
}

spec fn far_ends(rows: [(Topic, Topic)], topic: Topic) -> [Topic] {
  claim every other: Topic { result.count_of(other) == rows.count_of((topic, other)) }

  (from, to) = rows.last() else return []
  far_ends(rows[..rows.size - 1], topic) + if from == topic { [to] } else { [] }
}

// `found` has each of the topic's neighbors once, in any order.
pub spec fn Links.are_listed(self, topic: Topic, found: [Topic]) -> Bool {
  every other: Topic { found.count_of(other) == Int(@has(topic, other)) }
}

// These are the links that there were, with or without the one between a and b.
pub spec fn Links.are_set(self, was: Links, a: Topic, b: Topic, is_linked: Bool) -> Bool {
  every from: Topic, to: Topic {
    @has(from, to)
      == if (from, to) == (a, b) or (from, to) == (b, a) { is_linked } else { was.has(from, to) }
  }
}

// Each link is listed at both of its ends, which are different topics.
pub spec fn Links.are_mutual(self) -> Bool {
  every a: Topic, b: Topic {
    if @has(a, b) { a != b and @has(b, a) }
  }
}

pub spec data Standings { rows: SpecMap<Topic, Standing> }

pub spec fn Standings.of(self, topic: Topic) -> Standing { @rows.get(topic) else Standing {} }

pub spec fn Standings.core(self, topic: Topic) -> Int { @of(topic).core }

pub spec fn Standings.label(self, topic: Topic) -> Int { @of(topic).label }

// The first topic comes before the second in the order.
pub spec fn Standings.precedes(self, a: Topic, b: Topic) -> Bool {
  (@core(a), @label(a), a) < (@core(b), @label(b), b)
}

// Has a topic for each core number and label that's in use.
pub spec data Index { rows: SpecMap<(Int, Int), Topic> }

pub spec fn Index.has(self, core: Int, label: Int) -> Bool { @rows.has((core, label)) }

pub spec fn Index.get(self, core: Int, label: Int) -> Topic? { @rows.get((core, label)) }

// `found` is the highest label at this number.
pub spec fn Index.is_last(self, core: Int, found: Int?) -> Bool {
  (found is none or (found is some(last) and @has(core, last))) and every label: Int {
    if @has(core, label) { found is some(last) and label <= last }
  }
}

// `found` is the lowest label above `low` at this number.
pub spec fn Index.is_next(self, core: Int, low: Int, found: Int?) -> Bool {
  (found is none or (found is some(next) and @has(core, next) and next > low))
    and every label: Int {
      if @has(core, label) and label > low { found is some(next) and next <= label }
    }
}

// `found` has this number's labels in `from..to`, in order, with their topics.
pub spec fn Index.is_range(self, core: Int, from: Int, to: Int, found: [(Int, Topic)]) -> Bool {
  (every row in found { from <= row.0 < to and @get(core, row.0) == row.1 })
    and (every j in 0..found.size {
      every i in 0..j { found[i].0 < found[j].0 }
    })
    and every label in from..to {
      if @has(core, label) {
        any row in found { row.0 == label }
      }
    }
}

pub spec fn are_distinct(topics: [Topic]) -> Bool {
  every j in 0..topics.size {
    every i in 0..j { topics[i] != topics[j] }
  }
}

// Two lists that have no repeats give the same count, if the items that are counted are the same.
pub proof fn same_count(xs: [Topic], f: fn(Topic) -> Bool, ys: [Topic], g: fn(Topic) -> Bool) {
  require every x: Topic {
    (if f(x) { xs.count_of(x) } else { 0 }) == if g(x) { ys.count_of(x) } else { 0 }
  }

  claim xs.count(f) == ys.count(g)

  prove is_permutation(xs.filter(f), ys.filter(g))
}

// If two tests agree on all of a topic's neighbors but one, their counts differ by just that one.
pub proof fn Links.count_differs(
  self,
  topic: Topic,
  odd: Topic,
  f: fn(Topic) -> Bool,
  g: fn(Topic) -> Bool,
) {
  require every other: Topic {
    if @has(topic, other) and other != odd { f(other) == g(other) }
  }

  claim @of(topic).count(f) - Int(@has(topic, odd) and f(odd))
    == @of(topic).count(g) - Int(@has(topic, odd) and g(odd))

  count_apart(@of(topic), odd, f)
  count_apart(@of(topic), odd, g)
  count_same(@of(topic), other => other != odd and f(other), other => other != odd and g(other))
}

// A link that's added or removed changes a count of a topic's neighbors by just its far end.
pub proof fn Links.count_after_set(
  self,
  was: Links,
  a: Topic,
  b: Topic,
  topic: Topic,
  f: fn(Topic) -> Bool,
) {
  require was.are_mutual(), a != b, @are_set(was, a, b, not was.has(a, b))
  claim @of(topic).count(f)
    == was.of(topic).count(f)
      + (if was.has(a, b) { -1 } else { 1 }) * Int((topic == a and f(b)) or (topic == b and f(a)))

  odd = if topic == a { b } else { a }
  count_apart(@of(topic), odd, f)
  count_apart(was.of(topic), odd, f)
  same_count(
    @of(topic),
    other => other != odd and f(other),
    was.of(topic),
    other => other != odd and f(other),
  )
}

pub proof fn count_apart<T: Exact + Equal>(xs: [T], odd: T, f: fn(T) -> Bool) {
  claim xs.count(f)
    == xs.count(other => other != odd and f(other)) + if f(odd) { xs.count_of(odd) } else { 0 }
}
