// What the graph's three trees hold, as values for claims to talk about. None of this is compiled.
import ./graph { Standing, Topic }

// Has a row for each direction of each link.
pub spec data Links { rows: SpecSet<(Topic, Topic)> }

pub spec fn Links.has(self, a: Topic, b: Topic) -> Bool { @rows.has((a, b)) }

// Lists each of a topic's neighbors once.
pub spec fn Links.of(self, topic: Topic) -> [Topic] {
  opaque

  claim every other: Topic { result.count_of(other) == Int(@has(topic, other)) }
  claim every other: Topic { result.has(other) == @has(topic, other) }

  far_ends(@rows.keys(), topic)
}

spec fn far_ends(rows: [(Topic, Topic)], topic: Topic) -> [Topic] {
  claim every other: Topic { result.count_of(other) == rows.count_of((topic, other)) }

  (from, to) = rows.last() else return []
  far_ends(rows[..rows.size - 1], topic) + if from == topic { [to] } else { [] }
}

// Each link is listed at both of its ends, which are different topics.
pub spec fn Links.are_mutual(self) -> Bool {
  every a: Topic, b: Topic {
    if @has(a, b) { a != b and @has(b, a) }
  }
}

pub spec data Standings { rows: SpecMap<Topic, Standing> }

pub spec fn Standings.of(self, topic: Topic) -> Standing { @rows.get(topic) else Standing {} }

pub spec fn Standings.core(self, topic: Topic) -> Int { @of(topic).core }

pub spec fn Standings.label(self, topic: Topic) -> Int { @of(topic).label }

// The first topic comes before the second in the order.
pub spec fn Standings.precedes(self, a: Topic, b: Topic) -> Bool {
  (@core(a), @label(a), a) < (@core(b), @label(b), b)
}

// Has a topic for each core number and label that's in use.
pub spec data Index { rows: SpecMap<(Int, Int), Topic> }

pub spec fn Index.has(self, core: Int, label: Int) -> Bool { @rows.has((core, label)) }

pub spec fn Index.get(self, core: Int, label: Int) -> Topic? { @rows.get((core, label)) }

// `found` is the highest label at this number.
pub spec fn Index.is_last(self, core: Int, found: Int?) -> Bool {
  (found is none or (found is some(last) and @has(core, last))) and every label: Int {
    if @has(core, label) { found is some(last) and label <= last }
  }
}

// `found` is the lowest label above `low` at this number.
pub spec fn Index.is_next(self, core: Int, low: Int, found: Int?) -> Bool {
  (found is none or (found is some(next) and @has(core, next) and next > low))
    and every label: Int {
      if @has(core, label) and label > low { found is some(next) and next <= label }
    }
}

// `found` has this number's labels in `from..to`, in order, with their topics.
pub spec fn Index.is_range(self, core: Int, from: Int, to: Int, found: [(Int, Topic)]) -> Bool {
  (every row in found { from <= row.0 < to and @get(core, row.0) == row.1 })
    and (every j in 0..found.size {
      every i in 0..j { found[i].0 < found[j].0 }
    })
    and every label in from..to {
      if @has(core, label) {
        any row in found { row.0 == label }
      }
    }
}

pub spec fn are_distinct(topics: [Topic]) -> Bool {
  every j in 0..topics.size {
    every i in 0..j { topics[i] != topics[j] }
  }
}

// Two lists that have no repeats give the same count, if the items that are counted are the same.
pub proof fn same_count(xs: [Topic], f: fn(Topic) -> Bool, ys: [Topic], g: fn(Topic) -> Bool) {
  require every x: Topic {
    (if f(x) { xs.count_of(x) } else { 0 }) == if g(x) { ys.count_of(x) } else { 0 }
  }

  claim xs.count(f) == ys.count(g)

  prove is_permutation(xs.filter(f), ys.filter(g))
}
