import random
import system { FakeDisk }
import ./fixtures { add, random_pair, remove, with_graph }
import ./model { Model }
import ./order

with Fs, Disk, FileInfo, FileControl = FakeDisk.new()

// Makes one edit in both the engine and the model, and checks the spec's three rules.
fn check_edit(edit pager: Pager, edit model: Model, a: Topic, b: Topic, is_added: Bool) {
  before = model.cores()
  was_linked = model.has(a, b)
  model.set(a, b, is_added)
  after = model.cores()

  link = Link { a, b }
  outcome = if is_added { add(edit pager, link) } else { remove(edit pager, link) }
  expect (outcome is none) == (was_linked == is_added)
  expect_stored(edit pager, model, after)
  revision = outcome else return

  level = min(before[a], before[b])
  expect revision.level == level
  expect revision.expanded.all(topic => before[topic] == level)
  expect Set.of(revision.expanded).size == revision.expanded.size
  step = if is_added { 1 } else { -1 }
  for topic, core in after {
    expect core == before[topic] + step * revision.changed.count(other => other == topic)
  }
}

// Expects the model's links and numbers, and all the bookkeeping that later edits rely on.
fn expect_stored(edit pager: Pager, model: Model, cores: [Int]) {
  standings = List.filled_by(cores.size, topic => graph.standing(edit pager, topic))
  ranks = List.filled_by(cores.size, topic => graph.rank(topic, standings[topic]))
  for topic, standing in standings {
    others = model.neighbors[topic]
    expect standing.core == cores[topic]
    expect graph.neighbors(edit pager, topic).map(other => Int(other)) == others.sorted()
    expect standing.support == others.count(other => cores[other] >= standing.core)
    expect standing.later == others.count(other => ranks[other] > ranks[topic])
    expect standing.later <= standing.core
  }

  var indexed = List<(Int, Int, Int)>()
  order.each_from(edit pager, 0, (topic, core) => indexed.push((core, ranks[topic].1, topic)))
  expect indexed == ranks.filter(rank => rank.0 > 0).sorted()
}

test "closing a ring promotes all of it, and opening it demotes all of it" {
  with_graph((edit pager) => {
    for a in 0..49 { _ = add(edit pager, Link { a, b: a + 1 }) }
    expect add(edit pager, Link { a: 49, b: 0 }) is some(revision)
      and revision.level == 1
      and revision.changed.size == 50
    expect remove(edit pager, Link { a: 7, b: 8 }) is some(undone)
      and undone.level == 2
      and undone.changed.size == 50
  })
}

test "a new neighbor of a hub doesn't search the hub" {
  with_graph((edit pager) => {
    for b in 1..100 { _ = add(edit pager, Link { a: 0, b }) }
    expect add(edit pager, Link { a: 0, b: 100 })
      == Revision { level: 0, expanded: [100], changed: [100] }
  })
}

test "random edits agree with the model" {
  (topic_count, edits) = each((4, 40), (9, 120), (20, 200), (50, 250))
  var rng = random.new(each(1..=3)), model = Model.new(topic_count)
  with_graph((edit pager) => {
    for _ in 0..edits {
      (a, b) = random_pair(edit rng, topic_count)
      check_edit(edit pager, edit model, a, b, true)
    }

    // Then links come and go, and at last they all go.
    for _ in 0..edits {
      (a, b) = random_pair(edit rng, topic_count)
      if rng.below(2) == 0 {
        check_edit(edit pager, edit model, a, b, true)
      } else {
        check_edit(edit pager, edit model, a, rng.choice(model.neighbors[a]) else b, false)
      }
    }

    for a in 0..topic_count {
      for b in copy model.neighbors[a] { check_edit(edit pager, edit model, b, a, false) }
    }

    graph.each_standing(edit pager, (_, _) => panic("a topic without links is still stored"))
  })
}

type FewTopics = Int where 0 <= it < 7

test "generated edits agree with the model" (edits: List<(FewTopics, FewTopics, Bool)>) {
  var model = Model.new(7)
  with_graph((edit pager) => {
    for (a, b, is_added) in edits {
      if a != b { check_edit(edit pager, edit model, a, b, is_added) }
    }
  })
}
