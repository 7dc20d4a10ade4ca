import random
import system { FakeDisk }
import ./fixtures { with_graph }

with Fs, Disk, FileInfo, FileControl = FakeDisk.new()

// Expects the index and the standings to give this sequence of topics and core numbers.
fn expect_order(edit pager: Pager, expected: [(Topic, Size)]) {
  var indexed = List<(Topic, Size)>(), ranks = List<(Int, Int, Int)>()
  each_from(edit pager, 0, (topic, core) => indexed.push((topic, core)))
  graph.each_standing(edit pager, (topic, standing) => ranks.push(graph.rank(topic, standing)))
  expect indexed == expected
  expect ranks.sorted().map(rank => (Topic(rank.2), Size(rank.0))) == expected
  expect ranks.all(rank => 0 <= rank.1 < label_limit)
}

test "topics go first, last, after another, or away" {
  var mirror = Mirror.new()
  with_graph((edit pager) => {
    expect highest_core(edit pager) == 0
    move(edit pager, edit mirror, [1, 2], 1, :last)
    move(edit pager, edit mirror, [3, 4], 1, :first)
    move(edit pager, edit mirror, [5, 6], 1, :last)
    move(edit pager, edit mirror, [3, 6], 1, :after(1))
    move(edit pager, edit mirror, [4], 2, :first)
    move(edit pager, edit mirror, [2], 0, :last)
    expect_order(edit pager, [(1, 1), (3, 1), (6, 1), (5, 1), (4, 2)])
    expect highest_core(edit pager) == 2
  })
}

test "the order survives gaps that run out again and again" {
  var rng = random.new(1), model: List<(Topic, Size)> = [(0, 1), (1, 1)]
  spot = each("same", "newest", "near the start")
  var mirror = Mirror.new()
  with_graph((edit pager) => {
    move(edit pager, edit mirror, [0, 1], 1, :first)
    for topic in 2..400 by 2 {
      at = match spot {
        "same" => 0
        "newest" => model.size / 2 - 1
        else => rng.below(2)
      }

      move(edit pager, edit mirror, [topic, topic + 1], 1, :after(model[at].0))
      model.insert(at + 1, (topic, 1))
      model.insert(at + 2, (topic + 1, 1))
    }

    expect_order(edit pager, model)
  })
}

test "there's room at both ends when the lowest and highest labels are taken" {
  var mirror = Mirror.new()
  with_graph((edit pager) => {
    assign(edit pager, edit mirror, [1, 2], 1, 0, label_limit - 1)
    move(edit pager, edit mirror, [3, 4], 1, :first)
    move(edit pager, edit mirror, [5, 6], 1, :last)
    expect_order(edit pager, [(3, 1), (4, 1), (1, 1), (2, 1), (5, 1), (6, 1)])
  })
}
