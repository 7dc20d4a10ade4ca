import system { FakeDisk }
import ./engine { Link }
import ./fixtures { with_graph }
import ./order

with Fs, Disk, FileInfo, FileControl = FakeDisk.new()

// Builds the triangle 1, 2, 3 with the tail 4, spoils it, and expects the check to say how.
fn expect_found(problem: Str, spoil: fn(edit Pager)) {
  with_graph((edit pager) => {
    for (a, b) in [(1, 2), (2, 3), (3, 1), (3, 4)] { _ = engine.add(edit pager, Link { a, b }) }
    expect check(edit pager) == Summary { topics: 4, links: 4, highest_core: 2, pages: 4 }
    spoil(edit pager)
    expect check(edit pager) fails Damaged { what } and what == problem
  })
}

fn edit_standing(edit pager: Pager, topic: Topic, change: fn(edit Standing)) {
  var standing = graph.standing(edit pager, topic)
  change(edit standing)
  graph.put_standing(edit pager, topic, standing)
}

test "a link that was saved without its promotions is found" {
  expect_found(
    "topic 4 has the number 1, and not 2",
    (edit pager) => graph.put_link(edit pager, 1, 4),
  )
}

test "links that make no sense are found" {
  expect_found(
    "topic 9 has a link, but no number",
    (edit pager) => graph.put_link(edit pager, 1, 9),
  )
  expect_found("topic 1 is linked to itself", (edit pager) => graph.put_link(edit pager, 1, 1))
  expect_found("topic 4 has a link that its other end doesn't list", (edit pager) => {
    graph.links.remove(edit pager, [3, 4])
  })
}

test "bookkeeping that would mislead a later search is found" {
  expect_found("topic 4 has a wrong count", (edit pager) => {
    edit_standing(edit pager, 4, (edit standing) => standing.support += 1)
  })

  expect_found("topic 4 has a wrong count", (edit pager) => {
    edit_standing(edit pager, 4, (edit standing) => standing.later -= 1)
  })

  expect_found("the index of the order doesn't match the topics", (edit pager) => {
    edit_standing(edit pager, 4, (edit standing) => standing.label += 1)
  })
}

test "a topic with more later neighbors than its number is found" {
  expect_found("topic 4 is too early in the order", (edit pager) => {
    _ = engine.add(edit pager, Link { a: 4, b: 5 })
    order.move(edit pager, [4], 1, :first)
    edit_standing(edit pager, 4, (edit standing) => standing.later = 2)
  })
}
