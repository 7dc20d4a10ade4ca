import system { FakeDisk }
import ./engine { Link }
import ./fixtures { with_graph }
import ./linking
import ./mirror { Mirror }
import ./order
import ./roster { Membership }

with Fs, Disk, FileInfo, FileControl = FakeDisk.new()

// Builds the triangle 1, 2, 3 with the tail 4, spoils it, and expects the check to say how.
fn expect_found(problem: Str, spoil: fn(edit Pager)) {
  with_graph((edit pager) => {
    for (a, b) in [(1, 2), (2, 3), (3, 1), (3, 4)] { _ = fixtures.add(edit pager, Link { a, b }) }
    expect check(edit pager) == Summary { topics: 4, links: 4, highest_core: 2, pages: 4 }
    spoil(edit pager)
    expect check(edit pager) fails Damaged { what } and what == problem
  })
}

fn edit_standing(edit pager: Pager, topic: Topic, change: fn(edit Standing)) {
  var standing = graph.standing(edit pager, topic)
  change(edit standing)
  graph.put_standing(edit pager, topic, standing)
}

test "a link that was saved without its promotions is found" {
  expect_found(
    "topic 4 has the number 1, and not 2",
    (edit pager) => graph.put_link(edit pager, 1, 4),
  )
}

test "links that make no sense are found" {
  expect_found(
    "topic 9 has a link, but no number",
    (edit pager) => graph.put_link(edit pager, 1, 9),
  )
  expect_found("topic 1 is linked to itself", (edit pager) => graph.put_link(edit pager, 1, 1))
  expect_found("topic 4 has a link that its other end doesn't list", (edit pager) => {
    graph.links.remove(edit pager, [3, 4])
  })
}

test "bookkeeping that would mislead a later search is found" {
  expect_found("topic 4 has a wrong count", (edit pager) => {
    edit_standing(edit pager, 4, (edit standing) => standing.support += 1)
  })

  expect_found("topic 4 has a wrong count", (edit pager) => {
    edit_standing(edit pager, 4, (edit standing) => standing.later -= 1)
  })

  expect_found("the index of the order doesn't match the topics", (edit pager) => {
    edit_standing(edit pager, 4, (edit standing) => standing.label += 1)
  })
}

test "a topic with more later neighbors than its number is found" {
  expect_found("topic 4 is too early in the order", (edit pager) => {
    _ = fixtures.add(edit pager, Link { a: 4, b: 5 })
    var mirror = Mirror.new()
    order.move(edit pager, edit mirror, [4], 1, :first)
    edit_standing(edit pager, 4, (edit standing) => standing.later = 2)
  })
}

test "a page that's leaked is found" {
  expect_found("page 4 is neither in use nor free", (edit pager) => _ = pager.allocate())
}

test "a free list that loops, or leads into a tree, is found" {
  expect_found("page 4 is on the free list twice", (edit pager) => {
    number = pager.allocate()
    for _ in 0..2 { pager.free(number) }
  })

  expect_found("page 2 is on the free list, but in use", (edit pager) => {
    body = pager.view(2, body => body)
    pager.free(2)
    pager.body_to_edit(2) = body
  })
}

test "a page that's in two trees is found" {
  expect_found("page 1 is in use twice", (edit pager) => {
    // The links' root keeps one row, and becomes the only child of the order's root.
    pager.body_to_edit(graph.links.root)[1] = 1
    pager.body_to_edit(graph.order_index.root)[..5].copy_from([1, 1, 0, 0, graph.links.root])
  })
}

test "a topic without links, or with a label that leaves no room, is found" {
  expect_found("topic 9 is stored, but has no links", (edit pager) => {
    graph.put_standing(edit pager, 9, Standing {})
    graph.put_label(edit pager, 0, 0, 9)
  })

  label = each(-1, label_limit)
  expect_found("topic 4 has a label that's out of range", (edit pager) => {
    graph.delete_label(edit pager, 1, graph.standing(edit pager, 4).label)
    graph.put_label(edit pager, 1, label, 4)
    edit_standing(edit pager, 4, (edit standing) => standing.label = label)
  })
}

// Member 7 is in 1, 2 and 3, and member 8 is in 1 and 2. At a threshold of 2, that links 1 and 2.
// There's a hand link between 2 and 3.
fn expect_found_in_roster(problem: Str, spoil: fn(edit Pager)) {
  with_graph((edit pager) => {
    _ = linking.set_threshold(edit pager, 2)
    _ = linking.set_hand_link(edit pager, Link { a: 2, b: 3 }, true)
    for (member, topic) in [(7, 1), (7, 2), (7, 3), (8, 1), (8, 2)] {
      _ = linking.set_membership(edit pager, Membership { member, topic }, true)
    }

    expect check(edit pager) == Summary { topics: 3, links: 2, highest_core: 1, pages: 8 }
    spoil(edit pager)
    expect check(edit pager) fails Damaged { what } and what == problem
  })
}

test "links that don't match the memberships, hand links and threshold are found" {
  expect_found_in_roster("topic 1 should be linked to 2", (edit pager) => {
    _ = fixtures.remove(edit pager, Link { a: 1, b: 2 })
  })

  expect_found_in_roster("topic 2 should be linked to 3", (edit pager) => {
    _ = fixtures.remove(edit pager, Link { a: 2, b: 3 })
  })

  expect_found_in_roster("topic 1 shouldn't be linked to 3", (edit pager) => {
    _ = fixtures.add(edit pager, Link { a: 1, b: 3 })
  })

  expect_found_in_roster("topic 1 should be linked to 3", (edit pager) => {
    roster.put_threshold(edit pager, 1)
  })

  expect_found_in_roster("topic 1 shouldn't be linked to 2", (edit pager) => {
    roster.put_threshold(edit pager, 3)
  })
}

test "a membership that was saved without its counts is found" {
  expect_found_in_roster(
    "topic 1 has a wrong count of the members it shares with 3",
    (edit pager) => {
      roster.put_membership(edit pager, Membership { member: 8, topic: 3 })
    },
  )

  expect_found_in_roster("topic 1 has no count of the members it shares with 3", (edit pager) => {
    roster.delete_pair(edit pager, 1, 3)
  })

  expect_found_in_roster("topic 1 has a stray count for 3", (edit pager) => {
    roster.delete_membership(edit pager, Membership { member: 7, topic: 3 })
  })
}

test "a membership that only its topic or its member lists is found" {
  expect_found_in_roster("the topics' members don't match the members' topics", (edit pager) => {
    trees = roster.trees_to_read(pager) else panic("there are members")
    each(trees.by_topic, trees.by_member).put(edit pager, [5, 6], [])
  })
}
