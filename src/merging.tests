import random
import system { FakeDisk }
import ./fixtures { random_pair, with_graph }
import ./linking {
  check_hand_link, check_membership, check_threshold, expect_search, expect_stored, set_hand_link,
  set_membership, set_threshold,
}
import ./model { Site, differences }
import ./verify

with Fs, Disk, FileInfo, FileControl = FakeDisk.new()

fn check_merge(edit pager: Pager, edit site: Site, topics: Merge) {
  var model = site.graph()
  (had, in_both) = (site.members[topics.from].size, site.shared(topics.from, topics.into))
  site.merge(topics.from, topics.into)
  merged = merge(edit pager, topics)
  expect merged.moved == had - in_both and merged.already_there == in_both
  expect_stored(edit pager, site)

  // So no link both comes and goes on the way.
  expect merged.changes.map(change => (Int(change.link.a), Int(change.link.b))).sorted()
    == differences(model, site.graph())
  for change in merged.changes {
    expect change.is_added != model.has(change.link.a, change.link.b)
    expect_search(edit model, change)
  }
}

test "merges of random topics agree with the model" {
  (topic_count, member_count) = each((2, 3), (5, 6), (10, 12))
  var rng = random.new(each(1..=3)), site = Site.new(topic_count)
  with_graph((edit pager) => {
    for _ in 0..20 {
      check_threshold(edit pager, edit site, 1 + rng.below(3))
      for _ in 0..rng.below(member_count) {
        membership = Membership { member: rng.below(member_count), topic: rng.below(topic_count) }
        check_membership(edit pager, edit site, membership, true)
      }

      (a, b) = random_pair(edit rng, topic_count)
      check_hand_link(edit pager, edit site, Link { a, b }, rng.below(2) == 0)
      (from, into) = random_pair(edit rng, topic_count)
      check_merge(edit pager, edit site, Merge { from, into })
    }
  })
}

test "a merge reports a member whom only the topic lists" {
  with_graph((edit pager) => {
    _ = set_membership(edit pager, Membership { member: 7, topic: 1 }, true)
    trees = roster.trees_to_read(pager) else panic("there's a member")
    trees.by_topic.put(edit pager, [1, 8], [])
    expect merge(edit pager, Merge { from: 1, into: 2 }) fails Damaged {
      what: "topic 1 lists member 8, who isn't in it",
    }
  })
}

// Links topics into a ring, in which each has just `core` links. It's a plain ring for 2, a ladder
// for 3, and for 4 each topic is also linked to the next but one.
fn tight_ring(ring: [Topic], core: Int) -> List<Link> {
  var links = List<Link>()
  for at, a in ring {
    links.push(Link { a, b: ring[(at + 1) % ring.size] })
    if core == 3 and at < ring.size / 2 { links.push(Link { a, b: ring[at + ring.size / 2] }) }
    if core == 4 { links.push(Link { a, b: ring[(at + 2) % ring.size] }) }
  }

  links
}

// Merges topic 1 into 2. It shares a member with each of the others, and with both ends of the
// first few links. The rest are hand links.
fn merge_beside(links: [Link], few: Size, others: [Topic]) -> List<Change> {
  var changes = List<Change>()
  with_graph((edit pager) => {
    for link in links[few..] { _ = set_hand_link(edit pager, link, true) }
    for member, other in links[..few].flat_map(link => [link.a, link.b]) + others {
      for topic in [1, other] {
        _ = set_membership(edit pager, Membership { member, topic }, true)
      }
    }

    changes = merge(edit pager, Merge { from: 1, into: 2 }).changes
    _ = verify.check(edit pager)
  })

  changes
}

fn searches_of(changes: [Change]) -> Int { changes.sum(change => change.revision.expanded.size) }

test "a merge searches a core a few times at most, however many of its topics lean on the merge" {
  var rng = random.new(each(1..=2)), ring = List.filled_by(200, at => Topic(at + 10))
  match each(0..3) {
    0 => {}
    1 => ring.reverse()
    else => rng.shuffle(edit ring)
  }

  var links = tight_ring(ring, each(2..=4))
  rng.shuffle(edit links)
  expect searches_of(merge_beside(links, 25, [])) <= 5 * ring.size
}

test "nor does a merge that changes enough links to break some early" {
  var links = tight_ring(List.filled_by(1000, at => Topic(at + 2000)), 3)
  var rng = random.new(1)
  rng.shuffle(edit links)
  changes = merge_beside(links, 100, List.filled_by(1500, at => Topic(at + 10)))
  expect searches_of(changes) <= 4 * changes.size + 5 * links.size
}

test "a large merge doesn't raise all its neighbors, only to lower them again" {
  changes = merge_beside([], 0, List.filled_by(3000, at => Topic(at + 10)))
  expect changes.size == 6000
  expect changes.count(change => change.revision.level == 2) <= changes.size / 4
}

test "a merge that changes no link reuses the pages of the counts that it moves" {
  with_graph((edit pager) => {
    _ = set_threshold(edit pager, 2)
    for member in 0..200 {
      for topic in [1] + List.filled_by(9, at => 10 + 9 * member + at) {
        _ = set_membership(edit pager, Membership { member, topic }, true)
      }
    }

    // The 1,800 counts fill about 28 pages.
    before = pager.page_count
    expect merge(edit pager, Merge { from: 1, into: 2 }).changes.is_empty()
    expect pager.page_count - before < 10
  })
}
