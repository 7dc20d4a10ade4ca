import random
import system { FakeDisk }
import ./fixtures { with_graph }
import ./model { Model, Site, differences }
import ./pager { Database }
import ./verify

with Fs, Disk, FileInfo, FileControl = FakeDisk.new()

// Expects the model's links, reasons and numbers.
fn expect_stored(edit pager: Pager, site: Site) {
  expect roster.threshold(edit pager) == site.threshold
  model = site.graph()
  for a, core in model.cores() {
    expect graph.standing(edit pager, a).core == core
    expect graph.neighbors(edit pager, a).map(other => Int(other)) == model.neighbors[a].sorted()
    expect roster.members(edit pager, a).map(id => Int(id)) == site.members[a].keys().sorted()
    for b in 0..a {
      expect link_rule.reasons(edit pager, Link { a, b })
        == Reasons { shared: site.shared(a, b), is_by_hand: site.by_hand.has(a, b) }
    }
  }

  _ = verify.check(edit pager)
}

// Makes one link's change in the model, and expects the search to have found what that moves.
fn expect_search(edit model: Model, link: Link, revision: Revision, is_added: Bool) {
  before = model.cores()
  model.set(link.a, link.b, is_added)
  expect revision.level == min(before[link.a], before[link.b])
  expect revision.expanded.all(topic => before[topic] == revision.level)
  for topic, core in model.cores() {
    expect (core - before[topic]).abs() == revision.changed.count(other => other == topic)
  }
}

fn check_hand_link(edit pager: Pager, edit site: Site, link: Link, is_by_hand: Bool) {
  var model = site.graph()
  site.by_hand.set(link.a, link.b, is_by_hand)
  outcome = set_hand_link(edit pager, link, is_by_hand)
  expect (outcome is :kept_by_members) == (site.shared(link.a, link.b) >= site.threshold)
  expect (outcome is :changed(_)) == (site.graph().has(link.a, link.b) != model.has(link.a, link.b))
  if outcome is :changed(revision) { expect_search(edit model, link, revision, is_by_hand) }
  expect_stored(edit pager, site)
}

fn check_membership(edit pager: Pager, edit site: Site, membership: Membership, is_in: Bool) {
  var model = site.graph()
  was_in = site.members[membership.topic].has(membership.member)
  site.set_member(membership.member, membership.topic, is_in)
  outcome = set_membership(edit pager, membership, is_in)
  expect (outcome is none) == (was_in == is_in)
  expect_stored(edit pager, site)
  changes = outcome else return

  expect changes.map(change => (Int(change.link.a), Int(change.link.b)))
    == differences(model, site.graph())
  for change in changes {
    expect change.is_added == is_in
    expect_search(edit model, change.link, change.revision, is_in)
  }
}

fn check_merge(edit pager: Pager, edit site: Site, topics: Merge) {
  var model = site.graph()
  (had, in_both) = (site.members[topics.from].size, site.shared(topics.from, topics.into))
  site.merge(topics.from, topics.into)
  merged = merge(edit pager, topics)
  expect merged.moved == had - in_both and merged.already_there == in_both
  expect_stored(edit pager, site)

  // So no link both comes and goes on the way.
  expect merged.changes.map(change => (Int(change.link.a), Int(change.link.b))).sorted()
    == differences(model, site.graph())
  for change in merged.changes {
    expect change.is_added != model.has(change.link.a, change.link.b)
    expect_search(edit model, change.link, change.revision, change.is_added)
  }
}

fn check_threshold(edit pager: Pager, edit site: Site, threshold: Threshold) {
  before = site.graph()
  site.threshold = threshold
  links = differences(before, site.graph())
  expect set_threshold(edit pager, threshold) == Relinked {
    linked: links.count(((a, b)) => not before.has(a, b)),
    unlinked: links.count(((a, b)) => before.has(a, b)),
  }

  expect_stored(edit pager, site)
}

test "a hand link outlasts the members, whether it came before them or after" {
  var site = Site.new(2)
  link = Link { a: 1, b: 0 }
  joins_first = each(0..=2)
  with_graph((edit pager) => {
    for topic in 0..=2 {
      if topic == joins_first { check_hand_link(edit pager, edit site, link, true) }
      if topic < 2 {
        check_membership(edit pager, edit site, Membership { member: 7, topic }, true)
      }
    }

    check_membership(edit pager, edit site, Membership { member: 7, topic: 0 }, false)
    expect graph.has_link(edit pager, 0, 1)
  })
}

test "random joins, leaves, hand links and thresholds agree with the model" {
  (topic_count, member_count) = each((3, 2), (6, 6), (12, 8))
  var rng = random.new(each(1..=3)), site = Site.new(topic_count)
  with_graph((edit pager) => {
    for add_percent in [70, 30, 5] {
      for _ in 0..80 {
        (a, is_added) = (rng.below(topic_count), rng.below(100) < add_percent)
        if rng.below(10) == 0 {
          check_threshold(edit pager, edit site, 1 + rng.below(4))
        } else if rng.below(4) == 0 {
          b = (a + 1 + rng.below(topic_count - 1)) % topic_count
          check_hand_link(edit pager, edit site, Link { a, b }, is_added)
        } else {
          membership = Membership { member: rng.below(member_count), topic: a }
          check_membership(edit pager, edit site, membership, is_added)
        }
      }
    }
  })
}

test "merges of random topics agree with the model" {
  (topic_count, member_count) = each((2, 3), (5, 6), (10, 12))
  var rng = random.new(each(1..=3)), site = Site.new(topic_count)
  with_graph((edit pager) => {
    for _ in 0..20 {
      check_threshold(edit pager, edit site, 1 + rng.below(3))
      for _ in 0..rng.below(member_count) {
        membership = Membership { member: rng.below(member_count), topic: rng.below(topic_count) }
        check_membership(edit pager, edit site, membership, true)
      }

      link = random_link(edit rng, topic_count)
      check_hand_link(edit pager, edit site, link, rng.below(2) == 0)
      Link { a: from, b: into } = random_link(edit rng, topic_count)
      check_merge(edit pager, edit site, Merge { from, into })
    }
  })
}

fn random_link(edit rng: random.Rng, topic_count: Int) -> Link {
  a = rng.below(topic_count)
  Link { a, b: (a + 1 + rng.below(topic_count - 1)) % topic_count }
}

test "a merge reports a member whom only the topic lists" {
  with_graph((edit pager) => {
    _ = set_membership(edit pager, Membership { member: 7, topic: 1 }, true)
    trees = roster.trees_to_read(pager) else panic("there's a member")
    trees.by_topic.put(edit pager, [1, 8], [])
    expect merge(edit pager, Merge { from: 1, into: 2 }) fails Damaged {
      what: "topic 1 lists member 8, who isn't in it",
    }
  })
}

// Returns how many reads one join or leave makes.
fn reads_of(database: Database, membership: Membership, is_in: Bool) -> Int {
  before = Disk.read_at.calls.size
  expect pager.change(database, (edit pages) => set_membership(edit pages, membership, is_in))
    is not none
  Disk.read_at.calls.size - before
}

test "a join or a leave doesn't read the topics' members" {
  // Each topic's members fill 15 pages, and so the ten lists fill 150.
  with_graph((edit pager) => {
    for member in 0..2000 {
      for topic in 0..10 {
        _ = set_membership(edit pager, Membership { member, topic }, true)
      }
    }
  })

  database = Database { folder: "db", cache_pages: 1000 }
  for is_in in [false, true] {
    expect 0 < reads_of(database, Membership { member: 500, topic: 3 }, is_in) < 30
  }
}

// Links topics into a ring, in which each has just `core` links. It's a plain ring for 2, a ladder
// for 3, and for 4 each topic is also linked to the next but one.
fn tight_ring(ring: [Topic], core: Int) -> List<Link> {
  var links = List<Link>()
  for at, a in ring {
    links.push(Link { a, b: ring[(at + 1) % ring.size] })
    if core == 3 and at < ring.size / 2 { links.push(Link { a, b: ring[at + ring.size / 2] }) }
    if core == 4 { links.push(Link { a, b: ring[(at + 2) % ring.size] }) }
  }

  links
}

test "a merge searches a core a few times at most, however many of its topics lean on the merge" {
  var rng = random.new(each(1..=2)), ring = List.filled_by(200, at => Topic(at + 10))
  match each(0..3) {
    0 => {}
    1 => ring.reverse()
    else => rng.shuffle(edit ring)
  }

  var links = tight_ring(ring, each(2..=4))
  rng.shuffle(edit links)
  expect searches_of(merge_beside(links, 25, [])) <= 5 * ring.size
}

test "nor does a merge that changes enough links to break some early" {
  var links = tight_ring(List.filled_by(1000, at => Topic(at + 2000)), 3)
  var rng = random.new(1)
  rng.shuffle(edit links)
  changes = merge_beside(links, 100, List.filled_by(1500, at => Topic(at + 10)))
  expect searches_of(changes) <= 4 * changes.size + 5 * links.size
}

test "a large merge doesn't raise all its neighbors, only to lower them again" {
  changes = merge_beside([], 0, List.filled_by(3000, at => Topic(at + 10)))
  expect changes.size == 6000
  expect changes.count(change => change.revision.level == 2) <= changes.size / 4
}

// Merges topic 1 into 2. It shares a member with each of the others, and with both ends of the
// first few links. The rest are hand links.
fn merge_beside(links: [Link], few: Size, others: [Topic]) -> List<Change> {
  var changes = List<Change>()
  with_graph((edit pager) => {
    for link in links[few..] { _ = set_hand_link(edit pager, link, true) }
    for member, other in links[..few].flat_map(link => [link.a, link.b]) + others {
      for topic in [1, other] {
        _ = set_membership(edit pager, Membership { member, topic }, true)
      }
    }

    changes = merge(edit pager, Merge { from: 1, into: 2 }).changes
    _ = verify.check(edit pager)
  })

  changes
}

fn searches_of(changes: [Change]) -> Int { changes.sum(change => change.revision.expanded.size) }

test "a merge that changes no link reuses the pages of the counts that it moves" {
  with_graph((edit pager) => {
    _ = set_threshold(edit pager, 2)
    for member in 0..200 {
      for topic in [1] + List.filled_by(9, at => 10 + 9 * member + at) {
        _ = set_membership(edit pager, Membership { member, topic }, true)
      }
    }

    // The 1,800 counts fill about 28 pages.
    before = pager.page_count
    expect merge(edit pager, Merge { from: 1, into: 2 }).changes.is_empty()
    expect pager.page_count - before < 10
  })
}
