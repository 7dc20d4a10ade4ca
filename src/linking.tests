import random
import system { FakeDisk }
import ./fixtures { random_pair, with_graph }
import ./model { Model, Site, differences }
import ./pager { Database }
import ./verify

with Fs, Disk, FileInfo, FileControl = FakeDisk.new()

// Expects the model's links, reasons and numbers.
pub fn expect_stored(edit pager: Pager, site: Site) {
  expect roster.threshold(edit pager) == site.threshold
  model = site.graph()
  for a, core in model.cores() {
    expect graph.standing(edit pager, a).core == core
    expect graph.neighbors(edit pager, a).map(other => Int(other)) == model.neighbors[a].sorted()
    expect roster.members(edit pager, a).map(id => Int(id)) == site.members[a].keys().sorted()
    for b in 0..a {
      expect link_rule.reasons(edit pager, Link { a, b })
        == Reasons { shared: site.shared(a, b), is_by_hand: site.by_hand.has(a, b) }
    }
  }

  _ = verify.check(edit pager)
}

// Makes one link's change in the model, and expects the search to have found what that moves.
pub fn expect_search(edit model: Model, change: Change) {
  Change { link, is_added, revision } = change
  before = model.cores()
  model.set(link.a, link.b, is_added)
  expect revision.level == min(before[link.a], before[link.b])
  expect revision.expanded.all(topic => before[topic] == revision.level)
  for topic, core in model.cores() {
    expect (core - before[topic]).abs() == revision.changed.count(other => other == topic)
  }
}

pub fn check_hand_link(edit pager: Pager, edit site: Site, link: Link, is_by_hand: Bool) {
  var model = site.graph()
  site.by_hand.set(link.a, link.b, is_by_hand)
  outcome = set_hand_link(edit pager, link, is_by_hand)
  expect (outcome is :kept_by_members) == (site.shared(link.a, link.b) >= site.threshold)
  expect (outcome is :changed(_)) == (site.graph().has(link.a, link.b) != model.has(link.a, link.b))
  if outcome is :changed(change) {
    expect change.link == link and change.is_added == is_by_hand
    expect_search(edit model, change)
  }

  expect_stored(edit pager, site)
}

pub fn check_membership(edit pager: Pager, edit site: Site, membership: Membership, is_in: Bool) {
  var model = site.graph()
  was_in = site.members[membership.topic].has(membership.member)
  site.set_member(membership.member, membership.topic, is_in)
  outcome = set_membership(edit pager, membership, is_in)
  expect (outcome is none) == (was_in == is_in)
  expect_stored(edit pager, site)
  changes = outcome else return

  expect changes.map(change => (Int(change.link.a), Int(change.link.b)))
    == differences(model, site.graph())
  for change in changes {
    expect change.is_added == is_in
    expect_search(edit model, change)
  }
}

pub fn check_threshold(edit pager: Pager, edit site: Site, threshold: Threshold) {
  before = site.graph()
  site.threshold = threshold
  links = differences(before, site.graph())
  expect set_threshold(edit pager, threshold) == ThresholdChanges {
    linked: links.count(((a, b)) => not before.has(a, b)),
    unlinked: links.count(((a, b)) => before.has(a, b)),
  }

  expect_stored(edit pager, site)
}

test "a hand link outlasts the members, whether it came before them or after" {
  var site = Site.new(2)
  link = Link { a: 1, b: 0 }
  joins_first = each(0..=2)
  with_graph((edit pager) => {
    for topic in 0..=2 {
      if topic == joins_first { check_hand_link(edit pager, edit site, link, true) }
      if topic < 2 {
        check_membership(edit pager, edit site, Membership { member: 7, topic }, true)
      }
    }

    check_membership(edit pager, edit site, Membership { member: 7, topic: 0 }, false)
    expect graph.has_link(edit pager, 0, 1)
  })
}

test "random joins, leaves, hand links and thresholds agree with the model" {
  (topic_count, member_count) = each((3, 2), (6, 6), (12, 8))
  var rng = random.new(each(1..=3)), site = Site.new(topic_count)
  with_graph((edit pager) => {
    for add_percent in [70, 30, 5] {
      for _ in 0..80 {
        (a, b) = random_pair(edit rng, topic_count)
        is_added = rng.below(100) < add_percent
        if rng.below(10) == 0 {
          check_threshold(edit pager, edit site, 1 + rng.below(4))
        } else if rng.below(4) == 0 {
          check_hand_link(edit pager, edit site, Link { a, b }, is_added)
        } else {
          membership = Membership { member: rng.below(member_count), topic: a }
          check_membership(edit pager, edit site, membership, is_added)
        }
      }
    }
  })
}

// Returns how many reads one join or leave makes.
fn reads_of(database: Database, membership: Membership, is_in: Bool) -> Int {
  before = Disk.read_at.calls.size
  expect pager.change(database, (edit pages) => set_membership(edit pages, membership, is_in))
    is not none
  Disk.read_at.calls.size - before
}

test "a join or a leave doesn't read the topics' members" {
  // Each topic's members fill 15 pages, and so the ten lists fill 150.
  with_graph((edit pager) => {
    for member in 0..2000 {
      for topic in 0..10 {
        _ = set_membership(edit pager, Membership { member, topic }, true)
      }
    }
  })

  database = Database { folder: "db", cache_pages: 1000 }
  for is_in in [false, true] {
    expect 0 < reads_of(database, Membership { member: 500, topic: 3 }, is_in) < 30
  }
}
