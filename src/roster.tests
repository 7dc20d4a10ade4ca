import random
import system { FakeDisk }
import ./fixtures { grow_and_shrink, random_pair, with_graph }

with Fs, Disk, FileInfo, FileControl = FakeDisk.new()

test "a roster that was never written is empty, and takes no pages" {
  with_graph((edit pager) => {
    expect_rows(edit pager, Rows {})
    expect pager.roster_roots is none and checked_pages(edit pager).is_empty()
  })
}

test "a member is unrelated to the topic of the same number" {
  last = Int.max_value()
  with_graph((edit pager) => {
    put_membership(edit pager, Membership { member: last, topic: 0 })
    put_membership(edit pager, Membership { member: 0, topic: 0 })
    expect members(edit pager, 0) == [0, last] and members(edit pager, last).is_empty()
    expect topics(edit pager, 0) == [0] and topics(edit pager, last) == [0]
  })
}

test "a stored threshold that's out of range is damage" {
  with_graph((edit pager) => {
    trees_to_edit(edit pager).settings.put(edit pager, [threshold_key], [each(0, 1_000_001)])
    expect threshold(edit pager) fails Damaged { what: "the threshold is out of range" }
  })
}

// What the trees should hold.
data Rows {
  memberships: Set<(Member, Topic)> = Set(),
  pairs: Map<(Topic, Topic), Reasons> = Map(),
  threshold: Threshold = 1,
}

const id_count = 40

// Makes one write, to both the trees and the rows.
fn write_any(edit pager: Pager, edit rows: Rows, edit rng: random.Rng, is_put: Bool) {
  (a, b) = random_pair(edit rng, id_count)
  key = if a < b { (a, b) } else { (b, a) }
  match (rng.below(2), is_put) {
    (0, true) => {
      put_membership(edit pager, Membership { member: a, topic: b })
      rows.memberships.add((a, b))
    }
    (0, false) => {
      delete_membership(edit pager, Membership { member: a, topic: b })
      rows.memberships.swap_remove((a, b))
    }
    (_, true) => {
      rows.pairs[key] = Reasons { shared: 1 + rng.below(9), is_by_hand: rng.below(2) == 0 }
      put_pair(edit pager, a, b, rows.pairs[key])
    }
    (_, false) => {
      delete_pair(edit pager, a, b)
      rows.pairs.swap_remove(key)
    }
  }
}

fn expect_rows(edit pager: Pager, rows: Rows) {
  expect threshold(edit pager) == rows.threshold
  ids = List.filled_by(id_count, id => Topic(id))
  var expected = List<(Topic, Topic, Reasons)>(), visited = List<(Topic, Topic, Reasons)>()
  for a in ids {
    expect members(edit pager, a) == ids.filter(member => rows.memberships.has((member, a)))
    expect topics(edit pager, a) == ids.filter(topic => rows.memberships.has((a, topic)))
    for b in ids[a + 1..] {
      stored = rows.pairs.get((a, b))
      expect pair(edit pager, a, b) == stored and pair(edit pager, b, a) == stored
      if stored is some(reasons) { expected.push((a, b, reasons)) }
    }
  }

  each_pair(edit pager, (a, b, reasons) => visited.push((a, b, reasons)))
  expect visited == expected
  expect pairs_sharing(edit pager, 3, 6) == expected.filter_map(((a, b, reasons)) => {
    if reasons.shared is 3..=5 and not reasons.is_by_hand { (a, b) } else { none }
  })
}

test "the trees give back what was put in them, as they grow and shrink across commits" {
  var rng = random.new(each(1, 2)), rows = Rows {}
  grow_and_shrink(
    edit rows,
    (edit pager, edit written, put_percent, writes) => {
      for _ in 0..writes {
        write_any(edit pager, edit written, edit rng, rng.below(100) < put_percent)
      }

      written.threshold = put_percent
      put_threshold(edit pager, put_percent)
    },
    (edit pager, written) => {
      expect_rows(edit pager, written)
      expect pager.page_count > 16
    },
  )
}
