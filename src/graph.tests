import random
import system { FakeDisk }
import ./fixtures { grow_and_shrink, with_graph }

with Fs, Disk, FileInfo, FileControl = FakeDisk.new()

test "a link is seen from both ends until it's deleted" {
  last = Int.max_value()
  with_graph((edit pager) => {
    put_link(edit pager, last, 0)
    put_link(edit pager, 0, 5)
    expect neighbors(edit pager, 0) == [5, last] and neighbors(edit pager, last) == [0]
    expect has_link(edit pager, 5, 0) and not has_link(edit pager, 5, last)
    delete_link(edit pager, 0, last)
    expect neighbors(edit pager, 0) == [5] and neighbors(edit pager, last).is_empty()
  })
}

test "a list of neighbors can span many pages" {
  with_graph((edit pager) => {
    for other in reverse 1..=1500 { put_link(edit pager, 0, other) }
    expect neighbors(edit pager, 0) == List.filled_by(1500, i => Topic(i + 1))
  })
}

test "a standing reads back, and a topic without one has the number 0" {
  saved = Standing { core: 2, label: 99, later: 1, support: 3 }
  with_graph((edit pager) => {
    for topic in [7, 8] { put_standing(edit pager, topic, saved) }
    delete_standing(edit pager, 8)
    expect standing(edit pager, 7) == saved and standing(edit pager, 8).core == 0

    var all = List<(Topic, Standing)>()
    each_standing(edit pager, (topic, found) => all.push((topic, found)))
    expect all == [(7, saved)]
  })
}

// What the three trees should hold.
data Rows {
  links: Set<(Topic, Topic)> = Set(),
  standings: Map<Topic, Standing> = Map(),
  labels: Map<(Int, Int), Topic> = Map(),
}

const topic_count = 300

// Makes one write, to both the trees and the rows.
fn write_any(edit pager: Pager, edit rows: Rows, edit rng: random.Rng, is_put: Bool) {
  (a, b) = (rng.below(8), 8 + rng.below(topic_count - 8))
  (core, label) = (1 + rng.below(3), rng.below(300))
  match (rng.below(3), is_put) {
    (0, true) => {
      put_link(edit pager, a, b)
      rows.links.extend([(a, b), (b, a)])
    }
    (0, false) => {
      delete_link(edit pager, a, b)
      for row in [(a, b), (b, a)] { rows.links.swap_remove(row) }
    }
    (1, true) => {
      rows.standings[b] = Standing { core, label, later: a, support: b }
      put_standing(edit pager, b, rows.standings[b])
    }
    (1, false) => {
      delete_standing(edit pager, b)
      rows.standings.swap_remove(b)
    }
    (_, true) => {
      put_label(edit pager, core, label, b)
      rows.labels[(core, label)] = b
    }
    (_, false) => {
      delete_label(edit pager, core, label)
      rows.labels.swap_remove((core, label))
    }
  }
}

fn expect_rows(edit pager: Pager, rows: Rows) {
  for topic in 0..topic_count {
    others = List.filled_by(topic_count, other => Topic(other))
    expect neighbors(edit pager, topic) == others.filter(other => rows.links.has((topic, other)))
    expect has_link(edit pager, topic % 8, topic) == rows.links.has((topic % 8, topic))
    expect standing(edit pager, topic) == (rows.standings.get(topic) else Standing {})
  }

  for core in 0..=4 {
    all = rows.labels
      .filter_map((key, topic) => if key.0 == core { (key.1, topic) } else { none })
      .sorted()
    expect last_label(edit pager, core) == all.last()?.0
    for low in -1..=300 by 7 {
      expect next_label(edit pager, core, low) == all.first_where(row => row.0 > low)?.0
      expect labeled(edit pager, core, low, low + 99) == all.filter(row => low <= row.0 < low + 99)
    }
  }
}

// The proofs of the edits take this for granted, as `Mirror.agrees`.
test "the trees give back what was put in them, as they grow and shrink across commits" {
  var rng = random.new(each(1, 2)), rows = Rows {}
  grow_and_shrink(
    edit rows,
    (edit pager, edit written, put_percent, writes) => {
      for _ in 0..writes {
        write_any(edit pager, edit written, edit rng, rng.below(100) < put_percent)
      }
    },
    (edit pager, written) => {
      expect_rows(edit pager, written)
      expect pager.page_count > 12 and pager.roster_roots is none
    },
  )
}
