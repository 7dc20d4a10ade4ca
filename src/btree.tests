import random
import system { FakeDisk }
import ./pager { Database }

with Fs, Disk, FileInfo, FileControl = FakeDisk.new()

// Only eight rows fit in a node, so a few hundred keys make a deep tree.
const wide = Tree<60, 1> { root: 1 }

fn wide_key(n: Int) -> [Int; 60] {
  var key = [0; 60]
  (key[0], key[59]) = (n.floor_div(4), n.floor_mod(4))
  key
}

fn with_pager(work: fn(edit Pager)) {
  expect pager.create("db", 1)
  pager.change(Database { folder: "db", cache_pages: 1000 }, work)
}

fn height(edit pager: Pager) -> Int { pager.view(wide.root, body => body[height_word]) }

// Compares every way to read the tree with the model, at keys from -200 to 200.
fn expect_same(edit pager: Pager, model: Map<Int, Int>) {
  pages = wide.checked_pages(edit pager)
  expect (pages + pager.own_pages()).sorted() == List.filled_by(pager.page_count, i => Int(i))

  keys = model.keys().sorted()
  for n in -200..=200 {
    expect wide.get(edit pager, wide_key(n)) == model.get(n).map(value => [value])
    expect wide.last_before(edit pager, wide_key(n))
      == keys.last_where(key => key < n).map(key => wide_key(key))

    limit = if n % 100 == 0 { 1000 } else { 3 }
    var values = List<Int>()
    wide.scan(edit pager, wide_key(n), (_, value) => {
      values.push(value[0])
      values.size < limit
    })

    expect values == keys.filter(key => key >= n).first_items(limit).map(key => model[key])
  }
}

test "a growing tree agrees with a map" {
  var rng = random.new(1), model = Map<Int, Int>()
  direction = each("up", "down", "random")
  with_pager((edit pager) => {
    expect_same(edit pager, model)
    for step in -190..190 {
      n = match direction {
        "up" => step
        "down" => -step
        else => rng.below(380) - 190
      }

      wide.put(edit pager, wide_key(n), [step])
      model[n] = step
    }

    expect height(edit pager) >= 2
    expect_same(edit pager, model)
  })
}

test "a branch that leads back to itself is reported" {
  with_pager((edit pager) => {
    set_rows(edit pager.body_to_edit(wide.root), 1, wide_key(0) + [wide.root], 61)
    expect wide.get(edit pager, wide_key(0)) fails Damaged { .. }
  })
}

test "a tree that could hide a row from a search is reported" {
  with_pager((edit pager) => {
    for n in 0..100 { wide.put(edit pager, wide_key(n), [n]) }
    pages = wide.checked_pages(edit pager)
    expect height(edit pager) == 2
    leaf = pages[3]
    branch = pages.last_where(number => pager.view(number, body => body[height_word]) == 1) else 0
    (number, word, value) = each(
      (leaf, rows_at, -1),           // a key below the leaf's range
      (leaf, rows_at + 3 * 61, 99),  // a key above it
      (leaf, rows_at + 61 + 59, 0),  // a key that's repeated
      (leaf, count_word, 0),
      (leaf, count_word, 9),
      (branch, height_word, 0),
      (branch, rows_at, 0),
    )

    pager.body_to_edit(number)[word] = value
    expect wide.checked_pages(edit pager) fails Damaged { what } and what == misplaced(number).what
  })
}

test "a shrinking tree agrees with a map, and gives its pages back" {
  var rng = random.new(2), model = Map<Int, Int>(), keys = List.filled_by(380, i => i - 190)
  rng.shuffle(edit keys)
  doomed = each(keys, keys.sorted(), keys.sorted().reversed())
  with_pager((edit pager) => {
    for n in keys {
      wide.put(edit pager, wide_key(n), [n])
      model[n] = n
    }

    page_count = pager.page_count
    for step, n in doomed {
      for _ in 0..2 { wide.remove(edit pager, wide_key(n)) }
      model.swap_remove(n)
      if step % 95 == 94 { expect_same(edit pager, model) }
    }

    expect pager.view(wide.root, body => body) == page.blank()
    for n in keys { wide.put(edit pager, wide_key(n), [n]) }
    expect pager.page_count == page_count
  })
}

test "a tree that grows and shrinks by turns agrees with a map" {
  var rng = random.new(3), model = Map<Int, Int>()
  with_pager((edit pager) => {
    for put_percent in [90, 15, 70, 5] {
      for step in 0..900 {
        n = rng.below(400) - 200
        if rng.below(100) < put_percent {
          wide.put(edit pager, wide_key(n), [step])
          model[n] = step
        } else {
          wide.remove(edit pager, wide_key(n))
          model.swap_remove(n)
        }
      }

      expect_same(edit pager, model)
    }
  })
}
