import random
import system { FakeDisk }
import ./pager { Database }

with Fs, Disk, FileInfo, FileControl = FakeDisk.new()

// Only eight rows fit in a node, so a few hundred keys make a deep tree.
const wide = Tree<60, 1> { root: 1 }

fn wide_key(n: Int) -> [Int; 60] {
  var key = [0; 60]
  (key[0], key[59]) = (n.floor_div(4), n.floor_mod(4))
  key
}

fn with_pager(work: fn(edit Pager)) {
  expect pager.create("db", 1)
  pager.change(Database { folder: "db", cache_pages: 1000 }, work)
}

fn height(edit pager: Pager) -> Int { pager.view(wide.root, body => body[height_word]) }

// Compares every way to read the tree with the model, at keys from -200 to 200.
fn expect_same(edit pager: Pager, model: Map<Int, Int>) {
  keys = model.keys().sorted()
  for n in -200..=200 {
    expect wide.get(edit pager, wide_key(n)) == model.get(n).map(value => [value])
    expect wide.last_before(edit pager, wide_key(n))
      == keys.last_where(key => key < n).map(key => wide_key(key))

    limit = if n % 100 == 0 { 1000 } else { 3 }
    var values = List<Int>()
    wide.scan(edit pager, wide_key(n), (_, value) => {
      values.push(value[0])
      values.size < limit
    })

    expect values == keys.filter(key => key >= n).first_items(limit).map(key => model[key])
  }
}

test "a growing tree agrees with a map" {
  var rng = random.new(1), model = Map<Int, Int>()
  direction = each("up", "down", "random")
  with_pager((edit pager) => {
    expect_same(edit pager, model)
    for step in -190..190 {
      n = match direction {
        "up" => step
        "down" => -step
        else => rng.below(380) - 190
      }

      wide.put(edit pager, wide_key(n), [step])
      model[n] = step
    }

    expect height(edit pager) >= 2
    expect_same(edit pager, model)
  })
}

test "a branch that leads back to itself is reported" {
  with_pager((edit pager) => {
    set_rows(edit pager.body_to_edit(wide.root), 1, wide_key(0) + [wide.root], 61)
    expect wide.get(edit pager, wide_key(0)) fails Damaged { .. }
  })
}
