import random

// Stands in for the file. Each page that's stored gets a new stamp.
type Shelf { pages: Map<Int, (Stamp, Body)> = Map(), last_stamp: Stamp = 0 }

fn Shelf.load(self, number: Int, stamp: Stamp) -> Body {
  expect @pages[number].0 == stamp
  @pages[number].1
}

fn Shelf.store(edit self, number: Int, body: Body) -> Stamp {
  @last_stamp += 1
  @pages[number] = (@last_stamp, body)
  @last_stamp
}

test "stamps read back after each save, at every depth of the tree" {
  // These are the first and last pages of the first and last blocks at each depth.
  numbers: List<Size> = [1, 255, 256, 511, 30_720, 30_975, 30_976, 3_717_375, 3_717_376]
  var rng = random.new(each(1..=3)), shelf = Shelf {}, model = Map<Size, Stamp>()
  var header = page.blank(), page_count: Size = 3_717_377
  for round in 1..=12 {
    var table = Checksums(header)
    for _ in 0..2 {
      number = numbers[rng.below(numbers.size)]
      table.set(number, 1000 + round, (at, stamp) => shelf.load(at, stamp))
      model[number] = 1000 + round
    }

    header = table.save(edit page_count, (at, body) => shelf.store(at, body))
    table = Checksums(header)
    for number in numbers {
      expect table.get(number, (at, stamp) => shelf.load(at, stamp))
        == (model.get(number) else unrecorded)
    }
  }

  expect header[..pages_at].all(word => word == 0)
  expect shelf.pages.keys().sorted() == List.filled_by(page_count - 3_717_377, i => 3_717_377 + i)
}
