import system { FakeDisk, FakeLog }

with Fs, Disk, FileInfo, FileControl = FakeDisk.new()

data GaveUp {}

fn new_database(cache_pages: CachePages) -> Database {
  expect create("db", 3)
  Database { folder: "db", cache_pages }
}

// Allocates two pages, and then writes the word in every page.
fn grow_and_stamp(edit pager: Pager, word: Int) {
  for _ in 0..2 { _ = pager.allocate() }
  for number in 1..pager.page_count() { pager.body_to_edit(number)[7] = word }
}

fn stamps(database: Database) -> List<Int> {
  read(database, (edit pager) => {
    var words = List<Int>()
    for number in 1..pager.page_count() { words.push(pager.view(number, body => body[7])) }
    words
  })
}

test "a change lasts, however small the cache" {
  database = new_database(each(1, 2, 100))
  change(database, (edit pager) => grow_and_stamp(edit pager, 1))
  Disk.restart(0)
  expect not create("db", 3)
  expect stamps(database) == [1, 1, 1, 1, 1]
}

test "work that fails changes nothing, even if it overflowed the cache" {
  database = new_database(each(1, 100))
  expect change(database, (edit pager) => {
    grow_and_stamp(edit pager, 1)
    if pager.page_count() > 0 { fail GaveUp {} }
  }) fails GaveUp {}

  expect stamps(database) == [0, 0, 0]
  expect io.list_names("db") == ["pages"]
}

test "a power cut leaves all of a change or none, and all if it returned" {
  database = new_database(each(2, 100))
  Disk.garbles_torn_writes = true
  Disk.power_loss_after = each(0..28)
  var has_returned = true
  change(database, (edit pager) => grow_and_stamp(edit pager, 1)) catch _ { has_returned = false }
  Disk.restart(each(0..5))
  Disk.power_loss_after = -1

  seen = stamps(database)
  expect seen == [1, 1, 1, 1, 1] or (seen == [0, 0, 0] and not has_returned)

  // The recovery gives what the reader saw through the log.
  change(database, (edit _) => {})
  expect stamps(database) == seen and io.list_names("db") == ["pages"]
}

test "freed pages are used again, blank, before the file grows" {
  database = new_database(2)
  change(database, (edit pager) => {
    grow_and_stamp(edit pager, 1)
    pager.free(4)
    pager.free(2)
  })

  numbers = change(database, (edit pager) => [pager.allocate(), pager.allocate(), pager.allocate()])
  expect numbers == [2, 4, 6]
  expect stamps(database) == [1, 0, 1, 0, 1, 0]
}

test "a page that's changed or missing is reported" {
  database = new_database(2)
  file = io.open_to_write("db/pages")
  file.resize(3 * page_bytes)
  expect stamps(database) fails Damaged { what: "the page file ends before page 3" }
  file.write_at(2 * page_bytes + 50, "x")
  expect stamps(database) fails Damaged { what: "page 2 is unreadable" }
}

test "a folder without a database isn't taken for an empty one" {
  database = Database { folder: "db", cache_pages: 1 }
  expect stamps(database) fails NoDatabase {}
  expect change(database, (edit _) => {}) fails NoDatabase {}
}

test "a change that only fits in the log is saved, and reaches the file once there's room"
    with Log = FakeLog {} {
  database = new_database(100)
  Fs.free_bytes = 7 * page_bytes  // The log has a header and six pages.
  change(database, (edit pager) => grow_and_stamp(edit pager, 1))
  expect Log.lines.size == 1 and io.list_names("db") == ["pages", "redo"]
  Disk.restart(0)
  expect stamps(database) == [1, 1, 1, 1, 1]

  Fs.free_bytes = 100 * page_bytes
  change(database, (edit _) => {})
  expect stamps(database) == [1, 1, 1, 1, 1] and io.list_names("db") == ["pages"]
}

test "a log isn't replayed over a new page file" {
  io.make_folders("db")
  redo_log.start_draft("db", 4).commit("db")
  expect create("db", 3) fails Damaged { what: "there's a redo log, but no page file" }
}
