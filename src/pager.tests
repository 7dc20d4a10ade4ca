import system { FakeDisk, FakeLog }

with Fs, Disk, FileInfo, FileControl = FakeDisk.new()

data GaveUp {}

fn new_database(cache_pages: CachePages) -> Database {
  expect create("db", 3)
  Database { folder: "db", cache_pages }
}

// Allocates two pages, and then writes the word in every page.
fn grow_and_mark(edit pager: Pager, word: Int) {
  for _ in 0..2 { _ = pager.allocate() }
  for number in 1..pager.page_count { pager.body_to_edit(number)[7] = word }
}

fn marks(database: Database) -> List<Int> {
  read(database, (edit pager) => {
    var words = List<Int>()
    for number in 1..pager.page_count { words.push(pager.view(number, body => body[7])) }
    words
  })
}

test "a change lasts, however small the cache" {
  database = new_database(each(1, 2, 100))
  change(database, (edit pager) => grow_and_mark(edit pager, 1))
  Disk.restart(0)
  expect not create("db", 3)
  expect marks(database) == [1, 1, 1, 1, 1]
}

test "work that fails changes nothing, even if it overflowed the cache" {
  database = new_database(each(1, 100))
  expect change(database, (edit pager) => {
    grow_and_mark(edit pager, 1)
    if pager.page_count > 0 { fail GaveUp {} }
  }) fails GaveUp {}

  expect marks(database) == [0, 0, 0]
  expect io.list_names("db") == ["pages"]
}

test "a power cut leaves all of a change or none, and all if it returned" {
  database = new_database(each(2, 100))
  Disk.garbles_torn_writes = true
  Disk.power_loss_after = each(0..28)
  var has_returned = true
  change(database, (edit pager) => grow_and_mark(edit pager, 1)) catch _ { has_returned = false }
  Disk.restart(each(0..5))
  Disk.power_loss_after = -1

  seen = marks(database)
  expect seen == [1, 1, 1, 1, 1] or (seen == [0, 0, 0] and not has_returned)

  // The recovery gives what the reader saw through the log.
  change(database, (edit _) => {})
  expect marks(database) == seen and io.list_names("db") == ["pages"]
}

test "freed pages are used again, blank, before the file grows" {
  database = new_database(2)
  change(database, (edit pager) => {
    grow_and_mark(edit pager, 1)
    pager.free(4)
    pager.free(2)
  })

  numbers = change(database, (edit pager) => [pager.allocate(), pager.allocate(), pager.allocate()])
  expect numbers == [2, 4, 6]
  expect marks(database) == [1, 0, 1, 0, 1, 0]
}

test "a page that's changed or missing is reported" {
  database = new_database(2)
  file = io.open_to_write("db/pages")
  file.resize(3 * page_bytes)
  expect marks(database) fails Damaged { what: "the page file ends before page 3" }
  file.write_at(2 * page_bytes + 50, "x")
  expect marks(database) fails Damaged { what: "page 2 is unreadable" }
}

test "a folder without a database isn't taken for an empty one" {
  database = Database { folder: "db", cache_pages: 1 }
  expect marks(database) fails NoDatabase {}
  expect change(database, (edit _) => {}) fails NoDatabase {}
}

test "a change that only fits in the log is saved, and reaches the file once there's room"
    with Log = FakeLog {} {
  database = new_database(100)
  Fs.free_bytes = 7 * page_bytes  // The log has a header and six pages.
  change(database, (edit pager) => grow_and_mark(edit pager, 1))
  expect Log.lines.size == 1 and io.list_names("db") == ["pages", "redo"]
  Disk.restart(0)
  expect marks(database) == [1, 1, 1, 1, 1]

  Fs.free_bytes = 100 * page_bytes
  change(database, (edit _) => {})
  expect marks(database) == [1, 1, 1, 1, 1] and io.list_names("db") == ["pages"]
}

test "a log isn't replayed over a new page file" {
  expect create("db", 3)
  folder = io.Folder.open_to_edit("db")
  _ = redo_log.start_draft(folder, io.open("db/pages")).commit(folder)
  io.remove("db/pages")
  expect create("db", 3) fails Damaged { what: "there's a redo log, but no page file" }
}

fn page_of(bytes: [u8], number: Int) -> [u8] { bytes[number * page_bytes..][..page_bytes] }

test "a page whose last write was lost is reported, wherever its checksum is kept" {
  database = new_database(each(1, 1000))
  change(database, (edit pager) => for _ in 0..300 { _ = pager.allocate() })
  before = io.read("db/pages")
  change(database, (edit pager) => for number in [2, 300] { pager.body_to_edit(number)[7] = 1 })
  expect read(database, (edit pager) => pager.own_pages()) == [0, 304]

  // A header that's out of date can't be told from the pages that it disagrees with.
  (lost, wanted, blamed) =
    each((2, 2, 2), (300, 300, 300), (304, 300, 304), (0, 2, 2), (0, 300, 304))
  io.open_to_write("db/pages").write_at(lost * page_bytes, page_of(before, lost))
  expect read(database, (edit pager) => pager.view(wanted, body => body[7])) fails Damaged { what }
    and what == "page {blamed} isn't from the same commit as the header"
}

test "a draft that has lost a write isn't read back" {
  expect change(new_database(1), (edit pager) => {
    for number in [1, 2] { pager.body_to_edit(number)[7] = 1 }
    before = io.read("db/redo.draft")
    for number in [1, 2] { pager.body_to_edit(number)[7] = 2 }
    io.open_to_write("db/redo.draft").write_at(page_bytes, page_of(before, 1))
    pager.view(1, _ => {})
  }) fails Damaged { what: "page 1 isn't from the same commit as the header" }
}

test "a file of the first format is read, and a change starts to record its checksums" {
  var header = page.blank()
  header[..2].copy_from([0x01_74_69_6e_6b, 3])
  before =
    concat([page.encode(0, header), page.encode(1, page.blank()), page.encode(2, page.blank())])
  io.make_folders("db")
  io.save("db/pages", before)
  database = Database { folder: "db", cache_pages: 1 }
  expect marks(database) == [0, 0]

  change(database, (edit pager) => pager.body_to_edit(2)[7] = 1)
  expect marks(database) == [0, 1]
  expect page.decode(0, page_of(io.read("db/pages"), 0)) is some(body) and body[0] == format_2
  io.open_to_write("db/pages").write_at(2 * page_bytes, page_of(before, 2))
  expect marks(database) fails Damaged { what: "page 2 isn't from the same commit as the header" }
}

fn stored_format() -> Int? {
  page.decode(0, page_of(io.read("db/pages"), 0)).map(body => body[0])
}

test "a file keeps the second format until it gets the roster's roots, and then keeps those" {
  database = new_database(each(1, 100))
  change(database, (edit pager) => {
    grow_and_mark(edit pager, 1)
    pager.free(4)
  })

  // Older builds open only versions 1 and 2.
  expect stored_format() == 0x02_74_69_6e_6b
  expect read(database, (edit pager) => pager.roster_roots) is none
  for _ in 0..2 {
    expect change(database, (edit pager) => pager.make_roster_roots()) == [4, 6, 7, 8]
    expect stored_format() == 0x03_74_69_6e_6b
  }

  change(database, (edit pager) => pager.body_to_edit(1)[7] = 2)
  expect stored_format() == 0x03_74_69_6e_6b
  expect read(database, (edit pager) => pager.roster_roots) == [4, 6, 7, 8]
  expect marks(database) == [2, 1, 1, 0, 1, 0, 0, 0]
}

test "a power cut leaves all of a change or none, when it adds a block of checksums" {
  expect create("db", 254)
  database = Database { folder: "db", cache_pages: 100 }
  Disk.garbles_torn_writes = true
  Disk.power_loss_after = each(0..20)
  var has_returned = true
  change(database, (edit pager) => for _ in 0..2 { _ = pager.allocate() }) catch _ {
    has_returned = false
  }

  Disk.restart(each(0, 3))
  Disk.power_loss_after = -1
  seen = read(database, (edit pager) => {
    pager.view(pager.page_count - 1 - Int(pager.page_count == 258), _ => {})
    (pager.page_count, pager.own_pages())
  })

  expect seen.0 == 258 and seen.1 == [0, 257]
    or (seen.0 == 255 and seen.1 == [0] and not has_returned)
}

test "a change stays with its database, if another takes that one's name meanwhile"
    with Log = FakeLog {} {
  database = new_database(100)
  expect create("other", 3)
  change(database, (edit pager) => {
    grow_and_mark(edit pager, 1)
    io.rename("db", "retired")
    io.rename("other", "db")
    Fs.free_bytes = 7 * page_bytes  // So the change stays in its log.
  })

  expect marks(Database { ..database, folder: "retired" }) == [1, 1, 1, 1, 1]
  expect marks(database) == [0, 0, 0]
}

test "a log that's left in a backup isn't replayed over a later copy of the page file"
    with Log = FakeLog {} {
  database = new_database(100)
  Fs.free_bytes = 7 * page_bytes
  change(database, (edit pager) => grow_and_mark(edit pager, 1))
  Fs.free_bytes = 100 * page_bytes
  log = io.read("db/redo")
  change(database, (edit pager) => grow_and_mark(edit pager, 2))
  pages = io.read("db/pages")

  io.save("db/redo", log)
  expect marks(database) fails Damaged { .. }
  expect change(database, (edit _) => {}) fails Damaged { .. }
  expect io.read("db/pages") == pages
}

// A page file, with its marks, and the log of the change that led to it.
data Version { pages: List<u8>, marks: List<Int>, log: List<u8> }

// Makes a change through a cache of one page, and keeps its log by holding the draft open.
fn next_version(database: Database, work: fn(edit Pager)) -> Version {
  log = change(database, (edit pager) => {
    work(edit pager)
    pager.view(2, _ => {})
    io.open("db/redo.draft")
  })

  Version { pages: io.read("db/pages"), marks: marks(database), log: log.read_all() }
}

test "a log only counts beside the page file that it started from, or the one that it led to" {
  // Some changes grow the file, and some bring back what it held earlier.
  database = new_database(1)
  var versions: List<Version> = [Version { pages: io.read("db/pages"), marks: [0, 0, 0], log: [] }]
  for (word, grows) in [(1, false), (0, false), (1, false), (2, true), (3, true), (2, false)] {
    versions.push(next_version(database, (edit pager) => {
      if grows { grow_and_mark(edit pager, word) } else { pager.body_to_edit(1)[7] = word }
    }))
  }

  (logged, stored) = (each(1..7), each(0..7))
  io.save("db/redo", versions[logged].log)
  io.save("db/pages", versions[stored].pages)
  if stored == logged - 1 or stored == logged {
    expect marks(database) == versions[logged].marks
    change(database, (edit _) => {})
    expect io.read("db/pages") == versions[logged].pages
  } else {
    expect marks(database) fails Damaged { .. }
    expect change(database, (edit _) => {}) fails Damaged { .. }
    expect io.read("db/pages") == versions[stored].pages
    expect io.read("db/redo") == versions[logged].log
  }
}

test "whichever of a commit's writes are lost, all that's left of it is noticed" {
  database = new_database(100)
  before = io.read("db/pages")
  change(database, (edit pager) => grow_and_mark(edit pager, 1))
  after = io.read("db/pages")

  // A new page whose write was lost is a hole, or else is past the end of the file.
  var bytes = before + List.filled(after.size - before.size, u8(0))
  for at in 0..after.size by page_bytes {
    if each(false, true) {
      bytes[at..][..page_bytes].copy_from(after[at..][..page_bytes])
    }
  }

  bytes.truncate(each(4..=6) * page_bytes)
  io.save("db/pages", bytes)
  if bytes == after {
    expect marks(database) == [1, 1, 1, 1, 1]
  } else if bytes == before {
    expect marks(database) == [0, 0, 0]
  } else {
    expect marks(database) fails Damaged { .. }
  }
}
