import system { FakeDisk }

with Fs, Disk, FileInfo, FileControl = FakeDisk.new()

fn filled(number: Int, word: Int) -> [u8; page_bytes] {
  page.encode(number, [word; page.body_words])
}

// The bytes of a page file whose pages are filled with these words.
fn file_of(words: [Int]) -> List<u8> {
  var bytes = List<u8>()
  for number, word in words { bytes.extend(filled(number, word)) }
  bytes
}

fn db() -> io.Folder { io.Folder.open_to_edit("db") }

fn pages() -> io.File { io.open_to_write("db/pages") }

// Drafts a change from the pages 10, 11, 12 to the pages 20, 11, 22, 23.
fn draft() -> Draft {
  io.make_folders("db")
  io.save("db/pages", file_of([10, 11, 12]))
  var log = start_draft(db(), pages())
  for (number, word) in [(2, 99), (3, 23), (0, 20), (2, 22)] {
    log.put(number, filled(number, word))
  }

  log
}

test "a draft holds the latest version of each page, and doesn't count" {
  log = draft()
  expect log.get(2) == filled(2, 22).list() and log.get(1) is none
  expect log.log.file.size() == 4 * page_bytes
  expect open_committed(db(), pages()) is none
}

test "a committed log is replayed after a power cut" {
  _ = draft().commit(db())
  Disk.restart(each(0..4))
  log = try open_committed(db(), pages())
  log.replay(db(), pages())
  expect open_committed(db(), pages()) is none
  Disk.restart(0)
  expect io.read("db/pages") == file_of([20, 11, 22, 23])
}

test "a replay whose sync failed can be done again" {
  log = draft().commit(db())
  file = pages()
  Disk.failing_syncs = 1
  expect log.replay(db(), file) fails io.Error { .. }
  log.replay(db(), pages())
  Disk.restart(each(0..4))
  expect io.read("db/pages") == file_of([20, 11, 22, 23])
}

test "a committed log that's changed or cut short is refused" {
  _ = draft().commit(db())
  slot = each(0..4)
  file = io.open_to_write("db/redo")
  if each(true, false) {
    file.write_at(slot * page_bytes + 100, "x")
  } else {
    file.resize(slot * page_bytes)
  }

  expect open_committed(db(), pages()) fails Damaged { .. }
}

test "a log that doesn't say which page file it's for, as older builds wrote, is replayed" {
  var old_draft = draft()
  old_draft.base = unrecorded
  _ = old_draft.commit(db())
  (try open_committed(db(), pages())).replay(db(), pages())
  expect io.read("db/pages") == file_of([20, 11, 22, 23])
}

test "a log mends a page 0 that its replay tore" {
  _ = draft().commit(db())
  pages().write_at(0, filled(0, 20)[..512])
  (try open_committed(db(), pages())).replay(db(), pages())
  expect io.read("db/pages") == file_of([20, 11, 22, 23])
}
