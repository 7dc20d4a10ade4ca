// The redo log, which holds the new version of every page that one transaction changes.
//
// It's written as the file redo.draft, synced, and then renamed to redo. The rename is the commit.
// So a draft never counts, and a committed log is always whole: a bad page in it is damage, and
// can't be mistaken for the torn end of a crash.
//
// Slot 0 is a header. Each other slot holds a different page, in no order.
import io
import ./checksums { Stamp, unrecorded }
import ./page { Damaged, page_bytes, pages_name }
import ./syncing { sync_file, sync_folder }

const draft_name = "redo.draft"
const committed_name = "redo"

// The header carries a number that no real page has. These are the words of its body.
const header_number = -1
const slot_count_word = 0
const kept_pages_word = 1
const base_word = 2  // Older builds left this as `unrecorded`.

// A replay copies up to this many pages at a time.
const batch_pages = 256

// A log that's committed. Only `Draft.commit` and `open_committed` give one out, so no other can be
// replayed.
pub type RedoLog {
  file: io.File,
  kept_pages: Size,              // the page file's length before the transaction
  slots: Map<Int, Int> = Map(),  // by page number, in the order of the slots
}

// A log that's still being written. `base` is the version of the page file that it starts from.
pub type Draft { log: RedoLog, base: Stamp }
  // No two pages share a slot, and none has the header's.
  claim every at, entry in @log.slots.entry_list() { entry.value == at + 1 }

// A commit failed too late to be sure that it didn't happen.
pub data MaybeSaved { cause: io.Error }

pub fn start_draft(folder: io.Folder, pages: io.File) -> Draft {
  claim before io.Folder.create_new(place, name) { place == folder and name == draft_name }

  (kept_pages, base) = (pages.size() / page_bytes, version_of(pages))
  file = folder.create_new(draft_name, replacing: pages_name)  // So it gets the same permissions.
  Draft { log: RedoLog { file, kept_pages }, base }
}

// Each commit writes a different page 0, so that page's stamp says which commit a page file is
// from. It's `unrecorded` if the page is unreadable, as when a replay tore it.
fn version_of(pages: io.File) -> Stamp {
  bytes = pages.read_exact(0, page_bytes) else return unrecorded
  if page.number_of(bytes) == 0 { checksums.stamp_of(bytes) } else { unrecorded }
}

pub fn discard_draft(folder: io.Folder) {
  claim before io.Folder.remove(place, name) { place == folder and name == draft_name }

  folder.remove(draft_name, durable: false)
}

// Takes an encoded page. One that's put again takes its old slot, so the log is never larger than
// what has changed.
pub fn Draft.put(edit self, number: Int, bytes: [u8; page_bytes]) {
  // No page is dropped.
  claim every other, slot in old @log.slots { @log.slots.get(other) == slot }

  // It writes these bytes to the page's slot in the draft, and nothing else.
  claim io.File.write_at.calls.size <= 1
  claim if succeeds {
    @log.slots.get(number) is some(slot)
      and io.File.write_at(@log.file, slot * page_bytes, bytes) returned _
  }

  next_slot = @log.slots.size + 1
  slot = @log.slots.get_or_insert(number, next_slot)
  @log.file.write_at(slot * page_bytes, bytes)
}

pub fn Draft.get(self, number: Int) -> List<u8>? { @log.get(number) }

// Returns a page's bytes, which the caller has to check.
pub fn RedoLog.get(self, number: Int) -> List<u8>? { read_slot(@file, try @slots.get(number)) }

// Once this returns, the transaction survives a power cut.
pub fn Draft.commit(take self, folder: io.Folder) -> RedoLog {
  // The draft gets its name only after all its writes are synced, and then that name is synced.
  claim before io.File.write_at(_, _, _) { io.File.sync never called }
  claim before io.Folder.rename(_, _, _, _, _) { io.File.sync(@log.file) returned _ }
  claim before io.Folder.sync(_, _) { io.Folder.rename returned _ }
  claim if succeeds { io.Folder.sync(folder, "") returned _ }

  // It touches no file but the draft.
  claim before io.File.write_at(file, at, _) { file == @log.file and at == 0 }
  claim before io.Folder.rename(place, from, to, _, _) {
    place == folder and from == draft_name and to == committed_name
  }

  var header = page.blank()
  header[slot_count_word] = @log.slots.size
  header[kept_pages_word] = @log.kept_pages
  header[base_word] = @base
  @log.file.write_at(0, page.encode(header_number, header))
  sync_file(@log.file)

  // Even a rename that reports an error may have been done.
  {
    folder.rename(draft_name, committed_name, durable: false)
    sync_folder(folder)
  } catch cause {
    fail MaybeSaved { cause }
  }

  take @log
}

pub fn has_committed(folder: io.Folder) -> Bool { folder.exists(committed_name) }

// Returns the log of a transaction that was committed, and may not have reached the page file.
// All of it is checked here, so a damaged log is never partly replayed.
pub fn open_committed(folder: io.Folder, pages: io.File) -> RedoLog? {
  claim before io.Folder.open(place, name) { place == folder and name == committed_name }

  file = folder.open(committed_name) catch io.Error { reason: :missing, .. } { return none }
  header = page.decode(header_number, read_slot(file, 0)) else fail damaged(0)
  kept_pages = Size.of(header[kept_pages_word]) else fail damaged(0)
  var slots = Map<Int, Int>()
  for slot in 1..=header[slot_count_word] {
    number = page.number_of(read_slot(file, slot)) else fail damaged(slot)
    if number < 0 or slots.put(number, slot) is not none { fail damaged(slot) }
  }

  log = RedoLog { file, kept_pages, slots }
  if not log.is_for(pages, base: header[base_word]) {
    fail Damaged { what: "the redo log wasn't written for this page file" }
  }

  log
}

// The page file has to be the one that the log started from, or one that it's been replayed into.
// Any other, such as a backup that was copied in, would be ruined by a replay.
fn RedoLog.is_for(self, pages: io.File, base: Stamp) -> Bool {
  found = version_of(pages)
  if found == unrecorded or base == unrecorded { return true }
  found == base or (@get(0) is some(bytes) and found == checksums.stamp_of(bytes))
}

spec fn was_written(number: Int) -> Bool {
  any io.File.write_at(_, at, bytes) returned _ {
    at <= number * page_bytes and (number + 1) * page_bytes <= at + bytes.size
  }
}

// Copies a committed log into the page file, and then removes it. If this is interrupted, it can
// be done again from the start.
pub fn RedoLog.replay(self, folder: io.Folder, pages: io.File) {
  // What it writes has just been read from the log, and each page of it goes where it belongs.
  claim before io.File.write_at(_, at, bytes) {
    last io.File.read_exact(@file, from, size) returned some(run)
      and run == bytes
      and every i in 0..size / page_bytes {
        @slots.keys().get(from / page_bytes - 1 + i) is some(number)
          and at + i * page_bytes == number * page_bytes
      }
  }

  // No page is left out.
  claim before io.File.sync(_) {
    every number in @slots.keys() { was_written(number) }
  }

  // The log is removed only after all the writes are synced.
  claim before io.File.write_at(_, _, _) { io.File.sync never called }
  claim before io.Folder.remove(_, _, _) { io.File.sync(pages) returned _ }

  // The log has every page past this length. If an earlier replay failed to sync those, writing
  // them again only saves them once they've been cut off.
  pages.resize(@kept_pages * page_bytes)

  numbers = @slots.keys()
  var start = 0
  while start < numbers.size {
    count = run_length(numbers[start..].first_items(batch_pages))
    run = @file.read_exact((start + 1) * page_bytes, count * page_bytes)
      else fail damaged(start + 1)

    pages.write_at(numbers[start] * page_bytes, run)
    start += count
  }

  sync_file(pages)

  // If a power cut brings the log back, it's replayed again, which changes nothing.
  folder.remove(committed_name, durable: false)
}

// Counts the numbers at the start that go up one by one.
fn run_length(numbers: [Int]) -> Int {
  claim 0 <= result <= numbers.size and every i in 0..result { numbers[i] == numbers[0] + i }

  for i, number in numbers {
    if number != numbers[0] + i { return i }
  }

  numbers.size
}

fn read_slot(file: io.File, slot: Int) -> List<u8> {
  file.read_exact(slot * page_bytes, page_bytes) else fail damaged(slot)
}

fn damaged(slot: Int) -> Damaged {
  Damaged { what: "slot {slot} of the redo log is unreadable" }
}
