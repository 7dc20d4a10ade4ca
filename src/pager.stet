// Transactions on a file of pages, through a cache of a fixed size.
//
// A changed page goes to the redo log, at the commit or when the cache needs its room. Only the
// replay of a committed log writes to the page file.
import io
import ./checksums { Checksums, Stamp }
import ./page { Body, Damaged, page_bytes, pages_name }
import ./redo_log { Draft, MaybeSaved, RedoLog }
import ./syncing { sync_folder }

// Page 0 is the header. These are the first words of its body, and the rest are checksums.
const header_page = 0
const format_word = 0
const page_count_word = 1
const first_free_word = 2
const commit_count_word = 3  // This keeps each header different from all the earlier ones.
const roster_roots_at = 4

// The format word is "knit" and a version. All three versions are read.
//
// Format 1 records no checksums. It's never written, so a file's first change upgrades it.
const format_1 = 0x01_74_69_6e_6b

// Format 2 adds the record of checksums. A new file has it.
const format_2 = 0x02_74_69_6e_6b

// Format 3 adds the roster's roots. A file only gets it once it needs them, and from then on older
// builds refuse the file, since their edits would leave the roster out of step.
const format_3 = 0x03_74_69_6e_6b

// The root pages of the trees in roster.stet. A file isn't created with them, so unlike the graph's
// they have no fixed place, and the header says where they are.
const roster_root_count = 4
pub type RosterRoots = [Int; roster_root_count]

// A free page has this mark in its first word, and the next free page in its second.
const free_mark = -1
const end_of_free_list = 0

pub type CachePages = Int where it >= 1

// Where a database is, and how much of it to keep in memory.
pub data Database { folder: Path, cache_pages: CachePages }

pub data NoDatabase {}

type Frame { number: Size, body: Box<Body>, is_dirty: Bool = false, was_used: Bool = true }

// A database's folder, and the places there where a page may be, with the newest version first.
type Files {
  folder: io.Folder,
  draft: Draft? = none,
  log: RedoLog?,  // a writer's own once it commits, or what a crash left a reader
  pages: io.File,
}

pub type Pager {
  cache_pages: CachePages,
  files: Files,
  checksums: Checksums,
  pub readonly page_count: Size,
  first_free: Int,
  pub readonly roster_roots: RosterRoots?,
  frames: List<Frame> = [],
  frame_by_page: Map<Int, Size> = Map(),
  clock_hand: Size = 0,

  // The pages that were made, or lent to be edited, since they last went to the draft.
  unsaved: ProofOnly<SpecSet<Int>> = proof_only(SpecSet<Int>()),
}
  // The cache has no page twice, and a page is never taken for another.
  claim every at, frame in @frames {
    frame.number < @page_count and @frame_by_page.get(frame.number) == at
  }
  claim every number, at in @frame_by_page { at < @frames.size and @frames[at].number == number }
  // A change stays in the cache, and stays marked, until it's in the draft.
  claim every number: Int {
    if @unsaved.has(number) {
      @frame_by_page.get(number) is some(at) and @frames[at].is_dirty
    }
  }

// Opens a folder and waits for its lock. A command reaches all its files through this one handle,
// so it stays with the database that it locked, even if the path comes to lead to another.
fn lock_folder(path: Path, is_reader: Bool = false) -> (io.Folder, io.Lock) {
  loop {
    folder = open_folder(path, is_reader) catch io.Error { reason: :missing | :not_folder, .. } {
      fail NoDatabase {}
    }

    lock = folder.lock(shared: is_reader)

    // If another folder took its name during the wait, that's the database now.
    if (folder.stat(), io.stat(path)) is (some(held), some(named)) and held.is_same_file(named) {
      return (folder, lock)
    }
  }
}

fn open_folder(path: Path, is_reader: Bool) -> io.Folder {
  if is_reader { io.Folder.open_to_read(path) } else { io.Folder.open_to_edit(path) }
}

// Makes a database in which pages 1 to `blank_pages` are allocated. Returns false, and changes
// nothing, if there's one already, and fails if what's there can't be opened as one.
pub fn create(path: Path, blank_pages: Size) -> Bool {
  claim before io.Folder.save(place, name, _, _, _) { io.Folder.exists(place, name) returned false }

  io.make_folders(path)
  (folder, _lock) = lock_folder(path)
  if folder.exists(pages_name) {
    sync_folder(folder)  // Whoever made it may have been killed before this.
    _ = Pager.open_to_read(1, folder)
    return false
  }

  if redo_log.has_committed(folder) {
    fail Damaged { what: "there's a redo log, but no page file" }
  }

  var table = Checksums(page.blank()), page_count: Size = 1 + blank_pages, bytes = List<u8>()
  for number in 1..page_count {
    table.set(number, add_page(edit bytes, number, page.blank()), (_, _) => page.blank())
  }

  first_block = table.save(edit page_count, (number, body) => add_page(edit bytes, number, body))
  header = page.encode(header_page, header_of(first_block, page_count, end_of_free_list, none))
  folder.save(pages_name, header + bytes)
  true
}

fn add_page(edit bytes: List<u8>, number: Int, body: Body) -> Stamp {
  encoded = page.encode(number, body)
  bytes.extend(encoded)
  checksums.stamp_of(encoded)
}

fn header_of(
  first_block: Body,
  page_count: Size,
  first_free: Int,
  roster_roots: RosterRoots?,
) -> Body {
  var header = first_block
  header[format_word] = format_2
  header[page_count_word] = page_count
  header[first_free_word] = first_free
  header[commit_count_word] += 1
  if roster_roots is some(roots) {
    header[format_word] = format_3
    header[roster_roots_at..][..roster_root_count].copy_from(roots)
  }

  header
}

fn Pager.open(cache_pages: CachePages, take files: Files) -> Pager {
  header = files.read(header_page, checksums.unrecorded)
  is_known = [format_1, format_2, format_3].has(header[format_word])
  if not is_known or not 0 < header[page_count_word] <= Size.largest() {
    fail Damaged { what: "the page file has an unknown format" }
  }

  // Only a commit makes the file grow, so this shows up a header that's older than the last one.
  if files.pages.size().ceil_div(page_bytes) > header[page_count_word] {
    fail Damaged { what: "the page file is longer than its header says" }
  }

  var roots = [0; roster_root_count]
  roots.copy_from(header[roster_roots_at..][..roster_root_count])
  Pager {
    cache_pages,
    files,
    checksums: Checksums(header),
    page_count: header[page_count_word],
    first_free: header[first_free_word],
    roster_roots: if header[format_word] == format_3 { roots } else { none },
  }
}

// It reads through a log that a crash left, so it works on a full disk, and beside other readers.
fn Pager.open_to_read(cache_pages: CachePages, take folder: io.Folder) -> Pager {
  pages = folder.open(pages_name)
  log = redo_log.open_committed(folder, pages)
  Pager.open(cache_pages, Files { folder, log, pages })
}

// Runs `work`, which mustn't change a page, on the last committed state.
pub fn read<T: Owned, E>(database: Database, work: fn(edit Pager) -> T fails E) -> T {
  (folder, _lock) = lock_folder(database.folder, is_reader: true)
  if not folder.exists(pages_name) { fail NoDatabase {} }
  var pager = Pager.open_to_read(database.cache_pages, folder)
  work(edit pager)
}

// Runs `work`, and saves all that it changed, or nothing if it fails. If this returns, the changes
// are durable. If it fails with `MaybeSaved`, they may have been saved, and otherwise they weren't.
pub fn change<T: Owned, E>(database: Database, work: fn(edit Pager) -> T fails E) -> T {
  claim if succeeds { Pager.commit returned _ }

  // Renaming the log is the commit, so a failure warns just if that's been tried.
  claim if fails { (fails MaybeSaved(_)) == io.Folder.rename called }

  (folder, _lock) = lock_folder(database.folder)
  if not folder.exists(pages_name) { fail NoDatabase {} }
  pages = folder.open_to_write(pages_name, create: false)
  recover(folder, pages)

  var pager = Pager.open(database.cache_pages, Files { folder, log: none, pages })
  redo_log.discard_draft(pager.files.folder)  // A crash may have left one.
  answer = {
    worked = work(edit pager)
    pager.commit()
    worked
  } catch e {
    // This only frees space. The next writer does it too.
    redo_log.discard_draft(pager.files.folder) catch _ {}
    fail e
  }

  if pager.files.log is some(log) {
    log.replay(pager.files.folder, pager.files.pages) catch e {
      Log.line("knit: the edit is saved, but stays in the redo log until the next one: {e}")
    }
  }

  answer
}

// Finishes a transaction that was committed.
fn recover(folder: io.Folder, file: io.File) {
  claim before RedoLog.replay(_, _, _) { redo_log.open_committed returned some(_) }
  claim before RedoLog.replay(_, _, _) { io.Folder.sync(folder, "") returned _ }

  log = redo_log.open_committed(folder, file) else return
  sync_folder(folder)  // The writer may have been killed between its rename and its sync.
  log.replay(folder, file)
}

// Saves every page that has changed.
fn Pager.commit(edit self) {
  // If any page went to the draft, this only returns once that's committed.
  claim if succeeds {
    Draft.commit returned _ or (old @files.draft is none and not Draft.put called)
  }

  // In this order, neighboring pages can be replayed in one write.
  dirty = @frames.filter_map(frame => if frame.is_dirty { frame.number } else { none }).sorted()
  for done, number in dirty {
    invariant every other: Int {
      if @unsaved.has(other) { dirty[done..].has(other) }
    }

    @write_to_log(@frame_by_page[number])
  }

  // Every page that has changed is now in the draft.
  holds(proof_only(every number: Int { not @unsaved.has(number) }))
  if @files.draft.take() is some(started) {
    var draft = started
    first_block = @checksums.save(edit @page_count, (number, body) => put(edit draft, number, body))
    header = header_of(first_block, @page_count, @first_free, @roster_roots)
    _ = put(edit draft, header_page, header)
    @files.log = draft.commit(@files.folder)
  }
}

// States a guarantee in the middle of a function, where a claim can't go. Its callers have to prove
// the fact. A `prove` step would only be a hint, which is left out of the list of claims and may be
// pruned as unneeded.
fn holds(fact: ProofOnly<Bool>) {
  proved require fact
}

// Lends a page to `look`. Only one page is in use at a time, so a cache of any size will do.
pub fn Pager.view<T: Owned, E>(edit self, number: Int, look: fn(Body) -> T fails E) -> T {
  at = @frame_of(number)
  look(@frames[at].body.value)
}

pub fn Pager.body_to_edit(edit self, number: Int) -> edit Body fails Damaged | io.Error {
  at = @frame_to_edit(number)
  @frames[at].body.value
}

// Returns the number of a blank page. The file only grows if no page is free.
pub fn Pager.allocate(edit self) -> Int {
  free = @first_free
  if free != end_of_free_list {
    next = @next_free(free)
    @body_to_edit(free).fill(0)
    @first_free = next
    return free
  }

  number = @page_count
  @page_count += 1
  _ = @admit(Frame { number, body: Box.of(page.blank()) })
  _ = @frame_to_edit(number)
  number
}

// Returns the roster's roots, and makes them as blank pages if the file has none yet.
pub fn Pager.make_roster_roots(edit self) -> RosterRoots {
  if @roster_roots is some(roots) { return roots }
  var roots = [0; roster_root_count]
  for edit root in roots { root = @allocate() }
  @roster_roots = roots
  roots
}

pub fn Pager.free(edit self, number: Int) {
  next = @first_free
  edit body = @body_to_edit(number)
  body.fill(0)
  body[0] = free_mark
  body[1] = next
  @first_free = number
}

// Reads the pages that aren't lent out, and returns their numbers: the header, the rest of the
// checksums, and the free list.
pub fn Pager.own_pages(edit self) -> List<Int> {
  var free_pages = Set<Int>(), free = @first_free
  while free != end_of_free_list {
    if free_pages.has(free) {
      fail Damaged { what: "page {free} is on the free list twice" }
    }

    free_pages.add(free)
    free = @next_free(free)
  }

  @checksums.pages(@page_count, (at, stamp) => @files.read(at, stamp)) + free_pages.keys()
}

fn Pager.next_free(edit self, number: Int) -> Int {
  (mark, next) = @view(number, body => (body[0], body[1]))
  if mark != free_mark {
    fail Damaged { what: "page {number} is on the free list, but in use" }
  }

  next
}

fn Pager.frame_to_edit(edit self, number: Int) -> Size {
  claim if succeeds {
    @frame_by_page.get(number) == result and @unsaved.has(number)
  }

  at = @frame_of(number)
  @frames[at].is_dirty = true
  @unsaved = proof_only(@unsaved.with_key(number))
  at
}

fn Pager.frame_of(edit self, number: Int) -> Size {
  claim if succeeds { @frame_by_page.get(number) == result }

  at = @frame_by_page.get(number) else return @load(number)
  @frames[at].was_used = true
  at
}

fn Pager.load(edit self, number: Int) -> Size {
  proved require not @frame_by_page.has(number)
  claim if succeeds { @frame_by_page.get(number) == result }

  if not header_page < number < @page_count { fail Damaged { what: "there's no page {number}" } }
  expected = @checksums.get(number, (at, stamp) => @files.read(at, stamp))
  @admit(Frame { number, body: Box.of(@files.read(number, expected)) })
}

// Every page is read here.
fn Files.read(self, number: Int, expected: Stamp) -> Body {
  drafted = if @draft is some(draft) { draft.get(number) } else { none }
  logged = if @log is some(log) { log.get(number) } else { none }
  bytes = drafted
    else logged
    else @pages.read_exact(number * page_bytes, page_bytes)
    else fail Damaged { what: "the page file ends before page {number}" }

  body_of(bytes, number, expected)
}

fn body_of(bytes: [u8], number: Int, expected: Stamp) -> Body {
  claim if succeeds { page.decode(number, bytes) == result }
  claim if succeeds and expected != checksums.unrecorded { checksums.stamp_of(bytes) == expected }

  body = page.decode(number, bytes) else fail Damaged { what: "page {number} is unreadable" }
  if expected != checksums.unrecorded and checksums.stamp_of(bytes) != expected {
    fail Damaged { what: "page {number} isn't from the same commit as the header" }
  }

  body
}

// Puts a page in the cache, and returns its position.
fn Pager.admit(edit self, take frame: Frame) -> Size {
  proved require frame.number < @page_count and not @frame_by_page.has(frame.number)
  claim if succeeds { @frame_by_page.get(frame.number) == result }

  if @frames.size < @cache_pages {
    @frame_by_page[frame.number] = @frames.size
    @frames.push(frame)
    return @frames.size - 1
  }

  at = @clean_frame()
  @frame_by_page.swap_remove(@frames[at].number)
  @frame_by_page[frame.number] = at
  @frames[at] = frame
  at
}

// Finds a frame that hasn't been used since the clock's hand last passed it, and saves its changes.
fn Pager.clean_frame(edit self) -> Size {
  claim if succeeds { result < @frames.size and not @frames[result].is_dirty }

  while replace(edit @frames[@clock_hand].was_used, false) {
    @clock_hand = (@clock_hand + 1) % @frames.size
  }

  at = @clock_hand
  @clock_hand = (at + 1) % @frames.size
  if @frames[at].is_dirty { @write_to_log(at) }
  at
}

fn Pager.write_to_log(edit self, at: Size) {
  spec frame = (old @frames)[at]
  require at < @frames.size

  // A page only stops being unsaved once all that it holds is in the draft.
  claim identical(
    @unsaved,
    if succeeds { (old @unsaved).without(frame.number) } else { old @unsaved },
  )
  claim if succeeds {
    put(_, frame.number, frame.body.value) returned _ and @files.draft is not none
  }

  if @files.draft is none {
    @files.draft = redo_log.start_draft(@files.folder, @files.pages)
  }

  edit draft = @files.draft else panic("the draft was just started")
  stamp = put(edit draft, @frames[at].number, @frames[at].body.value)
  @checksums.set(@frames[at].number, stamp, (block, its) => @files.read(block, its))
  @frames[at].is_dirty = false
  @unsaved = proof_only(@unsaved.without(@frames[at].number))
}

fn put(edit draft: Draft, number: Int, body: Body) -> Stamp {
  claim if succeeds { Draft.put(_, number, page.encode(number, body)) returned _ }

  bytes = page.encode(number, body)
  draft.put(number, bytes)
  checksums.stamp_of(bytes)
}
