// Records the checksum that each page had when it was last saved. That tells a page which is intact
// but out of date, as when a disk has lost a write, from the current one.
//
// The record is a tree of blocks, each in a page of its own. Block b has the checksums of 256 pages
// from 256 * b on, and the place and checksum of 120 blocks from 120 * b + 1 on. Block 0 shares the
// header's page. So all that one command reads belongs to the same commit as the header does.
import ./page { Body }

// The words before these are left for the header.
const pages_at = 8
const pages_per_block = 256
const children_at = pages_at + pages_per_block
const children_per_block = 120

// A block gets its page when it's first saved. Until then, it counts as blank.
const no_page = 0

// A page's checksum plus one, or `unrecorded`.
pub type Stamp = Int

// This is the stamp of a page that hasn't been saved since the file had format 1.
pub const unrecorded = 0

pub fn stamp_of(bytes: [u8]) -> Stamp { Int(page.stored_checksum(bytes)) + 1 }

type Block { page: Int, body: Box<Body>, is_changed: Bool = false }

// It keeps each block that it has read, which is 4 KB for each MB of the file.
pub type Checksums { blocks: Map<Int, Block> }

pub fn Checksums.new(header: Body) -> Checksums {
  Checksums { blocks: Map.of_pairs([(0, Block { page: 0, body: Box.of(header) })]) }
}

// `load` reads a block's page, which should have the stamp that it's given.
pub fn Checksums.get<E>(edit self, number: Size, load: fn(Int, Stamp) -> Body fails E) -> Stamp {
  index = number / pages_per_block
  @fetch(index, load)
  @blocks[index].body.value[pages_at + number % pages_per_block]
}

pub fn Checksums.set<E>(
  edit self,
  number: Size,
  stamp: Stamp,
  load: fn(Int, Stamp) -> Body fails E,
) {
  index = number / pages_per_block
  @fetch(index, load)
  edit block = @blocks[index]
  block.body.value[pages_at + number % pages_per_block] = stamp
  block.is_changed = true
}

// Stores each block that has changed, and new ones at the end of the file. Returns block 0, which
// the caller has to save in the header.
pub fn Checksums.save<E>(
  edit self,
  edit page_count: Size,
  store: fn(Int, Body) -> Stamp fails E,
) -> Body {
  // A block goes before its parent, which has a lower index.
  for index in @blocks.keys().sorted().reversed() {
    edit block = @blocks[index]
    if index == 0 or not replace(edit block.is_changed, false) { continue }
    if block.page == no_page {
      block.page = page_count
      page_count += 1
    }

    entry = [block.page, store(block.page, block.body.value)]
    (parent_index, at) = entry_of(index)
    edit parent = @blocks[parent_index]
    parent.body.value[at..at + 2].copy_from(entry)
    parent.is_changed = true
  }

  @blocks[0].body.value
}

// Reads all the blocks, and returns the numbers of their pages, which include the header's.
pub fn Checksums.pages<E>(
  edit self,
  page_count: Size,
  load: fn(Int, Stamp) -> Body fails E,
) -> List<Int> {
  var pages: List<Int> = [0]
  for index in 1..page_count.ceil_div(pages_per_block) {
    @fetch(index, load)
    if @blocks[index].page != no_page { pages.push(@blocks[index].page) }
  }

  pages
}

// Reads a block and those above it, unless they've been read.
fn Checksums.fetch<E>(edit self, index: Int, load: fn(Int, Stamp) -> Body fails E) {
  var missing = List<Int>(), above = index
  while not @blocks.has(above) {
    missing.push(above)
    above = entry_of(above).0
  }

  while missing.pop() is some(next) {
    (parent, at) = entry_of(next)
    (number, stamp) = (@blocks[parent].body.value[at], @blocks[parent].body.value[at + 1])
    body = if number == no_page { page.blank() } else { load(number, stamp) }
    @blocks[next] = Block { page: number, body: Box.of(body) }
  }
}

// Returns a block's parent, and the word where that has the block's page and then its stamp.
fn entry_of(index: Int) -> (Int, Int) {
  ((index - 1) / children_per_block, children_at + 2 * ((index - 1) % children_per_block))
}
