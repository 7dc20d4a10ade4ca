// The format of a page, which is the same in the page file and in the redo log.
//
// A page is 512 little-endian words of 64 bits: a checksum of the rest, the page's own number, and
// then the body. The number tells a page that was written in the wrong place from the right one.
import crc

// The page file's name in a database's folder.
pub const pages_name = "pages"

pub const page_bytes = 4096
pub const body_words = 510

const number_at = 8
const body_at = 16

pub type Body = [Int; body_words]

// A file doesn't hold what this program wrote there.
pub data Damaged { what: Text }

pub fn blank() -> Body { [0; body_words] }

pub fn encode(number: Int, body: Body) -> [u8; page_bytes] {
  var bytes = [u8(0); page_bytes]
  bytes.store_le64(number_at, u64.wrap(number))
  for i, word in body { bytes.store_le64(body_at + 8 * i, u64.wrap(word)) }
  bytes.store_le64(0, checksum(bytes))
  bytes
}

// Returns the number that a page carries, or none if it's cut short or its checksum is wrong.
pub fn number_of(bytes: [u8]) -> Int? {
  if bytes.size != page_bytes or bytes.load_le64(0) != checksum(bytes) { return none }
  Int.wrap(bytes.load_le64(number_at))
}

// Returns none unless these are the intact bytes of the page with this number.
pub fn decode(number: Int, bytes: [u8]) -> Body? {
  if number_of(bytes) != number { return none }
  var body = blank()
  for i in 0..body_words { body[i] = Int.wrap(bytes.load_le64(body_at + 8 * i)) }
  body
}

pub fn stored_checksum(bytes: [u8]) -> u32 { u32.wrap(bytes.load_le64(0)) }

fn checksum(bytes: [u8]) -> u64 { crc.crc32c(0, bytes[number_at..]) }
