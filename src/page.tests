fn body_of(words: [Int]) -> Body {
  var body = blank()
  for i, word in words.last_items(body_words) { body[body_words - 1 - i] = word }
  body
}

test "a page reads back as it was written" (number: Int, words: List<Int>) {
  expect decode(number, encode(number, body_of(words))) == body_of(words)
}

test "a page isn't taken for another" { expect decode(8, encode(7, blank())) is none }

test "a flip of a bit in any byte is noticed" {
  var bytes = encode(7, body_of([1, -2, 3]))
  for at in 0..page_bytes {
    bytes[at] ^= u8(1) << (at % 8)
    expect number_of(bytes) is none
    bytes[at] ^= u8(1) << (at % 8)
  }
}

test "zeros and a page that's cut short are refused" {
  expect number_of([u8(0); page_bytes]) is none
  expect number_of(encode(7, blank())[..page_bytes - 1]) is none
}
