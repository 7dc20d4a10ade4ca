expect parse("add 1 2") == :add(Link { a: 1, b: 2 })
expect parse(" remove\t9223372036854775807  0 ") == :remove(Link { a: Int.max_value(), b: 0 })
expect parse("  ") is none
expect parse("# add 1 2") is none

test "a line that isn't an edit is refused" {
  expect parse(each("add", "add 1", "add 1 2 3", "link 1 2")) fails Problem.bad_form
}

test "a word that isn't a topic is refused" {
  expect parse("add 1 {each("-2", "x", "2.0", "9223372036854775808")}") fails Problem.bad_topic
}

expect parse("add 7 007") fails Problem.self_link
