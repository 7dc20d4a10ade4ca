expect parse("add 1 2\n") == :add(Link { a: 1, b: 2 })
expect parse(" remove\t9223372036854775807  0 \n") == :remove(Link { a: Int.max_value(), b: 0 })
expect parse("join 7 7\n") == :join(Membership { member: 7, topic: 7 })

expect parse("leave 9223372036854775807 0\r\n")
  == :leave(Membership { member: Int.max_value(), topic: 0 })

expect parse("merge 2 1\n") == :merge(Merge { from: 2, into: 1 })
expect parse("  \n") is none
expect parse("# add 1 2\n") is none

test "a line that isn't an edit is refused" {
  expect parse(each("add\n", "add 1\n", "add 1 2 3\n", "link 1 2\n")) fails Problem.bad_form
}

test "a word that isn't a topic is refused" {
  expect parse("add 1 {each("-2", "x", "2.0", "9223372036854775808")}\n") fails Problem.bad_topic
}

test "a join or a leave needs a member and then a topic" {
  (verb, bad) = (each("join", "leave"), each("-2", "x", "9223372036854775808"))
  expect parse("{verb} {bad} 1\n") fails Problem.bad_member
  expect parse("{verb} 1 {bad}\n") fails Problem.bad_topic
  expect parse("{verb} 1\n") fails Problem.bad_form
  expect parse("{verb} 1 2 3\n") fails Problem.bad_form
}

test "a merge needs two different topics" {
  bad = each("-2", "x", "9223372036854775808")
  expect parse(each("merge {bad} 1\n", "merge 1 {bad}\n")) fails Problem.bad_topic
  expect parse(each("merge 1\n", "merge 1 2 3\n")) fails Problem.bad_form
  expect parse("merge 7 007\n") fails Problem.self_merge
}

expect parse("threshold 2\n") fails Problem.bad_form
expect parse("add 7 007\n") fails Problem.self_link

test "a line without its newline is refused, whatever it holds" {
  line = each("add 1 2", "add 1 2\r", "add 1", "add 1 x", "add 7 7", "# add 1 2", " ", "\r", "")
  expect parse(line) fails Problem.no_newline
}
