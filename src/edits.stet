// The lines of a file of edits, such as "add 1 2" and "remove 1 2".
import ./engine { Link }
import ./graph { Topic }

pub type Edit = add(Link) | remove(Link)

pub table Problem | message: Str {
  bad_form        | "expected `add A B` or `remove A B`"
  bad_topic       | "a topic is a whole number from 0 to 9223372036854775807"
  self_link       | "a topic can't be linked to itself"
}

pub fn link(a: Topic, b: Topic) -> Link {
  claim fails == (a == b)
  claim if succeeds { result.a == a and result.b == b }

  if a == b { fail Problem.self_link }
  Link { a, b }
}

// Returns none for a blank line, or a comment that starts with #.
pub fn parse(line: [u8]) -> Edit? {
  claim never panics

  var words = line.words()
  verb = try words.next()
  if verb.starts_with("#") { return none }
  (some(a), some(b), none) = (words.next(), words.next(), words.next()) else fail Problem.bad_form
  if verb == "add".bytes { return :add(link(topic(a), topic(b))) }
  if verb == "remove".bytes { return :remove(link(topic(a), topic(b))) }
  fail Problem.bad_form
}

fn topic(word: [u8]) -> Topic {
  number = word.parse_digits(10) else fail Problem.bad_topic
  Topic.of(number) else fail Problem.bad_topic
}
