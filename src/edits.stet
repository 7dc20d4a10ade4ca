// The lines of a file of edits, such as "add 1 2" and "join 7 1".
import io
import system
import ./engine { Link }
import ./graph { Topic }
import ./merging { Merge }
import ./roster { Member, Membership }

pub type Edit = add(Link) | remove(Link) | join(Membership) | leave(Membership) | merge(Merge)

// An edit, and where it is in its batch.
pub data Line { number: Int, step: Edit }

pub table Problem | message: Str {
  bad_form        | "expected `add A B`, `remove A B`, `join M T`, `leave M T` or `merge FROM INTO`"
  bad_topic       | "a topic is a whole number from 0 to 9223372036854775807"
  bad_member      | "a member is a whole number from 0 to 9223372036854775807"
  self_link       | "a topic can't be linked to itself"
  self_merge      | "a topic can't be merged into itself"
  no_newline      | "it doesn't end with a newline, so the batch may have been cut short"
  not_repeatable  | "this merge makes the batch unsafe to send again after a cut, so send it alone"
}

pub data BadLine { number: Int, problem: Problem }

const byte_order_mark: [u8] = [0xef, 0xbb, 0xbf]

pub fn link(a: Topic, b: Topic) -> Link {
  claim fails == (a == b)
  claim if succeeds { result.a == a and result.b == b }

  if a == b { fail Problem.self_link }
  Link { a, b }
}

pub fn merge(from: Topic, into: Topic) -> Merge {
  if from == into { fail Problem.self_merge }
  Merge { from, into }
}

spec fn is_between_lines(contents: [u8], at: Int) -> Bool {
  at == 0 or (0 < at <= contents.size and contents[at - 1] == '\n')
}

// Whether `line` is all of the line that starts at `at`, up to and including its newline. The first
// line may start after a byte-order mark.
spec fn is_line_at(contents: [u8], at: Int, line: [u8]) -> Bool {
  (is_between_lines(contents, at) or (at == 3 and contents.starts_with(byte_order_mark)))
    and at + line.size <= contents.size
    and contents[at..at + line.size] == line
    and line.last() == some('\n')
    and every i in 0..line.size - 1 { line[i] != '\n' }
}

// Reads a batch, and stops at its first bad line.
pub fn read_batch(take input: io.Reader) -> List<Line> {
  proved require input.position() == 0 and input.end == system.no_limit
  claim never uses files except [files.read]

  // Input that stops in the middle of a line is refused.
  claim every contents: List<u8> {
    if succeeds and io.holds((old input).name, contents) {
      is_between_lines(contents, contents.size)
    }
  }

  // Each edit came from `parse`, and all that it accepted were whole lines of the input.
  claim if succeeds {
    every accepted in result {
      any parse(_) returned parsed { parsed == accepted.step }
    }
  }

  claim every contents: List<u8> {
    if io.holds((old input).name, contents) {
      every parse(line) returned _ {
        any at: Int { is_line_at(contents, at, line) }
      }
    }
  }

  var batch = List<Line>(), number = 0
  while input.fill(1) > 0 {
    invariant input.name == (old input).name and input.end == system.no_limit
    invariant every contents: List<u8> {
      if io.holds(input.name, contents) { is_between_lines(contents, input.position()) }
    }

    invariant number >= 0 and if number == 0 { input.position() == 0 }
    invariant every accepted in batch {
      any parse(_) returned parsed { parsed == accepted.step }
    }

    invariant every contents: List<u8> {
      if io.holds(input.name, contents) {
        every parse(line) returned _ {
          any at: Int { is_line_at(contents, at, line) }
        }
      }
    }

    number += 1
    size = buffer_line(edit input)
    whole = input.buffered()[..size]
    line = if number == 1 { whole.strip_prefix(byte_order_mark) else whole } else { whole }
    parsed = parse(line) catch problem { fail BadLine { number, problem } }
    prove every contents: List<u8> {
      if io.holds(input.name, contents) {
        is_line_at(contents, input.position() + size - line.size, line)
      }
    }

    if parsed is some(step) { batch.push(Line { number, step }) }
    input.skip(size)
  }

  batch
}

// Reads until the buffer has the next line, and returns its size. That includes the newline, unless
// the input ends first.
fn buffer_line(edit input: io.Reader) -> Int {
  claim if succeeds {
    every i in 0..result - 1 { input.buffered()[i] != '\n' }
  }

  var searched = 0
  while input.fill(searched + 1) > searched {
    invariant 0 <= searched <= input.buffered().size
    invariant every i in 0..searched { input.buffered()[i] != '\n' }

    if input.buffered()[searched..].find('\n') is some(at) { return searched + at + 1 }
    searched = input.buffered().size
  }

  searched
}

// Takes a line with its newline, since that's the only sign that all of it has arrived. Returns
// none for a blank line, or a comment that starts with #.
fn parse(line: [u8]) -> Edit? {
  claim never panics
  claim (fails Problem.no_newline) == (line.last() != some('\n'))

  if not line.ends_with("\n") { fail Problem.no_newline }
  var words = line.words()
  verb = try words.next()
  if verb.starts_with("#") { return none }
  (some(a), some(b), none) = (words.next(), words.next(), words.next()) else fail Problem.bad_form
  if verb == "add".bytes { return :add(link(topic(a), topic(b))) }
  if verb == "remove".bytes { return :remove(link(topic(a), topic(b))) }
  if verb == "join".bytes {
    return :join(Membership { member: member(a), topic: topic(b) })
  }

  if verb == "leave".bytes {
    return :leave(Membership { member: member(a), topic: topic(b) })
  }

  if verb == "merge".bytes { return :merge(merge(topic(a), topic(b))) }
  fail Problem.bad_form
}

fn topic(word: [u8]) -> Topic {
  number = word.parse_digits(10) else fail Problem.bad_topic
  Topic.of(number) else fail Problem.bad_topic
}

fn member(word: [u8]) -> Member {
  number = word.parse_digits(10) else fail Problem.bad_member
  Member.of(number) else fail Problem.bad_member
}
