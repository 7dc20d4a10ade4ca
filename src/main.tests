// These tests run the real main on a simulated machine.
import random
import server/scenarios { CommandResult, read_file_bytes, run_command, start_command }
import ./model { Site }
import ./page
import ./scenarios/sites { expect_stored, expected_changes, topics }

pub fn with_machine(scene: fn()) { scenarios.run(main, autostart: false, scene) }

// Runs a test's commands on the new database "db".
pub fn with_empty(scene: fn()) {
  with_machine(() => {
    prints("init db", "created\n")
    scene()
  })
}

// The database has the path 1, 2, 3, 4.
pub fn with_path(scene: fn()) {
  with_empty(() => {
    prints("add db 1 2", "linked 1 and 2\n1: 0 -> 1\n2: 0 -> 1\n")
    prints("add db 2 3", "linked 2 and 3\n3: 0 -> 1\n")
    prints("add db 3 4", "linked 3 and 4\n4: 0 -> 1\n")
    scene()
  })
}

// Beside that path, member 7 is in 1 and 3, which links them.
pub fn with_member(scene: fn()) {
  with_path(() => {
    loads("join 7 1\njoin 7 3\n")
    scene()
  })
}

// Topic 1 has the members 7, 9, 10 and 11, and a hand link to 6. The threshold is 2.
pub fn with_duplicate(scene: fn()) {
  with_empty(() => {
    prints("threshold db 2", "threshold 2: 0 linked, 0 unlinked\n")
    applies(
      "join 7 1\njoin 7 3\njoin 8 2\njoin 8 3\njoin 9 1\njoin 9 4\njoin 10 1\njoin 10 4\n"
        + "join 11 1\njoin 11 2\njoin 11 5\nadd 1 6\nadd 3 4\n",
      "3 added, 0 removed, 0 unchanged\n4 promoted, 0 demoted, 4 searched\n"
        + "11 joined, 0 left, 0 unchanged\n",
    )
    scene()
  })
}

// Expects a command to succeed, whatever it prints.
pub fn runs(arguments: Str) { expect run_command(arguments).exit_code == 0 }

pub fn prints(arguments: Str, stdout: Str) {
  expect run_command(arguments) == CommandResult { stdout }
}

pub fn refuses(arguments: Str, exit_code: Int, message: Str) {
  expect run_command(arguments) == CommandResult { exit_code, stderr: "knit: {message}\n" }
}

// The next three are like those, for a batch in standard input.
pub fn loads(batch: [u8]) { expect run_command("apply db", input: batch).exit_code == 0 }

pub fn applies(batch: Str, stdout: Str) {
  expect run_command("apply db", input: batch) == CommandResult { stdout }
}

pub fn refuses_batch(batch: [u8], message: Str) {
  expect run_command("apply db", input: batch)
    == CommandResult { exit_code: 2, stderr: "knit: {message}\n" }
}

pub fn page_file() -> List<u8> {
  read_file_bytes("db/pages") else panic("init made the page file")
}

// What's in the database's three files.
pub fn files_of(folder: Str) -> List<List<u8>?> {
  ["pages", "redo", "redo.draft"].map(name => read_file_bytes("{folder}/{name}"))
}

pub const bad_form =
  "expected `add A B`, `remove A B`, `join M T`, `leave M T` or `merge FROM INTO`"

pub const cut_short = "it doesn't end with a newline, so the batch may have been cut short"

pub const not_repeatable =
  "this merge makes the batch unsafe to send again after a cut, so send it alone"

// These queries print a database's state, without its members and with them.
pub const graph_state: List<Text> = ["top db --min 1", "neighbors db 1", "verify db"]

pub const whole_state: List<Text> =
  graph_state + ["threshold db", "topics db 7", "members db 4", "why db 1 3"]

test "edits print their promotions and demotions, and queries see them" with scenarios {
  with_path(() => {
    prints("add db 1 3", "linked 1 and 3\n1: 1 -> 2\n2: 1 -> 2\n3: 1 -> 2\n")
    prints("core db 4 3 9", "4 1\n3 2\n9 0\n")
    prints("neighbors db 3", "1\n2\n4\n")
    prints("top db", "1 2\n2 2\n3 2\n")
    prints("top db --min 1", "1 2\n2 2\n3 2\n4 1\n")
    prints("top db --min 3", "")
    prints("remove db 4 3 --explain", "unlinked 4 and 3\nsearched at 1: 4\n4: 1 -> 0\n")
    prints("remove db 2 1", "unlinked 2 and 1\n1: 2 -> 1\n2: 2 -> 1\n3: 2 -> 1\n")
    prints("top db", "1 1\n2 1\n3 1\n")
  })
}

test "a command that's repeated changes nothing" with scenarios {
  with_path(() => {
    prints("init db", "there's a database there already\n")
    prints("add db 2 1", "2 and 1 are linked already\n")
    prints("remove db 1 4", "1 and 4 aren't linked\n")
    prints("remove db 2 3 --explain", "unlinked 2 and 3\nsearched at 1: none\n")
    prints("top db", "1 1\n2 1\n3 1\n4 1\n")
  })
}

test "an empty database, and the lowest and highest ids" with scenarios {
  with_empty(() => {
    last = Int.max_value()
    prints("top db", "")
    prints("neighbors db 0", "")
    prints("add db {last} 0", "linked {last} and 0\n0: 0 -> 1\n{last}: 0 -> 1\n")
  })
}

test "bad requests are refused" with scenarios {
  with_path(() => {
    refuses("add db 1 1", 2, "a topic can't be linked to itself")
    refuses("top other", 2, "there's no database there; `knit init` makes one")
    refuses("add other 1 2", 2, "there's no database there; `knit init` makes one")
    for arguments in ["add db 1 -2", "add db 1 9223372036854775808", "core db", "top db --min 0"] {
      expect run_command(arguments).exit_code == 2
    }
  })
}

test "joins and leaves print their links, and each number's whole move" with scenarios {
  with_empty(() => {
    prints("join db 7 10", "member 7 joined 10\n")
    prints("core db 10", "10 0\n")
    prints("top db", "")
    prints("verify db", "ok: 0 topics, 0 links, highest number 0, 8 pages\n")
    prints("join db 7 2", "member 7 joined 2\nlinked 2 and 10\n2: 0 -> 1\n10: 0 -> 1\n")
    prints(
      "join db 7 7",
      "member 7 joined 7\nlinked 2 and 7\nlinked 7 and 10\n2: 1 -> 2\n7: 0 -> 2\n10: 1 -> 2\n",
    )
    prints("join db 7 7", "member 7 is in 7 already\n")
    prints("join db 3 7", "member 3 joined 7\n")
    prints("members db 7", "3\n7\n")
    prints("topics db 7", "2\n7\n10\n")
    prints(
      "leave db 7 7",
      "member 7 left 7\nunlinked 2 and 7\nunlinked 7 and 10\n2: 2 -> 1\n7: 2 -> 0\n10: 2 -> 1\n",
    )
    prints("leave db 7 7", "member 7 isn't in 7\n")
    prints("members db 3", "")
    prints("topics db 2", "")
  })
}

test "add and remove edit just the hand link" with scenarios {
  with_path(() => {
    for topic in [1, 2] { prints("join db 7 {topic}", "member 7 joined {topic}\n") }
    prints("why db 2 1", "linked, 1 shared, by hand\n")
    for _ in 0..2 {
      prints("remove db 2 1 --explain", "2 and 1 stay linked by their members\n")
      prints("why db 1 2", "linked, 1 shared\n")
    }

    prints("add db 2 1 --explain", "2 and 1 are linked already\n")
    prints("leave db 7 1", "member 7 left 1\n")
    prints("why db 1 2", "linked, 0 shared, by hand\n")
    prints("remove db 1 2", "unlinked 1 and 2\n1: 1 -> 0\n")
    prints("why db 1 2", "not linked, 0 shared\n")
  })
}

test "a new threshold makes and breaks links, apart from hand links" with scenarios {
  with_path(() => {
    prints("threshold db", "1\n")
    prints("threshold db 3", "threshold 3: 0 linked, 0 unlinked\n")
    for (member, topic) in [(7, 1), (7, 2), (7, 3), (7, 4), (8, 1), (8, 3)] {
      prints("join db {member} {topic}", "member {member} joined {topic}\n")
    }

    prints("why db 3 1", "not linked, 2 shared\n")
    prints("remove db 3 1", "3 and 1 aren't linked\n")
    prints("threshold db 2", "threshold 2: 1 linked, 0 unlinked\n")
    prints("top db", "1 2\n2 2\n3 2\n")
    prints("threshold db 1", "threshold 1: 2 linked, 0 unlinked\n")
    prints("top db", "1 3\n2 3\n3 3\n4 3\n")
    prints("threshold db 1000000", "threshold 1000000: 0 linked, 3 unlinked\n")
    prints("top db", "1 1\n2 1\n3 1\n4 1\n")
    for bad in ["0", "-1", "1000001", "x"] {
      expect run_command("threshold db {bad}").exit_code == 2
    }

    prints("threshold db", "1000000\n")
  })
}

test "a database that nobody has joined stays as older builds can use it" with scenarios {
  with_path(() => {
    before = files_of("db")
    prints("leave db 7 1", "member 7 isn't in 1\n")
    prints("threshold db 1", "threshold 1: 0 linked, 0 unlinked\n")
    prints("merge db 1 2", "merged 1 into 2: 0 moved, 0 there already\n")
    prints("members db 1", "")
    prints("topics db 1", "")
    prints("why db 1 2", "linked, 0 shared, by hand\n")
    expect files_of("db") == before
  })
}

test "the first member or new threshold gives a format that older builds refuse" with scenarios {
  with_path(() => {
    runs(each("join db 7 9", "threshold db 2"))
    bytes = page_file()
    expect page.decode(0, bytes[..4096]) is some(header) and header[0] == 0x03_74_69_6e_6b
    prints("verify db", "ok: 4 topics, 3 links, highest number 1, 8 pages\n")
  })
}

test "bad requests about members are refused" with scenarios {
  with_path(() => {
    before = files_of("db")
    refuses("why db 1 1", 2, "a topic can't be linked to itself")
    refuses("join other 7 1", 2, "there's no database there; `knit init` makes one")
    for bad in ["-1", "9223372036854775808"] {
      for verb in ["join", "leave", "why"] {
        expect run_command("{verb} db {bad} 1").exit_code == 2
        expect run_command("{verb} db 1 {bad}").exit_code == 2
      }

      for verb in ["members", "topics"] { expect run_command("{verb} db {bad}").exit_code == 2 }
    }

    for verb in ["join", "leave"] { expect run_command("{verb} db 7 1 --explain").exit_code == 2 }
    expect files_of("db") == before
  })
}

test "a reader that goes away ends the command quietly" with scenarios {
  with_path(() => {
    process = start_command("top db")
    process.close_output()
    expect process.wait_for_exit(1m) == 141 and process.stderr().is_empty()
  })
}

test "a batch, single edits and two thresholds work on the same memberships" with scenarios {
  with_empty(() => {
    prints("threshold db 2", "threshold 2: 0 linked, 0 unlinked\n")
    applies(
      "join 7 1\njoin 7 2\njoin 7 3\njoin 8 1\njoin 8 2\njoin 7 1\nleave 9 1\nremove 1 2\n",
      "1 added, 0 removed, 1 unchanged\n2 promoted, 0 demoted, 2 searched\n"
        + "5 joined, 0 left, 2 unchanged\n",
    )
    prints(
      "join db 8 3",
      "member 8 joined 3\nlinked 1 and 3\nlinked 2 and 3\n1: 1 -> 2\n2: 1 -> 2\n3: 0 -> 2\n",
    )
    prints("add db 3 1", "3 and 1 are linked already\n")
    prints("leave db 7 3", "member 7 left 3\nunlinked 2 and 3\n1: 2 -> 1\n2: 2 -> 1\n3: 2 -> 1\n")
    prints("why db 1 3", "linked, 1 shared, by hand\n")
    prints("threshold db 1", "threshold 1: 1 linked, 0 unlinked\n")
  })
}

test "random joins and leaves print what the model says" with scenarios {
  var rng = random.new(each(1..=2)), site = Site.new(topics.size)
  with_empty(() => {
    for threshold in [1, 2, 1] {
      site.threshold = threshold
      runs("threshold db {threshold}")
      for _ in 0..30 {
        (member, index, before) = (rng.below(3), rng.below(topics.size), site)
        is_in = not site.members[index].has(member)
        site.set_member(member, index, is_in)
        (verb, past) = if is_in { ("join", "joined") } else { ("leave", "left") }
        prints(
          "{verb} db {member} {topics[index]}",
          "member {member} {past} {topics[index]}\n" + expected_changes(before, site),
        )
      }

      expect_stored(site)
    }
  })
}
