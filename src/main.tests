// Helpers that run the real main on a simulated machine. The tests that use them are in scenarios/,
// which has a file for each subject.
import server/scenarios { CommandResult, read_file_bytes, run_command }

pub fn with_machine(scene: fn()) { scenarios.run(main, autostart: false, scene) }

// Runs a test's commands on the new database "db".
pub fn with_empty(scene: fn()) {
  with_machine(() => {
    prints("init db", "created\n")
    scene()
  })
}

// The database has the path 1, 2, 3, 4.
pub fn with_path(scene: fn()) {
  with_empty(() => {
    prints("add db 1 2", "linked 1 and 2\n1: 0 -> 1\n2: 0 -> 1\n")
    prints("add db 2 3", "linked 2 and 3\n3: 0 -> 1\n")
    prints("add db 3 4", "linked 3 and 4\n4: 0 -> 1\n")
    scene()
  })
}

// Beside that path, member 7 is in 1 and 3, which links them.
pub fn with_member(scene: fn()) {
  with_path(() => {
    loads("join 7 1\njoin 7 3\n")
    scene()
  })
}

// Topic 1 has the members 7, 9, 10 and 11, and a hand link to 6. The threshold is 2.
pub fn with_duplicate(scene: fn()) {
  with_empty(() => {
    prints("threshold db 2", "threshold 2: 0 linked, 0 unlinked\n")
    applies(
      "join 7 1\njoin 7 3\njoin 8 2\njoin 8 3\njoin 9 1\njoin 9 4\njoin 10 1\njoin 10 4\n"
        + "join 11 1\njoin 11 2\njoin 11 5\nadd 1 6\nadd 3 4\n",
      "3 added, 0 removed, 0 unchanged\n4 promoted, 0 demoted, 4 searched\n"
        + "11 joined, 0 left, 0 unchanged\n",
    )
    scene()
  })
}

// Expects a command to succeed, whatever it prints.
pub fn runs(arguments: Str) { expect run_command(arguments).exit_code == 0 }

pub fn prints(arguments: Str, stdout: Str) {
  expect run_command(arguments) == CommandResult { stdout }
}

pub fn refuses(arguments: Str, exit_code: Int, message: Str) {
  expect run_command(arguments) == CommandResult { exit_code, stderr: "knit: {message}\n" }
}

// The next three are like those, for a batch in standard input.
pub fn loads(batch: [u8]) { expect run_command("apply db", input: batch).exit_code == 0 }

pub fn applies(batch: Str, stdout: Str) {
  expect run_command("apply db", input: batch) == CommandResult { stdout }
}

pub fn refuses_batch(batch: [u8], message: Str) {
  expect run_command("apply db", input: batch)
    == CommandResult { exit_code: 2, stderr: "knit: {message}\n" }
}

pub fn page_file() -> List<u8> {
  read_file_bytes("db/pages") else panic("init made the page file")
}

// What's in the database's three files.
pub fn files_of(folder: Str) -> List<List<u8>?> {
  ["pages", "redo", "redo.draft"].map(name => read_file_bytes("{folder}/{name}"))
}

pub const bad_form =
  "expected `add A B`, `remove A B`, `join M T`, `leave M T` or `merge FROM INTO`"

pub const cut_short = "it doesn't end with a newline, so the batch may have been cut short"

pub const not_repeatable =
  "this merge makes the batch unsafe to send again after a cut, so send it alone"

// These queries print a database's state, without its members and with them.
pub const graph_state: List<Text> = ["top db --min 1", "neighbors db 1", "verify db"]

pub const whole_state: List<Text> =
  graph_state + ["threshold db", "topics db 7", "members db 4", "why db 1 3"]
