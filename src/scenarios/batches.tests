// How `apply` reads a batch, and what it counts. Batches that were cut off are in
// cut_batches.tests.
import server/scenarios { CommandResult, run_command, start_command, write_file }
import ../fixtures { random_pair }
import ../main {
  applies, bad_form, loads, not_repeatable, prints, refuses, refuses_batch, runs, with_duplicate,
  with_empty, with_path,
}
import ./sites { expect_members, expect_stored, random_line, topics, with_random_sites }

test "a batch is applied in order, from a file or standard input" with scenarios {
  with_path(() => {
    batch = "# A triangle\nadd 1 3\r\n\nadd 3 1\nadd 4 5\nremove 4 5\nremove 3 4\n"
    write_file("edits", batch)
    totals = "2 added, 2 removed, 1 unchanged\n4 promoted, 2 demoted, 6 searched\n"
    if each(true, false) { prints("apply db edits", totals) } else { applies(batch, totals) }
    prints("top db --min 1", "1 2\n2 2\n3 2\n")
  })
}

test "a batch with a bad line changes nothing" with scenarios {
  with_path(() => {
    write_file("edits", "add 1 3\n\nadd 1\n")
    refuses("apply db edits", 2, "line 3: {bad_form}")
    refuses("apply db missing", 1, "\"missing\": no such file or folder")
    prints("top db", "1 1\n2 1\n3 1\n4 1\n")
  })
}

test "a bad line is reported without waiting for the rest of the batch" with scenarios {
  with_path(() => {
    process = start_command("apply db")
    process.type_text("add 1\nadd 1 3")
    expect process.wait_for_exit(1m) == 2
    expect process.stderr() == "knit: line 1: {bad_form}\n"
  })
}

test "a line that arrives in pieces is waited for" with scenarios {
  with_path(() => {
    process = start_command("apply db")
    for piece in ["\u{feff}", "add 1 3", "4\r", "\nadd 1 5", "6", "\n"] {
      process.type_text(piece)
      expect process.wait_for_exit(1s) is none
    }

    process.close_input()
    expect process.wait_for_exit(1m) == 0
    prints("neighbors db 1", "2\n34\n56\n")
  })
}

test "a batch that waits for its input holds nobody up" with scenarios {
  with_path(() => {
    process = start_command("apply db")
    process.type_text("add 1 3\n")
    expect process.wait_for_exit(1s) is none
    prints("add db 4 5", "linked 4 and 5\n5: 0 -> 1\n")
    process.close_input()
    expect process.wait_for_exit(1m) == 0
    prints("top db", "1 2\n2 2\n3 2\n")
  })
}

test "joins and leaves in a batch count each link that comes or goes" with scenarios {
  with_path(() => {
    write_file("edits", "join 7 1\njoin 7 3\nadd 1 3\nleave 7 3\nremove 1 3\njoin 7 3\nleave 7 1\n")
    prints(
      "apply db edits",
      "2 added, 2 removed, 1 unchanged\n6 promoted, 6 demoted, 12 searched\n3 joined, 2 left, 0 unchanged\n",
    )
    write_file("edits", "leave 7 1\n")
    prints(
      "apply db edits",
      "0 added, 0 removed, 0 unchanged\n0 promoted, 0 demoted, 0 searched\n0 joined, 0 left, 1 unchanged\n",
    )
    write_file("edits", "join 7 4\njoin x 1\n")
    refuses("apply db edits", 2, "line 2: a member is a whole number from 0 to {Int.max_value()}")
    prints("topics db 7", "3\n")
  })
}

test "a merge in a batch moves those who have joined by then" with scenarios {
  with_duplicate(() => {
    runs("merge db 1 2")
    refuses_batch("join 12 5\nmerge 4 4\n", "line 2: a topic can't be merged into itself")
    applies(
      "join 12 4\njoin 7 4\nmerge 4 3\nleave 9 3\n",
      "0 added, 1 removed, 0 unchanged\n0 promoted, 3 demoted, 3 searched\n"
        + "5 joined, 5 left, 1 unchanged\n",
    )
    prints("members db 3", "7\n8\n10\n12\n")
    prints("topics db 12", "3\n")
    applies(
      "merge 4 3\n",
      "0 added, 0 removed, 0 unchanged\n0 promoted, 0 demoted, 0 searched\n"
        + "0 joined, 0 left, 0 unchanged\n",
    )
  })
}

test "a merge line counts the links and memberships of its leaves and joins" with scenarios {
  var taken = 0
  with_random_sites((edit rng, start, pages) => {
    var site = start
    lines = List.filled_by(5, _ => random_line(edit rng, edit site))

    // The first line makes sure of the third line of totals.
    outcome = run_command("apply db", input: "leave 9 1\n" + lines.map(line => line.0).join(""))
    if outcome.stderr.ends_with("{not_repeatable}\n") { return }
    taken += 1
    expect_stored(site)
    expect_members(site)
    write_file("db/pages", pages)
    spelled = run_command("apply db", input: "leave 9 1\n" + lines.map(line => line.1).join(""))
    expect outcome == CommandResult { stdout: outcome.stdout } and outcome.stdout.lines().size == 3
    for at in [0, 2] {
      expect outcome.stdout.lines()[at] == spelled.stdout.lines()[at]
    }
  })

  expect taken >= 15
}

test "a merge line doesn't count a number that moves and comes back" with scenarios {
  with_empty(() => {
    loads("join 5 1\njoin 5 3\n")
    applies(
      "merge 1 2\n",
      "1 added, 1 removed, 0 unchanged\n1 promoted, 1 demoted, 2 searched\n"
        + "1 joined, 1 left, 0 unchanged\n",
    )
  })
}

test "a merge line counts each number by how far it ends from where it began" with scenarios {
  with_random_sites((edit rng, start, _) => {
    var site = start
    (from, into) = random_pair(edit rng, topics.size)
    site.merge(from, into)
    (was, now) = (start.graph().cores(), site.graph().cores())
    rises = List.filled_by(topics.size, index => now[index] - was[index])
    (promoted, demoted) = (rises.sum(rise => max(rise, 0)), rises.sum(rise => max(-rise, 0)))

    outcome = run_command("apply db", input: "merge {topics[from]} {topics[into]}\n")
    expect outcome.stdout.contains("\n{promoted} promoted, {demoted} demoted, ")
  })
}
