// Whatever fails, an edit is saved whole or not at all, and says so if it may have been saved.
import server/scenarios {
  check_all_or_nothing, main_host, read_file_bytes, remove_file, run_command, write_file,
}
import ../main {
  files_of, graph_state, loads, page_file, prints, refuses, runs, whole_state, with_empty,
  with_machine, with_member, with_path,
}

const may_be_saved = "the edit may have been saved"

// Tries a kill, a power loss and a failing disk at each file operation, and in the recovery.
// A draft that a crash leaves behind is no part of the state.
fn check_crashes(arguments: Str, state: [Text], input: Str = "") {
  check_all_or_nothing(arguments, input, reads: state, ignored_files: ["db/redo.draft"])
}

test "whatever fails, a link is saved with all its promotions or not at all" with scenarios {
  with_path(() => check_crashes("add db 1 4", graph_state))
}

test "whatever fails, a link is removed with all its demotions or not at all" with scenarios {
  with_path(() => {
    runs("add db 1 4")
    check_crashes("remove db 1 2", graph_state)
  })
}

test "whatever fails, a batch that outgrows the cache and the file is all or nothing"
    with scenarios {
  // A leaf holds 101 standings, so the batch splits the root of their tree.
  star = List.filled_by(97, i => "add 1 {i + 10}\n").join("")
  with_path(() => {
    loads(star)
    check_crashes("--cache-pages 3 apply db", graph_state, "add 4 5\nadd 5 1\n")
  })
}

test "whatever fails, a join is saved with all its links and numbers or not at all" with scenarios {
  with_member(() => check_crashes("join db 7 4", whole_state))
}

test "whatever fails, a leave is saved with all its links and numbers or not at all"
    with scenarios {
  with_member(() => check_crashes("leave db 7 1", whole_state))
}

test "whatever fails, a threshold is saved with all its links and numbers or not at all"
    with scenarios {
  with_member(() => check_crashes("threshold db 2", whole_state))
}

test "whatever fails, a merge is saved with all its links and numbers or not at all"
    with scenarios {
  with_member(() => {
    // Member 7 moves, which breaks one link and makes another, and member 8 is in both topics.
    loads("join 8 3\njoin 8 4\n")
    check_crashes("--cache-pages 6 merge db 3 4", whole_state)
  })
}

test "whatever fails, the first members come with the new format or not at all" with scenarios {
  with_path(() => check_crashes("--cache-pages 6 apply db", whole_state, "join 7 1\njoin 7 3\n"))
}

test "whatever fails, init makes a whole database or none" with scenarios {
  with_machine(() => check_crashes("init db", graph_state))
}

test "a merge whose second sync fails says that it may have been saved" with scenarios {
  with_empty(() => {
    prints("join db 5 1", "member 5 joined 1\n")
    main_host().edit_disk((edit disk) => disk.syncs_before_failure = 1)
    refuses("merge db 1 2", 1, "\"db\": the system reported an error, and {may_be_saved}")
    prints("topics db 5", "2\n")
  })
}

test "whichever call fails, an edit that doesn't say it may have been saved has saved nothing"
    with scenarios {
  arguments = each(
    "add db 1 4",
    "remove db 1 2",
    "join db 7 4",
    "leave db 7 1",
    "merge db 3 4",
    "threshold db 2",
    "--cache-pages 3 apply db edits",
  )
  with_member(() => {
    write_file("edits", "add 4 5\nmerge 1 2\n")
    pages = page_file()

    var calls = 0, warnings = 0, has_failed = true
    while has_failed {
      write_file("db/pages", pages)
      if read_file_bytes("db/redo") is not none { remove_file("db/redo") }
      main_host().edit_disk((edit disk) => disk.failing_calls = [calls])
      outcome = run_command(arguments)
      main_host().edit_disk((edit disk) => has_failed = disk.failing_calls.is_empty())
      if outcome.stderr.contains(may_be_saved) {
        expect outcome.exit_code == 1
        warnings += 1
      } else if outcome.exit_code != 0 {
        expect outcome.exit_code == 1 and files_of("db")[..2] == [pages, none]
      }

      calls += 1
    }

    expect warnings > 0
  })
}
