// Commands that run at the same time, or while their database is swapped for another.
import sim
import tasks
import server/scenarios {
  CommandResult, check_concurrent, main_host, run_command, start_command, write_file,
}
import ../main {
  files_of, graph_state, page_file, prints, runs, whole_state, with_member, with_path,
}

pub table Concurrent | arguments: Str {
  init               | "init db"
  add                | "add db 1 4"
  remove             | "remove db 2 3"
  apply              | "apply db edits"
  top                | "top db --min 1"
  verify             | "verify db"
}

table OnRoster | arguments: Str {
  join         | "join db 7 4"
  leave        | "leave db 7 1"
  add          | "add db 1 3"
  merge        | "merge db 1 4"
  threshold    | "threshold db 2"
  why          | "why db 1 3"
}

fn move_folder(from: Path, to: Path) {
  main_host().edit_disk((edit disk) => with Fs = edit disk {
    expect Fs.rename(:path(from), :path(to)) is :done
  })
}

test "two commands at once act as if one ran after the other" (
  first: Concurrent,
  second: Concurrent,
) with scenarios {
  with_path(() => {
    write_file("edits", "add 1 3\nremove 3 4\n")
    check_concurrent(first.arguments, second.arguments, reads: graph_state)
  })
}

test "two commands on the same members act as if one ran after the other" (
  first: OnRoster,
  second: OnRoster,
) with scenarios {
  with_member(() => check_concurrent(first.arguments, second.arguments, reads: whole_state))
}

test "three writers at once lose nothing" with scenarios {
  with_path(() => {
    commands = ["add db 1 3", "add db 1 4", "add db 2 4"]
    outcomes = simulate(only: [], () => tasks.map_index(3, i => run_command(commands[i])))
    expect outcomes.all(outcome => outcome.exit_code == 0)
    prints("top db", "1 3\n2 3\n3 3\n4 3\n")
  })
}

test "three first joins at once lose no link" with scenarios {
  with_path(() => {
    outcomes = simulate(only: [], () => tasks.map_index(3, i => run_command("join db 7 {i + 5}")))
    expect outcomes.all(outcome => outcome.exit_code == 0)
    prints("top db", "5 2\n6 2\n7 2\n")
    prints("verify db", "ok: 7 topics, 6 links, highest number 2, 8 pages\n")
  })
}

test "merges and a join at once lose no member" with scenarios {
  with_member(() => {
    commands = ["merge db 1 4", "join db 8 1", "merge db 3 4"]
    outcomes = simulate(only: [], () => tasks.map_index(3, i => run_command(commands[i])))
    expect outcomes.all(outcome => outcome.exit_code == 0)
    prints("topics db 7", "4\n")

    // The first merge's counts say whether member 8 came in time to be moved.
    was_moved =
      [": 2 moved", ": 1 moved, 1 there"].any(counts => outcomes[0].stdout.contains(counts))
    prints("topics db 8", if was_moved { "4\n" } else { "1\n" })
    runs("verify db")
  })
}

test "whenever a database is swapped for another, a command works on just one of them"
    with scenarios {
  with_path(() => {
    // The other has the same links, and a draft that a crash left.
    write_file("other/pages", page_file())
    write_file("other/redo.draft", "unfinished")
    (first, second) = (files_of("db"), files_of("other"))
    operation = each(1..=60)
    (outcome, swap) = sim.pause_at_file_operation(
      operation,
      1m,
      () => run_command("--cache-pages 2 add db 4 5"),
      _ => {
        move_folder("db", "retired")
        move_folder("other", "db")
      },
    )

    expect outcome == CommandResult { stdout: "linked 4 and 5\n5: 0 -> 1\n" }
    if operation == 60 { expect swap is none }  // So no operation was left out.
    if swap is none { return }

    edited = if files_of("retired") == first { "db" } else { "retired" }
    if edited == "retired" { expect files_of("db") == second }
    prints("verify {edited}", "ok: 5 topics, 4 links, highest number 1, 4 pages\n")
    expect files_of(edited)[1..] == [none, none]
  })
}

test "an edit that waits for a database follows it, if it's swapped during the wait"
    with scenarios {
  with_path(() => {
    prints("init other", "created\n")

    // The first edit is paused while it holds the lock.
    (_, second) = sim.pause_at_file_operation(
      20,
      1m,
      () => run_command("add db 4 5"),
      _ => {
        process = start_command("add db 8 9")
        expect process.wait_for_exit(1s) is none
        move_folder("db", "retired")
        move_folder("other", "db")
        process
      },
    )

    expect (try second).wait_for_exit(1m) == 0
    prints("core retired 5 8", "5 1\n8 0\n")
    prints("core db 5 8", "5 0\n8 1\n")
  })
}
