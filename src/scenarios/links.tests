// Hand links, the queries about links and numbers, and what all commands have in common.
import server/scenarios { run_command, start_command }
import ../main { prints, refuses, with_empty, with_path }

test "edits print their promotions and demotions, and queries see them" with scenarios {
  with_path(() => {
    prints("add db 1 3", "linked 1 and 3\n1: 1 -> 2\n2: 1 -> 2\n3: 1 -> 2\n")
    prints("core db 4 3 9", "4 1\n3 2\n9 0\n")
    prints("neighbors db 3", "1\n2\n4\n")
    prints("top db", "1 2\n2 2\n3 2\n")
    prints("top db --min 1", "1 2\n2 2\n3 2\n4 1\n")
    prints("top db --min 3", "")
    prints("remove db 4 3 --explain", "unlinked 4 and 3\nsearched at 1: 4\n4: 1 -> 0\n")
    prints("remove db 2 1", "unlinked 2 and 1\n1: 2 -> 1\n2: 2 -> 1\n3: 2 -> 1\n")
    prints("top db", "1 1\n2 1\n3 1\n")
  })
}

test "a command that's repeated changes nothing" with scenarios {
  with_path(() => {
    prints("init db", "there's a database there already\n")
    prints("add db 2 1", "2 and 1 are linked already\n")
    prints("remove db 1 4", "1 and 4 aren't linked\n")
    prints("remove db 2 3 --explain", "unlinked 2 and 3\nsearched at 1: none\n")
    prints("top db", "1 1\n2 1\n3 1\n4 1\n")
  })
}

test "an empty database, and the lowest and highest ids" with scenarios {
  with_empty(() => {
    last = Int.max_value()
    prints("top db", "")
    prints("neighbors db 0", "")
    prints("add db {last} 0", "linked {last} and 0\n0: 0 -> 1\n{last}: 0 -> 1\n")
  })
}

test "bad requests are refused" with scenarios {
  with_path(() => {
    refuses("add db 1 1", 2, "a topic can't be linked to itself")
    refuses("top other", 2, "there's no database there; `knit init` makes one")
    refuses("add other 1 2", 2, "there's no database there; `knit init` makes one")
    for arguments in ["add db 1 -2", "add db 1 9223372036854775808", "core db", "top db --min 0"] {
      expect run_command(arguments).exit_code == 2
    }
  })
}

test "a reader that goes away ends the command quietly" with scenarios {
  with_path(() => {
    process = start_command("top db")
    process.close_output()
    expect process.wait_for_exit(1m) == 141 and process.stderr().is_empty()
  })
}
