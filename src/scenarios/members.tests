// Joins, leaves and the threshold, and how they combine with hand links.
import random
import server/scenarios { run_command }
import ../main { applies, files_of, page_file, prints, refuses, runs, with_empty, with_path }
import ../model { Site }
import ../page
import ./sites { expect_stored, expected_changes, topics }

test "joins and leaves print their links, and each number's whole move" with scenarios {
  with_empty(() => {
    prints("join db 7 10", "member 7 joined 10\n")
    prints("core db 10", "10 0\n")
    prints("top db", "")
    prints("verify db", "ok: 0 topics, 0 links, highest number 0, 8 pages\n")
    prints("join db 7 2", "member 7 joined 2\nlinked 2 and 10\n2: 0 -> 1\n10: 0 -> 1\n")
    prints(
      "join db 7 7",
      "member 7 joined 7\nlinked 2 and 7\nlinked 7 and 10\n2: 1 -> 2\n7: 0 -> 2\n10: 1 -> 2\n",
    )
    prints("join db 7 7", "member 7 is in 7 already\n")
    prints("join db 3 7", "member 3 joined 7\n")
    prints("members db 7", "3\n7\n")
    prints("topics db 7", "2\n7\n10\n")
    prints(
      "leave db 7 7",
      "member 7 left 7\nunlinked 2 and 7\nunlinked 7 and 10\n2: 2 -> 1\n7: 2 -> 0\n10: 2 -> 1\n",
    )
    prints("leave db 7 7", "member 7 isn't in 7\n")
    prints("members db 3", "")
    prints("topics db 2", "")
  })
}

test "random joins and leaves print what the model says" with scenarios {
  var rng = random.new(each(1..=2)), site = Site.new(topics.size)
  with_empty(() => {
    for threshold in [1, 2, 1] {
      site.threshold = threshold
      runs("threshold db {threshold}")
      for _ in 0..30 {
        (member, index, before) = (rng.below(3), rng.below(topics.size), site)
        is_in = not site.members[index].has(member)
        site.set_member(member, index, is_in)
        (verb, past) = if is_in { ("join", "joined") } else { ("leave", "left") }
        prints(
          "{verb} db {member} {topics[index]}",
          "member {member} {past} {topics[index]}\n" + expected_changes(before, site),
        )
      }

      expect_stored(site)
    }
  })
}

test "add and remove edit just the hand link" with scenarios {
  with_path(() => {
    for topic in [1, 2] { prints("join db 7 {topic}", "member 7 joined {topic}\n") }
    prints("why db 2 1", "linked, 1 shared, by hand\n")
    for _ in 0..2 {
      prints("remove db 2 1 --explain", "2 and 1 stay linked by their members\n")
      prints("why db 1 2", "linked, 1 shared\n")
    }

    prints("add db 2 1 --explain", "2 and 1 are linked already\n")
    prints("leave db 7 1", "member 7 left 1\n")
    prints("why db 1 2", "linked, 0 shared, by hand\n")
    prints("remove db 1 2", "unlinked 1 and 2\n1: 1 -> 0\n")
    prints("why db 1 2", "not linked, 0 shared\n")
  })
}

test "a new threshold makes and breaks links, apart from hand links" with scenarios {
  with_path(() => {
    prints("threshold db", "1\n")
    prints("threshold db 3", "threshold 3: 0 linked, 0 unlinked\n")
    for (member, topic) in [(7, 1), (7, 2), (7, 3), (7, 4), (8, 1), (8, 3)] {
      prints("join db {member} {topic}", "member {member} joined {topic}\n")
    }

    prints("why db 3 1", "not linked, 2 shared\n")
    prints("remove db 3 1", "3 and 1 aren't linked\n")
    prints("threshold db 2", "threshold 2: 1 linked, 0 unlinked\n")
    prints("top db", "1 2\n2 2\n3 2\n")
    prints("threshold db 1", "threshold 1: 2 linked, 0 unlinked\n")
    prints("top db", "1 3\n2 3\n3 3\n4 3\n")
    prints("threshold db 1000000", "threshold 1000000: 0 linked, 3 unlinked\n")
    prints("top db", "1 1\n2 1\n3 1\n4 1\n")
    for bad in ["0", "-1", "1000001", "x"] {
      expect run_command("threshold db {bad}").exit_code == 2
    }

    prints("threshold db", "1000000\n")
  })
}

test "a batch, single edits and two thresholds work on the same memberships" with scenarios {
  with_empty(() => {
    prints("threshold db 2", "threshold 2: 0 linked, 0 unlinked\n")
    applies(
      "join 7 1\njoin 7 2\njoin 7 3\njoin 8 1\njoin 8 2\njoin 7 1\nleave 9 1\nremove 1 2\n",
      "1 added, 0 removed, 1 unchanged\n2 promoted, 0 demoted, 2 searched\n"
        + "5 joined, 0 left, 2 unchanged\n",
    )
    prints(
      "join db 8 3",
      "member 8 joined 3\nlinked 1 and 3\nlinked 2 and 3\n1: 1 -> 2\n2: 1 -> 2\n3: 0 -> 2\n",
    )
    prints("add db 3 1", "3 and 1 are linked already\n")
    prints("leave db 7 3", "member 7 left 3\nunlinked 2 and 3\n1: 2 -> 1\n2: 2 -> 1\n3: 2 -> 1\n")
    prints("why db 1 3", "linked, 1 shared, by hand\n")
    prints("threshold db 1", "threshold 1: 1 linked, 0 unlinked\n")
  })
}

test "a database that nobody has joined stays as older builds can use it" with scenarios {
  with_path(() => {
    before = files_of("db")
    prints("leave db 7 1", "member 7 isn't in 1\n")
    prints("threshold db 1", "threshold 1: 0 linked, 0 unlinked\n")
    prints("merge db 1 2", "merged 1 into 2: 0 moved, 0 there already\n")
    prints("members db 1", "")
    prints("topics db 1", "")
    prints("why db 1 2", "linked, 0 shared, by hand\n")
    expect files_of("db") == before
  })
}

test "the first member or new threshold gives a format that older builds refuse" with scenarios {
  with_path(() => {
    runs(each("join db 7 9", "threshold db 2"))
    bytes = page_file()
    expect page.decode(0, bytes[..4096]) is some(header) and header[0] == 0x03_74_69_6e_6b
    prints("verify db", "ok: 4 topics, 3 links, highest number 1, 8 pages\n")
  })
}

test "bad requests about members are refused" with scenarios {
  with_path(() => {
    before = files_of("db")
    refuses("why db 1 1", 2, "a topic can't be linked to itself")
    refuses("join other 7 1", 2, "there's no database there; `knit init` makes one")
    for bad in ["-1", "9223372036854775808"] {
      for verb in ["join", "leave", "why"] {
        expect run_command("{verb} db {bad} 1").exit_code == 2
        expect run_command("{verb} db 1 {bad}").exit_code == 2
      }

      for verb in ["members", "topics"] { expect run_command("{verb} db {bad}").exit_code == 2 }
    }

    for verb in ["join", "leave"] { expect run_command("{verb} db 7 1 --explain").exit_code == 2 }
    expect files_of("db") == before
  })
}
