// The `merge` command. A batch's merge lines are in batches.tests.
import random
import server/scenarios { run_command }
import ../fixtures { random_pair }
import ../main {
  applies, files_of, loads, prints, refuses, runs, with_duplicate, with_empty, with_path,
}
import ../model { Site }
import ./sites { expect_stored, expected_changes, topics }

test "a merge moves the members, and leaves the hand links" with scenarios {
  with_duplicate(() => {
    prints(
      "merge db 1 2",
      "merged 1 into 2: 3 moved, 1 there already\n"
        + "unlinked 1 and 4\nlinked 2 and 3\nlinked 2 and 4\n2: 0 -> 2\n3: 1 -> 2\n4: 1 -> 2\n",
    )
    before = files_of("db")
    prints("merge db 1 2", "merged 1 into 2: 0 moved, 0 there already\n")
    expect files_of("db") == before
    prints("members db 2", "7\n8\n9\n10\n11\n")
    prints("neighbors db 1", "6\n")
    prints("join db 7 1", "member 7 joined 1\n")
    prints("members db 1", "7\n")
  })
}

test "a merge sorts its links, and doesn't list a number that falls and comes back" with scenarios {
  with_path(() => {
    loads("join 7 5\njoin 7 9\njoin 8 5\njoin 8 0\n")
    prints(
      "merge db 5 6",
      "merged 5 into 6: 2 moved, 0 there already\nunlinked 0 and 5\nunlinked 5 and 9\n"
        + "linked 0 and 6\nlinked 6 and 9\n5: 1 -> 0\n6: 0 -> 1\n",
    )
  })
}

test "a merge hands FROM's links and number to INTO, and its neighbors keep theirs" with scenarios {
  with_empty(() => {
    prints("threshold db 2", "threshold 2: 0 linked, 0 unlinked\n")

    // At a threshold of 1, topic 1 is linked to both ends of a ladder's missing rung, and topic 10
    // to one of each of three pairs.
    applies(
      "add 100 102\nadd 101 103\nadd 102 104\nadd 103 105\nadd 102 103\nadd 104 100\n"
        + "add 105 101\nadd 104 105\njoin 1 100\njoin 1 1\njoin 2 101\njoin 2 1\njoin 3 1\n"
        + "join 3 3\nadd 24 25\nadd 22 23\nadd 20 21\njoin 13 10\njoin 13 20\njoin 12 10\n"
        + "join 12 22\njoin 11 10\njoin 11 24\n",
      "11 added, 0 removed, 0 unchanged\n18 promoted, 0 demoted, 19 searched\n"
        + "12 joined, 0 left, 0 unchanged\n",
    )
    prints("threshold db 1", "threshold 1: 6 linked, 0 unlinked\n")
    prints(
      "merge db 1 2",
      "merged 1 into 2: 3 moved, 0 there already\n"
        + "unlinked 1 and 3\nunlinked 1 and 100\nunlinked 1 and 101\n"
        + "linked 2 and 3\nlinked 2 and 100\nlinked 2 and 101\n1: 2 -> 0\n2: 0 -> 2\n",
    )
    prints(
      "merge db 10 11",
      "merged 10 into 11: 3 moved, 0 there already\n"
        + "unlinked 10 and 20\nunlinked 10 and 22\nunlinked 10 and 24\n"
        + "linked 11 and 20\nlinked 11 and 22\nlinked 11 and 24\n10: 1 -> 0\n11: 0 -> 1\n",
    )

    // Here FROM's one link is a hand link, so the merge changes no link and no number.
    applies(
      "add 30 31\njoin 7 30\njoin 8 30\njoin 8 31\nmerge 30 31\n",
      "1 added, 0 removed, 0 unchanged\n2 promoted, 0 demoted, 2 searched\n"
        + "4 joined, 2 left, 1 unchanged\n",
    )
    prints("top db", "2 2\n100 2\n101 2\n102 2\n103 2\n104 2\n105 2\n")
  })
}

test "random merges print what the model says" with scenarios {
  var rng = random.new(1), site = Site.new(topics.size)
  site.threshold = each(1, 2)
  with_empty(() => {
    runs("threshold db {site.threshold}")
    for _ in 0..25 {
      var joins = ""
      for _ in 0..4 {
        (member, index) = (rng.below(6), rng.below(topics.size))
        site.set_member(member, index, true)
        joins.add("join {member} {topics[index]}\n")
      }

      loads(joins)
      (from, into) = random_pair(edit rng, topics.size)
      before = site
      site.merge(from, into)
      in_both = before.shared(from, into)
      counts = "{before.members[from].size - in_both} moved, {in_both} there already"
      prints(
        "merge db {topics[from]} {topics[into]}",
        "merged {topics[from]} into {topics[into]}: {counts}\n" + expected_changes(before, site),
      )
    }

    expect_stored(site)
  })
}

test "bad merges are refused" with scenarios {
  with_duplicate(() => {
    before = files_of("db")
    refuses("merge db 1 1", 2, "a topic can't be merged into itself")
    refuses("merge other 1 2", 2, "there's no database there; `knit init` makes one")
    for rest in ["1", "1 -2", "-1 2", "1 9223372036854775808", "1 2 3", "1 2 --explain"] {
      expect run_command("merge db {rest}").exit_code == 2
    }

    expect files_of("db") == before
  })
}
