// A batch that was cut off makes no edit that it shouldn't, and can be sent again.
import server/scenarios { run_command, write_file }
import ../main {
  applies, bad_form, cut_short, files_of, loads, not_repeatable, page_file, prints, refuses,
  refuses_batch, runs, with_duplicate, with_empty, with_path,
}
import ../model { Site }
import ./sites {
  expect_members, expect_stored, Line, random_line, topics, with_random_sites, write_line,
}

type Lines = List<(Line, Bool)> where it.size <= 6  // The Bool puts a CR before the line's LF.

test "a batch that was cut off in the middle of a line is refused" with scenarios {
  with_empty(() => {
    refuses_batch("add 1 2\nadd 12 3", "line 2: {cut_short}")

    applies(
      "add 1 2\r\nadd 12 34\r\nadd 12 3\r\n",
      "3 added, 0 removed, 0 unchanged\n5 promoted, 0 demoted, 5 searched\n",
    )

    write_file("edits", "remove 1 2\n\nremove 12 3")
    refuses("apply db edits", 2, "line 3: {cut_short}")
    refuses_batch("add 3 34\n# and now the remov", "line 2: {cut_short}")
    refuses_batch("add 3 34\nadd 5", "line 2: {cut_short}")
    refuses_batch("add 7 7\nadd 3 34", "line 1: a topic can't be linked to itself")
    prints("top db", "1 1\n2 1\n3 1\n12 1\n34 1\n")
  })
}

test "a byte-order mark is skipped at the start of a batch, but isn't a whole line" with scenarios {
  with_path(() => {
    refuses_batch("\u{feff}", "line 1: {cut_short}")
    refuses_batch("\n\u{feff}add 1 3\n", "line 2: {bad_form}")
    loads("\u{feff}add 1 3\n")
    prints("top db", "1 2\n2 2\n3 2\n")
  })
}

test "wherever a batch is cut, only its whole lines count, and it can be run again" (lines: Lines)
    with scenarios {
  with_empty(() => {
    var model = Site.new(topics.size)
    for (a, b) in [(0, 1), (0, 2), (1, 2)] { model.by_hand.set(a, b, true) }
    for topic in [2, 3] { model.set_member(7, topic, true) }
    start = "add 1 2\nadd 1 12\nadd 2 12\njoin 7 12\njoin 7 21\n"
    loads(start)
    pages = page_file()

    // For each cut that falls between lines, this has the links that the lines before it leave.
    var batch = "", between_lines = Map.of_pairs([(0, model)])
    for (line, has_return) in lines {
      batch.add(write_line(line, edit model) + if has_return { "\r\n" } else { "\n" })
      between_lines[batch.size] = model
    }

    write_file("whole", batch)
    var line_number = 0
    for size in 0..=batch.size {
      write_file("db/pages", pages)
      write_file("cut", batch[..size])
      if between_lines.get(size) is some(so_far) {
        line_number += 1
        loads(batch[..size])
        expect_stored(so_far)
        runs("apply db whole")
        expect_stored(model)
      } else {
        refuses_batch(batch[..size], "line {line_number}: {cut_short}")
        refuses("apply db cut", 2, "line {line_number}: {cut_short}")
        expect files_of("db") == [pages, none, none]
      }
    }
  })
}

test "a batch that would end differently if it were sent again is refused" with scenarios {
  with_duplicate(() => {
    before = files_of("db")
    for (batch, number) in [
      ("merge 1 2\njoin 12 1\n", 1),                      // A second run would move 12.
      ("# Today\n\nleave 7 2\nmerge 1 2\n", 4),           // It would take 7 out of both.
      ("merge 5 3\nmerge 2 3\nadd 8 9\nmerge 1 2\n", 2),  // It would move 1's members on to 3.
    ] {
      refuses_batch(batch, "line {number}: {not_repeatable}")
    }

    refuses_batch("merge 1 2\njoin 12 1\nadd 1\n", "line 3: {bad_form}")
    expect files_of("db") == before
  })
}

test "lines like those are taken where a second run would change nothing" with scenarios {
  with_duplicate(() => {
    (batch, members) = each(
      ("merge 1 2\njoin 7 1\n", "7\n8\n9\n10\n11\n"),
      ("leave 8 2\nmerge 1 2\n", "7\n9\n10\n11\n"),
      ("merge 2 3\nmerge 6 2\n", ""),
      ("merge 1 2\nmerge 2 1\n", ""),
    )
    for _ in 0..2 {
      loads(batch)
      prints("members db 2", members)
    }
  })
}

test "a triangle that a member closes outlasts a remove and a refused merge" with scenarios {
  with_empty(() => {
    applies(
      "\u{feff}# A path, which member 7 closes into a triangle\n"
        + "add 1 2\nadd 2 3\nadd 3 4\njoin 7 1\njoin 7 3\njoin 8 4\n",
      "4 added, 0 removed, 0 unchanged\n7 promoted, 0 demoted, 7 searched\n"
        + "3 joined, 0 left, 0 unchanged\n",
    )
    prints("remove db 3 1", "3 and 1 stay linked by their members\n")
    prints("remove db 4 3 --explain", "unlinked 4 and 3\nsearched at 1: 4\n4: 1 -> 0\n")
    refuses_batch(
      "# A second run would move member 9\nmerge 1 2\njoin 9 1\n",
      "line 2: {not_repeatable}",
    )
    prints("topics db 7", "1\n3\n")
    prints("core db 4 3 9", "4 0\n3 2\n9 0\n")
    prints("verify db", "ok: 3 topics, 3 links, highest number 2, 8 pages\n")
  })
}

test "with merges too, a cut batch and then the whole one end as the whole one does"
    with scenarios {
  var refused = 0
  with_random_sites((edit rng, start, pages) => {
    var site = start
    lines = List.filled_by(5, _ => random_line(edit rng, edit site).0)
    exit_code = run_command("apply db", input: lines.join("")).exit_code
    if exit_code != 0 {
      expect exit_code == 2 and files_of("db") == [copy pages, none, none]
      refused += 1
    }

    for size in 1..=lines.size {
      write_file("db/pages", pages)
      _ = run_command("apply db", input: lines[..size].join(""))
      expect run_command("apply db", input: lines.join("")).exit_code == exit_code
      if exit_code == 0 {
        expect_stored(site)
        expect_members(site)
      }
    }
  })

  expect 0 < refused <= 15
}
