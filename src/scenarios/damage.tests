// A page file that's damaged, out of date or not knit's is reported, and never used or changed.
import server/scenarios { run_command, write_file }
import ../main { files_of, loads, page_file, prints, refuses, runs, with_machine, with_path }
import ../page
import ./concurrency { Concurrent }

test "verify passes a sound database, and names a damaged page" with scenarios {
  with_path(() => {
    prints("verify db", "ok: 4 topics, 3 links, highest number 1, 4 pages\n")
    number = each(0..4)
    var bytes = page_file()
    bytes[number * 4096 + 40] ^= 1
    write_file("db/pages", bytes)

    // This edit needs every page, and mustn't touch a file that it finds damaged.
    for arguments in ["verify db", "add db 1 3"] {
      refuses(arguments, 3, "the database is damaged: page {number} is unreadable")
    }

    expect page_file() == bytes
  })
}

test "a page whose write was lost is reported, and isn't used for an answer" with scenarios {
  with_path(() => {
    before = page_file()
    runs("add db 1 3")
    var bytes = page_file()
    (number, query) = each((1, "neighbors db 1"), (2, "core db 1"), (3, "top db"))
    start = number * 4096
    bytes[start..start + 4096].copy_from(before[start..start + 4096])
    write_file("db/pages", bytes)

    problem = "page {number} isn't from the same commit as the header"
    for arguments in [query, "remove db 1 2", "verify db"] {
      refuses(arguments, 3, "the database is damaged: {problem}")
    }

    expect page_file() == bytes
  })
}

test "a commit that only reached the end of the page file is reported" with scenarios {
  with_path(() => {
    before = page_file()
    star = List.filled_by(200, i => "add 1 {i + 10}\n").join("")
    loads(star)
    after = page_file()
    write_file("db/pages", before + after[before.size..])

    for arguments in ["verify db", "core db 10", "add db 1 3"] {
      refuses(arguments, 3, "the database is damaged: the page file is longer than its header says")
    }
  })
}

test "init doesn't take somebody's file named pages for a database" with scenarios {
  with_machine(() => {
    write_file("site/pages", "home\nabout\n")
    refuses("init site", 3, "the database is damaged: the page file ends before page 0")
  })
}

test "no command succeeds, or changes a file, where pages isn't a page file" with scenarios {
  with_machine(() => {
    unknown_format = page.encode(0, page.blank()).list()
    write_file("db/pages", each(List<u8>(), List.filled(8192, u8('x')), unknown_format))
    write_file("db/redo.draft", "somebody's notes")
    write_file("edits", "add 1 3\n")
    before = files_of("db")

    outcome = run_command(each(Concurrent.all).arguments)
    expect outcome.exit_code == 3 and outcome.stdout.is_empty()
    expect files_of("db") == before
  })
}
