// What each command does. They return their output, which is printed once the database is unlocked,
// so that a slow reader of it holds nobody up.
import ./engine { Link }
import ./graph { Revision, Topic }
import ./order
import ./pager { Database }

pub fn init(folder: Path) -> Text {
  if graph.create(folder) { "created\n" } else { "there's a database there already\n" }
}

pub fn add(database: Database, link: Link, explains: Bool) -> Text {
  revision = pager.change(database, (edit pages) => engine.add(edit pages, link))
    else return "{link.a} and {link.b} are linked already\n"
  "linked {link.a} and {link.b}\n" + describe(revision, revision.level + 1, explains)
}

pub fn remove(database: Database, link: Link, explains: Bool) -> Text {
  revision = pager.change(database, (edit pages) => engine.remove(edit pages, link))
    else return "{link.a} and {link.b} aren't linked\n"
  "unlinked {link.a} and {link.b}\n" + describe(revision, revision.level - 1, explains)
}

fn describe(revision: Revision, new_core: Int, explains: Bool) -> Text {
  var output = ""
  if explains {
    topics = revision.expanded.sorted().map(topic => "{topic}").join(" ")
    output.add("searched at {revision.level}: {if topics.is_empty() { "none" } else { topics }}\n")
  }

  for topic in revision.changed.sorted() { output.add("{topic}: {revision.level} -> {new_core}\n") }
  output
}

pub fn core(database: Database, topics: [Topic]) -> Text {
  pager.read(database, (edit pages) => {
    var output = ""
    for topic in topics {
      output.add("{topic} {graph.standing(edit pages, topic).core}\n")
    }

    output
  })
}

pub fn neighbors(database: Database, topic: Topic) -> Text {
  var output = ""
  for neighbor in pager.read(database, (edit pages) => graph.neighbors(edit pages, topic)) {
    output.add("{neighbor}\n")
  }

  output
}

// Lists the topics whose number is at least `lowest`, or else those with the highest number. It
// reads only the part of the index that has them.
pub fn top(database: Database, lowest: Int?) -> Text {
  var found = List<(Topic, Size)>()
  pager.read(database, (edit pages) => {
    from = lowest else order.highest_core(edit pages)
    order.each_from(edit pages, from, (topic, core) => found.push((topic, core)))
  })

  found.sort_by(((topic, core)) => (-core, topic))
  var output = ""
  for (topic, core) in found { output.add("{topic} {core}\n") }
  output
}
