// What each command does. They return their output, which is printed once the database is unlocked,
// so that a slow reader of it holds nobody up.
import ./edits { Edit }
import ./engine { Link }
import ./graph { Revision, Topic }
import ./order
import ./pager { Database, Pager }
import ./verify

pub fn init(folder: Path) -> Text {
  if graph.create(folder) { "created\n" } else { "there's a database there already\n" }
}

pub fn add(database: Database, link: Link, explains: Bool) -> Text {
  revision = pager.change(database, (edit pages) => engine.add(edit pages, link))
    else return "{link.a} and {link.b} are linked already\n"
  "linked {link.a} and {link.b}\n" + describe(revision, revision.level + 1, explains)
}

pub fn remove(database: Database, link: Link, explains: Bool) -> Text {
  revision = pager.change(database, (edit pages) => engine.remove(edit pages, link))
    else return "{link.a} and {link.b} aren't linked\n"
  "unlinked {link.a} and {link.b}\n" + describe(revision, revision.level - 1, explains)
}

fn describe(revision: Revision, new_core: Int, explains: Bool) -> Text {
  var output = ""
  if explains {
    topics = revision.expanded.sorted().map(topic => "{topic}").join(" ")
    output.add("searched at {revision.level}: {if topics.is_empty() { "none" } else { topics }}\n")
  }

  for topic in revision.changed.sorted() { output.add("{topic}: {revision.level} -> {new_core}\n") }
  output
}

data Totals {
  added: Int = 0,
  removed: Int = 0,
  unchanged: Int = 0,
  promotions: Int = 0,
  demotions: Int = 0,
  searched: Int = 0,
}

// Makes the edits one after another, each with its own search, and commits them all together.
pub fn apply(database: Database, batch: [Edit]) -> Text {
  var totals = Totals {}
  pager.change(database, (edit pages) => {
    for step in batch { apply_one(edit pages, step, edit totals) }
  })

  "{totals.added} added, {totals.removed} removed, {totals.unchanged} unchanged\n"
    + "{totals.promotions} promoted, {totals.demotions} demoted, {totals.searched} searched\n"
}

fn apply_one(edit pages: Pager, step: Edit, edit totals: Totals) {
  outcome = match step {
    :add(link) => engine.add(edit pages, link)
    :remove(link) => engine.remove(edit pages, link)
  }

  revision = outcome else {
    totals.unchanged += 1
    return
  }

  totals.searched += revision.expanded.size
  match step {
    :add(_) => {
      totals.added += 1
      totals.promotions += revision.changed.size
    }
    :remove(_) => {
      totals.removed += 1
      totals.demotions += revision.changed.size
    }
  }
}

pub fn core(database: Database, topics: [Topic]) -> Text {
  pager.read(database, (edit pages) => {
    var output = ""
    for topic in topics {
      output.add("{topic} {graph.standing(edit pages, topic).core}\n")
    }

    output
  })
}

pub fn neighbors(database: Database, topic: Topic) -> Text {
  var output = ""
  for neighbor in pager.read(database, (edit pages) => graph.neighbors(edit pages, topic)) {
    output.add("{neighbor}\n")
  }

  output
}

// Lists the topics whose number is at least `lowest`, or else those with the highest number. It
// reads only the part of the index that has them.
pub fn top(database: Database, lowest: Int?) -> Text {
  var found = List<(Topic, Size)>()
  pager.read(database, (edit pages) => {
    from = lowest else order.highest_core(edit pages)
    order.each_from(edit pages, from, (topic, core) => found.push((topic, core)))
  })

  found.sort_by(((topic, core)) => (-core, topic))
  var output = ""
  for (topic, core) in found { output.add("{topic} {core}\n") }
  output
}

pub fn check(database: Database) -> Text {
  found = pager.read(database, (edit pages) => verify.check(edit pages))
  links = if found.links == 1 { "1 link" } else { "{found.links} links" }
  "ok: {found.topics} topics, {links}, highest number {found.highest_core}, {found.pages} pages\n"
}
