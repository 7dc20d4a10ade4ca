// What each command does. They return their output, which is printed once the database is unlocked,
// so that a slow reader of it holds nobody up.
import ./batches
import ./changes { Change, Move, whole_moves }
import ./edits { Line }
import ./engine { Link }
import ./graph { Topic }
import ./link_rule
import ./linking
import ./merging { Merge }
import ./order
import ./pager { Database }
import ./roster { Member, Membership, Threshold }
import ./verify

pub fn init(folder: Path) -> Text {
  if graph.create(folder) { "created\n" } else { "there's a database there already\n" }
}

pub fn add(database: Database, link: Link, explains: Bool) -> Text {
  outcome = pager.change(database, (edit pages) => linking.set_hand_link(edit pages, link, true))
  :changed(change) = outcome else return "{link.a} and {link.b} are linked already\n"
  describe([change], explains)
}

pub fn remove(database: Database, link: Link, explains: Bool) -> Text {
  match pager.change(database, (edit pages) => linking.set_hand_link(edit pages, link, false)) {
    :unchanged => "{link.a} and {link.b} aren't linked\n"
    :kept_by_members => "{link.a} and {link.b} stay linked by their members\n"
    :changed(change) => describe([change], explains)
  }
}

pub fn join(database: Database, membership: Membership) -> Text {
  Membership { member, topic } = membership
  changes = pager.change(database, (edit pages) => {
    linking.set_membership(edit pages, membership, true)
  }) else return "member {member} is in {topic} already\n"

  "member {member} joined {topic}\n" + describe(changes)
}

pub fn leave(database: Database, membership: Membership) -> Text {
  Membership { member, topic } = membership
  changes = pager.change(database, (edit pages) => {
    linking.set_membership(edit pages, membership, false)
  }) else return "member {member} isn't in {topic}\n"

  "member {member} left {topic}\n" + describe(changes)
}

pub fn merge(database: Database, pair: Merge) -> Text {
  merged = pager.change(database, (edit pages) => merging.merge(edit pages, pair))
  counts = "{merged.moved} moved, {merged.already_there} there already"
  "merged {pair.from} into {pair.into}: {counts}\n" + describe(merged.changes)
}

pub fn threshold(database: Database) -> Text {
  "{pager.read(database, (edit pages) => roster.threshold(edit pages))}\n"
}

pub fn set_threshold(database: Database, wanted: Threshold) -> Text {
  counts = pager.change(database, (edit pages) => linking.set_threshold(edit pages, wanted))
  "threshold {wanted}: {counts.linked} linked, {counts.unlinked} unlinked\n"
}

// Commits all the edits together.
pub fn apply(database: Database, batch: [Line]) -> Text {
  totals = pager.change(database, (edit pages) => batches.apply(edit pages, batch))
  var output = "{totals.added} added, {totals.removed} removed, {totals.unchanged} unchanged\n"
    + "{totals.promotions} promoted, {totals.demotions} demoted, {totals.searched} searched\n"
  if batch.any(line => line.step is :join(_) | :leave(_) | :merge(_)) {
    output.add("{totals.joined} joined, {totals.left} left, {totals.unchanged_members} unchanged\n")
  }

  output
}

pub fn core(database: Database, topics: [Topic]) -> Text {
  pager.read(database, (edit pages) => {
    var output = ""
    for topic in topics {
      output.add("{topic} {graph.standing(edit pages, topic).core}\n")
    }

    output
  })
}

pub fn neighbors(database: Database, topic: Topic) -> Text {
  one_per_line(pager.read(database, (edit pages) => graph.neighbors(edit pages, topic)))
}

pub fn members(database: Database, topic: Topic) -> Text {
  one_per_line(pager.read(database, (edit pages) => roster.members(edit pages, topic)))
}

pub fn topics(database: Database, member: Member) -> Text {
  one_per_line(pager.read(database, (edit pages) => roster.topics(edit pages, member)))
}

pub fn why(database: Database, link: Link) -> Text {
  (is_linked, reasons) = pager.read(database, (edit pages) => {
    (graph.has_link(edit pages, link.a, link.b), link_rule.reasons(edit pages, link))
  })

  state = if is_linked { "linked" } else { "not linked" }
  "{state}, {reasons.shared} shared{if reasons.is_by_hand { ", by hand" } else { "" }}\n"
}

// Lists the topics whose number is at least `lowest`, or else those with the highest number. It
// reads only the part of the index that has them.
pub fn top(database: Database, lowest: Int?) -> Text {
  var found = List<(Topic, Size)>()
  pager.read(database, (edit pages) => {
    from = lowest else order.highest_core(edit pages)
    order.each_from(edit pages, from, (topic, core) => found.push((topic, core)))
  })

  found.sort_by(((topic, core)) => (-core, topic))
  var output = ""
  for (topic, core) in found { output.add("{topic} {core}\n") }
  output
}

pub fn verify(database: Database) -> Text {
  found = pager.read(database, (edit pages) => verify.check(edit pages))
  links = if found.links == 1 { "1 link" } else { "{found.links} links" }
  "ok: {found.topics} topics, {links}, highest number {found.highest_core}, {found.pages} pages\n"
}

// Lists the links that went, those that came, any searches that were asked for, and then each topic
// whose number ends up different.
fn describe(changes: [Change], explains: Bool = false) -> Text {
  var output = ""
  links = changes.map(change => (change.is_added, change.link.a, change.link.b))
  for (is_added, a, b) in links.sorted() {
    output.add("{if is_added { "linked" } else { "unlinked" }} {a} and {b}\n")
  }

  if explains {
    for change in changes { output.add(describe_search(change)) }
  }

  var moves = whole_moves(changes)
  moves.sort_by_int(move => move.topic)
  for Move { topic, first, last } in moves {
    if first != last { output.add("{topic}: {first} -> {last}\n") }
  }

  output
}

fn describe_search(change: Change) -> Text {
  topics = change.revision.expanded.sorted().map(topic => "{topic}").join(" ")
  "searched at {change.revision.level}: {if topics.is_empty() { "none" } else { topics }}\n"
}

fn one_per_line<T: Shown>(ids: [T]) -> Text {
  var output = ""
  for id in ids { output.add("{id}\n") }
  output
}
