// Helpers that compare the commands with the slow model, on a site of four topics. The model
// numbers those from 0, and `topics` has their ids.
import random
import server/scenarios { write_file }
import ../fixtures { random_pair }
import ../main { loads, page_file, prints, runs, with_empty }
import ../model { Site, differences }

// Some of these begin like others, so a cut can turn one edit into another.
pub const topics: List<Int> = [1, 2, 12, 21]

type TopicIndex = Int where 0 <= it < 4

pub type Line =
  | edit_link(TopicIndex, TopicIndex, Bool)
  | edit_member(TopicIndex, Bool)
  | comment
  | spaces
  | blank

// Returns the line's text, and makes its edit in the model.
pub fn write_line(line: Line, edit model: Site) -> Text {
  match line {
    :edit_link(a, b, is_added) if a != b => {
      model.by_hand.set(a, b, is_added)
      "{if is_added { "add" } else { "remove" }} {topics[a]} {topics[b]}"
    }
    :edit_member(topic, is_in) => {
      model.set_member(7, topic, is_in)
      "{if is_in { "join" } else { "leave" }} 7 {topics[topic]}"
    }
    :comment => "# add 1 2"
    :spaces => " \t"
    else => ""
  }
}

// Returns a line for the members 0 to 3, and makes its edit in the model. With it comes the same
// line with any merge written out as leaves and joins.
pub fn random_line(edit rng: random.Rng, edit site: Site) -> (Text, Text) {
  (member, is_set) = (rng.below(4), rng.below(3) > 0)
  (a, b) = random_pair(edit rng, topics.size)
  line = match rng.below(4) {
    0 => {
      moves = site.members[a].keys()
        .sorted()
        .map(id => { "leave {id} {topics[a]}\njoin {id} {topics[b]}\n" })

      site.merge(a, b)
      return ("merge {topics[a]} {topics[b]}\n", moves.join(""))
    }
    1 => write_line(:edit_link(a, b, is_set), edit site) + "\n"
    else => {
      site.set_member(member, a, is_set)
      "{if is_set { "join" } else { "leave" }} {member} {topics[a]}\n"
    }
  }

  (line, line)
}

// Runs `scene` on each of many databases, with the site that it holds and a copy of its page file.
pub fn with_random_sites(scene: fn(edit random.Rng, Site, [u8])) {
  var rng = random.new(1), site = Site.new(topics.size)
  site.threshold = each(1, 2)
  with_empty(() => {
    runs("threshold db {site.threshold}")
    for _ in 0..30 {
      lines = List.filled_by(6, _ => random_line(edit rng, edit site).1)
      loads(lines.join(""))
      pages = page_file()
      scene(edit rng, site, pages)
      write_file("db/pages", pages)
    }
  })
}

pub fn expect_stored(site: Site) {
  model = site.graph()
  var numbers = "", joined = ""
  for index, core in model.cores() {
    numbers.add("{topics[index]} {core}\n")
    others = model.neighbors[index].sorted().map(other => "{topics[other]}\n")
    prints("neighbors db {topics[index]}", others.join(""))
    if site.members[index].has(7) { joined.add("{topics[index]}\n") }
  }

  prints("topics db 7", joined)
  prints("core db 1 2 12 21", numbers)
}

pub fn expect_members(site: Site) {
  for index, members in site.members {
    prints("members db {topics[index]}", members.keys().sorted().map(id => "{id}\n").join(""))
  }
}

// Returns what a join, a leave or a merge should print after its first line.
pub fn expected_changes(before: Site, after: Site) -> Text {
  var output = ""
  for (verb, had_it) in [("unlinked", before.graph()), ("linked", after.graph())] {
    for (a, b) in differences(before.graph(), after.graph()) {
      if had_it.has(a, b) { output.add("{verb} {topics[a]} and {topics[b]}\n") }
    }
  }

  was = before.graph().cores()
  for index, core in after.graph().cores() {
    if core != was[index] { output.add("{topics[index]}: {was[index]} -> {core}\n") }
  }

  output
}
