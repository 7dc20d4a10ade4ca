// The graph as it's stored: each topic's neighbors, its standing, and its place in the order.
//
// The *order* lists the topics by core number, and within one number in a sequence in which they
// could be peeled off. Two facts about each topic then show that all the numbers are right:
// - `support >= core`, so the topics with a number of k or more are a group with k links each.
// - `later <= core`, so in any group, the earliest member has no more links than its number.
import ./btree { Tree }
import ./pager { Pager }
import ./snapshot { Standings, are_distinct }

pub type Topic = Int where it >= 0

// A topic without links has the defaults, and isn't stored.
pub data Standing {
  core: Size = 0,
  label: Int = 0,     // its position among the topics that have the same core number
  later: Size = 0,    // how many neighbors come later in the order
  support: Size = 0,  // how many neighbors have at least its core number
}

// What the search after one edit did.
pub data Revision {
  level: Size,            // the lower core number of the link's two ends, before the edit
  expanded: List<Topic>,  // the topics whose neighbor lists it read
  changed: List<Topic>,   // those whose number went up or down from `level`
}

// The search expanded only through topics of its level, and each at most once. The topics that it
// reports are listed once each, were in the level, and moved by `step`. No other number changed.
pub spec fn Revision.describes(self, was: Standings, now: Standings, step: Int) -> Bool {
  are_distinct(@expanded) and are_distinct(@changed) and every topic: Topic {
    (not (@expanded.has(topic) or @changed.has(topic)) or was.core(topic) == @level)
      and now.core(topic) == was.core(topic) + if @changed.has(topic) { step } else { 0 }
  }
}

pub const links = Tree<2, 0> { root: 1 }        // [topic, neighbor], with a row for each direction
const standings = Tree<1, 4> { root: 2 }        // [topic] to [core, label, later, support]
pub const order_index = Tree<2, 1> { root: 3 }  // [core, label] to [topic]

// Returns false if there's a database there already.
pub fn create(folder: Path) -> Bool { pager.create(folder, blank_pages: 3) }

// Returns the numbers of the three trees' pages, and fails if a tree is out of shape.
pub fn checked_pages(edit pager: Pager) -> List<Int> {
  var pages = links.checked_pages(edit pager)
  pages.append(standings.checked_pages(edit pager))
  pages.append(order_index.checked_pages(edit pager))
  pages
}

// A topic's place in the order. Labels only tie among the topics without links.
pub fn rank(topic: Topic, standing: Standing) -> (Int, Int, Int) {
  (standing.core, standing.label, topic)
}

pub fn has_link(edit pager: Pager, a: Topic, b: Topic) -> Bool {
  links.get(edit pager, [a, b]) is not none
}

pub fn put_link(edit pager: Pager, a: Topic, b: Topic) {
  links.put(edit pager, [a, b], [])
  links.put(edit pager, [b, a], [])
}

pub fn delete_link(edit pager: Pager, a: Topic, b: Topic) {
  links.remove(edit pager, [a, b])
  links.remove(edit pager, [b, a])
}

// The neighbors are in increasing order.
pub fn neighbors(edit pager: Pager, topic: Topic) -> List<Topic> {
  var found = List<Topic>()
  btree.each_under(edit pager, links, topic, neighbor => found.push(neighbor))
  found
}

// Visits each link once from each end, in increasing order.
pub fn each_link<E>(edit pager: Pager, visit: fn(Topic, Topic) fails E) {
  links.scan(edit pager, [0, 0], (key, _) => {
    visit(key[0], key[1])
    true
  })
}

pub fn standing(edit pager: Pager, topic: Topic) -> Standing {
  standing_of(standings.get(edit pager, [topic]) else return Standing {})
}

pub fn put_standing(edit pager: Pager, topic: Topic, standing: Standing) {
  standings.put(
    edit pager,
    [topic],
    [standing.core, standing.label, standing.later, standing.support],
  )
}

pub fn delete_standing(edit pager: Pager, topic: Topic) { standings.remove(edit pager, [topic]) }

// Visits every topic that has links, in increasing order.
pub fn each_standing(edit pager: Pager, visit: fn(Topic, Standing)) {
  standings.scan(edit pager, [0], (key, value) => {
    visit(key[0], standing_of(value))
    true
  })
}

fn standing_of(words: [Int; 4]) -> Standing {
  Standing { core: words[0], label: words[1], later: words[2], support: words[3] }
}

pub fn put_label(edit pager: Pager, core: Size, label: Int, topic: Topic) {
  order_index.put(edit pager, [core, label], [topic])
}

pub fn delete_label(edit pager: Pager, core: Size, label: Int) {
  order_index.remove(edit pager, [core, label])
}

// Returns the labels in `from..to` that are in use, with their topics.
pub fn labeled(edit pager: Pager, core: Size, from: Int, to: Int) -> List<(Int, Topic)> {
  var found = List<(Int, Topic)>()
  order_index.scan(edit pager, [core, from], (key, value) => {
    is_inside = key[0] == core and key[1] < to
    if is_inside { found.push((key[1], value[0])) }
    is_inside
  })

  found
}

pub fn last_label(edit pager: Pager, core: Size) -> Int? {
  key = try order_index.last_before(edit pager, [core, Int.max_value()])
  if key[0] == core { key[1] } else { none }
}

pub fn next_label(edit pager: Pager, core: Size, label: Int) -> Int? {
  var found: Int? = none
  order_index.scan(edit pager, [core, label + 1], (key, _) => {
    if key[0] == core { found = key[1] }
    false
  })

  found
}
