// Checks a whole database against a full recalculation. It holds the graph and the roster in
// memory.
import ./btree { Tree }
import ./graph { Standing, Topic }
import ./order { label_limit }
import ./page { Damaged }
import ./pager { Pager }
import ./recalculation
import ./roster { Reasons }

pub data Summary { topics: Int, links: Int, highest_core: Int, pages: Int }

// Fails with the first thing that's wrong.
pub fn check(edit pager: Pager) -> Summary {
  pages = pager.page_count
  check_pages(edit pager)

  // A topic's position in this map is its number in the recalculation.
  var standings = Map<Topic, Standing>()
  graph.each_standing(edit pager, (topic, standing) => standings[topic] = standing)
  neighbors = read_neighbors(edit pager, standings)
  cores = recalculation.core_numbers(neighbors)
  for at, core in cores {
    stored = standings.value_at(at).core
    if stored != core {
      fail wrong(standings.key_at(at), "has the number {stored}, and not {core}")
    }
  }

  for at, others in neighbors { check_counts(standings, at, others) }
  check_order(edit pager, standings)
  check_roster(edit pager)
  Summary {
    topics: standings.size,
    links: neighbors.sum(others => others.size) / 2,
    highest_core: cores.max() else 0,
    pages,
  }
}

// Reads every page, and checks that each has exactly one use.
fn check_pages(edit pager: Pager) {
  var used = pager.own_pages()
  used.append(graph.checked_pages(edit pager))
  used.append(roster.checked_pages(edit pager))
  check_uses(used, pager.page_count)
}

fn check_uses(used: [Int], page_count: Int) {
  claim succeeds == (every number: Int {
    used.count_of(number) == if 0 <= number < page_count { 1 } else { 0 }
  })

  var seen = Set<Int>()
  for at, number in used {
    invariant every other: Int { used[..at].count_of(other) == Int(seen.has(other)) }
    invariant every other in seen { 0 <= other < page_count }

    if not 0 <= number < page_count { fail Damaged { what: "page {number} is past the last page" } }
    if seen.has(number) { fail Damaged { what: "page {number} is in use twice" } }
    seen.add(number)
  }

  for number in 0..page_count {
    if not seen.has(number) {
      fail Damaged { what: "page {number} is neither in use nor free" }
    }
  }
}

// Returns each topic's neighbors by their positions, in increasing order.
fn read_neighbors(edit pager: Pager, standings: Map<Topic, Standing>) -> List<List<Size>> {
  var neighbors = List.filled(standings.size, List<Size>())
  graph.each_link(edit pager, (a, b) => {
    from = standings.position(a) else fail wrong(a, "has a link, but no number")
    to = standings.position(b) else fail wrong(b, "has a link, but no number")
    if a == b { fail wrong(a, "is linked to itself") }
    neighbors[from].push(to)
  })

  for from, others in neighbors {
    for to in others {
      back = neighbors[to]
      if back.get(back.partition_point(other => other < from)) != from {
        fail wrong(standings.key_at(from), "has a link that its other end doesn't list")
      }
    }
  }

  neighbors
}

// Checks the counts that later searches will rely on.
fn check_counts(standings: Map<Topic, Standing>, at: Size, others: [Size]) {
  (topic, standing) = (standings.key_at(at), standings.value_at(at))
  rank = graph.rank(topic, standing)
  later =
    others.count(other => graph.rank(standings.key_at(other), standings.value_at(other)) > rank)
  support = others.count(other => standings.value_at(other).core >= standing.core)
  if standing.later != later or standing.support != support {
    fail wrong(topic, "has a wrong count")
  }

  if later > standing.core { fail wrong(topic, "is too early in the order") }
  if others.is_empty() { fail wrong(topic, "is stored, but has no links") }
  if not 0 <= standing.label < label_limit { fail wrong(topic, "has a label that's out of range") }
}

fn check_order(edit pager: Pager, standings: Map<Topic, Standing>) {
  var indexed = List<(Int, Int, Int)>()
  graph.order_index.scan(edit pager, [0, 0], (key, value) => {
    indexed.push((key[0], key[1], value[0]))
    true
  })

  if indexed != standings.map((topic, standing) => graph.rank(topic, standing)).sorted() {
    fail Damaged { what: "the index of the order doesn't match the topics" }
  }
}

// Counts every pair's members again, and checks its link. A pair that shares no member has nothing
// to check, since its link is the only record of a hand link.
fn check_roster(edit pager: Pager) {
  var counts = count_shared(read_memberships(edit pager)), pairs = List<(Topic, Topic, Reasons)>()
  threshold = roster.threshold(edit pager)
  roster.each_pair(edit pager, (a, b, reasons) => pairs.push((a, b, reasons)))
  for (a, b, reasons) in pairs {
    shared = counts.swap_remove((a, b)) else fail wrong(a, "has a stray count for {b}")
    if reasons.shared != shared {
      fail wrong(a, "has a wrong count of the members it shares with {b}")
    }

    should_be_linked = reasons.is_by_hand or shared >= threshold
    if graph.has_link(edit pager, a, b) != should_be_linked {
      fail wrong(a, "{if should_be_linked { "should" } else { "shouldn't" }} be linked to {b}")
    }
  }

  for (a, b), _ in counts {
    fail wrong(a, "has no count of the members it shares with {b}")
  }
}

// Returns each member and topic, in increasing order.
fn read_memberships(edit pager: Pager) -> List<(Int, Int)> {
  trees = roster.trees_to_read(pager) else return []
  memberships = read_keys(edit pager, trees.by_member)
  var listed = read_keys(edit pager, trees.by_topic).map(((topic, member)) => (member, topic))
  listed.sort()
  if listed != memberships {
    fail Damaged { what: "the topics' members don't match the members' topics" }
  }

  memberships
}

fn read_keys(edit pager: Pager, tree: Tree<2, 0>) -> List<(Int, Int)> {
  var keys = List<(Int, Int)>()
  tree.scan(edit pager, [0, 0], (key, _) => {
    keys.push((key[0], key[1]))
    true
  })

  keys
}

fn count_shared(memberships: [(Int, Int)]) -> Map<(Topic, Topic), Int> {
  var counts = Map<(Topic, Topic), Int>()
  for rows in memberships.chunks_by(((member, _)) => member) {
    for at, (_, a) in rows {
      for (_, b) in rows[at + 1..] { counts.increment((a, b)) }
    }
  }

  counts
}

fn wrong(topic: Topic, problem: Str) -> Damaged { Damaged { what: "topic {topic} {problem}" } }
