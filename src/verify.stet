// Checks a whole database against a full recalculation. It holds the graph in memory.
import ./graph { Standing, Topic }
import ./order { label_limit }
import ./page { Damaged }
import ./pager { Pager }
import ./recalculation
import ./roster

pub data Summary { topics: Int, links: Int, highest_core: Int, pages: Int }

// Fails with the first thing that's wrong.
pub fn check(edit pager: Pager) -> Summary {
  pages = pager.page_count
  check_pages(edit pager)

  // A topic's position in this map is its number in the recalculation.
  var standings = Map<Topic, Standing>()
  graph.each_standing(edit pager, (topic, standing) => standings[topic] = standing)
  neighbors = read_neighbors(edit pager, standings)
  cores = recalculation.core_numbers(neighbors)
  for at, core in cores {
    stored = standings.value_at(at).core
    if stored != core {
      fail wrong(standings.key_at(at), "has the number {stored}, and not {core}")
    }
  }

  for at, others in neighbors { check_counts(standings, at, others) }
  check_order(edit pager, standings)
  Summary {
    topics: standings.size,
    links: neighbors.sum(others => others.size) / 2,
    highest_core: cores.max() else 0,
    pages,
  }
}

// Reads every page, and checks that each has exactly one use.
fn check_pages(edit pager: Pager) {
  var used = pager.own_pages()
  used.append(graph.checked_pages(edit pager))
  used.append(roster.checked_pages(edit pager))
  check_uses(used, pager.page_count)
}

fn check_uses(used: [Int], page_count: Int) {
  claim succeeds == (every number: Int {
    used.count_of(number) == if 0 <= number < page_count { 1 } else { 0 }
  })

  var seen = Set<Int>()
  for at, number in used {
    invariant every other: Int { used[..at].count_of(other) == Int(seen.has(other)) }
    invariant every other in seen { 0 <= other < page_count }

    if not 0 <= number < page_count { fail Damaged { what: "page {number} is past the last page" } }
    if seen.has(number) { fail Damaged { what: "page {number} is in use twice" } }
    seen.add(number)
  }

  for number in 0..page_count {
    if not seen.has(number) {
      fail Damaged { what: "page {number} is neither in use nor free" }
    }
  }
}

// Returns each topic's neighbors by their positions, in increasing order.
fn read_neighbors(edit pager: Pager, standings: Map<Topic, Standing>) -> List<List<Size>> {
  var neighbors = List.filled(standings.size, List<Size>())
  graph.each_link(edit pager, (a, b) => {
    from = standings.position(a) else fail wrong(a, "has a link, but no number")
    to = standings.position(b) else fail wrong(b, "has a link, but no number")
    if a == b { fail wrong(a, "is linked to itself") }
    neighbors[from].push(to)
  })

  for from, others in neighbors {
    for to in others {
      back = neighbors[to]
      if back.get(back.partition_point(other => other < from)) != from {
        fail wrong(standings.key_at(from), "has a link that its other end doesn't list")
      }
    }
  }

  neighbors
}

// Checks the counts that later searches will rely on.
fn check_counts(standings: Map<Topic, Standing>, at: Size, others: [Size]) {
  (topic, standing) = (standings.key_at(at), standings.value_at(at))
  rank = graph.rank(topic, standing)
  later =
    others.count(other => graph.rank(standings.key_at(other), standings.value_at(other)) > rank)
  support = others.count(other => standings.value_at(other).core >= standing.core)
  if standing.later != later or standing.support != support {
    fail wrong(topic, "has a wrong count")
  }

  if later > standing.core { fail wrong(topic, "is too early in the order") }
  if others.is_empty() { fail wrong(topic, "is stored, but has no links") }
  if not 0 <= standing.label < label_limit { fail wrong(topic, "has a label that's out of range") }
}

fn check_order(edit pager: Pager, standings: Map<Topic, Standing>) {
  var indexed = List<(Int, Int, Int)>()
  graph.order_index.scan(edit pager, [0, 0], (key, value) => {
    indexed.push((key[0], key[1], value[0]))
    true
  })

  if indexed != standings.map((topic, standing) => graph.rank(topic, standing)).sorted() {
    fail Damaged { what: "the index of the order doesn't match the topics" }
  }
}

fn wrong(topic: Topic, problem: Str) -> Damaged { Damaged { what: "topic {topic} {problem}" } }
