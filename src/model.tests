// A slow model of a graph and its core numbers. It's written from SPEC.md's words, and calls none
// of the program's code.

// The topics are numbered from 0.
pub type Model { pub readonly neighbors: List<List<Int>> }

pub fn Model.new(topic_count: Size) -> Model {
  Model { neighbors: List.filled(topic_count, List<Int>()) }
}

pub fn Model.has(self, a: Int, b: Int) -> Bool { @neighbors[a].has(b) }

pub fn Model.set(edit self, a: Int, b: Int, is_linked: Bool) {
  for (from, to) in [(a, b), (b, a)] {
    @neighbors[from].retain(other => other != to)
    if is_linked { @neighbors[from].push(to) }
  }
}

// For each topic, the largest k for which it belongs to a group where everyone has at least k links
// inside the group.
pub fn Model.cores(self) -> List<Int> {
  var cores = List.filled(@neighbors.size, 0), k = 1
  loop {
    group = @largest_group(k)
    if not group.has(true) { return cores }
    for topic, is_member in group {
      if is_member { cores[topic] = k }
    }

    k += 1
  }
}

// Starts with everyone, and drops members with fewer than k links inside until there are none.
fn Model.largest_group(self, k: Int) -> List<Bool> {
  var group = List.filled(@neighbors.size, true), has_shrunk = true
  while has_shrunk {
    has_shrunk = false
    for topic, others in @neighbors {
      if group[topic] and others.count(other => group[other]) < k {
        (group[topic], has_shrunk) = (false, true)
      }
    }
  }

  group
}

// Who is in each topic, and which pairs have a hand link. This is written from rules 3 to 5 in
// NOTES.md, and works out every link afresh.
pub data Site { members: List<Set<Int>>, by_hand: Model, threshold: Int = 1 }

pub fn Site.new(topic_count: Size) -> Site {
  Site { members: List.filled(topic_count, Set<Int>()), by_hand: Model.new(topic_count) }
}

pub fn Site.set_member(edit self, member: Int, topic: Int, is_in: Bool) {
  @members[topic].retain(other => other != member)
  if is_in { @members[topic].add(member) }
}

// Every member of one topic moves to the other. Someone who's in both just leaves the first.
pub fn Site.merge(edit self, from: Int, into: Int) {
  @members[into] = @members[into].union(@members[from])
  @members[from] = Set()
}

pub fn Site.shared(self, a: Int, b: Int) -> Int { @members[a].intersection(@members[b]).size }

// Two topics are linked if they share at least the threshold's number of members, or have a hand
// link.
pub fn Site.graph(self) -> Model {
  var graph = @by_hand
  for b in 0..@members.size {
    for a in 0..b {
      if @shared(a, b) >= @threshold { graph.set(a, b, true) }
    }
  }

  graph
}

// The links that just one of two graphs has, in increasing order, with the lower topic first.
pub fn differences(first: Model, second: Model) -> List<(Int, Int)> {
  var links = List<(Int, Int)>()
  for a in 0..first.neighbors.size {
    for b in a + 1..first.neighbors.size {
      if first.has(a, b) != second.has(a, b) { links.push((a, b)) }
    }
  }

  links
}

test "a triangle with a tail, and a topic on its own" {
  var model = Model.new(5)
  for (a, b) in [(0, 1), (1, 2), (2, 0), (2, 3)] { model.set(a, b, true) }
  expect model.cores() == [2, 2, 2, 1, 0]
}
