// A slow model of a graph and its core numbers. It's written from SPEC.md's words, and calls none
// of the program's code.

// The topics are numbered from 0.
pub type Model { pub readonly neighbors: List<List<Int>> }

pub fn Model.new(topic_count: Size) -> Model {
  Model { neighbors: List.filled(topic_count, List<Int>()) }
}

pub fn Model.has(self, a: Int, b: Int) -> Bool { @neighbors[a].has(b) }

pub fn Model.set(edit self, a: Int, b: Int, is_linked: Bool) {
  for (from, to) in [(a, b), (b, a)] {
    @neighbors[from].retain(other => other != to)
    if is_linked { @neighbors[from].push(to) }
  }
}

// For each topic, the largest k for which it belongs to a group where everyone has at least k links
// inside the group.
pub fn Model.cores(self) -> List<Int> {
  var cores = List.filled(@neighbors.size, 0), k = 1
  loop {
    group = @largest_group(k)
    if not group.has(true) { return cores }
    for topic, is_member in group {
      if is_member { cores[topic] = k }
    }

    k += 1
  }
}

// Starts with everyone, and drops members with fewer than k links inside until there are none.
fn Model.largest_group(self, k: Int) -> List<Bool> {
  var group = List.filled(@neighbors.size, true), has_shrunk = true
  while has_shrunk {
    has_shrunk = false
    for topic, others in @neighbors {
      if group[topic] and others.count(other => group[other]) < k {
        (group[topic], has_shrunk) = (false, true)
      }
    }
  }

  group
}

test "a triangle with a tail, and a topic on its own" {
  var model = Model.new(5)
  for (a, b) in [(0, 1), (1, 2), (2, 0), (2, 3)] { model.set(a, b, true) }
  expect model.cores() == [2, 2, 2, 1, 0]
}
