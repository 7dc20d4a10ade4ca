// Works out every core number from nothing, in memory. It shares no code with the local searches.
//
// Here the topics are numbered from 0, and a graph has a list of neighbors for each.

// Everyone in the group has at least k links inside the group.
pub spec fn is_group(graph: [List<Size>], group: [Bool], k: Int) -> Bool {
  group.size == graph.size and every topic in 0..graph.size {
    if group[topic] {
      graph[topic].count(other => other < group.size and group[other]) >= k
    }
  }
}

// No topic belongs to a group whose k is larger than its number.
pub spec fn are_high_enough(graph: [List<Size>], cores: [Size]) -> Bool {
  cores.size == graph.size and every group: List<Bool>, k: Int {
    if is_group(graph, group, k) {
      every topic in 0..graph.size {
        if group[topic] { k <= cores[topic] }
      }
    }
  }
}

// For each k, the topics whose number is k or more are such a group.
pub spec fn are_reached(graph: [List<Size>], cores: [Size]) -> Bool {
  every k: Int { is_group(graph, cores.map(core => core >= k), k) }
}

// Each link has to be listed once at each of its ends. The peeling isn't proved, but each of its
// answers is checked, and the claim follows from those checks.
pub fn core_numbers(graph: [List<Size>]) -> List<Size> {
  require graph.all(others => others.all(other => other < graph.size))
  claim are_high_enough(graph, result) and are_reached(graph, result)

  var cores = graph.map(others => Size(others.size))
  for (topic, core) in peel(graph) {
    // Every member of a group has k neighbors whose bound is still k or more. So a topic with at
    // most `core` neighbors above `core` is in no group with a larger k.
    invariant are_high_enough(graph, cores)

    if graph[topic].count(other => cores[other] > core) > core { panic("peeled too soon") }
    cores[topic] = core
  }

  for topic, others in graph {
    if others.count(other => cores[other] >= cores[topic]) < cores[topic] {
      panic("peeled too late")
    }
  }

  cores
}

// Takes away each topic that has at most k links left, for k from 0 up. Returns each topic with its
// k, in the order that they went.
fn peel(graph: [List<Size>]) -> List<(Size, Size)> {
  var left = graph.map(others => others.size), peeled = List<(Size, Size)>()
  var remaining = List.filled_by(graph.size, topic => Size(topic)), done = 0, k = 0
  while not remaining.is_empty() {
    for topic in remaining {
      if left[topic] <= k { peeled.push((topic, k)) }
    }

    while done < peeled.size {
      for other in graph[peeled[done].0] {
        left[other] -= 1
        if left[other] == k { peeled.push((other, k)) }
      }

      done += 1
    }

    remaining.retain(topic => left[topic] > k)
    k += 1
  }

  peeled
}
