// The search after a link is added, which finds the topics whose number rises by one.
//
// It's the order-based method of Zhang and others ("A fast order-based approach for core
// maintenance"). It peels the topics of one level again, in their order, but skips all those that
// the new link can't have affected. A topic with too many later neighbors to be peeled in its turn
// becomes a candidate. It's peeled after all if enough of them go, and otherwise it's promoted.
import ./graph { Revision, Standing, Topic }
import ./mirror { Mirror }
import ./order
import ./pager { Pager }

type Status = waiting | candidate | peeled

// A topic of the level that the search has reached.
type Visit {
  standing: Standing,  // as it's stored
  left: Int,           // its neighbors that haven't been peeled, counted until it is
  status: Status = :waiting,
  behind: List<Topic> = [],  // earlier neighbors that became candidates
  ahead: List<Topic> = [],   // a candidate's later neighbors in the level
  above: List<Topic> = [],   // a candidate's neighbors in the next level
}

type Search {
  level: Size,
  visits: Map<Topic, Visit> = Map(),
  queue: Heap<(Int, Topic)> = Heap(),  // the waiting topics, by label
  expanded: List<Topic> = [],
  delayed: List<(Topic, List<Topic>)> = [],  // a topic, and the candidates peeled right after it
}

// The topic's standing was read from the pages, and had this number.
spec fn was_found_at(topic: Topic, level: Int) -> Bool {
  any graph.standing(_, asked) returned found { asked == topic and found.core == level }
}

// `root` is the new link's earlier end. Its stored standing already counts the link.
pub fn revise(edit pager: Pager, root: Topic, standing: Standing) -> Revision {
  claim if succeeds { result.level == standing.core }

  // It reads the neighbors of the root, and of topics that it found to have the root's number.
  claim before graph.neighbors(_, topic) { topic == root or was_found_at(topic, standing.core) }

  // A number stays as it is, or goes up to the next.
  claim before order.move(_, _, _, core, _) { core == standing.core or core == standing.core + 1 }

  var search = Search { level: standing.core }
  if standing.later > standing.core { search.reach(root, standing) }
  while search.queue.pop((a, b) => a < b) is some((_, topic)) {
    invariant every seen, _ in search.visits { seen == root or was_found_at(seen, standing.core) }

    if search.visits[topic].left > search.level {
      search.expand(edit pager, topic)
    } else {
      search.peel(topic)
    }
  }

  promoted = search.expanded.filter(topic => search.is_candidate(topic))
  search.save(edit pager, promoted)
  Revision { level: search.level, expanded: search.expanded, changed: promoted }
}

fn Search.is_candidate(self, topic: Topic) -> Bool { @visits[topic].status is :candidate }

fn Search.reach(edit self, topic: Topic, standing: Standing) {
  if @visits.has(topic) { return }
  @visits[topic] = Visit { standing, left: standing.later }
  @queue.push((standing.label, topic), (a, b) => a < b)
}

// Makes a topic a candidate. Its later neighbors will now find it still there in their turns.
fn Search.expand(edit self, edit pager: Pager, topic: Topic) {
  claim @level == old @level
  claim every seen, _ in @visits { (old @visits).has(seen) or was_found_at(seen, @level) }

  @expanded.push(topic)
  rank = graph.rank(topic, @visits[topic].standing)
  var ahead = List<Topic>(), above = List<Topic>()
  for neighbor in graph.neighbors(edit pager, topic) {
    invariant every seen, _ in @visits { (old @visits).has(seen) or was_found_at(seen, @level) }

    standing = graph.standing(edit pager, neighbor)
    if standing.core == @level + 1 {
      above.push(neighbor)
    } else if standing.core == @level and graph.rank(neighbor, standing) > rank {
      ahead.push(neighbor)
      @reach(neighbor, standing)
      edit other = @visits[neighbor]
      other.left += 1
      other.behind.push(topic)
    }
  }

  edit visit = @visits[topic]
  (visit.status, visit.ahead, visit.above) = (:candidate, ahead, above)
}

// Peels a topic in its turn, and then each candidate that this leaves with too few neighbors.
fn Search.peel(edit self, first: Topic) {
  claim every seen, _ in @visits { (old @visits).has(seen) }

  var peeling: List<Topic> = [first], done = 0
  while done < peeling.size {
    topic = peeling[done]
    done += 1
    @visits[topic].status = :peeled
    for neighbor in @visits[topic].behind + @visits[topic].ahead {
      edit other = @visits[neighbor]
      if other.status is :peeled { continue }
      other.left -= 1
      if other.status is :candidate and other.left == @level { peeling.push(neighbor) }
    }
  }

  if peeling.size > 1 { @delayed.push((first, peeling.split_off(1))) }
}

fn Search.save(self, edit pager: Pager, promoted: [Topic]) {
  // The counts go first, because a move can change the labels that the visits remember.
  for topic, visit in @visits {
    var standing = visit.standing
    standing.later = visit.left
    if visit.status is :candidate {
      standing.support = visit.left
      standing.later -= visit.behind.count(neighbor => @is_candidate(neighbor))
    }

    if standing != visit.standing { graph.put_standing(edit pager, topic, standing) }
  }

  for topic in promoted {
    for neighbor in @visits[topic].above {
      standing = graph.standing(edit pager, neighbor)
      graph.put_standing(edit pager, neighbor, Standing {
        ..standing,
        support: standing.support + 1,
      })
    }
  }

  var mirror = Mirror.new()
  for (topic, followers) in @delayed {
    invariant not mirror.agrees

    order.move(edit pager, edit mirror, followers, @level, :after(topic))
  }

  order.move(edit pager, edit mirror, promoted, @level + 1, :first)
}
