// Edits of the graph, which keep every core number right.
import ./demotion
import ./graph { Revision, Standing, Topic }
import ./pager { Pager }
import ./promotion

pub data Link { a: Topic, b: Topic } where a != b

// Returns none if the link is there already.
pub fn add(edit pager: Pager, link: Link) -> Revision? {
  if graph.has_link(edit pager, link.a, link.b) { return none }
  graph.put_link(edit pager, link.a, link.b)
  earlier = recount(edit pager, link, 1)
  promotion.revise(edit pager, earlier.topic, earlier.standing)
}

// Returns none if there's no such link.
pub fn remove(edit pager: Pager, link: Link) -> Revision? {
  if not graph.has_link(edit pager, link.a, link.b) { return none }
  graph.delete_link(edit pager, link.a, link.b)
  earlier = recount(edit pager, link, -1)
  demotion.revise(edit pager, earlier.standing.core, [link.a, link.b])
}

data End { topic: Topic, standing: Standing }

// Adds `change` to the counts that the link is part of. Returns the end that comes first in the
// order.
fn recount(edit pager: Pager, link: Link, change: Int) -> End {
  var earlier = End { topic: link.a, standing: graph.standing(edit pager, link.a) }
  var later = End { topic: link.b, standing: graph.standing(edit pager, link.b) }
  if graph.rank(later.topic, later.standing) < graph.rank(earlier.topic, earlier.standing) {
    swap(edit earlier, edit later)
  }

  earlier.standing.later += change
  earlier.standing.support += change
  graph.put_standing(edit pager, earlier.topic, earlier.standing)
  if later.standing.core == earlier.standing.core {
    later.standing.support += change
    graph.put_standing(edit pager, later.topic, later.standing)
  }

  earlier
}
