// The search after a link is removed, which finds the topics whose number falls by one.
//
// A topic falls once it has less support than its number, and that takes support from its neighbors
// in the same level. So the search expands through just the topics that fall.
import ./graph { Revision, Standing, Topic }
import ./mirror { Mirror }
import ./order
import ./pager { Pager }

// `ends` are the removed link's. Their stored standings no longer count it.
pub fn revise(edit pager: Pager, level: Size, ends: [Topic]) -> Revision {
  // It reads a topic's neighbors only if it found this number stored there.
  claim before graph.neighbors(_, expanded) {
    any graph.standing(_, topic) returned found { topic == expanded and found.core == level }
  }

  claim before order.move(_, _, _, core, _) { core == level - 1 }

  var falling = ends.filter(topic => is_short(graph.standing(edit pager, topic), level))
  var done = 0
  while done < falling.size {
    falling.append(demote(edit pager, falling[done], level))
    done += 1
  }

  Revision { level, expanded: falling, changed: falling }
}

// Support goes down one at a time, so this is true of a topic only when it first has too little.
fn is_short(standing: Standing, level: Size) -> Bool {
  standing.core == level and standing.support == level - 1
}

// Moves a topic to the end of the level below. Returns the neighbors that this leaves short.
fn demote(edit pager: Pager, topic: Topic, level: Size) -> List<Topic> {
  old_standing = graph.standing(edit pager, topic)
  if old_standing.core != level { panic("the search stays in its level") }

  var support = 0, short = List<Topic>()
  for neighbor in graph.neighbors(edit pager, topic) {
    var standing = graph.standing(edit pager, neighbor)
    if standing.core >= level - 1 { support += 1 }
    if standing.core != level { continue }

    standing.support -= 1
    if standing.label < old_standing.label { standing.later -= 1 }
    graph.put_standing(edit pager, neighbor, standing)
    if is_short(standing, level) { short.push(neighbor) }
  }

  // The neighbors that still supported it are exactly those that will come after it.
  new_standing = Standing { ..old_standing, later: old_standing.support, support }
  graph.put_standing(edit pager, topic, new_standing)
  var mirror = Mirror.new()
  order.move(edit pager, edit mirror, [topic], level - 1, :last)
  short
}
