// What an edit did to the links, and so to the numbers.
import ./engine { Link }
import ./graph { Revision, Topic }

// A link that came or went, and its search. A hand link has its topics in the order that they were
// given, and any other link has the lower one first.
pub data Change { link: Link, is_added: Bool, revision: Revision }

// How far it moved each number that it changed.
pub fn Change.step(self) -> Int {
  if @is_added { 1 } else { -1 }
}

// A topic's number before some changes, and after all of them.
pub data Move { topic: Topic, first: Int, last: Int }

fn Change.move_of(self, topic: Topic) -> Move {
  Move { topic, first: @revision.level, last: @revision.level + @step() }
}

// Returns one move for each topic that any of the changes moved, even if it came back.
pub fn whole_moves(changes: [Change]) -> List<Move> {
  // One link moves no topic twice, and may move a great many, so it does without the map.
  if changes is [only] {
    return only.revision.changed.map(topic => only.move_of(topic))
  }

  var moves = Map<Topic, Move>()
  for change in changes {
    for topic in change.revision.changed {
      move = change.move_of(topic)
      moves.get_or_insert(topic, move).last = move.last
    }
  }

  moves.values()
}
