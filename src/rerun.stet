// Keeps rule 11 in NOTES.md for a batch with merges.
//
// Any batch may be the start of a longer one that was cut just after a newline, and its lines then
// run again when the whole batch is sent. That's harmless for the other edits, which each set one
// thing. But a merge moves whoever is there, so `merge 1 2` and then `join 7 1` would move member 7
// the second time. So a batch is only taken if a second run would leave what the first did. Then
// the rest of a longer batch starts from the same memberships, whether or not there was a cut.
import ./edits { BadLine, Line }
import ./graph { Topic }
import ./pager { Pager }
import ./roster { Member, Membership }

// The members of each topic that a merge names, each with the last line that put them there. No
// other topic can end differently.
type Rosters = Map<Topic, Map<Member, Int>>

const before_any_line = 0

// Fails if running the batch twice would leave other memberships than running it once.
pub fn check(edit pager: Pager, batch: [Line]) {
  var once = read_rosters(edit pager, batch)
  if once.is_empty() { return }
  rehearse(batch, edit once)
  var twice = copy once
  rehearse(batch, edit twice)

  // A join would have put a member there both times, so these lines are all merges.
  if (lines_only_in(once, twice) + lines_only_in(twice, once)).min() is some(number) {
    fail BadLine { number, problem: :not_repeatable }
  }
}

fn read_rosters(edit pager: Pager, batch: [Line]) -> Rosters {
  var rosters = Rosters()
  for line in batch {
    :merge(pair) = line.step else continue
    for topic in [pair.from, pair.into] {
      if rosters.has(topic) { continue }
      rosters[topic] = Map.of(roster.members(edit pager, topic), id => (id, before_any_line))
    }
  }

  rosters
}

fn rehearse(batch: [Line], edit rosters: Rosters) {
  for Line { number, step } in batch {
    match step {
      :add(_) | :remove(_) => {}
      :join(Membership { member, topic }) => if edit rosters.get(topic) is some(members) {
        members[member] = number
      }
      :leave(Membership { member, topic }) => if edit rosters.get(topic) is some(members) {
        members.swap_remove(member)
      }
      :merge(pair) => for member, _ in replace(edit rosters[pair.from], Map()) {
        rosters[pair.into][member] = number
      }
    }
  }
}

// Returns the line behind each membership that only the first rosters have.
fn lines_only_in(first: Rosters, second: Rosters) -> List<Int> {
  var numbers = List<Int>()
  for topic, members in first {
    for member, number in members {
      if not second[topic].has(member) { numbers.push(number) }
    }
  }

  numbers
}
