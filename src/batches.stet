// Makes a batch's edits, and counts what they did.
import ./changes { Change, whole_moves }
import ./edits { Edit, Line }
import ./linking
import ./merging { Merged }
import ./pager { Pager }
import ./rerun

pub data Totals {
  added: Int = 0,
  removed: Int = 0,
  unchanged: Int = 0,
  promotions: Int = 0,
  demotions: Int = 0,
  searched: Int = 0,
  joined: Int = 0,
  left: Int = 0,
  unchanged_members: Int = 0,
}

// Makes the edits one after another, each link with its own search.
pub fn apply(edit pager: Pager, batch: [Line]) -> Totals {
  rerun.check(edit pager, batch)
  var totals = Totals {}
  for line in batch { apply_one(edit pager, line.step, edit totals) }
  totals
}

fn apply_one(edit pager: Pager, step: Edit, edit totals: Totals) {
  is_added = step is :add(_) | :join(_)
  match step {
    :add(link) | :remove(link) => match linking.set_hand_link(edit pager, link, is_added) {
      :changed(change) => totals.count_change(change)
      :unchanged | :kept_by_members => totals.unchanged += 1
    }
    :join(membership) | :leave(membership) => {
      changes = linking.set_membership(edit pager, membership, is_added) else {
        totals.unchanged_members += 1
        return
      }

      if is_added { totals.joined += 1 } else { totals.left += 1 }
      for change in changes { totals.count_change(change) }
    }
    :merge(pair) => totals.count_merge(merging.merge(edit pager, pair))
  }
}

// Counts a link, and each number that it moved.
fn Totals.count_change(edit self, change: Change) {
  @count_link(change)
  @count_rise(change.step() * change.revision.changed.size)
}

// Counts what the `merge` command would list, so not a number that moves and comes back.
fn Totals.count_merge(edit self, merged: Merged) {
  @left += merged.moved + merged.already_there
  @joined += merged.moved
  @unchanged_members += merged.already_there
  for change in merged.changes { @count_link(change) }
  for move in whole_moves(merged.changes) { @count_rise(move.last - move.first) }
}

fn Totals.count_link(edit self, change: Change) {
  @searched += change.revision.expanded.size
  if change.is_added { @added += 1 } else { @removed += 1 }
}

// A fall is a rise below zero.
fn Totals.count_rise(edit self, rise: Int) {
  if rise > 0 { @promotions += rise } else { @demotions -= rise }
}
