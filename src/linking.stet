// Keeps two topics linked exactly when they have a hand link, or share at least the threshold's
// number of members. Each link that comes or goes is one edit of the engine, with its own search.
import ./engine { Link }
import ./graph { Revision, Topic }
import ./pager { Pager }
import ./roster { Membership, Reasons, Threshold }

// What became of a link when its hand link was set or taken away.
pub type Outcome = changed(Revision) | unchanged | kept_by_members

// A link that came or went, with its lower topic first.
pub data Change { link: Link, revision: Revision }

// How many links a new threshold made and broke.
pub data Relinked { linked: Int, unlinked: Int }

pub fn set_hand_link(edit pager: Pager, link: Link, is_by_hand: Bool) -> Outcome {
  if roster.pair(edit pager, link.a, link.b) is some(reasons) {
    if reasons.is_by_hand != is_by_hand {
      roster.put_pair(edit pager, link.a, link.b, Reasons { ..reasons, is_by_hand })
    }

    if reasons.shared >= roster.threshold(edit pager) { return :kept_by_members }
  }

  :changed(set_link(edit pager, link, is_by_hand) else return :unchanged)
}

// Joins or leaves a topic. Returns the links that came or went, in increasing order, or none if the
// membership was that way already.
pub fn set_membership(edit pager: Pager, membership: Membership, is_in: Bool) -> List<Change>? {
  topics = roster.topics(edit pager, membership.member)
  if topics.has(membership.topic) == is_in { return none }
  if is_in {
    roster.put_membership(edit pager, membership)
  } else {
    roster.delete_membership(edit pager, membership)
  }

  threshold = roster.threshold(edit pager)
  var changes = List<Change>()
  for other in topics {
    if other == membership.topic { continue }
    link = Link { a: min(other, membership.topic), b: max(other, membership.topic) }
    if recount(edit pager, link, if is_in { 1 } else { -1 }, threshold) is some(revision) {
      changes.push(Change { link, revision })
    }
  }

  changes
}

// Adds `step` to the members that two topics share. Returns none if no link came or went.
fn recount(edit pager: Pager, link: Link, step: Int, threshold: Threshold) -> Revision? {
  was = reasons(edit pager, link)
  now = Reasons { ..was, shared: was.shared + step }
  if now.shared == 0 {
    roster.delete_pair(edit pager, link.a, link.b)
  } else {
    roster.put_pair(edit pager, link.a, link.b, now)
  }

  if now.are_enough(threshold) == was.are_enough(threshold) { return none }
  set_link(edit pager, link, now.are_enough(threshold))
}

pub fn set_threshold(edit pager: Pager, threshold: Threshold) -> Relinked {
  was = roster.threshold(edit pager)
  if threshold == was { return Relinked { linked: 0, unlinked: 0 } }
  roster.put_threshold(edit pager, threshold)

  is_lower = threshold < was
  var count = 0
  for (a, b) in roster.pairs_sharing(edit pager, min(was, threshold), max(was, threshold)) {
    if set_link(edit pager, Link { a, b }, is_lower) is not none { count += 1 }
  }

  if is_lower {
    Relinked { linked: count, unlinked: 0 }
  } else {
    Relinked { linked: 0, unlinked: count }
  }
}

pub fn reasons(edit pager: Pager, link: Link) -> Reasons {
  roster.pair(edit pager, link.a, link.b)
    else Reasons { shared: 0, is_by_hand: graph.has_link(edit pager, link.a, link.b) }
}

fn set_link(edit pager: Pager, link: Link, is_linked: Bool) -> Revision? {
  if is_linked { engine.add(edit pager, link) } else { engine.remove(edit pager, link) }
}
