// The edits of a hand link, a membership and the threshold. Each keeps the rule in link_rule.stet.
import ./changes { Change }
import ./engine { Link, is_sound }
import ./graph { Topic }
import ./link_rule {
  adjust_shared_count, connects, follows_counts, has_hand_link, is_in_step, keeps_hand_links,
  new_mirror, set_link, write_membership,
}
import ./mirror { Mirror }
import ./pager { Pager }
import ./roster { Membership, Reasons, Threshold }
import ./rounds

// What became of a link when its hand link was set or taken away.
pub type Outcome = changed(Change) | unchanged | kept_by_members

// How many links a new threshold made and broke.
pub data ThresholdChanges { linked: Int, unlinked: Int }

pub fn set_hand_link(edit pager: Pager, link: Link, is_by_hand: Bool) -> Outcome {
  var mirror = new_mirror()
  edit_hand_link(edit pager, edit mirror, link, is_by_hand)
}

pub fn edit_hand_link(
  edit pager: Pager,
  edit mirror: Mirror,
  link: Link,
  is_by_hand: Bool,
) -> Outcome {
  proved require if mirror.agrees { is_in_step(mirror) }
  claim never uses Mirror.new
  claim if succeeds and mirror.agrees { is_in_step(mirror) }

  // It sets this hand link, and changes no other reason for a link.
  claim identical(mirror.memberships, old mirror.memberships)
    and mirror.threshold == old mirror.threshold
  claim if succeeds and mirror.agrees {
    every a: Topic, b: Topic {
      if a < b {
        has_hand_link(mirror, a, b)
          == if connects(link, a, b) { is_by_hand } else { has_hand_link(old mirror, a, b) }
      }
    }
  }

  if mirror.pair(edit pager, link.a, link.b) is some(reasons) {
    if reasons.is_by_hand != is_by_hand {
      mirror.put_pair(edit pager, link.a, link.b, Reasons { ..reasons, is_by_hand })
    }

    if reasons.shared >= mirror.read_threshold(edit pager) { return :kept_by_members }
  }

  :changed(set_link(edit pager, edit mirror, link, is_by_hand) else return :unchanged)
}

// Joins or leaves a topic. Returns the links that came or went, in increasing order, or none if the
// membership was that way already.
pub fn set_membership(edit pager: Pager, membership: Membership, is_in: Bool) -> List<Change>? {
  var mirror = new_mirror()
  edit_membership(edit pager, edit mirror, membership, is_in)
}

pub fn edit_membership(
  edit pager: Pager,
  edit mirror: Mirror,
  membership: Membership,
  is_in: Bool,
) -> List<Change>? {
  spec was = old mirror
  proved require if mirror.agrees { is_in_step(mirror) }
  claim never uses Mirror.new
  claim if mirror.agrees { old mirror.agrees }
  claim if succeeds and mirror.agrees { is_in_step(mirror) }

  // It sets this membership, and changes no other reason for a link.
  claim if succeeds and mirror.agrees {
    mirror.memberships.are_set(was.memberships, membership.member, membership.topic, is_in)
      and (result is none) == (was.memberships.has(membership.member, membership.topic) == is_in)
      and keeps_hand_links(was, mirror)
      and mirror.threshold == was.threshold
  }

  Membership { member, topic } = membership
  topics = try write_membership(edit pager, edit mirror, membership, is_in)
  threshold = mirror.read_threshold(edit pager)
  step = if is_in { 1 } else { -1 }
  spec agreed = mirror.agrees
  var changes = List<Change>()
  for done, other in topics {
    invariant if mirror.agrees {
      agreed and follows_counts(mirror) and keeps_hand_links(was, mirror)
    }

    invariant if mirror.agrees {
      every a: Topic, b: Topic {
        if a < b {
          gain = if a == topic {
            topics[..done].count_of(b)
          } else if b == topic {
            topics[..done].count_of(a)
          } else {
            0
          }

          mirror.pairs.count(a, b) == was.pairs.count(a, b) + if is_in { gain } else { -gain }
        }
      }
    }

    if other == topic { continue }
    link = Link { a: min(other, topic), b: max(other, topic) }
    if adjust_shared_count(edit pager, edit mirror, link, step, threshold) is some(change) {
      changes.push(change)
    }
  }

  proof if mirror.agrees {
    prove every a: Topic, b: Topic {
      if a < b { mirror.pairs.count(a, b) == mirror.memberships.shared(a, b) }
    } by {
      if a < b {
        mirror.memberships.shared_after_set(was.memberships, member, topic, a, b)

        // One case at a time keeps this quick.
        prove mirror.pairs.count(a, b) == mirror.memberships.shared(a, b) by {
          cases a == topic
          cases b == topic
        }
      }
    }
  }

  changes
}

pub fn set_threshold(edit pager: Pager, threshold: Threshold) -> ThresholdChanges {
  var mirror = new_mirror()
  edit_threshold(edit pager, edit mirror, threshold)
}

pub fn edit_threshold(
  edit pager: Pager,
  edit mirror: Mirror,
  threshold: Threshold,
) -> ThresholdChanges {
  proved require if mirror.agrees { is_in_step(mirror) }
  claim never uses Mirror.new
  claim if succeeds and mirror.agrees { is_in_step(mirror) }

  // It sets the threshold, and changes no other reason for a link.
  claim identical(mirror.memberships, old mirror.memberships)
  claim if succeeds and mirror.agrees {
    mirror.threshold == threshold and keeps_hand_links(old mirror, mirror)
  }

  was = mirror.read_threshold(edit pager)
  if threshold == was { return ThresholdChanges { linked: 0, unlinked: 0 } }
  mirror.put_threshold(edit pager, threshold)

  is_lower = threshold < was
  var pairs = mirror.pairs_sharing(edit pager, min(was, threshold), max(was, threshold))
  if is_lower { rounds.order_links(edit pairs) }
  spec agreed = mirror.agrees
  var count = 0
  for done, (a, b) in pairs {
    invariant if mirror.agrees {
      agreed and is_sound(mirror) and every low: Topic, high: Topic {
        if low < high {
          mirror.links.has(low, high)
            == if pairs[..done].has((low, high)) {
              is_lower
            } else {
              (old mirror.links).has(low, high)
            }
        }
      }
    }

    if set_link(edit pager, edit mirror, Link { a, b }, is_lower) is not none { count += 1 }
  }

  if is_lower {
    ThresholdChanges { linked: count, unlinked: 0 }
  } else {
    ThresholdChanges { linked: 0, unlinked: count }
  }
}
