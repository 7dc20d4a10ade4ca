// Merges one topic into another, and keeps the rule in link_rule.stet.
//
// A merge moves all its members first, and only notes what that does to the counts of shared
// members. Then it writes each pair's count once, and makes or breaks the pair's link to match.
import ./changes { Change }
import ./engine { Link }
import ./graph { Topic }
import ./link_rule {
  adjust_shared_count, follows_counts, is_in_step, keeps_hand_links, new_mirror, write_membership,
}
import ./mirror { Mirror }
import ./page { Damaged }
import ./pager { Pager }
import ./roster { Member, Membership, Threshold }
import ./rounds

pub data Merge { from: Topic, into: Topic } where from != into

pub data Merged {
  moved: Int = 0,
  already_there: Int = 0,
  changes: List<Change> = [],  // in the order that they were made
}

// Moves every member of one topic to the other, and then makes and breaks links to match.
pub fn merge(edit pager: Pager, topics: Merge) -> Merged {
  var mirror = new_mirror()
  edit_merge(edit pager, edit mirror, topics)
}

pub fn edit_merge(edit pager: Pager, edit mirror: Mirror, topics: Merge) -> Merged {
  spec was = old mirror
  proved require if mirror.agrees { is_in_step(mirror) }
  claim never uses Mirror.new
  claim if succeeds and mirror.agrees { is_in_step(mirror) }

  // Rule 5 in NOTES.md, and it changes no other reason for a link.
  claim if succeeds and mirror.agrees {
    every member: Member, topic: Topic {
      mirror.memberships.has(member, topic)
        == if topic == topics.from {
          false
        } else if topic == topics.into {
          was.memberships.has(member, topics.from) or was.memberships.has(member, topics.into)
        } else {
          was.memberships.has(member, topic)
        }
    }
  }

  claim if succeeds and mirror.agrees {
    keeps_hand_links(was, mirror) and mirror.threshold == was.threshold
  }

  Merge { from, into } = topics
  members = mirror.members(edit pager, from)
  spec agreed = mirror.agrees
  var merged = Merged {}, losses = Backlog { topic: from }, gains = Backlog { topic: into }
  for done, member in members {
    invariant if mirror.agrees { agreed and is_behind_by(mirror, losses, gains) }
    invariant if mirror.agrees {
      every who: Member, topic: Topic {
        mirror.memberships.has(who, topic)
          == if members[..done].has(who) and (topic == from or topic == into) {
            topic == into
          } else {
            was.memberships.has(who, topic)
          }
      }
    }

    if not losses.set_member(edit pager, edit mirror, member, false) {
      fail Damaged { what: "topic {from} lists member {member}, who isn't in it" }
    }

    if gains.set_member(edit pager, edit mirror, member, true) {
      merged.moved += 1
    } else {
      merged.already_there += 1
    }
  }

  merged.changes = settle_backlogs(edit pager, edit mirror, losses, gains)
  merged
}

// What has yet to be added to the stored counts that one topic has with the others.
data Backlog { topic: Topic, steps: Map<Topic, Int> = Map() }

spec fn Backlog.step(self, a: Topic, b: Topic) -> Int {
  if a == @topic { @steps.get(b) else 0 } else if b == @topic { @steps.get(a) else 0 } else { 0 }
}

// How far a pair's count would still be from the truth, with the backlog added to it. A backlog's
// methods keep this the same, so neither of a merge's two has to know of the other.
spec fn Backlog.gap(self, mirror: Mirror, a: Topic, b: Topic) -> Int {
  mirror.memberships.shared(a, b) - mirror.pairs.count(a, b) - @step(a, b)
}

// Adding both backlogs to the stored counts would make them all right.
spec fn is_behind_by(mirror: Mirror, losses: Backlog, gains: Backlog) -> Bool {
  every a: Topic, b: Topic {
    if a < b {
      mirror.pairs.count(a, b) + losses.step(a, b) + gains.step(a, b)
        == mirror.memberships.shared(a, b)
    }
  }
}

// Has a member join or leave the topic, and puts off the counts. Returns false if the membership
// was that way already.
fn Backlog.set_member(
  edit self,
  edit pager: Pager,
  edit mirror: Mirror,
  member: Member,
  is_in: Bool,
) -> Bool {
  spec was = old mirror
  claim if mirror.agrees { old mirror.agrees }
  claim if succeeds and mirror.agrees {
    mirror.memberships.are_set(was.memberships, member, @topic, is_in)
      and every a: Topic, b: Topic {
        if a < b { @gap(mirror, a, b) == (old self).gap(was, a, b) }
      }
  }

  membership = Membership { member, topic: @topic }
  topics = write_membership(edit pager, edit mirror, membership, is_in) else return false
  for done, other in topics {
    invariant every seen: Topic {
      gain = if seen == @topic { 0 } else { topics[..done].count_of(seen) }
      (@steps.get(seen) else 0)
        == ((old @steps).get(seen) else 0) + if is_in { gain } else { -gain }
    }

    if other != @topic {
      @steps.get_or_insert(other, 0) += if is_in { 1 } else { -1 }
    }
  }

  proof if mirror.agrees {
    prove every a: Topic, b: Topic {
      if a < b { @gap(mirror, a, b) == (old self).gap(was, a, b) }
    } by {
      if a < b {
        mirror.memberships.shared_after_set(was.memberships, member, @topic, a, b)

        // One case at a time keeps this quick.
        prove @gap(mirror, a, b) == (old self).gap(was, a, b) by {
          cases is_in
          cases a == @topic
          cases b == @topic
        }
      }
    }
  }

  true
}

// Brings the topic's count with one other up to date. Returns none if no link came or went.
fn Backlog.settle(
  edit self,
  edit pager: Pager,
  edit mirror: Mirror,
  other: Topic,
  threshold: Threshold,
) -> Change? {
  proved require if mirror.agrees { follows_counts(mirror) and threshold == mirror.threshold }
  claim if mirror.agrees { old mirror.agrees }
  claim every seen: Topic {
    @steps.has(seen) == ((old @steps).has(seen) and seen != other)
  }

  claim if succeeds and mirror.agrees {
    follows_counts(mirror) and keeps_hand_links(old mirror, mirror) and every a: Topic, b: Topic {
      if a < b { @gap(mirror, a, b) == (old self).gap(old mirror, a, b) }
    }
  }

  step = try @steps.swap_remove(other)
  link = Link { a: min(other, @topic), b: max(other, @topic) }
  adjust_shared_count(edit pager, edit mirror, link, step, threshold)
}

// These two are rules of thumb, which change the order of a merge's links and never its result.
// A thousand links usually take milliseconds, so a merge that small has nothing to gain by a risk.
const small_merge_links = 1000

// An ordinary link searches about one topic, so this leaves an ordinary merge room to spare, while
// the search of one large core uses it up.
const searches_per_link = 4

// A large merge is usually quickest if each old link goes just before its new one comes, since the
// graph then keeps its shape. But a core that needs one or the other would fall and rise for each.
// So that's only done once enough links have changed to pay for the searches so far. Any other old
// link waits until all the new ones are there, and from then on numbers only fall.
fn may_unlink_early(links_changed: Int, searched: Int) -> Bool {
  links_changed >= small_merge_links + searched / searches_per_link
}

// Writes all the counts that a merge has put off, and returns the links that came or went.
fn settle_backlogs(
  edit pager: Pager,
  edit mirror: Mirror,
  take losses: Backlog,
  take gains: Backlog,
) -> List<Change> {
  spec was = old mirror
  proved require if mirror.agrees {
    follows_counts(mirror) and is_behind_by(mirror, losses, gains)
  }

  claim if mirror.agrees { old mirror.agrees }
  claim if succeeds and mirror.agrees { is_in_step(mirror) and keeps_hand_links(was, mirror) }

  threshold = mirror.read_threshold(edit pager)
  spec agreed = mirror.agrees
  var changes = List<Change>(), searched = 0
  gaining = rounds.order_neighbors(gains.topic, gains.steps.keys())
  for done, other in gaining {
    invariant every left, _ in gains.steps { gaining[done..].has(left) }
    invariant if mirror.agrees { agreed and follows_counts(mirror) }
    invariant if mirror.agrees { keeps_hand_links(was, mirror) }
    invariant if mirror.agrees { is_behind_by(mirror, losses, gains) }

    // A count that's too low for a link can always go now, which frees its room for the new one.
    is_too_low = losses.steps.get(other) is some(step) and -step < threshold
    if (is_too_low or may_unlink_early(changes.size, searched))
        and losses.settle(edit pager, edit mirror, other, threshold) is some(change) {
      searched += change.revision.expanded.size
      changes.push(change)
    }

    if gains.settle(edit pager, edit mirror, other, threshold) is some(change) {
      searched += change.revision.expanded.size
      changes.push(change)
    }
  }

  losing = losses.steps.keys().sorted()
  for done, other in losing {
    invariant every left, _ in losses.steps { losing[done..].has(left) }
    invariant if mirror.agrees { agreed and follows_counts(mirror) }
    invariant if mirror.agrees { keeps_hand_links(was, mirror) }
    invariant if mirror.agrees { is_behind_by(mirror, losses, gains) }

    if losses.settle(edit pager, edit mirror, other, threshold) is some(change) {
      changes.push(change)
    }
  }

  // Nothing is left in either backlog, so the counts are right.
  prove every other: Topic { not gains.steps.has(other) and not losses.steps.has(other) }
  prove if mirror.agrees {
    every a: Topic, b: Topic {
      if a < b { mirror.pairs.count(a, b) == mirror.memberships.shared(a, b) }
    }
  }

  changes
}
