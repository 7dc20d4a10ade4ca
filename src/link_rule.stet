// The rule for links: two topics are linked exactly when they have a hand link, or share at least
// the threshold's number of members. Below it are the steps that the edits in linking.stet and
// merging.stet share. Each link that comes or goes is one edit of the engine, with its own search.
import ./changes { Change }
import ./engine { Link, is_sound }
import ./graph { Topic }
import ./mirror { Mirror }
import ./pager { Pager }
import ./roster { Membership, Reasons, Threshold }

// Rules 1 and 3 in NOTES.md. A sound graph with no members is in step, and each edit keeps it so.
pub spec fn is_in_step(mirror: Mirror) -> Bool {
  is_sound(mirror) and every a: Topic, b: Topic {
    if a < b {
      mirror.links.has(a, b)
          == (has_hand_link(mirror, a, b) or mirror.memberships.shared(a, b) >= mirror.threshold)
        and mirror.pairs.count(a, b) == mirror.memberships.shared(a, b)
    }
  }
}

// A pair's row says whether it has a hand link. For a pair with no row, any link is one.
pub spec fn has_hand_link(mirror: Mirror, a: Topic, b: Topic) -> Bool {
  mirror.pairs.get(a, b)?.is_by_hand else mirror.links.has(a, b)
}

pub spec fn keeps_hand_links(was: Mirror, now: Mirror) -> Bool {
  every a: Topic, b: Topic {
    if a < b { has_hand_link(now, a, b) == has_hand_link(was, a, b) }
  }
}

// The links match the stored counts, which an edit may not have finished updating.
pub spec fn follows_counts(mirror: Mirror) -> Bool {
  is_sound(mirror) and every a: Topic, b: Topic {
    if a < b {
      mirror.links.has(a, b)
        == (has_hand_link(mirror, a, b) or mirror.pairs.count(a, b) >= mirror.threshold)
    }
  }
}

// Whether these are the link's two ends, in either order.
pub spec fn connects(link: Link, a: Topic, b: Topic) -> Bool {
  (link.a, link.b) == (a, b) or (link.a, link.b) == (b, a)
}

// A database from before memberships is in step, and all its links are hand links.
pub proof fn no_members_is_in_step(mirror: Mirror) {
  require is_sound(mirror), mirror.memberships.rows.is_empty(), mirror.pairs.rows.is_empty()
  claim is_in_step(mirror)
  claim every a: Topic, b: Topic { has_hand_link(mirror, a, b) == mirror.links.has(a, b) }
}

pub fn new_mirror() -> Mirror {
  claim is_in_step(result)

  mirror = Mirror.new()

  // It has no rows, so it's an empty graph with no members.
  proof engine.empty_is_sound(mirror)
  proof no_members_is_in_step(mirror)
  mirror
}

// Sets a membership, but not the counts. Returns the topics that the member was in, or none if it
// was that way already.
pub fn write_membership(
  edit pager: Pager,
  edit mirror: Mirror,
  membership: Membership,
  is_in: Bool,
) -> List<Topic>? {
  topics = mirror.topics(edit pager, membership.member)
  if topics.has(membership.topic) == is_in { return none }
  if is_in {
    mirror.put_membership(edit pager, membership)
  } else {
    mirror.delete_membership(edit pager, membership)
  }

  topics
}

// Adds `step` to the members that two topics share. Returns none if no link came or went.
pub fn adjust_shared_count(
  edit pager: Pager,
  edit mirror: Mirror,
  link: Link,
  step: Int,
  threshold: Threshold,
) -> Change? {
  proved require if mirror.agrees { follows_counts(mirror) and threshold == mirror.threshold }
  claim if mirror.agrees { old mirror.agrees }
  claim if succeeds and mirror.agrees {
    follows_counts(mirror) and keeps_hand_links(old mirror, mirror) and every a: Topic, b: Topic {
      mirror.pairs.count(a, b)
        == (old mirror.pairs).count(a, b) + if connects(link, a, b) { step } else { 0 }
    }
  }

  was = read_reasons(edit pager, edit mirror, link)
  now = Reasons { ..was, shared: was.shared + step }
  if now.shared == 0 {
    mirror.delete_pair(edit pager, link.a, link.b)
  } else {
    mirror.put_pair(edit pager, link.a, link.b, now)
  }

  if now.are_enough(threshold) == was.are_enough(threshold) { return none }
  set_link(edit pager, edit mirror, link, now.are_enough(threshold))
}

// Returns none if the link was that way already.
pub fn set_link(edit pager: Pager, edit mirror: Mirror, link: Link, is_linked: Bool) -> Change? {
  proved require if mirror.agrees { is_sound(mirror) }
  claim if mirror.agrees { old mirror.agrees }
  claim if succeeds and mirror.agrees {
    is_sound(mirror) and mirror.links.are_set(old mirror.links, link.a, link.b, is_linked)
  }

  revision = if is_linked {
    engine.add_link(edit pager, edit mirror, link)
  } else {
    engine.remove_link(edit pager, edit mirror, link)
  }

  Change { link, is_added: is_linked, revision: try revision }
}

pub fn reasons(edit pager: Pager, link: Link) -> Reasons {
  var mirror = Mirror.new()
  read_reasons(edit pager, edit mirror, link)
}

fn read_reasons(edit pager: Pager, edit mirror: Mirror, link: Link) -> Reasons {
  claim if mirror.agrees { old mirror.agrees }
  claim if succeeds and mirror.agrees {
    result.shared == mirror.pairs.count(link.a, link.b)
      and result.is_by_hand == has_hand_link(mirror, link.a, link.b)
  }

  mirror.pair(edit pager, link.a, link.b)
    else Reasons { shared: 0, is_by_hand: mirror.has_link(edit pager, link.a, link.b) }
}
