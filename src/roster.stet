// The roster as it's stored: who is in each topic, what each pair of topics shares, and the
// threshold.
//
// Its trees are made by the first write. Until then it reads as empty, so a database from before
// memberships needs no conversion.
import ./btree { Tree }
import ./graph { Topic }
import ./page { Damaged }
import ./pager { Pager, RosterRoots }

pub type Member = Int where it >= 0
pub type Threshold = Int where 1 <= it <= 1_000_000

pub data Membership { member: Member, topic: Topic }

// Why two topics may be linked. It's stored for just the pairs that share a member, so that a join
// never has to read a topic's members. For any other pair, a link can only be a hand link.
pub data Reasons { shared: Int, is_by_hand: Bool }

pub fn Reasons.are_enough(self, threshold: Threshold) -> Bool {
  @is_by_hand or @shared >= threshold
}

pub data Trees {
  by_topic: Tree<2, 0>,   // [topic, member]
  by_member: Tree<2, 0>,  // [member, topic]
  pairs: Tree<2, 2>,      // [lower topic, higher topic] to [shared, is_by_hand]
  settings: Tree<1, 1>,   // [threshold_key] to [threshold]
}

const threshold_key = 0
const first_threshold = 1

fn trees_at(roots: RosterRoots) -> Trees {
  Trees {
    by_topic: Tree<2, 0> { root: roots[0] },
    by_member: Tree<2, 0> { root: roots[1] },
    pairs: Tree<2, 2> { root: roots[2] },
    settings: Tree<1, 1> { root: roots[3] },
  }
}

pub fn trees_to_read(pager: Pager) -> Trees? { trees_at(try pager.roster_roots) }

fn trees_to_edit(edit pager: Pager) -> Trees { trees_at(pager.make_roster_roots()) }

// Returns the numbers of the trees' pages, and fails if a tree is out of shape.
pub fn checked_pages(edit pager: Pager) -> List<Int> {
  trees = trees_to_read(pager) else return []
  var pages = trees.by_topic.checked_pages(edit pager)
  pages.append(trees.by_member.checked_pages(edit pager))
  pages.append(trees.pairs.checked_pages(edit pager))
  pages.append(trees.settings.checked_pages(edit pager))
  pages
}

pub fn threshold(edit pager: Pager) -> Threshold {
  trees = trees_to_read(pager) else return first_threshold
  stored = trees.settings.get(edit pager, [threshold_key]) else return first_threshold
  Threshold.of(stored[0]) else fail Damaged { what: "the threshold is out of range" }
}

pub fn put_threshold(edit pager: Pager, threshold: Threshold) {
  trees_to_edit(edit pager).settings.put(edit pager, [threshold_key], [threshold])
}

pub fn put_membership(edit pager: Pager, membership: Membership) {
  trees = trees_to_edit(edit pager)
  trees.by_topic.put(edit pager, [membership.topic, membership.member], [])
  trees.by_member.put(edit pager, [membership.member, membership.topic], [])
}

pub fn delete_membership(edit pager: Pager, membership: Membership) {
  trees = trees_to_edit(edit pager)
  trees.by_topic.remove(edit pager, [membership.topic, membership.member])
  trees.by_member.remove(edit pager, [membership.member, membership.topic])
}

// The members are in increasing order.
pub fn members(edit pager: Pager, topic: Topic) -> List<Member> {
  trees = trees_to_read(pager) else return []
  var found = List<Member>()
  btree.each_under(edit pager, trees.by_topic, topic, member => found.push(member))
  found
}

// The topics are in increasing order.
pub fn topics(edit pager: Pager, member: Member) -> List<Topic> {
  trees = trees_to_read(pager) else return []
  var found = List<Topic>()
  btree.each_under(edit pager, trees.by_member, member, topic => found.push(topic))
  found
}

// Returns none if the topics share no member. They may be in either order, here and below.
pub fn pair(edit pager: Pager, a: Topic, b: Topic) -> Reasons? {
  trees = try trees_to_read(pager)
  reasons_of(try trees.pairs.get(edit pager, pair_key(a, b)))
}

pub fn put_pair(edit pager: Pager, a: Topic, b: Topic, reasons: Reasons) {
  trees = trees_to_edit(edit pager)
  trees.pairs.put(edit pager, pair_key(a, b), [reasons.shared, Int(reasons.is_by_hand)])
}

pub fn delete_pair(edit pager: Pager, a: Topic, b: Topic) {
  trees_to_edit(edit pager).pairs.remove(edit pager, pair_key(a, b))
}

// Visits each pair of topics that share a member, in increasing order, with the lower topic first.
pub fn each_pair(edit pager: Pager, visit: fn(Topic, Topic, Reasons)) {
  trees = trees_to_read(pager) else return
  trees.pairs.scan(edit pager, [0, 0], (key, value) => {
    visit(key[0], key[1], reasons_of(value))
    true
  })
}

// Returns the pairs without a hand link whose count of shared members is in `low..high`.
pub fn pairs_sharing(edit pager: Pager, low: Int, high: Int) -> List<(Topic, Topic)> {
  var found = List<(Topic, Topic)>()
  each_pair(edit pager, (a, b, reasons) => {
    if not reasons.is_by_hand and low <= reasons.shared < high { found.push((a, b)) }
  })

  found
}

fn pair_key(a: Topic, b: Topic) -> [Int; 2] { [min(a, b), max(a, b)] }

fn reasons_of(words: [Int; 2]) -> Reasons {
  Reasons { shared: words[0], is_by_hand: words[1] != 0 }
}
