// What the roster's trees hold, as values for claims to talk about, and how a join or a leave
// changes the members that two topics share. None of this is compiled.
import ./graph { Topic }
import ./roster { Member, Reasons }
import ./snapshot { count_apart }

pub type Row = (Member, Topic)

pub spec data Memberships { rows: SpecSet<Row> }

pub spec fn Memberships.has(self, member: Member, topic: Topic) -> Bool {
  @rows.has((member, topic))
}

// Counts the members who are in both topics.
pub spec fn Memberships.shared(self, a: Topic, b: Topic) -> Int {
  opaque

  claim result >= 0

  @rows.keys().count(row => row.1 == a and @has(row.0, b))
}

// These are the memberships that there were, with or without this one.
pub spec fn Memberships.are_set(
  self,
  was: Memberships,
  member: Member,
  topic: Topic,
  is_in: Bool,
) -> Bool {
  every who: Member, place: Topic {
    @has(who, place) == if (who, place) == (member, topic) { is_in } else { was.has(who, place) }
  }
}

// `found` has each of the member's topics once, in any order.
pub spec fn Memberships.are_listed(self, member: Member, found: [Topic]) -> Bool {
  every topic: Topic { found.count_of(topic) == Int(@has(member, topic)) }
}

// `found` has each of the topic's members once, in any order.
pub spec fn Memberships.are_members(self, topic: Topic, found: [Member]) -> Bool {
  every member: Member { found.count_of(member) == Int(@has(member, topic)) }
}

// Has a row for some pairs of topics, with the lower one first.
pub spec data Pairs { rows: SpecMap<(Topic, Topic), Reasons> }

pub spec fn Pairs.get(self, a: Topic, b: Topic) -> Reasons? { @rows.get((min(a, b), max(a, b))) }

// How many members the topics are recorded as sharing.
pub spec fn Pairs.count(self, a: Topic, b: Topic) -> Int { @get(a, b)?.shared else 0 }

// `found` has the pairs without a hand link whose count is in `low..high`, lower topic first.
pub spec fn Pairs.are_listed(self, low: Int, high: Int, found: [(Topic, Topic)]) -> Bool {
  every a: Topic, b: Topic {
    found.has((a, b))
      == (a < b and @get(a, b) is some(row) and not row.is_by_hand and low <= row.shared < high)
  }
}

// A join or a leave changes what its topic shares with each of the member's other topics by one.
pub proof fn Memberships.shared_after_set(
  self,
  was: Memberships,
  member: Member,
  topic: Topic,
  a: Topic,
  b: Topic,
) {
  require a != b, @are_set(was, member, topic, not was.has(member, topic))
  claim @shared(a, b)
    == was.shared(a, b)
      + (if was.has(member, topic) { -1 } else { 1 }) * Int(
        (a == topic and was.has(member, b)) or (b == topic and was.has(member, a))
      )

  // Apart from this member's own row, the same rows are counted before and after.
  odd = (member, a)

  // The count now, and then the count before.
  count_apart(@rows.keys(), odd, row => row.1 == a and @has(row.0, b))
  count_apart(was.rows.keys(), odd, row => row.1 == a and was.has(row.0, b))
  same_count(
    @rows.keys(),
    row => row != odd and row.1 == a and @has(row.0, b),
    was.rows.keys(),
    row => row != odd and row.1 == a and was.has(row.0, b),
  )
}

// This is `snapshot.same_count` for rows, since `every` can't range over a generic type.
proof fn same_count(xs: [Row], f: fn(Row) -> Bool, ys: [Row], g: fn(Row) -> Bool) {
  require every x: Row {
    (if f(x) { xs.count_of(x) } else { 0 }) == if g(x) { ys.count_of(x) } else { 0 }
  }

  claim xs.count(f) == ys.count(g)

  prove is_permutation(xs.filter(f), ys.filter(g))
}
