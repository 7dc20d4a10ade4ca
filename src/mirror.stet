// Lets proofs follow an edit through the trees, which are only tested themselves.
//
// An edit makes each read and write through a Mirror, which holds the trees' rows as proof-only
// values. A write changes those as it should change the tree, and a read notes whether the tree's
// answer agrees with them. So a claim that starts `if mirror.agrees` holds whenever the trees give
// back what was put in them. The claims are proved for any rows that a Mirror could start with, and
// so for those that the trees really have. A Mirror costs nothing as the program runs.
import ./graph { Standing, Topic }
import ./pager { Pager }
import ./roster { Member, Membership, Reasons, Threshold }
import ./sharing { Memberships, Pairs }
import ./snapshot { Index, Links, Standings }

// It can't be copied, since a write through a copy would change a tree behind the proofs' back.
pub unique type Mirror {
  pub readonly links: ProofOnly<Links>,
  pub readonly standings: ProofOnly<Standings>,
  pub readonly index: ProofOnly<Index>,
  pub readonly memberships: ProofOnly<Memberships>,
  pub readonly pairs: ProofOnly<Pairs>,
  pub readonly threshold: ProofOnly<Threshold>,
  pub readonly agrees: ProofOnly<Bool>,
  pub readonly listed: ProofOnly<List<Topic>>,  // the topics whose neighbors have been read
}

// The rows make no difference to what runs, so the program starts each edit with none.
pub fn Mirror.new() -> Mirror {
  claim result.agrees
    and result.links.rows.is_empty()
    and result.standings.rows.is_empty()
    and result.index.rows.is_empty()
    and result.memberships.rows.is_empty()
    and result.pairs.rows.is_empty()

  Mirror {
    links: proof_only(Links { rows: SpecSet<(Topic, Topic)>() }),
    standings: proof_only(Standings { rows: SpecMap<Topic, Standing>() }),
    index: proof_only(Index { rows: SpecMap<(Int, Int), Topic>() }),
    memberships: proof_only(Memberships { rows: SpecSet<(Member, Topic)>() }),
    pairs: proof_only(Pairs { rows: SpecMap<(Topic, Topic), Reasons>() }),
    threshold: proof_only(1),
    agrees: proof_only(true),
    listed: proof_only([]),
  }
}

pub inline fn Mirror.has_link(edit self, edit pager: Pager, a: Topic, b: Topic) -> Bool {
  claim if succeeds { @agrees == (old @agrees and result == @links.has(a, b)) }
  claim if succeeds { graph.has_link(_, a, b) returned result }

  found = graph.has_link(edit pager, a, b)
  @agrees = proof_only(@agrees and found == @links.has(a, b))
  found
}

pub inline fn Mirror.put_link(edit self, edit pager: Pager, a: Topic, b: Topic) {
  claim if succeeds { @links.are_set(old @links, a, b, true) }
  claim if succeeds { graph.put_link(_, a, b) returned _ }

  graph.put_link(edit pager, a, b)
  @links = proof_only(Links { rows: @links.rows.with_key((a, b)).with_key((b, a)) })
}

pub inline fn Mirror.delete_link(edit self, edit pager: Pager, a: Topic, b: Topic) {
  claim if succeeds { @links.are_set(old @links, a, b, false) }
  claim if succeeds { graph.delete_link(_, a, b) returned _ }

  graph.delete_link(edit pager, a, b)
  @links = proof_only(Links { rows: @links.rows.without((a, b)).without((b, a)) })
}

pub inline fn Mirror.neighbors(edit self, edit pager: Pager, topic: Topic) -> List<Topic> {
  claim if succeeds {
    @agrees == (old @agrees and @links.are_listed(topic, result))
  }

  claim if succeeds { graph.neighbors(_, topic) returned result }

  claim @listed == old @listed + [topic]

  @listed = proof_only(@listed + [topic])
  found = graph.neighbors(edit pager, topic)
  @agrees = proof_only(@agrees and @links.are_listed(topic, found))
  found
}

pub inline fn Mirror.standing(edit self, edit pager: Pager, topic: Topic) -> Standing {
  claim if succeeds { @agrees == (old @agrees and result == @standings.of(topic)) }
  claim if succeeds { graph.standing(_, topic) returned result }

  found = graph.standing(edit pager, topic)
  @agrees = proof_only(@agrees and found == @standings.of(topic))
  found
}

pub inline fn Mirror.put_standing(edit self, edit pager: Pager, topic: Topic, standing: Standing) {
  claim if succeeds {
    every other: Topic {
      @standings.of(other) == if other == topic { standing } else { (old @standings).of(other) }
    }
  }

  claim if succeeds { graph.put_standing(_, topic, standing) returned _ }

  graph.put_standing(edit pager, topic, standing)
  @standings = proof_only(Standings { rows: @standings.rows.with_entry(topic, standing) })
}

pub inline fn Mirror.delete_standing(edit self, edit pager: Pager, topic: Topic) {
  claim if succeeds {
    every other: Topic {
      @standings.of(other) == if other == topic { Standing {} } else { (old @standings).of(other) }
    }
  }

  claim if succeeds { graph.delete_standing(_, topic) returned _ }

  graph.delete_standing(edit pager, topic)
  @standings = proof_only(Standings { rows: @standings.rows.without(topic) })
}

pub inline fn Mirror.put_label(edit self, edit pager: Pager, core: Size, label: Int, topic: Topic) {
  claim if succeeds {
    identical(@index.rows, (old @index).rows.with_entry((core, label), topic))
  }

  claim if succeeds { graph.put_label(_, core, label, topic) returned _ }

  graph.put_label(edit pager, core, label, topic)
  @index = proof_only(Index { rows: @index.rows.with_entry((core, label), topic) })
}

pub inline fn Mirror.delete_label(edit self, edit pager: Pager, core: Size, label: Int) {
  claim if succeeds {
    identical(@index.rows, (old @index).rows.without((core, label)))
  }

  claim if succeeds { graph.delete_label(_, core, label) returned _ }

  graph.delete_label(edit pager, core, label)
  @index = proof_only(Index { rows: @index.rows.without((core, label)) })
}

pub inline fn Mirror.last_label(edit self, edit pager: Pager, core: Size) -> Int? {
  claim if succeeds { @agrees == (old @agrees and @index.is_last(core, result)) }
  claim if succeeds { graph.last_label(_, core) returned result }

  found = graph.last_label(edit pager, core)
  @agrees = proof_only(@agrees and @index.is_last(core, found))
  found
}

pub inline fn Mirror.next_label(edit self, edit pager: Pager, core: Size, label: Int) -> Int? {
  claim if succeeds {
    @agrees == (old @agrees and @index.is_next(core, label, result))
  }

  claim if succeeds { graph.next_label(_, core, label) returned result }

  found = graph.next_label(edit pager, core, label)
  @agrees = proof_only(@agrees and @index.is_next(core, label, found))
  found
}

pub inline fn Mirror.labeled(
  edit self,
  edit pager: Pager,
  core: Size,
  from: Int,
  to: Int,
) -> List<(Int, Topic)> {
  claim if succeeds {
    @agrees == (old @agrees and @index.is_range(core, from, to, result))
  }

  claim if succeeds { graph.labeled(_, core, from, to) returned result }

  found = graph.labeled(edit pager, core, from, to)
  @agrees = proof_only(@agrees and @index.is_range(core, from, to, found))
  found
}

pub inline fn Mirror.topics(edit self, edit pager: Pager, member: Member) -> List<Topic> {
  claim if succeeds {
    @agrees == (old @agrees and @memberships.are_listed(member, result))
  }

  claim if succeeds { roster.topics(_, member) returned result }

  found = roster.topics(edit pager, member)
  @agrees = proof_only(@agrees and @memberships.are_listed(member, found))
  found
}

pub inline fn Mirror.members(edit self, edit pager: Pager, topic: Topic) -> List<Member> {
  claim if succeeds {
    @agrees == (old @agrees and @memberships.are_members(topic, result))
  }

  claim if succeeds { roster.members(_, topic) returned result }

  found = roster.members(edit pager, topic)
  @agrees = proof_only(@agrees and @memberships.are_members(topic, found))
  found
}

pub inline fn Mirror.put_membership(edit self, edit pager: Pager, row: Membership) {
  claim if succeeds {
    @memberships.are_set(old @memberships, row.member, row.topic, true)
  }

  claim if succeeds { roster.put_membership(_, row) returned _ }

  roster.put_membership(edit pager, row)
  @memberships =
    proof_only(Memberships { rows: @memberships.rows.with_key((row.member, row.topic)) })
}

pub inline fn Mirror.delete_membership(edit self, edit pager: Pager, row: Membership) {
  claim if succeeds {
    @memberships.are_set(old @memberships, row.member, row.topic, false)
  }

  claim if succeeds { roster.delete_membership(_, row) returned _ }

  roster.delete_membership(edit pager, row)
  @memberships =
    proof_only(Memberships { rows: @memberships.rows.without((row.member, row.topic)) })
}

pub inline fn Mirror.pair(edit self, edit pager: Pager, a: Topic, b: Topic) -> Reasons? {
  claim if succeeds { @agrees == (old @agrees and result == @pairs.get(a, b)) }
  claim if succeeds { roster.pair(_, a, b) returned result }

  found = roster.pair(edit pager, a, b)
  @agrees = proof_only(@agrees and found == @pairs.get(a, b))
  found
}

pub inline fn Mirror.put_pair(edit self, edit pager: Pager, a: Topic, b: Topic, reasons: Reasons) {
  claim if succeeds {
    identical(@pairs.rows, (old @pairs).rows.with_entry((min(a, b), max(a, b)), reasons))
  }

  claim if succeeds { roster.put_pair(_, a, b, reasons) returned _ }

  roster.put_pair(edit pager, a, b, reasons)
  @pairs = proof_only(Pairs { rows: @pairs.rows.with_entry((min(a, b), max(a, b)), reasons) })
}

pub inline fn Mirror.delete_pair(edit self, edit pager: Pager, a: Topic, b: Topic) {
  claim if succeeds {
    identical(@pairs.rows, (old @pairs).rows.without((min(a, b), max(a, b))))
  }

  claim if succeeds { roster.delete_pair(_, a, b) returned _ }

  roster.delete_pair(edit pager, a, b)
  @pairs = proof_only(Pairs { rows: @pairs.rows.without((min(a, b), max(a, b))) })
}

pub inline fn Mirror.pairs_sharing(
  edit self,
  edit pager: Pager,
  low: Int,
  high: Int,
) -> List<(Topic, Topic)> {
  claim if succeeds {
    @agrees == (old @agrees and @pairs.are_listed(low, high, result))
  }

  claim if succeeds { roster.pairs_sharing(_, low, high) returned result }

  found = roster.pairs_sharing(edit pager, low, high)
  @agrees = proof_only(@agrees and @pairs.are_listed(low, high, found))
  found
}

pub inline fn Mirror.read_threshold(edit self, edit pager: Pager) -> Threshold {
  claim if succeeds { @agrees == (old @agrees and result == @threshold) }
  claim if succeeds { roster.threshold(_) returned result }

  found = roster.threshold(edit pager)
  @agrees = proof_only(@agrees and found == @threshold)
  found
}

pub inline fn Mirror.put_threshold(edit self, edit pager: Pager, threshold: Threshold) {
  claim if succeeds { @threshold == threshold }
  claim if succeeds { roster.put_threshold(_, threshold) returned _ }

  roster.put_threshold(edit pager, threshold)
  @threshold = proof_only(threshold)
}
