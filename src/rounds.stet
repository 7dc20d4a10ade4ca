// Orders the links that a merge or a lower threshold makes.
//
// Increasing order suits the trees and most searches. But a *hub*, which gains many links, is
// searched whenever it has too many later neighbors, and then moves just past one of them. If each
// new neighbor is later than the last, each link reads all of the hub's neighbors again. So a hub's
// links come in rounds, of which each is a random sample of about a sixteenth the size of the next.
// Whatever the order within a round, few of its neighbors can be later than all those before it.
import random
import ./graph { Topic }

const bits_per_round = 4

// A topic that gains no more than this can't be searched often enough to matter.
const few_links = 64

// The rounds count up to this one, which is the largest.
const last_round = 0

// A link's round only depends on its topics, so an edit does the same work each time it's run.
fn round_of(a: Topic, b: Topic) -> Int {
  var rng = random.stream(a, b)
  last_round - Int(rng.next().leading_zeros()) / bits_per_round
}

// Takes the topics that may be linked to one hub.
pub fn order_neighbors(hub: Topic, others: [Topic]) -> List<Topic> {
  claim is_permutation(result, others)

  var ordered = others.sorted()
  ordered.sort_by_int(other => round_of(hub, other))
  ordered
}

// Takes links in increasing order, and leaves those that have no hub for the last round.
pub fn order_links(edit links: List<(Topic, Topic)>) {
  claim is_permutation(links, old links)

  var gains = Map<Topic, Int>()
  for (a, b) in links {
    gains.increment(a)
    gains.increment(b)
  }

  gains.retain((_, count) => count > few_links)
  links.sort_by_int(((a, b)) => if gains.has(a) or gains.has(b) {
    round_of(a, b)
  } else {
    last_round
  })
}
