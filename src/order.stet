// Moves topics within the order, which is the only way that a core number changes.
//
// Labels leave gaps, so a move usually writes only the topics that move. When a gap runs out, the
// labels around it are spread out again, as in Bender and others' "Two simplified algorithms for
// maintaining order in a list". That takes a logarithmic number of writes for each move on average.
import ./graph { Standing, Topic, order_index }
import ./pager { Pager }

const label_bits = 62
const label_limit = 1 << label_bits

// No new gap is wider than this, so that moves to either end don't use up the labels.
const widest_gap = 1 << 20

// Where to put topics among those that have their new core number.
pub type Place = first | last | after(Topic)

// Gives these topics a core number, and puts them side by side, in this sequence. It may change the
// labels of other topics that have that number, so read their standings again afterward.
pub fn move(edit pager: Pager, topics: [Topic], core: Size, place: Place) {
  if topics.is_empty() { return }
  for topic in topics {
    standing = graph.standing(edit pager, topic)
    if (standing.core - core).abs() > 1 { panic("a core number moves by at most one") }
    order_index.remove(edit pager, [standing.core, standing.label])
  }

  if core == 0 {
    for topic in topics { graph.delete_standing(edit pager, topic) }
    return
  }

  previous = match place {
    :first => none
    :last => last_label(edit pager, core)
    :after(topic) => some(graph.standing(edit pager, topic).label)
  }

  low = previous else -1
  high = next_label(edit pager, core, low)
  step = min(((high else label_limit) - low) / (topics.size + 1), widest_gap)
  if step == 0 { return spread(edit pager, topics, core, low) }

  start = match (previous, high) {
    (some(label), _) => label + step
    (none, some(label)) => label - step * topics.size
    (none, none) => (label_limit - step * topics.size) / 2
  }

  assign(edit pager, topics, core, start, step)
}

pub fn highest_core(edit pager: Pager) -> Size {
  key = order_index.last_before(edit pager, [Int.max_value(), 0]) else return 0
  key[0]
}

// Visits each topic that has links and a core number of at least `lowest`, in the order.
pub fn each_from(edit pager: Pager, lowest: Int, visit: fn(Topic, Size)) {
  order_index.scan(edit pager, [lowest, 0], (key, value) => {
    visit(value[0], key[0])
    true
  })
}

// Makes room for the topics after the label `low`, by relabeling the smallest aligned range around
// it that's sparse enough.
fn spread(edit pager: Pager, topics: [Topic], core: Size, low: Int) {
  for bits in 1..=label_bits {
    size = 1 << bits
    start = max(low, 0) / size * size
    members = labeled(edit pager, core, start, start + size)
    total = members.size + topics.size
    if total > size / total and bits < label_bits { continue }

    for (label, _) in members { order_index.remove(edit pager, [core, label]) }
    split = members.count(((label, _)) => label <= low)
    others = members.map(((_, topic)) => topic)
    step = size / total
    assign(edit pager, others[..split] + topics + others[split..], core, start + step / 2, step)
    return
  }
}

fn assign(edit pager: Pager, topics: [Topic], core: Size, start: Int, step: Int) {
  for i, topic in topics {
    label = start + i * step
    standing = graph.standing(edit pager, topic)
    graph.put_standing(edit pager, topic, Standing { ..standing, core, label })
    order_index.put(edit pager, [core, label], [topic])
  }
}

// Returns the labels in `from..to` that are in use, with their topics.
fn labeled(edit pager: Pager, core: Size, from: Int, to: Int) -> List<(Int, Topic)> {
  var found = List<(Int, Topic)>()
  order_index.scan(edit pager, [core, from], (key, value) => {
    is_inside = key[0] == core and key[1] < to
    if is_inside { found.push((key[1], value[0])) }
    is_inside
  })

  found
}

fn last_label(edit pager: Pager, core: Size) -> Int? {
  key = try order_index.last_before(edit pager, [core, label_limit])
  if key[0] == core { key[1] } else { none }
}

fn next_label(edit pager: Pager, core: Size, label: Int) -> Int? {
  var found: Int? = none
  order_index.scan(edit pager, [core, label + 1], (key, _) => {
    if key[0] == core { found = key[1] }
    false
  })

  found
}
