// Counts the neighbors that are higher than all those before them.
fn new_highs(neighbors: [Topic]) -> Int {
  var count = 0, highest = -1
  for neighbor in neighbors {
    if neighbor > highest { (count, highest) = (count + 1, neighbor) }
  }

  count
}

test "few of a hub's neighbors are higher than all those before them" {
  top = Int.max_value()
  (hub, first, gap) = each((0, 1, 1), (top, 0, 2), (5, 1 << 40, 1 << 40), (7, top - 4999, 1))
  others = List.filled_by(5000, at => Topic(first + gap * at))
  expect new_highs(order_neighbors(hub, others)) < 150

  var links = others.map(other => (Topic(min(hub, other)), Topic(max(hub, other))))
  order_links(edit links)
  expect new_highs(links.map(((a, b)) => if a == hub { b } else { a })) < 150
}

test "links that have no hub stay in increasing order" {
  chain = List.filled_by(1000, at => (Topic(at), Topic(at + 1)))
  var links = copy chain
  order_links(edit links)
  expect links == chain
}
