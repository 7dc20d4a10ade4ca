import random
import ./model { Model }

expect core_numbers([]).is_empty()
expect core_numbers([[1, 2], [0, 2], [0, 1, 3], [2], []]) == [2, 2, 2, 1, 0]

test "random graphs get the model's numbers" (seed: u32, link_count: u8) {
  var rng = random.new(seed), model = Model.new(24)
  for _ in 0..link_count {
    (a, b) = (rng.below(24), rng.below(24))
    if a != b { model.set(a, b, true) }
  }

  graph = model.neighbors.map(others => others.map(other => Size(other)))
  expect core_numbers(graph).map(core => Int(core)) == model.cores()
}
