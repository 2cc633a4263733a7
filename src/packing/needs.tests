import random
import ../budget { budget_of }
import ../map_file
import ../plan
import ../pool_check

fn needs_fit(map: MemoryMap, spots: [Int?]) -> Bool {
  var needs = Needs(map, pools.buffers_in(map), pools.free_memory(map)), budget = budget_of(1 << 40)
  needs.fits(0, spots, edit budget)
}

test "a buffer with no spot is taken to get the best that its pool has" {
  expect needs_fit(map_file.parse("pool p 0 64K\ntask a\nx 1M 2848 rw- in p"), [none])
  expect not needs_fit(map_file.parse("pool p 0 64K\ntask a\nx 1M 2848 rw- in p"), [256])
  expect not needs_fit(map_file.parse("pool p 256 2848\ntask a\nx 1M 2848 rw- in p"), [none])
}

test "it agrees with the planner, if the buffers are moved by different amounts" (seed: u32) {
  var rng = random.new(seed), text = "pool p 0 16M\ntask a\n", spots = List<Int?>()
  var targets = pool_check.Targets()
  for index in 0..rng.between(1, 5) {
    text.add(
      "x {((index + 1) << 24) - 32 * rng.below(8) * 8} {32 * rng.between(1, 200)} rw- in p\n"
    )
    targets[index + 3] = (index << 21) + (rng.between(1, 4) << rng.between(8, 18))
    spots.push(targets[index + 3])
  }

  map = map_file.parse(text)
  placed = pool_check.accept(map, targets)
  expect needs_fit(map, spots) == plan.fits(placed, placed.tasks[0], 1 << 40)
}
