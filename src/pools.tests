import random
import ./map_file

test "a byte is free unless a range in any task goes to it" (seed: u32) {
  var rng = random.new(seed), text = "pool p {rng.below(40)} {rng.between(1, 40)}\n"
  for task in 0..rng.between(1, 6) {
    text.add("task t{task}\nr {rng.below(80)} {rng.between(1, 20)} ")
    text.add(["rw-\n", "---\n", "r-- -> {rng.below(80)}\n"][rng.below(3)])
  }

  map = map_file.parse(text)
  (pool, ranges) = (map.pools[0], map.all_ranges())
  free = free_memory(pool, ranges)
  for byte in 0..100 {
    is_taken = ranges.any(range => 0 <= byte - range.target < range.end - range.start)
    expect free.count(span => span.start <= byte < span.end)
      == Int(pool.start <= byte < pool.end and not is_taken)
  }

  // A buffer could lie across two spans that touched.
  for index in 1..free.size { expect free[index - 1].end < free[index].start }
}
