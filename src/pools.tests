import random
import ./map_file

test "a byte is free unless a range with a fixed target goes to it, in any task" (seed: u32) {
  var rng = random.new(seed), text = "pool p {rng.below(40)} {rng.between(1, 40)}\n"
  for task in 0..rng.between(1, 6) {
    text.add("task t{task}\nr {rng.below(80)} {rng.between(1, 20)} ")
    text.add(["rw-\n", "---\n", "r-- -> {rng.below(80)}\n", "rw- in p\n"][rng.below(4)])
  }

  map = map_file.parse(text)
  (pool, ranges) = (map.pools[0], map.all_ranges().filter(range => range.pooled is none))
  free = free_memory(map)[0].spans
  for byte in 0..100 {
    is_taken = ranges.any(range => 0 <= byte - range.target < range.end - range.start)
    expect free.count(span => span.start <= byte < span.end)
      == Int(pool.start <= byte < pool.end and not is_taken)
  }

  // A buffer could lie across two spans that touched.
  for index in 1..free.size { expect free[index - 1].end < free[index].start }
}
