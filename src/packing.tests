import ./map_file

const steps = 200_000_000

fn targets_for(text: Str) -> List<Int> {
  place(map_file.parse(text), steps).pooled_ranges().map(range => Int(range.target))
}

test "with room to spare, the largest buffer goes first, and ties go in the map's order" {
  text = "pool p 0 64K\ntask a\nx 1M 1K rw- in p\ny 2M 3K rw- in p\nshared\nz 3M 3K r-- in p"
  expect targets_for(text) == [3072, 0, 4096]
}

test "a buffer's first range is relocated by a round amount, wherever it starts" {
  expect targets_for("pool p 0 64K\ntask a\nx 0x10_0120 1K rw- in p") == [0x120]
  expect targets_for("pool p 0 4G\ntask a\nx 0 4G rw- in p") == [0]
}

test "a named buffer is as large as its largest range" {
  text = "pool p 0 4K\ntask a\nx 1M 1K rw- in p as b\ny 2M 2K r-- in p as b\nz 3M 1K rw- in p"
  expect targets_for(text) == [0, 0, 2048]
}

test "a pool fails if it's a byte short, or if no window could reach its memory" {
  expect targets_for("pool p 0 1023\ntask a\nx 1M 1K rw- in p") fails NoRoom {
    pools: [FailedPool { pool: 0, trouble: :too_small(1024, 1023) }],
  }

  expect targets_for("pool p 0 1K\npool q 0x1010 1K\ntask a\nx 1M 1K rw- in q") fails NoRoom {
    pools: [FailedPool { pool: 1, trouble: :no_placement }],
  }
}
