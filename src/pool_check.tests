import ./map_file

const sample = """
  pool ram 4K 4K
  pool spare 8K 4K
  task a
    x 1M 1K rw- in ram
    big 2M 1K rw- in ram as b
  task b
    small 2M 256 r-- in ram as b
    guard 0 256 --- -> 7K
  """

fn verdict(x: Address, big: Address, small: Address) -> List<Address> {
  placed = accept(map_file.parse(sample), Map.of_pairs([(4, x), (5, big), (7, small)]))
  placed.all_ranges().map(range => range.target)
}

test "buffers may touch each other, a fixed range and the pool's edge" {
  expect verdict(4096, 5120, 5120) == [4096, 5120, 5120, 7168]
  expect verdict(6144, 5120, 5120) succeeds
}

test "a buffer can't have a byte outside its own pool" {
  expect verdict(each(4095, 7424, 8192), 5120, 5120) fails :outside_pool(4)
}

test "a buffer can't share a byte with another, or with a guard in another task" {
  expect verdict(each(4097, 5120, 6143), 5120, 5120) fails :shares_memory(4, 5)
  expect verdict(6145, 5120, 5120) fails :shares_memory(4, 8)
}

test "the ranges of a named buffer can't have different targets" {
  expect verdict(4096, 5120, each(5376, 6144)) fails :splits_buffer(5, 7)
}
