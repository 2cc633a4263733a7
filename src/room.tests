import ./samples { ranges_in }

fn range_of(line: Str) -> Range { ranges_in("a {line}")[0] }

test "padding moves the start and the target together" {
  expect padded(range_of("100 10 r-- -> 500"), Margin { below: 4, above: 6 })
    == range_of("96 20 r-- -> 496")
}

test "neither a range nor its target can leave the address space" {
  expect in_address_space(range_of("100 10 r-- -> 0xffffff00")) == Margin { below: 100, above: 246 }
  expect in_address_space(range_of("0xffffff00 10 r-- -> 7")) == Margin { below: 7, above: 246 }
}

test "another range's padding is kept clear too" {
  (low, high) = (range_of("100 10 r-- -> 900"), range_of("200 10 r-- -> 500"))
  margin = Margin { below: 1, above: 2 }
  expect beside_addresses(low, high, margin).above == 89
  expect beside_addresses(high, low, margin).below == 88
  expect beside_memory(low, high, margin).below == 388
  expect beside_memory(high, low, margin).above == 389
}

test "a buffer that tasks share can grow, but not one that's part of a larger range" {
  buffer = range_of("100 10 rw- -> 500")
  expect beside_memory(buffer, range_of("0 10 r-- -> 500"), Margin {}) == in_address_space(buffer)
  expect beside_memory(buffer, range_of("0 1K r--"), Margin {}) == Margin {}
}
