test "only the registers that differ are written" {
  var from = [board.unused; window_count]
  from[1] = Window { base: 1, target: 2, control: 3 }
  var to = copy from
  expect writes_between(from, to).is_empty()

  to[1].target = 4
  to[7] = Window { base: 5, target: 0, control: 6 }
  expect writes_between(from, to) == [
    Write { window: 1, register: :target, value: 4 },
    Write { window: 7, register: :base, value: 5 },
    Write { window: 7, register: :control, value: 6 },
  ]
}
