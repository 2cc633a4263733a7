import random
import ./map_file
import ./model { window_of }
import ./samples { misfits_in, plan_for, pooled_map }

const plenty = 1_000_000_000

test "each task gets the shared ranges and its own" {
  plan = plan_for(map_file.parse("shared\ncode 0 1K r-x\ntask a\ndata 1M 1K rw-\ntask b"), plenty)
  (code, data) = (window_of(0, 0, 10, 0, 5), window_of(1 << 20, 1 << 20, 10, 0, 3))
  expect Set.of(plan.settings[0].filter(window => window.is_on())) == Set.of([code, data])
  expect plan.settings[1].filter(window => window.is_on()) == [code]
}

test "every task that doesn't fit is named, with what it would need" {
  text = "task a\nx 0 9K r-- -> 1K\ntask b\nx 0 8K r-- -> 1K\ntask c\nx 0 65K r-- -> 1K"
  expect misfits_in(map_file.parse(text), plenty) == [
    Misfit { task: 0, reason: :too_many_windows(9) },
    Misfit { task: 2, reason: :too_many_windows(none) },
  ]
}

test "running out of steps isn't mistaken for needing too many windows" {
  map = map_file.parse("task a\nx 0 1K r--")
  expect misfits_in(map, 10) == [Misfit { task: 0, reason: :out_of_steps }]
}

test "settings that give too much don't become a plan" {
  var settings = [board.unused; window_count]
  settings[3] = window_of(0, 0, 10, 0, 1)
  expect accept(map_file.parse("task a\nx 0 1000 r--"), [settings]) fails FailedCheck {
    task: "a",
    fault: :wrong_at(1000),
  }
}

test "ranges that are said never to fit don't, wherever they're placed" (seed: u32) {
  var rng = random.new(seed)
  map = map_file.parse(pooled_map(edit rng, [8, 32][rng.below(2)]))
  for task in map.tasks {
    if not never_fit(map.ranges_of(task), map.smallest, plenty).answer { continue }

    // Ranges that are moved by the same amount may share windows, so that's made likely.
    offsets = [0, 1 << 30, 256 * rng.below(1 << 16)]
    placed = map.ranges_of(task).map(range => {
      Range {
        ..range,
        target: if range.pooled is none {
          range.target
        } else {
          range.start + offsets[rng.below(3)]
        },
      }
    })

    expect fit(placed, map.smallest, plenty).answer is :failed(_)
  }
}

test "running out of steps doesn't show that a buffer never fits" {
  map = map_file.parse("pool p 0 1K\ntask a\nx 0 1K r-- in p")
  expect not never_fit(map.tasks[0].ranges, 8, 10).answer
}
