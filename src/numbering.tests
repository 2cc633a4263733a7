import random
import ./check
import ./model { ranges_given_by, window_of }
import ./samples { crowded_windows }

const there_and_back = [Switch { from: 0, to: 1 }, Switch { from: 1, to: 0 }]

// A window that overlaps no other of these.
fn apart(megabyte: Int) -> Window {
  window_of(megabyte << 20, megabyte << 20, 8 + megabyte, 0, 3)
}

fn differences(a: [Window], b: [Window]) -> Int {
  var count = 0
  for number in 0..8 {
    (x, y) = (a[number], b[number])
    count += Int(x.base != y.base) + Int(x.target != y.target) + Int(x.control != y.control)
  }

  count
}

test "a window that tasks have in common keeps its number" {
  eight = List.filled_by(8, apart)
  settings = assign([eight, eight.reversed()], there_and_back)
  expect settings[0] == settings[1]
}

test "spare windows stay loaded, and are just switched on and off" {
  settings = assign([[apart(1), apart(2)], [apart(3), apart(2)]], there_and_back)
  expect differences(settings[0], settings[1]) == 2
}

test "overlapping windows keep their order, though it takes more writes" {
  (large, small) = (window_of(0, 0, 20, 0, 3), window_of(0, 0, 8, 0, 1))
  first = [small] + List.filled_by(6, i => apart(i + 1)) + [large]
  second = assign([first, [large, small]], there_and_back)[1]
  expect (second.find(large) else 8) < (second.find(small) else 0)
}

test "numbering never changes what a task can reach" (seed: u32, pairs: List<(u8, u8)>) {
  var rng = random.new(seed)
  pool = crowded_windows(edit rng, 10)
  windows = List.filled_by(4, _ => rng.sample(pool, rng.below(9)))
  settings = assign(windows, pairs.map(pair => Switch { from: pair.0 % 4, to: pair.1 % 4 }))
  for task, own in windows {
    expect check.verify(settings[task], ranges_given_by(own), 8) succeeds
    expect settings[task].count(window => window.is_on()) == own.size
  }
}

test "with one neighbor, no other numbering takes fewer writes" (seed: u32) {
  var rng = random.new(seed)
  pool = crowded_windows(edit rng, 9)
  own = rng.sample(pool, 3)
  settings = assign([rng.sample(pool, rng.between(6, 8)), own], there_and_back)
  ranges = ranges_given_by(own)
  for numbers in 0..512 {
    var other = settings[0].map(window => Window { ..window, control: 0 })
    for index, window in own { other[(numbers >> (3 * index)) & 7] = window }
    if differences(settings[0], other) >= differences(settings[0], settings[1]) { continue }

    // It would take fewer, so it has to have lost a window or swapped two that overlap.
    expect other.count(window => window.is_on()) < 3 or swaps_an_overlap(own, numbers)
  }

  expect check.verify(settings[1], ranges, 8) succeeds
}

// `numbers` has three bits for each window.
fn swaps_an_overlap(windows: [Window], numbers: Int) -> Bool {
  [(0, 1), (0, 2), (1, 2)].any(((low, high)) => {
    (numbers >> (3 * low)) & 7 > (numbers >> (3 * high)) & 7
      and taken_by(windows[low])
        .any(a => taken_by(windows[high]).any(b => a.start < b.end and b.start < a.end))
  })
}

fn taken_by(window: Window) -> List<memory_map.Range> {
  ranges_given_by([Window { ..window, control: window.control | 0x10 }])
}
