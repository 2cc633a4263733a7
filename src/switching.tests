import random
import ./model { can_load, window_of }

test "only the registers that differ are written" {
  var from = [board.unused; window_count]
  from[1] = Window { base: 1, target: 2, control: 3 }
  var to = copy from
  expect writes_between([from], to).is_empty()

  to[1].target = 4
  to[7] = Window { base: 5, target: 0, control: 6 }
  expect writes_between([from], to) == [
    Write { window: 1, register: :target, value: 4 },
    Write { window: 7, register: :base, value: 5 },
    Write { window: 7, register: :control, value: 6 },
  ]
}

// A task that has only W0, which can be read and written.
fn only(base: Int, target: Int, level: Int) -> Settings {
  var settings = [board.unused; window_count]
  settings[0] = window_of(base, target, level, 0, 3)
  settings
}

fn registers_in(writes: [Write]) -> Text { writes.map(write => write.register.name).join(" ") }

// The window is to be 1K, from 4K in one task and 256 bytes in the other.
fn between_sizes(small: (Int, Int), to: (Int, Int)) -> List<Write> {
  writes_between([only(0, 0, 12), only(small.0, small.1, 8)], only(to.0, to.1, 10))
}

test "a window that may shrink or grow has its CONTROL written wherever that keeps it aligned" {
  expect registers_in(between_sizes((0x800, 0x800), (0x400, 0x400))) == "control base target"
  expect registers_in(between_sizes((0x100, 0x100), (0x1000, 0x1000))) == "base target control"
  expect registers_in(between_sizes((0x100, 0x800), (0x1000, 0x400))) == "base control target"
  expect registers_in(between_sizes((0x800, 0x100), (0x400, 0x1000))) == "target control base"
}

test "a window is switched off first if no order keeps it aligned" {
  expect between_sizes((0, 0x100), (0, 0x400)) == [
    Write { window: 0, register: :control, value: 0 },
    Write { window: 0, register: :target, value: 0x400 },
    Write { window: 0, register: :control, value: 0x9_0031 },
  ]
}

test "a window that's off may hold a base that it couldn't be switched on with" {
  var idle = only(0x100, 0, 8)
  idle[0].control = 0
  expect registers_in(writes_between([only(0, 0, 12), idle], only(0x400, 0, 10)))
    == "control base control"
}

// There are few sizes and addresses, so that tasks often agree, and often don't suit each other.
fn any_settings(edit rng: random.Rng) -> Settings {
  var settings = [board.unused; window_count]
  for edit window in settings {
    level = [8, 10, 10, 12, 32][rng.below(5)]
    places = [0, 0, 0x100, 0x400, 0x1000].map(place => place.round_down(1 << level))
    window = window_of(places[rng.below(5)], places[rng.below(5)], level, 0, 3)
    if rng.chance(0.2) { window.control = 0 }
  }

  settings
}

// Whether the writes leave `to` from each source, and the board can load what each of them leaves.
fn work(writes: [Write], sources: [Settings], to: Settings) -> Bool {
  for from in sources {
    var windows = copy from
    for write in writes {
      edit window = windows[write.window]
      match write.register {
        :base => window.base = write.value
        :target => window.target = write.value
        :control => window.control = write.value
      }

      if not can_load(window) { return false }
    }

    if windows != to { return false }
  }

  true
}

test "one list works from every source, and has no write that could be left out" (seed: u32) {
  var rng = random.new(seed)
  (sources, to) =
    (List.filled_by(rng.below(5), _ => any_settings(edit rng)), any_settings(edit rng))
  writes = writes_between(sources, to)
  expect work(writes, sources + [to], to)
  expect writes.map(write => write.window).is_sorted()
  for index in 0..writes.size {
    expect not work(writes[..index] + writes[index + 1..], sources, to)
  }

  // The task itself may be among the sources.
  expect writes_between(sources + [to], to) == writes
}

test "no register is written twice if some order of single writes would work" (seed: u32) {
  var rng = random.new(seed)
  (sources, to) = (List.filled_by(3, _ => any_settings(edit rng)), any_settings(edit rng))
  writes = writes_between(sources, to)
  for number in 0..window_count {
    own = writes.filter(write => write.window == number)
    if Set.of(own.map(write => write.register)).size == own.size { continue }

    others = writes.filter(write => write.window != number)
    singles = Register.all.map(register => {
      Write { window: number, register, value: value_in(to[number], register) }
    })

    for order in [[0, 1, 2], [0, 2, 1], [1, 0, 2], [1, 2, 0], [2, 0, 1], [2, 1, 0]] {
      expect not work(others + order.map(index => singles[index]), sources, to)
    }
  }
}
