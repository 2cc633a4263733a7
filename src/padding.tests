import ./budget { budget_of }
import ./samples { fillers, ranges_in }

// Returns the margins as (below, above), for a task that has the board to itself.
fn padding_for(lines: Str, steps: Int = 100_000_000) -> List<(Int, Int)>? {
  ranges = ranges_in(lines).map(range => {
    Paddable { range, least: Margin {}, most: room.in_address_space(range) }
  })

  var budget = budget_of(steps)
  (try find(ranges, Guess {}, 8, edit budget)).map(margin => (margin.below, margin.above))
}

test "ragged edges are rounded out to the nearest slice" {
  expect padding_for("a 40 1000 rw-") == [(8, 16)]
}

test "a gap closes between ranges that are treated alike, and is split between others" {
  expect padding_for("a 0 100 rw-\nb 110 18 rw-") == [(0, 10), (0, 0)]
  expect padding_for("a 0 100 rw-\nb 140 20 r--") == [(0, 28), (12, 0)]
  expect padding_for("a 0 100 rw-\nb 110 18 r--") is none
}

test "the cheaper of two ways to save a window is chosen" {
  padding = padding_for("a 0 0xff00 rw-\nb 1M 0xffe0 r-x\n{fillers(5)}") else []
  expect padding == [(0, 0), (0, 32)] + List.filled(5, (0, 0))
}

test "two ranges grow together if they can then share a window" {
  padding = padding_for("a 0 1K rw-\nb 14K 1K rw-\n{fillers(7)}") else []
  expect padding == [(0, 1024), (0, 1024)] + List.filled(7, (0, 0))
}

test "ranges that are treated differently meet at the roundest address between them" {
  padding = padding_for("a 0 0x7f_ffe0 rw-\nb 0x81_1120 0x7e_eee0 r--\n{fillers(6)}") else []
  expect padding == [(0, 32), (0x1_1120, 0)] + List.filled(6, (0, 0))
}

test "padding can't make up for a target's alignment, or be found without steps" {
  expect padding_for("a 0 9K r-- -> 1K") is none
  expect padding_for("a 40 1000 rw-", steps: 10) is none
}
