import ./samples { ranges_in }

fn runs_in(lines: Str) -> List<(Int, Int)> {
  Layout(ranges_in(lines), 8).runs.map(run => (Int(run.start), Int(run.kind)))
}

test "neighbors that are treated alike make one run, wherever they meet" {
  expect runs_in("") == [(0, 0)]
  expect runs_in("a 0 4G r--") == [(0, 1)]
  expect runs_in("a 32 5 r--\nb 37 27 r--\nc 64 32 rw-\nguard 96 3 --- -> 1\nd 128 32 r--")
    == [(0, 0), (32, 1), (64, 2), (96, 0), (128, 1), (160, 0)]
}

test "an edge can't be partway through the smallest slice" {
  expect runs_in("a 16 48 r--") fails :ragged_edge(_, 16)
  expect runs_in("a 0 33 r--") fails :ragged_edge(_, 33)
  expect runs_in("a 0 5 r--\nb 5 27 rw-") fails :ragged_edge(_, 5)
}

test "a range can only move by a multiple of the smallest window" {
  expect runs_in("a 256 256 r-- -> {each(128, 257)}") fails :misaligned_target(_)
  expect runs_in("a 288 32 r-- -> {each(32, 544)}") succeeds
}

test "there can be as many mappings as windows" {
  lines = List.filled_by(9, i => "a {i}K 1K r-- -> 0")
  expect runs_in(lines[..8].join("\n")).size == 9
  expect runs_in(lines.join("\n")) fails :too_many_mappings
}
