import ./map_file

// Returns each seam's buffers, which are numbered in the map's order.
fn seams_for(text: Str) -> List<(Int, Int)> {
  map = map_file.parse("pool p 0 1M\n{text}")
  seams_in(map, pools.buffers_in(map)).map(seam => (Int(seam.lower), Int(seam.upper)))
}

test "where tasks want the memory beside one buffer, the first gets it" {
  shared = "shared\ndata 1K 1500 rw- in p\n"
  (above, below) = ("bss 2524 548 rw- in p\n", "stack 0 1K rw- in p\n")
  expect seams_for("{shared}task a\n{above}task b\n{above}") == [(0, 1)]
  expect seams_for("{shared}task a\n{below}task b\n{below}{above}") == [(1, 0), (0, 3)]
}

test "ranges that one window couldn't hold aren't joined" {
  expect seams_for("task a\nx 0 1K rw- in p\ny 1K 1K r-- in p") == []
  expect seams_for("pool q 1M 1M\ntask a\nx 0 1K rw- in p\ny 1K 1K rw- in q") == []
  expect seams_for(
    "task a\nx 0 1K rw- in p as x\ntask b\nx 32 1K rw- in p as x\ny 1056 1K rw- in p"
  ) == []
}
