// Buffers that touch at their addresses can share windows if they touch in memory too. They have
// to, if they meet partway through a slice. So it's worth trying to place them as one.
import ./board { Level, window_count }
import ./budget { Budget }
import ./layout { Offsets }
import ./memory_map { MemoryMap, Range }
import ./pools { Buffer, Piece }
import ./search

// Whether one window could hold both ranges, if they were placed as one.
pub fn could_be_joined(a: Range, b: Range) -> Bool {
  a.pooled is some(pooled) and a.permissions == b.permissions and b.pooled?.pool == pooled.pool
}

fn are_joinable(range: Range, next: Range) -> Bool {
  range.end == next.start and could_be_joined(range, next)
}

fn starts_ragged(range: Range, smallest: Level) -> Bool {
  range.start % layout.finest_slice(smallest) != 0
}

// Which ranges that touch are supposed to be placed as one.
pub type Joins = every_seam | ragged_seams

// How a task's pooled ranges are supposed to be placed. `apart` has an offset for each.
pub data Guess { apart: Offsets = Map(), joins: Joins = :every_seam }

// Padding decides which ranges touch, so this is asked anew for each. They have to be in order of
// address.
pub fn Guess.offsets(self, ranges: [Range], smallest: Level) -> Offsets {
  if @apart.is_empty() { return Offsets() }
  var offsets = copy @apart
  for index in 1..ranges.size {
    (range, next) = (ranges[index - 1], ranges[index])
    if are_joinable(range, next) and (@joins is :every_seam or starts_ragged(next, smallest)) {
      offsets[next.line] = offsets[range.line]
    }
  }

  offsets
}

// Whether the ranges would fit if the guess came true.
pub fn Guess.would_fit(self, ranges: [Range], smallest: Level, edit budget: Budget) -> Bool {
  budget.spend(ranges.size)
  offsets = @offsets(ranges, smallest)
  search.count_windows(ranges, offsets, smallest, window_count, edit budget) is not none
}

// A task wants the buffer `upper` to begin where `lower` ends. Both are positions in a list of
// buffers.
pub data Seam {
  lower: Size,
  upper: Size,
  is_local: Bool,   // each has just one range, and those are in the same section
  is_named: Bool,   // either has an `as`
  is_ragged: Bool,  // they meet partway through a slice
}

// Returns seams that can all be made at once. Where tasks disagree, the first has its way.
pub fn seams_in(map: MemoryMap, buffers: [Buffer]) -> List<Seam> {
  shared_lines = Set.of(map.shared.map(range => range.line))
  owners = reachable_pieces(map, buffers)
  var seams = List<Seam>(), runs = Runs(buffers.size)
  for task in map.tasks {
    ranges = map.ranges_of(task)
    for index in 1..ranges.size {
      (range, next) = (ranges[index - 1], ranges[index])
      if not are_joinable(range, next) { continue }
      lower = owners.get(range.line) else continue
      upper = owners.get(next.line) else continue

      // A smaller range of a named buffer ends inside it, where no other can begin.
      if range.size() < buffers[lower].size or not runs.link(lower, upper) { continue }
      is_local = buffers[lower].pieces.size == 1
        and buffers[upper].pieces.size == 1
        and shared_lines.has(range.line) == shared_lines.has(next.line)
      is_named = range.pooled?.buffer is not none or next.pooled?.buffer is not none
      is_ragged = starts_ragged(next, map.smallest)
      seams.push(Seam { lower, upper, is_local, is_named, is_ragged })
    }
  }

  seams
}

// Returns the buffer of each line that a window could send where the buffer's first range goes.
fn reachable_pieces(map: MemoryMap, buffers: [Buffer]) -> Map<Int, Size> {
  var owners = Map<Int, Size>()
  for index, buffer in buffers {
    for piece in buffer.reachable(map.smallest) { owners[piece.range.line] = index }
  }

  owners
}

// Returns the buffers with each run of them made into one, which takes the place of its lowest.
pub fn joined(buffers: [Buffer], seams: [Seam]) -> List<Buffer> {
  above = Map.of(seams, seam => (seam.lower, seam.upper))
  uppers = Set.of(seams.map(seam => seam.upper))
  var runs = List<Buffer>()
  for lowest, buffer in buffers {
    if uppers.has(lowest) { continue }
    var run = copy buffer, top = lowest
    while above.get(top) is some(next) {
      run.pieces.append(buffers[next].pieces.map(piece => Piece { ..piece, at: run.size }))
      run.size += buffers[next].size
      top = next
    }

    runs.push(run)
  }

  runs
}

// The ways to cut runs, by leaving out some of their seams. A ragged one can't be left out.
pub type Cuts { ragged: List<Seam>, optional: List<Seam> }

pub fn Cuts.new(seams: [Seam]) -> Cuts {
  Cuts {
    ragged: seams.filter(seam => seam.is_ragged),
    optional: seams.filter(seam => not seam.is_ragged),
  }
}

pub fn Cuts.count(self) -> Int { 1 << min(@optional.size, 62) }

// Each turn below the count is one of the ways.
pub fn Cuts.seams_kept(self, turn: Int) -> List<Seam> {
  // An odd factor shuffles the turns, so that the first few already vary every seam.
  bits = u64(turn) *% 0x9e37_79b9_7f4a_7c15
  var kept = copy @ragged
  for index, seam in @optional {
    if (bits >> (index % 64)) & 1 == 1 { kept.push(seam) }
  }

  kept
}

// The runs of buffers so far: the highest of each by its lowest, and the other way around.
type Runs { highest: List<Size?>, lowest: List<Size?> }

fn Runs.new(count: Size) -> Runs {
  alone = List<Size?>.filled_by(count, index => index)
  Runs { highest: alone, lowest: alone }
}

// Returns false, and does nothing, if either side is taken or it would make a ring.
fn Runs.link(edit self, lower: Size, upper: Size) -> Bool {
  first = @lowest[lower] else return false
  last = @highest[upper] else return false
  if first == upper { return false }
  (@lowest[lower], @highest[upper]) = (none, none)
  (@highest[first], @lowest[last]) = (last, first)
  true
}
