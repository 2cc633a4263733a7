// What's to be placed in each pool, and the memory that's free for it.
import ./board { Edge, Level, address_bits }
import ./memory_map { MemoryMap, Pool, Range }
import ./pool_check { Targets }

// Ranges that are placed together. `pool` is a position in the map's list of pools.
pub data Buffer { pool: Size, size: Int, pieces: List<Piece> }

// A range that begins `at` bytes into its buffer. That's 0, unless buffers were joined.
pub data Piece { range: Range, at: Int = 0 }

// The range is relocated by the distance from this to its buffer's spot.
pub fn Piece.anchor(self) -> Int { @range.start - @at }

// They're in the order of their first ranges, and each one's ranges are in the map's order.
pub fn buffers_in(map: MemoryMap) -> List<Buffer> {
  var pool_positions = Map<Text, Size>()
  for position, pool in map.pools { pool_positions[pool.name] = position }

  var buffers = List<Buffer>(), named = Map<Text, Size>()
  for range in map.pooled_ranges() {
    pooled = range.pooled else panic("it's one of the pooled ranges")
    count = buffers.size
    position = if pooled.buffer is some(name) { named.get_or_insert(name, count) } else { count }
    if position == count {
      buffers.push(Buffer { pool: pool_positions[pooled.pool], size: 0, pieces: [] })
    }

    buffers[position].size = max(buffers[position].size, range.size())
    buffers[position].pieces.push(Piece { range })
  }

  buffers
}

// A buffer's spot always suits its first range.
pub fn Buffer.anchor(self) -> Int { @pieces[0].anchor() }

// Returns the pieces that a window could reach at such a spot.
pub fn Buffer.reachable(self, smallest: Level) -> List<Piece> {
  @pieces.filter(piece => (piece.anchor() - @anchor()) % (1 << smallest) == 0)
}

// The level of the largest window that one of its ranges could have, if the buffer had the pool's
// free memory to itself and a target that suited its first range.
pub fn Buffer.best_level(self, piece: Piece, free: FreeMemory, smallest: Level) -> Int {
  from_first = (piece.anchor() - @anchor()).trailing_zeros()
  if from_first < smallest { return from_first }

  var level: Int = smallest
  while level < address_bits and free.lowest(@size, piece.anchor(), level + 1) is not none {
    level += 1
  }

  level
}

// Returns a number for each pool.
pub fn bytes_needed(map: MemoryMap, buffers: [Buffer]) -> List<Int> {
  var needed = List.filled(map.pools.size, 0)
  for buffer in buffers { needed[buffer.pool] += buffer.size }
  needed
}

// Where each buffer begins, or none if no room was found for it.
pub type Spots = List<Int?>

// Returns none unless every buffer has a spot.
pub fn targets_at(buffers: [Buffer], spots: Spots) -> Targets? {
  var targets = Targets()
  for index, buffer in buffers {
    for piece in buffer.pieces { targets[piece.range.line] = (try spots[index]) + piece.at }
  }

  targets
}

// Buffers to be placed, and the memory that's free for them in each of the map's pools.
pub data Load { map: read MemoryMap, buffers: [Buffer], free: [FreeMemory] }

pub fn Load.every_buffer(self) -> List<Size> { List.filled_by(@buffers.size, index => index) }

// Why a pool's buffers got no targets.
pub type Trouble = too_small(needed: Int, free: Int) | no_placement

// `pool` is a position in the map's list of pools.
pub data FailedPool { pool: Size, trouble: Trouble }

pub fn Load.failed_pools(self, spots: Spots) -> List<FailedPool> {
  var is_stuck = List.filled(@free.size, false)
  for index, buffer in @buffers {
    if spots[index] is none { is_stuck[buffer.pool] = true }
  }

  var failed = List<FailedPool>()
  for pool, needed in bytes_needed(@map, @buffers) {
    free = @free[pool].bytes()
    if needed > free {
      failed.push(FailedPool { pool, trouble: :too_small(needed, free) })
    } else if is_stuck[pool] {
      failed.push(FailedPool { pool, trouble: :no_placement })
    }
  }

  failed
}

// The memory `start..end`.
data Span { start: Edge, end: Edge }

fn Span.lowest(self, size: Int, anchor: Int, level: Int) -> Int? {
  start = @start + ((anchor - @start) & ((1 << level) - 1))
  if start + size <= @end { start } else { none }
}

// What's left of a pool, lowest first.
pub type FreeMemory { spans: List<Span> }

// Returns what the ranges with fixed targets leave of each pool.
pub fn free_memory(map: MemoryMap) -> List<FreeMemory> {
  if map.pools.is_empty() { return [] }
  fixed = map.all_ranges().filter(range => range.pooled is none)
  taken = fixed.map(range => Span { start: range.target, end: range.target + range.size() })
  map.pools.map(pool => FreeMemory(pool, taken))
}

fn FreeMemory.new(pool: Pool, taken: [Span]) -> FreeMemory {
  var spans = List<Span>(), start: Int = pool.start
  inside = taken.filter(span => span.start < pool.end and pool.start < span.end)
  for span in inside.sorted_by(span => span.start) {
    if start < span.start { spans.push(Span { start, end: span.start }) }
    start = max(start, span.end)
  }

  if start < pool.end { spans.push(Span { start, end: pool.end }) }
  FreeMemory { spans }
}

pub fn FreeMemory.bytes(self) -> Int { @spans.sum(span => span.end - span.start) }

pub fn FreeMemory.span_count(self) -> Size { @spans.size }

// Returns the lowest spot for `size` bytes that's a multiple of 2^level away from `anchor`.
pub fn FreeMemory.lowest(self, size: Int, anchor: Int, level: Int) -> Int? {
  for span in @spans {
    // Most gaps in a tight pool are too small, and this is the quickest way to pass them.
    if span.end - span.start < size { continue }
    if span.lowest(size, anchor, level) is some(start) { return start }
  }

  none
}

// The same, but no lower than `floor`.
pub fn FreeMemory.lowest_from(self, floor: Int, size: Int, anchor: Int, level: Int) -> Int? {
  for span in @spans[@spans.partition_point(span => span.end <= floor)..] {
    rest = Span { ..span, start: max(span.start, floor) }
    if rest.lowest(size, anchor, level) is some(start) { return start }
  }

  none
}

// Returns just the gaps that have such a spot.
pub fn FreeMemory.holding(self, size: Int, anchor: Int, level: Int) -> FreeMemory {
  FreeMemory { spans: @spans.filter(span => span.lowest(size, anchor, level) is not none) }
}

// Those bytes have to be free.
pub fn FreeMemory.occupy(edit self, start: Int, size: Int) {
  index = @spans.partition_point(span => span.end <= start)
  span = @spans[index]
  if start + size < span.end {
    @spans[index].start = start + size
    if span.start < start { @spans.insert(index, Span { ..span, end: start }) }
  } else if span.start < start {
    @spans[index].end = start
  } else {
    _ = @spans.remove(index)
  }
}
