// What each pool has to offer.
import ./memory_map { Pool, Range }

// The memory `start..end`.
pub data Span { start: Int, end: Int }

pub fn Span.size(self) -> Int { @end - @start }

// Returns the parts of the pool that none of the ranges goes to, lowest first.
pub fn free_memory(pool: Pool, ranges: [Range]) -> List<Span> {
  var taken = List<Span>()
  for range in ranges {
    span = Span { start: range.target, end: range.target + range.size() }
    if span.start < pool.end and pool.start < span.end { taken.push(span) }
  }

  var free = List<Span>(), start: Int = pool.start
  for span in taken.sorted_by(span => span.start) {
    if start < span.start { free.push(Span { start, end: span.start }) }
    start = max(start, span.end)
  }

  if start < pool.end { free.push(Span { start, end: pool.end }) }
  free
}

pub fn free_bytes(pool: Pool, ranges: [Range]) -> Int {
  free_memory(pool, ranges).sum(span => span.size())
}
