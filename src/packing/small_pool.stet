// Decides whether a few buffers can be placed in their pool at all, whatever that does to the
// tasks.
//
// Any placement can be slid down until each buffer has the lowest spot above the one before it. So
// of all the orders for some of the buffers, only the one that ends lowest is worth going on from.
import ../board { Level }
import ../budget { Budget }
import ../pools { Buffer, FreeMemory }

// The work doubles with each buffer.
pub const most_buffers = 12

// The buffer that comes last in the best order for a set of them, and where it lies.
data Top { buffer: Size, start: Int, end: Int }

// Returns a spot for each buffer, or none if there's no placement.
pub fn spots(
  buffers: [Buffer],
  free: FreeMemory,
  smallest: Level,
  edit budget: Budget,
) -> List<Int>? {
  require 1 <= buffers.size <= most_buffers

  // Leaving out the gaps that a buffer can't use keeps a step short, however many there are.
  rooms = buffers.map(buffer => free.holding(buffer.size, buffer.anchor(), smallest))

  // A set of buffers has a bit for each.
  all = (1 << buffers.size) - 1
  var tops = List<Top?>.filled(all + 1, none)
  for set in 0..all {
    floor = if set == 0 { 0 } else { tops[set]?.end else continue }
    budget.spend(buffers.size)
    for index, buffer in buffers {
      larger = set | (1 << index)
      if larger == set { continue }
      start = rooms[index].lowest_from(floor, buffer.size, buffer.anchor(), smallest) else continue
      if tops[larger] is some(top) and top.end <= start + buffer.size { continue }
      tops[larger] = Top { buffer: index, start, end: start + buffer.size }
    }
  }

  var starts = List.filled(buffers.size, 0), left = all
  while left != 0 {
    top = try tops[left]
    starts[top.buffer] = top.start
    left ^= 1 << top.buffer
  }

  starts
}
