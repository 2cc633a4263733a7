// Places buffers in the usual way by hand. NOTES.md describes it, and promises that the planner
// does as well.
import ../pools { Load, Spots }

// Whether a buffer takes up just its own bytes, or all of the power of two that it's rounded to.
pub type Footprint = own_size | rounded_size

pub fn spots(load: Load, footprint: Footprint) -> Spots {
  var free = copy load.free, found = Spots.filled(load.buffers.size, none)
  for index in load.every_buffer().sorted_by(index => -load.buffers[index].size) {
    buffer = load.buffers[index]
    level = max((buffer.size - 1).bit_width(), load.map.smallest)
    size = if footprint is :rounded_size { 1 << level } else { buffer.size }
    spot = free[buffer.pool].lowest(size, buffer.anchor(), level) else continue
    free[buffer.pool].occupy(spot, size)
    found[index] = spot
  }

  found
}
