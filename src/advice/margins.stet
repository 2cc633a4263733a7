// Padding for a whole map, while it's still being chosen.
import ../memory_map { MemoryMap, Range }
import ../padding { Paddable }
import ../padding_check { Change, Changes }
import ../room { Margin }

// By the line of each range that's padded.
pub type Margins { by_line: Map<Int, Margin> }

pub fn Margins.new() -> Margins { Margins { by_line: Map() } }

pub fn Margins.of(self, range: Range) -> Margin { @by_line.get(range.line) else Margin {} }

pub fn Margins.pads(self, range: Range) -> Bool { @by_line.has(range.line) }

pub fn Margins.line_count(self) -> Size { @by_line.size }

// An empty margin changes nothing.
pub fn Margins.add(edit self, range: Range, margin: Margin) {
  if margin.bytes() > 0 { @by_line[range.line] = margin }
}

pub fn Margins.remove(edit self, range: Range) { _ = @by_line.swap_remove(range.line) }

// Returns these margins, with those that were found for a task's ranges.
pub fn Margins.and_found(self, ranges: [Paddable], found: [Margin]) -> Margins {
  var margins = copy self
  for index, margin in found { margins.add(ranges[index].range, margin) }
  margins
}

pub fn Margins.padded(self, range: Range) -> Range { room.padded(range, @of(range)) }

// They're in the order of the map's lines.
pub fn Margins.changes(self, map: MemoryMap) -> Changes {
  to_pad = map.all_ranges().filter(range => @pads(range)).sorted_by(range => range.line)
  Map.of(to_pad, range => (range.line, Change { range, padded: @padded(range) }))
}
