// Helpers that write requests for tests.
import ./map_file
import ./memory_map { Range }

// Reads ranges as they're written in a map.
pub fn ranges_in(lines: Str) -> List<Range> { map_file.parse("task t\n{lines}").tasks[0].ranges }
