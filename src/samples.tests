// Helpers that write requests for tests.
import ./map_file
import ./memory_map { Range }

// Reads ranges as they're written in a map, and puts them in order as the planner does.
pub fn ranges_in(lines: Str) -> List<Range> {
  map = map_file.parse("task t\n{lines}")
  map.ranges_of(map.tasks[0])
}
