// A choice of targets, and how to tell the better of two.
import ../board { Level, window_count }
import ../budget { Effort, OutOfSteps, Searched, with_steps }
import ../memory_map { Range }
import ../pool_check { Targets }
import ../pools { Load, Spots }
import ../search

// What it costs to place a range and set up its task's search, in that search's steps.
pub const steps_per_range = 400

pub data Choice {
  targets: Targets,
  misfits: List<Size> = [],  // the tasks that don't fit with them
  windows: Int = 0,  // how many the others take in all
  is_lucky: Bool = false,  // it took random retries, so it may have far more windows than it needs
}

// Sees how the tasks do with these spots. Returns none unless every buffer has one.
pub fn Choice.of(load: Load, spots: Spots, steps: Int, edit effort: Effort) -> Choice? {
  var choice = Choice { targets: try pools.targets_at(load.buffers, spots) }
  placed = pool_check.with_targets(load.map, choice.targets)
  for index, task in placed.tasks {
    ranges = placed.ranges_of(task)
    effort.charge(steps_per_range * ranges.size)
    windows = effort.count(windows_for(ranges, placed.smallest, steps))
    if windows is some(count) { choice.windows += count } else { choice.misfits.push(index) }
  }

  choice
}

// The answer is none if they don't fit.
fn windows_for(ranges: [Range], smallest: Level, steps: Int) -> Searched<Int?> {
  with_steps(steps, budget => {
    search.count_windows(ranges, Map(), smallest, window_count, edit budget) catch OutOfSteps(_) {
      none
    }
  })
}

pub fn Choice.has_misfits(self) -> Bool { not @misfits.is_empty() }

// The other is better if more tasks fit, or as many with fewer windows.
pub fn Choice.keep_better(edit self, take other: Choice) {
  if (other.misfits.size, other.windows) < (@misfits.size, @windows) { self = other }
}
