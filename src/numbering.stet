// Gives each task's windows their numbers, so that switches take few writes. Each task in turn gets
// the best numbering for its neighbors as they are, which needn't be the best for all tasks at
// once.
import ./board { Settings, Window, slice_count, window_count }
import ./memory_map { Switch }

// Most maps stop improving after two rounds.
const max_rounds = 8

// Each task's windows go from the lowest priority to the highest.
pub fn assign(windows: [List<Window>], switches: [Switch]) -> List<Settings> {
  claim result.size == windows.size

  neighbors = neighbors_of_each(windows.size, switches)
  var settings = assign_in_turn(windows, neighbors)
  for _ in 0..max_rounds {
    var has_improved = false
    for task, own in windows {
      tallies = tally(settings, neighbors[task])
      better = arrange(own, tallies)
      if total_writes(better, tallies) < total_writes(settings[task], tallies) {
        settings[task] = better
        has_improved = true
      }
    }

    if not has_improved { break }
  }

  settings
}

// A task is listed once for each switch to or from it. A switch from * stands for one from each
// other task, and any of those that the map also lists counts only where it first comes.
fn neighbors_of_each(task_count: Size, switches: [Switch]) -> List<List<Size>> {
  may_repeat = Set.of(switches.filter(switch => switch.from is none).map(switch => switch.to))
  var neighbors = List.filled(task_count, List<Size>()), counted = Set<(Size, Size)>()
  for switch in switches {
    (first, end) = if switch.from is some(from) { (from, from + 1) } else { (0, task_count) }
    for from in first..end {
      if from == switch.to { continue }
      if may_repeat.has(switch.to) and not counted.add((from, switch.to)) { continue }
      neighbors[from].push(switch.to)
      neighbors[switch.to].push(from)
    }
  }

  neighbors
}

// Makes a first numbering, in which each task only looks at those before it.
fn assign_in_turn(windows: [List<Window>], neighbors: [List<Size>]) -> List<Settings> {
  claim result.size == windows.size

  var settings = List<Settings>(), is_spare = [true; window_count]
  for task, own in windows {
    var earlier = neighbors[task].filter(other => other < task)

    // Tasks that never follow each other may both follow a later one, so they should still agree.
    if earlier.is_empty() and task > 0 { earlier.push(task - 1) }

    var tallies = tally(settings, earlier)
    for number, edit counts in tallies { counts.is_spare = is_spare[number] }
    numbered = arrange(own, tallies)
    for number, window in numbered {
      if not is_spare[number] or not window.is_on() { continue }
      is_spare[number] = false
      for edit other in settings { other[number] = Window { ..window, control: 0 } }
    }

    settings.push(numbered)
  }

  settings
}

// How many of a task's neighbors have each value in one window's registers.
type Tally {
  neighbors: Int = 0,
  bases: Map<u32, Int> = Map(),
  targets: Map<u32, Int> = Map(),
  controls: Map<u32, Int> = Map(),
  is_spare: Bool = false,  // no task uses it yet, so all can hold any base and target there
}

fn tally(settings: [Settings], neighbors: [Size]) -> List<Tally> {
  var tallies = List.filled(window_count, Tally { neighbors: neighbors.size })
  for neighbor in neighbors {
    for number, window in settings[neighbor] {
      tallies[number].bases.increment(window.base)
      tallies[number].targets.increment(window.target)
      tallies[number].controls.increment(window.control)
    }
  }

  tallies
}

// Counts the writes to this window in all of the task's switches.
fn Tally.writes(self, window: Window) -> Int {
  to_control = @differing(@controls, window.control)
  if @is_spare { return to_control }
  @differing(@bases, window.base) + @differing(@targets, window.target) + to_control
}

fn Tally.differing(self, counts: Map<u32, Int>, value: u32) -> Int {
  @neighbors - (counts.get(value) else 0)
}

// A window that's off can keep any base and target, so it keeps those that most neighbors have.
fn Tally.idle_window(self) -> Window {
  Window { base: commonest(@bases), target: commonest(@targets), control: 0 }
}

fn commonest(counts: Map<u32, Int>) -> u32 {
  var best = u32(0), most = 0
  for value, count in counts {
    if count > most { (best, most) = (value, count) }
  }

  best
}

fn total_writes(settings: Settings, tallies: [Tally]) -> Int {
  var total = 0
  for number, window in settings { total += tallies[number].writes(window) }
  total
}

// Giving a number to a window or leaving it off, and the writes that it and the higher numbers
// take.
data Choice { window: Int?, writes: Int }

// Returns the numbering that takes the fewest writes, of those that keep overlapping windows in
// order.
fn arrange(windows: [Window], tallies: [Tally]) -> Settings {
  require windows.size <= window_count

  // A set of windows has a bit for each. best[number][numbered] is what to do with a number if the
  // lower ones went to the windows in `numbered`, or none if the rest then don't fit.
  all = (1 << windows.size) - 1
  var best = List.filled(window_count + 1, List<Choice?>.filled(all + 1, none))
  best[window_count][all] = Choice { window: none, writes: 0 }
  beneath = List.filled_by(windows.size, index => overlapping(windows[..index], windows[index]))
  for number in reverse 0..window_count {
    writes = windows.map(window => tallies[number].writes(window))
    idle_writes = tallies[number].writes(tallies[number].idle_window())
    for numbered in 0..=all {
      var choice = best[number + 1][numbered].map(rest => {
        Choice { window: none, writes: idle_writes + rest.writes }
      })

      // On a tie, the first window that's left wins.
      for index in reverse 0..windows.size {
        if numbered & (1 << index) != 0 or beneath[index] & ~numbered != 0 { continue }
        rest = best[number + 1][numbered | (1 << index)] else continue
        total = writes[index] + rest.writes
        if choice is some(other) and other.writes < total { continue }
        choice = Choice { window: index, writes: total }
      }

      best[number][numbered] = choice
    }
  }

  var settings = [board.unused; window_count], numbered = 0
  for number in 0..window_count {
    choice = best[number][numbered] else panic("the windows fit in the order that they came in")
    if choice.window is some(index) {
      settings[number] = windows[index]
      numbered |= 1 << index
    } else {
      settings[number] = tallies[number].idle_window()
    }
  }

  settings
}

// Returns the set of `others` that take an address that the window takes too.
fn overlapping(others: [Window], window: Window) -> Int {
  own = slices_on(window)
  var set = 0
  for index, other in others {
    if slices_on(other).any(a => own.any(b => a.0 < b.1 and b.0 < a.1)) { set |= 1 << index }
  }

  set
}

// Returns where each one starts and ends.
fn slices_on(window: Window) -> List<(Int, Int)> {
  var slices = List<(Int, Int)>()
  for slice in 0..slice_count {
    start = window.base + slice * window.slice_size()
    if window.is_slice_on(slice) { slices.push((start, start + window.slice_size())) }
  }

  slices
}
