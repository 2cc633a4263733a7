// What's known of a map before any padding is chosen, and the questions that each stage asks about
// some margins. None of it changes while the padding is chosen.
import ../budget { Effort, OutOfSteps, Searched, with_steps }
import ../joining { Guess, Joins }
import ../layout { Offsets }
import ../memory_map { MemoryMap, Range }
import ../packing
import ../padding { Paddable }
import ../padding_check
import ../plan { Misfit }
import ../pools
import ../room { Margin }
import ./margins { Margins }

pub type Survey {
  pub readonly map: read MemoryMap,
  pub readonly steps: Int,
  pub readonly fits_unpadded: List<Bool>,  // for each task
  prospects: Map<Int, Prospect>,           // for each pooled range, by its line
}

pub fn Survey.new(map: MemoryMap, misfits: [Misfit], steps: Int) -> Survey {
  var fits_unpadded = List.filled(map.tasks.size, true)
  for misfit in misfits { fits_unpadded[misfit.task] = false }
  Survey { map, steps, fits_unpadded, prospects: prospects_in(map) }
}

// The most that a pooled range could get from its pool.
data Prospect { level: Int, room: Margin }

fn prospects_in(map: MemoryMap) -> Map<Int, Prospect> {
  (buffers, free) = (pools.buffers_in(map), pools.free_memory(map))
  needed = pools.bytes_needed(map, buffers)
  var prospects = Map<Int, Prospect>()
  for buffer in buffers {
    spare = free[buffer.pool].bytes() - needed[buffer.pool]
    for piece in buffer.pieces {
      level = buffer.best_level(piece, free[buffer.pool], map.smallest)
      prospects[piece.range.line] = Prospect { level, room: Margin { below: spare, above: spare } }
    }
  }

  prospects
}

pub fn Survey.has_buffers(self) -> Bool { not @prospects.is_empty() }

pub fn Survey.pooled_ranges(self, task: Size) -> List<Range> {
  if not @has_buffers() { return [] }
  @map.ranges_of(@map.tasks[task]).filter(range => range.pooled is not none)
}

pub fn Survey.padded_ranges(self, task: Size, margins: Margins) -> List<Range> {
  @map.ranges_of(@map.tasks[task]).map(range => margins.padded(range))
}

// What `may_pad_shared` is for each try at a task. Padding a shared range may cost another task its
// fit, so if there are any, there's a second try without them.
pub fn Survey.tries_with_shared(self) -> List<Bool> {
  if @map.shared.is_empty() { [true] } else { [true, false] }
}

// Returns the task's ranges, each with the margin that it has and the most that it could have.
pub fn Survey.paddables(
  self,
  task: Size,
  margins: Margins,
  may_pad_shared: Bool,
) -> List<Paddable> {
  shared_lines = Set.of(@map.shared.map(range => range.line))
  @map.ranges_of(@map.tasks[task]).map(range => {
    is_shared = shared_lines.has(range.line)
    least = margins.of(range)

    // A range with no permissions is a guard, which only keeps padding out.
    is_fixed = not range.permissions.allow_any() or (is_shared and not may_pad_shared)
    most = if is_fixed { least } else { @room_for(range, task, margins, is_shared) }
    Paddable { range, least, most }
  })
}

// The room that the other tasks leave for one of this task's ranges.
fn Survey.room_for(self, range: Range, task: Size, margins: Margins, is_shared: Bool) -> Margin {
  var most = room.in_address_space(range)
  if @prospects.get(range.line) is some(prospect) { most = most.within(prospect.room) }
  for position, other_task in @map.tasks {
    if position == task { continue }
    for other in other_task.ranges {
      margin = margins.of(other)
      most = most.within(room.beside_memory(range, other, margin))
      if is_shared {
        most = most.within(room.beside_addresses(range, other, margin))
      }
    }
  }

  most
}

pub fn Survey.best_guess(self, task: Size) -> Guess { @guess(task, :every_seam, [], 0) }

// Supposes that the task's pooled ranges get their best targets, but that those on the lines in
// `lowered` get no windows above `level`.
pub fn Survey.guess(self, task: Size, joins: Joins, lowered: [Int], level: Int) -> Guess {
  var apart = Offsets()
  for range in @pooled_ranges(task) {
    best = @prospects[range.line].level
    allowed = if lowered.has(range.line) { min(best, level) } else { best }
    layout.assume(edit apart, [range.line], allowed)
  }

  Guess { apart, joins }
}

// Whether the task would fit if its buffers got the best targets that their pools have. If it has
// none, that's just what the planner would ask of the padded map.
pub fn Survey.would_fit(self, task: Size, margins: Margins, edit effort: Effort) -> Bool {
  (ranges, guess) = (@padded_ranges(task, margins), @best_guess(task))
  if guess.apart.is_empty() {
    return effort.count(plan.fit(ranges, @map.smallest, @steps)) is :fitted(_)
  }

  effort.count(with_steps(@steps, budget => {
    guess.would_fit(ranges, @map.smallest, edit budget) catch OutOfSteps(_) { false }
  }))
}

// Places the whole padded map anew, which is slow. The answer is none if a pool would fail.
pub fn Survey.misfits_once_placed(self, margins: Margins) -> Searched<List<Size>?> {
  searched = packing.place(padding_check.paste(@map, margins.changes(@map)), @steps)
  Searched { answer: searched.answer.misfits(), effort: searched.effort }
}
