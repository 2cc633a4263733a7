// Words the reasons that there's no plan.
import ./board { window_count }
import ./layout
import ./memory_map { MemoryMap, Range }
import ./notation { hex, size_text }
import ./plan { Misfit, Reason }
import ./pools { FailedPool, Trouble }

pub fn refusal_text(map: MemoryMap, misfits: [Misfit]) -> Text {
  claim result.starts_with("No plan was found.\n")

  var text = "No plan was found.\n\n"
  for misfit in misfits {
    task = map.tasks[misfit.task]
    text.add("task {task.name}: {reason_text(map, misfit.reason)}\n")
    if misfit.reason is :too_many_windows(_) { text.add(alignment_hints(map.ranges_of(task))) }
  }

  text + "\n"
}

pub fn no_room_text(map: MemoryMap, failed_pools: [FailedPool]) -> Text {
  claim result.starts_with("No plan was found.\n")

  var text = "No plan was found.\n\n"
  for failed in failed_pools {
    text.add("pool {map.pools[failed.pool].name}: {trouble_text(failed.trouble)}\n")
  }

  text + "\n"
}

// What ends a refusal if the steps cut any search short.
pub const steps_ran_out = "\nThe steps ran out. A larger --steps may do better.\n"

fn trouble_text(trouble: Trouble) -> Text {
  match trouble {
    :too_small(needed, free) =>
      "needs {needed.with_noun("byte", "bytes")}, " + "and has {free.with_commas()} free"
    :no_placement => "no placement was found"
  }
}

fn reason_text(map: MemoryMap, reason: Reason) -> Text {
  match reason {
    :obstacle(:misaligned_target(range)) => "{label(range)} can't go to {target_text(range)}, "
      + "since a window moves addresses by a multiple of {size_text(1 << map.smallest)}"
    :obstacle(:too_many_mappings) => "has more than {window_count} combinations of relocation and "
      + "permissions, and each needs a window"
    :obstacle(:ragged_edge(range, edge)) => "{label(range)} has an edge at {hex(edge)}, "
      + "and slices begin at multiples of {size_text(layout.finest_slice(map.smallest))}"
    :too_many_windows(some(needed)) => "needs {needed} windows, and the board has {window_count}"
    :too_many_windows(none) => "needs more than the board's {window_count} windows"
    :out_of_steps => "the search ran out of steps, so a plan may exist. Try a larger --steps"
  }
}

// Names the ranges whose targets keep them from having windows as large as they are.
fn alignment_hints(ranges: [Range]) -> Text {
  var text = ""
  for range in ranges {
    largest = 1 << layout.largest_level(range.mapping())
    if largest >= range.size() { continue }
    text.add("  {label(range)} is {size_text(range.size())}, but its target's alignment ")
    text.add("limits its windows to {size_text(largest)}\n")
  }

  text
}

// With no plan, no placement is printed. A buffer's target always suits its first range.
fn target_text(range: Range) -> Text {
  if range.pooled is none { hex(range.target) } else { "the target of its buffer's first range" }
}

fn label(range: Range) -> Text { "{range.name} (line {range.line})" }
