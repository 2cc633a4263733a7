// Words the reasons that there's no plan, and the padding that would help.
import unicode
import ./board { window_count }
import ./layout
import ./memory_map { MemoryMap, Range }
import ./notation { hex, size_text }
import ./padding_check { Advice }
import ./plan { Misfit, Reason }
import ./room

fn indented_table(rows: [List<Text>]) -> Text {
  unicode.format_table(rows, []).lines().map(line => "  {line}\n").join("")
}

pub fn refusal_text(map: MemoryMap, misfits: [Misfit]) -> Text {
  var text = "No plan was found.\n\n"
  for misfit in misfits {
    task = map.tasks[misfit.task]
    text.add("task {task.name}: {reason_text(map, misfit.reason)}\n")
    if misfit.reason is :too_many_windows(_) { text.add(alignment_hints(map.ranges_of(task))) }
  }

  text + "\n"
}

fn reason_text(map: MemoryMap, reason: Reason) -> Text {
  match reason {
    :obstacle(:misaligned_target(range)) => "{label(range)} can't go to {hex(range.target)}, "
      + "since a window moves addresses by a multiple of {size_text(1 << map.smallest)}"
    :obstacle(:too_many_mappings) => "has more than {window_count} combinations of relocation and "
      + "permissions, and each needs a window"
    :obstacle(:ragged_edge(range, edge)) => "{label(range)} has an edge at {hex(edge)}, "
      + "and slices begin at multiples of {size_text(layout.finest_slice(map.smallest))}"
    :too_many_windows(some(needed)) => "needs {needed} windows, and the board has {window_count}"
    :too_many_windows(none) => "needs more than the board's {window_count} windows"
    :out_of_steps => "the search ran out of steps, so a plan may exist. Try a larger --steps"
  }
}

// Names the ranges whose targets keep them from having windows as large as they are.
fn alignment_hints(ranges: [Range]) -> Text {
  var text = ""
  for range in ranges {
    largest = 1 << layout.largest_level(range.mapping())
    if largest >= range.size() { continue }
    text.add("  {label(range)} is {size_text(range.size())}, but its target's alignment ")
    text.add("limits its windows to {size_text(largest)}\n")
  }

  text
}

fn label(range: Range) -> Text { "{range.name} (line {range.line})" }

// Each padded range is written as a line that can replace the map's.
pub fn advice_text(suggested: Advice) -> Text {
  if suggested.changes.is_empty() { return "No padding was found that would help.\n" }

  var rows = List<List<Text>>()
  for _, change in suggested.changes {
    range = change.padded
    rows.push([
      range.name,
      hex(range.start),
      size_text(range.size()),
      range.permissions.letters(),
      "-> {hex(range.target)}",
      "# line {range.line}: {margin_text(change.margin())}",
    ])
  }

  bytes =
    suggested.changes.values().sum(change => change.margin().bytes()).with_noun("byte", "bytes")
  left_out = suggested.unhelped.map(task => suggested.map.tasks[task].name).join(", ")
  who = if left_out.is_empty() { "every task" } else { "every task but {left_out}" }
  "With {bytes} of padding, {who} would fit:\n{indented_table(rows)}"
    + "Padding gives access to more memory. If that memory is spare, put these lines in the map.\n"
}

fn margin_text(margin: room.Margin) -> Text {
  var parts = List<Text>()
  if margin.below > 0 { parts.push("{size_text(margin.below)} more below") }
  if margin.above > 0 { parts.push("{size_text(margin.above)} more above") }
  parts.join(", ")
}
