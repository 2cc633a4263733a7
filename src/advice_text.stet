// Words suggested padding, as lines that can replace the map's.
import ./map_format
import ./memory_map { Range }
import ./notation { hex, size_text }
import ./padding_check { Advice, Change }
import ./printing { Line, add_line, has_whole_lines, is_one_line }
import ./room { Margin }

pub const no_padding = "No padding was found that would help.\n"

pub fn describe(suggested: Advice) -> Text {
  claim shows(result, suggested)

  changes = suggested.changes.values()
  if changes.is_empty() { return no_padding }

  name_width = changes.map(change => change.padded.name.size).max() else 0
  size_width = changes.map(change => size_text(change.padded.size()).size).max() else 0
  var text = ""
  add_line(edit text, heading(suggested))
  for index, change in changes {
    invariant has_whole_lines(text) and lists(text.bytes.line_list(), suggested, index)

    add_line(edit text, replacement(change, name_width, size_width))
  }

  add_line(
    edit text,
    "Padding gives access to more memory. If that memory is spare, put these lines in the map.",
  )
  text
}

fn heading(suggested: Advice) -> Text {
  claim is_one_line(result) and names_unhelped(result, suggested)

  bytes = suggested.changes.values().sum(change => change.margin().bytes())
  var text = "With {bytes.with_noun("byte", "bytes")} of padding, every task"
  spec opening = text.bytes
  for index, task in suggested.unhelped {
    invariant is_one_line(text) and text == opening + exceptions(suggested, index)

    text.add(if index == 0 { " but " } else { ", " })
    text.add(suggested.map.tasks[task].name)
  }

  text + " would fit:"
}

fn replacement(change: Change, name_width: Int, size_width: Int) -> Text {
  proved require change.padded.pooled is none or change.padded.target == change.padded.start
  claim is_one_line(result) and replaces(result, change)

  range = change.padded
  var line = Line.indented()
  line.add(range.name, name_width + 2)
  line.add(hex(range.start), 12)
  line.add(size_text(range.size()), size_width + 2)
  line.add(range.permissions.letters(), 5)
  add_memory(edit line, range)
  spec code = line.text.bytes
  comment = " line {change.range.line}: {margin_text(change.margin())}"
  text = line.end("#" + comment)
  prove text.bytes.find('#') == code.size
  prove text.bytes.cut('#').0 == code and text.bytes.cut('#').1 == comment.bytes
  text
}

// Adds the words that say where the range's memory is, and two spaces.
fn add_memory(edit line: Line, range: Range) {
  pooled = range.pooled else {
    line.add("->")
    line.add(hex(range.target), 12)
    return
  }

  line.add("in")
  if pooled.buffer is some(buffer) {
    line.add(pooled.pool)
    line.add("as")
    line.add(buffer, buffer.size + 2)
  } else {
    line.add(pooled.pool, pooled.pool.size + 2)
  }
}

fn margin_text(margin: Margin) -> Text {
  claim is_one_line(result)

  if margin.above == 0 { return "{size_text(margin.below)} more below" }
  if margin.below == 0 { return "{size_text(margin.above)} more above" }
  "{size_text(margin.below)} more below, {size_text(margin.above)} more above"
}

// The rest of this file is what the text has to say.

// Between its first line and its last, it has one for each change, and no others.
pub spec fn shows(text: [u8], suggested: Advice) -> Bool {
  if suggested.changes.is_empty() { return text == "No padding was found that would help.\n" }
  lines = text.line_list()
  lines.size > 0 and lists(lines[..lines.size - 1], suggested, suggested.changes.size)
}

// The lines are a heading, and then the first `count` changes.
spec fn lists(lines: [[u8]], suggested: Advice, count: Int) -> Bool {
  changes = suggested.changes.entry_list()
  0 <= count <= changes.size
    and lines.size == count + 1
    and names_unhelped(lines[0], suggested)
    and every index in 0..count { replaces(lines[index + 1], changes[index].value) }
}

spec fn names_unhelped(line: [u8], suggested: Advice) -> Bool {
  line.ends_with(", every task" + exceptions(suggested, suggested.unhelped.size) + " would fit:")
}

// Names the first `count` of the tasks that aren't helped, as in " but a, b".
spec fn exceptions(suggested: Advice, count: Int) -> [u8] {
  if count <= 0 or count > suggested.unhelped.size { return [] }
  name = suggested.map.tasks[suggested.unhelped[count - 1]].name.bytes
  if count == 1 { " but " + name } else { exceptions(suggested, count - 1) + ", " + name }
}

// In a map, the line would be read as the padded range. Its comment says which line to replace.
spec fn replaces(line: [u8], change: Change) -> Bool {
  map_format.kind_of(line) is :range
    and map_format.spells_range(line, change.padded)
    and line.cut('#').1 is some(comment)
    and comment.starts_with(" line " + signed_decimal(change.range.line) + ":")
}
