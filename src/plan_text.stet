// Words the paragraphs of a plan.
import ./board { Settings, Window, slice_count, window_count }
import ./memory_map { MemoryMap, Name, Range }
import ./notation { hex, size_text }
import ./plan_format { for_switch, for_task, for_windows, for_write, statement_of, statements_in }
import ./pools
import ./printing { Line, has_whole_lines, is_one_line, is_word }
import ./switching { Register, Write }

// Returns a paragraph for each pool.
pub fn pools_text(map: MemoryMap) -> Text {
  claim has_whole_lines(result)
    and statements_in(result) == plan_format.for_pools(map, map.pools.size)

  (placed, free) = (pools.bytes_needed(map, pools.buffers_in(map)), pools.free_memory(map))
  ranges = map.pooled_ranges()
  var text = ""
  for index, pool in map.pools {
    invariant has_whole_lines(text) and statements_in(text) == plan_format.for_pools(map, index)

    text.add(pool_text(pool.name, placed[index], free[index].bytes() - placed[index], ranges))
  }

  text
}

// `ranges` are those of every pool.
fn pool_text(name: Name, placed: Int, free: Int, ranges: [Range]) -> Text {
  claim has_whole_lines(result) and statements_in(result) == plan_format.for_pool(name, ranges)

  var text = ""
  add_line(edit text, pool_heading(name, placed, free))
  spec heading = statements_in(text)
  for index, range in ranges {
    invariant has_whole_lines(text)
      and statements_in(text) == heading + plan_format.for_targets(name, ranges, index)

    if range.pooled is some(pooled) and pooled.pool == name {
      add_line(edit text, target_row(range))
    }
  }

  add_line(edit text, "")
  text
}

fn pool_heading(name: Name, placed: Int, free: Int) -> Text {
  claim says(result, :pool(name.bytes + ":"))

  var line = Line()
  line.add("pool")
  line.add("{name}:")
  line.end("{placed.with_noun("byte", "bytes")} placed, {free.with_commas()} free")
}

fn target_row(range: Range) -> Text {
  claim says(result, plan_format.for_target(range))

  var line = Line.indented()
  line.add("line")
  line.add("{range.line}:")
  line.add(range.name)
  line.add("->")
  line.end(hex(range.target))
}

pub fn task_text(name: Name, settings: Settings) -> Text {
  claim has_whole_lines(result) and statements_in(result) == for_task(name, settings)

  var text = ""
  add_line(edit text, task_heading(name, settings.count(window => window.is_on())))
  add_line(edit text, column_headings())
  spec headings = statements_in(text)
  for number, window in settings {
    invariant has_whole_lines(text)
      and statements_in(text) == headings + for_windows(settings, number)

    add_line(edit text, window_row(number, window))
  }

  add_line(edit text, "")
  text
}

fn task_heading(name: Name, used: Int) -> Text {
  claim says(result, :task(name.bytes + ":"))

  var line = Line()
  line.add("task")
  line.add("{name}:")
  line.end("{used} of {window_count} windows")
}

const name_width = 8
const register_width = 12

fn column_headings() -> Text {
  claim says(result, :columns("BASE", "TARGET", "CONTROL"))

  var line = Line.indented()
  line.add("window", name_width)
  line.add("BASE", register_width)
  line.add("TARGET", register_width)
  line.add("CONTROL", register_width)
  line.end("size  access  slices")
}

fn window_row(number: Int, window: Window) -> Text {
  claim says(
    result,
    :window(
      "W" + signed_decimal(number),
      Int(window.base),
      Int(window.target),
      Int(window.control),
    ),
  )

  var line = Line.indented()
  line.add("W{number}", name_width)
  line.add(hex(window.base), register_width)
  line.add(hex(window.target), register_width)
  line.add(hex(window.control), register_width)
  line.end(explanation(window))
}

fn explanation(window: Window) -> Text {
  claim is_one_line(result)

  if not window.is_on() { return "off" }
  var text = size_text(window.size()).pad_end(6) + window.permissions().letters().pad_end(8)
  for slice in 0..slice_count {
    text.push(if window.is_slice_on(slice) { '#' } else { '.' })
  }

  text
}

// `from` is a task's name, or *.
pub fn switch_text(from: Str, to: Name, writes: [Write]) -> Text {
  proved require is_word(from)
  claim has_whole_lines(result) and statements_in(result) == for_switch(from, to, writes)

  var text = ""
  add_line(edit text, switch_heading(from, to, writes.size))
  for index, write in writes {
    invariant has_whole_lines(text) and statements_in(text) == for_switch(from, to, writes[..index])

    add_line(edit text, write_row(write))
  }

  add_line(edit text, "")
  text
}

fn switch_heading(from: Str, to: Name, count: Size) -> Text {
  proved require is_word(from)
  claim says(result, :switch(from, to.bytes + ":"))

  var line = Line()
  line.add("switch")
  line.add(from)
  line.add("->")
  line.add("{to}:")
  line.end(count.with_noun("write", "writes"))
}

fn write_row(write: Write) -> Text {
  claim says(result, for_write(write))

  var line = Line.indented()
  line.add("W{write.window}.{register_name(write.register)}")
  line.add("=")
  line.end(hex(write.value))
}

table register_name(register: Register) -> Str {
  :base    => "BASE"
  :target  => "TARGET"
  :control => "CONTROL"
}

pub fn closing_text(boundaries: Int) -> Text {
  claim has_whole_lines(result) and statements_in(result) == []

  count = boundaries.with_noun("boundary", "boundaries")
  var line = Line(), text = ""
  line.add("Checked")
  add_line(edit text, line.end("at {count}: every address gets exactly what the map asks for."))
  text
}

fn add_line(edit text: Text, line: Str) {
  proved require has_whole_lines(text) and is_one_line(line)
  claim has_whole_lines(text)
  claim statements_in(text) == statements_in(old text) + statement_of(line.bytes.word_list())

  printing.add_line(edit text, line)
}

spec fn says(line: [u8], statement: plan_format.Statement) -> Bool {
  is_one_line(line) and statement_of(line.word_list()) == [statement]
}
