// Helpers that spell out what the tool should print, and read back what it did.
import server/scenarios { CommandResult }
import ../board { Window }
import ../model { can_load }

// What the tool gives for a plan. Each task's table may stop after the last window that matters,
// and the rest then have to be all zeros.
pub fn planned(stdout: Str) -> CommandResult {
  paragraphs = stdout.split_text("\n\n").map(text => {
    var full = "{text}"
    if text.starts_with("task ") {
      for number in text.lines()[2..].size..8 {
        full.add("\n  W{number}      0x00000000  0x00000000  0x00000000  off")
      }
    }

    full
  })

  CommandResult { stdout: paragraphs.join("\n\n") }
}

// Returns the lines under a heading.
pub fn paragraph(stdout: Str, heading: Str) -> List<Text> {
  found = stdout.split_text("\n\n").first_where(text => text.starts_with(heading))
    else panic("{heading} wasn't printed")
  found.lines()[1..].map(line => "{line}")
}

pub fn register_value(word: Str) -> u32 {
  u32(word[2..].parse_digits(16) else panic("not hex: {word}"))
}

// Returns the registers in a task's table.
pub fn printed_settings(stdout: Str, task: Int) -> List<Window> {
  rows = paragraph(stdout, "task t{task}:")[1..]
  rows.map(row => {
    values = row.words().list()[1..4].map(register_value)
    Window { base: values[0], target: values[1], control: values[2] }
  })
}

pub fn make_printed_writes(stdout: Str, from: Str, to: Int, edit windows: List<Window>) {
  for line in paragraph(stdout, "switch {from} -> t{to}:") {
    [register, "=", value] = line.words().list() else panic("not a write: {line}")
    edit window = windows[register[1] - '0']
    match register[3..] {
      "BASE" => window.base = register_value(value)
      "TARGET" => window.target = register_value(value)
      "CONTROL" => window.control = register_value(value)
      else => panic("not a register: {line}")
    }

    if not can_load(window) { panic("the board can't load the window after {line}") }
  }
}

// Returns the names of the tasks that are said not to fit.
pub fn printed_misfits(stdout: Str) -> List<Text> {
  if not stdout.starts_with("No plan was found.") { return [] }
  stdout.lines().filter_map(line => line.strip_prefix("task ").map(rest => "{rest.cut(':').0}"))
}

pub fn has_failed_pool(run: CommandResult) -> Bool {
  run.exit_code == 1 and run.stdout.starts_with("No plan was found.\n\npool ")
}
