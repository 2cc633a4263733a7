// What someone who follows a printed plan is told to do. This is only for claims, and calls none of
// the code that prints a plan.
import ./board { Settings, window_count }
import ./memory_map { MemoryMap, Range, Switch }
import ./notation { number_in }
import ./plan { Plan }
import ./printing
import ./switching { Write }

// What a line says. Names are kept as they're spelled, so a task's has its colon.
pub spec type Statement =
  | pool(name: [u8])
  | target(line: [u8], name: [u8], Int?)
  | task(name: [u8])
  | columns([u8], [u8], [u8])
  | window(name: [u8], Int?, Int?, Int?)
  | switch(from: [u8], to: [u8])
  | write(register: [u8], value: Int?)
  | unknown

pub spec fn statements_in(text: [u8]) -> [Statement] {
  text.line_list().flat_map(line => statement_of(line.word_list()))
}

// Text can be read a piece at a time.
proof fn statements_join(first: [u8], second: [u8]) {
  about statements_in(first + second)

  require printing.has_whole_lines(first)

  claim statements_in(first + second) == statements_in(first) + statements_in(second)
}

// A blank line says nothing, and nor does the closing one. A heading's count is left out, and so
// are the columns that explain CONTROL.
pub spec fn statement_of(words: [[u8]]) -> [Statement] {
  if words.size == 0 or words[0] == "Checked" { return [] }
  if words.size >= 2 and words[0] == "pool" { return [:pool(words[1])] }
  if words.size >= 2 and words[0] == "task" { return [:task(words[1])] }
  if words.size == 3 and words[1] == "=" { return [:write(words[0], number_in(words[2]))] }
  if words.size == 5 and words[0] == "line" and words[3] == "->" {
    return [:target(words[1], words[2], number_in(words[4]))]
  }

  if words.size < 4 { return [:unknown] }
  if words[0] == "switch" and words[2] == "->" { return [:switch(words[1], words[3])] }
  if words[0] == "window" { return [:columns(words[1], words[2], words[3])] }
  [:window(words[0], number_in(words[1]), number_in(words[2]), number_in(words[3]))]
}

// The rest of this file is what a plan's text has to say.

// The targets in each pool, then each task's registers, and then each switch's writes.
pub spec fn for_plan(accepted: Plan) -> [Statement] {
  for_pools(accepted.map, accepted.map.pools.size)
    + for_tasks(accepted, accepted.map.tasks.size)
    + for_switches(accepted, accepted.map.switches.size)
}

pub spec fn for_pools(map: MemoryMap, count: Int) -> [Statement] {
  if count <= 0 or count > map.pools.size { return [] }
  for_pools(map, count - 1) + for_pool(map.pools[count - 1].name, map.pooled_ranges())
}

pub spec fn for_pool(name: [u8], ranges: [Range]) -> [Statement] {
  [:pool(name + ":")] + for_targets(name, ranges, ranges.size)
}

// The targets of those of the first `count` ranges that are in the pool.
pub spec fn for_targets(pool: [u8], ranges: [Range], count: Int) -> [Statement] {
  if count <= 0 or count > ranges.size { return [] }
  (earlier, range) = (for_targets(pool, ranges, count - 1), ranges[count - 1])
  is_in_pool = range.pooled is some(pooled) and pooled.pool == pool
  if is_in_pool { earlier + [for_target(range)] } else { earlier }
}

pub spec fn for_target(range: Range) -> Statement {
  :target(signed_decimal(range.line) + ":", range.name, Int(range.target))
}

pub spec fn for_tasks(accepted: Plan, count: Int) -> [Statement] {
  if count <= 0 or count > accepted.map.tasks.size { return [] }
  for_tasks(accepted, count - 1)
    + for_task(accepted.map.tasks[count - 1].name, accepted.settings[count - 1])
}

pub spec fn for_switches(accepted: Plan, count: Int) -> [Statement] {
  if count <= 0 or count > accepted.map.switches.size { return [] }
  for_switches(accepted, count - 1) + for_listed(accepted, accepted.map.switches[count - 1])
}

// The list for a switch from * is the one that serves every task.
pub spec fn for_listed(accepted: Plan, switch: Switch) -> [Statement] {
  (tasks, settings, to) = (accepted.map.tasks, accepted.settings, switch.to)
  if to >= tasks.size { return [] }
  from = switch.from
    else return for_switch("*", tasks[to].name, switching.writes_between(settings, settings[to]))

  if from >= tasks.size { return [] }
  writes = switching.writes_between(settings[from..from + 1], settings[to])
  for_switch(tasks[from].name, tasks[to].name, writes)
}

pub spec fn for_task(name: [u8], settings: Settings) -> [Statement] {
  [:task(name + ":"), :columns("BASE", "TARGET", "CONTROL")] + for_windows(settings, window_count)
}

pub spec fn for_windows(settings: Settings, count: Int) -> [Statement] {
  if count <= 0 or count > window_count { return [] }
  window = settings[count - 1]
  for_windows(settings, count - 1) + [
    :window(
      "W" + signed_decimal(count - 1),
      Int(window.base),
      Int(window.target),
      Int(window.control),
    ),
  ]
}

pub spec fn for_switch(from: [u8], to: [u8], writes: [Write]) -> [Statement] {
  [:switch(from, to + ":")] + writes.map(write => for_write(write))
}

pub spec fn for_write(write: Write) -> Statement {
  register = match write.register {
    :base => ".BASE"
    :target => ".TARGET"
    :control => ".CONTROL"
  }

  :write("W" + signed_decimal(write.window) + register, Int(write.value))
}
