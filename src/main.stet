// memplan [--steps N] [MAP]
//
// Reads a memory map from the named file or standard input, and prints a plan for it.
import cli
import io
import system { Stdout }
import ./advice
import ./advice_text
import ./budget { Effort }
import ./map_file
import ./map_format { describes }
import ./memory_map { MemoryMap }
import ./packing
import ./padding_check
import ./plan { Plan }
import ./plan_format { Statement, for_plan, for_switches, for_tasks, statements_in }
import ./plan_text
import ./pool_check
import ./pools { FailedPool }
import ./printing
import ./report

table Exit    | code: u8 {
  planned     | 0
  no_plan     | 1
  bad_input   | 2
  lost_output | 3
  bug         | 4
}

type Steps = Int where it >= 1

// Fits each task's memory ranges into eight translation windows.
data Options {
  map: cli.File?,              // the memory map, or standard input if there's none
  steps: Steps = 200_000_000,  // how long the search may go on for each task, or for targets
}

Options is cli.Cli { map as "MAP", steps as "--steps N" }

fn main() -> u8 {
  // Apart from help with the options, all of the output and the exit code are `run`'s.
  claim every run(_) returned code { result == code }
  claim run.calls.size == if cli.report called { 0 } else { 1 }
  claim never uses Stdout except [run, cli.read, cli.report]

  options = cli.read<Options>("memplan") catch e { return cli.report(e) }
  run(options)
}

fn run(options: Options) -> u8 {
  // With exit code 0 or 1, all that was printed is a plan or a refusal for the text that was read.
  claim if result <= 1 {
    any read_input(_) returned input {
      any map_file.parse(_) returned map {
        describes(input.utf8_lossy().lines(), map)
          and if result == 0 {
            has_planned(map)
          } else {
            has_refused(map, options.steps) or has_refused_pools(map, options.steps)
          }
      }
    }
  }

  // Registers are printed if every task has them, and only then.
  claim result == 0 or print_plan failed _ or not plan.make returned _
  claim before print_plan(_) { plan.make returned _ }

  input = read_input(options.map) catch e { return complain(:bad_input, "{e}") }
  map = map_file.parse(input.utf8_lossy()) catch e { return complain(:bad_input, e.message()) }
  code = answer(map, options.steps) catch e {
    return complain(:lost_output, "the output is incomplete: {e}")
  }

  prove describes(input.utf8_lossy().lines(), map)
  prove if code == 0 { has_planned(map) }
  prove if code == 1 {
    has_refused(map, options.steps) or has_refused_pools(map, options.steps)
  }

  code
}

fn read_input(file: cli.File?) -> List<u8> {
  reader = io.reader_or_stdin(file?.path())
  reader.read_all()
}

fn answer(map: MemoryMap, steps: Steps) -> u8 {
  claim if succeeds and result == 0 { has_planned(map) }
  claim if succeeds and result == 1 { has_refused(map, steps) or has_refused_pools(map, steps) }
  claim (succeeds and result == 0) or print_plan failed _ or not plan.make returned _

  var effort = Effort()

  // Placing copies the map, which would be a waste if it's long and has nothing to place.
  if map.pooled_ranges().is_empty() { return plan_placed(map, map, steps, edit effort) }
  targets = match effort.count(packing.place(map, steps)) {
    :placed(choice) => choice.targets
    :no_room(failed) => return refuse_pools(map, failed, effort)
  }

  placed = pool_check.accept(map, targets) catch fault {
    return complain(:bug, "bug: the targets failed their check: {fault}")
  }

  plan_placed(map, placed, steps, edit effort)
}

fn plan_placed(map: MemoryMap, placed: MemoryMap, steps: Steps, edit effort: Effort) -> u8 {
  proved require padding_check.as_placed(map, steps) == placed
  claim if succeeds and result == 0 { has_planned(map) }
  claim if succeeds and result == 1 { has_refused(map, steps) }
  claim (succeeds and result == 0) or print_plan failed _ or not plan.make returned _

  accepted = plan.make(placed, steps, edit effort) catch failure {
    match failure {
      plan.NoPlan(no_plan) => return refuse(map, placed, no_plan.misfits, steps, edit effort)
      plan.FailedCheck(failed) => {
        return complain(:bug, "bug: task {failed.task} failed its check: {failed.fault}")
      }
    }
  }

  print_plan(accepted)
  Exit.planned.code
}

// A plan can be long, so it's printed a piece at a time.
fn print_plan(accepted: Plan) {
  claim if succeeds { has_printed(for_plan(accepted)) }

  Stdout.write(plan_text.pools_text(accepted.map))
  spec pools = plan_format.for_pools(accepted.map, accepted.map.pools.size)
  tasks = accepted.map.tasks
  for index, task in tasks {
    invariant has_printed(pools + for_tasks(accepted, index))

    Stdout.write(plan_text.task_text(task.name, accepted.settings[index]))
  }

  for index, switch in accepted.map.switches {
    invariant has_printed(pools + for_tasks(accepted, tasks.size) + for_switches(accepted, index))

    from = if switch.from is some(position) { tasks[position].name[..] } else { "*" }
    Stdout.write(plan_text.switch_text(from, tasks[switch.to].name, accepted.writes_at(switch)))
  }

  // This flushes the output, and fails if any was lost. The loops can't go inside it, since they
  // couldn't have their invariants there.
  io.with_stdout(write => write(plan_text.closing_text(accepted.boundaries)))
}

fn refuse(
  map: MemoryMap,
  placed: MemoryMap,
  misfits: [plan.Misfit],
  steps: Steps,
  edit effort: Effort,
) -> u8 {
  proved require padding_check.as_placed(map, steps) == placed
    and plan.are_the_misfits(placed, misfits, steps)
  claim if succeeds { result == 4 or (result == 1 and has_refused(map, steps)) }

  io.write_stdout(report.refusal_text(placed, misfits))
  suggested = advice.advise(map, misfits, steps, edit effort) catch fault {
    return complain(:bug, "bug: the padding failed its check: {fault}")
  }

  prove padding_check.helps(suggested, placed)
  io.write_stdout(advice_text.describe(suggested))
  if effort.was_cut_short { io.write_stdout(report.steps_ran_out) }
  Exit.no_plan.code
}

fn refuse_pools(map: MemoryMap, failed: [FailedPool], effort: Effort) -> u8 {
  claim if succeeds { result == 1 and has_given_up() }

  io.write_stdout(report.no_room_text(map, failed))
  io.write_stdout(advice_text.no_padding)
  if effort.was_cut_short { io.write_stdout(report.steps_ran_out) }
  Exit.no_plan.code
}

// Prints the message on standard error, with any control characters escaped, and returns the code.
fn complain(exit: Exit, message: Str) -> u8 {
  claim result == exit.code

  io.report(exit.code, "memplan: {system.unquoted_line(message)}")
}

// The rest of this file is what the claims say of the output.

spec fn has_planned(map: MemoryMap) -> Bool {
  any plan.make(_, _, _) returned accepted {
    pool_check.is_placed(map, accepted.map) and has_printed(for_plan(accepted))
  }
}

spec fn has_printed(statements: [Statement]) -> Bool {
  io.printed() is some(out) and printing.has_whole_lines(out) and statements_in(out) == statements
}

// It says that there's no plan, and ends with advice that passed its check.
spec fn has_refused(map: MemoryMap, steps: Int) -> Bool {
  any advice.advise(_, _, _, _) returned suggested {
    suggested.map == map
      and suggested.steps == steps
      and padding_check.as_placed(map, steps) is some(before)
      and padding_check.helps(suggested, before)
      and any advice_text.describe(_) returned text {
        advice_text.shows(text, suggested)
          and io.printed() is some(out)
          and out.starts_with("No plan was found.\n")
          and closes_with(out, text)
      }
  }
}

spec fn has_refused_pools(map: MemoryMap, steps: Int) -> Bool {
  padding_check.as_placed(map, steps) is none and has_given_up()
}

// It says that there's no plan, and suggests no padding.
spec fn has_given_up() -> Bool {
  io.printed() is some(out)
    and out.starts_with("No plan was found.\n")
    and closes_with(out, "No padding was found that would help.\n")
}

// Nothing follows the text, unless it's the line about the steps.
spec fn closes_with(out: [u8], text: [u8]) -> Bool {
  out.ends_with(text)
    or out.ends_with(text + "\nThe steps ran out. A larger --steps may do better.\n")
}
