// memplan [--steps N] [MAP]
//
// Reads a memory map from the named file or standard input, and prints a plan for it.
import cli
import io
import system
import ./advice
import ./advice_text
import ./map_file
import ./memory_map { MemoryMap }
import ./plan { Plan }
import ./plan_text
import ./report

table Exit    | code: u8 {
  planned     | 0
  no_plan     | 1
  bad_input   | 2
  lost_output | 3
  bug         | 4
}

type Steps = Int where it >= 1

// Fits each task's memory ranges into eight translation windows.
data Options {
  map: cli.File?,              // the memory map, or standard input if there's none
  steps: Steps = 200_000_000,  // how long the search may go on for each task
}

Options is cli.Cli { map as "MAP", steps as "--steps N" }

fn main() -> u8 {
  options = cli.read<Options>("memplan") catch e { return cli.report(e) }
  input = read_input(options.map) catch e { return complain(:bad_input, "{e}") }
  map = map_file.parse(input.utf8_lossy()) catch e { return complain(:bad_input, e.message()) }
  answer(map, options.steps) catch e { complain(:lost_output, "the output is incomplete: {e}") }
}

fn read_input(file: cli.File?) -> List<u8> {
  reader = io.reader_or_stdin(file?.path())
  reader.read_all()
}

fn answer(map: MemoryMap, steps: Steps) -> u8 {
  accepted = plan.make(map, steps) catch failure {
    match failure {
      plan.NoPlan(no_plan) => return refuse(map, no_plan.misfits, steps)
      plan.FailedCheck(failed) => {
        return complain(:bug, "bug: task {failed.task} failed its check: {failed.fault}")
      }
    }
  }

  print_plan(accepted)
  Exit.planned.code
}

// A plan can be long, so it's printed a piece at a time.
fn print_plan(accepted: Plan) {
  io.with_stdout(write => {
    for index, task in accepted.map.tasks {
      write(plan_text.task_text(task.name, accepted.settings[index]))
    }

    for switch in accepted.map.switches {
      write(
        plan_text.switch_text(
          accepted.map.tasks[switch.from].name,
          accepted.map.tasks[switch.to].name,
          accepted.writes_at(switch),
        )
      )
    }

    write(plan_text.closing_text(accepted.boundaries))
  })
}

fn refuse(map: MemoryMap, misfits: [plan.Misfit], steps: Steps) -> u8 {
  io.write_stdout(report.refusal_text(map, misfits))
  suggested = advice.advise(map, misfits, steps) catch fault {
    return complain(:bug, "bug: the padding failed its check: {fault}")
  }

  io.write_stdout(advice_text.describe(suggested))
  Exit.no_plan.code
}

// Prints the message on standard error, with any control characters escaped, and returns the code.
fn complain(exit: Exit, message: Str) -> u8 {
  io.report(exit.code, "memplan: {system.unquoted_line(message)}")
}
