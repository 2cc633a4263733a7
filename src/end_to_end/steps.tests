// What --steps does, and the line that says that they ran out.
import random
import server/scenarios { CommandResult, run_command }
import ../main { one_task, with_tool }
import ../samples { crowded_map, pooled_map, tight_map }

const ran_out = "\n\nThe steps ran out. A larger --steps may do better.\n"

test "a task whose search is cut short says so, and so does the refusal's last line"
    with scenarios {
  (input, steps) = each((one_task, 10), ("task blink\nstack 0x30000000 3K rw- -> 0x20000000", 1))
  stdout = """
    No plan was found.

    task blink: the search ran out of steps, so a plan may exist. Try a larger --steps

    No padding was found that would help.

    The steps ran out. A larger --steps may do better.

    """
  with_tool(() => {
    expect run_command("--steps {steps}", input: input) == CommandResult { exit_code: 1, stdout }
  })
}

test "a count of windows isn't given as final if other targets weren't tried" with scenarios {
  var input = "pool ram 0x20000000 79616\nshared\nguard 0x20009300 512 ---\n"
  sizes = [(6144, 14336), (7168, 1536), (6912, 8704), (10240, 5120), (10240, 768), (1792, 6144)]
  for task, (x, y) in sizes {
    input.add("task t{task}\nx 0x30000000 {x} rw- in ram\ny 0x31000000 {y} rw- in ram\n")
  }

  with_tool(() => {
    stdout = run_command("", input: input).stdout
    expect stdout.starts_with("No plan was found.\n\ntask t0: needs 62 windows")
    expect stdout.ends_with(ran_out)
    expect run_command("--steps 2000000000", input: input).exit_code == 0
  })
}

test "a refusal that doesn't say that the steps ran out is the same with more" (seed: u32)
    with scenarios {
  var rng = random.new(seed)
  input = match rng.below(3) {
    0 => crowded_map(edit rng)
    1 => pooled_map(edit rng, [8, 32][rng.below(2)])
    else => tight_map(edit rng)
  }

  with_tool(() => {
    var final: CommandResult? = none, steps = rng.between(1, 8)
    while steps < 50_000_000 {
      run = run_command("--steps {steps}", input: input)
      expect run.exit_code <= 1 and (final is none or final == run)
      if run.exit_code == 0 {
        expect not run.stdout.contains("steps")
        return
      }

      if not run.stdout.ends_with(ran_out) { final = run }
      steps *= 8
    }
  })
}

test "with all the steps that there could be, a small pool is still soon given up" with scenarios {
  input = "pool p 0 3K\ntask a\nx 1M 1000 rw- in p\ny 2M 1K rw- in p\nz 1K 1K {each("--- -> 1M", "--- -> 1000")}"
  with_tool(() => {
    expect run_command("--steps {Int.max_value()}", input: input).exit_code == 1
  })
}
