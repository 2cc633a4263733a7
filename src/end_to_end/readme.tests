// What README.md shows has to run as it's shown.
import server/scenarios { run_command }
import ../main { with_tool }

const readme: [u8] = embed "../../README.md"
const first_map: [u8] = embed "../../examples/first.map"
const too_tight_map: [u8] = embed "../../examples/too-tight.map"

// Whether README.md has all of the text as one indented block.
fn is_shown(text: Str) -> Bool {
  lines = text.lines().map(line => if line.is_empty() { "\n" } else { "    {line}\n" })
  not text.is_empty() and readme.contains("\n\n{lines.join("")}\n")
}

test "the first map, its plan and a refusal are as README.md shows them" with scenarios {
  expect is_shown(first_map.utf8_lossy())
  with_tool(() => {
    expect is_shown(run_command("", input: first_map).stdout)
    expect is_shown(run_command("", input: too_tight_map).stdout)
  })
}
