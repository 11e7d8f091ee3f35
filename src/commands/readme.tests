// README.md's first example runs as it's shown. test/run.sh has its longer ones.
import server/scenarios
import /src/main { run_on, with_tool }

const readme: Str = embed "../../README.md"
const first_garden: Str = embed "../../examples/first.vine"

// Whether README.md has this text as an indented block of its own.
fn is_shown(text: Str) -> Bool {
  lines: List<Text> = text.lines().map(line => if line.is_empty() { "" } else { "    {line}" })
  readme.contains(":\n\n{lines.join("\n")}\n\n")
}

test "README.md shows the first garden, and what comparing its plans prints" with scenarios {
  with_tool(() => {
    expect is_shown(first_garden)
    expect is_shown(run_on(first_garden, "compare g").stdout)
  })
}
