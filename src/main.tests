// Runs the real main on a simulated machine. The tests that do so are in commands/, by topic, and
// this file has the helpers and the gardens that they share.
import server/scenarios { CommandResult, run_command, write_file }

// Runs a scene on a machine that has the command, and the garden `pole` in a file of that name.
pub fn with_tool(scene: fn()) {
  scenarios.run(main, autostart: false, files: [("pole", pole)], scene)
}

// Runs a command on a garden, which stays in the file g.
pub fn run_on(text: Str, command: Str) -> CommandResult {
  write_file("g", text)
  run_command(command)
}

pub fn refusal(exit_code: u8, message: Str) -> CommandResult {
  CommandResult { exit_code, stderr: "vine: {message}\n" }
}

pub fn too_many(limit: Int, place: Str) -> CommandResult {
  refusal(1, "the vine has more parts than the limit of {limit} (--max-parts {limit}), in {place}")
}

pub const example: Str = embed "../examples/shankhapushpa.vine"

// Nothing here is left to chance, so the counts can be worked out by hand.
pub const pole = """
  trellis 40 by 20
  weeks 3
  start Tip
  rule Tip -> Stem(length = 10) [Bud(angle = 90)] self
  rule Bud when below.above is nothing -> Tip
  rule Bud when age >= 1 -> Flower
  plan pinch
    week 1: pinch
  """

// It has 1, 3, 7 and then 15 parts.
pub const doubling = """
  trellis 60 by 60 weeks 3
  start Tip(angle = 10)
  rule Tip -> Stem(length = 15) [Tip(angle = angle + 30)] self
  plan bare week 3: pinch
  """

// A vine with no luck, a plain plan and an open one.
pub const forked = """
  trellis 50 by 50 weeks 9
  start Tip(angle = 3)
  rule Tip -> Stem(length = 9) [Bud(angle = angle - 38)] [Bud(angle = angle + 41)] self
  rule Bud when below.above is nothing -> Tip
  rule Bud when age >= 3 -> Flower
  rule Flower when age >= 1 -> nothing
  plan once week 2: pinch
  plan twice
    try a from 1 to 3
    try b from 2 to 6 every 2 after a
    week a: pinch
    week b: pinch
  """

// An open plan to add to the example.
pub const two_pinches = """
  plan two
    try a from 3 to 6
    try b from 5 to 12 after a
    week a: pinch
    week b: pinch
    week 19: trim to trellis
  """
