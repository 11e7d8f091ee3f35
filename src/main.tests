// Runs the real main on a simulated machine. The tests that do so are in commands/, by topic, and
// this file has the helpers and the gardens that they share.
import server/scenarios { CommandResult, read_file, run_command, write_file }

// Runs a scene on a machine that has the command, and the garden `pole` in a file of that name.
pub fn with_tool(scene: fn()) {
  scenarios.run(main, autostart: false, files: [("pole", pole)], scene)
}

// Runs a command on a garden, which stays in the file g.
pub fn run_on(text: Str, command: Str) -> CommandResult {
  write_file("g", text)
  run_command(command)
}

pub fn refusal(exit_code: u8, message: Str) -> CommandResult {
  CommandResult { exit_code, stderr: "vine: {message}\n" }
}

pub fn too_many(limit: Int, place: Str) -> CommandResult {
  refusal(1, "the vine has more parts than the limit of {limit} (--max-parts {limit}), in {place}")
}

pub const example: Str = embed "../examples/shankhapushpa.vine"

// Nothing here is left to chance, so the counts can be worked out by hand.
pub const pole = """
  trellis 40 by 20
  weeks 3
  start Tip
  rule Tip -> Stem(length = 10) [Bud(angle = 90)] self
  rule Bud when below.above is nothing -> Tip
  rule Bud when age >= 1 -> Flower
  plan pinch
    week 1: pinch
  """

// It has 1, 3, 7 and then 15 parts.
pub const doubling = """
  trellis 60 by 60 weeks 3
  start Tip(angle = 10)
  rule Tip -> Stem(length = 15) [Tip(angle = angle + 30)] self
  plan bare week 3: pinch
  """

// A vine with no luck, a plain plan and an open one.
pub const forked = """
  trellis 50 by 50 weeks 9
  start Tip(angle = 3)
  rule Tip -> Stem(length = 9) [Bud(angle = angle - 38)] [Bud(angle = angle + 41)] self
  rule Bud when below.above is nothing -> Tip
  rule Bud when age >= 3 -> Flower
  rule Flower when age >= 1 -> nothing
  plan once week 2: pinch
  plan twice
    try a from 1 to 3
    try b from 2 to 6 every 2 after a
    week a: pinch
    week b: pinch
  """

// An open plan to add to the example.
pub const two_pinches = """
  plan two
    try a from 3 to 6
    try b from 5 to 12 after a
    week a: pinch
    week b: pinch
    week 19: trim to trellis
  """

test "a shoot that's pinched back breaks from the buds that are left" with scenarios {
  with_tool(() => {
    text = """
      trellis 60 by 60 weeks 7
      value side = 1
      start Tip
      rule Tip -> Stem(length = 10) [Bud(angle = angle + 40 * side)] self(side = -side)
      rule Bud when below.above.above is nothing and below.above is Stem -> Tip
      plan hard
        week 4: pinch back 15
      """

    expect run_on(text, "grow g --plan hard").stdout == """
      Plan hard, seed 1

      week 7
      :...............................................:
      :                                               :
      :                                               :
      :                                               :
      :                                               :
      :                                               :
      :                                               :
      :                                               :
      :                                               :
      :                                               :
      :             ^\\                                :
      :               \\                               :
      :                \\\\                             :
      :                  o                            :
      :                   \\\\  |                       :
      :                     \\\\|                       :
      :                       |                       :
      :                       |                       :
      :                       |                       :
      :                       |                       :
      :                       o                       :
      :                       |                       :
      :                       |                       :
      :                       |                       :
      :.......................|.......................:

      ^ tip   * flower   o bud   : trellis

      week  tips  flowers  shoots beyond  cover %  cuts
         0     1        0              0        0     0
         1     1        0              0        2     0
         2     1        0              0        4     0
         3     1        0              0        5     0
         4     0        0              0        5     1
         5     1        0              0        5     0
         6     1        0              0        7     0
         7     1        0              0        9     0

      """
  })
}

test "search finds how hard to pinch" with scenarios {
  with_tool(() => {
    text = """
      trellis 100 by 100 weeks 1
      start Stem(length = 20) [Flower] Stem(length = 20) [Flower] Stem(length = 20) [Flower] Tip
      plan p
        try n from 0 to 70 every 10
        week 1: pinch back n
      """

    expect run_on(text, "search g").stdout == """
      Plans tried: 9, kept: 9, best by cover

      Seed 1
      plan      tips  flowers  shoots beyond  cover %  cuts  bloom  won-tied-lost
      unpruned     1        3              0        6     0      6          0-1-0
      p/0          0        3              0        6     1      6          0-1-0
      p/10         0        2              0        5     1      5          0-0-1
      p/20         0        2              0        4     1      5          0-0-1
      p/30         0        1              0        3     1      4          0-0-1
      p/40         0        1              0        2     1      4          0-0-1
      p/50         0        0              0        1     1      3          0-0-1
      p/60         0        0              0        0     1      3          0-0-1
      p/70         0        0              0        0     1      3          0-0-1

      """
  })
}

test "a side shoot that's too short goes whole, and its bearer stays" with scenarios {
  with_tool(() => {
    text = """
      trellis 100 by 100 weeks 1
      start Stem(length = 25) [Flower] [Flower Stem(length = 20, angle = 90) [Flower]
        Stem(length = 15, angle = 90) Tip] Stem(length = 30) Tip
      plan exact week 1: pinch back 35 where order = 1
      plan longer week 1: pinch back 50 where order = 1
      """

    expect run_on(text, "search g").stdout == """
      Plans tried: 3, kept: 3, best by cover

      Seed 1
      plan      tips  flowers  shoots beyond  cover %  cuts  bloom  won-tied-lost
      unpruned     2        3              0       10     0      6          0-1-0
      exact        1        2              0        6     1      5          0-0-1
      longer       1        1              0        6     1      4          0-0-1

      """
  })
}

test "a pinch's length is measured around every bend" with scenarios {
  with_tool(() => {
    text = """
      trellis 100 by 100 weeks 1
      start Stem(length = 45) [Flower] Stem(length = 32.3, angle = 90) [Flower]
        Stem(length = 20.1, angle = 180) Tip
      plan to-bend week 1: pinch back 20.1
      plan past-bend week 1: pinch back 37.5
      plan both-arms week 1: pinch back 52.4
      """

    expect run_on(text, "search g").stdout == """
      Plans tried: 4, kept: 4, best by cover

      Seed 1
      plan       tips  flowers  shoots beyond  cover %  cuts  bloom  won-tied-lost
      unpruned      1        2              0       11     0      4          0-1-0
      to-bend       0        2              0        9     1      4          0-0-1
      past-bend     0        1              0        7     1      3          0-0-1
      both-arms     0        1              0        5     1      3          0-0-1

      """
  })
}

test "a rank reads the tip, and not the place of the cut" with scenarios {
  with_tool(() => {
    text = """
      trellis 100 by 100 weeks 1
      start Stem(length = 5) [Stem(length = 25, angle = -90) [Flower] Stem(length = 40) Tip]
        [Stem(length = 15, angle = 90) Stem(length = 30) [Flower] [Flower]
        Stem(length = 30, angle = 90) Tip] Stem(length = 10) Tip
      plan top week 1: pinch 1 highest back 32
      plan top-two week 1: pinch 2 highest back 32
      plan low-side week 1: pinch 1 lowest back 32 where order = 1
      """

    expect run_on(text, "search g").stdout == """
      Plans tried: 4, kept: 4, best by cover

      Seed 1
      plan      tips  flowers  shoots beyond  cover %  cuts  bloom  won-tied-lost
      unpruned     3        3              0       16     0      6          0-1-0
      top          2        3              0       13     1      6          0-0-1
      low-side     2        1              0       13     1      4          0-0-1
      top-two      1        1              0       10     2      4          0-0-1

      """
  })
}

test "a pinch that's beyond another isn't counted" with scenarios {
  with_tool(() => {
    text = """
      trellis 100 by 100 weeks 1
      start Stem(length = 15) [Stem(length = 28, angle = 90) Tip] Stem(length = 30)
        [Stem(length = 25, angle = -90) [Flower] Stem(length = 10) Tip] Stem(length = 10) Tip
      plan all week 1: pinch back 20
      """

    expect run_on(text, "search g").stdout == """
      Plans tried: 2, kept: 2, best by cover

      Seed 1
      plan      tips  flowers  shoots beyond  cover %  cuts  bloom  won-tied-lost
      unpruned     3        1              0       12     0      2          0-1-0
      all          0        0              0        5     2      1          0-0-1

      """
  })
}

test "a try called `back` is still a count" with scenarios {
  with_tool(() => {
    text = """
      trellis 100 by 100 weeks 1
      start [Stem(length = 30, angle = -20) Tip] [Stem(length = 40, angle = 20) Tip]
        Stem(length = 50) Tip
      plan p
        try back from 1 to 2
        week 1: pinch back highest
      """

    expect run_on(text, "search g").stdout == """
      Plans tried: 3, kept: 3, best by cover

      Seed 1
      plan      tips  flowers  shoots beyond  cover %  cuts  bloom  won-tied-lost
      unpruned     3        0              0       11     0      0          0-1-0
      p/1          2        0              0       11     1      0          0-1-0
      p/2          1        0              0       11     2      0          0-1-0

      """
  })
}

test "a pinch's length can't be a percentage" with scenarios {
  with_tool(() => {
    text = """
      trellis 100 by 100 weeks 1
      start Stem(length = 40) Tip
      plan half week 1: pinch back 50%
      """

    expect run_on(text, "compare g")
      == refusal(1, "line 3, column 30: this has to be in centimeters, and not a percentage")
  })
}

test "an `and` or an `or` that's settled takes no roll, even inside another" with scenarios {
  with_tool(() => {
    text = """
      trellis 90 by 120 weeks 1 start Tip
      plan alone
        week 1: pinch where random(0, 1) < 0.5
      plan in-or
        week 1: pinch where (random(0, 1) < 0.9 and order = 1) or random(0, 1) < 0.5
      plan in-and
        week 1: pinch where (random(0, 1) < 0.9 or order = 0) and random(0, 1) < 0.5
      plan in-if
        week 1: pinch where height > (if random(0, 1) < 0.5 and order = 1 then 20 else 40)
        week 1: pinch where random(0, 1) < 0.5
      """

    expect run_on(text, "search g").stdout == """
      Plans tried: 5, kept: 5, best by cover

      Seed 1
      plan      tips  flowers  shoots beyond  cover %  cuts  bloom  won-tied-lost
      unpruned     1        0              0        0     0      0          0-1-0
      alone        1        0              0        0     0      0          0-1-0
      in-or        1        0              0        0     0      0          0-1-0
      in-and       1        0              0        0     0      0          0-1-0
      in-if        1        0              0        0     0      0          0-1-0

      """
  })
}
