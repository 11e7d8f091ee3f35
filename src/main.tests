// Runs the real main on a simulated machine. The tests that do so are in commands/, by topic, and
// this file has the helpers and the gardens that they share.
import server/scenarios { CommandResult, read_file, run_command, write_file }

// Runs a scene on a machine that has the command, and the garden `pole` in a file of that name.
pub fn with_tool(scene: fn()) {
  scenarios.run(main, autostart: false, files: [("pole", pole)], scene)
}

// Runs a command on a garden, which stays in the file g.
pub fn run_on(text: Str, command: Str) -> CommandResult {
  write_file("g", text)
  run_command(command)
}

pub fn refusal(exit_code: u8, message: Str) -> CommandResult {
  CommandResult { exit_code, stderr: "vine: {message}\n" }
}

pub fn too_many(limit: Int, place: Str) -> CommandResult {
  refusal(1, "the vine has more parts than the limit of {limit} (--max-parts {limit}), in {place}")
}

pub const example: Str = embed "../examples/shankhapushpa.vine"

// Nothing here is left to chance, so the counts can be worked out by hand.
pub const pole = """
  trellis 40 by 20
  weeks 3
  start Tip
  rule Tip -> Stem(length = 10) [Bud(angle = 90)] self
  rule Bud when below.above is nothing -> Tip
  rule Bud when age >= 1 -> Flower
  plan pinch
    week 1: pinch
  """

// It has 1, 3, 7 and then 15 parts.
pub const doubling = """
  trellis 60 by 60 weeks 3
  start Tip(angle = 10)
  rule Tip -> Stem(length = 15) [Tip(angle = angle + 30)] self
  plan bare week 3: pinch
  """

// A vine with no luck, a plain plan and an open one.
pub const forked = """
  trellis 50 by 50 weeks 9
  start Tip(angle = 3)
  rule Tip -> Stem(length = 9) [Bud(angle = angle - 38)] [Bud(angle = angle + 41)] self
  rule Bud when below.above is nothing -> Tip
  rule Bud when age >= 3 -> Flower
  rule Flower when age >= 1 -> nothing
  plan once week 2: pinch
  plan twice
    try a from 1 to 3
    try b from 2 to 6 every 2 after a
    week a: pinch
    week b: pinch
  """

// An open plan to add to the example.
pub const two_pinches = """
  plan two
    try a from 3 to 6
    try b from 5 to 12 after a
    week a: pinch
    week b: pinch
    week 19: trim to trellis
  """

test "grow follows the variant that's named" with scenarios {
  with_tool(() => {
    expect run_on(forked, "grow g --plan twice/2/6").stdout == """
      Plan twice/2/6, seed 1

      week 9
                   ^
                   |                       ^
                   |                       |
           :.......o......................|..:
      ^    :      |                       o  :
       -----o-    |                       |  :
           :  ----|                       |  :
           :       \\                      ------o-----^
           :        \\                  ///   :
           :         *\\              */      :
           :           \\           //        :
           :            \\*        /          :
           :              \\     /*           :
           :               \\\\ //             :
           :                 /               :
           :                 |               :
           :                |                :
           :                |                :
           :                |                :
           :                |                :
           :................|................:

      ^ tip   * flower   o bud   : trellis

      week  tips  flowers  shoots beyond  cover %  cuts
         0     1        0              0        0     0
         1     1        0              0        2     0
         2     0        0              0        4     1
         3     2        0              0        4     0
         4     2        0              0        9     0
         5     2        2              0       14     0
         6     0        2              0       19     2
         7     4        0              0       19     0
         8     4        4              1       26     0
         9     4        8              4       26     0

      """
  })
}

test "compare and grow take an open plan's first variant, under its own name" with scenarios {
  with_tool(() => {
    expect run_on(forked, "compare g").stdout == """
      Week 9, seed 1

      unpruned                                      once
                          ^
                          |
                          |
                          o
                          |
                          o
                          |                         ^\\
                          |                           \\                                      ^
                         o                             o\\                                  //
         :...............|.............:               :.\\...........................:   o/
         :               |             :               :  o                          : //
         :               *             :               :   \\\\                        o/
         :               |             :               :     o                     //:
         :               *             :               :      \\                  /o  :
         :               |             :               :       \\*              //    :
         :               |             :               :         \\           /*      :
         :               |             :               :          \\*       //        :
         :               |             :               :            \\    /*          :
         :              |              :               :             \\ //            :
         :              |              :               :              /              :
         :              |              :               :              |              :
         :              |              :               :              |              :
         :              |              :               :              |              :
         :              |              :               :              |              :
         :..............|..............:               :..............|..............:

      twice/1/2









         :.............................:
         :                             :
         :                             :
         :                             :
         :                             :
         :                             :
         :                             :
         :                             :
         :                             :
         :                             :
         :                             :
         :                             :
         :              |              :
         :              |              :
         :              |              :
         :..............|..............:

      ^ tip   * flower   o bud   : trellis

      plan       tips  flowers  shoots beyond  cover %  cuts
      unpruned      1        4              1       10     0
      once          2        8              2       24     1
      twice/1/2     0        0              0        2     3

      """
    expect run_command("grow g --plan twice") == run_command("grow g --plan twice/1/2")
    expect run_command("grow g --plan twice").stdout.starts_with("Plan twice/1/2, seed 1\n")
  })
}

test "a variant that's unknown or left out is refused" with scenarios {
  with_tool(() => {
    text = "{forked}\nplan zero try a from 0 to 1 week a: pinch"
    (plan, numbers) = each(
      ("twice", "2/5"),
      ("twice", "2/2"),
      ("twice", "2"),
      ("twice", "2/6/1"),
      ("twice", "02/6"),
      ("twice", ""),
      ("once", "2"),
      ("zero", "0"),
    )

    command = each("grow", "search")
    expect run_on(text, "{command} g --plan {plan}/{numbers}")
      == refusal(2, "plan `{plan}` has no variant called `{plan}/{numbers}`")
    expect run_command("{command} g --plan thrice/1")
      == refusal(2, "there's no plan called `thrice/1`, only unpruned, once, twice, zero")
  })
}

test "search ranks every plan and variant" with scenarios {
  with_tool(() => {
    expect run_on(forked, "search g").stdout == """
      Plans tried: 9, kept: 9, best by cover

      Seed 1
      plan       tips  flowers  shoots beyond  cover %  cuts  bloom  won-tied-lost
      twice/1/4     4        0              4       29     3      8          0-1-0
      twice/2/4     4        0              4       27     3      4          0-0-1
      twice/2/6     4        8              4       26     3     16          0-0-1
      twice/1/6     4        8              5       25     3     20          0-0-1
      once          2        8              2       24     1     16          0-0-1
      twice/3/6     4        4              4       24     3     12          0-0-1
      unpruned      1        4              1       10     0     18          0-0-1
      twice/3/4     0        0              0        6     3      8          0-0-1
      twice/1/2     0        0              0        2     3      0          0-0-1

      """
  })
}

test "search tries one plan's variants, without those that are left out" with scenarios {
  with_tool(() => {
    thin = """
      plan thin
        try n from 0 to 2
        try last from 3 to 7 every 2
        try h from 20 to 40 every 20
        week 1: pinch
        week 4 to last: pinch n highest where height > h / 2
        week 9: trim to height h
      """

    expect run_on("{forked}\n{thin}", "search g --plan thin --by flowers --top 20").stdout == """
      Plans tried: 8, kept: 8, best by flowers

      Seed 1
      plan         tips  flowers  shoots beyond  cover %  cuts  bloom  won-tied-lost
      thin/1/5/40     2        2              2       25     5     12          0-1-0
      thin/1/7/40     2        2              2       28     9     12          0-1-0
      thin/1/5/20     0        0              0       10     5     10          0-0-1
      thin/2/5/40     1        0              1       17     6      8          0-0-1
      thin/1/7/20     0        0              0       10     7     10          0-0-1
      thin/2/5/20     0        0              0       10     7      8          0-0-1
      thin/2/7/40     2        0              2       17     9      8          0-0-1
      thin/2/7/20     0        0              0       10    11      8          0-0-1

      """
  })
}

test "search drops a plan that any seed takes beyond the trellis" with scenarios {
  with_tool(() => {
    expect run_on(example + two_pinches, "search g --runs 10 --top 5 --max-beyond 0").stdout == """
      Plans tried: 33, kept: 30, best by cover

      Mean (least-most) of seeds 1 to 10
      plan           tips       flowers  shoots beyond       cover %        cuts         bloom  won-tied-lost
      two/6/7   3.5 (2-4)  14.1 (10-18)      0.0 (0-0)  45.0 (38-53)   3.4 (3-5)  50.9 (39-60)         0-10-0
      two/5/12  6.1 (4-8)     3.3 (0-7)      0.0 (0-0)  43.4 (35-49)  8.2 (6-10)  24.0 (15-29)          4-2-4
      two/5/6   2.3 (1-3)   14.3 (8-20)      0.0 (0-0)  42.9 (37-49)   3.7 (3-5)  59.9 (50-79)          3-1-6
      two/6/8   3.5 (2-4)   12.3 (9-18)      0.0 (0-0)  42.1 (34-46)   3.4 (3-5)  38.8 (28-56)          0-3-7
      two/4/12  5.1 (4-7)     2.5 (1-5)      0.0 (0-0)  41.8 (32-53)  7.9 (7-10)  36.0 (30-46)          1-2-7

      """
  })
}

test "search ranks by bloom, within a number of cuts" with scenarios {
  with_tool(() => {
    expect run_on(
      example + two_pinches,
      "search g --runs 5 --seed 4 --by bloom --top 4 --max-cuts 3",
    ).stdout == """
      Plans tried: 33, kept: 2, best by bloom

      Mean (least-most) of seeds 4 to 8
      plan             tips       flowers  shoots beyond       cover %       cuts         bloom  won-tied-lost
      pinch-once  3.0 (3-3)  12.6 (11-14)      2.8 (2-3)  33.4 (31-35)  1.0 (1-1)  69.2 (56-82)          0-5-0
      unpruned    1.0 (1-1)     5.8 (3-8)      1.0 (1-1)  12.8 (12-15)  0.0 (0-0)  43.8 (33-52)          0-0-5

      """
  })
}

test "a search that keeps nothing prints one line, and draws nothing" with scenarios {
  with_tool(() => {
    expect run_on(forked, "search g --plan twice --max-cuts 0 --svg out.svg")
      == CommandResult { stdout: "Plans tried: 7, kept: 0, best by cover\n" }
    expect read_file("out.svg") is none

    write_file("out.svg", "an older picture")
    expect run_command("search g --plan twice --max-cuts 0 --svg out.svg").exit_code == 0
    expect read_file("out.svg") == "an older picture"
  })
}

test "search takes one plan or one variant by its name" with scenarios {
  with_tool(() => {
    name = each("unpruned", "once", "twice/2/6")
    lines = run_on(forked, "search g --plan {name}").stdout.lines().map(line => "{line}")
    expect lines[0] == "Plans tried: 1, kept: 1, best by cover"
    expect lines.size == 5 and lines[4].starts_with("{name} ")
  })
}

test "search lists ten rows unless it's told otherwise, and draws those" with scenarios {
  with_tool(() => {
    (option, rows) = each(("", 10), ("--top 1", 1), ("--top 99", 13))
    text = "{pole}\nplan many try a from 1 to 11 week a: pinch"
    printed = run_on(text, "search g {option} --svg out.svg")
    expect printed.stdout.lines().size == 4 + rows and printed == run_command("search g {option}")
    expect read_file("out.svg") is some(svg) and svg.count("% cover") == rows
  })
}

test "search refuses a wrong value" with scenarios {
  with_tool(() => {
    option = each(
      "--by tips",
      "--top 0",
      "--top 1.5",
      "--max-beyond -1",
      "--max-cuts -1",
      "--runs 0",
      "--max-parts 0",
      "--plan thrice",
      "--plan twice/2/2",
    )
    refused = run_on(forked, "search g {option}")
    expect refused.exit_code == 2 and refused.stdout == "" and refused.stderr != ""
  })
}

test "a failure stops a search and names the variant, even one that's over a limit" with scenarios {
  with_tool(() => {
    text = "{doubling}\nplan p try a from 1 to 4 week 1: pinch 1 lowest week a: pinch"
    expect run_on(text, "search g --plan p --max-parts 7 --max-cuts 0 --svg out.svg")
      == too_many(7, "week 3 of plan p/3 with seed 1")
    expect read_file("out.svg") is none
    expect run_on(
      "{pole}\nplan p try n from 1 to 3 week 2: pinch where 1 / (n - 2) > 0",
      "search g",
    ) == refusal(1, "line 9: a formula divides by zero, in week 2 of plan p/2 with seed 1")
  })
}

test "a plan with too many combinations is a mistake in the file" with scenarios {
  with_tool(() => {
    text = """
      {pole}
      plan huge
        try a from 1 to 1000000000
        try b from 1 to 1000000000
        try c from 1 to 1000000000
        week a: pinch
        week b: pinch c highest
      """

    expect run_on(text, "{each("search", "compare", "grow")} g") == refusal(
      1,
      "line 10, column 3: plan `huge` has more combinations than the limit of 100,000",
    )
  })
}

test "a shoot that's pinched back breaks from the buds that are left" with scenarios {
  with_tool(() => {
    text = """
      trellis 60 by 60 weeks 7
      value side = 1
      start Tip
      rule Tip -> Stem(length = 10) [Bud(angle = angle + 40 * side)] self(side = -side)
      rule Bud when below.above.above is nothing and below.above is Stem -> Tip
      plan hard
        week 4: pinch back 15
      """

    expect run_on(text, "grow g --plan hard").stdout == """
      Plan hard, seed 1

      week 7
      :...............................................:
      :                                               :
      :                                               :
      :                                               :
      :                                               :
      :                                               :
      :                                               :
      :                                               :
      :                                               :
      :                                               :
      :             ^\\                                :
      :               \\                               :
      :                \\\\                             :
      :                  o                            :
      :                   \\\\  |                       :
      :                     \\\\|                       :
      :                       |                       :
      :                       |                       :
      :                       |                       :
      :                       |                       :
      :                       o                       :
      :                       |                       :
      :                       |                       :
      :                       |                       :
      :.......................|.......................:

      ^ tip   * flower   o bud   : trellis

      week  tips  flowers  shoots beyond  cover %  cuts
         0     1        0              0        0     0
         1     1        0              0        2     0
         2     1        0              0        4     0
         3     1        0              0        5     0
         4     0        0              0        5     1
         5     1        0              0        5     0
         6     1        0              0        7     0
         7     1        0              0        9     0

      """
  })
}

test "search finds how hard to pinch" with scenarios {
  with_tool(() => {
    text = """
      trellis 100 by 100 weeks 1
      start Stem(length = 20) [Flower] Stem(length = 20) [Flower] Stem(length = 20) [Flower] Tip
      plan p
        try n from 0 to 70 every 10
        week 1: pinch back n
      """

    expect run_on(text, "search g").stdout == """
      Plans tried: 9, kept: 9, best by cover

      Seed 1
      plan      tips  flowers  shoots beyond  cover %  cuts  bloom  won-tied-lost
      unpruned     1        3              0        6     0      6          0-1-0
      p/0          0        3              0        6     1      6          0-1-0
      p/10         0        2              0        5     1      5          0-0-1
      p/20         0        2              0        4     1      5          0-0-1
      p/30         0        1              0        3     1      4          0-0-1
      p/40         0        1              0        2     1      4          0-0-1
      p/50         0        0              0        1     1      3          0-0-1
      p/60         0        0              0        0     1      3          0-0-1
      p/70         0        0              0        0     1      3          0-0-1

      """
  })
}

test "a side shoot that's too short goes whole, and its bearer stays" with scenarios {
  with_tool(() => {
    text = """
      trellis 100 by 100 weeks 1
      start Stem(length = 25) [Flower] [Flower Stem(length = 20, angle = 90) [Flower]
        Stem(length = 15, angle = 90) Tip] Stem(length = 30) Tip
      plan exact week 1: pinch back 35 where order = 1
      plan longer week 1: pinch back 50 where order = 1
      """

    expect run_on(text, "search g").stdout == """
      Plans tried: 3, kept: 3, best by cover

      Seed 1
      plan      tips  flowers  shoots beyond  cover %  cuts  bloom  won-tied-lost
      unpruned     2        3              0       10     0      6          0-1-0
      exact        1        2              0        6     1      5          0-0-1
      longer       1        1              0        6     1      4          0-0-1

      """
  })
}

test "a pinch's length is measured around every bend" with scenarios {
  with_tool(() => {
    text = """
      trellis 100 by 100 weeks 1
      start Stem(length = 45) [Flower] Stem(length = 32.3, angle = 90) [Flower]
        Stem(length = 20.1, angle = 180) Tip
      plan to-bend week 1: pinch back 20.1
      plan past-bend week 1: pinch back 37.5
      plan both-arms week 1: pinch back 52.4
      """

    expect run_on(text, "search g").stdout == """
      Plans tried: 4, kept: 4, best by cover

      Seed 1
      plan       tips  flowers  shoots beyond  cover %  cuts  bloom  won-tied-lost
      unpruned      1        2              0       11     0      4          0-1-0
      to-bend       0        2              0        9     1      4          0-0-1
      past-bend     0        1              0        7     1      3          0-0-1
      both-arms     0        1              0        5     1      3          0-0-1

      """
  })
}

test "a rank reads the tip, and not the place of the cut" with scenarios {
  with_tool(() => {
    text = """
      trellis 100 by 100 weeks 1
      start Stem(length = 5) [Stem(length = 25, angle = -90) [Flower] Stem(length = 40) Tip]
        [Stem(length = 15, angle = 90) Stem(length = 30) [Flower] [Flower]
        Stem(length = 30, angle = 90) Tip] Stem(length = 10) Tip
      plan top week 1: pinch 1 highest back 32
      plan top-two week 1: pinch 2 highest back 32
      plan low-side week 1: pinch 1 lowest back 32 where order = 1
      """

    expect run_on(text, "search g").stdout == """
      Plans tried: 4, kept: 4, best by cover

      Seed 1
      plan      tips  flowers  shoots beyond  cover %  cuts  bloom  won-tied-lost
      unpruned     3        3              0       16     0      6          0-1-0
      top          2        3              0       13     1      6          0-0-1
      low-side     2        1              0       13     1      4          0-0-1
      top-two      1        1              0       10     2      4          0-0-1

      """
  })
}

test "a pinch that's beyond another isn't counted" with scenarios {
  with_tool(() => {
    text = """
      trellis 100 by 100 weeks 1
      start Stem(length = 15) [Stem(length = 28, angle = 90) Tip] Stem(length = 30)
        [Stem(length = 25, angle = -90) [Flower] Stem(length = 10) Tip] Stem(length = 10) Tip
      plan all week 1: pinch back 20
      """

    expect run_on(text, "search g").stdout == """
      Plans tried: 2, kept: 2, best by cover

      Seed 1
      plan      tips  flowers  shoots beyond  cover %  cuts  bloom  won-tied-lost
      unpruned     3        1              0       12     0      2          0-1-0
      all          0        0              0        5     2      1          0-0-1

      """
  })
}

test "a try called `back` is still a count" with scenarios {
  with_tool(() => {
    text = """
      trellis 100 by 100 weeks 1
      start [Stem(length = 30, angle = -20) Tip] [Stem(length = 40, angle = 20) Tip]
        Stem(length = 50) Tip
      plan p
        try back from 1 to 2
        week 1: pinch back highest
      """

    expect run_on(text, "search g").stdout == """
      Plans tried: 3, kept: 3, best by cover

      Seed 1
      plan      tips  flowers  shoots beyond  cover %  cuts  bloom  won-tied-lost
      unpruned     3        0              0       11     0      0          0-1-0
      p/1          2        0              0       11     1      0          0-1-0
      p/2          1        0              0       11     2      0          0-1-0

      """
  })
}

test "a pinch's length can't be a percentage" with scenarios {
  with_tool(() => {
    text = """
      trellis 100 by 100 weeks 1
      start Stem(length = 40) Tip
      plan half week 1: pinch back 50%
      """

    expect run_on(text, "compare g")
      == refusal(1, "line 3, column 30: this has to be in centimeters, and not a percentage")
  })
}

test "an `and` or an `or` that's settled takes no roll, even inside another" with scenarios {
  with_tool(() => {
    text = """
      trellis 90 by 120 weeks 1 start Tip
      plan alone
        week 1: pinch where random(0, 1) < 0.5
      plan in-or
        week 1: pinch where (random(0, 1) < 0.9 and order = 1) or random(0, 1) < 0.5
      plan in-and
        week 1: pinch where (random(0, 1) < 0.9 or order = 0) and random(0, 1) < 0.5
      plan in-if
        week 1: pinch where height > (if random(0, 1) < 0.5 and order = 1 then 20 else 40)
        week 1: pinch where random(0, 1) < 0.5
      """

    expect run_on(text, "search g").stdout == """
      Plans tried: 5, kept: 5, best by cover

      Seed 1
      plan      tips  flowers  shoots beyond  cover %  cuts  bloom  won-tied-lost
      unpruned     1        0              0        0     0      0          0-1-0
      alone        1        0              0        0     0      0          0-1-0
      in-or        1        0              0        0     0      0          0-1-0
      in-and       1        0              0        0     0      0          0-1-0
      in-if        1        0              0        0     0      0          0-1-0

      """
  })
}
