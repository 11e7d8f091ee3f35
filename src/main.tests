// These tests run the real main on a simulated machine.
import server/scenarios { CommandResult, read_file, run_command, write_file }

const example: [u8] = embed "../examples/shankhapushpa.vine"

// Nothing here is left to chance, so the counts can be worked out by hand.
const pole = """
  trellis 40 by 20
  weeks 3
  start Tip
  rule Tip -> Stem(length = 10) [Bud(angle = 90)] self
  rule Bud when below.above is nothing -> Tip
  rule Bud when age >= 1 -> Flower
  plan pinch
    week 1: pinch
  """

fn with_tool(scene: fn()) {
  scenarios.run(main, autostart: false, files: [("pole", pole)], scene)
}

fn refusal(exit_code: u8, message: Str) -> CommandResult {
  CommandResult { exit_code, stderr: "vine: {message}\n" }
}

test "grow counts each week" with scenarios {
  with_tool(() => {
    expect run_command("grow pole").stdout.ends_with("""
      week  tips  flowers  shoots beyond  cover %  cuts
         0     1        0              0        0     0
         1     1        0              0        5     0
         2     1        0              0       10     0
         3     1        1              1       10     0

      """)
    expect run_command("grow pole --plan pinch --weeks 2").stdout.ends_with("""
         0     1        0              0        0     0
         1     0        0              0        5     1
         2     1        0              0        5     0

      """)
  })
}

test "compare shows each plan's last week, and the whole season's cuts" with scenarios {
  with_tool(() => {
    printed = run_command("compare pole").stdout
    expect printed.lines()[0] == "Week 3, seed 1"
    expect printed.lines()[2].words().list() == ["unpruned", "pinch"]
    expect printed.ends_with("""
      plan      tips  flowers  shoots beyond  cover %  cuts
      unpruned     1        1              1       10     0
      pinch        1        0              0        8     1

      """)
  })
}

test "--runs sums up what each seed grows by itself" with scenarios {
  with_tool(() => {
    write_file("luck", "trellis 9 by 9 weeks 4 start Tip rule Tip chance 50% -> [Tip] self")
    tips = [7, 8, 9, 10, 11]
      .map(seed => {
        last_line =
          run_command("grow luck --seed {seed}").stdout.lines().last() else panic("no table")
        last_line.words().list()[1].to_int() else panic("not a count")
      })
      .sorted()

    expect tips[0] < tips[4]
    printed = run_command("compare luck --seed 7 --runs 5").stdout
    expect printed.contains("of seeds 7 to 11\n")
    expect printed.contains("unpruned  {tips.sum() / 5}.{tips.sum() % 5 * 2} ({tips[0]}-{tips[4]})")
    expect run_command("compare luck --runs 0").exit_code == 2
  })
}

test "--svg draws each week or each plan, and changes nothing that's printed" with scenarios {
  with_tool(() => {
    (command, panels) = each(("grow", 4), ("compare", 2), ("compare --runs 3", 2))
    expect run_command("{command} pole --svg out.svg") == run_command("{command} pole")
    expect read_file("out.svg") is some(svg) and svg.count("% cover") == panels
  })
}

test "--svg never replaces the garden file, and says if it can't be saved" with scenarios {
  with_tool(() => {
    expect run_command("grow pole --svg ./pole")
      == refusal(2, "--svg would overwrite the garden file")
    expect read_file("pole") == pole
    expect run_command("grow pole --svg nowhere/out.svg")
      == refusal(3, "the picture wasn't saved: \"nowhere/out.svg\": no such file or folder")
  })
}

test "--seed takes the place of the file's seed" with scenarios {
  with_tool(() => {
    write_file("pea", example)
    expect run_command("grow pea --seed 1") == run_command("grow pea")
    expect run_command("grow pea --seed 2").stdout.last_bytes(500)
      != run_command("grow pea").stdout.last_bytes(500)

    write_file("other", example.replace("seed 1", "seed 2"))
    expect run_command("grow other") == run_command("grow pea --seed 2")
  })
}

test "a file from Windows reads the same" with scenarios {
  with_tool(() => {
    write_file("other", "\u{feff}" + pole.replace("\n", "\r\n"))
    expect run_command("grow other") == run_command("grow pole")
  })
}

test "each failure has its message and exit code" with scenarios {
  with_tool(() => {
    expect run_command("grow x") == refusal(2, "\"x\": no such file or folder")
    expect run_command("grow pole --plan x")
      == refusal(2, "there's no plan called `x`, only unpruned, pinch")
    expect run_command("grow pole --weeks -1").exit_code == 2

    write_file("bad", "\ntrellis 40 x 20")
    expect run_command("grow bad") == refusal(1, "line 2, column 12: expected `by`, but found `x`")
    write_file("bad", "{pole}\nrule Stem chance 60 -> nothing")
    expect run_command("grow bad") == refusal(
      1,
      "line 9: a chance isn't between 0% and 100%, in week 2 of plan unpruned with seed 1",
    )

    write_file("bad", "{pole}\nrule Stem -> self(length = 1{"0".repeat(308)})")
    expect run_command("grow bad")
      == refusal(1, "the vine is too long to measure, in week 3 of plan unpruned with seed 1")
  })
}

const doubling = """
  trellis 60 by 60 weeks 3
  start Tip(angle = 10)
  rule Tip -> Stem(length = 15) [Tip(angle = angle + 30)] self
  plan bare week 3: pinch
  """

fn too_many(limit: Int, place: Str) -> CommandResult {
  refusal(1, "the vine has more parts than the limit of {limit} (--max-parts {limit}), in {place}")
}

test "a vine may have just --max-parts parts, counted before the week's cuts" with scenarios {
  with_tool(() => {
    write_file("g", doubling)
    (command, plan) = each(("grow g --plan bare", "bare"), ("compare g", "unpruned"))
    expect run_command("{command} --max-parts 15") == run_command(command)
    expect run_command("{command} --max-parts 14 --svg out.svg")
      == too_many(14, "week 3 of plan {plan} with seed 1")
    expect read_file("out.svg") is none
    expect run_command("grow g --max-parts 15").stdout.ends_with("""
         0     1        0              0        0     0
         1     2        0              0        3     0
         2     4        0              0        8     0
         3     8        0              0       18     0

      """)
  })
}

test "the limit covers the starting plant, and every plan and seed" with scenarios {
  with_tool(() => {
    write_file("g", "trellis 9 by 9 weeks 0 start [[Bud]] [] Tip")
    expect run_command("grow g --max-parts 2").exit_code == 0
    expect run_command("grow g --max-parts 1") == too_many(1, "week 0 of plan unpruned with seed 1")

    write_file(
      "g",
      """
        trellis 9 by 9 weeks 2 start Bud Tip
        rule Bud when above is nothing chance 10% -> Tip Tip Tip
        plan pinched week 1: pinch
        """,
    )
    seed = List.filled_by(100, at => at + 1).first_where(each => {
      run_command("grow g --plan pinched --max-parts 2 --seed {each}").exit_code == 1
    }) else panic("no seed wakes the bud")

    expect seed > 1
    expect run_command("compare g --runs 100 --max-parts 2")
      == too_many(2, "week 2 of plan pinched with seed {seed}")
  })
}

test "--max-parts is a whole number from 1" with scenarios {
  with_tool(() => {
    refused =
      run_command("{each("grow", "compare")} pole --max-parts {each("0", "-1", "1.5", "x")}")
    expect refused.exit_code == 2
      and refused.stdout == ""
      and refused.stderr.contains("--max-parts")
  })
}

const forked = """
  trellis 50 by 50 weeks 9
  start Tip(angle = 3)
  rule Tip -> Stem(length = 9) [Bud(angle = angle - 38)] [Bud(angle = angle + 41)] self
  rule Bud when below.above is nothing -> Tip
  rule Bud when age >= 3 -> Flower
  rule Flower when age >= 1 -> nothing
  plan once week 2: pinch
  plan twice
    try a from 1 to 3
    try b from 2 to 6 every 2 after a
    week a: pinch
    week b: pinch
  """

// Runs a command on a garden, which is in the file g.
fn run_on(text: Str, command: Str) -> CommandResult {
  write_file("g", text)
  run_command(command)
}

test "grow follows the variant that's named" with scenarios {
  with_tool(() => {
    expect run_on(forked, "grow g --plan twice/2/6").stdout == """
      Plan twice/2/6, seed 1

      week 9
                   ^
                   |                       ^
                   |                       |
           :.......o......................|..:
      ^    :      |                       o  :
       -----o-    |                       |  :
           :  ----|                       |  :
           :       \\                      ------o-----^
           :        \\                  ///   :
           :         *\\              */      :
           :           \\           //        :
           :            \\*        /          :
           :              \\     /*           :
           :               \\\\ //             :
           :                 /               :
           :                 |               :
           :                |                :
           :                |                :
           :                |                :
           :                |                :
           :................|................:

      ^ tip   * flower   o bud   : trellis

      week  tips  flowers  shoots beyond  cover %  cuts
         0     1        0              0        0     0
         1     1        0              0        2     0
         2     0        0              0        4     1
         3     2        0              0        4     0
         4     2        0              0        9     0
         5     2        2              0       14     0
         6     0        2              0       19     2
         7     4        0              0       19     0
         8     4        4              1       26     0
         9     4        8              4       26     0

      """
  })
}

test "compare and grow take an open plan's first variant, under its own name" with scenarios {
  with_tool(() => {
    expect run_on(forked, "compare g").stdout == """
      Week 9, seed 1

      unpruned                                      once
                          ^
                          |
                          |
                          o
                          |
                          o
                          |                         ^\\
                          |                           \\                                      ^
                         o                             o\\                                  //
         :...............|.............:               :.\\...........................:   o/
         :               |             :               :  o                          : //
         :               *             :               :   \\\\                        o/
         :               |             :               :     o                     //:
         :               *             :               :      \\                  /o  :
         :               |             :               :       \\*              //    :
         :               |             :               :         \\           /*      :
         :               |             :               :          \\*       //        :
         :               |             :               :            \\    /*          :
         :              |              :               :             \\ //            :
         :              |              :               :              /              :
         :              |              :               :              |              :
         :              |              :               :              |              :
         :              |              :               :              |              :
         :              |              :               :              |              :
         :..............|..............:               :..............|..............:

      twice/1/2









         :.............................:
         :                             :
         :                             :
         :                             :
         :                             :
         :                             :
         :                             :
         :                             :
         :                             :
         :                             :
         :                             :
         :                             :
         :              |              :
         :              |              :
         :              |              :
         :..............|..............:

      ^ tip   * flower   o bud   : trellis

      plan       tips  flowers  shoots beyond  cover %  cuts
      unpruned      1        4              1       10     0
      once          2        8              2       24     1
      twice/1/2     0        0              0        2     3

      """
    expect run_command("grow g --plan twice") == run_command("grow g --plan twice/1/2")
    expect run_command("grow g --plan twice").stdout.starts_with("Plan twice/1/2, seed 1\n")
  })
}

test "a variant that's unknown or left out is refused" with scenarios {
  with_tool(() => {
    text = "{forked}\nplan zero try a from 0 to 1 week a: pinch"
    (plan, numbers) = each(
      ("twice", "2/5"),
      ("twice", "2/2"),
      ("twice", "2"),
      ("twice", "2/6/1"),
      ("twice", "02/6"),
      ("twice", ""),
      ("once", "2"),
      ("zero", "0"),
    )

    expect run_on(text, "grow g --plan {plan}/{numbers}")
      == refusal(2, "plan `{plan}` has no variant called `{plan}/{numbers}`")
    expect run_command("grow g --plan thrice/1")
      == refusal(2, "there's no plan called `thrice/1`, only unpruned, once, twice, zero")
  })
}

// Changes one byte of the example, or truncates it there.
test "a damaged file is refused or grown, and never crashes" (position: u16, new_byte: u8?) {
  var input = copy example
  index = Int(position) % input.size
  if new_byte is some(byte) { input[index] = byte } else { input.truncate(index) }
  setup = garden.parse(input.utf8_lossy()) catch _ { return }
  for plan in setup.plans {
    _ = report.diary(Garden { ..setup, weeks: 6 }, plan, false) catch _ { continue }
  }
}
