// How a garden file is read, and what is said when it, or the command line, is wrong.
import server/scenarios { run_command }
import /src/garden { Garden }
import /src/main { example, pole, refusal, run_on, two_pinches, with_tool }
import /src/report

test "a file from Windows reads the same" with scenarios {
  with_tool(() => {
    expect run_on("\u{feff}" + pole.replace("\n", "\r\n"), "grow g") == run_command("grow pole")
  })
}

test "a carriage return alone ends a comment, and counts as a line" with scenarios {
  with_tool(() => {
    lines = [
      "trellis 90 by 120 weeks 2",
      "start Tip # a seedling",
      "rule Tip -> Stem(length = 10) self",
      "plan a week 1: pinch",
    ]

    expect run_on(lines.join("\r") + "\r", "search g").stdout == """
      Plans tried: 2, kept: 2, best by cover

      Seed 1
      plan      tips  flowers  shoots beyond  cover %  cuts  bloom  won-tied-lost
      unpruned     1        0              0        2     0      0          0-1-0
      a            0        0              0        1     1      0          0-0-1

      """

    mixed = "trellis 90 by 120 weeks 2\r\n# a seedling\rstart Tip\nrule Tip -> Twig\r"
    expect run_on(mixed, "compare g")
      == refusal(1, "line 4, column 13: expected Tip, Bud, Stem, Leaf or Flower, but found `Twig`")
  })
}

test "each failure has its message and exit code" with scenarios {
  with_tool(() => {
    expect run_command("grow x") == refusal(2, "\"x\": no such file or folder")
    expect run_command("grow pole --plan x")
      == refusal(2, "there's no plan called `x`, only unpruned, pinch")
    expect run_command("grow pole --weeks -1").exit_code == 2

    expect run_on("\ntrellis 40 x 20", "grow g")
      == refusal(1, "line 2, column 12: expected `by`, but found `x`")
    expect run_on("{pole}\nrule Stem chance 60 -> nothing", "grow g") == refusal(
      1,
      "line 9: a chance isn't between 0% and 100%, in week 2 of plan unpruned with seed 1",
    )

    expect run_on("{pole}\nrule Stem -> self(length = 1{"0".repeat(308)})", "grow g")
      == refusal(1, "the vine is too long to measure, in week 3 of plan unpruned with seed 1")
  })
}

// Changes one byte of the example, or truncates it there.
test "a damaged file is refused or grown, and never crashes" (position: u16, new_byte: u8?) {
  var input = concat([example, each("", two_pinches)])
  index = Int(position) % input.size
  if new_byte is some(byte) { input[index] = byte } else { input.truncate(index) }
  setup = garden.parse(input.utf8_lossy()) catch _ { return }
  for plan in setup.catalog.first_variants() {
    _ = report.diary(Garden { ..setup, weeks: 6 }, plan, false) catch _ { continue }
  }
}
