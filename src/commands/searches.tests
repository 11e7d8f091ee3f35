// What `search` tries, drops, ranks and lists.
import server/scenarios { CommandResult, read_file, run_command, write_file }
import /src/main {
  doubling, example, forked, pole, refusal, run_on, too_many, two_pinches, with_tool,
}

test "search ranks every plan and variant" with scenarios {
  with_tool(() => {
    expect run_on(forked, "search g").stdout == """
      Plans tried: 9, kept: 9, best by cover

      Seed 1
      plan       tips  flowers  shoots beyond  cover %  cuts  bloom  won-tied-lost
      twice/1/4     4        0              4       29     3      8          0-1-0
      twice/2/4     4        0              4       27     3      4          0-0-1
      twice/2/6     4        8              4       26     3     16          0-0-1
      twice/1/6     4        8              5       25     3     20          0-0-1
      once          2        8              2       24     1     16          0-0-1
      twice/3/6     4        4              4       24     3     12          0-0-1
      unpruned      1        4              1       10     0     18          0-0-1
      twice/3/4     0        0              0        6     3      8          0-0-1
      twice/1/2     0        0              0        2     3      0          0-0-1

      """
  })
}

test "search tries one plan's variants, without those that are left out" with scenarios {
  with_tool(() => {
    thin = """
      plan thin
        try n from 0 to 2
        try last from 3 to 7 every 2
        try h from 20 to 40 every 20
        week 1: pinch
        week 4 to last: pinch n highest where height > h / 2
        week 9: trim to height h
      """

    expect run_on("{forked}\n{thin}", "search g --plan thin --by flowers --top 20").stdout == """
      Plans tried: 8, kept: 8, best by flowers

      Seed 1
      plan         tips  flowers  shoots beyond  cover %  cuts  bloom  won-tied-lost
      thin/1/5/40     2        2              2       25     5     12          0-1-0
      thin/1/7/40     2        2              2       28     9     12          0-1-0
      thin/1/5/20     0        0              0       10     5     10          0-0-1
      thin/2/5/40     1        0              1       17     6      8          0-0-1
      thin/1/7/20     0        0              0       10     7     10          0-0-1
      thin/2/5/20     0        0              0       10     7      8          0-0-1
      thin/2/7/40     2        0              2       17     9      8          0-0-1
      thin/2/7/20     0        0              0       10    11      8          0-0-1

      """
  })
}

test "search takes one plan or one variant by its name" with scenarios {
  with_tool(() => {
    name = each("unpruned", "once", "twice/2/6")
    lines = run_on(forked, "search g --plan {name}").stdout.lines().map(line => "{line}")
    expect lines[0] == "Plans tried: 1, kept: 1, best by cover"
    expect lines.size == 5 and lines[4].starts_with("{name} ")
  })
}

test "search ranks by bloom, within a number of cuts" with scenarios {
  with_tool(() => {
    expect run_on(
      example + two_pinches,
      "search g --runs 5 --seed 4 --by bloom --top 4 --max-cuts 3",
    ).stdout == """
      Plans tried: 33, kept: 2, best by bloom

      Mean (least-most) of seeds 4 to 8
      plan             tips       flowers  shoots beyond       cover %       cuts         bloom  won-tied-lost
      pinch-once  3.0 (3-3)  12.6 (11-14)      2.8 (2-3)  33.4 (31-35)  1.0 (1-1)  69.2 (56-82)          0-5-0
      unpruned    1.0 (1-1)     5.8 (3-8)      1.0 (1-1)  12.8 (12-15)  0.0 (0-0)  43.8 (33-52)          0-0-5

      """
  })
}

test "search drops a plan that any seed takes beyond the trellis" with scenarios {
  with_tool(() => {
    expect run_on(example + two_pinches, "search g --runs 10 --top 5 --max-beyond 0").stdout == """
      Plans tried: 33, kept: 30, best by cover

      Mean (least-most) of seeds 1 to 10
      plan           tips       flowers  shoots beyond       cover %        cuts         bloom  won-tied-lost
      two/6/7   3.5 (2-4)  14.1 (10-18)      0.0 (0-0)  45.0 (38-53)   3.4 (3-5)  50.9 (39-60)         0-10-0
      two/5/12  6.1 (4-8)     3.3 (0-7)      0.0 (0-0)  43.4 (35-49)  8.2 (6-10)  24.0 (15-29)          4-2-4
      two/5/6   2.3 (1-3)   14.3 (8-20)      0.0 (0-0)  42.9 (37-49)   3.7 (3-5)  59.9 (50-79)          3-1-6
      two/6/8   3.5 (2-4)   12.3 (9-18)      0.0 (0-0)  42.1 (34-46)   3.4 (3-5)  38.8 (28-56)          0-3-7
      two/4/12  5.1 (4-7)     2.5 (1-5)      0.0 (0-0)  41.8 (32-53)  7.9 (7-10)  36.0 (30-46)          1-2-7

      """
  })
}

test "a search that keeps nothing prints one line, and draws nothing" with scenarios {
  with_tool(() => {
    expect run_on(forked, "search g --plan twice --max-cuts 0 --svg out.svg")
      == CommandResult { stdout: "Plans tried: 7, kept: 0, best by cover\n" }
    expect read_file("out.svg") is none

    write_file("out.svg", "an older picture")
    expect run_command("search g --plan twice --max-cuts 0 --svg out.svg").exit_code == 0
    expect read_file("out.svg") == "an older picture"
  })
}

test "search lists ten rows unless it's told otherwise, and draws those" with scenarios {
  with_tool(() => {
    (option, rows) = each(("", 10), ("--top 1", 1), ("--top 99", 13))
    text = "{pole}\nplan many try a from 1 to 11 week a: pinch"
    printed = run_on(text, "search g {option} --svg out.svg")
    expect printed.stdout.lines().size == 4 + rows and printed == run_command("search g {option}")
    expect read_file("out.svg") is some(svg) and svg.count("% cover") == rows
  })
}

test "search refuses a wrong value" with scenarios {
  with_tool(() => {
    option = each(
      "--by tips",
      "--top 0",
      "--top 1.5",
      "--max-beyond -1",
      "--max-cuts -1",
      "--runs 0",
      "--max-parts 0",
      "--plan thrice",
      "--plan twice/2/2",
    )
    refused = run_on(forked, "search g {option}")
    expect refused.exit_code == 2 and refused.stdout == "" and refused.stderr != ""
  })
}

test "a failure stops a search and names the variant, even one that's over a limit" with scenarios {
  with_tool(() => {
    text = "{doubling}\nplan p try a from 1 to 4 week 1: pinch 1 lowest week a: pinch"
    expect run_on(text, "search g --plan p --max-parts 7 --max-cuts 0 --svg out.svg")
      == too_many(7, "week 3 of plan p/3 with seed 1")
    expect read_file("out.svg") is none
    expect run_on(
      "{pole}\nplan p try n from 1 to 3 week 2: pinch where 1 / (n - 2) > 0",
      "search g",
    ) == refusal(1, "line 9: a formula divides by zero, in week 2 of plan p/2 with seed 1")
  })
}

test "a variant that goes wrong only as it grows stops the search" with scenarios {
  with_tool(() => {
    text = """
      trellis 100 by 100 weeks 1
      start Stem(length = 40) Tip
      plan p
        try n from 0 to 2
        week 1: pinch where height / n > 5
      """

    expect run_on(text, "search g")
      == refusal(1, "line 5: a formula divides by zero, in week 1 of plan p/0 with seed 1")
  })
}
