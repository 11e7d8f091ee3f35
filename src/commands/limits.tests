// The limits on parts and side branches, which --max-parts sets.
import server/scenarios { CommandResult, read_file, run_command }
import /src/main { doubling, refusal, run_on, too_many, with_tool }

test "a vine may have just --max-parts parts, counted before the week's cuts" with scenarios {
  with_tool(() => {
    (command, plan) = each(("grow g --plan bare", "bare"), ("compare g", "unpruned"))
    expect run_on(doubling, "{command} --max-parts 15") == run_command(command)
    expect run_command("{command} --max-parts 14 --svg out.svg")
      == too_many(14, "week 3 of plan {plan} with seed 1")
    expect read_file("out.svg") is none
    expect run_command("grow g --max-parts 15").stdout.ends_with("""
         0     1        0              0        0     0
         1     2        0              0        3     0
         2     4        0              0        8     0
         3     8        0              0       18     0

      """)
  })
}

test "the limit covers the starting plant, and every plan and seed" with scenarios {
  with_tool(() => {
    expect run_on("trellis 9 by 9 weeks 0 start [[Bud]] [] Tip", "grow g --max-parts 2").exit_code
      == 0
    expect run_command("grow g --max-parts 1") == too_many(1, "week 0 of plan unpruned with seed 1")

    text = """
      trellis 9 by 9 weeks 2 start Bud Tip
      rule Bud when above is nothing chance 10% -> Tip Tip Tip
      plan pinched week 1: pinch
      """

    seed = List.filled_by(100, at => at + 1).first_where(each => {
      run_on(text, "grow g --plan pinched --max-parts 2 --seed {each}").exit_code == 1
    }) else panic("no seed wakes the bud")

    expect seed > 1
    expect run_command("compare g --runs 100 --max-parts 2")
      == too_many(2, "week 2 of plan pinched with seed {seed}")
  })
}

fn too_many_branches(limit: Int, place: Str) -> CommandResult {
  reason = "the vine has more side branches than the limit of {2 * limit}"
  refusal(1, "{reason} (twice --max-parts {limit}), in {place}")
}

test "a vine may have twice as many side branches, counted before the week's cuts" with scenarios {
  with_tool(() => {
    text = "trellis 60 by 60 weeks 9 start Tip rule Tip -> [self] plan late week 5: pinch"
    expect run_on(text, "grow g --plan late --max-parts 2 --svg out.svg")
      == too_many_branches(2, "week 5 of plan late with seed 1")
    expect read_file("out.svg") is none
    expect run_command("{each("compare", "search")} g --max-parts 2 --seed 7")
      == too_many_branches(2, "week 5 of plan unpruned with seed 7")
    expect run_command("grow g --max-parts 2 --weeks 4") == run_command("grow g --weeks 4")
    expect run_command("grow g --max-parts {Int.max_value()}") == run_command("grow g")
  })
}

test "the starting plant's side branches are limited too" with scenarios {
  with_tool(() => {
    expect run_on("trellis 60 by 60 weeks 1 start [[[Tip]]]", "compare g --max-parts 1")
      == too_many_branches(1, "week 0 of plan unpruned with seed 1")
  })
}

test "brackets with no part inside aren't a side branch" with scenarios {
  with_tool(() => {
    text = """
      trellis 60 by 60 weeks 1
      start [[Leaf]] Tip
      rule Leaf -> nothing
      rule Tip -> Stem(length = 15) [[[[self]]]]
      """

    expect run_on(text, "search g --max-parts 2").stdout == """
      Plans tried: 1, kept: 1, best by cover

      Seed 1
      plan      tips  flowers  shoots beyond  cover %  cuts  bloom  won-tied-lost
      unpruned     1        0              0        3     0      0          0-1-0

      """
  })
}

test "--max-parts is a whole number from 1" with scenarios {
  with_tool(() => {
    refused =
      run_command("{each("grow", "compare")} pole --max-parts {each("0", "-1", "1.5", "x")}")
    expect refused.exit_code == 2
      and refused.stdout == ""
      and refused.stderr.contains("--max-parts")
  })
}
