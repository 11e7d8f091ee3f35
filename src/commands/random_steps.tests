// The rolls that a step's `where` takes. rolls.tests tries generated ones.
import server/scenarios
import /src/main { refusal, run_on, with_tool }

test "an `and` or an `or` that's settled takes no roll, even inside another" with scenarios {
  with_tool(() => {
    text = """
      trellis 90 by 120 weeks 1 start Tip
      plan alone
        week 1: pinch where random(0, 1) < 0.5
      plan in-or
        week 1: pinch where (random(0, 1) < 0.9 and order = 1) or random(0, 1) < 0.5
      plan in-and
        week 1: pinch where (random(0, 1) < 0.9 or order = 0) and random(0, 1) < 0.5
      plan in-if
        week 1: pinch where height > (if random(0, 1) < 0.5 and order = 1 then 20 else 40)
        week 1: pinch where random(0, 1) < 0.5
      """

    expect run_on(text, "search g").stdout == """
      Plans tried: 5, kept: 5, best by cover

      Seed 1
      plan      tips  flowers  shoots beyond  cover %  cuts  bloom  won-tied-lost
      unpruned     1        0              0        0     0      0          0-1-0
      alone        1        0              0        0     0      0          0-1-0
      in-or        1        0              0        0     0      0          0-1-0
      in-and       1        0              0        0     0      0          0-1-0
      in-if        1        0              0        0     0      0          0-1-0

      """
  })
}

test "a mistake that's reached stops the command, even behind a roll that can't matter"
    with scenarios {
  with_tool(() => {
    text = """
      trellis 90 by 120 weeks 1 start Tip
      plan p
        week 1: pinch where random(0, 1) < 0.5 and 1 / length > 2 and order = 1
      """

    expect run_on(text, "compare g --runs 3")
      == refusal(1, "line 3: a formula divides by zero, in week 1 of plan p with seed 3")
  })
}
