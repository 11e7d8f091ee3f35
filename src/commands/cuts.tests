// What a cut or a trim takes, and what it leaves. pinching_back.tests has `back`.
import server/scenarios
import /src/main { run_on, with_tool }

test "both of the lowest stems may be on one drooping shoot" with scenarios {
  with_tool(() => {
    stem = "Stem(length = 10, angle = 100)"
    side = "[{stem} [Flower] {stem} {stem} Tip]"
    text = """
      trellis 100 by 100 weeks 1
      start Stem(length = 25) {side} Stem(length = 20) {side}
      plan droop week 1: cut 2 lowest Stem where order = 1
      """

    expect run_on(text, "search g").stdout == """
      Plans tried: 2, kept: 2, best by cover

      Seed 1
      plan      tips  flowers  shoots beyond  cover %  cuts  bloom  won-tied-lost
      unpruned     2        2              0       12     0      4          0-1-0
      droop        1        2              0        9     1      4          0-0-1

      """
  })
}

test "a trim takes what has grown back onto the trellis" with scenarios {
  with_tool(() => {
    text = """
      trellis 100 by 50 weeks 1
      start Stem(length = 70, angle = 10) Stem(length = 40, angle = 170) [Flower] Tip
      plan edge week 1: trim to trellis
      plan level week 1: trim to height 25
      """

    expect run_on(text, "search g --max-beyond 0").stdout == """
      Plans tried: 3, kept: 2, best by cover

      Seed 1
      plan   tips  flowers  shoots beyond  cover %  cuts  bloom  won-tied-lost
      edge      0        0              0       10     1      1          0-1-0
      level     0        0              0        5     1      1          0-0-1

      """
  })
}

test "a cut takes what's beyond a part, and `-> nothing` doesn't" with scenarios {
  with_tool(() => {
    text = """
      trellis 100 by 100 weeks 2
      start Stem(length = 30) Stem(length = 20) [Flower] Stem(length = 10) Tip
      rule Stem when length = 20 and week = 2 -> nothing
      plan cut week 1: cut Stem where length = 20
      """

    expect run_on(text, "search g --by bloom").stdout == """
      Plans tried: 2, kept: 2, best by bloom

      Seed 1
      plan      tips  flowers  shoots beyond  cover %  cuts  bloom  won-tied-lost
      unpruned     1        1              0        4     0      3          0-1-0
      cut          0        0              0        3     1      1          0-0-1

      """
  })
}

test "a step after the last week does nothing" with scenarios {
  with_tool(() => {
    text = """
      trellis 100 by 100 weeks 9
      start Flower [Leaf] Bud [Bud] Bud [Leaf [Leaf]] Bud Tip
      rule Bud when below is Flower -> Flower
      plan late week 3: cut Flower
      """

    expect run_on(text, "search g --by flowers --weeks 2").stdout == """
      Plans tried: 2, kept: 2, best by flowers

      Seed 1
      plan      tips  flowers  shoots beyond  cover %  cuts  bloom  won-tied-lost
      unpruned     1        4              0        0     0      7          0-1-0
      late         1        4              0        0     0      7          0-1-0

      """
  })
}
