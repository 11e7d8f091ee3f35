// Where `pinch back` cuts, and what grows afterward.
import server/scenarios
import /src/main { refusal, run_on, with_tool }

test "a shoot that's pinched back breaks from the buds that are left" with scenarios {
  with_tool(() => {
    text = """
      trellis 60 by 60 weeks 7
      value side = 1
      start Tip
      rule Tip -> Stem(length = 10) [Bud(angle = angle + 40 * side)] self(side = -side)
      rule Bud when below.above.above is nothing and below.above is Stem -> Tip
      plan hard
        week 4: pinch back 15
      """

    expect run_on(text, "grow g --plan hard").stdout == """
      Plan hard, seed 1

      week 7
      :...............................................:
      :                                               :
      :                                               :
      :                                               :
      :                                               :
      :                                               :
      :                                               :
      :                                               :
      :                                               :
      :                                               :
      :             ^\\                                :
      :               \\                               :
      :                \\\\                             :
      :                  o                            :
      :                   \\\\  |                       :
      :                     \\\\|                       :
      :                       |                       :
      :                       |                       :
      :                       |                       :
      :                       |                       :
      :                       o                       :
      :                       |                       :
      :                       |                       :
      :                       |                       :
      :.......................|.......................:

      ^ tip   * flower   o bud   : trellis

      week  tips  flowers  shoots beyond  cover %  cuts
         0     1        0              0        0     0
         1     1        0              0        2     0
         2     1        0              0        4     0
         3     1        0              0        5     0
         4     0        0              0        5     1
         5     1        0              0        5     0
         6     1        0              0        7     0
         7     1        0              0        9     0

      """
  })
}

test "search finds how hard to pinch" with scenarios {
  with_tool(() => {
    text = """
      trellis 100 by 100 weeks 1
      start Stem(length = 20) [Flower] Stem(length = 20) [Flower] Stem(length = 20) [Flower] Tip
      plan p
        try n from 0 to 70 every 10
        week 1: pinch back n
      """

    expect run_on(text, "search g").stdout == """
      Plans tried: 9, kept: 9, best by cover

      Seed 1
      plan      tips  flowers  shoots beyond  cover %  cuts  bloom  won-tied-lost
      unpruned     1        3              0        6     0      6          0-1-0
      p/0          0        3              0        6     1      6          0-1-0
      p/10         0        2              0        5     1      5          0-0-1
      p/20         0        2              0        4     1      5          0-0-1
      p/30         0        1              0        3     1      4          0-0-1
      p/40         0        1              0        2     1      4          0-0-1
      p/50         0        0              0        1     1      3          0-0-1
      p/60         0        0              0        0     1      3          0-0-1
      p/70         0        0              0        0     1      3          0-0-1

      """
  })
}

test "a side shoot that's too short goes whole, and its bearer stays" with scenarios {
  with_tool(() => {
    text = """
      trellis 100 by 100 weeks 1
      start Stem(length = 25) [Flower] [Flower Stem(length = 20, angle = 90) [Flower]
        Stem(length = 15, angle = 90) Tip] Stem(length = 30) Tip
      plan exact week 1: pinch back 35 where order = 1
      plan longer week 1: pinch back 50 where order = 1
      """

    expect run_on(text, "search g").stdout == """
      Plans tried: 3, kept: 3, best by cover

      Seed 1
      plan      tips  flowers  shoots beyond  cover %  cuts  bloom  won-tied-lost
      unpruned     2        3              0       10     0      6          0-1-0
      exact        1        2              0        6     1      5          0-0-1
      longer       1        1              0        6     1      4          0-0-1

      """
  })
}

test "a pinch's length is measured around every bend" with scenarios {
  with_tool(() => {
    text = """
      trellis 100 by 100 weeks 1
      start Stem(length = 45) [Flower] Stem(length = 32.3, angle = 90) [Flower]
        Stem(length = 20.1, angle = 180) Tip
      plan to-bend week 1: pinch back 20.1
      plan past-bend week 1: pinch back 37.5
      plan both-arms week 1: pinch back 52.4
      """

    expect run_on(text, "search g").stdout == """
      Plans tried: 4, kept: 4, best by cover

      Seed 1
      plan       tips  flowers  shoots beyond  cover %  cuts  bloom  won-tied-lost
      unpruned      1        2              0       11     0      4          0-1-0
      to-bend       0        2              0        9     1      4          0-0-1
      past-bend     0        1              0        7     1      3          0-0-1
      both-arms     0        1              0        5     1      3          0-0-1

      """
  })
}

test "a rank reads the tip, and not the place of the cut" with scenarios {
  with_tool(() => {
    text = """
      trellis 100 by 100 weeks 1
      start Stem(length = 5) [Stem(length = 25, angle = -90) [Flower] Stem(length = 40) Tip]
        [Stem(length = 15, angle = 90) Stem(length = 30) [Flower] [Flower]
        Stem(length = 30, angle = 90) Tip] Stem(length = 10) Tip
      plan top week 1: pinch 1 highest back 32
      plan top-two week 1: pinch 2 highest back 32
      plan low-side week 1: pinch 1 lowest back 32 where order = 1
      """

    expect run_on(text, "search g").stdout == """
      Plans tried: 4, kept: 4, best by cover

      Seed 1
      plan      tips  flowers  shoots beyond  cover %  cuts  bloom  won-tied-lost
      unpruned     3        3              0       16     0      6          0-1-0
      top          2        3              0       13     1      6          0-0-1
      low-side     2        1              0       13     1      4          0-0-1
      top-two      1        1              0       10     2      4          0-0-1

      """
  })
}

test "a pinch that's beyond another isn't counted" with scenarios {
  with_tool(() => {
    text = """
      trellis 100 by 100 weeks 1
      start Stem(length = 15) [Stem(length = 28, angle = 90) Tip] Stem(length = 30)
        [Stem(length = 25, angle = -90) [Flower] Stem(length = 10) Tip] Stem(length = 10) Tip
      plan all week 1: pinch back 20
      """

    expect run_on(text, "search g").stdout == """
      Plans tried: 2, kept: 2, best by cover

      Seed 1
      plan      tips  flowers  shoots beyond  cover %  cuts  bloom  won-tied-lost
      unpruned     3        1              0       12     0      2          0-1-0
      all          0        0              0        5     2      1          0-0-1

      """
  })
}

test "a try called `back` is still a count" with scenarios {
  with_tool(() => {
    text = """
      trellis 100 by 100 weeks 1
      start [Stem(length = 30, angle = -20) Tip] [Stem(length = 40, angle = 20) Tip]
        Stem(length = 50) Tip
      plan p
        try back from 1 to 2
        week 1: pinch back highest
      """

    expect run_on(text, "search g").stdout == """
      Plans tried: 3, kept: 3, best by cover

      Seed 1
      plan      tips  flowers  shoots beyond  cover %  cuts  bloom  won-tied-lost
      unpruned     3        0              0       11     0      0          0-1-0
      p/1          2        0              0       11     1      0          0-1-0
      p/2          1        0              0       11     2      0          0-1-0

      """
  })
}

test "a pinch's length can't be a percentage" with scenarios {
  with_tool(() => {
    text = """
      trellis 100 by 100 weeks 1
      start Stem(length = 40) Tip
      plan half week 1: pinch back 50%
      """

    expect run_on(text, "compare g")
      == refusal(1, "line 3, column 30: this has to be in centimeters, and not a percentage")
  })
}

test "asking for every tip by rank can take less than asking with no rank" with scenarios {
  with_tool(() => {
    text = """
      trellis 100 by 100 weeks 1
      start Stem(length = 20) Tip Stem(length = 20) Tip
      plan ranked week 1: pinch 2 highest back 25
      plan all week 1: pinch back 25
      """

    expect run_on(text, "search g").stdout == """
      Plans tried: 3, kept: 3, best by cover

      Seed 1
      plan      tips  flowers  shoots beyond  cover %  cuts  bloom  won-tied-lost
      unpruned     2        0              0        4     0      0          0-1-0
      ranked       0        0              0        2     1      0          0-0-1
      all          0        0              0        0     1      0          0-0-1

      """
  })
}
