// Which variant of an open plan a command takes, and which names and plans it refuses.
import server/scenarios { run_command }
import /src/main { forked, pole, refusal, run_on, with_tool }

test "grow follows the variant that's named" with scenarios {
  with_tool(() => {
    expect run_on(forked, "grow g --plan twice/2/6").stdout == """
      Plan twice/2/6, seed 1

      week 9
                   ^
                   |                       ^
                   |                       |
           :.......o......................|..:
      ^    :      |                       o  :
       -----o-    |                       |  :
           :  ----|                       |  :
           :       \\                      ------o-----^
           :        \\                  ///   :
           :         *\\              */      :
           :           \\           //        :
           :            \\*        /          :
           :              \\     /*           :
           :               \\\\ //             :
           :                 /               :
           :                 |               :
           :                |                :
           :                |                :
           :                |                :
           :                |                :
           :................|................:

      ^ tip   * flower   o bud   : trellis

      week  tips  flowers  shoots beyond  cover %  cuts
         0     1        0              0        0     0
         1     1        0              0        2     0
         2     0        0              0        4     1
         3     2        0              0        4     0
         4     2        0              0        9     0
         5     2        2              0       14     0
         6     0        2              0       19     2
         7     4        0              0       19     0
         8     4        4              1       26     0
         9     4        8              4       26     0

      """
  })
}

test "compare and grow take an open plan's first variant, under its own name" with scenarios {
  with_tool(() => {
    expect run_on(forked, "compare g").stdout == """
      Week 9, seed 1

      unpruned                                      once
                          ^
                          |
                          |
                          o
                          |
                          o
                          |                         ^\\
                          |                           \\                                      ^
                         o                             o\\                                  //
         :...............|.............:               :.\\...........................:   o/
         :               |             :               :  o                          : //
         :               *             :               :   \\\\                        o/
         :               |             :               :     o                     //:
         :               *             :               :      \\                  /o  :
         :               |             :               :       \\*              //    :
         :               |             :               :         \\           /*      :
         :               |             :               :          \\*       //        :
         :               |             :               :            \\    /*          :
         :              |              :               :             \\ //            :
         :              |              :               :              /              :
         :              |              :               :              |              :
         :              |              :               :              |              :
         :              |              :               :              |              :
         :              |              :               :              |              :
         :..............|..............:               :..............|..............:

      twice/1/2









         :.............................:
         :                             :
         :                             :
         :                             :
         :                             :
         :                             :
         :                             :
         :                             :
         :                             :
         :                             :
         :                             :
         :                             :
         :              |              :
         :              |              :
         :              |              :
         :..............|..............:

      ^ tip   * flower   o bud   : trellis

      plan       tips  flowers  shoots beyond  cover %  cuts
      unpruned      1        4              1       10     0
      once          2        8              2       24     1
      twice/1/2     0        0              0        2     3

      """
    expect run_command("grow g --plan twice") == run_command("grow g --plan twice/1/2")
    expect run_command("grow g --plan twice").stdout.starts_with("Plan twice/1/2, seed 1\n")
  })
}

test "a variant that's unknown or left out is refused" with scenarios {
  with_tool(() => {
    text = "{forked}\nplan zero try a from 0 to 1 week a: pinch"
    (plan, numbers) = each(
      ("twice", "2/5"),
      ("twice", "2/2"),
      ("twice", "2"),
      ("twice", "2/6/1"),
      ("twice", "02/6"),
      ("twice", ""),
      ("once", "2"),
      ("zero", "0"),
    )

    command = each("grow", "search")
    expect run_on(text, "{command} g --plan {plan}/{numbers}")
      == refusal(2, "plan `{plan}` has no variant called `{plan}/{numbers}`")
    expect run_command("{command} g --plan thrice/1")
      == refusal(2, "there's no plan called `thrice/1`, only unpruned, once, twice, zero")
  })
}

test "a plan with too many combinations is a mistake in the file" with scenarios {
  with_tool(() => {
    text = """
      {pole}
      plan huge
        try a from 1 to 1000000000
        try b from 1 to 1000000000
        try c from 1 to 1000000000
        week a: pinch
        week b: pinch c highest
      """

    expect run_on(text, "{each("search", "compare", "grow")} g") == refusal(
      1,
      "line 10, column 3: plan `huge` has more combinations than the limit of 100,000",
    )
  })
}
