// What `grow` and `compare` count, and how counts are averaged over seeds.
import server/scenarios { run_command }
import /src/main { example, run_on, with_tool }

test "grow counts each week" with scenarios {
  with_tool(() => {
    expect run_command("grow pole").stdout.ends_with("""
      week  tips  flowers  shoots beyond  cover %  cuts
         0     1        0              0        0     0
         1     1        0              0        5     0
         2     1        0              0       10     0
         3     1        1              1       10     0

      """)
    expect run_command("grow pole --plan pinch --weeks 2").stdout.ends_with("""
         0     1        0              0        0     0
         1     0        0              0        5     1
         2     1        0              0        5     0

      """)
  })
}

test "compare shows each plan's last week, and the whole season's cuts" with scenarios {
  with_tool(() => {
    printed = run_command("compare pole").stdout
    expect printed.lines()[0] == "Week 3, seed 1"
    expect printed.lines()[2].words().list() == ["unpruned", "pinch"]
    expect printed.ends_with("""
      plan      tips  flowers  shoots beyond  cover %  cuts
      unpruned     1        1              1       10     0
      pinch        1        0              0        8     1

      """)
  })
}

test "--runs sums up what each seed grows by itself" with scenarios {
  with_tool(() => {
    text = "trellis 9 by 9 weeks 4 start Tip rule Tip chance 50% -> [Tip] self"
    tips = [7, 8, 9, 10, 11]
      .map(seed => {
        last_line =
          run_on(text, "grow g --seed {seed}").stdout.lines().last() else panic("no table")
        last_line.words().list()[1].to_int() else panic("not a count")
      })
      .sorted()

    expect tips[0] < tips[4]
    printed = run_command("compare g --seed 7 --runs 5").stdout
    expect printed.contains("of seeds 7 to 11\n")
    expect printed.contains("unpruned  {tips.sum() / 5}.{tips.sum() % 5 * 2} ({tips[0]}-{tips[4]})")
    expect run_command("compare g --runs 0").exit_code == 2
  })
}

test "a mean that ends in a half goes up" with scenarios {
  with_tool(() => {
    text = "trellis 90 by 120 weeks 1 start Bud rule Bud chance 40% -> Flower"
    (seed, mean) = each((17, "0.3"), (15, "0.4"))  // exactly 0.25 and 0.35
    expect run_on(text, "{each("compare", "search")} g --runs 20 --seed {seed}").stdout
      .contains("unpruned  0.0 (0-0)  {mean} (0-1)  ")
  })
}

test "a search of the example rounds each half up" with scenarios {
  with_tool(() => {
    expect run_on(example, "search g --runs 20").stdout == """
      Plans tried: 4, kept: 4, best by cover

      Mean (least-most) of seeds 1 to 20
      plan                  tips      flowers  shoots beyond       cover %       cuts         bloom  won-tied-lost
      pinch-twice     7.2 (5-10)   9.2 (6-14)      2.7 (1-4)  39.3 (29-48)  4.0 (4-4)  32.5 (17-46)         0-20-0
      pinch-and-trim   3.8 (1-5)  10.6 (6-17)      0.0 (0-0)  38.8 (30-48)  6.1 (4-8)  41.6 (29-53)         8-1-11
      pinch-once       3.0 (3-3)  11.0 (7-14)      2.3 (1-3)  33.1 (27-37)  1.0 (1-1)  65.1 (46-82)         2-0-18
      unpruned         1.0 (1-1)    5.4 (2-9)      1.0 (1-1)  13.1 (11-16)  0.0 (0-0)  41.4 (30-52)         0-0-20

      """
  })
}
