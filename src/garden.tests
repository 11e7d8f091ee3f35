const basics = "trellis 90 by 120 weeks 3 start Tip\n"

fn complaint(text: Str) -> Text {
  _ = parse(text) catch e { return "{e.line}:{e.column}: {e.message}" }
  "none"
}

test "statements may come in any order, and run over several lines" {
  read = parse("""
    rule Bud when sap > 1  # a comment
      chance 50% -> [Leaf] self
    signal sap = above.side
    value side = -1
    seed 0
    {basics}
    """)

  expect read.trellis == Trellis { width: 90.0, height: 120.0 }
  expect (read.weeks, read.seed) == (3, 0)
  expect read.values == [0.0, -1.0]
  expect read.rules.signals == [Signal { line: 3, slot: 0, level: :value([:above], 1) }]
  expect read.rules.rules[0].pieces == [:open, :fresh(:leaf, []), :close, :same([])]
}

test "a file needs a trellis, a number of weeks and a start" {
  expect complaint("") == "1:1: the file needs a line such as `trellis 90 by 120`"
  expect complaint("trellis 1 by 1") == "1:1: the file needs a line such as `weeks 12`"
  expect complaint("trellis 1 by 1 weeks 0") == "1:1: the file needs a line such as `start Tip`"
  expect complaint("trellis 0 by 1") == "1:9: a trellis's size has to be more than 0"
  expect complaint("weeks 1.5") == "1:7: `1.5` isn't a whole number"
  expect complaint("start self") == "1:7: there's no `self` yet at the start"
}

test "a mistake is named, with its place" {
  (text, expected) = each(
    ("weeks 4", "1: `weeks` is given twice"),
    ("value age = 1", "7: expected a name of your own, in small letters, but found `age`"),
    ("value a = 1 signal a = 2", "20: `a` is declared twice"),
    ("rule Bud when auxn < 1 -> Tip", "15: there's no value or signal called `auxn`"),
    ("rule Bud -> Tip Pod", "17: expected Tip, Bud, Stem, Leaf or Flower, but found `Pod`"),
    ("rule Bud ->", "12: expected Tip, Bud, Stem, Leaf or Flower, but the file ends"),
    ("rule Bud Tip", "10: expected `->`, but found `Tip`"),
    ("rule Bud -> [Tip", "17: expected a part or `]`, but the file ends"),
    ("rule Bud -> Stem", "13: a new stem needs a length, as in `Stem(length = 8)`"),
    ("rule Bud -> self(length = 1)", "18: only a stem has a length"),
    ("rule Bud -> [self] self", "20: `self` can't be in two places"),
    ("rule Bud -> Tip(angle = 1, angle = 2)", "28: this is set twice"),
  )

  expect complaint("{basics}{text}") == "2:{expected}"
}

expect complaint("{basics}rule Bud -> Tip]").ends_with("but found `]`")
expect complaint("signal a = " + "(".repeat(9999)).ends_with("this is nested too deeply")
