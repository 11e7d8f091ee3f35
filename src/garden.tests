import ./pruning { Schedule, Selection, Step }

const basics = "trellis 90 by 120 weeks 3 start Tip\n"

fn complaint(text: Str) -> Text {
  _ = parse(text) catch e { return "{e.line}:{e.column}: {e.message}" }
  "none"
}

test "statements may come in any order, and run over several lines" {
  read = parse("""
    rule Bud when sap > 1  # a comment
      chance 50% -> [Leaf] self
    signal sap = above.side
    value side = -1
    seed 0
    {basics}
    """)

  expect read.trellis == Trellis { width: 90.0, height: 120.0 }
  expect (read.weeks, read.seed) == (3, 0)
  expect read.values == [0.0, -1.0]
  expect read.rules.signals == [Signal { line: 3, slot: 0, level: :value([:above], 1) }]
  expect read.rules.rules[0].replacement.pieces == [:open, :fresh(:leaf, []), :close, :same([])]
}

table LineEnd     | text: Str {
  feed            | "\n"
  carriage_return | "\r"
  both            | "\r\n"
}

table Line     | text: Str {
  blank        | ""
  comment      | "# rule Tip -> nothing"
  rule         | "rule Tip -> Bud # a comment"
  signal       | "signal sap = 1"
  plan         | "plan p # a comment"
  unnamed_plan | "plan"
  step         | "week 1: pinch where # a comment"
  condition    | "order = 0"
}

test "a file reads the same, mistakes and all, however each line ends" (lines: [(Line, LineEnd)]) {
  var mixed = "{basics}plan first ", plain = copy mixed
  for (line, end) in lines {
    // These two would be one line end, and not a blank line.
    if mixed.ends_with("\r") and line is :blank and end is :feed { continue }
    mixed.add("{line.text}{end.text}")
    plain.add("{line.text}\n")
    expect complaint(mixed) == complaint(plain)
    if complaint(plain) == "none" { expect parse(mixed) == parse(plain) }
  }
}

test "empty brackets are dropped as they're read" {
  rules = parse("{basics} rule Bud -> [] [[] Leaf] [[]] rule Leaf -> []").rules.rules
  expect rules[0].replacement.pieces == [:open, :fresh(:leaf, []), :close]
  expect rules[1].replacement.pieces.is_empty()
}

test "a file needs a trellis, a number of weeks and a start" {
  expect complaint("") == "1:1: the file needs a line such as `trellis 90 by 120`"
  expect complaint("trellis 1 by 1") == "1:1: the file needs a line such as `weeks 12`"
  expect complaint("trellis 1 by 1 weeks 0") == "1:1: the file needs a line such as `start Tip`"
  expect complaint("trellis 0 by 1") == "1:9: a trellis's size has to be more than 0"
  expect complaint("weeks 1.5") == "1:7: `1.5` isn't a whole number"
  expect complaint("seed 9223372036854775808") == "1:6: this number is too large"
  expect complaint("start self") == "1:7: there's no `self` yet at the start"
}

test "a mistake is named, with its place" {
  (text, expected) = each(
    ("weeks 4", "1: `weeks` is given twice"),
    ("value age = 1", "7: expected a name of your own, in small letters, but found `age`"),
    ("value a = 1 signal a = 2", "20: `a` is declared twice"),
    ("rule Bud when auxn < 1 -> Tip", "15: there's no value or signal called `auxn`"),
    ("rule Bud -> Tip Pod", "17: expected Tip, Bud, Stem, Leaf or Flower, but found `Pod`"),
    ("rule Bud ->", "12: expected Tip, Bud, Stem, Leaf or Flower, but the file ends"),
    ("rule Bud Tip", "10: expected `->`, but found `Tip`"),
    ("rule Bud -> [Tip", "17: expected a part or `]`, but the file ends"),
    ("rule Bud -> Stem", "13: a new stem needs a length, as in `Stem(length = 8)`"),
    ("rule Bud -> self(length = 1)", "18: only a stem has a length"),
    ("rule Bud -> [self] self", "20: `self` can't be in two places"),
    ("rule Bud -> Tip(angle = 1, angle = 2)", "28: this is set twice"),
  )

  expect complaint("{basics}{text}") == "2:{expected}"
}

expect complaint("{basics}rule Bud -> Tip]").ends_with("but found `]`")
expect complaint("signal a = " + "(".repeat(9999)).ends_with("this is nested too deeply")

test "each plan has the steps that follow its name" {
  plans = parse("""
    {basics}plan soft
      week 2: pinch
    plan hard-2
      week 3 to 9 every 2: cut 2 oldest Stem where outside
      week 4 onward: trim to trellis
      week 5: trim to height 40
    """).catalog
    .first_variants()

  expect plans.map(plan => "{plan.name} {plan.steps.size}") == ["unpruned 0", "soft 1", "hard-2 3"]
  expect plans[1].steps[0] == Step {
    line: 3,
    schedule: Schedule { first: 2, last: 2 },
    action: :remove(Selection { kind: :tip }),
  }

  hard = plans[2].steps
  expect hard[0].schedule == Schedule { first: 3, last: 9, interval: 2 }
  expect hard[0].action
    == :remove(Selection { kind: :stem, only: (:oldest, 2), condition: :outside([]) })
  expect hard[1].schedule.includes(1_000_000) and hard[1].action == :trim_to_trellis
  expect hard[2].action == :trim_to_height(40.0)
}

test "a mistake in a plan is named, with its place" {
  (text, expected) = each(
    ("week 1: pinch", "1: a week's cuts need a `plan` line above them"),
    ("plan\nweek 1: pinch", "5: a plan needs a name, as in `plan pinch-once`"),
    ("plan unpruned", "6: there's already a plan called `unpruned`"),
    ("plan a week 0: pinch", "13: this number has to be at least 1"),
    ("plan a week 5 to 4: pinch", "18: this number has to be at least 5"),
    ("plan a week 5 onward every 0: pinch", "28: this number has to be at least 1"),
    ("plan a week 5: water", "16: expected pinch, cut or trim, but found `water`"),
    ("plan a week 5: pinch 2", "23: expected highest, lowest or oldest, but the file ends"),
  )

  expect complaint("{basics}{text}") == "2:{expected}"
}

test "a trim's height can't be a percentage" {
  expect complaint("{basics}plan half week 1: trim to height 50%")
    == "2:34: this has to be in centimeters, and not a percentage"
}

test "a pinch may say how far back to go" {
  steps = parse("""
    {basics}plan p
      week 4: pinch back 15
      week 9: pinch 2 highest back 20.5 where outside
      week 9: pinch back 0
    """).catalog
    .first_variants()[1].steps

  tips = Selection { kind: :tip }
  expect steps.map(step => step.action) == [
    :remove(Selection { ..tips, back: 15.0 }),
    :remove(Selection { ..tips, only: (:highest, 2), back: 20.5, condition: :outside([]) }),
    :remove(tips),
  ]
}

test "a mistake in how far back to go is named, with its place" {
  misplaced = "only a pinch can have a `back`, which comes before any `where`"
  (text, expected) = each(
    ("pinch back", "26: expected a number, but the file ends"),
    ("pinch back where order > 0", "27: expected a number, but found `where`"),
    ("pinch back -5", "27: expected a number, but found `-`"),
    ("pinch back 50%", "27: this has to be in centimeters, and not a percentage"),
    ("pinch back {"9".repeat(400)}", "27: this number is too large"),
    ("pinch where order > 0 back 5", "38: {misplaced}"),
    ("cut Tip back 5", "24: {misplaced}"),
    ("cut back 5 Stem", "20: expected Tip, Bud, Stem, Leaf or Flower, but found `back`"),
    ("trim to trellis back 5", "32: {misplaced}"),
    ("trim to height 40 back 5", "34: {misplaced}"),
  )

  expect complaint("{basics}plan p week 1: {text}") == "2:{expected}"
}

test "`back` is still free as the name of a value or a plan" {
  expect complaint("{basics}value back = 1 plan back week 1: pinch back 5 where back > 0") == "none"
}

test "a percentage is refused wherever it isn't a formula's or a value's plain number" {
  words = """
    trellis 90 by 120 weeks 9 seed 2 start Tip plan p
    week 3 to 9 every 2 : trim to height 40 week 4 : pinch 2 highest
    """.words()
    .list()

  expect complaint(words.join(" ")) == "none"
  for at, word in words {
    if word.to_int() is none { continue }
    expect complaint("{words[..=at].join(" ")}% {words[at + 1..].join(" ")}") != "none"
  }

  expect parse("{basics}value share = 25%").values == [0.25]
}

test "a mistake in an open plan is named, with its place" {
  open = "plan p try a from 1 to 2"
  (text, expected) = each(
    ("try a from 1 to 2", "1: a try needs a `plan` line above it"),
    ("plan p week 1: pinch try a from 1 to 2", "22: a plan's tries have to come before its steps"),
    (
      "plan p try age from 1 to 2",
      "12: expected a name of your own, in small letters, but found `age`",
    ),
    ("plan p try a from -1 to 2", "19: expected a whole number, but found `-`"),
    ("plan p try a from 1 to 2.5", "24: `2.5` isn't a whole number"),
    ("plan p try a from 3 to 2", "24: this number has to be at least 3"),
    ("{open} every 0", "32: this number has to be at least 1"),
    ("{open} after a", "32: expected the name of an earlier try in this plan, but found `a`"),
    ("{open} try b from a to 3", "37: expected a whole number, but found `a`"),
    ("{open} try a from 1 to 2", "30: this plan already has a try called `a`"),
    ("value a = 1 {open}", "24: there's already a value or signal called `a`"),
    ("{open} week a: pinch signal a = 1", "12: there's already a value or signal called `a`"),
    ("{open} week a: water", "34: expected pinch, cut or trim, but found `water`"),
    ("{open} week 0: pinch", "31: this number has to be at least 1"),
    ("{open} week 1: trim to height a%", "49: this has to be in centimeters, and not a percentage"),
    ("{open} week 1: pinch where below.a > 0", "52: there's no value or signal called `a`"),
    ("{open} week 3 to a: pinch", "1: every variant of plan `p` is left out"),
    ("{open} try b from 0 to 1 after a", "1: every variant of plan `p` is left out"),
    (
      "{open} try b from 0 to 50000 after a",
      "26: plan `p` has more combinations than the limit of 100,000",
    ),
  )

  expect complaint("{basics}{text}") == "2:{expected}"
}

test "a try's name belongs to its plan's steps" {
  open = "{basics}plan p try a from 1 to 2 week a: pinch\n"
  expect complaint("{open}plan q try a from 5 to 6 week a: pinch") == "none"
  expect complaint("{open}plan q week a: pinch") == "3:13: expected a whole number, but found `a`"
  expect complaint("{open}rule Tip chance a -> Bud")
    == "3:17: there's no value or signal called `a`"
  expect complaint("{open}value b = a") == "3:11: expected a number, but found `a`"
}

test "the words of a try are still free as names" {
  name = each("try", "from", "to", "every", "after")
  expect complaint("{basics}value {name} = 1 plan {name} week 1: pinch where {name} > 0") == "none"
}
