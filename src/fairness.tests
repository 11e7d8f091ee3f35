// Checks that plans are compared fairly, under generated rules and plans. The vine has two shoots
// that grow from the root, so no signal passes between them. Whatever more is cut from the left
// one, the right one has to grow just the same.
import random { Rng }
import ./counts
import ./gardening { final_vines, parts, weeks_of }
import ./plant { Kind, Part }
import ./samples { pick }

const twins = """
  trellis 50 by 40
  weeks 6
  value twin = 0
  signal auxin = if self is Tip then random(0.8, 1) else 0.6 * above.auxin
  start
    [Stem(twin = 1, length = 5) [Bud(twin = 1)] Tip(twin = 1, angle = -30)]
    [Stem(twin = 2, length = 5) [Bud(twin = 2)] Tip(twin = 2, angle = 30)]
  """

const rules: List<Text> = [
  "rule Tip chance 30% -> Stem(length = 6) [Tip(angle = angle - 40)] Tip(angle = angle + 40)",
  "rule Tip when random(0, 20) < age -> Flower",
  "rule Tip chance 80% -> Stem(length = random(5, 15)) [Bud(angle = random(-180, 180))] self",
  "rule Tip -> Stem(length = 8) [Leaf] [Bud] Tip(angle = angle + random(-20, 20))",
  "rule Bud when below.auxin < 0.5 chance 60% -> Tip",
  "rule Bud chance 30% -> [Flower] self",
  "rule Stem when age < 2 -> self(length = length * random(1, 1.5))",
  "rule Stem chance 10% -> [Leaf] self",
  "rule Leaf chance 40% -> nothing",
  "rule Flower when outside chance 50% -> Bud",
]

const schedules: List<Text> = ["2", "4", "1 to 3", "3 onward", "2 onward every 2"]
const ranks: List<Text> = ["", "", "1 highest", "2 lowest", "1 oldest"]
const conditions: List<Text> = ["order > 1", "random(0, 1) < 0.2", "random(0, 9) < age"]

// Two plans that cut the right shoot alike.
data Plans { gentle: Text = "", harsh: Text = "" }

// The ways to say that a part is on one shoot, and meets the condition.
fn on_shoot(twin: Int, condition: Str, edit dice: Rng) -> Text {
  ways: List<Text> = [
    "twin = {twin} and {condition}",
    "{condition} and twin = {twin}",
    "({condition} and age >= 0) and twin = {twin}",
    "{condition} and twin = {twin} or twin = 3",
    "not (not {condition} or twin != {twin})",
  ]

  pick(ways, edit dice)
}

fn Plans.add_step(edit self, edit dice: Rng) {
  week = "\nweek {pick(schedules, edit dice)}:"
  rank = pick(ranks, edit dice)
  kind = pick([Kind.tip, :tip, :bud, :bud, :stem, :leaf, :flower], edit dice).title
  condition = pick(conditions, edit dice)
  action: Text = if dice.chance(0.2) { "pinch {rank} back 9" } else { "cut {rank} {kind}" }
  (left, right) = (on_shoot(1, condition, edit dice), on_shoot(2, condition, edit dice))
  match dice.below(6) {
    0 => {
      step = "{week} trim to {pick(["trellis", "height 25"], edit dice)}"
      @gentle.add(step)
      @harsh.add(step)
    }
    1 => {
      step = "{week} {action} where {right}"
      @gentle.add(step)
      @harsh.add(step)
    }
    2 => {
      @gentle.add("{week} cut {kind} where {right}")
      @harsh.add("{week} cut {kind} where {condition}")
    }
    else => @harsh.add("{week} {action} where {left}")
  }
}

// The right shoot's parts, in each week.
fn right_shoot(text: Str, steps: Str, seed: u64) -> List<List<Part>> {
  weeks_of("{text}\nplan p {steps}", seed)
    .map(week => parts(week).filter(part => part.values[0] == 2.0))
}

test "more cuts on one shoot change nothing on another" (seed: u64) {
  var dice = random.new(seed), text: Text = twins, plans = Plans {}
  for rule in rules {
    if dice.chance(0.7) { text.add("\n{rule}") }
  }

  for _ in 0..dice.between(1, 8) { plans.add_step(edit dice) }
  expect right_shoot(text, plans.harsh, seed) == right_shoot(text, plans.gentle, seed)
}

const row_of_tips =
  "trellis 9 by 9 weeks 2 value twin = 0 start [Leaf] [Tip] " + "[Tip(twin = 2)]".repeat(1000)

const pinch_half = "pinch where random(0, 1) < 0.5"

test "an earlier step in the same week doesn't change which tips a random pinch takes" {
  earlier = each(
    "cut Leaf",
    "cut Flower",
    "trim to trellis",
    "pinch where twin = 0",
    "{pinch_half} and twin = 0",
  )

  expect right_shoot(row_of_tips, "week 1: {earlier} week 1: {pinch_half}", 1)
    == right_shoot(row_of_tips, "week 1: {pinch_half}", 1)
}

test "a tip that one random pinch spares takes a new chance in the next" {
  second_week = each(1, 2)
  first = each(
    "{pinch_half}",
    "{pinch_half} and twin = 2",
    "{pinch_half} or twin = 0",
    "pinch where not (random(0, 1) < 0.5 and twin = 2)",
    "pinch where twin = 0 or (twin = 2 and random(0, 1) < 0.5)",
  )

  weeks = right_shoot(row_of_tips, "week 1: {first} week {second_week}: {pinch_half}", 1)
  expect 210 <= weeks[2].size <= 290
}

test "a test that a roll has skipped can't stop the season" {
  steps = "week 1: pinch where random(0, 1) < length and 1 / length > 2"
  expect right_shoot(row_of_tips, steps, 1)[1].size == 1000
}

test "a part's luck in a cut is apart from its luck in growing" {
  text = "{row_of_tips} rule Tip when week = 1 chance 50% -> nothing"
  expect 210 <= right_shoot(text, "week 1: {pinch_half}", 1)[1].size <= 290
}

test "a pinch that makes a bud try one more chance doesn't change its flowers" {
  text = """
    trellis 60 by 60 weeks 10
    start Stem(length = 10) [Bud] Tip
    rule Bud when below.above is nothing chance 0% -> Tip
    rule Bud chance 50% -> [Flower] self
    plan pinched week 1: pinch
    """

  for seed in 1..=100 {
    counted = final_vines(text, u64(seed)).map(vine => counts.count_kind(vine.symbols, :flower))
    expect counted[1] == counted[0]
  }
}

// News of a cut to the main stem's top spreads up the side shoot, as `alarm`.
const watchful = """
  trellis 50 by 40
  weeks 6
  value twin = 0
  signal alarm = if twin = 0 and order = 0 and above is nothing then 1 else below.alarm
  start Stem(length = 5) [Stem(twin = 2, length = 5) [Bud(twin = 2)] Tip(twin = 2)] Bud(twin = 1)
  """

const luck_of_its_own = "signal auxin = if self is Tip then random(0.8, 1) else 0.6 * above.auxin"

// The same signal or rule, with rolls that only an alarmed part tries, and that decide nothing.
fn with_idle_rolls(line: Str, edit dice: Rng) -> Text {
  zero = "(if alarm > 0 then random(0, 0) else 0)"
  var text: Text = line
  for (word, idle) in [
    ("random(", "random({zero} + "),
    ("chance ", "chance {zero} + "),
    ("length = ", "length = {zero} + "),
    ("when ", "when alarm > 0 and random(0, 1) > 2 or "),
    ("when ", "when not (alarm = 0 or random(0, 1) < 2) or "),
  ] {
    if dice.chance(0.3) { text = text.replace(word, idle) }
  }

  kind = pick(Kind.all, edit dice).title
  if dice.chance(0.3) {
    text.add("\nrule {kind} when alarm > 0 chance 0% -> nothing")
  }

  text
}

test "rolls that a cut makes a part try change nothing that it rolls or grows" (seed: u64) {
  var dice = random.new(seed)
  var text = "{watchful}\n{with_idle_rolls(luck_of_its_own, edit dice)}"
  for rule in rules {
    if dice.chance(0.7) { text.add("\n{with_idle_rolls(rule, edit dice)}") }
  }

  var alarmed = right_shoot(text, "week {dice.between(1, 3)}: cut Bud where twin = 1", seed)
  for edit week in alarmed {
    for edit part in week { part.values[1] = 0.0 }
  }

  expect alarmed == right_shoot(text, "", seed)
}

test "any two rolls are independent, wherever they're written" {
  // Each rule takes a quarter of the buds, and `d` and `e` say which it was.
  roll = "random(0, 1)"
  text = """
    trellis 9 by 9 weeks 2 value twin = 2
    signal a = {roll}
    signal b = if {roll} < 0.5 then {roll} else 0.25 + 0.5 * {roll}
    value c = 0 value d = 0 value e = 0 value f = 0
    start {"Bud(c = {roll}) ".repeat(4000)}
    rule Bud when {roll} < 0.5 chance 50% -> Leaf(d = 0, e = 0, f = {roll}) Leaf(f = {roll})
    rule Bud chance 1 / 3 -> Leaf(d = 0, e = 1, f = {roll}) Leaf(f = {roll})
    rule Bud chance {roll} -> Leaf(d = 1, e = 0, f = {roll}) Leaf(f = {roll})
    rule Bud -> Leaf(d = 1, e = 1, f = {roll}) Leaf(f = {roll})
    """

  // For each bud: its first leaf's numbers, the other's `f`, and what both roll for `a` next week.
  weeks = right_shoot(text, "", 1)
  tosses = List.filled_by(4000, bud => {
    (first, second) = (2 * bud, 2 * bud + 1)
    others = [weeks[1][second].values[6], weeks[2][first].values[1], weeks[2][second].values[1]]
    (weeks[1][first].values[1..] + others).map(number => number < 0.5)
  })

  for later in 0..tosses[0].size {
    expect 1870 < tosses.count(toss => toss[later]) < 2130
    for earlier in 0..later {
      expect 1870 < tosses.count(toss => toss[earlier] == toss[later]) < 2130
    }
  }
}

test "a seed's plant stays the same when the file gains what its parts never roll" (seed: u64) {
  growing = rules[2..5].join("\n")
  plain = right_shoot("{twins}\n{growing}", "", seed)
  extra = each(
    "# a comment",
    "plan other week 1: pinch where random(0, 1) < 0.5",
    "rule Flower chance random(0, 1) -> Leaf",
    "rule Tip when age > 99 -> Stem(length = 1) Tip",
  )

  expect right_shoot("{extra}\n{twins}\n{growing}", "", seed) == plain
}
