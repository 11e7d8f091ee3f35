// Checks that plans are compared fairly, under generated rules and plans. The vine has two shoots
// that grow from the root, so no signal passes between them. Whatever more is cut from the left
// one, the right one has to grow just the same.
import random { Rng }
import ./garden
import ./plant { Kind, Part }
import ./season

const twins = """
  trellis 50 by 40
  weeks 6
  value twin = 0
  signal auxin = if self is Tip then random(0.8, 1) else 0.6 * above.auxin
  start
    [Stem(twin = 1, length = 5) [Bud(twin = 1)] Tip(twin = 1, angle = -30)]
    [Stem(twin = 2, length = 5) [Bud(twin = 2)] Tip(twin = 2, angle = 30)]
  """

const rules: List<Text> = [
  "rule Tip chance 30% -> Stem(length = 6) [Tip(angle = angle - 40)] Tip(angle = angle + 40)",
  "rule Tip when random(0, 20) < age -> Flower",
  "rule Tip chance 80% -> Stem(length = random(5, 15)) [Bud(angle = random(-180, 180))] self",
  "rule Tip -> Stem(length = 8) [Leaf] [Bud] Tip(angle = angle + random(-20, 20))",
  "rule Bud when below.auxin < 0.5 chance 60% -> Tip",
  "rule Bud chance 30% -> [Flower] self",
  "rule Stem when age < 2 -> self(length = length * random(1, 1.5))",
  "rule Stem chance 10% -> [Leaf] self",
  "rule Leaf chance 40% -> nothing",
  "rule Flower when outside chance 50% -> Bud",
]

const schedules: List<Text> = ["2", "4", "1 to 3", "3 onward", "2 onward every 2"]
const ranks: List<Text> = ["", "", "1 highest", "2 lowest", "1 oldest"]
const conditions: List<Text> = ["order > 1", "random(0, 1) < 0.2", "random(0, 9) < age"]

// Two plans that cut the right shoot alike.
data Plans { gentle: Text = "", harsh: Text = "" }

fn pick(choices: [Text], edit dice: Rng) -> Text { choices[dice.below(choices.size)] }

// The ways to say that a part is on one shoot, and meets the condition.
fn on_shoot(twin: Int, condition: Str, edit dice: Rng) -> Text {
  ways: List<Text> = [
    "twin = {twin} and {condition}",
    "{condition} and twin = {twin}",
    "({condition} and age >= 0) and twin = {twin}",
    "{condition} and twin = {twin} or twin = 3",
    "not (not {condition} or twin != {twin})",
  ]

  pick(ways, edit dice)
}

fn Plans.add_step(edit self, edit dice: Rng) {
  week = "\nweek {pick(schedules, edit dice)}:"
  rank = pick(ranks, edit dice)
  kind = [Kind.tip, :tip, :bud, :bud, :stem, :leaf, :flower][dice.below(7)].title
  condition = pick(conditions, edit dice)
  (left, right) = (on_shoot(1, condition, edit dice), on_shoot(2, condition, edit dice))
  match dice.below(6) {
    0 => {
      step = "{week} trim to {pick(["trellis", "height 25"], edit dice)}"
      @gentle.add(step)
      @harsh.add(step)
    }
    1 => {
      step = "{week} cut {rank} {kind} where {right}"
      @gentle.add(step)
      @harsh.add(step)
    }
    2 => {
      @gentle.add("{week} cut {kind} where {right}")
      @harsh.add("{week} cut {kind} where {condition}")
    }
    else => @harsh.add("{week} cut {rank} {kind} where {left}")
  }
}

// The right shoot's parts, in each week.
fn right_shoot(text: Str, steps: Str, seed: u64) -> List<List<Part>> {
  setup = garden.parse("{text}\nplan p {steps}")
  var weeks = List<List<Part>>()
  _ = season.run(setup, setup.plans[1], seed, week => {
    weeks.push(week.vine.symbols.filter_map(symbol => {
      if symbol is :part(part) and part.values[0] == 2.0 { some(part) } else { none }
    }))
  })

  weeks
}

test "more cuts on one shoot change nothing on another" (seed: u64) {
  var dice = random.new(seed), text: Text = twins, plans = Plans {}
  for rule in rules {
    if dice.chance(0.7) { text.add("\n{rule}") }
  }

  for _ in 0..dice.between(1, 8) { plans.add_step(edit dice) }
  expect right_shoot(text, plans.harsh, seed) == right_shoot(text, plans.gentle, seed)
}

const row_of_tips =
  "trellis 9 by 9 weeks 2 value twin = 0 start [Leaf] [Tip] " + "[Tip(twin = 2)]".repeat(1000)

const pinch_half = "pinch where random(0, 1) < 0.5"

test "an earlier step in the same week doesn't change which tips a random pinch takes" {
  earlier = each(
    "cut Leaf",
    "cut Flower",
    "trim to trellis",
    "pinch where twin = 0",
    "{pinch_half} and twin = 0",
  )

  expect right_shoot(row_of_tips, "week 1: {earlier} week 1: {pinch_half}", 1)
    == right_shoot(row_of_tips, "week 1: {pinch_half}", 1)
}

test "a tip that one random pinch spares takes a new chance in the next" {
  second_week = each(1, 2)
  first = each(
    "{pinch_half}",
    "{pinch_half} and twin = 2",
    "{pinch_half} or twin = 0",
    "pinch where not (random(0, 1) < 0.5 and twin = 2)",
    "pinch where twin = 0 or (twin = 2 and random(0, 1) < 0.5)",
  )

  weeks = right_shoot(row_of_tips, "week 1: {first} week {second_week}: {pinch_half}", 1)
  expect 210 <= weeks[2].size <= 290
}

test "a test that a roll has skipped can't stop the season" {
  steps = "week 1: pinch where random(0, 1) < length and 1 / length > 2"
  expect right_shoot(row_of_tips, steps, 1)[1].size == 1000
}

test "a part's luck in a cut is apart from its luck in growing" {
  text = "{row_of_tips} rule Tip when week = 1 chance 50% -> nothing"
  expect 210 <= right_shoot(text, "week 1: {pinch_half}", 1)[1].size <= 290
}

fn flowers(text: Str, seed: u64) -> List<Int> {
  setup = garden.parse(text)
  setup.plans.map(plan => {
    vine = season.run(setup, plan, seed, _ => {}).vine
    vine.symbols.count(symbol => symbol is :part(Part { kind: :flower, .. }))
  })
}

test "a pinch that makes a bud try one more chance doesn't change its flowers" {
  text = """
    trellis 60 by 60 weeks 10
    start Stem(length = 10) [Bud] Tip
    rule Bud when below.above is nothing chance 0% -> Tip
    rule Bud chance 50% -> [Flower] self
    plan pinched week 1: pinch
    """

  for seed in 1..=100 {
    counted = flowers(text, u64(seed))
    expect counted[1] == counted[0]
  }
}
