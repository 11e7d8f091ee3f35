import random { Rng }
import ./gardening { grow, last_plan, parts, weeks_of }
import ./samples { pick, spelling }

const square = "trellis 60 by 60"

fn story(text: Str) -> Text {
  weeks_of("{square}\n{text}").map(week => spelling(week.vine.symbols)).join(" ")
}

test "Lindenmayer's algae" {
  expect story("weeks 4 start Tip rule Tip -> Tip Bud rule Bud -> Tip") == "T TB TBT TBTTB TBTTBTBT"
}

test "a tip holds back the buds below it, and after a pinch they wake from the top down" {
  node = "Stem(length = 1, auxin = 1) [Bud]"
  rules = """
    weeks 5
    signal auxin = if above is Tip then 1 else above.auxin
    start {node} {node} Tip
    rule Bud when below.auxin = 0 -> Flower
    """
  expect story(rules).words().all(week => week == "S[B]S[B]T")
  expect story("{rules} plan pinch week 2: pinch")
    == "S[B]S[B]T S[B]S[B]T S[B]S[B] S[B]S[B] S[B]S[F] S[F]S[F]"
}

test "signals and settings read last week's numbers, and new parts inherit this week's" {
  weeks = weeks_of("""
    {square} weeks 1 signal a = b signal b = a value c = 0 value d = 0
    start Tip(a = 1, b = 2, c = 3, angle = 40)
    rule Tip -> Leaf(c = a, d = c)
    """)
  expect parts(weeks[1])[0].values == [2.0, 1.0, 1.0, 3.0]
  expect parts(weeks[1])[0].angle == 40.0
}

test "a week's cuts come after its growth, in the order written" {
  expect story("""
    weeks 2 start Tip rule Tip -> Bud Tip
    plan p week 1: pinch week 1: cut Bud where above is nothing
    """)
    == "T  "
}

test "a season that stops says where and when" {
  expect story("weeks 9 start Tip\nrule Tip when 1 / (week - 3) > 9 -> Bud") fails Stopped {
    week: 3,
    line: some(3),
    ..,
  }

  expect story("weeks 9 start Tip\n\nsignal a = 1 / (week - 2)") fails Stopped {
    week: 2,
    line: some(4),
    ..,
  }

  expect story("weeks 9 start Stem(length = -1)") fails Stopped { week: 0, line: some(2), .. }
}

test "a season stops in just the first week that grows too many parts" (seed: u64, limit: u8) {
  sizes = weeks_of(twins, seed).map(week => parts(week).size)
  limited = Garden { ..garden.parse(twins), max_parts: Int(limit) + 1 }
  var stopped_in: Int? = none
  _ = grow(limited, last_plan(limited), seed) catch stop { stopped_in = stop.week }
  expect stopped_in == sizes.find_where(size => size > limited.max_parts)
}

// A part or two, each inside any number of brackets, and some inside the same ones.
fn nest(edit dice: Rng) -> Text {
  match dice.below(8) {
    0 | 1 => pick(["Tip", "Bud", "Leaf"], edit dice)
    2 => "[{nest(edit dice)} {pick(["Tip", "Bud", "Leaf", "[]"], edit dice)}]"
    3 => "{pick(["Bud", "Leaf"], edit dice)} [{nest(edit dice)}]"
    else => "[{nest(edit dice)}]"
  }
}

test "however its brackets nest, a season stops just when it passes a limit" (seed: u64) {
  var dice = random.new(seed)
  setup = garden.parse("""
    {square} weeks 3
    start {nest(edit dice)}
    rule Tip -> {nest(edit dice)}
    rule Bud chance 50% -> {nest(edit dice)}
    rule Leaf chance 70% -> nothing
    """)

  // For each week, the least --max-parts that allows its parts, and its side branches.
  needs = grow(setup, last_plan(setup), seed)
    .map(week => (parts(week).size, spelling(week.vine.symbols).count("[").ceil_div(2)))

  limits = needs.flat_map(((a, b)) => [a - 1, a, b - 1, b]).filter(limit => limit >= 1)
  for limit in limits {
    too_large = needs.find_where(((a, b)) => max(a, b) > limit)
    _ = grow(Garden { ..setup, max_parts: limit }, last_plan(setup), seed) catch stop {
      expect stop.week == too_large
      (for_parts, for_branches) = needs[stop.week]
      expect limit < if stop.reason.contains("side branches") { for_branches } else { for_parts }
      continue
    }

    expect too_large is none
  }
}

const twins = """
  {square} weeks 6
  value twin = 0
  start [Tip(twin = 1, angle = -30)] [Tip(twin = 2, angle = 30)]
  rule Tip -> Stem(length = random(5, 15)) [Bud(angle = random(-180, 180))] self
  rule Bud chance 50% -> Tip

  """

test "the same seed grows the same plant, and another seed doesn't" (seed: u64) {
  text = "{twins} plan p week 3: pinch where random(0, 1) < 0.3"
  expect parts(weeks_of(text, seed)[6]) == parts(weeks_of(text, seed)[6])
  expect parts(weeks_of(text, seed)[6]) != parts(weeks_of(text, seed +% 1)[6])
}

test "a seed makes the random cuts that it always has" {
  weeks = weeks_of("""
    {square} weeks 4 start Tip rule Tip -> [Tip] [Tip] [Tip] self
    plan p week 2 onward: pinch where random(0, 1) < 0.3
    """)
  expect weeks.map(week => week.cuts) == [0, 0, 3, 19, 33]
}

test "a cut on one shoot doesn't change the luck of another" (seed: u64) {
  left_alone = parts(weeks_of(twins, seed)[6])
  pinched = parts(weeks_of("{twins} plan p week 2: pinch where twin = 1", seed)[6])
  expect pinched != left_alone
  expect pinched.filter(part => part.values[0] == 2.0)
    == left_alone.filter(part => part.values[0] == 2.0)
}

test "a trim leaves nothing outside, takes nothing it needn't, and moves nothing" (seed: u64) {
  frame = garden.parse(twins).trellis
  whole = weeks_of(twins, seed)[6].vine
  trimmed = weeks_of("{twins} plan p week 6: trim to trellis", seed)[6].vine
  expect not trimmed.places.any(place => place.is_outside(frame))

  for at, symbol in whole.symbols {
    :part(part) = symbol else continue
    var below = whole.below[at]
    while below is some(bearer) and not whole.places[bearer].is_outside(frame) {
      below = whole.below[bearer]
    }

    found = trimmed.symbols.find_where(each => each is :part(other) and other.luck == part.luck)
    expect (found is none) == (below is not none)
    place = trimmed.places[found else continue]
    if whole.places[at].is_outside(frame) {
      to_the_edge = min(30.0 - place.end.x.abs(), min(place.end.y, 60.0 - place.end.y))
      expect place.foot == whole.places[at].foot and to_the_edge < 1.0e-9
    } else {
      expect place == whole.places[at]
    }
  }
}

const three_arms = """
  {square} weeks 1
  start Stem(length = 12) [Stem(length = 8, angle = 70) Stem(length = 8, angle = 70) Tip]
    Stem(length = 20) [Stem(length = 8, angle = -70) Stem(length = 8, angle = -70) Tip]
    Stem(length = 20) [Stem(length = 8, angle = 70) Stem(length = 8, angle = 70) Tip]
    Stem(length = 20) Stem(length = 20) Tip
  """

test "a rank passes over what's beyond a part that it has chosen" {
  (step, left, cuts) = each(
    ("cut 2 lowest Stem where order = 1", "SSS[SST]SST", 2),
    ("cut 2 oldest Stem where order = 1", "SSS[SST]SST", 2),
    ("cut 5 lowest Stem where order = 1", "SSSSST", 3),
    ("cut 2 highest Stem", "S[SST]S[SST]S[SST]", 1),
  )

  week = weeks_of("{three_arms} plan p week 1: {step}")[1]
  expect (spelling(week.vine.symbols), week.cuts) == (left, cuts)
}

test "so does a pinch" {
  expect story("weeks 1 start Bud [Tip [Tip] Tip] [Tip] [Tip Leaf] plan p week 1: pinch 2 oldest")
    .ends_with(" B[TL]")
}
