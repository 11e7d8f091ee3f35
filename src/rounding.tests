// Checks that rounding decides nothing: a garden grows as it would if it were worked out on paper.
import random { Rng }
import ./gardening { final_vine }
import ./samples { pick, spelling }

// What the last plan leaves at the end of the season.
fn outcome(text: Str) -> Text { spelling(final_vine("trellis 90 by 120\n{text}").symbols) }

const espalier = """
  weeks 1
  start Stem(length = 20)
    [Stem(length = 40, angle = 270) Bud] [Stem(length = 40, angle = 90) Leaf]
    [Stem(length = 10, angle = 180) Tip]
  """

test "a level arm is neither above nor below its own height, and a hanging one is on no side" {
  condition = each("height > 20", "height < 20 and length = 40", "across > 0 and length = 10")
  expect outcome("{espalier} plan p week 1: cut Stem where {condition}") == "S[SB][SL][ST]"
}

test "of two level arms, the one that's written first is both the highest and the lowest" {
  arm = "Stem(length = 40, angle"
  (rank, first, second) = each(("highest", 270, 90), ("lowest", 90, 270))
  expect outcome("""
    weeks 1 start Stem(length = 20) [{arm} = {first}) Tip Bud] [{arm} = {second}) Tip Leaf]
    plan p week 1: pinch 1 {rank}
    """)
    == "S[S][STL]"
}

test "heights tie within a millionth of a centimeter, anywhere in the ranks" {
  (lengths, step, left) = each(
    (["5", "5.0000009", "1"], "1 highest", "[S][ST][ST]"),
    (["5", "5.0000011", "1"], "1 highest", "[ST][S][ST]"),
    (["5.0000016", "5", "5.0000008"], "2 highest", "[S][S][ST]"),
    (["5.0000009", "5", "1"], "2 lowest", "[S][ST][S]"),
  )

  start = lengths.map(length => "[Stem(length = {length}) Tip]").join(" ")
  expect outcome("weeks 1 start {start} plan p week 1: pinch {step}") == left
}

test "ten tenths make one" {
  expect outcome("""
    weeks 11 value ripeness = 0 start Bud
    rule Bud when ripeness >= 1 -> Flower
    rule Bud -> self(ripeness = ripeness + 0.1)
    """)
    == "F"
}

test "a chance or a length may dwindle to just nothing" {
  expect outcome("weeks 5 start Bud rule Bud when age <= 3 chance 60% - 20% * age -> self") == "B"
  expect outcome("weeks 4 start Tip rule Tip -> Stem(length = 0.6 - 0.2 * age) self") == "SSSST"
}

test "numbers that really differ still do, however small they are" {
  tiny = "0.{"0".repeat(30)}1"
  condition = each("{tiny} > 0", "2 * {tiny} - {tiny} > 0", "1.000000001 > 1", "height > 0")
  expect outcome("weeks 1 start Stem(length = 0.000002) Bud rule Bud when {condition} -> Flower")
    == "SF"
}

fn written(hundredths: Int) -> Text { (F64(hundredths) / 100.0).to_fixed(2) }

// Rules for a bud, which becomes a flower only if the formula comes to just that much: by every
// comparison, and as a chance and a length that are on their limits.
fn flowers_if_equal(formula: Str, hundredths: Int) -> Text {
  (less, exact, more) = (written(hundredths - 1), written(hundredths), written(hundredths + 1))
  """
    rule Bud when {formula} < {exact} or {formula} > {exact} or {formula} != {exact} -> Leaf
    rule Bud when {formula} <= {less} or {formula} >= {more} -> Leaf
    rule Bud chance {formula} - {exact} -> Leaf
    rule Bud chance {exact} - {formula} -> Leaf
    rule Bud when {formula} <= {exact} and {formula} >= {exact} and {formula} = {exact}
      chance {if hundredths == 0 { "1 + {formula}" } else { "{formula} / {exact}" }}
      -> Flower Stem(length = {formula} - {exact}) Stem(length = {exact} - {formula})
    """
}

test "sums and products of decimals come to what they do on paper" (seed: u64) {
  var dice = random.new(seed), terms = List<Text>(), total = 0
  for _ in 0..dice.between(1, 20) {
    (tenths, other) = (dice.between(-12, 12), dice.between(-12, 12))
    terms.push("{written(10 * tenths)} * {written(10 * other)}")
    total += tenths * other
  }

  if dice.chance(0.5) {
    terms.push(written(-total))
    total = 0
  }

  expect outcome("weeks 1 start Bud {flowers_if_equal("({terms.join(" + ")})", total)}") == "FSS"
}

// Angles at which a stem rises by a whole number of halves of its length.
const slopes: List<(Int, Int)> = [(0, 2), (60, 1), (90, 0), (120, -1), (180, -2)]

data Leg { millimeters: Int, angle: Int, halves: Int }

fn some_legs(edit dice: Rng) -> List<Leg> {
  List.filled_by(dice.between(1, 8), _ => {
    (angle, halves) = pick(slopes, edit dice)
    turns = 360 * dice.between(-1, 1)
    Leg {
      millimeters: pick([1, 7, 50, 100, 333], edit dice),
      angle: turns + if dice.chance(0.5) { angle } else { -angle },
      halves,
    }
  })
}

// In hundredths of a centimeter.
fn rise(legs: [Leg]) -> Int { legs.sum(leg => 5 * leg.millimeters * leg.halves) }

fn stems(legs: [Leg], turn: Int) -> Text {
  legs
    .map(leg => "Stem(length = {written(10 * leg.millimeters)}, angle = {leg.angle + turn})")
    .join(" ")
}

test "a part is just as high and as far across as it is on paper" (seed: u64) {
  var dice = random.new(seed)
  legs = some_legs(edit dice)

  // A quarter turn takes what a shoot rises to how far it goes across.
  for (measure, turn) in [("height", 0), ("across", 90)] {
    rules = flowers_if_equal(measure, rise(legs))
    expect outcome("weeks 1 start {stems(legs, turn)} Bud {rules}").ends_with("FSS")
  }
}

test "ranks go by the heights on paper, and then by the order of writing" (seed: u64) {
  var dice = random.new(seed), legs = List<Leg>(), shoots = List<List<Leg>>()
  for at in 0..dice.between(2, 8) {
    // The same stems in another order reach the same height.
    if at == 0 or dice.chance(0.3) { legs = some_legs(edit dice) } else { dice.shuffle(edit legs) }
    shoots.push(legs)
  }

  count = dice.between(1, shoots.size)
  start = shoots.map(shoot => "[{stems(shoot, 0)} Tip]").join(" ")
  for (rank, sign) in [("highest", -1), ("lowest", 1)] {
    ranked = List.filled_by(shoots.size, at => (sign * rise(shoots[at]), at)).sorted()
    var expected = ""
    for at, shoot in shoots {
      is_pinched = ranked[..count].any(entry => entry.1 == at)
      expected.add("[{"S".repeat(shoot.size)}{if is_pinched { "" } else { "T" }}]")
    }

    expect outcome("weeks 1 start {start} plan p week 1: pinch {count} {rank}") == expected
  }
}

test "rounding doesn't decide which stems are passed over" (seed: u64) {
  var dice = random.new(seed)
  shoots = List.filled_by(dice.between(1, 5), _ => some_legs(edit dice))
  count = dice.between(1, 8)
  start = shoots.map(shoot => "[Bud {stems(shoot, 0)}]").join(" ")
  for (rank, sign) in [("highest", -1), ("lowest", 1)] {
    var ranked = List<(Int, Int, Int)>()
    for at, shoot in shoots {
      for leg in 0..shoot.size { ranked.push((sign * rise(shoot[..=leg]), at, leg)) }
    }

    var stems_left = shoots.map(shoot => Int(shoot.size)), choices = 0
    for (_, at, leg) in ranked.sorted() {
      if choices < count and leg < stems_left[at] {
        stems_left[at] = leg
        choices += 1
      }
    }

    expect outcome("weeks 1 start {start} plan p week 1: cut {count} {rank} Stem")
      == stems_left.map(left => "[B{"S".repeat(left)}]").join("")
  }
}

test "a pinch goes back past just the flowers that it would on paper" (seed: u64) {
  var dice = random.new(seed)
  legs = some_legs(edit dice)
  start = legs.map(leg => "{stems([leg], 0)} [Flower]").join(" ")
  for kept in 0..legs.size {
    back = 10 * legs[kept..].sum(leg => leg.millimeters)
    plan = "weeks 1 start {start} Tip plan p week 1: pinch back"
    expect outcome("{plan} {written(back)}") == "S[F]".repeat(kept)
    expect outcome("{plan} {written(back - 1)}") == "S[F]".repeat(kept) + "S"
  }
}

test "a short vine isn't too long to measure, however far its angle has run on" {
  expect outcome("weeks 60 start Tip(angle = 10) rule Tip -> self(angle = -2 * angle)") == "T"
}
