// Checks that rounding decides nothing: a garden grows as it would if it were worked out on paper.
import ./garden
import ./samples { spelling }
import ./season

// What the last plan leaves at the end of the season.
fn outcome(text: Str) -> Text {
  setup = garden.parse("trellis 90 by 120\n{text}")
  spelling(season.run(setup, setup.plans[setup.plans.size - 1], 1, _ => {}).vine.symbols)
}

const espalier = """
  weeks 1
  start Stem(length = 20)
    [Stem(length = 40, angle = 270) Bud] [Stem(length = 40, angle = 90) Leaf]
    [Stem(length = 10, angle = 180) Tip]
  """

test "a level arm is neither above nor below its own height, and a hanging one is on no side" {
  condition = each("height > 20", "height < 20 and length = 40", "across > 0 and length = 10")
  expect outcome("{espalier} plan p week 1: cut Stem where {condition}") == "S[SB][SL][ST]"
}

test "ten tenths make one" {
  expect outcome("""
    weeks 11 value ripeness = 0 start Bud
    rule Bud when ripeness >= 1 -> Flower
    rule Bud -> self(ripeness = ripeness + 0.1)
    """)
    == "F"
}

test "a chance or a length may dwindle to just nothing" {
  expect outcome("weeks 5 start Bud rule Bud when age <= 3 chance 60% - 20% * age -> self") == "B"
  expect outcome("weeks 4 start Tip rule Tip -> Stem(length = 0.6 - 0.2 * age) self") == "SSSST"
}
