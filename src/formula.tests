import ./samples { scene_of, spelled }

// These look from the bud of S[SB][L]ST.
fn value_of(number: Number) -> F64 {
  vine = Survey(spelled("S[SB][L]ST"))
  number.evaluate(scene_of(vine, width: 100.0, height: 15.0, week: 7), 3, _ => 0.5)
}

fn is_true(condition: Condition) -> Bool {
  value_of(:choice(condition, :constant(1.0), :constant(0.0))) == 1.0
}

test "a route follows the stem" {
  expect value_of(:measure([], :across)) == 10.0
  expect value_of(:measure([:below], :angle)) == 90.0
  expect value_of(:measure([:below, :below, :above], :height)) == 20.0
  expect is_true(:is_kind([:below, :below, :above, :above], :tip))
  expect is_true(:outside([:below, :below, :above])) and not is_true(:outside([]))
}

test "a neighbor that isn't there is nothing, and reads as 0" {
  expect is_true(:is_kind([:above], none))
  expect value_of(:measure([:above, :below], :height)) == 0.0
}

test "arithmetic that has no answer fails" {
  expect value_of(:chain(:week, [(:over, :constant(0.0))])) fails :divided_by_zero
  expect value_of(:chain(:week, [(:times, :constant(F64.max_value()))])) fails :too_large
  expect value_of(
    :random(0, :constant(-F64.max_value()), :constant(F64.max_value()))
  ) fails :too_large
}
