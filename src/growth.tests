import ./samples { scene_of, spelled, spelling }
import ./survey { Survey }

fn next_week(rules: List<Rule>, letters: Str) -> Plant {
  vine = Survey(spelled(letters))
  Rules { rules }.grow(scene_of(vine), 10_000)
}

const blooms = Rule { line: 4, kind: :bud, replacement: Replacement([:fresh(:flower, [])]) }

test "a change travels one part a week, in either direction" {
  upward = Rule { ..blooms, condition: :is_kind([:below], :flower) }
  downward = Rule { ..blooms, condition: :is_kind([:above], :flower) }
  expect spelling(next_week([upward, downward], "BB[L]F[L]BB")) == "BF[L]F[L]FB"
}

test "what a rule makes isn't rewritten in the same week" {
  branches = Rule {
    line: 1,
    kind: :tip,
    replacement: Replacement([:open, :fresh(:bud, []), :close, :same([])]),
  }

  grown = next_week([branches, blooms], "BT")
  expect spelling(grown) == "F[B]T"
  expect grown[2] is :part(Part { age: 0, .. }) and grown[4] is :part(Part { age: 1, .. })
}

test "the first rule that fires is used, and a missed chance falls to the next" {
  falls = Rule { line: 5, kind: :bud, replacement: Replacement([]) }
  expect spelling(next_week([Rule { ..blooms, chance: :constant(1.0) }, falls], "SB")) == "SF"
  expect spelling(next_week([Rule { ..blooms, chance: :constant(0.0) }, falls], "SB")) == "S"
}

test "a chance of 30% comes up about that often" {
  grown = next_week([Rule { ..blooms, chance: :constant(0.3) }], "B".repeat(10_000))
  expect 2850 <= spelling(grown).count("F") <= 3150
}

test "an impossible chance or length is reported with its line" {
  expect next_week(
    [Rule { ..blooms, chance: :constant(each(30.0, 1.01, -0.01)) }],
    "B",
  ) fails Fault { line: 4, problem: :bad_chance }

  expect next_week(
    [Rule { ..blooms, replacement: Replacement([:fresh(:stem, [(:length, :constant(-1.0))])]) }],
    "B",
  ) fails Fault { line: 4, problem: :negative_length }
}
