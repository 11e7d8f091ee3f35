// Checks which rolls a step's `where` takes, for generated ones that nest in every way. Each is
// tried on a lone tip, whose order and length are 0.
import ./reader { Reader }
import ./samples { scene_of, spelled }
import ./steps
import ./survey { Survey }

type Test =
  | fixed(Bool)
  | mistake
  | coin
  | opposite(Test)
  | joined(is_or: Bool, List<Test>)
  | choice(Test, Test, Test)
  | both(form: Int, Test, Test)  // arithmetic that reads both, and holds if both do
  | coin_after(Test)             // a `random` whose bounds read the test

fn some_test(depth: Int, edit dice: Rng) -> Test {
  if depth == 0 or dice.chance(0.2) {
    if dice.chance(0.06) { return :mistake }
    return if dice.chance(0.5) { :coin } else { :fixed(dice.chance(0.5)) }
  }

  inner = List.filled_by(3, _ => some_test(depth - 1, edit dice))
  match dice.below(9) {
    0 => :opposite(inner[0])
    1 => :choice(inner[0], inner[1], inner[2])
    2 => :both(dice.below(3), inner[0], inner[1])
    3 => :coin_after(inner[0])
    else => :joined(dice.chance(0.5), inner[dice.below(2)..])
  }
}

fn Test.as_number(self) -> Text { "(if {@written()} then 1 else 0)" }

fn Test.written(self) -> Text {
  match self {
    :fixed(answer) => if answer { "order = 0" } else { "self is Bud" }
    :mistake => "1 / length > 2"
    :coin => "random(0, 1) < 0.5"
    :opposite(inner) => "not ({inner.written()})"
    :joined(is_or, tests) =>
      "({tests.map(each => each.written()).join(if is_or { " or " } else { " and " })})"
    :choice(test, yes, no) =>
      "(if {test.written()} then {yes.as_number()} else {no.as_number()}) = 1"
    :both(0, a, b) => "{a.as_number()} + {b.as_number()} = 2"
    :both(1, a, b) => "min({a.as_number()}, {b.as_number()}) = 1"
    :both(_, a, b) => "{a.as_number()} > 1 - {b.as_number()}"
    :coin_after(inner) => "random(0, 1 + 0 * {inner.as_number()}) < 0.5"
  }
}

// Whether the tip is taken, and what it would roll next.
data Outcome { is_cut: Bool, next_roll: F64 }

// Returns none if the step stops the season.
fn outcome(test: Test, seed: u64) -> Outcome? {
  text = "1: pinch where {test.written()}"
  var reader = Reader(text)
  step = steps.read_step(edit reader, 1)
  vine = Survey(spelled("T"))
  luck = vine.part(0).luck
  var dice = Dice { rolled: Map.of_pairs([(luck, random.new(seed))]) }
  pruned = step.carry_out(scene_of(vine), edit dice) catch _ { return none }
  Outcome { is_cut: pruned.cuts == 1, next_roll: dice.rolled[luck].float() }
}

// The answer that the tests without `random` give, if they settle it.
fn Test.settled(self) -> Bool? {
  match self {
    :fixed(answer) => answer
    :mistake | :coin | :coin_after(_) => none
    :opposite(inner) => not try inner.settled()
    :joined(is_or, tests) => {
      if tests.any(each => each.settled() == is_or) { return is_or }
      if tests.all(each => each.settled() is not none) { not is_or } else { none }
    }
    :choice(test, yes, no) => if try test.settled() { yes.settled() } else { no.settled() }
    :both(_, a, b) => [try a.settled(), try b.settled()].all(answer => answer)
  }
}

// Reads from left to right, taking rolls in turn. Returns none if it comes to a mistake.
fn Test.read(self, skips_settled: Bool, edit dice: Rng) -> Bool? {
  match self {
    :fixed(answer) => answer
    :mistake => none
    :coin => dice.float() < 0.5
    :opposite(inner) => not try inner.read(skips_settled, edit dice)
    :joined(is_or, tests) => {
      if skips_settled and @settled() is some(answer) { return answer }
      for each in tests {
        if (try each.read(skips_settled, edit dice)) == is_or { return is_or }
      }

      not is_or
    }
    :choice(test, yes, no) => {
      branch = if try test.read(skips_settled, edit dice) { yes } else { no }
      branch.read(skips_settled, edit dice)
    }
    :both(_, a, b) => {
      first = try a.read(skips_settled, edit dice)
      (try b.read(skips_settled, edit dice)) and first
    }
    :coin_after(inner) => {
      _ = try inner.read(skips_settled, edit dice)
      dice.float() < 0.5
    }
  }
}

fn some_tests(seed: u64) -> List<Test> {
  var dice = random.new(seed)
  List.filled_by(12, at => some_test(1 + at % 4, edit dice))
}

test "a `where` takes just the rolls that it needs, in turn" (shape: u64, seed: u64) {
  for test in some_tests(shape) {
    actual = outcome(test, seed) else {
      expect test.written().contains("1 / length")
      continue
    }

    var dice = random.new(seed)
    expect test.read(true, edit dice) == actual.is_cut
    expect dice.float() == actual.next_roll
  }
}

test "a settled `where` stops only for a mistake that's reached in order" (shape: u64, seed: u64) {
  for test in some_tests(shape) {
    settled = Test.joined(false, [test, :fixed(false), :mistake])
    var dice = random.new(seed)
    expect outcome(settled, seed)?.is_cut == settled.read(false, edit dice)
  }
}

// Moves each test without `random` to any place in its `and` or its `or`.
fn Test.shuffled(self, edit dice: Rng) -> Test {
  match self {
    :fixed(_) | :mistake | :coin => self
    :opposite(inner) => :opposite(inner.shuffled(edit dice))
    :joined(is_or, tests) => {
      inner = tests.map(each => each.shuffled(edit dice))
      var moved = inner.filter(each => each.written().contains("random"))
      for each in inner.filter(other => not other.written().contains("random")) {
        moved.insert(dice.below(moved.size + 1), each)
      }

      :joined(is_or, moved)
    }
    :choice(test, yes, no) =>
      :choice(test.shuffled(edit dice), yes.shuffled(edit dice), no.shuffled(edit dice))
    :both(form, a, b) => :both(form, a.shuffled(edit dice), b.shuffled(edit dice))
    :coin_after(inner) => :coin_after(inner.shuffled(edit dice))
  }
}

test "moving a test without `random` never changes a roll" (shape: u64, seed: u64) {
  var dice = random.new(~shape)
  for test in some_tests(shape) {
    // A move may bring a mistake out from behind the test that guarded it.
    before = outcome(test, seed) else continue
    after = outcome(test.shuffled(edit dice), seed) else continue
    expect after == before
  }
}
