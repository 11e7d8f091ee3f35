// Which of the `random`s in a step's `where` can matter to a part.
import ./formula { Condition, Number, Scene }

// The numbers of all the `random`s that may be reached, apart from those in an `and` or an `or`
// that its tests without `random` settle.
pub fn needed(condition: Condition, scene: Scene, at: Int) -> Set<Int> {
  var rolls = List<Int>()
  _ = answer(condition, scene, at, edit rolls)
  Set.of(rolls)
}

// What the condition comes to with no roll, or none if that doesn't settle it. The `random`s that
// it waits on are added to `rolls`. This reads tests that the step itself may skip, so a mistake,
// such as a division by zero, only leaves its test unsettled.
fn answer(condition: Condition, scene: Scene, at: Int, edit rolls: List<Int>) -> Bool? {
  match condition {
    :is_kind(_, _) | :outside(_) => condition.holds(scene, at, no_dice) catch _ { return none }
    :compare(first, comparison, second) => {
      (a, b) = try amounts(first, second, scene, at, edit rolls)
      comparison.holds(a, b)
    }
    :opposite(inner) => not try answer(inner, scene, at, edit rolls)
    :all_of(tests) => joint_answer(tests, false, scene, at, edit rolls)
    :any_of(tests) => joint_answer(tests, true, scene, at, edit rolls)
  }
}

// Any one test that comes to `decisive` settles the whole, wherever it's written.
fn joint_answer(
  tests: [Condition],
  decisive: Bool,
  scene: Scene,
  at: Int,
  edit rolls: List<Int>,
) -> Bool? {
  earlier_rolls = rolls.size
  var joint: Bool? = not decisive
  for test in tests {
    found = answer(test, scene, at, edit rolls)
    if found is none { joint = none }
    if found == decisive {
      rolls.truncate(earlier_rolls)
      return decisive
    }
  }

  joint
}

// The same as `answer`, for a number.
fn amount(number: Number, scene: Scene, at: Int, edit rolls: List<Int>) -> F64? {
  match number {
    :constant(_) | :week | :measure(_, _) | :value(_, _) => {
      number.evaluate(scene, at, no_dice) catch _ { return none }
    }
    :chain(first, rest) => {
      var total = amount(first, scene, at, edit rolls)
      for (operator, operand) in rest {
        next = amount(operand, scene, at, edit rolls)
        total = if total is some(a) and next is some(b) {
          some(operator.apply(a, b)) catch _ { none }
        } else {
          none
        }
      }

      total
    }
    :call(function, first, second) => {
      (a, b) = try amounts(first, second, scene, at, edit rolls)
      function.apply(a, b)
    }
    :random(roll, low, high) => {
      _ = amounts(low, high, scene, at, edit rolls)
      rolls.push(roll)
      none
    }
    :choice(condition, yes, no) => {
      if answer(condition, scene, at, edit rolls) is some(holds) {
        return amount(if holds { yes } else { no }, scene, at, edit rolls)
      }

      _ = amounts(yes, no, scene, at, edit rolls)
      none
    }
  }
}

// The second is read even if the first isn't settled, since it may have rolls of its own.
fn amounts(
  first: Number,
  second: Number,
  scene: Scene,
  at: Int,
  edit rolls: List<Int>,
) -> (F64, F64)? {
  a = amount(first, scene, at, edit rolls)
  b = amount(second, scene, at, edit rolls)
  (try a, try b)
}

fn no_dice(_roll: Int) -> F64 { panic("reading a part takes no roll") }
