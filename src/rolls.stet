// A step's luck: what the `random`s in a `where` roll. luck.stet has the luck that parts grow by.
//
// Each part has its own dice for the week's cuts, and the steps take its rolls in turn, whatever
// their `random`s' numbers are. If rolls went by a step's place in the plan, one more step would
// change every shoot's luck.
//
// A roll is used up only if it can matter to the part. Otherwise a test that's about other shoots
// would change this one's luck, just by having its `random` first.
import random { Rng }
import ./formula { Condition, Number, Scene }

// The dice for one week's cuts. A part has an entry, by its luck, once it has used up a roll.
pub type Dice { rolled: Map<u64, Rng> = Map() }

pub fn Dice.new() -> Dice { Dice {} }

// Whether a step's `where` holds for the part at `at`.
pub fn Dice.decide(edit self, condition: Condition, scene: Scene, at: Int) -> Bool {
  luck = scene.survey.part(at).luck
  dice = @rolled.get(luck) else first_dice(luck, scene.week)
  var turn = Turn { condition, scene, at, own: dice, spare: dice }
  holds = condition.holds(scene, at, number => turn.roll(number))
  if turn.has_used_a_roll { @rolled[luck] = turn.own }
  holds
}

// These are apart from the dice that the part grows by.
fn first_dice(luck: u64, week: Int) -> Rng {
  var source = random.stream(~luck, week)
  random.new(source.next())
}

// One part's turn at one `where`.
type Turn {
  condition: read Condition,
  scene: Scene,
  at: Int,
  own: Rng,    // moves on only for a `random` that can matter
  spare: Rng,  // a copy, which moves on for every `random` and is then thrown away
  has_used_a_roll: Bool = false,
  mattering: Set<Int>? = none,
}

// What the `random` with this number rolls. One that can't matter still needs a roll, since it
// decides whether a mistake after it is reached.
fn Turn.roll(edit self, number: Int) -> F64 {
  spare_roll = @spare.float()
  if not @can_matter(number) { return spare_roll }
  @has_used_a_roll = true
  @own.float()
}

// The dry run waits until a `random` is reached, since most parts never reach one.
fn Turn.can_matter(edit self, number: Int) -> Bool {
  if @mattering is none {
    @mattering = randoms_that_can_matter(@condition, @scene, @at)
  }

  @mattering?.has(number) == true
}

// The numbers of all the `random`s that may be reached, apart from those in an `and` or an `or`
// that its tests without `random` settle.
fn randoms_that_can_matter(condition: Condition, scene: Scene, at: Int) -> Set<Int> {
  var dry_run = DryRun { scene, at }
  _ = dry_run.answer_without_rolling(condition)
  Set.of(dry_run.awaited)
}

// Works a formula out for one part, as far as it can with no roll. Each method returns none if that
// doesn't settle it. A dry run reads tests that the step itself may skip, so a mistake, such as a
// division by zero, only leaves its test unsettled.
type DryRun {
  scene: Scene,
  at: Int,
  awaited: List<Int> = [],  // the numbers of the `random`s that the formula waits on
}

fn DryRun.answer_without_rolling(edit self, condition: Condition) -> Bool? {
  match condition {
    :is_kind(_, _) | :outside(_) => condition.holds(@scene, @at, no_dice) catch _ { return none }
    :compare(first, comparison, second) => {
      (a, b) = try @both_without_rolling(first, second)
      comparison.holds(a, b)
    }
    :opposite(inner) => not try @answer_without_rolling(inner)
    :all_of(tests) => @join_without_rolling(tests, decisive: false)
    :any_of(tests) => @join_without_rolling(tests, decisive: true)
  }
}

// Any one test that comes to `decisive` settles the whole, wherever it's written.
fn DryRun.join_without_rolling(edit self, tests: [Condition], decisive: Bool) -> Bool? {
  awaited_before = @awaited.size
  var joint: Bool? = not decisive
  for test in tests {
    found = @answer_without_rolling(test)
    if found is none { joint = none }
    if found == decisive {
      @awaited.truncate(awaited_before)
      return decisive
    }
  }

  joint
}

fn DryRun.number_without_rolling(edit self, number: Number) -> F64? {
  match number {
    :constant(_) | :week | :measure(_, _) | :value(_, _) => {
      number.evaluate(@scene, @at, no_dice) catch _ { return none }
    }
    :chain(first, rest) => {
      var total = @number_without_rolling(first)
      for (operator, operand) in rest {
        next = @number_without_rolling(operand)
        total = if total is some(a) and next is some(b) {
          some(operator.apply(a, b)) catch _ { none }
        } else {
          none
        }
      }

      total
    }
    :call(function, first, second) => {
      (a, b) = try @both_without_rolling(first, second)
      function.apply(a, b)
    }
    :random(roll, low, high) => {
      _ = @both_without_rolling(low, high)
      @awaited.push(roll)
      none
    }
    :choice(condition, yes, no) => {
      if @answer_without_rolling(condition) is some(holds) {
        return @number_without_rolling(if holds { yes } else { no })
      }

      _ = @both_without_rolling(yes, no)
      none
    }
  }
}

// The second is read even if the first isn't settled, since it may have rolls of its own.
fn DryRun.both_without_rolling(edit self, first: Number, second: Number) -> (F64, F64)? {
  a = @number_without_rolling(first)
  b = @number_without_rolling(second)
  (try a, try b)
}

fn no_dice(_roll: Int) -> F64 { panic("reading a part takes no roll") }
