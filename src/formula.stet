// The formulas in rules, signals and cuts, and what they come to for one part of a plant.
import ./plant { Kind }
import ./survey { Survey }
import ./trellis { Trellis, hair }

pub type Direction = above | below

// The way from a part to another, such as `below.above`. It's empty for the part itself.
pub type Route = List<Direction>

pub type Measure = age | length | angle | height | across | order
pub type Function = min | max

pub table Operator | sign: Str {
  plus             | "+"
  minus            | "-"
  times            | "*"
  over             | "/"
}

// A sign comes before any shorter one that it starts with, since they're tried in this order.
pub table Comparison | sign: Str {
  at_most            | "<="
  at_least           | ">="
  less               | "<"
  more               | ">"
  unequal            | "!="
  equal              | "="
}

pub type Number =
  | constant(F64)
  | week
  | measure(Route, Measure)
  | value(Route, slot: Int)
  | chain(Number, List<(Operator, Number)>)  // worked out from left to right
  | call(Function, Number, Number)
  | random(roll: Int, Number, Number)  // `roll` is its number, for luck.stet or rolls.stet
  | choice(Condition, Number, Number)

pub type Condition =
  | compare(Number, Comparison, Number)
  | is_kind(Route, Kind?)  // With none, the route leads to no part.
  | outside(Route)
  | opposite(Condition)
  | all_of(List<Condition>)
  | any_of(List<Condition>)

// All that a formula can see.
pub data Scene { survey: read Survey, trellis: Trellis, week: Int }

pub table Problem | message: Str {
  divided_by_zero | "a formula divides by zero"
  too_large       | "a formula's result is too large"
  negative_length | "a stem's length is below 0"
  bad_chance      | "a chance isn't between 0% and 100%"
}

// A problem, with the line of the garden file that it's in.
pub data Fault { line: Int, problem: Problem }

// What the formula comes to for the part at `at`. `dice` gives the roll for the `random` with a
// number.
pub fn Number.evaluate(self, scene: Scene, at: Int, dice: fn(Int) -> F64) -> F64 {
  match self {
    :constant(number) => number
    :week => F64(scene.week)
    // A neighbor that isn't there reads as 0, so a signal fades once its source is cut off.
    :measure(route, measure) =>
      scene.follow(at, route).map(to => scene.measure(to, measure)) else 0.0
    :value(route, slot) =>
      scene.follow(at, route).map(to => scene.survey.part(to).values[slot]) else 0.0
    :chain(first, rest) => {
      var total = first.evaluate(scene, at, dice)
      for (operator, next) in rest {
        total = operator.apply(total, next.evaluate(scene, at, dice))
      }

      total
    }
    :call(function, first, second) => {
      a = first.evaluate(scene, at, dice)
      function.apply(a, second.evaluate(scene, at, dice))
    }
    :random(roll, first, second) => {
      a = first.evaluate(scene, at, dice)
      b = second.evaluate(scene, at, dice)
      finite(a + (b - a) * dice(roll))
    }
    :choice(condition, yes, no) => {
      if condition.holds(scene, at, dice) { return yes.evaluate(scene, at, dice) }
      no.evaluate(scene, at, dice)
    }
  }
}

pub fn Condition.holds(self, scene: Scene, at: Int, dice: fn(Int) -> F64) -> Bool {
  match self {
    :compare(first, comparison, second) => {
      a = first.evaluate(scene, at, dice)
      comparison.holds(a, second.evaluate(scene, at, dice))
    }
    :is_kind(route, kind) => scene.follow(at, route).map(to => scene.survey.part(to).kind) == kind
    :outside(route) =>
      scene.follow(at, route) is some(to) and scene.survey.places[to].is_outside(scene.trellis)
    :opposite(condition) => not condition.holds(scene, at, dice)
    :all_of(conditions) => conditions.all(each => each.holds(scene, at, dice))
    :any_of(conditions) => conditions.any(each => each.holds(scene, at, dice))
  }
}

fn Scene.follow(self, from: Int, route: Route) -> Int? {
  var at = from
  for direction in route {
    at = match direction {
      :above => try @survey.above[at]
      :below => try @survey.below[at]
    }
  }

  at
}

fn Scene.measure(self, at: Int, measure: Measure) -> F64 {
  part = @survey.part(at)
  place = @survey.places[at]
  match measure {
    :age => F64(part.age)
    :length => part.length
    :angle => part.angle
    :height => from_root(place.end.y)
    :across => from_root(place.end.x)
    :order => F64(place.order)
  }
}

// Rounding leaves a stem that hangs straight down a hair to one side, which mustn't count.
fn from_root(distance: F64) -> F64 {
  if distance.abs() <= hair { 0.0 } else { distance }
}

// `a - b`, or just 0 if they agree to ten digits. They would then be equal but for rounding, as
// 0.1 + 0.2 and 0.3 are. Every sum and comparison goes through this.
pub fn difference(a: F64, b: F64) -> F64 {
  if (a - b).abs() <= 1.0e-10 * max(a.abs(), b.abs()) { 0.0 } else { a - b }
}

pub fn Function.apply(self, a: F64, b: F64) -> F64 {
  match self {
    :min => min(a, b)
    :max => max(a, b)
  }
}

pub fn Operator.apply(self, a: F64, b: F64) -> F64 {
  finite(match self {
    :plus => difference(a, -b)
    :minus => difference(a, b)
    :times => a * b
    :over => if b == 0.0 { fail Problem.divided_by_zero } else { a / b }
  })
}

fn finite(number: F64) -> F64 {
  if not number.is_finite() { fail Problem.too_large }
  number
}

pub fn Comparison.holds(self, a: F64, b: F64) -> Bool {
  excess = difference(a, b)
  match self {
    :at_most => excess <= 0.0
    :at_least => excess >= 0.0
    :less => excess < 0.0
    :more => excess > 0.0
    :unequal => excess != 0.0
    :equal => excess == 0.0
  }
}
