// Rewrites a plant by the gardener's rules.
import random { Rng }
import ./brackets { depth, is_balanced }
import ./formula { Condition, Fault, Number, Problem, Scene }
import ./plant { Kind, Part, Plant, Symbol }

pub type Field = length | angle | value(slot: Int)
pub type Settings = List<(Field, Number)>

// One symbol to the right of a rule's arrow.
pub type Piece =
  | same(Settings)  // the part itself, a week older
  | fresh(Kind, Settings)
  | open
  | close

// The same as `brackets.depth`, for pieces.
pub spec fn piece_depth(pieces: [Piece]) -> Int? {
  last = pieces.last() else return 0
  before = try piece_depth(pieces[..pieces.size - 1])
  match last {
    :same(_) | :fresh(_, _) => before
    :open => before + 1
    :close => if before == 0 { none } else { before - 1 }
  }
}

// What takes a part's place. It closes each branch that it opens, and no other.
pub type Replacement { pub readonly pieces: List<Piece> }
  claim piece_depth(@pieces) == 0

pub fn Replacement.new(take pieces: List<Piece>) -> Replacement {
  proved require piece_depth(pieces) == 0

  Replacement { pieces }
}

pub data Rule {
  line: Int,
  kind: Kind,
  condition: Condition? = none,
  chance: Number? = none,
  replacement: Replacement,
}

pub data Signal { line: Int, slot: Int, level: Number }
pub data Rules { signals: List<Signal> = [], rules: List<Rule> = [] }

// Returns next week's plant.
pub fn Rules.grow(self, last_week: Scene) -> Plant uses nothing {
  // Each symbol is replaced, in its place, by something that depends only on last week's plant.
  claim if succeeds {
    identical(
      result,
      range_list(0, last_week.survey.symbols.size).flat_map(at => @successor(last_week, at)),
    )
  }

  claim if succeeds { is_balanced(result) }

  var next: Plant = []
  for at in 0..last_week.survey.symbols.size {
    invariant depth(next) == depth(last_week.survey.symbols[..at])

    grown = @successor(last_week, at)
    proof brackets.depths_add(next, grown)
    next.append(grown)
  }

  next
}

fn Rules.successor(self, scene: Scene, at: Int) -> Plant {
  claim if succeeds {
    symbol = scene.survey.symbols[at]
    if symbol is :part(_) { is_balanced(result) } else { identical(result, [symbol]) }
  }

  :part(part) = scene.survey.symbols[at] else return [scene.survey.symbols[at]]

  // Each part rolls its own dice. With one generator for the whole plant, a cut would change the
  // luck of every part after it, and two plans would differ by more than their cuts.
  var dice = random.stream(part.luck, scene.week)

  var older = Part { ..part, age: part.age + 1 }
  for signal in @signals {
    older.values[signal.slot] = signal.level.evaluate(scene, at, edit dice) catch problem {
      fail Fault { line: signal.line, problem }
    }
  }

  for rule in @rules {
    if rule.kind != part.kind { continue }
    grown = rule.apply(older, scene, at, edit dice) catch problem {
      fail Fault { line: rule.line, problem }
    }

    if take grown is some(parts) { return parts }
  }

  [:part(older)]
}

// Returns none if the rule's condition doesn't hold, or its chance doesn't come up.
fn Rule.apply(self, older: Part, scene: Scene, at: Int, edit dice: Rng) -> Plant? {
  if @condition is some(condition) and not condition.holds(scene, at, edit dice) { return none }
  if @chance is some(odds) {
    chance = odds.evaluate(scene, at, edit dice)
    if chance < 0.0 or formula.difference(chance, 1.0) > 0.0 { fail Problem.bad_chance }
    if dice.float() >= chance { return none }
  }

  @replacement.sprout(older, scene, at, edit dice)
}

// Makes the parts that the pieces describe. New ones inherit the parent's angle and values.
pub fn Replacement.sprout(self, parent: Part, scene: Scene, at: Int, edit dice: Rng) -> Plant {
  claim if succeeds { is_balanced(result) }

  var symbols: Plant = []
  for done, piece in @pieces {
    invariant depth(symbols) == piece_depth(@pieces[..done])

    symbols.push(match piece {
      :open => :open
      :close => :close
      :same(settings) => :part(adjusted(parent, settings, scene, at, edit dice))
      :fresh(kind, settings) => {
        child = Part { kind, angle: parent.angle, values: parent.values, luck: dice.next() }
        :part(adjusted(child, settings, scene, at, edit dice))
      }
    })
  }

  symbols
}

fn adjusted(take part: Part, settings: Settings, scene: Scene, at: Int, edit dice: Rng) -> Part {
  for (field, setting) in settings {
    number = setting.evaluate(scene, at, edit dice)
    match field {
      :length => part.length = if number < 0.0 { fail Problem.negative_length } else { number }
      :angle => part.angle = number
      :value(slot) => part.values[slot] = number
    }
  }

  part
}
