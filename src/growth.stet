// Rewrites a plant by the gardener's rules.
import ./brackets { depth, is_balanced }
import ./formula { Condition, Fault, Number, Problem, Scene }
import ./luck { Luck }
import ./plant { Kind, Part, Plant, Symbol }
import ./size { PartLimit, Tally }

pub type Field = length | angle | value(slot: Int)
pub type Settings = List<(Field, Number)>

// One symbol to the right of a rule's arrow.
pub type Piece =
  | same(Settings)  // the part itself, a week older
  | fresh(Kind, Settings)
  | open
  | close

// The same as `brackets.depth`, for pieces.
pub spec fn piece_depth(pieces: [Piece]) -> Int? {
  last = pieces.last() else return 0
  before = try piece_depth(pieces[..pieces.size - 1])
  match last {
    :same(_) | :fresh(_, _) => before
    :open => before + 1
    :close => if before == 0 { none } else { before - 1 }
  }
}

// What takes a part's place. It closes each branch that it opens, and no other.
pub type Replacement { pub readonly pieces: List<Piece> }
  claim piece_depth(@pieces) == 0

pub fn Replacement.new(take pieces: List<Piece>) -> Replacement {
  proved require piece_depth(pieces) == 0

  Replacement { pieces }
}

pub data Rule {
  line: Int,
  kind: Kind,
  condition: Condition? = none,
  chance: Number? = none,
  roll: Int = 0,  // the chance's number, as in luck.stet
  replacement: Replacement,
}

pub data Signal { line: Int, slot: Int, level: Number }
pub data Rules { signals: List<Signal> = [], rules: List<Rule> = [] }

// Returns next week's plant. It gives up as soon as that is too large, however much more it would
// have grown.
pub fn Rules.grow(self, last_week: Scene, max_parts: PartLimit) -> Plant uses nothing {
  // Each symbol is replaced, in its place, by something that depends only on last week's plant.
  claim if succeeds {
    identical(
      result,
      range_list(0, last_week.survey.symbols.size).flat_map(at => @successor(last_week, at)),
    )
  }

  claim if succeeds { is_balanced(result) }
  claim if succeeds { size.fits_the_limits(result, max_parts) }

  var next: Plant = [], tally = Tally()
  for at in 0..last_week.survey.symbols.size {
    invariant depth(next) == depth(last_week.survey.symbols[..at])
    invariant identical(tally.seen, next)
    invariant if is_balanced(next) { size.fits_the_limits(next, max_parts) }

    grown = @successor(last_week, at)
    tally.add(grown, max_parts)
    proof brackets.depths_add(next, grown)
    next.append(grown)
  }

  next
}

fn Rules.successor(self, scene: Scene, at: Int) -> Plant {
  claim if succeeds {
    symbol = scene.survey.symbols[at]
    if symbol is :part(_) { is_balanced(result) } else { identical(result, [symbol]) }
  }

  :part(part) = scene.survey.symbols[at] else return [scene.survey.symbols[at]]

  luck = Luck(part.luck, scene.week)
  var older = Part { ..part, age: part.age + 1 }
  for signal in @signals {
    level = signal.level.evaluate(scene, at, roll => luck.signals.roll(roll)) catch problem {
      fail Fault { line: signal.line, problem }
    }

    older.values[signal.slot] = level
  }

  for rule in @rules {
    if rule.kind != part.kind { continue }
    grown = rule.apply(older, scene, at, luck) catch problem {
      fail Fault { line: rule.line, problem }
    }

    if take grown is some(parts) { return parts }
  }

  [:part(older)]
}

// Returns none if the rule's condition doesn't hold, or its chance doesn't come up.
fn Rule.apply(self, older: Part, scene: Scene, at: Int, luck: Luck) -> Plant? {
  if @condition is some(condition)
      and not condition.holds(scene, at, roll => luck.rules.roll(roll)) {
    return none
  }

  if @chance is some(odds) {
    chance = odds.evaluate(scene, at, roll => luck.rules.roll(roll))
    if chance < 0.0 or formula.difference(chance, 1.0) > 0.0 { fail Problem.bad_chance }
    if luck.rules.roll(@roll) >= chance { return none }
  }

  @replacement.sprout(older, scene, at, luck)
}

// Makes the parts that the pieces describe. New ones inherit the parent's angle and values.
pub fn Replacement.sprout(self, parent: Part, scene: Scene, at: Int, luck: Luck) -> Plant {
  claim if succeeds { is_balanced(result) }

  var symbols: Plant = []
  for done, piece in @pieces {
    invariant depth(symbols) == piece_depth(@pieces[..done])

    symbols.push(match piece {
      :open => :open
      :close => :close
      :same(settings) => :part(adjusted(parent, settings, scene, at, luck))
      :fresh(kind, settings) => {
        seed = luck.offspring.new_seed(done)
        child = Part { kind, angle: parent.angle, values: parent.values, luck: seed }
        :part(adjusted(child, settings, scene, at, luck))
      }
    })
  }

  symbols
}

fn adjusted(take part: Part, settings: Settings, scene: Scene, at: Int, luck: Luck) -> Part {
  for (field, setting) in settings {
    number = setting.evaluate(scene, at, roll => luck.rules.roll(roll))
    match field {
      :length => part.length = if number < 0.0 { fail Problem.negative_length } else { number }
      :angle => part.angle = number
      :value(slot) => part.values[slot] = number
    }
  }

  part
}
