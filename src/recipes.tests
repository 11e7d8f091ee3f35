// Generates gardens for tests. A recipe is a garden as plain data, which can be written out as a
// file for the program, or handed to a model. It leaves nothing to chance.
import random { Rng }
import ./garden
import ./plant { Kind }
import ./samples { pick }

pub table Whose | prefix: Str {
  own           | ""
  below         | "below."
  above         | "above."
  two_below     | "below.below."
  two_above     | "above.above."
}

pub type Reading = age | length | angle | height | across | order | auxin | sap | mark

pub data Sum { whose: Whose, reading: Reading, plus: Int }

pub type Check =
  | is_negative(Sum)
  | is_not_negative(Sum)
  | is_kind(Whose, Kind?)
  | is_outside(Whose)
  | is_from_week(Int)

// What a piece sets. Only a stem's length is written.
pub data Settings { turn: Int?, more_length: Int, mark: Sum?, auxin: Sum? }

pub type Piece = same(Settings) | fresh(Kind, Settings) | branch(List<Piece>)

// The chance is 0% or 100%.
pub data Rule { kind: Kind, checks: List<Check>, is_lucky: Bool, pieces: List<Piece> }

pub type Rank = highest | lowest | oldest

pub type Action =
  | cut(Kind, only: (Rank, Int)?, List<Check>)
  | pinch_back(F64, only: (Rank, Int)?, List<Check>)
  | trim_to_trellis
  | trim_to_height(Int)

pub data Step { first: Int, last: Int?, interval: Int, action: Action }

pub data Recipe {
  width: Int,
  height: Int,
  sap: Sum,
  start: List<Piece>,
  rules: List<Rule>,
  steps: List<Step>,
}

fn some_kind(edit dice: Rng) -> Kind {
  pick([Kind.tip, :tip, :stem, :stem, :stem, :bud, :bud, :leaf, :flower], edit dice)
}

fn some_sum(edit dice: Rng) -> Sum {
  whose = if dice.chance(0.4) { Whose.own } else { pick(Whose.all, edit dice) }
  Sum { whose, reading: pick(Reading.all, edit dice), plus: pick([0, 1, -1, -2, -10], edit dice) }
}

fn some_checks(edit dice: Rng) -> List<Check> {
  List.filled_by(pick([0, 0, 1, 1, 2], edit dice), _ => match dice.below(7) {
    0 | 1 => Check.is_negative(some_sum(edit dice))
    2 | 3 => Check.is_not_negative(some_sum(edit dice))
    4 => Check.is_kind(
      pick([Whose.below, :above, :two_below, :two_above], edit dice),
      if dice.chance(0.3) { none } else { some_kind(edit dice) },
    )
    5 => Check.is_outside(pick(Whose.all, edit dice))
    else => Check.is_from_week(dice.between(2, 5))
  })
}

// Round lengths and angles make ties, and stems that end on an edge or run along it.
fn some_settings(edit dice: Rng) -> Settings {
  Settings {
    turn: if dice.chance(0.5) { pick([-90, -45, -30, 15, 60, 90, 180], edit dice) } else { none },
    more_length: pick([0, 3, 5, 5, 10], edit dice),
    mark: if dice.chance(0.2) { some_sum(edit dice) } else { none },
    auxin: if dice.chance(0.1) { some_sum(edit dice) } else { none },
  }
}

fn some_pieces(count: Int, edit may_keep: Bool, edit dice: Rng) -> List<Piece> {
  List.filled_by(count, _ => {
    if dice.chance(0.25) {
      return Piece.branch(some_pieces(dice.below(3), edit may_keep, edit dice))
    }

    if may_keep and dice.chance(0.4) {
      may_keep = false
      return Piece.same(some_settings(edit dice))
    }

    Piece.fresh(some_kind(edit dice), some_settings(edit dice))
  })
}

fn some_rule(edit dice: Rng) -> Rule {
  var may_keep = true
  Rule {
    kind: some_kind(edit dice),
    checks: some_checks(edit dice),
    is_lucky: dice.chance(0.9),
    pieces: some_pieces(dice.below(5), edit may_keep, edit dice),
  }
}

fn some_step(edit dice: Rng) -> Step {
  action: Action = match dice.below(8) {
    0 => :trim_to_trellis
    1 => :trim_to_height(pick([0, 5, 12, 20, 30], edit dice))
    2 => :cut(some_kind(edit dice), none, some_checks(edit dice))
    3 | 4 => :pinch_back(
      pick([0.0, 2.5, 3.0, 5.0, 7.25, 10.0, 15.0, 40.0], edit dice),
      if dice.chance(0.3) { none } else { (pick(Rank.all, edit dice), dice.between(1, 3)) },
      some_checks(edit dice),
    )
    else => :cut(
      some_kind(edit dice),
      (pick(Rank.all, edit dice), dice.between(1, 3)),
      some_checks(edit dice),
    )
  }

  first = dice.between(1, 6)
  last: Int? = if dice.chance(0.3) { none } else { first + dice.below(4) }
  Step { first, last, interval: dice.between(1, 3), action }
}

// Rules that are wholly random seldom grow much, so these follow them.
fn vigorous_rules(edit dice: Rng) -> List<Rule> {
  node: List<Piece> = [
    :fresh(:stem, some_settings(edit dice)),
    :branch([:fresh(:bud, some_settings(edit dice))]),
  ]

  tip: List<Piece> = [:fresh(:tip, some_settings(edit dice))]
  [
    Rule { kind: :tip, checks: [], is_lucky: true, pieces: node + tip },
    Rule { kind: :bud, checks: [], is_lucky: true, pieces: node + tip },
  ]
}

pub fn Recipe.new(seed: u64) -> Recipe {
  var dice = random.new(seed), may_keep = false
  Recipe {
    width: pick([10, 20, 50], edit dice),
    height: pick([10, 20, 35], edit dice),
    sap: some_sum(edit dice),
    start: some_pieces(dice.between(3, 8), edit may_keep, edit dice),
    rules: List.filled_by(dice.below(6), _ => some_rule(edit dice)) + vigorous_rules(edit dice),
    steps: List.filled_by(dice.below(5), _ => some_step(edit dice)),
  }
}

fn Sum.written(self) -> Text { "{@whose.prefix}{@reading.name} + {@plus}" }

fn written_checks(keyword: Str, checks: [Check]) -> Text {
  if checks.is_empty() { return "" }
  written: List<Text> = checks.map(check => match check {
    :is_negative(sum) => "{sum.written()} < 0"
    :is_not_negative(sum) => "{sum.written()} >= 0"
    :is_kind(whose, kind) => "{whose.prefix.trim_suffix(".")} is {kind?.title else "nothing"}"
    :is_outside(whose) => "{whose.prefix}outside"
    :is_from_week(week) => "week >= {week}"
  })

  "{keyword} {written.join(" and ")}"
}

fn Settings.written(self, kind: Kind) -> Text {
  var settings = List<Text>()
  if kind is :stem { settings.push("length = length / 2 + {@more_length}") }
  if @turn is some(degrees) { settings.push("angle = angle + {degrees}") }
  if @mark is some(sum) { settings.push("mark = {sum.written()}") }
  if @auxin is some(sum) { settings.push("auxin = {sum.written()}") }
  if settings.is_empty() { "" } else { "({settings.join(", ")})" }
}

fn written_pieces(pieces: [Piece], subject: Kind) -> Text {
  written: List<Text> = pieces.map(piece => match piece {
    :same(settings) => "self{settings.written(subject)}"
    :fresh(kind, settings) => "{kind.title}{settings.written(kind)}"
    :branch(inside) => "[{written_pieces(inside, subject)}]"
  })

  written.join(" ")
}

fn Rule.written(self) -> Text {
  chance = if @is_lucky { "100%" } else { "0%" }
  outcome: Text = if @pieces.is_empty() { "nothing" } else { written_pieces(@pieces, @kind) }
  "rule {@kind.title} {written_checks("when", @checks)} chance {chance} -> {outcome}"
}

fn written_rank(only: (Rank, Int)?) -> Text {
  if only is some((rank, count)) { "{count} {rank.name}" } else { "" }
}

fn Step.written(self) -> Text {
  until: Text = if @last is some(week) { "to {week}" } else { "onward" }
  action: Text = match @action {
    :trim_to_trellis => "trim to trellis"
    :trim_to_height(height) => "trim to height {height}"
    :cut(kind, only, checks) =>
      "cut {written_rank(only)} {kind.title} {written_checks("where", checks)}"
    :pinch_back(length, only, checks) =>
      "pinch {written_rank(only)} back {length} {written_checks("where", checks)}"
  }

  "week {@first} {until} every {@interval}: {action}"
}

// The garden file. A part's values are its mark, auxin and sap, in that order.
pub fn Recipe.written(self, weeks: Int) -> Text {
  """
    trellis {@width} by {@height}
    weeks {weeks}
    value mark = 2
    signal auxin = if self is Tip then 3 else max(above.auxin - 1, 0)
    signal sap = {@sap.written()}
    start {written_pieces(@start, :bud)}
    {@rules.map(rule => rule.written()).join("\n")}
    plan generated
    {@steps.map(step => step.written()).join("\n")}
    """
}

test "every recipe is a garden file" (seed: u64) {
  recipe = Recipe(seed)
  setup = garden.parse(recipe.written(3))
  expect setup.rules.rules.map(rule => rule.kind) == recipe.rules.map(rule => rule.kind)
  expect setup.catalog.first_variants()[1].steps.size == recipe.steps.size
}
