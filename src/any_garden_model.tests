// Checks whole seasons of generated gardens against a model that's written from README.md and
// NOTES.md, and shares no code with the program. The model's plant is a tree, which follows a
// recipe's rules. fixed_garden_model.tests has a much shorter model, of one garden.
import ./counts { Counts }
import ./garden
import ./gardening { grow, last_plan }
import ./plant { Kind }
import ./recipes { Action, Check, Piece, Rank, Recipe, Settings, Step, Sum, Whose }
import ./survey { Survey }

const hair = 0.000001

data Node {
  id: Int,
  kind: Kind,
  age: Int = 0,
  length: F64 = 0.0,
  angle: F64 = 0.0,
  mark: F64 = 2.0,
  auxin: F64 = 0.0,
  sap: F64 = 0.0,
}

type Item = node(Node) | branch(List<Item>)
data Spot { x: F64, y: F64 }

// A part, with where it is, and the ids of its neighbors and of its shoot's first part.
data Placed { node: Node, foot: Spot, end: Spot, order: Int, below: Int?, above: Int?, shoot: Int }

// `placed` has the tree's parts by id, in the order that they're written.
type Model {
  recipe: Recipe,
  week: Int = 0,
  cuts: Int = 0,
  last_id: Int = 0,
  tree: List<Item> = [],
  placed: Map<Int, Placed> = Map(),
}

fn Model.replant(edit self, tree: List<Item>) {
  @placed = Map()
  @place(tree, none, 0)
  @tree = tree
}

fn Model.place(edit self, shoot: [Item], bearer: Int?, order: Int) {
  ids = shoot.filter_map(item => if item is :node(node) { some(node.id) } else { none })
  var below = bearer, done = 0
  for item in shoot {
    match item {
      :branch(inside) => @place(inside, below, order + 1)
      :node(node) => {
        foot = if below is some(id) { @part(id).end } else { Spot { x: 0.0, y: 0.0 } }
        turn = (node.angle % 360.0).to_radians()
        end = Spot { x: foot.x + node.length * turn.sin(), y: foot.y + node.length * turn.cos() }
        done += 1
        @placed[node.id] = Placed {
          node,
          foot,
          end,
          order,
          below,
          above: ids.get(done),
          shoot: ids[0],
        }

        below = node.id
      }
    }
  }
}

fn Model.part(self, id: Int) -> Placed { @placed.get(id) else panic("no such part") }

fn Model.find(self, from: Placed, whose: Whose) -> Placed? {
  match whose {
    :own => from
    :below => @part(try from.below)
    :above => @part(try from.above)
    :two_below => @find(try @find(from, :below), :below)
    :two_above => @find(try @find(from, :above), :above)
  }
}

// Numbers that cancel to ten digits leave nothing.
fn plus(a: F64, b: F64) -> F64 {
  if (a + b).abs() <= 1.0e-10 * b.abs() { 0.0 } else { a + b }
}

fn Model.sum(self, from: Placed, sum: Sum) -> F64 {
  part = @find(from, sum.whose) else return F64(sum.plus)
  reading = match sum.reading {
    :age => F64(part.node.age)
    :length => part.node.length
    :angle => part.node.angle
    :height => if part.end.y.abs() > hair { part.end.y } else { 0.0 }
    :across => if part.end.x.abs() > hair { part.end.x } else { 0.0 }
    :order => F64(part.order)
    :auxin => part.node.auxin
    :sap => part.node.sap
    :mark => part.node.mark
  }

  plus(reading, F64(sum.plus))
}

// The space that a trim keeps, between two opposite corners.
data Space { low: Spot, high: Spot }

fn Model.trellis(self) -> Space {
  half = F64(@recipe.width) / 2.0
  Space { low: Spot { x: -half, y: 0.0 }, high: Spot { x: half, y: F64(@recipe.height) } }
}

fn Space.has(self, spot: Spot) -> Bool {
  @low.x - hair <= spot.x <= @high.x + hair and @low.y - hair <= spot.y <= @high.y + hair
}

fn Space.has_all(self, part: Placed) -> Bool { @has(part.foot) and @has(part.end) }

fn Model.passes(self, part: Placed, checks: [Check]) -> Bool {
  checks.all(check => match check {
    :is_negative(sum) => @sum(part, sum) < 0.0
    :is_not_negative(sum) => @sum(part, sum) >= 0.0
    :is_kind(whose, kind) => @find(part, whose)?.node.kind == kind
    :is_outside(whose) => @find(part, whose) is some(other) and not @trellis().has_all(other)
    :is_from_week(week) => @week >= week
  })
}

fn Model.set(self, take node: Node, settings: Settings, before: Placed) -> Item {
  if node.kind is :stem {
    node.length = before.node.length / 2.0 + F64(settings.more_length)
  }

  if settings.turn is some(degrees) { node.angle = before.node.angle + F64(degrees) }
  if settings.mark is some(sum) { node.mark = @sum(before, sum) }
  if settings.auxin is some(sum) { node.auxin = @sum(before, sum) }
  :node(node)
}

fn Model.sprout(edit self, pieces: [Piece], older: Node, before: Placed) -> List<Item> {
  pieces.map(piece => match piece {
    :branch(inside) => Item.branch(@sprout(inside, older, before))
    :same(settings) => @set(older, settings, before)
    :fresh(kind, settings) => {
      @last_id += 1
      @set(Node { ..older, id: @last_id, kind, age: 0, length: 0.0 }, settings, before)
    }
  })
}

fn Model.grown(edit self, item: Item) -> List<Item> {
  node = match item {
    :branch(inside) => return [:branch(inside.flat_map(each => @grown(each)))]
    :node(found) => found
  }

  before = @part(node.id)
  from_above = @find(before, :above)?.node.auxin else 0.0
  auxin = if node.kind is :tip { 3.0 } else { max(plus(from_above, -1.0), 0.0) }
  older = Node { ..node, age: node.age + 1, auxin, sap: @sum(before, @recipe.sap) }
  rule = @recipe.rules.first_where(each => {
    each.kind == node.kind and each.is_lucky and @passes(before, each.checks)
  }) else return [:node(older)]

  @sprout(rule.pieces, older, before)
}

// How long a stub is left on a part that leaves the space.
fn Space.stub(self, part: Placed) -> F64 {
  if not @has(part.foot) { return 0.0 }
  (foot, end) = (part.foot, part.end)
  var share = 1.0
  for (from, to, low, high) in [
    (foot.x, end.x, @low.x, @high.x),
    (foot.y, end.y, @low.y, @high.y),
  ] {
    if low - hair <= to <= high + hair { continue }
    room = to.clamp(low, high) - from
    share = min(share, if room.abs() < hair { 0.0 } else { room / (to - from) })
  }

  part.node.length * share
}

fn is_ahead(rank: Rank, part: Placed, other: Placed) -> Bool {
  match rank {
    :highest => part.end.y > other.end.y + hair
    :lowest => part.end.y < other.end.y - hair
    :oldest => part.node.age > other.node.age
  }
}

fn Model.grows_from(self, part: Placed, other: Placed) -> Bool {
  below = @find(part, :below) else return false
  below.node.id == other.node.id or @grows_from(below, other)
}

// The part to cut, so as to take `length` off the shoot below a tip, and the length of its stub.
fn Model.cut_back(self, tip: Placed, length: F64) -> (Placed, F64) {
  if length == 0.0 { return (tip, 0.0) }
  shoot = @placed.values().filter(part => part.shoot == tip.shoot and @grows_from(tip, part))
  var reached = 0.0
  for _, part in reverse shoot {
    if part.node.kind is not :stem { continue }
    reached += part.node.length
    if (reached - length).abs() <= hair { return (part, 0.0) }
    if reached > length { return (part, reached - length) }
  }

  (@part(tip.shoot), 0.0)
}

// One part at a time, from those that the earlier choices leave.
fn Model.chosen(self, take left: List<Placed>, only: (Rank, Int)?, back: F64) -> List<Placed> {
  (rank, count) = only else return left
  var chosen = List<Placed>()
  while chosen.size < count {
    at = left.find_where(part => not left.any(other => is_ahead(rank, other, part))) else break
    choice = left.remove(at)
    (cut, _) = @cut_back(choice, back)
    left.retain(part => part.node.id != cut.node.id and not @grows_from(part, cut))
    chosen.push(choice)
  }

  chosen
}

// The parts to cut, by id, each with the length of its stub.
fn Model.stubs(self, action: Action) -> Map<Int, F64> {
  parts = @placed.values()
  far = F64.infinity()
  space = match action {
    :trim_to_trellis => @trellis()
    :trim_to_height(y) => Space { low: Spot { x: -far, y: -far }, high: Spot { x: far, y: F64(y) } }
    :cut(kind, only, checks) => {
      fitting = parts.filter(part => part.node.kind == kind and @passes(part, checks))
      return Map.of(@chosen(fitting, only, 0.0), part => (part.node.id, 0.0))
    }
    :pinch_back(length, only, checks) => {
      tips = parts.filter(part => part.node.kind is :tip and @passes(part, checks))
      var stubs = Map<Int, F64>()
      for tip in @chosen(tips, only, length) {
        (part, stub) = @cut_back(tip, length)
        stubs[part.node.id] = min(stub, stubs.get(part.node.id) else stub)
      }

      return stubs
    }
  }

  Map.of(parts.filter(part => not space.has_all(part)), part => (part.node.id, space.stub(part)))
}

// A shoot ends at its first cut.
fn Model.cut(edit self, shoot: [Item], stubs: Map<Int, F64>) -> List<Item> {
  var left = List<Item>()
  for item in shoot {
    match item {
      :branch(inside) => left.push(:branch(@cut(inside, stubs)))
      :node(node) => {
        length = stubs.get(node.id) else {
          left.push(item)
          continue
        }

        @cuts += 1
        if length > 0.0 { left.push(:node(Node { ..node, length })) }
        break
      }
    }
  }

  left
}

fn is_due(step: Step, week: Int) -> Bool {
  var due = step.first
  while due < week { due += step.interval }
  due == week and week <= (step.last else week)
}

fn Model.new(recipe: Recipe) -> Model {
  var model = Model { recipe }
  bud = Node { id: 0, kind: :bud }
  model.replant([:node(bud)])
  model.replant(model.sprout(recipe.start, bud, model.part(0)))
  model
}

fn Model.pass_week(edit self) {
  @week += 1
  @cuts = 0
  tree = copy @tree
  @replant(tree.flat_map(item => @grown(item)))
  for step in @recipe.steps.filter(each => is_due(each, @week)) {
    @replant(@cut(@tree, @stubs(step.action)))
  }
}

// One coordinate of a stem's foot and end, in cells from the trellis's bottom left.
data Run { from: F64, to: F64 }

fn Run.stays_at(self, line: Int) -> Bool {
  (@from - F64(line)).abs() < 1.0e-9 and (@to - F64(line)).abs() < 1.0e-9
}

// The shares of the stem between which it's inside a row or a column, and not on its lines.
fn Run.span(self, cell: Int) -> (F64, F64) {
  (low, high) = (F64(cell), F64(cell + 1))
  if @stays_at(cell) or @stays_at(cell + 1) { return (0.0, 0.0) }
  if (@to - @from).abs() < 1.0e-9 {
    return (0.0, if low < @from < high { 1.0 } else { 0.0 })
  }

  (a, b) = ((low - @from) / (@to - @from), (high - @from) / (@to - @from))
  (max(min(a, b), 0.0), min(max(a, b), 1.0))
}

data Stem { length: F64, across: Run, up: Run }

// How many halves one cell counts.
fn halves(stems: [Stem], column: Int, row: Int) -> Int {
  var sides = Set<(Str, Int)>()
  for stem in stems {
    ((enters, leaves), (rises, passes)) = (stem.across.span(column), stem.up.span(row))
    if (min(leaves, passes) - max(enters, rises)) * stem.length > hair { return 2 }
    for line in [column, column + 1] {
      if stem.across.stays_at(line) and (passes - rises) * stem.length > hair {
        sides.add(("upright", line))
      }
    }

    for line in [row, row + 1] {
      if stem.up.stays_at(line) and (leaves - enters) * stem.length > hair {
        sides.add(("level", line))
      }
    }
  }

  if sides.any(((_, line)) => line == 0 or line == 10) { 2 } else { min(sides.size, 2) }
}

fn Model.cover(self) -> Int {
  (width, height) = (F64(@recipe.width) / 10.0, F64(@recipe.height) / 10.0)
  stems = @placed.values().filter(part => part.node.length > 0.0).map(part => Stem {
    length: part.node.length,
    across: Run { from: part.foot.x / width + 5.0, to: part.end.x / width + 5.0 },
    up: Run { from: part.foot.y / height, to: part.end.y / height },
  })

  var total = 0
  for column in 0..10 {
    for row in 0..10 { total += halves(stems, column, row) }
  }

  total / 2 + total % 2
}

fn Model.counts(self) -> Counts {
  parts = @placed.values()
  beyond = parts.filter(part => part.node.kind is :stem | :tip and not @trellis().has_all(part))
  Counts {
    tips: parts.count(part => part.node.kind is :tip),
    flowers: parts.count(part => part.node.kind is :flower),
    shoots_beyond: Set.of(beyond.map(part => part.shoot)).size,
    cover: @cover(),
  }
}

// What's compared. Numbers have to match exactly.
type Shown = open | close | part(Kind, age: Int, order: Int, List<F64>)

fn Model.shown(self, item: Item) -> List<Shown> {
  match item {
    :branch(inside) => {
      within = inside.flat_map(each => @shown(each))
      if within.is_empty() { [] } else { [Shown.open] + within + [Shown.close] }
    }
    :node(node) => {
      Placed { foot, end, order, .. } = @part(node.id)
      numbers: List<F64> = [node.mark, node.auxin, node.sap, node.length, node.angle]
      [:part(node.kind, node.age, order, numbers + [foot.x, foot.y, end.x, end.y])]
    }
  }
}

fn shown(vine: Survey) -> List<Shown> {
  List.filled_by(vine.symbols.size, at => match vine.symbols[at] {
    :open => Shown.open
    :close => Shown.close
    :part(part) => {
      survey.Place { foot, end, order } = vine.places[at]
      numbers = part.values + [part.length, part.angle, foot.x, foot.y, end.x, end.y]
      Shown.part(part.kind, part.age, order, numbers)
    }
  })
}

data Outcome { symbols: List<Shown>, counts: Counts, cuts: Int }

fn Model.outcome(self) -> Outcome {
  Outcome { symbols: @tree.flat_map(item => @shown(item)), counts: @counts(), cuts: @cuts }
}

// The season ends early if the plant gets large.
fn season_of(recipe: Recipe) -> List<Outcome> {
  var model = Model(recipe)
  var outcomes: List<Outcome> = [model.outcome()]
  while model.week < 8 and model.placed.size < 120 {
    model.pass_week()
    outcomes.push(model.outcome())
  }

  outcomes
}

test "each week's plant and counts match the model's, in any garden" (seed: u64) {
  recipe = Recipe(seed)
  expected = season_of(recipe)
  setup = garden.parse(recipe.written(expected.size - 1))
  weeks = grow(setup, last_plan(setup), seed)
  for week in weeks {
    counted = counts.of(week.vine, setup.trellis)
    expect Outcome { symbols: shown(week.vine), counts: counted, cuts: week.cuts }
      == expected[week.number]
  }

  expect weeks.size == expected.size
}

test "generated gardens mostly grow large, are cut, and reach beyond the trellis" {
  var large = 0, cut = 0, beyond = 0
  for seed in 0..200 {
    outcomes = season_of(Recipe(u64(seed)))
    if outcomes.any(week => week.symbols.size >= 40) { large += 1 }
    if outcomes.any(week => week.cuts > 0) { cut += 1 }
    if outcomes.any(week => week.counts.shoots_beyond > 0) { beyond += 1 }
  }

  expect large > 100 and cut > 100 and beyond > 100
}
