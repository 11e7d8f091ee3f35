// The trellis is a rectangle with the root in the middle of its bottom edge. Points are in
// centimeters from the root, with y upward.

pub data Point { x: F64, y: F64 }
pub data Trellis { width: F64, height: F64 }

// Cover is measured on a grid with this many cells each way, so that a cell is one percent.
pub const grid_size = 10

// Rounding can put a stem that ends on an edge a hair past it. This much still counts as on it.
pub const hair = 0.000001

// The point that's a fraction of the way to another.
pub fn Point.toward(self, other: Point, fraction: F64) -> Point {
  Point { x: @x + (other.x - @x) * fraction, y: @y + (other.y - @y) * fraction }
}

// The edges belong to the trellis.
pub fn Trellis.holds(self, point: Point) -> Bool {
  is_in_span(point.x, -@width / 2.0, @width / 2.0) and is_in_span(point.y, 0.0, @height)
}

fn is_in_span(at: F64, low: F64, high: F64) -> Bool { low - hair <= at <= high + hair }

// Within a kilometer of the root, a stub is proved to end this near to where it should.
const kilometer = 100_000.0
const slack = 0.00001

spec fn is_between(at: F64, low: F64, high: F64) -> Bool { low - slack <= at <= high + slack }

spec fn is_at_an_end(at: F64, low: F64, high: F64) -> Bool {
  at <= low + slack or at >= high - slack
}

// The fraction of a stem that lies before it first leaves the trellis, or none if it never does.
pub fn Trellis.exit(self, foot: Point, end: Point) -> F64? {
  // The stub ends on an edge, and isn't past any.
  spec is_usual = 0.0 < @width <= kilometer
    and 0.0 < @height <= kilometer
    and end.x.abs() <= kilometer
    and end.y.abs() <= kilometer
  claim if is_usual and @holds(foot) and result is some(fraction) {
    stub = foot.toward(end, fraction)
    (left, right) = (-@width / 2.0, @width / 2.0)
    0.0 <= fraction <= 1.0
      and is_between(stub.x, left, right)
      and is_between(stub.y, 0.0, @height)
      and (is_at_an_end(stub.x, left, right) or is_at_an_end(stub.y, 0.0, @height))
  }

  if not @holds(foot) { return 0.0 }
  if @holds(end) { return none }
  across = fraction_between(foot.x, end.x, -@width / 2.0, @width / 2.0)
  up = fraction_between(foot.y, end.y, 0.0, @height)
  proof stays_between(foot.x, end.x, -@width / 2.0, @width / 2.0, min(across, up))
  proof stays_between(foot.y, end.y, 0.0, @height, min(across, up))
  min(across, up)
}

// The same for a level line: the fraction of a stem that lies before it first rises above it.
pub fn exit_above(height: F64, foot: Point, end: Point) -> F64? {
  // The stub ends at that height.
  spec is_usual =
    height.abs() <= kilometer and foot.y.abs() <= kilometer and end.y.abs() <= kilometer
  claim if is_usual and foot.y <= height and result is some(fraction) {
    0.0 <= fraction <= 1.0 and (foot.toward(end, fraction).y - height).abs() <= slack
  }

  if foot.y > height + hair { return 0.0 }
  if end.y <= height + hair { return none }
  fraction_between(foot.y, end.y, foot.y, height)
}

fn fraction_between(from: F64, to: F64, low: F64, high: F64) -> F64 {
  if is_in_span(to, low, high) { return 1.0 }
  edge = if to > high { high } else { low }
  if (edge - from).abs() <= 2.0 * hair { 0.0 } else { (edge - from) / (to - from) }
}

proof fn stays_between(from: F64, to: F64, low: F64, high: F64, share: F64) {
  spec is_usual =
    -kilometer <= low <= high <= kilometer and to.abs() <= kilometer and is_in_span(from, low, high)
  spec fraction = fraction_between(from, to, low, high)
  spec reached = from + (to - from) * share
  claim if is_usual { 0.0 <= fraction <= 1.0 }
  claim if is_usual and 0.0 <= share <= fraction { is_between(reached, low, high) }
  claim if is_usual and share == fraction and not is_in_span(to, low, high) {
    is_at_an_end(reached, low, high)
  }
}

// A cell of the grid or a side of one, by its middle, in half cells from the bottom left. So both
// of a cell's numbers are odd, and one of a side's is even.
pub data Patch { across: Int, up: Int }

// The cells that a stem runs through, and the sides that it runs along. A stem along the trellis's
// own edge is taken to run through the cells there.
pub fn Trellis.patches(self, foot: Point, end: Point) -> List<Patch> {
  cell = Point { x: @width / F64(grid_size), y: @height / F64(grid_size) }

  // The grid's lines divide the stem into pieces, each of which lies in one patch, or outside.
  // They're measured from the root, so that rounding is the same on the left as on the right.
  var crossings: List<F64> = [0.0, 1.0]
  for line in 0..=grid_size {
    (x, y) = (cell.x * F64(line - grid_size / 2), cell.y * F64(line))
    for (from, to, at) in [(foot.x, end.x, x), (foot.y, end.y, y)] {
      if min(from, to) < at < max(from, to) { crossings.push((at - from) / (to - from)) }
    }
  }

  crossings.sort_by(fraction => fraction)
  length = (end.x - foot.x).hypot(end.y - foot.y)
  var middles = List<Point>(), enters = foot, leaves = end
  for piece in 1..crossings.size {
    (from, to) = (crossings[piece - 1], crossings[piece])
    middle = foot.toward(end, (from + to) / 2.0)
    if (to - from) * length > hair and @holds(middle) {
      if middles.is_empty() { enters = foot.toward(end, from) }
      leaves = foot.toward(end, to)
      middles.push(middle)
    }
  }

  middles.map(middle => {
    across = half_cells(middle.x, enters.x, leaves.x, cell.x) + F64(grid_size)
    up = half_cells(middle.y, enters.y, leaves.y, cell.y)
    Patch {
      across: across.to_int_clamped(1, 2 * grid_size - 1),
      up: up.to_int_clamped(1, 2 * grid_size - 1),
    }
  })
}

// How many half cells from the root a piece of stem is, in one direction. It's on a line only if
// the stem stays there from where it enters the trellis to where it leaves.
fn half_cells(middle: F64, enters: F64, leaves: F64, cell: F64) -> F64 {
  line = (middle / cell).round()
  if (enters - line * cell).abs() <= hair and (leaves - line * cell).abs() <= hair {
    2.0 * line
  } else {
    2.0 * (middle / cell).floor() + 1.0
  }
}

// Where the grid's line with this number from the left meets the one from the bottom.
pub fn Trellis.grid_corner(self, line: Int) -> Point {
  share = F64(line) / F64(grid_size)
  Point { x: @width * (share - 0.5), y: @height * share }
}
