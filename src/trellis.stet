// The trellis is a rectangle with the root in the middle of its bottom edge. Points are in
// centimeters from the root, with y upward.

pub data Point { x: F64, y: F64 }
pub data Trellis { width: F64, height: F64 }

// Cover is measured on a grid with this many cells each way, so that a cell is one percent.
pub const grid_size = 10

// Rounding can put a stem that ends on an edge a hair past it. This much still counts as on it.
const hair = 0.000001

// The point that's a fraction of the way to another.
pub fn Point.toward(self, other: Point, fraction: F64) -> Point {
  Point { x: @x + (other.x - @x) * fraction, y: @y + (other.y - @y) * fraction }
}

// The edges belong to the trellis.
pub fn Trellis.holds(self, point: Point) -> Bool {
  point.x.abs() <= @width / 2.0 + hair and -hair <= point.y <= @height + hair
}

// The fraction of a stem that lies before it first leaves the trellis, or none if it never does.
pub fn Trellis.exit(self, foot: Point, end: Point) -> F64? {
  if not @holds(foot) { return 0.0 }
  if @holds(end) { return none }
  min(
    fraction_between(foot.x, end.x, -@width / 2.0, @width / 2.0),
    fraction_between(foot.y, end.y, 0.0, @height),
  )
}

// The same for a level line: the fraction of a stem that lies before it first rises above it.
pub fn exit_above(height: F64, foot: Point, end: Point) -> F64? {
  if foot.y > height + hair { return 0.0 }
  if end.y <= height + hair { return none }
  fraction_between(foot.y, end.y, foot.y, height)
}

fn fraction_between(from: F64, to: F64, low: F64, high: F64) -> F64 {
  if low - hair <= to <= high + hair { return 1.0 }
  edge = if to > high { high } else { low }
  if (edge - from).abs() <= 2.0 * hair { 0.0 } else { (edge - from) / (to - from) }
}

// The cells of the grid that a stem runs through, numbered by rows from the bottom left.
pub fn Trellis.cells(self, foot: Point, end: Point) -> List<Int> {
  // The grid's lines divide the stem into pieces, each of which lies in one cell, or outside.
  var crossings: List<F64> = [0.0, 1.0]
  for line in 0..=grid_size {
    corner = @grid_corner(line)
    for (from, to, at) in [(foot.x, end.x, corner.x), (foot.y, end.y, corner.y)] {
      if min(from, to) < at < max(from, to) { crossings.push((at - from) / (to - from)) }
    }
  }

  crossings.sort_by(fraction => fraction)
  length = (end.x - foot.x).hypot(end.y - foot.y)
  var found = List<Int>()
  for piece in 1..crossings.size {
    (from, to) = (crossings[piece - 1], crossings[piece])
    middle = foot.toward(end, (from + to) / 2.0)
    if (to - from) * length > hair and @holds(middle) { found.push_unique(@cell(middle)) }
  }

  found
}

// Where the grid's line with this number from the left meets the one from the bottom.
pub fn Trellis.grid_corner(self, line: Int) -> Point {
  share = F64(line) / F64(grid_size)
  Point { x: @width * (share - 0.5), y: @height * share }
}

// A point on a line is in the cell above it or to its right, except on the trellis's own edge.
fn Trellis.cell(self, point: Point) -> Int {
  column = ((point.x + hair) / @width + 0.5) * F64(grid_size)
  row = (point.y + hair) / @height * F64(grid_size)
  row.floor().to_int_clamped(0, grid_size - 1) * grid_size
    + column.floor().to_int_clamped(0, grid_size - 1)
}
