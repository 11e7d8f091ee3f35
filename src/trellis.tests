const square = Trellis { width: 100.0, height: 100.0 }

type Coordinate = Int where -150 <= it <= 150

fn at(x: Int, y: Int) -> Point { Point { x: F64(x), y: F64(y) } }

test "the edges belong to the trellis" {
  expect square.holds(each(at(-50, 0), at(50, 100), at(0, 0)))
  expect not square.holds(each(at(-51, 5), at(51, 5), at(0, 101), at(0, -1)))
}

test "a point is on the trellis to within a millionth of a centimeter" {
  (past, is_on) = each((0.000_000_9, true), (0.000_001_1, false))
  (x, y) = each((50.0 + past, 5.0), (-50.0 - past, 5.0), (0.0, 100.0 + past), (0.0, -past))
  expect square.holds(Point { x, y }) == is_on
}

test "a stem is cut where it rises above a level" {
  expect exit_above(20.0, at(0, 10), at(30, 50)) == 0.25
  expect exit_above(20.0, at(0, -40), at(0, 40)) == 0.75
  expect exit_above(20.0, at(0, 10), at(99, 20)) is none
  expect exit_above(20.0, at(0, 10), at(0, -50)) is none
  expect exit_above(20.0, at(0, 20), at(0, 30)) == 0.0
  expect exit_above(20.0, at(0, 30), at(0, 10)) == 0.0
}

test "a stem leaves by the first edge that it meets" {
  expect square.exit(at(0, 0), at(50, 100)) is none
  expect square.exit(at(0, 90), at(0, 130)) == 0.25
  expect square.exit(at(-40, 80), at(-80, 120)) == 0.25
  expect square.exit(at(0, 10), at(0, -10)) == 0.5
  expect square.exit(at(50, 10), at(60, 10)) == 0.0
  expect square.exit(at(60, 10), at(0, 10)) == 0.0
}

// The cells that a stem runs through, numbered by rows from the bottom left.
fn Trellis.cells(self, foot: Point, end: Point) -> List<Int> {
  @patches(foot, end)
    .filter(patch => patch.across % 2 == 1 and patch.up % 2 == 1)
    .map(patch => patch.up / 2 * 10 + patch.across / 2)
}

test "a stem covers the cells that it runs through, and not those it only touches" {
  expect square.cells(at(1, 0), at(1, 20)) == [5, 15]
  expect square.cells(at(-50, 0), at(-20, 30)) == [0, 11, 22]
  expect square.cells(at(50, 95), at(50, 200)) == [99]
  expect square.cells(at(-90, 5), at(90, 5)).size == 10
  expect square.patches(at(50, 5), at(90, 5)).is_empty()
  expect square.patches(at(5, 5), at(5, 5)).is_empty()
}

test "a stem on a line runs along sides, however long it is" {
  expect square.patches(at(0, 0), at(0, 20))
    == [Patch { across: 10, up: 1 }, Patch { across: 10, up: 3 }]

  // This is where rounding puts the end of a level stem that's so long.
  expect square.patches(at(40, 30), Point { x: 1.0e12, y: 30.00006 })
    == [Patch { across: 19, up: 6 }]
}

test "no cell is missed that small steps along the stem find" (
  x1: Coordinate,
  y1: Coordinate,
  x2: Coordinate,
  y2: Coordinate,
) {
  found = square.cells(at(x1, y1), at(x2, y2))
  expect found.size <= 19

  // In thousandths of a centimeter from the bottom left, so that this is exact.
  for step in 0..=1000 {
    x = (x1 + 50) * 1000 + (x2 - x1) * step
    y = y1 * 1000 + (y2 - y1) * step
    is_within_a_cell = 0 < x < 100_000 and 0 < y < 100_000 and x % 10_000 != 0 and y % 10_000 != 0
    if is_within_a_cell and (x1, y1) != (x2, y2) { expect found.has(y / 10_000 * 10 + x / 10_000) }
  }
}
