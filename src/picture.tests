import random
import ./samples { spelled, tangle }
import ./survey { Survey }

const low = Trellis { width: 100.0, height: 20.0 }

fn sheet(title: Str, letters: Str) -> Text {
  draw(title, low, [Panel { title, vine: Survey(spelled(letters)) }])
}

test "a picture shows what its caption counts" {
  svg = sheet("a", "S[L][F][ST]S[B]ST")
  expect svg.contains("2 tips, 1 flower, 1 shoot beyond, 11% cover")
  expect ["tip", "flower", "bud", "leaf"].map(name => svg.count("class=\"{name}\"")) == [2, 1, 1, 1]
  expect svg.count("#3f6b2f") == 3 and svg.count("#c8402b") == 1
}

test "the stem above the trellis is red, and reaches the top of the drawing" {
  expect sheet("a", "SSST").contains(`d="M200.0 40.0 L200.0 0.0" stroke="#c8402b"`)
}

expect sheet("<&", "").contains("&lt;&amp;")

// The numbers in the attribute that begins with `opening`.
fn numbers(element: Str, opening: Str) -> List<F64> {
  rest = element.cut_text(opening).1 else panic("no such attribute")
  rest.cut('"').0.split_in(ascii_set("L() ")).filter_map(word => word.to_float())
}

// Where a panel's trellis is drawn, in pixels. It's the only ruler that a picture's reader has.
data Ruler { root: Point, scale: F64 }

fn Ruler.new(drawing: Str, frame: Trellis) -> Ruler {
  edges = drawing.lines().filter(line => line.contains(`stroke="#cdbb94" stroke-width="3.0"`))
  [left, bottom, right, _] = numbers(edges[1], `d="M`) else panic("no bottom edge")
  Ruler { root: Point { x: (left + right) / 2.0, y: bottom }, scale: (right - left) / frame.width }
}

// Pixels are rounded to a tenth, and the ruler's own error grows with the distance from the root.
fn Ruler.shows(self, x: F64, y: F64, point: Point) -> Bool {
  across = @root.x + point.x * @scale - x
  down = @root.y - point.y * @scale - y
  across.hypot(down) < 0.15 + point.x.hypot(point.y) / 500.0
}

const small = Trellis { width: 50.0, height: 40.0 }

fn expect_to_show(drawing: Str, vine: Survey) {
  ruler = Ruler(drawing, small)
  for kind in Kind.all {
    shapes = drawing.lines().filter(line => match kind {
      :stem => line.contains("#3f6b2f") or line.contains("#c8402b")
      else => line.contains("class=\"{kind.name}\"")
    })

    var drawn = 0
    for at, symbol in vine.symbols {
      :part(part) = symbol else continue
      if part.kind != kind { continue }
      (shape, place) = (shapes[drawn], vine.places[at])
      drawn += 1
      if kind is :stem {
        expect numbers(shape, `d="M`) is [x1, y1, x2, y2]
          and ruler.shows(x1, y1, place.foot)
          and ruler.shows(x2, y2, place.end)
        expect shape.contains("#c8402b") == place.is_outside(small)
      } else {
        expect numbers(shape, `transform="`) is [x, y, angle]
          and ruler.shows(x, y, place.end)
          and angle == part.angle
      }
    }

    expect shapes.size == drawn
  }

  top_edge = drawing.lines().last_where(line => line.contains("#cdbb94")) else panic("no trellis")
  expect numbers(top_edge, `d="M`) is [x1, y1, x2, y2]
    and ruler.shows(x1, y1, Point { x: -25.0, y: 40.0 })
    and ruler.shows(x2, y2, Point { x: 25.0, y: 40.0 })
}

type PanelCount = Int where 1 <= it <= 7

fn tangles(seed: u64, count: Int) -> List<Panel> {
  var dice = random.new(seed)
  List.filled_by(count, index => Panel { title: "plan {index}", vine: Survey(tangle(edit dice)) })
}

// Each panel's part of a sheet.
fn drawings(svg: Str) -> List<Text> {
  var found = List<Text>()
  for line in svg.lines() {
    if line.contains("text-anchor") { found.push("") }
    if not found.is_empty() { found[found.size - 1].add("{line}\n") }
  }

  found
}

test "each panel has its own vine's parts in their places, above its title and counts" (
  seed: u64,
  count: PanelCount,
) {
  panels = tangles(seed, count)
  found = drawings(draw("sheet", small, panels))
  expect found.size == count
  for index, panel in panels {
    expect_to_show(found[index], panel.vine)
    expect Ruler(found[index], small) == Ruler(found[0], small)
    expect found[index].contains(">{panel.title}<")

    counted = counts.of(panel.vine, small)
    words = found[index].lines()[2].split_in(ascii_set("> %"))
    expect words.filter_map(word => word.to_int())
      == [counted.tips, counted.flowers, counted.shoots_beyond, counted.cover]
  }
}

test "every stem is on the sheet, and no two vines overlap" (seed: u64, count: PanelCount) {
  svg = draw("sheet", small, tangles(seed, count))
  [_, _, width, height] = numbers(svg, `viewBox="`) else panic("no view box")
  var earlier_corners = List<Point>()
  for drawing in drawings(svg) {
    lines = drawing.lines()
    (outer, inner) = (numbers(lines[0], `transform="`), numbers(lines[3], `transform="`))
    var least = Point { x: width, y: height }, most = Point { x: 0.0, y: 0.0 }
    for line in lines.filter(each => each.contains("stroke-width")) {
      for pair in numbers(line, `d="M`).chunks(2) {
        (x, y) = (outer[0] + inner[0] + pair[0], outer[1] + inner[1] + pair[1])
        least = Point { x: min(least.x, x), y: min(least.y, y) }
        most = Point { x: max(most.x, x), y: max(most.y, y) }
      }
    }

    expect 0.0 < least.x and most.x < width and 0.0 < least.y and most.y < height
    expect earlier_corners.all(earlier => earlier.x < least.x or earlier.y < least.y)
    earlier_corners.push(most)
  }
}
