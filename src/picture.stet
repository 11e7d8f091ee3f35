// Draws vines as an SVG sheet.
import markup
import ./counts
import ./plant { Kind, Part }
import ./survey { Place }
import ./trellis { Point, Trellis, grid_size }
import ./view { Panel, View }

// These are in pixels. `size` is the longer side of one panel's drawing.
const size = 400.0
const margin = 24.0
const heading_height = 52.0
const caption_height = 60.0
const caption_width = 300.0

const most_across = 5

// Each is drawn pointing up from its foot.
const tip: Html = `<path d="M-3.5 1 L0 -8 L3.5 1" fill="#e0a800"/>`
const bud: Html = `<circle cy="-3" r="2" fill="#7a5a2c"/>`
const leaf: Html = `<path d="M0 0 Q-9 -11 0 -21 Q9 -11 0 0" fill="#6ba453" opacity="0.8"/>`
const flower: Html = """
  <path d="M0 0 Q-15 -9 -5 -15 Q0 -18 5 -15 Q15 -9 0 0" fill="#4338b8"/>
  <circle cy="-7" r="2.4" fill="#fff6cf"/>
  """

// From back to front.
const layers: List<Kind> = [:leaf, :stem, :bud, :tip, :flower]

pub fn draw(title: Str, frame: Trellis, panels: [Panel]) -> Text {
  shared_view = View(frame, panels)
  extent = shared_view.extent(size)
  cell = Point {
    x: max(extent.x, caption_width) + 2.0 * margin,
    y: margin + extent.y + caption_height,
  }

  rows = panels.size.ceil_div(most_across)
  columns = panels.size.ceil_div(rows)

  var drawn = List<Html>()
  for index, panel in panels {
    middle = pixels(cell.x * (F64(index % columns) + 0.5))
    top = pixels(heading_height + cell.y * F64(index / columns) + margin)
    drawn.push("""
      <g transform="translate({middle} {top})" text-anchor="middle">
      <text y="{pixels(extent.y + 32.0)}" font-size="15" font-weight="bold">{panel.title}</text>
      <text y="{pixels(extent.y + 49.0)}">{caption(panel, frame)}</text>
      <g transform="translate({pixels(-extent.x / 2.0)} 0)" stroke-linecap="round">
      {trellis_lines(frame, shared_view)}{vine_shapes(panel, frame, shared_view)}</g>
      </g>

      """)
  }

  width = pixels(cell.x * F64(columns))
  height = pixels(heading_height + cell.y * F64(rows) + margin)
  sheet: Html = """
    <svg xmlns="http://www.w3.org/2000/svg" viewBox="0 0 {width} {height}" width="{width}" height="{height}" font-family="sans-serif" font-size="12" fill="#3b3428">
    <rect width="{width}" height="{height}" fill="#fbf8ef"/>
    <text x="{margin}" y="30" font-size="18" font-weight="bold">{title}</text>
    <text x="{margin}" y="48">Tips are gold. Stems beyond the trellis are red.</text>
    {drawn}</svg>

    """
  sheet.xml()
}

fn caption(panel: Panel, frame: Trellis) -> Text {
  counted = counts.of(panel.vine, frame)
  tips = counted.tips.with_noun("tip", "tips")
  flowers = counted.flowers.with_noun("flower", "flowers")
  shoots = counted.shoots_beyond.with_noun("shoot", "shoots")
  "{tips}, {flowers}, {shoots} beyond, {counted.cover}% cover"
}

// The trellis's bars are the lines of the grid that cover is measured on.
fn trellis_lines(frame: Trellis, shared_view: View) -> List<Html> {
  (low, high) = (frame.grid_corner(0), frame.grid_corner(grid_size))
  var bars = List<Html>()
  for number in 0..=grid_size {
    corner = frame.grid_corner(number)
    pen = Pen {
      color: "#cdbb94",
      width: if number == 0 or number == grid_size { 3.0 } else { 0.6 },
    }

    bars.push(pen.line(shared_view, Point { ..low, x: corner.x }, Point { ..high, x: corner.x }))
    bars.push(pen.line(shared_view, Point { ..low, y: corner.y }, Point { ..high, y: corner.y }))
  }

  bars
}

fn vine_shapes(panel: Panel, frame: Trellis, shared_view: View) -> List<Html> {
  var drawn = List<Html>()
  for layer in layers {
    for at, symbol in panel.vine.symbols {
      if symbol is :part(part) and part.kind == layer {
        drawn.push(part_shape(part, panel.vine.places[at], frame, shared_view))
      }
    }
  }

  drawn
}

fn part_shape(part: Part, place: Place, frame: Trellis, shared_view: View) -> Html {
  shape = match part.kind {
    :stem => return stem_pen(part, place.is_outside(frame)).line(shared_view, place.foot, place.end)
    :tip => tip
    :bud => bud
    :leaf => leaf
    :flower => flower
  }

  foot = shared_view.project(place.foot, size)
  placing = "translate({pixels(foot.x)} {pixels(foot.y)}) rotate({part.heading().to_fixed(0)})"
  "<g class=\"{part.kind.name}\" transform=\"{placing}\">{shape}</g>\n"
}

fn stem_pen(stem: Part, is_outside: Bool) -> Pen {
  Pen {
    color: if is_outside { "#c8402b" } else { "#3f6b2f" },
    width: 1.4 + F64(min(stem.age, 20)) / 10.0,  // A stem thickens for its first 20 weeks.
  }
}

data Pen { color: Text, width: F64 }

fn Pen.line(self, shared_view: View, from: Point, to: Point) -> Html {
  (a, b) = (shared_view.project(from, size), shared_view.project(to, size))
  path = "M{pixels(a.x)} {pixels(a.y)} L{pixels(b.x)} {pixels(b.y)}"
  "<path d=\"{path}\" stroke=\"{@color}\" stroke-width=\"{pixels(@width)}\"/>\n"
}

fn pixels(distance: F64) -> Text { distance.to_fixed(1) }
