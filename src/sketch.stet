// Draws vines in characters, for the terminal.
import ./plant { Kind }
import ./survey { Survey }
import ./trellis { Point, Trellis }
import ./view { Panel, View }

// A sketch's longer side, in rows. A character is about half as wide as it's tall.
const size = 24.0
const panels_across = 2
const legend = "^ tip   * flower   o bud   : trellis\n"

// Where parts fall on one character, a later one here hides an earlier. Leaves are left out, since
// they would hide the buds beside them.
const marks: List<(Kind, Char)> = [(:bud, 'o'), (:tip, '^'), (:flower, '*')]

type Canvas { view: View, rows: List<List<Char>> }

pub fn draw(frame: Trellis, panels: [Panel]) -> Text {
  shared_view = View(frame, panels)
  var text = ""
  for group in panels.chunks(panels_across) {
    text.add(side_by_side(group.map(panel => panel_lines(frame, panel, shared_view))))
    text.add("\n")
  }

  text + legend
}

fn side_by_side(blocks: [List<Text>]) -> Text {
  var text = ""
  for row in 0..blocks[0].size {
    text.add(blocks.map(lines => lines[row]).join("    ").trim_end())
    text.add("\n")
  }

  text
}

// The title and the sketch, in lines of equal width.
fn panel_lines(frame: Trellis, panel: Panel, shared_view: View) -> List<Text> {
  (last_column, last_row) = cell_at(shared_view.extent(size))
  var canvas = Canvas {
    view: shared_view,
    rows: List.filled(last_row + 1, List.filled(last_column + 1, Char(' '))),
  }

  canvas.draw_trellis(frame)
  canvas.draw_vine(panel.vine)

  width = max(last_column + 1, panel.title.size)
  var lines: List<Text> = [panel.title.pad_end(width)]
  for row in canvas.rows {
    lines.push(row.map(mark => "{mark}").join("").pad_end(width))
  }

  lines
}

fn Canvas.draw_trellis(edit self, frame: Trellis) {
  half = frame.width / 2.0
  for y in [0.0, frame.height] { @line(Point { x: -half, y }, Point { x: half, y }, '.') }
  for x in [-half, half] {
    @line(Point { x, y: 0.0 }, Point { x, y: frame.height }, ':')
  }
}

fn Canvas.draw_vine(edit self, vine: Survey) {
  for at, symbol in vine.symbols {
    if symbol is :part(part) and part.kind is :stem {
      @line(vine.places[at].foot, vine.places[at].end, stroke(part.heading()))
    }
  }

  for (kind, mark) in marks {
    for at, symbol in vine.symbols {
      if symbol is :part(part) and part.kind == kind { @dot(vine.places[at].end, mark) }
    }
  }
}

fn stroke(angle: F64) -> Char {
  (across, up) = (angle.to_radians().sin(), angle.to_radians().cos())
  if across.abs() < 0.3 { return '|' }
  if up.abs() < 0.35 { return '-' }
  if across * up > 0.0 { '/' } else { '\\' }
}

fn Canvas.line(edit self, from: Point, to: Point, mark: Char) {
  (first_column, first_row) = cell_at(@view.project(from, size))
  (last_column, last_row) = cell_at(@view.project(to, size))
  steps = max((last_column - first_column).abs(), (last_row - first_row).abs())
  for step in 0..steps { @dot(from.toward(to, F64(step) / F64(steps)), mark) }
  @dot(to, mark)
}

fn Canvas.dot(edit self, point: Point, mark: Char) {
  (column, row) = cell_at(@view.project(point, size))
  @rows[row][column] = mark
}

fn cell_at(projected: Point) -> (Int, Int) { (nearest(projected.x * 2.0), nearest(projected.y)) }

fn nearest(position: F64) -> Int {
  position.round().to_int() else panic("a view holds all that's drawn")
}
