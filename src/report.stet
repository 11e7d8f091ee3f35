// Runs the seasons that a command asks for, and writes up what grew.
import unicode { Align }
import ./counts
import ./garden { Garden }
import ./pruning { Plan }
import ./season
import ./sketch
import ./survey { Survey }
import ./view { Panel }

pub data Report { sketch: Text, table: Text }

const columns: List<Text> = ["tips", "flowers", "shoots beyond", "cover %", "cuts"]

// A number for each of the columns.
fn figures(setup: Garden, vine: Survey, cuts: Int) -> List<Int> {
  counted = counts.of(vine, setup.trellis)
  [counted.tips, counted.flowers, counted.shoots_beyond, counted.cover, cuts]
}

// One plan, week by week.
pub fn diary(setup: Garden, plan: Plan) -> Report uses nothing {
  var rows = List<List<Text>>()
  last = season.run(setup, plan, u64(setup.seed), week => {
    rows.push(row("{week.number}", figures(setup, week.vine, week.cuts).map(figure => "{figure}")))
  })

  panel = Panel { title: "{plan.name}, week {last.number}, seed {setup.seed}", vine: last.vine }
  Report { sketch: sketch.draw(setup.trellis, [panel]), table: tabulate("week", :right, rows) }
}

fn row(label: Str, take cells: List<Text>) -> List<Text> {
  cells.insert(0, label)
  cells
}

fn tabulate(heading: Str, alignment: Align, take rows: List<List<Text>>) -> Text {
  rows.insert(0, row(heading, columns))
  var alignments = List.filled(columns.size + 1, Align.right)
  alignments[0] = alignment
  unicode.format_table(rows, alignments)
}
