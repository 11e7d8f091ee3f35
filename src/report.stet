// Runs the seasons that a command asks for, and writes up what grew.
import unicode { Align }
import ./counts
import ./garden { Garden }
import ./picture
import ./pruning { Plan }
import ./season
import ./sketch
import ./survey { Survey }
import ./view { Panel }

// `svg` is there if a picture was asked for.
pub data Report { printout: Text, svg: Text? }

pub type Runs = Int where it >= 1

const columns: List<Text> = ["tips", "flowers", "shoots beyond", "cover %", "cuts"]

// A number for each of the columns.
fn figures(setup: Garden, vine: Survey, cuts: Int) -> List<Int> {
  counted = counts.of(vine, setup.trellis)
  [counted.tips, counted.flowers, counted.shoots_beyond, counted.cover, cuts]
}

// One plan, week by week. The sketch is of the last week, and the picture of them all.
pub fn diary(setup: Garden, plan: Plan, wants_picture: Bool) -> Report uses nothing {
  var panels = List<Panel>(), rows = List<List<Text>>()
  last = season.run(setup, plan, u64(setup.seed), week => {
    rows.push(row("{week.number}", figures(setup, week.vine, week.cuts).map(figure => "{figure}")))
    if wants_picture { panels.push(week_panel(week)) }
  })

  title = "Plan {plan.name}, seed {setup.seed}"
  drawing = sketch.draw(setup.trellis, [week_panel(last)])
  Report {
    printout: "{title}\n\n{drawing}\n{tabulate("week", :right, rows)}",
    svg: if wants_picture { picture.draw(title, setup.trellis, panels) } else { none },
  }
}

fn week_panel(week: season.Week) -> Panel { Panel { title: "week {week.number}", vine: week.vine } }

// Every plan, at the end of the season. Each is grown from the same `runs` seeds, counting up from
// the garden's, and drawn as it grew from the first.
pub fn comparison(setup: Garden, runs: Runs, wants_picture: Bool) -> Report uses nothing {
  first_seed = u64(setup.seed)
  last_seed = first_seed + u64(runs - 1)
  var panels = List<Panel>(), rows = List<List<Text>>()
  for plan in setup.plans {
    var samples = List.filled(columns.size, List<Int>())
    for seed in first_seed..=last_seed {
      var cuts = 0
      last = season.run(setup, plan, seed, week => cuts += week.cuts)
      for column, figure in figures(setup, last.vine, cuts) { samples[column].push(figure) }
      if seed == first_seed { panels.push(Panel { title: plan.name, vine: last.vine }) }
    }

    rows.push(row(plan.name, samples.map(sample => summary(sample))))
  }

  note: Text = if runs > 1 {
    "Mean (least-most) of seeds {first_seed} to {last_seed}\n"
  } else {
    ""
  }

  title = "Week {setup.weeks}, seed {first_seed}"
  drawing = sketch.draw(setup.trellis, panels)
  Report {
    printout: "{title}\n\n{drawing}\n{note}{tabulate("plan", :left, rows)}",
    svg: if wants_picture { picture.draw(title, setup.trellis, panels) } else { none },
  }
}

fn summary(sample: [Int]) -> Text {
  if sample is [only] { return "{only}" }
  ordered = sample.sorted()
  mean = F64(sample.sum()) / F64(sample.size)
  "{mean.to_fixed(1)} ({ordered[0]}-{ordered[ordered.size - 1]})"
}

fn row(label: Str, take cells: List<Text>) -> List<Text> {
  cells.insert(0, label)
  cells
}

fn tabulate(heading: Str, alignment: Align, take rows: List<List<Text>>) -> Text {
  rows.insert(0, row(heading, columns))
  var alignments = List.filled(columns.size + 1, Align.right)
  alignments[0] = alignment
  unicode.format_table(rows, alignments)
}
