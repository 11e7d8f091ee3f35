// Runs the seasons that a command asks for, and writes up what grew.
import unicode { Align }
import ./counts { Counts }
import ./garden { Garden }
import ./picture
import ./pruning { Plan }
import ./search { Findings, Terms }
import ./season
import ./sketch
import ./trial { Outcome, Runs }
import ./view { Panel }

// `svg` is there if a picture was asked for.
pub data Report { printout: Text, svg: Text? }

const columns: List<Text> = ["tips", "flowers", "shoots beyond", "cover %", "cuts"]

// A number for each of the columns.
fn figures(counted: Counts, cuts: Int) -> List<Int> {
  [counted.tips, counted.flowers, counted.shoots_beyond, counted.cover, cuts]
}

// One plan, week by week. The sketch is of the last week, and the picture of them all.
pub fn diary(setup: Garden, plan: Plan, wants_picture: Bool) -> Report uses nothing {
  var panels = List<Panel>(), rows = List<List<Text>>()
  last = season.run(setup, plan, u64(setup.seed), week => {
    counted = counts.of(week.vine, setup.trellis)
    rows.push(row("{week.number}", figures(counted, week.cuts).map(figure => "{figure}")))
    if wants_picture { panels.push(week_panel(week)) }
  })

  title = "Plan {plan.name}, seed {setup.seed}"
  drawing = sketch.draw(setup.trellis, [week_panel(last)])
  Report {
    printout: "{title}\n\n{drawing}\n{tabulate("week", :right, columns, rows)}",
    svg: if wants_picture { picture.draw(title, setup.trellis, panels) } else { none },
  }
}

fn week_panel(week: season.Week) -> Panel { Panel { title: "week {week.number}", vine: week.vine } }

// Every plan, at the end of the season. Each is grown from the same `runs` seeds, counting up from
// the garden's, and drawn as it grew from the first.
pub fn comparison(setup: Garden, runs: Runs, wants_picture: Bool) -> Report uses nothing {
  var panels = List<Panel>(), rows = List<List<Text>>()
  for plan in setup.catalog.first_variants() {
    outcomes = trial.run(setup, plan, runs, vine => panels.push(Panel { title: plan.name, vine }))
    rows.push(row(plan.name, summaries(outcomes)))
  }

  note: Text = if runs > 1 { "{seeds_note(setup, runs)}\n" } else { "" }
  title = last_week_title(setup)
  drawing = sketch.draw(setup.trellis, panels)
  Report {
    printout: "{title}\n\n{drawing}\n{note}{tabulate("plan", :left, columns, rows)}",
    svg: if wants_picture { picture.draw(title, setup.trellis, panels) } else { none },
  }
}

// The plans that a search listed. It kept only their scores, so they're grown again.
pub fn leaders(setup: Garden, found: Findings, terms: Terms, wants_picture: Bool) -> Report
    uses nothing {
  headline = "Plans tried: {found.tried}, kept: {found.kept}, best by {terms.goal.name}\n"
  if found.listed.is_empty() { return Report { printout: headline, svg: none } }

  var panels = List<Panel>(), rows = List<List<Text>>(), to_beat = List<Int>()
  for place, plan in found.listed {
    outcomes = trial.run(setup, plan, terms.runs, vine => {
      if wants_picture { panels.push(Panel { title: plan.name, vine }) }
    })

    goals = outcomes.map(outcome => terms.goal.of(outcome))
    if place == 0 { to_beat = goals }
    bloom = summary(outcomes.map(outcome => outcome.bloom))
    rows.push(row(plan.name, summaries(outcomes) + [bloom, won_tied_lost(goals, to_beat)]))
  }

  note: Text = if terms.runs > 1 { seeds_note(setup, terms.runs) } else { "Seed {setup.seed}" }
  titles = columns + ["bloom", "won-tied-lost"]
  Report {
    printout: "{headline}\n{note}\n{tabulate("plan", :left, titles, rows)}",
    svg: if wants_picture {
      picture.draw(last_week_title(setup), setup.trellis, panels)
    } else {
      none
    },
  }
}

// Each list has a number for each seed.
fn won_tied_lost(goals: [Int], to_beat: [Int]) -> Text {
  var won = 0, tied = 0, lost = 0
  for at, goal in goals {
    if goal > to_beat[at] { won += 1 } else if goal == to_beat[at] { tied += 1 } else { lost += 1 }
  }

  "{won}-{tied}-{lost}"
}

fn last_week_title(setup: Garden) -> Text { "Week {setup.weeks}, seed {setup.seed}" }

fn seeds_note(setup: Garden, runs: Runs) -> Text {
  "Mean (least-most) of seeds {setup.seed} to {trial.last_seed(setup, runs)}"
}

// A cell for each of the columns.
fn summaries(outcomes: [Outcome]) -> List<Text> {
  by_seed = outcomes.map(outcome => figures(outcome.last_week, outcome.cuts))
  List.filled_by(columns.size, column => summary(by_seed.map(each => each[column])))
}

fn summary(sample: [Int]) -> Text {
  if sample is [only] { return "{only}" }
  ordered = sample.sorted()
  tenths =
    sample.sum().mul_div(10, sample.size, :half_up) else panic("a mean of counts is in range")
  "{tenths / 10}.{tenths % 10} ({ordered[0]}-{ordered[ordered.size - 1]})"
}

fn row(label: Str, take cells: List<Text>) -> List<Text> {
  cells.insert(0, label)
  cells
}

fn tabulate(heading: Str, alignment: Align, titles: [Text], take rows: List<List<Text>>) -> Text {
  rows.insert(0, row(heading, titles))
  var alignments = List.filled(titles.size + 1, Align.right)
  alignments[0] = alignment
  unicode.format_table(rows, alignments)
}
