// Checks whole searches against a model, which writes each variant out by hand and reads its
// figures from the table that `grow` prints.
import ./garden
import ./gardening { final_vine, last_plan }
import ./picture
import ./report
import ./view { Panel }

const rules = """
  trellis 30 by 30 weeks 5
  start Tip
  rule Tip -> Stem(length = random(6, 12)) [Bud(angle = random(-90, 90))] self
  rule Bud when below.above is nothing chance 80% -> Tip
  rule Bud chance 40% -> Flower
  rule Flower when age >= 1 -> nothing
  """

const plans = """
  plan late week 4: pinch
  plan two try a from 0 to 2 try b from 2 to 6 every 2 after a week a: pinch week b: pinch
  plan idle week 9: pinch
  """

// The names and the steps, in the order that ties go by.
const written_out: List<(Text, Text)> = [
  ("unpruned", ""),
  ("late", "week 4: pinch"),
  ("two/1/2", "week 1: pinch week 2: pinch"),
  ("two/1/4", "week 1: pinch week 4: pinch"),
  ("two/1/6", "week 1: pinch week 6: pinch"),
  ("two/2/4", "week 2: pinch week 4: pinch"),
  ("two/2/6", "week 2: pinch week 6: pinch"),
  ("idle", "week 9: pinch"),
]

fn by_hand(steps: Str) -> Text { "{rules} plan p {steps}" }

// One season's tips, flowers, shoots beyond, cover, cuts and bloom.
fn figures(steps: Str, seed: Int) -> List<Int> {
  setup = Garden { ..garden.parse(by_hand(steps)), seed }
  printout = report.diary(setup, last_plan(setup), false).printout
  weeks = printout.lines().last_items(6).map(line => line.words().filter_map(word => word.to_int()))
  weeks[5][1..5] + [weeks.sum(week => week[5]), weeks.sum(week => week[2])]
}

data Entry { name: Text, steps: Text, seasons: List<List<Int>> }

fn Entry.column(self, at: Int) -> List<Int> { @seasons.map(each => each[at]) }

fn Entry.row(self, first: Entry, goal: Int) -> Text {
  var cells: List<Text> = [@name]
  for at in 0..6 {
    sample = @column(at).sorted()
    hundredths = 100 * sample.sum() / sample.size
    tenths = hundredths / 10 + if hundredths % 10 >= 5 { 1 } else { 0 }
    mean = "{tenths / 10}.{tenths % 10}"
    cells.push(
      if sample is [only] { "{only}" } else { "{mean} ({sample[0]}-{sample[sample.size - 1]})" }
    )
  }

  leads = List.filled_by(@seasons.size, run => @seasons[run][goal] - first.seasons[run][goal])
  cells.push([1, 0, -1].map(sign => "{leads.count(lead => lead.sign() == sign)}").join("-"))
  cells.join(" ")
}

type Few = Int where 0 <= it <= 3
type SomeTop = Int where 1 <= it <= 9

test "a search lists and draws what the model does" (
  seed: u32,
  more_runs: Few,
  goal: Goal,
  beyond: Few?,
  cuts: Few?,
  top: SomeTop,
) {
  goal_column = match goal {
    :flowers => 1
    :cover => 3
    :bloom => 5
  }

  var left = List<Entry>()
  for (name, steps) in written_out {
    entry = Entry {
      name,
      steps,
      seasons: List.filled_by(1 + more_runs, at => figures(steps, Int(seed) + at)),
    }

    if beyond is some(most) and entry.column(2).any(count => count > most) { continue }
    if cuts is some(most) and entry.column(4).any(count => count > most) { continue }
    left.push(entry)
  }

  kept = left.size
  var listed = List<Entry>()
  while listed.size < top and not left.is_empty() {
    var winner = 0
    for at, entry in left {
      lead = entry.column(goal_column).sum() - left[winner].column(goal_column).sum()
      if lead > 0 or (lead == 0 and entry.column(4).sum() < left[winner].column(4).sum()) {
        winner = at
      }
    }

    listed.push(left.remove(winner))
  }

  setup = Garden { ..garden.parse("{rules}\n{plans}"), seed: Int(seed) }
  limits = Limits { shoots_beyond: beyond, cuts }
  terms = Terms { runs: 1 + more_runs, goal, limits, top }
  made = report.leaders(setup, run(setup, setup.catalog.all_candidates(), terms), terms, true)
  lines = made.printout.lines().map(line => line.words().list().join(" "))
  expect lines[0] == "Plans tried: 8, kept: {kept}, best by {goal.name}"
  if kept == 0 {
    expect lines.size == 1 and made.svg is none
    return
  }

  expect lines[4..] == listed.map(entry => entry.row(listed[0], goal_column))
  panels = listed.map(entry => {
    Panel { title: entry.name, vine: final_vine(by_hand(entry.steps), u64(seed)) }
  })

  expect made.svg == picture.draw("Week 5, seed {seed}", setup.trellis, panels)
}
