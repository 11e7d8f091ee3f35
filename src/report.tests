// Checks that each drawing and each row is of the plan, the week and the seed that it's labeled
// with.
import ./gardening { grow, last_plan }
import ./survey { Survey }

const example: [u8] = embed "../examples/shankhapushpa.vine"

fn pea(seed: Int) -> Garden { Garden { ..garden.parse(example.utf8_lossy()), seed } }

fn counted_row(label: Str, setup: Garden, vine: Survey, cuts: Int) -> Text {
  counted = counts.of(vine, setup.trellis)
  "{label} {counted.tips} {counted.flowers} {counted.shoots_beyond} {counted.cover} {cuts}"
}

// The last rows of the table, with single spaces.
fn last_rows(made: Report, count: Int) -> List<Text> {
  made.printout.lines().last_items(count).map(line => line.words().list().join(" "))
}

test "a comparison draws the first seed's plants, however many runs there are" {
  (setup, runs) = (pea(5), each(1, 2, 4))
  panels = setup.catalog.first_variants()
    .map(plan => Panel { title: plan.name, vine: grow(setup, plan, 5)[19].vine })
  made = comparison(setup, runs, true)
  expect made.printout.starts_with("Week 19, seed 5\n\n{sketch.draw(setup.trellis, panels)}")
  expect made.svg == picture.draw("Week 19, seed 5", setup.trellis, panels)
}

test "a comparison counts each plan's last week, and all of its cuts" {
  setup = pea(each(0, 5, Int.max_value()))
  expected = setup.catalog.first_variants().map(plan => {
    weeks = grow(setup, plan, u64(setup.seed))
    counted_row(plan.name, setup, weeks[19].vine, weeks.sum(week => week.cuts))
  })

  expect last_rows(comparison(setup, 1, false), 4) == expected
}

test "every plan is averaged over the same seeds, in every column" {
  alone = [5, 6].map(seed => last_rows(comparison(pea(seed), 1, false), 4))
  for plan, averaged in last_rows(comparison(pea(5), 2, false), 4) {
    (first, second) = (alone[0][plan].words().list(), alone[1][plan].words().list())
    var expected: Text = first[0]
    for column in 1..=5 {
      a = first[column].to_int() else panic("not a count")
      b = second[column].to_int() else panic("not a count")
      expected.add(" {(a + b) / 2}.{(a + b) % 2 * 5} ({min(a, b)}-{max(a, b)})")
    }

    expect averaged == expected
  }
}

test "a mean is the nearest tenth to the exact one, and the higher of two" (base: u32) {
  for runs in [2, 3, 4, 7, 20, 40, 100] {
    for extra in 0..runs {
      sample = List.filled_by(runs, at => Int(base) + if at < extra { 1 } else { 0 })
      (mean, _) = summary(sample).cut(' ')
      expect mean.find('.') == mean.size - 2
      tenths = mean.replace(".", "").to_int() else panic("not a mean")
      expect (2 * tenths - 1) * runs <= 20 * sample.sum() < (2 * tenths + 1) * runs
    }
  }
}

test "a diary counts and draws each week after its cuts, and sketches the last" {
  setup = pea(5)
  weeks = grow(setup, last_plan(setup), 5)
  panels = weeks.map(week => Panel { title: "week {week.number}", vine: week.vine })
  made = diary(setup, last_plan(setup), true)
  title = "Plan pinch-and-trim, seed 5"
  expect made.printout.starts_with("{title}\n\n{sketch.draw(setup.trellis, panels[19..])}")
  expect made.svg == picture.draw(title, setup.trellis, panels)
  expect last_rows(made, 20)
    == weeks.map(week => counted_row("{week.number}", setup, week.vine, week.cuts))
}

type Degrees = Int where 0 <= it < 360
type Doublings = Int where 0 <= it <= 70

fn grown_at(angle: F64) -> Report {
  setting = "angle = {angle.without_exponent()}"
  text = "trellis 90 by 120 weeks 0 start Stem(length = 70, {setting}) Leaf({setting})"
  comparison(garden.parse(text), 1, true)
}

test "whole turns change nothing that's counted or drawn" (degrees: Degrees, doublings: Doublings) {
  sign = each(1.0, -1.0)
  var remainder: Int = degrees
  for _ in 0..doublings { remainder = 2 * remainder % 360 }
  made = grown_at(sign * F64(degrees).ldexp(doublings))
  expect made == grown_at(sign * F64(remainder))
  expect made.svg is some(svg) and svg.contains("rotate({(sign * F64(remainder)).to_fixed(0)})")
}
