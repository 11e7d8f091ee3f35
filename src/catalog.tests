import random { Rng }
import ./garden
import ./gardening { grow, last_plan }
import ./samples { pick }
import ./season { Week }

// The steps are all on one line, so that their line numbers don't tell them apart.
fn read(plan: Str) -> Catalog {
  garden.parse(
    "trellis 90 by 120 weeks 3 start Tip value side = 1 plan p {plan} value late = 2"
  ).catalog
}

fn variants(plan: Str) -> List<Plan> {
  written = read(plan)
  written.candidates_of(1).filter_map(candidate => written.variant(candidate))
}

fn names(plan: Str) -> Text { variants(plan).map(variant => variant.name).join(" ") }

test "a variant is named by its numbers, in the order of the tries" {
  expect names("try b from 9 to 10 try a from 0 to 3 every 2") == "p/9/0 p/9/2 p/10/0 p/10/2"
  expect names("week 1: pinch") == "p"
}

test "a variant that would be a mistake is left out" {
  (step, left) = each(
    ("week n: pinch", "p/1 p/2 p/3"),
    ("week n to 2: pinch", "p/1 p/2"),
    ("week 2 to n: pinch", "p/2 p/3"),
    ("week 1 onward every n: pinch", "p/1 p/2 p/3"),
    ("week 1: pinch n highest", "p/1 p/2 p/3"),
    ("week 1: pinch back n", "p/0 p/1 p/2 p/3"),
    ("week 1: trim to height n", "p/0 p/1 p/2 p/3"),
    ("week 1: pinch where 1 / n > 0", "p/0 p/1 p/2 p/3"),
  )

  expect names("try n from 0 to 3 {step}") == left
}

test "a name can stand wherever a step has a number, even if it's one of the step's own words" {
  name = each("n", "where", "to", "every", "onward", "highest", "pinch", "try", "after", "back")
  written = """
    week _ to _ every _: cut _ oldest Stem where -_ < min(_, late) * below.side week _ onward: pinch
    week 1: pinch _ highest week 2: pinch where random(0, _) < _% week _: trim to height _
    week 3: pinch back _ week 3: pinch _ lowest back _ where _ > 1 week 3: pinch back 5
    """.replace("\n", " ")

  expect variants("try {name} from 7 to 7 {written.replace("_", name)}")[0].steps
    == variants(written.replace("_", "7"))[0].steps
}

test "a try called `back` is the count if a rank follows, even one that names another try" {
  open = "try back from 2 to 2 try highest from 9 to 9"
  expect variants("{open} week 1: pinch back highest")[0].steps
    == variants("week 1: pinch 2 highest")[0].steps
}

test "a garden follows each plan's first variant that isn't left out" {
  setup = garden.parse("""
    trellis 90 by 120 weeks 3 start Tip
    plan open try a from 0 to 3 try b from 0 to 3 after a week a: pinch
    plan closed week 2: pinch
    """)

  expect setup.catalog.first_variants().map(plan => plan.name) == ["unpruned", "open/1/2", "closed"]
}

const lucky = """
  trellis 30 by 30 weeks 5
  signal auxin = if self is Tip then 1 else 0.5 * above.auxin
  start [Tip(angle = -20)] Tip
  rule Tip -> Stem(length = random(5, 12)) [Bud(angle = random(-90, 90))] self
  rule Bud when below.auxin < 0.6 chance 50% -> Tip
  rule Bud chance 30% -> Flower
  plan other try a from 4 to 5 week a: pinch where random(0, a) < 2
  """

const times: List<Text> = ["_", "_ to _", "_ onward", "_ to _ every _", "_ onward every _"]

const actions: List<Text> = [
  "pinch",
  "pinch _ highest",
  "pinch back _",
  "pinch _ lowest back _ where height > _",
  "cut _ lowest Bud where auxin < _ / 4",
  "cut _ oldest Stem where order >= _ or height > 6 * _",
  "pinch where random(0, 0.05) < _% and random(-_, 3) < late",
  "cut Flower where (if week > _ then age else _) >= 1",
  "trim to height _",
]

// Each number is a digit, or the placeholder of a try.
fn some_steps(edit dice: Rng) -> Text {
  var text = ""
  for _ in 0..dice.between(1, 3) {
    step = "\nweek {pick(times, edit dice)}: {pick(actions, edit dice)}"
    for letter in step.chars {
      if letter == '_' {
        text.add(pick(["@a", "@b", "@a", "@b", "2", "3"], edit dice))
      } else {
        text.push_char(letter)
      }
    }
  }

  text + "\nvalue late = 1"
}

test "a variant grows, or is left out, just as if it were written out by hand" (seed: u64) {
  var dice = random.new(seed), expected = List<(Text, List<Week>)>()
  template = some_steps(edit dice)
  for a in 0..=3 {
    for b in [0, 2, 4] {
      by_hand = template.replace("@a", "{a}").replace("@b", "{b}")
      alone = garden.parse("{lucky} plan p {by_hand}") catch _ { continue }
      expected.push(("p/{a}/{b}", grow(alone, last_plan(alone), seed)))
    }
  }

  open = "plan p try a from 0 to 3 try b from 0 to 4 every 2 {template.replace("@", "")}"
  setup = garden.parse("{lucky} {open}") catch _ {
    expect expected.is_empty()
    return
  }

  found = setup.catalog.candidates_of(2).filter_map(each => setup.catalog.variant(each))
  expect not found.is_empty()
  expect found.map(plan => (plan.name, grow(setup, plan, seed))) == expected
}

test "generated open plans are mostly read" {
  read_count = List.filled_by(100, seed => u64(seed)).count(seed => {
    var dice = random.new(seed)
    plan = "plan p try a from 0 to 3 try b from 0 to 4 {some_steps(edit dice).replace("@", "")}"
    _ = garden.parse("{lucky} {plan}") catch _ { return false }
    true
  })

  expect read_count > 80
}
