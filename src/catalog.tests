import ./garden

// The steps are all on one line, so that their line numbers don't tell them apart.
fn read(plan: Str) -> Catalog {
  garden.parse(
    "trellis 90 by 120 weeks 3 start Tip value side = 1 plan p {plan} value late = 2"
  ).catalog
}

fn variants(plan: Str) -> List<Plan> {
  written = read(plan)
  written.candidates_of(1).filter_map(candidate => written.variant(candidate))
}

fn names(plan: Str) -> Text { variants(plan).map(variant => variant.name).join(" ") }

test "a variant is named by its numbers, in the order of the tries" {
  expect names("try b from 9 to 10 try a from 0 to 3 every 2") == "p/9/0 p/9/2 p/10/0 p/10/2"
  expect names("week 1: pinch") == "p"
}

test "a variant that would be a mistake is left out" {
  (step, left) = each(
    ("week n: pinch", "p/1 p/2 p/3"),
    ("week n to 2: pinch", "p/1 p/2"),
    ("week 2 to n: pinch", "p/2 p/3"),
    ("week 1 onward every n: pinch", "p/1 p/2 p/3"),
    ("week 1: pinch n highest", "p/1 p/2 p/3"),
    ("week 1: trim to height n", "p/0 p/1 p/2 p/3"),
    ("week 1: pinch where 1 / n > 0", "p/0 p/1 p/2 p/3"),
  )

  expect names("try n from 0 to 3 {step}") == left
}

test "a name can stand wherever a step has a number, even if it's one of the step's own words" {
  name = each("n", "where", "to", "every", "onward", "highest", "pinch", "try", "after")
  written = """
    week _ to _ every _: cut _ oldest Stem where -_ < min(_, late) * below.side week _ onward: pinch
    week 1: pinch _ highest week 2: pinch where random(0, _) < _% week _: trim to height _
    """.replace("\n", " ")

  expect variants("try {name} from 7 to 7 {written.replace("_", name)}")[0].steps
    == variants(written.replace("_", "7"))[0].steps
}

test "a garden follows each plan's first variant that isn't left out" {
  setup = garden.parse("""
    trellis 90 by 120 weeks 3 start Tip
    plan open try a from 0 to 3 try b from 0 to 3 after a week a: pinch
    plan closed week 2: pinch
    """)

  expect setup.plans.map(plan => plan.name) == ["unpruned", "open/1/2", "closed"]
}
