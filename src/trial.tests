import ./gardening { final_vine, last_plan }
import ./samples { spelling }

test "bloom adds up each week's flowers, from week 0 and after the week's cuts" {
  setup = garden.parse("""
    trellis 9 by 9 weeks 3 start [Flower] Tip rule Tip -> [Flower] self
    plan picked week 2: cut Flower
    """)

  totals = setup.catalog.first_variants().flat_map(plan => run(setup, plan, 1, _ => {}))
  expect totals.map(each => (each.bloom, each.cuts)) == [(1 + 2 + 3 + 4, 0), (1 + 2 + 0 + 1, 3)]
}

test "each seed has its own outcome, and only the first one's plant is shown" {
  text = "trellis 9 by 9 weeks 9 seed 5 start Tip rule Tip chance 50% -> [Flower] self"
  setup = garden.parse(text)
  var shown = List<Text>()
  outcomes = run(setup, last_plan(setup), 3, vine => shown.push(spelling(vine.symbols)))
  expect outcomes
    == [5, 6, 7].flat_map(seed => run(Garden { ..setup, seed }, last_plan(setup), 1, _ => {}))
  expect outcomes[0] != outcomes[1]
  expect shown == [spelling(final_vine(text, 5).symbols)]
}
