// Checks whole seasons of one garden, under generated cuts, against a short model that's written
// from the spec, and shares no code with the program. The model is a tree with the garden's rules
// built in. any_garden_model.tests has a longer one, which follows any rules and has geometry.
import ./counts
import ./garden
import ./gardening { grow, last_plan }
import ./plant { Kind }

const rules = """
  trellis 40 by 35
  weeks 8
  signal auxin = if self is Tip then 3 else max(above.auxin - 1, 0)
  signal sap = below.sap + 1
  start Tip
  rule Tip -> Stem(length = 10) [Bud] self
  rule Bud when below.auxin <= 1 -> Tip
  rule Bud when age >= 1 and sap >= 4 -> Flower
  rule Flower when age >= 1 -> nothing
  plan generated

  """

data Node { kind: Kind, age: Int = 0, auxin: Int = 0, sap: Int = 0, side: List<Node> = [] }

type SomeWeek = Int where 1 <= it <= 8
type Few = Int where 0 <= it <= 2
data Snip { week: SomeWeek, kind: Kind, order: Few, least_age: Few }

fn grown(shoot: [Node], bearer: Node?) -> List<Node> {
  var next = List<Node>()
  for at, node in shoot {
    below = if at == 0 { bearer } else { some(shoot[at - 1]) }
    auxin = if node.kind is :tip { 3 } else { max((shoot.get(at + 1)?.auxin else 0) - 1, 0) }
    young = Node { kind: :bud, auxin, sap: (below?.sap else 0) + 1 }
    older = Node { ..young, kind: node.kind, age: node.age + 1, side: grown(node.side, node) }
    match node.kind {
      :tip => next.append([Node { ..young, kind: :stem, side: [young] }, older])
      :bud if (below?.auxin else 0) <= 1 => next.push(Node { ..young, kind: :tip })
      :bud if node.age >= 1 and node.sap >= 4 => next.push(Node { ..young, kind: :flower })
      :flower if node.age >= 1 => {}
      else => next.push(older)
    }
  }

  next
}

fn snipped(shoot: [Node], order: Int, snip: Snip, edit cuts: Int) -> List<Node> {
  var left = List<Node>()
  for node in shoot {
    if node.kind == snip.kind and order == snip.order and node.age >= snip.least_age {
      cuts += 1
      break
    }

    left.push(Node { ..node, side: snipped(node.side, order + 1, snip, edit cuts) })
  }

  left
}

// Every shoot points straight up, so the trellis is three and a half stems high.
fn shoots_beyond(shoot: [Node], stems_below: Int) -> Int {
  var stems = stems_below, on_the_sides = 0, sticks_out = false
  for node in shoot {
    if node.kind is :stem { stems += 1 }
    if stems > 3 and node.kind is :stem | :tip { sticks_out = true }
    on_the_sides += shoots_beyond(node.side, stems)
  }

  on_the_sides + if sticks_out { 1 } else { 0 }
}

fn described(shoot: [Node]) -> Text {
  var text = ""
  for node in shoot {
    text.add("{node.kind.name} {node.age} {node.auxin} {node.sap};")
    if not node.side.is_empty() { text.add("[{described(node.side)}]") }
  }

  text
}

test "each week's plant and counts match the model's, whatever is cut" (snips: List<Snip>) {
  steps = snips.map(snip => {
    "week {snip.week}: cut {snip.kind.title} where order = {snip.order} and age >= {snip.least_age}"
  })

  setup = garden.parse(rules + steps.join("\n"))
  var model: List<Node> = [Node { kind: :tip }]
  for week in grow(setup, last_plan(setup)) {
    var cuts = 0
    if week.number > 0 { model = grown(model, none) }
    for snip in snips {
      if snip.week == week.number { model = snipped(model, 0, snip, edit cuts) }
    }

    expected = described(model)
    actual: List<Text> = week.vine.symbols.map(symbol => match symbol {
      :part(part) => "{part.kind.name} {part.age} {part.values[0]} {part.values[1]};"
      :open => "["
      :close => "]"
    })

    counted = counts.of(week.vine, setup.trellis)
    expect actual.join("") == expected
    expect (counted.tips, counted.flowers) == (expected.count("tip"), expected.count("flower"))
    expect (counted.shoots_beyond, week.cuts) == (shoots_beyond(model, 0), cuts)
  }
}
