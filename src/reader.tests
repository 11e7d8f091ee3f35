import random
import ./samples { scene_of, spelled }
import ./survey { Survey }

// What a formula comes to for the second stem of S[B]ST, in week 7.
fn answer(text: Str) -> F64 {
  var reader = Reader(text), dice = random.new(1)
  number = reader.number()
  reader.input.expect_end()

  // This vine has no values, and `garden.parse` refuses a name that isn't declared.
  if not reader.names.is_empty() { fail reader.input.error("there's no such value") }

  vine = Survey(spelled("S[B]ST"))
  number.evaluate(scene_of(vine, width: 10.0, height: 15.0, week: 7), 4, _ => dice.float())
}

fn holds(text: Str) -> Bool { answer("if {text} then 1 else 0") == 1.0 }

fn complaint(text: Str) -> Text {
  _ = answer(text) catch scan.ParseError(e) { return "{e.column}: {e.message}" }
  "none"
}

test "arithmetic has its usual order" {
  expect answer("1 + 2 * 3") == 7.0
  expect answer("(1 + 2) * -3") == -9.0
  expect answer("10 - 3 - 2") == 5.0
  expect answer("12 / 3 / 2 # a comment") == 2.0
  expect answer("50% * week") == 3.5
  expect answer("min(height, 99) + max(below.height, 0)") == 30.0
  expect answer("min(99, height) + max(0, below.height)") == 30.0
  expect 3.0 <= answer("random(3, 4)") < 4.0
}

test "`not` binds tighter than `and`, and `and` tighter than `or`" {
  expect holds("1 = 1 or 1 = 2 and 1 = 3")
  expect not holds("(1 = 1 or 1 = 2) and 1 = 3")
  expect not holds("not 1 = 2 and 1 = 3")
}

test "each comparison, below, on and above a tie" {
  outcomes = ["<", "<=", "=", "!=", ">=", ">"].map(
    sign => [1, 2, 3].map(n => if holds("{n} {sign} 2") { "y" } else { "n" }).join("")
  )
  expect outcomes.join(" ") == "ynn yyn nyn yny nyy nny"
}

test "a part can ask what its neighbors are" {
  expect holds("self is Stem and above is Tip and below is not Bud")
  expect holds("below.below is nothing and above is not nothing")
  expect holds("outside and not below.outside")
}

test "a mistake is named, with its place" {
  expect complaint("1 +") == "4: expected a number or a name, but the file ends"
  expect complaint("1 + (2 < 3)") == "5: expected a number, but this is a condition"
  expect complaint("if age then 1 else 2") == "4: expected a condition, but this is a number"
  expect complaint("min(1 2)") == "7: expected `,`, but found `2`"
  expect complaint("1.2.3") == "1: `1.2.3` isn't a number"
  expect complaint("9".repeat(400)) == "1: this number is too large"
}

test "neither a long formula nor a deep one overflows the stack" {
  expect answer("1" + " + 1".repeat(99_999)) == 100_000.0
  expect answer("(".repeat(100_000)) fails TooDeep {}
}

test "a formula may nest 200 deep" {
  (opening, closing) = each(("(", ")"), ("max(0, ", ")"), ("if 1 = 2 then 0 else ", ""))
  expect answer("{opening.repeat(200)}1{closing.repeat(200)}") == 1.0
  expect answer("{opening.repeat(201)}1{closing.repeat(201)}") fails TooDeep {}
}
