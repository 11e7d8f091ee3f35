// Reads a garden's pruning plans and their tries into a catalog. steps.stet reads each step.
import scan
import ./catalog { Catalog, WrittenPlan, WrittenStep }
import ./reader { Reader }
import ./steps
import ./tries { Try }

const plan_name_bytes = ascii_set_where(c => c is 'a'..='z' | 'A'..='Z' | '0'..='9' | '_' | '-')

// The plans that have been read so far. Each method reads what follows a statement's first word,
// and `at` is where that word began.
pub type PlanDrafts {
  written: List<WrittenPlan> = [WrittenPlan { name: "unpruned" }],
  plan_places: List<Size> = [0],        // where each plan begins
  try_places: List<(Text, Size)> = [],  // where each try is named
}

pub fn PlanDrafts.new() -> PlanDrafts { PlanDrafts {} }

// Reads the name of a new plan.
pub fn PlanDrafts.read_plan(edit self, edit reader: Reader, at: Size, lines: scan.LineIndex) {
  after_keyword = reader.input.offset()
  name_at = reader.here()
  name: Text = reader.input.eat_word(plan_name_bytes)
  if name.is_empty() or lines.line_at(name_at) != lines.line_at(at) {
    fail reader.error_at(after_keyword, "a plan needs a name, as in `plan pinch-once`")
  }

  if @written.any(plan => plan.name == name) {
    fail reader.error_at(name_at, "there's already a plan called `{name}`")
  }

  @written.push(WrittenPlan { name })
  @plan_places.push(at)
}

// Reads `b from 2 to 6 every 2 after a`.
pub fn PlanDrafts.read_try(edit self, edit reader: Reader, at: Size) {
  if @written.size == 1 {
    fail reader.error_at(at, "a try needs a `plan` line above it")
  }

  edit plan = @written[@written.size - 1]
  if not plan.steps.is_empty() {
    fail reader.error_at(at, "a plan's tries have to come before its steps")
  }

  name_at = reader.here()
  name = reader.eat_own_word() else fail reader.expected("a name of your own, in small letters")
  if plan.tries.any(other => other.name == name) {
    fail reader.error_at(name_at, "this plan already has a try called `{name}`")
  }

  reader.demand("from")
  first = reader.whole_number(0)
  reader.demand("to")
  last = reader.whole_number(first)
  interval = if reader.eat("every") { reader.whole_number(1) } else { 1 }
  var after: Int? = none
  if reader.eat("after") {
    after = plan.tries.find_where(earlier => reader.eat(earlier.name))
      else fail reader.expected("the name of an earlier try in this plan")
  }

  @try_places.push((name, name_at))
  plan.tries.push(Try { name, first, last, interval, after })
  if tries.count_combinations(plan.tries) is none {
    limit = tries.max_combinations.with_commas()
    fail reader.error_at(at, "plan `{plan.name}` has more combinations than the limit of {limit}")
  }
}

// Checks a step with its plan's numbers left open, and keeps its text for each variant to read.
pub fn PlanDrafts.read_step(edit self, edit reader: Reader, at: Size, line: Int) {
  if @written.size == 1 {
    fail reader.error_at(at, "a week's cuts need a `plan` line above them")
  }

  edit plan = @written[@written.size - 1]
  start = reader.here()
  for each in plan.tries { reader.tried[each.name] = none }
  _ = steps.read_step(edit reader, line)
  reader.tried.clear()
  plan.steps.push(WrittenStep { line, text: reader.input.text_since(start) })
}

// This waits for the end of the file, since a value or a signal may be declared below a try.
pub fn PlanDrafts.finish(self, reader: Reader) -> Catalog {
  for (name, at) in @try_places {
    if reader.names.any(((other, _)) => other == name) {
      fail reader.error_at(at, "there's already a value or signal called `{name}`")
    }
  }

  Catalog(@written, reader.names) catch left_out {
    name = @written[left_out.plan].name
    fail reader.error_at(@plan_places[left_out.plan], "every variant of plan `{name}` is left out")
  }
}
