// A garden file: the trellis, the rules that the vine grows by, and the pruning plans. README.md
// describes the language.
import scan
import ./catalog { Catalog, WrittenPlan, WrittenStep }
import ./growth { Field, Piece, Replacement, Rule, Rules, Settings, Signal }
import ./plant { Kind }
import ./reader { Reader }
import ./size { PartLimit }
import ./steps
import ./trellis { Trellis }
import ./tries { Try }

const plan_name_bytes = ascii_set_where(c => c is 'a'..='z' | 'A'..='Z' | '0'..='9' | '_' | '-')

pub const default_max_parts = 1_000_000

pub type Natural = Int where it >= 0

pub data Garden {
  trellis: Trellis,
  weeks: Natural,
  seed: Natural,
  values: List<F64>,  // what each value and signal starts as
  start: Start,
  rules: Rules,
  catalog: Catalog,                          // The first plan is always `unpruned`.
  max_parts: PartLimit = default_max_parts,  // Only the command line can change this.
}

pub data Start { line: Int, replacement: Replacement }

// What has been read so far.
type Draft {
  reader: Reader,
  lines: scan.LineIndex,
  trellis: Trellis? = none,
  weeks: Int? = none,
  seed: Int? = none,
  values: Map<Int, F64> = Map(),  // by slot
  start: Start? = none,
  rules: Rules = Rules {},
  plans: List<WrittenPlan> = [WrittenPlan { name: "unpruned" }],
  plan_places: List<Size> = [0],        // where each plan begins
  try_places: List<(Text, Size)> = [],  // where each try is named
}

pub fn parse(file: Str) -> Garden {
  // The scanner ends a comment, and counts a line, only at a line feed.
  text = file.replace("\r\n", "\n").replace("\r", "\n")
  var draft = Draft { reader: Reader(text), lines: scan.LineIndex(text) }
  while draft.reader.input.skip_to_token() is not none {
    draft.statement() catch TooDeep(_) {
      fail draft.reader.input.error("this is nested too deeply")
    }
  }

  draft.finish()
}

fn Draft.finish(self) -> Garden {
  var values = List<F64>()
  for slot, (name, first_use) in @reader.names {
    values.push(
      @values.get(slot) else fail @error(first_use, "there's no value or signal called `{name}`")
    )
  }

  // This waits until now, since a value or a signal may be declared below the try.
  for (name, at) in @try_places {
    if @reader.names.any(((other, _)) => other == name) {
      fail @error(at, "there's already a value or signal called `{name}`")
    }
  }

  written = Catalog(@plans, @reader.names) catch left_out {
    name = @plans[left_out.plan].name
    fail @error(@plan_places[left_out.plan], "every variant of plan `{name}` is left out")
  }

  Garden {
    trellis: @trellis else fail @missing("trellis 90 by 120"),
    weeks: @weeks else fail @missing("weeks 12"),
    seed: @seed else 1,
    values,
    start: @start else fail @missing("start Tip"),
    rules: @rules,
    catalog: written,
  }
}

fn Draft.error(self, at: Size, message: Str) -> scan.ParseError {
  @reader.input.error_at(at, message)
}

fn Draft.missing(self, example: Str) -> scan.ParseError {
  @error(0, "the file needs a line such as `{example}`")
}

fn Draft.statement(edit self) {
  at = @reader.here()
  line = @lines.line_at(at)
  word = @reader.next_word()
  if @has_read(word) { fail @error(at, "`{word}` is given twice") }

  @reader.topic = word
  if @reader.eat("trellis") {
    width = @dimension()
    @reader.demand("by")
    @trellis = Trellis { width, height: @dimension() }
  } else if @reader.eat("weeks") {
    @weeks = @reader.whole_number(0)
  } else if @reader.eat("seed") {
    @seed = @reader.whole_number(0)
  } else if @reader.eat("value") {
    slot = @declaration()
    @values[slot] = if @reader.eat("-") { -@reader.decimal() } else { @reader.decimal() }
  } else if @reader.eat("signal") {
    slot = @declaration()
    @values[slot] = 0.0
    @rules.signals.push(Signal { line, slot, level: @reader.number() })
  } else if @reader.eat("start") {
    @start = Start { line, replacement: @replacement(none) }
  } else if @reader.eat("rule") {
    @rules.rules.push(@rule(line))
  } else if @reader.eat("plan") {
    @plans.push(WrittenPlan { name: @plan_name(line) })
    @plan_places.push(at)
  } else if @reader.eat("try") {
    @add_try(at)
  } else if @reader.eat("week") {
    @add_step(at, line)
  } else {
    fail @reader.expected("trellis, weeks, seed, value, signal, start, rule, plan, try or week")
  }
}

// Whether this is a statement that a file can have only one of, and there has been one.
fn Draft.has_read(self, word: Str) -> Bool {
  match word {
    "trellis" => @trellis is not none
    "weeks" => @weeks is not none
    "seed" => @seed is not none
    "start" => @start is not none
    else => false
  }
}

fn Draft.dimension(edit self) -> F64 {
  at = @reader.here()
  size = @reader.centimeters()
  if size <= 0.0 { fail @error(at, "a trellis's size has to be more than 0") }
  size
}

// Reads `name =`, and returns the name's slot.
fn Draft.declaration(edit self) -> Int {
  at = @reader.here()
  slot = @reader.eat_name() else fail @reader.expected("a name of your own, in small letters")
  if @values.has(slot) {
    fail @error(at, "`{@reader.names[slot].0}` is declared twice")
  }

  @reader.demand("=")
  slot
}

fn Draft.rule(edit self, line: Int) -> Rule {
  var rule = Rule { line, kind: @reader.kind(), replacement: Replacement([]) }
  @reader.topic = rule.kind.title
  if @reader.eat("when") { rule.condition = @reader.condition() }
  if @reader.eat("chance") {
    rule.chance = @reader.number()
    rule.roll = @reader.next_roll()
  }

  @reader.demand("->")
  if not @reader.eat("nothing") { rule.replacement = @replacement(rule.kind) }
  rule
}

// `subject` is the kind of part that's being rewritten, or none for the starting plant.
fn Draft.replacement(edit self, subject: Kind?) -> Replacement {
  start = @reader.here()
  var pieces = List<Piece>(), depth = 0
  loop {
    invariant depth >= 0 and growth.piece_depth(pieces) == depth

    at = @reader.here()
    if @reader.eat("[") {
      depth += 1
      pieces.push(:open)
    } else if depth > 0 and @reader.eat("]") {
      depth -= 1

      // Empty brackets aren't counted, so they would fill memory without ever reaching a limit.
      if pieces.last() is some(:open) { _ = pieces.pop() } else { pieces.push(:close) }
    } else if @reader.eat("self") {
      kind = subject else fail @error(at, "there's no `self` yet at the start")
      if pieces.any(piece => piece is :same(_)) { fail @error(at, "`self` can't be in two places") }
      pieces.push(:same(@settings(kind)))
    } else if @reader.next_word().get(0) is some('A'..='Z') or at == start {
      pieces.push(@fresh_part())
    } else if depth > 0 {
      fail @reader.expected("a part or `]`")
    } else {
      return Replacement(pieces)
    }
  }
}

fn Draft.fresh_part(edit self) -> Piece {
  at = @reader.here()
  kind = @reader.kind()
  settings = @settings(kind)
  if kind is :stem and not settings.any(((field, _)) => field is :length) {
    fail @error(at, "a new stem needs a length, as in `Stem(length = 8)`")
  }

  :fresh(kind, settings)
}

fn Draft.settings(edit self, kind: Kind) -> Settings {
  var settings: Settings = []
  if not @reader.eat("(") { return settings }
  loop {
    at = @reader.here()
    field = @field()
    if field is :length and kind is not :stem { fail @error(at, "only a stem has a length") }
    if settings.any(((earlier, _)) => earlier == field) { fail @error(at, "this is set twice") }
    @reader.demand("=")
    settings.push((field, @reader.number()))
    if @reader.eat(")") { return settings }
    if not @reader.eat(",") { fail @reader.expected("`,` or `)`") }
  }
}

fn Draft.field(edit self) -> Field {
  if @reader.eat("length") { return :length }
  if @reader.eat("angle") { return :angle }
  :value(@reader.eat_name() else fail @reader.expected("length, angle, a value or a signal"))
}

fn Draft.plan_name(edit self, line: Int) -> Text {
  after_keyword = @reader.input.offset()
  at = @reader.here()
  name: Text = @reader.input.eat_word(plan_name_bytes)
  if name.is_empty() or @lines.line_at(at) != line {
    fail @error(after_keyword, "a plan needs a name, as in `plan pinch-once`")
  }

  if @plans.any(plan => plan.name == name) {
    fail @error(at, "there's already a plan called `{name}`")
  }

  name
}

// Reads `b from 2 to 6 every 2 after a`.
fn Draft.add_try(edit self, at: Size) {
  if @plans.size == 1 { fail @error(at, "a try needs a `plan` line above it") }
  edit plan = @plans[@plans.size - 1]
  if not plan.steps.is_empty() {
    fail @error(at, "a plan's tries have to come before its steps")
  }

  name_at = @reader.here()
  name = @reader.eat_own_word() else fail @reader.expected("a name of your own, in small letters")
  if plan.tries.any(other => other.name == name) {
    fail @error(name_at, "this plan already has a try called `{name}`")
  }

  @reader.demand("from")
  first = @reader.whole_number(0)
  @reader.demand("to")
  last = @reader.whole_number(first)
  interval = if @reader.eat("every") { @reader.whole_number(1) } else { 1 }
  var after: Int? = none
  if @reader.eat("after") {
    after = plan.tries.find_where(earlier => @reader.eat(earlier.name))
      else fail @reader.expected("the name of an earlier try in this plan")
  }

  @try_places.push((name, name_at))
  plan.tries.push(Try { name, first, last, interval, after })
  if tries.count_combinations(plan.tries) is none {
    limit = tries.max_combinations.with_commas()
    fail @error(at, "plan `{plan.name}` has more combinations than the limit of {limit}")
  }
}

// Checks a step with its plan's numbers left open, and keeps its text for each variant to read.
fn Draft.add_step(edit self, at: Size, line: Int) {
  if @plans.size == 1 {
    fail @error(at, "a week's cuts need a `plan` line above them")
  }

  edit plan = @plans[@plans.size - 1]
  start = @reader.here()
  for each in plan.tries { @reader.tried[each.name] = none }
  _ = steps.read_step(edit @reader, line)
  @reader.tried.clear()
  plan.steps.push(WrittenStep { line, text: @reader.input.text_since(start) })
  next = @reader.here()
  if @reader.eat("back") {
    fail @error(next, "only a pinch can have a `back`, which comes before any `where`")
  }
}
