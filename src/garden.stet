// A garden file: the trellis, the rules that the vine grows by, and the pruning plans. README.md
// describes the language. This module reads the statements, and leaves the inside of a rule to
// rules.stet, and all of a plan to plans.stet.
import scan
import ./catalog { Catalog }
import ./growth { Replacement, Rules, Signal }
import ./plans { PlanDrafts }
import ./reader { Reader }
import ./rules
import ./size { PartLimit }
import ./trellis { Trellis }

pub type Natural = Int where it >= 0

pub data Garden {
  trellis: Trellis,
  weeks: Natural,
  seed: Natural,
  values: List<F64>,  // what each value and signal starts as
  start: Start,
  rules: Rules,
  catalog: Catalog,                               // The first plan is always `unpruned`.
  max_parts: PartLimit = size.default_max_parts,  // Only the command line can change this.
}

pub data Start { line: Int, replacement: Replacement }

// What has been read so far.
type Draft {
  reader: Reader,
  lines: scan.LineIndex,
  trellis: Trellis? = none,
  weeks: Int? = none,
  seed: Int? = none,
  values: Map<Int, F64> = Map(),  // by slot
  start: Start? = none,
  rules: Rules = Rules {},
  plans: PlanDrafts = PlanDrafts(),
}

pub fn parse(file: Str) -> Garden {
  // The scanner ends a comment, and counts a line, only at a line feed.
  text = file.replace("\r\n", "\n").replace("\r", "\n")
  var draft = Draft { reader: Reader(text), lines: scan.LineIndex(text) }
  while draft.reader.input.skip_to_token() is not none {
    draft.statement() catch TooDeep(_) {
      fail draft.reader.input.error("this is nested too deeply")
    }
  }

  draft.finish()
}

fn Draft.finish(self) -> Garden {
  var values = List<F64>()
  for slot, (name, first_use) in @reader.names {
    values.push(
      @values.get(slot)
        else fail @reader.error_at(first_use, "there's no value or signal called `{name}`")
    )
  }

  written = @plans.finish(@reader)
  Garden {
    trellis: @trellis else fail @missing("trellis 90 by 120"),
    weeks: @weeks else fail @missing("weeks 12"),
    seed: @seed else 1,
    values,
    start: @start else fail @missing("start Tip"),
    rules: @rules,
    catalog: written,
  }
}

fn Draft.missing(self, example: Str) -> scan.ParseError {
  @reader.error_at(0, "the file needs a line such as `{example}`")
}

fn Draft.statement(edit self) {
  at = @reader.here()
  line = @lines.line_at(at)
  word = @reader.next_word()
  if @has_read(word) { fail @reader.error_at(at, "`{word}` is given twice") }

  @reader.topic = word
  if @reader.eat("trellis") {
    width = @dimension()
    @reader.demand("by")
    @trellis = Trellis { width, height: @dimension() }
  } else if @reader.eat("weeks") {
    @weeks = @reader.whole_number(0)
  } else if @reader.eat("seed") {
    @seed = @reader.whole_number(0)
  } else if @reader.eat("value") {
    slot = @declaration()
    @values[slot] = if @reader.eat("-") { -@reader.decimal() } else { @reader.decimal() }
  } else if @reader.eat("signal") {
    slot = @declaration()
    @values[slot] = 0.0
    @rules.signals.push(Signal { line, slot, level: @reader.number() })
  } else if @reader.eat("start") {
    @start = Start { line, replacement: rules.read_replacement(edit @reader, none) }
  } else if @reader.eat("rule") {
    @rules.rules.push(rules.read_rule(edit @reader, line))
  } else if @reader.eat("plan") {
    @plans.read_plan(edit @reader, at, @lines)
  } else if @reader.eat("try") {
    @plans.read_try(edit @reader, at)
  } else if @reader.eat("week") {
    @plans.read_step(edit @reader, at, line)
  } else {
    fail @reader.expected("trellis, weeks, seed, value, signal, start, rule, plan, try or week")
  }
}

// Whether this is a statement that a file can have only one of, and there has been one.
fn Draft.has_read(self, word: Str) -> Bool {
  match word {
    "trellis" => @trellis is not none
    "weeks" => @weeks is not none
    "seed" => @seed is not none
    "start" => @start is not none
    else => false
  }
}

fn Draft.dimension(edit self) -> F64 {
  at = @reader.here()
  size = @reader.centimeters()
  if size <= 0.0 {
    fail @reader.error_at(at, "a trellis's size has to be more than 0")
  }

  size
}

// Reads `name =`, and returns the name's slot.
fn Draft.declaration(edit self) -> Int {
  at = @reader.here()
  slot = @reader.eat_name() else fail @reader.expected("a name of your own, in small letters")
  if @values.has(slot) {
    fail @reader.error_at(at, "`{@reader.names[slot].0}` is declared twice")
  }

  @reader.demand("=")
  slot
}
