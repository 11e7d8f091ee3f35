// Reads the words, numbers and formulas of a garden file.
import scan
import ./formula { Comparison, Condition, Direction, Function, Measure, Number, Operator, Route }
import ./plant { Kind }

pub const word_bytes = ascii_set_where(c => c is 'a'..='z' | 'A'..='Z' | '0'..='9' | '_')
const number_bytes = ascii_set("0123456789.")

// Beside the names of directions, measures and functions, a value can't be called any of these.
const keywords = """
  trellis weeks seed value signal start rule plan week when chance self nothing outside
  if then else and or not is random
  """

pub data Reader {
  input: scan.Scanner,

  // Each value or signal that's been named so far, with where it first was. Its place in this list
  // is its slot in a part's values. A name may be used before it's declared, so that two signals
  // can read each other.
  names: List<(Text, Size)> = [],

  // The sort of statement that's being read, and how many rolls each sort has had. They're numbered
  // apart, so that a new plan or a rule for another kind leaves a part's luck as it was.
  topic: Text = "",
  rolls: Map<Text, Int> = Map(),

  // While a step is being read, its plan's tries and the numbers that they stand for. One that's
  // none is still open, and reads as the least number that's allowed in its place.
  tried: Map<Text, Int?> = Map(),
}

pub fn Reader.new(text: Str) -> Reader {
  Reader { input: scan.new(text, scan.Comments { line: "#" }) }
}

// The offset of the next word or sign.
pub fn Reader.here(edit self) -> Size {
  _ = @input.skip_to_token()
  @input.offset()
}

pub fn Reader.next_word(self) -> Text {
  var ahead = copy @input
  ahead.eat_word(word_bytes)
}

pub fn Reader.error_at(self, at: Size, message: Str) -> scan.ParseError {
  @input.error_at(at, message)
}

pub fn Reader.expected(edit self, what: Str) -> scan.ParseError {
  start = @here()
  word = @next_word()
  next = @input.peek() else return @input.error("expected {what}, but the file ends")
  found: Text = if word.is_empty() { "{next}" } else { word }
  @error_at(start, "expected {what}, but found `{found}`")
}

pub fn Reader.eat(edit self, token: Str) -> Bool {
  if word_bytes.has(token[0]) {
    @input.eat_keyword(token, word_bytes)
  } else {
    @input.eat_token(token)
  }
}

pub fn Reader.demand(edit self, token: Str) {
  if not @eat(token) { fail @expected("`{token}`") }
}

pub fn Reader.eat_kind(edit self) -> Kind? { Kind.all.first_where(kind => @eat(kind.title)) }

pub fn Reader.kind(edit self) -> Kind {
  @eat_kind() else fail @expected("Tip, Bud, Stem, Leaf or Flower")
}

// Reads a number such as 12, 0.5 or 60%.
pub fn Reader.decimal(edit self) -> F64 {
  number = @plain_decimal()
  if @input.eat("%") { number / 100.0 } else { number }
}

// A percentage here would be meant as a share of something, and not as part of a centimeter.
pub fn Reader.centimeters(edit self) -> F64 {
  start = @here()
  number = @plain_decimal()
  if @input.eat("%") {
    fail @error_at(start, "this has to be in centimeters, and not a percentage")
  }

  number
}

// Whether a try's name comes next, which can stand for any number.
pub fn Reader.is_at_try(self) -> Bool { not @tried.is_empty() and @tried.has(@next_word()) }

// Reads a number's digits, or a try's name and gives the digits that it stands for.
fn Reader.digits(edit self, least: Int) -> Text {
  if not @is_at_try() { return @input.eat_word(number_bytes) }
  name: Text = @input.eat_word(word_bytes)
  "{@tried[name] else least}"
}

fn Reader.plain_decimal(edit self) -> F64 {
  start = @here()
  digits = @digits(0)
  if digits.is_empty() { fail @expected("a number") }
  if digits == "." or digits.count(".") > 1 { fail @error_at(start, "`{digits}` isn't a number") }

  digits.to_float() else fail @error_at(start, "this number is too large")
}

pub fn Reader.whole_number(edit self, least: Int) -> Int {
  start = @here()
  digits = @digits(least)
  if digits.is_empty() { fail @expected("a whole number") }
  if digits.has('.') { fail @error_at(start, "`{digits}` isn't a whole number") }

  number = digits.to_int() else fail @error_at(start, "this number is too large")
  if number < least {
    fail @error_at(start, "this number has to be at least {least}")
  }

  number
}

// Reads a word that the gardener may use as a name, if one comes next.
pub fn Reader.eat_own_word(edit self) -> Text? {
  word = @next_word()
  if word.get(0) is not some('a'..='z') or is_reserved(word) { return none }
  _ = @eat(word)
  word
}

// Reads the name of a value or a signal, if one comes next, and returns its slot.
pub fn Reader.eat_name(edit self) -> Int? {
  start = @here()
  word = try @eat_own_word()
  if @names.find_where(((name, _)) => name == word) is some(slot) { return slot }
  @names.push((word, start))
  @names.size - 1
}

fn is_reserved(word: Str) -> Bool {
  keywords.words().has(word)
    or Direction.from_name(word) is not none
    or Measure.from_name(word) is not none
    or Function.from_name(word) is not none
}

// The number for a `chance` or a `random` that has just been read.
pub fn Reader.next_roll(edit self) -> Int {
  edit count = @rolls.get_or_insert(@topic, 0)
  count += 1
  count - 1
}

pub fn Reader.number(edit self) -> Number { @as_number(@either()) }

pub fn Reader.condition(edit self) -> Condition { @as_condition(@either()) }

// After a `(`, it isn't yet known which sort of formula follows. So both share one grammar, and
// each operator checks what it's given.
data Formula { start: Size, body: Body }
type Body = number(Number) | condition(Condition)

fn Reader.as_number(self, take found: Formula) -> Number {
  :number(number) =
    take found.body else fail @error_at(found.start, "expected a number, but this is a condition")
  number
}

fn Reader.as_condition(self, take found: Formula) -> Condition {
  :condition(condition) =
    take found.body else fail @error_at(found.start, "expected a condition, but this is a number")
  condition
}

// The functions from here on go from the operators that bind most loosely to those that bind most
// tightly.
fn Reader.either(edit self) -> Formula {
  max_depth 201  // The whole formula, and 200 levels inside it. More could overflow the stack.

  first = @both()
  if @next_word() != "or" { return first }
  var choices: List<Condition> = [@as_condition(first)]
  while @eat("or") { choices.push(@as_condition(@both())) }
  Formula { start: first.start, body: :condition(:any_of(choices)) }
}

fn Reader.both(edit self) -> Formula {
  first = @negation()
  if @next_word() != "and" { return first }
  var needs: List<Condition> = [@as_condition(first)]
  while @eat("and") { needs.push(@as_condition(@negation())) }
  Formula { start: first.start, body: :condition(:all_of(needs)) }
}

fn Reader.negation(edit self) -> Formula {
  start = @here()
  if not @eat("not") { return @comparison() }
  Formula { start, body: :condition(:opposite(@as_condition(@comparison()))) }
}

fn Reader.comparison(edit self) -> Formula {
  first = @sum()
  comparison = Comparison.all.first_where(each => @eat(each.sign)) else return first
  Formula {
    start: first.start,
    body: :condition(:compare(@as_number(first), comparison, @as_number(@sum()))),
  }
}

fn Reader.sum(edit self) -> Formula { @chain([:plus, :minus], reader => reader.product()) }

fn Reader.product(edit self) -> Formula { @chain([:times, :over], reader => reader.signed()) }

fn Reader.chain(
  edit self,
  operators: [Operator],
  operand: fn(edit Reader) -> Formula fails scan.ParseError | TooDeep,
) -> Formula {
  first = operand(edit self)
  var rest = List<(Operator, Number)>()
  while @eat_operator(operators) is some(operator) {
    rest.push((operator, @as_number(operand(edit self))))
  }

  if rest.is_empty() { return first }
  Formula { start: first.start, body: :number(:chain(@as_number(first), rest)) }
}

fn Reader.eat_operator(edit self, operators: [Operator]) -> Operator? {
  _ = @here()
  if @input.rest.starts_with("->") { return none }
  operators.first_where(operator => @eat(operator.sign))
}

fn Reader.signed(edit self) -> Formula {
  start = @here()
  if @eat_operator([:minus]) is none { return @atom() }
  Formula { start, body: :number(:chain(:constant(0.0), [(:minus, @as_number(@atom()))])) }
}

fn Reader.atom(edit self) -> Formula {
  start = @here()
  body: Body = if @eat("(") {
    inner = @either()
    @demand(")")
    inner.body
  } else if (@input.peek_byte() is some(byte) and number_bytes.has(byte)) or @is_at_try() {
    :number(:constant(@decimal()))
  } else if @eat("week") {
    :number(:week)
  } else if @eat("if") {
    :number(@choice())
  } else if Function.all.first_where(each => @eat(each.name)) is some(function) {
    (first, second) = @arguments()
    :number(:call(function, first, second))
  } else if @eat("random") {
    (low, high) = @arguments()
    :number(:random(@next_roll(), low, high))
  } else {
    @reading()
  }

  Formula { start, body }
}

fn Reader.choice(edit self) -> Number {
  condition = @condition()
  @demand("then")
  yes = @number()
  @demand("else")
  :choice(condition, yes, @number())
}

fn Reader.arguments(edit self) -> (Number, Number) {
  @demand("(")
  first = @number()
  @demand(",")
  second = @number()
  @demand(")")
  (first, second)
}

// Reads something about a part, such as `age`, `below.auxin` or `above is Tip`.
fn Reader.reading(edit self) -> Body {
  if @eat("self") { return @kind_test([]) }
  var route: Route = []
  while Direction.all.first_where(each => @eat(each.name)) is some(direction) {
    route.push(direction)
    if not @eat(".") { return @kind_test(route) }
  }

  if @eat("outside") { return :condition(:outside(route)) }
  if Measure.all.first_where(each => @eat(each.name)) is some(measure) {
    return :number(:measure(route, measure))
  }

  :number(:value(route, @eat_name() else fail @expected("a number or a name")))
}

fn Reader.kind_test(edit self, take route: Route) -> Body {
  @demand("is")
  is_negated = @eat("not")
  kind: Kind? = if @eat("nothing") { none } else { @kind() }
  condition = Condition.is_kind(route, kind)
  :condition(if is_negated { :opposite(condition) } else { condition })
}
