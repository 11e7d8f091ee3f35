// Reads a growth rule, and the parts that it or the starting plant is made of.
import ./growth { Field, Piece, Replacement, Rule, Settings }
import ./plant { Kind }
import ./reader { Reader }

// Reads what follows the word `rule`.
pub fn read_rule(edit reader: Reader, line: Int) -> Rule {
  var rule = Rule { line, kind: reader.kind(), replacement: Replacement([]) }
  reader.topic = rule.kind.title
  if reader.eat("when") { rule.condition = reader.condition() }
  if reader.eat("chance") {
    rule.chance = reader.number()
    rule.roll = reader.next_roll()
  }

  reader.demand("->")
  if not reader.eat("nothing") { rule.replacement = read_replacement(edit reader, rule.kind) }
  rule
}

// `subject` is the kind of part that's being rewritten, or none for the starting plant.
pub fn read_replacement(edit reader: Reader, subject: Kind?) -> Replacement {
  start = reader.here()
  var pieces = List<Piece>(), depth = 0
  loop {
    invariant depth >= 0 and growth.piece_depth(pieces) == depth

    at = reader.here()
    if reader.eat("[") {
      depth += 1
      pieces.push(:open)
    } else if depth > 0 and reader.eat("]") {
      depth -= 1

      // Empty brackets aren't counted, so they would fill memory without ever reaching a limit.
      if pieces.last() is some(:open) { _ = pieces.pop() } else { pieces.push(:close) }
    } else if reader.eat("self") {
      kind = subject else fail reader.error_at(at, "there's no `self` yet at the start")
      if pieces.any(piece => piece is :same(_)) {
        fail reader.error_at(at, "`self` can't be in two places")
      }

      pieces.push(:same(read_settings(edit reader, kind)))
    } else if reader.next_word().get(0) is some('A'..='Z') or at == start {
      pieces.push(read_fresh_part(edit reader))
    } else if depth > 0 {
      fail reader.expected("a part or `]`")
    } else {
      return Replacement(pieces)
    }
  }
}

fn read_fresh_part(edit reader: Reader) -> Piece {
  at = reader.here()
  kind = reader.kind()
  settings = read_settings(edit reader, kind)
  if kind is :stem and not settings.any(((field, _)) => field is :length) {
    fail reader.error_at(at, "a new stem needs a length, as in `Stem(length = 8)`")
  }

  :fresh(kind, settings)
}

fn read_settings(edit reader: Reader, kind: Kind) -> Settings {
  var settings: Settings = []
  if not reader.eat("(") { return settings }
  loop {
    at = reader.here()
    field = read_field(edit reader)
    if field is :length and kind is not :stem {
      fail reader.error_at(at, "only a stem has a length")
    }

    if settings.any(((earlier, _)) => earlier == field) {
      fail reader.error_at(at, "this is set twice")
    }

    reader.demand("=")
    settings.push((field, reader.number()))
    if reader.eat(")") { return settings }
    if not reader.eat(",") { fail reader.expected("`,` or `)`") }
  }
}

fn read_field(edit reader: Reader) -> Field {
  if reader.eat("length") { return :length }
  if reader.eat("angle") { return :angle }
  :value(reader.eat_name() else fail reader.expected("length, angle, a value or a signal"))
}
