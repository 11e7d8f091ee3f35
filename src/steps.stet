// Reads the steps of a pruning plan.
import ./pruning { Action, Schedule, Selection, Step }
import ./ranking { Count, Rank }
import ./reader { Reader, word_bytes }

// Reads what follows the word `week`.
pub fn read_step(edit reader: Reader, line: Int) -> Step {
  step = Step { line, schedule: read_schedule(edit reader), action: read_action(edit reader) }
  refuse_misplaced_back(edit reader)
  step
}

// Reads `3:`, `3 to 9:`, `3 onward:` or `3 to 9 every 2:`.
fn read_schedule(edit reader: Reader) -> Schedule {
  first = reader.whole_number(1)
  if reader.eat(":") { return Schedule { first, last: first } }
  last = if reader.eat("to") {
    reader.whole_number(first)
  } else if reader.eat("onward") {
    Int.max_value()
  } else {
    fail reader.expected("`:`, `to` or `onward`")
  }

  interval = if reader.eat("every") { reader.whole_number(1) } else { 1 }
  reader.demand(":")
  Schedule { first, last, interval }
}

fn read_action(edit reader: Reader) -> Action {
  if reader.eat("pinch") { return :remove(read_selection(edit reader, is_pinch: true)) }
  if reader.eat("cut") { return :remove(read_selection(edit reader, is_pinch: false)) }
  if not reader.eat("trim") { fail reader.expected("pinch, cut or trim") }
  reader.demand("to")
  if reader.eat("trellis") { return :trim_to_trellis }
  if not reader.eat("height") { fail reader.expected("`trellis` or `height`") }
  :trim_to_height(reader.centimeters())
}

fn is_at_count(reader: Reader) -> Bool {
  var ahead = copy reader.input
  if ahead.skip_to_token() is some('0'..='9') { return true }
  if not reader.is_at_try() { return false }

  // A try may be called `back` or `where`, and is then a count only if a rank follows.
  ahead.eat_word(word_bytes) is not "back" | "where"
    or Rank.from_name(ahead.eat_word(word_bytes)) is not none
}

// Reads `2 highest Stem where order > 0`, or for a pinch, `2 highest back 20 where order > 0`.
fn read_selection(edit reader: Reader, is_pinch: Bool) -> Selection {
  var only: (Rank, Count)? = none
  if is_at_count(reader) {
    count = reader.whole_number(1)
    rank = Rank.all.first_where(each => reader.eat(each.name))
      else fail reader.expected("highest, lowest or oldest")
    only = (rank, count)
  }

  var selection = Selection { kind: if is_pinch { :tip } else { reader.kind() }, only }
  if is_pinch and reader.eat("back") { selection.back = reader.centimeters() }
  if reader.eat("where") { selection.condition = reader.condition() }
  selection
}

// `read_selection` has taken any `back` that's in its place. Without this, one that's left at the
// end of a step would be reported as an unknown statement.
fn refuse_misplaced_back(edit reader: Reader) {
  if reader.next_word() == "back" {
    at = reader.here()
    fail reader.error_at(at, "only a pinch can have a `back`, which comes before any `where`")
  }
}
