part of tidying

// No bracket before a part is dropped once that part has been kept.
proof fn part_stays(symbols: [Symbol], at: Int, end: Int) {
  require 0 <= at < end <= symbols.size, symbols[at] is :part(_)
  claim (tidied(symbols, at) + [symbols[at]]).is_prefix_of(tidied(symbols, end))

  if end > at + 1 { part_stays(symbols, at, end - 1) }
}

proof fn same_depth(symbols: [Symbol], end: Int) {
  require 0 <= end <= symbols.size
  claim depth(tidied(symbols, end)) == depth(symbols[..end])

  if end > 0 { same_depth(symbols, end - 1) }
}

proof fn same_way_down(symbols: [Symbol], end: Int, skipping: Int) {
  require 0 <= end <= symbols.size, skipping >= 0

  spec left = tidied(symbols, end)
  claim walk_down(left, left.size, skipping) == moved(symbols, walk_down(symbols, end, skipping))

  if end > 0 {
    next = skipping_after(symbols[end - 1], skipping)
    before = tidied(symbols, end - 1)
    same_way_down(symbols, end - 1, next)
    if left.size >= before.size {
      neighbors.walk_ignores_the_rest(before, left, before.size, next)
    }
  }
}

// How far a walk up from `from` has got by the last symbol. Unlike `walk_up`, this goes by the
// symbols so far, as `tidied` does.
spec type Climb = skipping(Int) | stopped(Int?)

spec fn climb(symbols: [Symbol], from: Int) -> Climb {
  claim if result is :skipping(count) { count >= 0 }

  if symbols.size <= max(from, 0) { return :skipping(0) }
  last = symbols.size - 1
  before = climb(symbols[..last], from)
  :skipping(count) = before else return before
  match symbols[last] {
    :part(_) => if count == 0 { :stopped(last) } else { before }
    :open => :skipping(count + 1)
    :close => if count == 0 { :stopped(none) } else { :skipping(count - 1) }
  }
}

proof fn climb_is_walk_up(symbols: [Symbol], from: Int, end: Int) {
  require 0 <= from <= end <= symbols.size
  claim walk_up(symbols, from, 0) == match climb(symbols[..end], from) {
    :skipping(count) => walk_up(symbols, end, count)
    :stopped(found) => found
  }

  if end > from { climb_is_walk_up(symbols, from, end - 1) }
}

proof fn same_climb(symbols: [Symbol], at: Int, end: Int) {
  require 0 <= at < end <= symbols.size, symbols[at] is :part(_)
  claim climb(tidied(symbols, end), tidied(symbols, at).size + 1)
    == match climb(symbols[..end], at + 1) {
      :skipping(count) => Climb.skipping(count)
      :stopped(found) => Climb.stopped(moved(symbols, found))
    }

  if end > at + 1 { same_climb(symbols, at, end - 1) }
}
