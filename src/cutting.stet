// What a cut does to a plant. Where to cut is decided elsewhere.
import ./brackets { depth, is_balanced }
import ./neighbors { walk_down }
import ./plant { Part, Plant, Symbol }

pub type Cut =
  | whole         // takes the part off at its foot
  | leaving(F64)  // goes through a stem, and leaves this many centimeters of it

// A part is beyond a cut if its way down to the root passes through a part that's cut.
spec fn is_beyond(symbols: [Symbol], cuts: [Cut?], at: Int) -> Bool {
  decreases at

  below = walk_down(symbols, at, 0) else return false
  (below < cuts.size and cuts[below] is not none) or is_beyond(symbols, cuts, below)
}

// What should be left of one symbol.
spec fn remnant(symbols: [Symbol], cuts: [Cut?], at: Int) -> [Symbol] {
  if not (0 <= at < symbols.size and at < cuts.size) { return [] }
  :part(part) = symbols[at] else return [symbols[at]]
  if is_beyond(symbols, cuts, at) { return [] }
  match cuts[at] {
    none => [symbols[at]]
    some(:whole) => []
    some(:leaving(length)) => [:part(Part { ..part, length })]
  }
}

// What should be left of the symbols before `end`.
spec fn remains(symbols: [Symbol], cuts: [Cut?], end: Int) -> [Symbol] {
  if end <= 0 {
    []
  } else {
    remains(symbols, cuts, end - 1) + remnant(symbols, cuts, end - 1)
  }
}

// Makes all the cuts at once. `cuts` has an entry for each symbol.
pub fn apply(symbols: [Symbol], cuts: [Cut?]) -> Plant {
  require cuts.size == symbols.size
  proved require is_balanced(symbols)
  claim identical(result, remains(symbols, cuts, symbols.size))
  claim is_balanced(result) by { brackets_stay(symbols, cuts, symbols.size) }

  beyond = all_beyond(symbols, cuts)
  var kept: Plant = []
  for at, symbol in symbols {
    match symbol {
      :open | :close => kept.push(symbol)
      :part(_) if beyond[at] => {}
      :part(part) => match cuts[at] {
        none => kept.push(symbol)
        some(:whole) => {}
        some(:leaving(length)) => kept.push(:part(Part { ..part, length }))
      }
    }
  }

  kept
}

// How many times the gardener has to cut. A cut that's beyond another needn't be made.
pub fn count_needed(symbols: [Symbol], cuts: [Cut?]) -> Int {
  proved require is_balanced(symbols)

  var needed = 0
  for at, is_gone in all_beyond(symbols, cuts) {
    if cuts[at] is not none and not is_gone { needed += 1 }
  }

  needed
}

fn all_beyond(symbols: [Symbol], cuts: [Cut?]) -> List<Bool> {
  require cuts.size == symbols.size
  proved require is_balanced(symbols)
  claim result.size == symbols.size
  claim every at in 0..symbols.size { result[at] == is_beyond(symbols, cuts, at) }

  var beyond = List<Bool>()
  for at, below in neighbors.all_below(symbols) {
    invariant beyond.size == at
    invariant every done in 0..at { beyond[done] == is_beyond(symbols, cuts, done) }

    beyond.push(below is some(bearer) and (cuts[bearer] is not none or beyond[bearer]))
  }

  beyond
}

proof fn brackets_stay(symbols: [Symbol], cuts: [Cut?], end: Int) {
  require cuts.size == symbols.size, 0 <= end <= symbols.size
  claim depth(remains(symbols, cuts, end)) == depth(symbols[..end])

  if end > 0 { brackets_stay(symbols, cuts, end - 1) }
}

// No cut leaves a part hanging in the air, or grafts it onto another: each part that's left has the
// same part below it as before. `remains(…, at).size` is where the symbol at `at` ends up.
pub proof fn survivors_stay_attached(symbols: [Symbol], cuts: [Cut?], at: Int) {
  require cuts.size == symbols.size, 0 <= at < symbols.size
  require symbols[at] is :part(_), remnant(symbols, cuts, at).size > 0

  spec now_below =
    walk_down(remains(symbols, cuts, symbols.size), remains(symbols, cuts, at).size, 0)
  claim match walk_down(symbols, at, 0) {
    none => now_below is none
    some(below) =>
      remnant(symbols, cuts, below).size > 0 and now_below == remains(symbols, cuts, below).size
  }

  walk_finds_the_same(symbols, cuts, at, 0)
  remains_grow(symbols, cuts, at, symbols.size)
  spec before = remains(symbols, cuts, at)
  neighbors.walk_ignores_the_rest(before, remains(symbols, cuts, symbols.size), before.size, 0)
}

proof fn walk_finds_the_same(symbols: [Symbol], cuts: [Cut?], end: Int, skipping: Int) {
  require cuts.size == symbols.size, 0 <= end <= symbols.size

  spec left = remains(symbols, cuts, end)
  claim match walk_down(symbols, end, skipping) {
    none => walk_down(left, left.size, skipping) is none
    some(found) => if remnant(symbols, cuts, found).size > 0 {
      walk_down(left, left.size, skipping) == remains(symbols, cuts, found).size
    }
  }

  if end > 0 {
    next = match symbols[end - 1] {
      :part(_) => skipping
      :close => skipping + 1
      :open => max(skipping - 1, 0)
    }

    before = remains(symbols, cuts, end - 1)
    walk_finds_the_same(symbols, cuts, end - 1, next)
    neighbors.walk_ignores_the_rest(before, left, before.size, next)
  }
}

proof fn remains_grow(symbols: [Symbol], cuts: [Cut?], from: Int, to: Int) {
  require 0 <= from <= to
  claim remains(symbols, cuts, from).is_prefix_of(remains(symbols, cuts, to))

  if from < to { remains_grow(symbols, cuts, from, to - 1) }
}
