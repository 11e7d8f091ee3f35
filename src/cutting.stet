// What a cut does to a plant. Where to cut is decided elsewhere.
import ./brackets { depth, is_balanced }
import ./neighbors { skipping_after, walk_down }
import ./plant { Part, Plant, Symbol }
import ./survey { Survey }
import ./tidying { tidied }

part proofs/cutting

pub type Cut =
  | whole         // takes the part off at its foot
  | leaving(F64)  // goes through a stem, and leaves this many centimeters of it

// A part is beyond a cut if its way down to the root passes through a part that's cut.
spec fn is_past_a_cut(symbols: [Symbol], cuts: [Cut?], at: Int) -> Bool {
  decreases at

  below = walk_down(symbols, at, 0) else return false
  (below < cuts.size and cuts[below] is not none) or is_past_a_cut(symbols, cuts, below)
}

// What should be left of one symbol.
spec fn remnant(symbols: [Symbol], cuts: [Cut?], at: Int) -> [Symbol] {
  if not (0 <= at < symbols.size and at < cuts.size) { return [] }
  :part(part) = symbols[at] else return [symbols[at]]
  if is_past_a_cut(symbols, cuts, at) { return [] }
  match cuts[at] {
    none => [symbols[at]]
    some(:whole) => []
    some(:leaving(length)) => [:part(Part { ..part, length })]
  }
}

// What should be left of the symbols before `end`.
spec fn remains(symbols: [Symbol], cuts: [Cut?], end: Int) -> [Symbol] {
  if end <= 0 {
    []
  } else {
    remains(symbols, cuts, end - 1) + remnant(symbols, cuts, end - 1)
  }
}

// The same for the whole plant, once it's tidied.
spec fn pruned(symbols: [Symbol], cuts: [Cut?]) -> [Symbol] {
  left = remains(symbols, cuts, symbols.size)
  tidied(left, left.size)
}

spec fn survives(symbols: [Symbol], cuts: [Cut?], at: Int) -> Bool {
  0 <= at < symbols.size and symbols[at] is :part(_) and remnant(symbols, cuts, at).size > 0
}

spec fn new_position(symbols: [Symbol], cuts: [Cut?], at: Int) -> Int {
  tidied(remains(symbols, cuts, symbols.size), remains(symbols, cuts, at).size).size
}

// The part is on the part that bore it, in a branch of the same order, and just where it was. Only
// a stub has a new end.
spec fn is_undisturbed(vine: Survey, cuts: [Cut?], left: Survey, at: Int) -> Bool {
  now = new_position(vine.symbols, cuts, at)
  0 <= at < vine.symbols.size == cuts.size
    and 0 <= now < left.symbols.size
    and identical([left.symbols[now]], remnant(vine.symbols, cuts, at))
    and match vine.below[at] {
      none => left.below[now] is none
      some(below) => left.below[now] == new_position(vine.symbols, cuts, below)
    }
    and left.places[now].order == vine.places[at].order
    and identical(left.places[now].foot, vine.places[at].foot)
    and (cuts[at] is not none or identical(left.places[now].end, vine.places[at].end))
}

// How many times the gardener has to cut, before `end`. A cut that's beyond another needn't be
// made.
spec fn needed(symbols: [Symbol], cuts: [Cut?], end: Int) -> Int {
  range_list(0, end)
    .count(at => cuts.get(at) is some(some(_)) and not is_past_a_cut(symbols, cuts, at))
}

pub data Pruned { left: Survey, cuts: Int }

// Makes all the cuts at once, and returns the vine as the gardener then sees it. `cuts` has an
// entry for each symbol.
pub fn prune(vine: Survey, cuts: [Cut?]) -> Pruned {
  require cuts.size == vine.symbols.size

  // The parts that are left are just those that aren't cut off or beyond a cut.
  claim if succeeds {
    identical(
      result.left.symbols.filter(symbol => symbol is :part(_)),
      remains(vine.symbols, cuts, cuts.size).filter(symbol => symbol is :part(_)),
    )
  }

  claim if succeeds {
    every at in 0..cuts.size {
      if survives(vine.symbols, cuts, at) { is_undisturbed(vine, cuts, result.left, at) }
    }
  }

  claim if succeeds { result.cuts == needed(vine.symbols, cuts, cuts.size) }

  count = count_needed(vine.symbols, cuts)
  left = Survey(apply(vine.symbols, cuts))
  prove every at in 0..cuts.size {
    if survives(vine.symbols, cuts, at) { is_undisturbed(vine, cuts, left, at) }
  } by {
    if survives(vine.symbols, cuts, at) { survivor_stays(vine, cuts, left, at) }
  }

  Pruned { left, cuts: count }
}

fn apply(symbols: [Symbol], cuts: [Cut?]) -> Plant {
  require cuts.size == symbols.size
  proved require is_balanced(symbols)
  claim identical(result, remains(symbols, cuts, symbols.size))
  claim is_balanced(result) by { brackets_stay(symbols, cuts, symbols.size) }

  beyond = all_past_a_cut(symbols, cuts)
  var kept: Plant = []
  for at, symbol in symbols {
    match symbol {
      :open | :close => kept.push(symbol)
      :part(_) if beyond[at] => {}
      :part(part) => match cuts[at] {
        none => kept.push(symbol)
        some(:whole) => {}
        some(:leaving(length)) => kept.push(:part(Part { ..part, length }))
      }
    }
  }

  kept
}

fn count_needed(symbols: [Symbol], cuts: [Cut?]) -> Int {
  proved require is_balanced(symbols)
  claim result == needed(symbols, cuts, symbols.size)

  var count = 0
  for at, is_gone in all_past_a_cut(symbols, cuts) {
    if cuts[at] is not none and not is_gone { count += 1 }
  }

  count
}

fn all_past_a_cut(symbols: [Symbol], cuts: [Cut?]) -> List<Bool> {
  require cuts.size == symbols.size
  proved require is_balanced(symbols)
  claim result.size == symbols.size
  claim every at in 0..symbols.size { result[at] == is_past_a_cut(symbols, cuts, at) }

  var beyond = List<Bool>()
  for at, below in neighbors.all_below(symbols) {
    invariant beyond.size == at
    invariant every done in 0..at { beyond[done] == is_past_a_cut(symbols, cuts, done) }

    beyond.push(below is some(bearer) and (cuts[bearer] is not none or beyond[bearer]))
  }

  beyond
}
