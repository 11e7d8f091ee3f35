// What it means for a plant's brackets to be balanced, and the lemmas that carry that through
// growing and cutting. Nothing here is run.
import ./plant { Symbol }

// How many branches are open after these symbols, or none if a `]` came when none was.
pub spec fn depth(symbols: [Symbol]) -> Int? {
  claim if result is some(open) { 0 <= open <= symbols.size }

  last = symbols.last() else return 0
  before = try depth(symbols[..symbols.size - 1])
  match last {
    :part(_) => before
    :open => before + 1
    :close => if before == 0 { none } else { before - 1 }
  }
}

pub spec fn is_balanced(symbols: [Symbol]) -> Bool { depth(symbols) == 0 }

// A run of symbols that closes only its own branches does the same wherever it stands.
pub proof fn depths_add(first: [Symbol], second: [Symbol]) {
  claim if depth(first) is some(a) and depth(second) is some(b) { depth(first + second) == a + b }

  if second.size > 0 { depths_add(first, second[..second.size - 1]) }
}

pub proof fn never_closes_early(symbols: [Symbol]) {
  require depth(symbols) is not none
  claim every end in 0..=symbols.size { depth(symbols[..end]) is not none }

  if symbols.size > 0 { never_closes_early(symbols[..symbols.size - 1]) }
}
