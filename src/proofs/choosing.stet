part of choosing

// Each run is all gone, and is taken off by a cut at its start.
spec fn are_runs(vine: Survey, gone: [Int]) -> Bool {
  gone.size == vine.symbols.size and every at, run in gone {
    0 <= run <= gone.size - at
      and every each in at..at + run { gone[each] > 0 and takes_off(vine, at, each) }
  }
}

// All that's written between a cut and something beyond it stands on the cut or on a later part.
proof fn run_is_unbroken(vine: Survey, cut: Int, between: Int, at: Int) {
  require cut < between <= at
  decreases at
  claim if grows_from(vine, at, cut) {
    walk_down(vine.symbols, between, 0) is some(bearer) and bearer >= cut
  }

  if walk_down(vine.symbols, at, 0) is some(below) {
    if below >= between {
      run_is_unbroken(vine, cut, between, below)
    } else {
      walks_never_cross(vine.symbols, between, at, 0)
    }
  }
}

// A walk that starts among the symbols that another passes over ends no lower than that one.
proof fn walks_never_cross(symbols: [Symbol], inner: Int, at: Int, skipping: Int) {
  require inner <= at, skipping >= 0
  decreases at
  claim if walk_down(symbols, at, skipping) is some(found) and found < inner {
    walk_down(symbols, inner, 0) is some(nearer) and nearer >= found
  }

  if inner == at {
    skipping_goes_lower(symbols, at, 0, skipping)
  } else if 0 < at <= symbols.size {
    walks_never_cross(symbols, inner, at - 1, skipping_after(symbols[at - 1], skipping))
  }
}

proof fn skipping_goes_lower(symbols: [Symbol], at: Int, less: Int, more: Int) {
  require 0 <= less <= more
  decreases at
  claim if walk_down(symbols, at, more) is some(found) {
    walk_down(symbols, at, less) is some(nearer) and nearer >= found
  }

  if 0 < at <= symbols.size {
    passed = symbols[at - 1]
    skipping_goes_lower(symbols, at - 1, skipping_after(passed, less), skipping_after(passed, more))
  }
}
