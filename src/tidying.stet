// Drops the brackets that no longer hold a part, as after a flower falls or a branch is cut off.
import ./brackets { depth }
import ./neighbors { skipping_after, walk_down, walk_up }
import ./plant { Plant, Symbol }

part proofs/tidying

// What should be left of the symbols before `end`.
pub spec fn tidied(symbols: [Symbol], end: Int) -> [Symbol] {
  if not (0 < end <= symbols.size) { return [] }
  before = tidied(symbols, end - 1)
  if symbols[end - 1] is :close and before.last() is some(:open) {
    before[..before.size - 1]
  } else {
    before + [symbols[end - 1]]
  }
}

// Where the part at `at` ends up.
pub spec fn moved(symbols: [Symbol], at: Int?) -> Int? { tidied(symbols, try at).size }

pub fn without_empty_branches(take symbols: Plant) -> Plant {
  claim identical(result, tidied(old symbols, (old symbols).size))
  claim identical(
    result.filter(symbol => symbol is :part(_)),
    (old symbols).filter(symbol => symbol is :part(_)),
  )
  claim depth(result) == depth(old symbols)
  claim every at in 1..result.size { not (result[at - 1] is :open and result[at] is :close) }

  var kept: Plant = []
  for at, symbol in take symbols {
    invariant depth(kept) == depth((old symbols)[..at])

    if symbol is :close and kept.last() is some(:open) { _ = kept.pop() } else { kept.push(symbol) }
  }

  kept
}

// Tidying grafts nothing: each part keeps both of its neighbors, and is in as many branches as it
// was.
pub proof fn parts_keep_their_neighbors(symbols: [Symbol], at: Int) {
  require 0 <= at < symbols.size, symbols[at] is :part(_)

  spec left = tidied(symbols, symbols.size)
  spec now = tidied(symbols, at).size
  claim now < left.size and identical(left[now], symbols[at])
  claim walk_down(left, now, 0) == moved(symbols, walk_down(symbols, at, 0))
  claim walk_up(left, now + 1, 0) == moved(symbols, walk_up(symbols, at + 1, 0))
  claim depth(left[..now]) == depth(symbols[..at])

  part_stays(symbols, at, symbols.size)
  same_way_down(symbols, at, 0)
  neighbors.walk_ignores_the_rest(tidied(symbols, at), left, now, 0)
  same_climb(symbols, at, symbols.size)
  climb_is_walk_up(symbols, at + 1, symbols.size)
  climb_is_walk_up(left, now + 1, left.size)
  same_depth(symbols, at)
}
