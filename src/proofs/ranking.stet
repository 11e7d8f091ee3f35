part of ranking

// Those that are ranked are in order, and go before all the others.
spec fn is_sorted_out(heights: [F64], ranked: [Int], tied: [Int], rest: [Int]) -> Bool {
  (every later in 0..ranked.size {
    every earlier in 0..later { goes_first(heights, ranked[earlier], ranked[later]) }
  })
    and every at in ranked {
      (every other in tied { goes_first(heights, at, other) })
        and every other in rest { goes_first(heights, at, other) }
    }
}

proof fn near_ties(a: F64, b: F64, lowest: F64) {
  claim if lowest <= a <= lowest + hair and lowest <= b <= lowest + hair { is_near(a, b) }
}

// Whether `at` is no earlier in `positions` than the one at `done`, and within a hair of it.
spec fn is_tied(heights: [F64], positions: [Int], done: Int, at: Int) -> Bool {
  lowest = positions.get(done) else return false
  0 <= at < heights.size
    and 0 <= lowest < heights.size
    and positions[done..].has(at)
    and heights[lowest] <= heights[at] <= heights[lowest] + hair
}

proof fn stays_tied(heights: [F64], positions: [Int], done: Int, at: Int) {
  require every each in positions { 0 <= each < heights.size and heights[each].is_finite() }
  require every later in 0..positions.size {
    every earlier in 0..=later { heights[positions[earlier]] <= heights[positions[later]] }
  }

  claim if is_tied(heights, positions, done, at) and at != positions[done] {
    is_tied(heights, positions, done + 1, at)
  }
}
