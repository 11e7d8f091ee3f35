// Which parts `highest`, `lowest` and `oldest` choose.
import ./neighbors
import ./survey { Survey }
import ./trellis { hair }

part proofs/ranking

pub type Rank = highest | lowest | oldest
pub type Count = Int where it >= 1

pub spec fn is_ascending(positions: [Int]) -> Bool {
  every later in 0..positions.size {
    every earlier in 0..later { positions[earlier] < positions[later] }
  }
}

// Whether the way down to the root from `at` passes through `other`.
pub spec fn is_beyond(vine: Survey, at: Int, other: Int) -> Bool {
  decreases at
  claim if result { other < at }

  below = neighbors.walk_down(vine.symbols, at, 0) else return false
  below == other or is_beyond(vine, below, other)
}

spec fn is_near(a: F64, b: F64) -> Bool { a <= b + hair and b <= a + hair }

// Two heights can tie only if they're within a hair, whether they're measured upward or downward.
spec fn may_tie(a: F64, b: F64) -> Bool { is_near(a, b) or is_near(-a, -b) }

// Whether the part at `at` may be cut sooner than the other. A tie goes to the one written first.
pub spec fn Rank.prefers(self, vine: Survey, at: Int, other: Int) -> Bool {
  some(:part(part)) = vine.symbols.get(at) else return false
  some(:part(other_part)) = vine.symbols.get(other) else return false
  (height, other_height) = (vine.places[at].end.y, vine.places[other].end.y)
  match self {
    :highest => height > other_height or (may_tie(height, other_height) and at < other)
    :lowest => height < other_height or (may_tie(height, other_height) and at < other)
    :oldest => part.age > other_part.age or (part.age == other_part.age and at < other)
  }
}

// Takes the parts at these positions in rank order until it has `count`, and passes over any that's
// beyond one it has taken.
pub fn Rank.choose(self, vine: Survey, fitting: [Int], count: Count) -> List<Int> {
  proved require is_ascending(fitting)
  proved require every at in fitting { vine.symbols.get(at) is some(:part(_)) }
  claim result.size <= count
  claim every at in result { fitting.has(at) and result.count_of(at) == 1 }
  claim every at in result {
    every other in result { not is_beyond(vine, at, other) or @prefers(vine, at, other) }
  }

  claim every spared in fitting {
    result.has(spared)
      or (any at in result { is_beyond(vine, spared, at) and @prefers(vine, at, spared) })
      or result.size == count and every at in result { @prefers(vine, at, spared) }
  }

  // A part is passed over just if one on its way to the root has an earlier turn, since that one
  // was either taken or beyond one that was.
  ranked = @sorted(vine, fitting)
  soonest = soonest_turns(vine, ranked)
  var chosen = List<Int>()
  for turn, at in ranked {
    invariant chosen.size <= count
    invariant every each in chosen {
      0 <= each < soonest.size
        and 0 <= soonest[each] < turn
        and ranked[soonest[each]] == each
        and chosen.count_of(each) == 1
    }

    invariant every done in 0..turn {
      soonest[ranked[done]] != done
        or chosen.has(ranked[done])
        or chosen.size == count and every each in chosen { soonest[each] < done }
    }

    if chosen.size < count and soonest[at] == turn { chosen.push(at) }
  }

  chosen
}

spec fn takes_off(vine: Survey, cut: Int, at: Int) -> Bool { at == cut or is_beyond(vine, at, cut) }

// For each symbol, the first turn that would take it off: its own, or that of a part that it's
// beyond. It's `ranked.size` if there's none.
fn soonest_turns(vine: Survey, ranked: [Int]) -> List<Int> {
  proved require every at in ranked { 0 <= at < vine.symbols.size }
  proved require ranked.all_distinct(at => at)
  claim result.size == vine.symbols.size
  claim every at, turn in result {
    turn == ranked.size
      or 0 <= turn < ranked.size
        and takes_off(vine, ranked[turn], at)
        and result[ranked[turn]] == turn
  }

  claim every at, first in result {
    every turn, other in ranked {
      if takes_off(vine, other, at) { first <= turn }
    }
  }

  var own = List.filled(vine.symbols.size, Int(ranked.size))
  for turn, at in ranked {
    invariant every done in 0..turn { own[ranked[done]] == done }
    invariant every each, its in own {
      its == ranked.size or 0 <= its < turn and ranked[its] == each
    }

    own[at] = turn
  }

  var soonest = List<Int>()
  for at, below in vine.below {
    soonest.push(if below is some(bearer) { min(own[at], soonest[bearer]) } else { own[at] })
  }

  soonest
}

spec fn Rank.is_order(self, vine: Survey, ranked: [Int]) -> Bool {
  (every at in ranked { 0 <= at < vine.symbols.size }) and every later in 0..ranked.size {
    every earlier in 0..later { @prefers(vine, ranked[earlier], ranked[later]) }
  }
}

// The parts at these positions, in the order of their ranks.
fn Rank.sorted(self, vine: Survey, fitting: [Int]) -> List<Int> {
  proved require is_ascending(fitting)
  proved require every at in fitting { vine.symbols.get(at) is some(:part(_)) }
  claim is_permutation(result, fitting)
  claim @is_order(vine, result)

  if self is :oldest { return fitting.sorted_by(at => -vine.part(at).age) }
  heights = vine.places.map(place => if self is :highest { -place.end.y } else { place.end.y })
  lowest_first(heights, fitting)
}

spec fn goes_first(heights: [F64], at: Int, other: Int) -> Bool {
  0 <= at < heights.size
    and 0 <= other < heights.size
    and (heights[at] < heights[other] or is_near(heights[at], heights[other]) and at <= other)
}

// Sorts the positions by their heights. Rounding can leave parts of the same height a hair apart,
// so each lets those within a hair of it go first, if they're written first.
fn lowest_first(heights: [F64], fitting: [Int]) -> List<Int> {
  proved require is_ascending(fitting)
  proved require every at in fitting { 0 <= at < heights.size and heights[at].is_finite() }
  claim is_permutation(result, fitting)
  claim every later in 0..result.size {
    every earlier in 0..later { goes_first(heights, result[earlier], result[later]) }
  }

  positions = fitting.sorted_by(at => heights[at])
  prove every at in positions { 0 <= at < heights.size and heights[at].is_finite() }
  prove every later in 0..positions.size {
    every earlier in 0..=later { heights[positions[earlier]] <= heights[positions[later]] }
  }

  var ranked = List<Int>(), tied = Heap<Int>(), next = 0
  for done, lowest in positions {
    invariant 0 <= done <= next <= positions.size
    invariant is_heap(tied.items(), (a, b) => a < b)
    invariant is_permutation(ranked + tied.items(), positions[..next])
    invariant is_sorted_out(heights, ranked, tied.items(), positions[next..])
    invariant every at in tied.items() { is_tied(heights, positions, done, at) }

    while next < positions.size and heights[positions[next]] <= heights[lowest] + hair {
      invariant done <= next <= positions.size
      invariant is_heap(tied.items(), (a, b) => a < b)
      invariant is_permutation(ranked + tied.items(), positions[..next])
      invariant is_sorted_out(heights, ranked, tied.items(), positions[next..])
      invariant every at in tied.items() { is_tied(heights, positions, done, at) }

      prove is_tied(heights, positions, done, positions[next])
      tied.push(positions[next], (a, b) => a < b)
      next += 1
    }

    prove every at in positions[next..] { heights[lowest] + hair < heights[at] }
    while tied.peek() is some(first) and first <= lowest {
      invariant is_heap(tied.items(), (a, b) => a < b)
      invariant is_permutation(ranked + tied.items(), positions[..next])
      invariant is_sorted_out(heights, ranked, tied.items(), positions[next..])
      invariant every at in tied.items() { is_tied(heights, positions, done, at) }

      proof heap_root_is_minimum(tied.items(), (a, b) => a < b)
      prove is_tied(heights, positions, done, first)
      prove every at in tied.items() { goes_first(heights, first, at) } by {
        near_ties(heights[first], heights[at], heights[lowest])
      }

      prove every at in positions[next..] { goes_first(heights, first, at) }
      ranked.push(first)
      tied.pop((a, b) => a < b)
    }

    proof heap_root_is_minimum(tied.items(), (a, b) => a < b)
    prove every at in tied.items() { is_tied(heights, positions, done + 1, at) } by {
      stays_tied(heights, positions, done, at)
    }
  }

  ranked
}
