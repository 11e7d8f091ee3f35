// The order that `highest`, `lowest` and `oldest` put parts in.
import ./survey { Survey }
import ./trellis { hair }

part proofs/ranking

pub type Rank = highest | lowest | oldest
pub type Count = Int where it >= 1

pub spec fn is_ascending(positions: [Int]) -> Bool {
  every later in 0..positions.size {
    every earlier in 0..later { positions[earlier] < positions[later] }
  }
}

spec fn is_near(a: F64, b: F64) -> Bool { a <= b + hair and b <= a + hair }

// Two heights can tie only if they're within a hair, whether they're measured upward or downward.
spec fn may_tie(a: F64, b: F64) -> Bool { is_near(a, b) or is_near(-a, -b) }

// Whether the part at `at` may be cut sooner than the other. A tie goes to the one written first.
pub spec fn Rank.prefers(self, vine: Survey, at: Int, other: Int) -> Bool {
  some(:part(part)) = vine.symbols.get(at) else return false
  some(:part(other_part)) = vine.symbols.get(other) else return false
  (height, other_height) = (vine.places[at].end.y, vine.places[other].end.y)
  match self {
    :highest => height > other_height or (may_tie(height, other_height) and at < other)
    :lowest => height < other_height or (may_tie(height, other_height) and at < other)
    :oldest => part.age > other_part.age or (part.age == other_part.age and at < other)
  }
}

pub spec fn Rank.is_order(self, vine: Survey, ranked: [Int]) -> Bool {
  (every at in ranked { 0 <= at < vine.symbols.size }) and every later in 0..ranked.size {
    every earlier in 0..later { @prefers(vine, ranked[earlier], ranked[later]) }
  }
}

// The parts at these positions, in the order of their ranks.
pub fn Rank.sorted(self, vine: Survey, fitting: [Int]) -> List<Int> {
  proved require is_ascending(fitting)
  proved require every at in fitting { vine.symbols.get(at) is some(:part(_)) }
  claim is_permutation(result, fitting)
  claim @is_order(vine, result)

  if self is :oldest { return fitting.sorted_by(at => -vine.part(at).age) }
  heights = vine.places.map(place => if self is :highest { -place.end.y } else { place.end.y })
  lowest_first(heights, fitting)
}

spec fn goes_first(heights: [F64], at: Int, other: Int) -> Bool {
  0 <= at < heights.size
    and 0 <= other < heights.size
    and (heights[at] < heights[other] or is_near(heights[at], heights[other]) and at <= other)
}

// Sorts the positions by their heights. Rounding can leave parts of the same height a hair apart,
// so each lets those within a hair of it go first, if they're written first.
fn lowest_first(heights: [F64], fitting: [Int]) -> List<Int> {
  proved require is_ascending(fitting)
  proved require every at in fitting { 0 <= at < heights.size and heights[at].is_finite() }
  claim is_permutation(result, fitting)
  claim every later in 0..result.size {
    every earlier in 0..later { goes_first(heights, result[earlier], result[later]) }
  }

  positions = fitting.sorted_by(at => heights[at])
  prove every at in positions { 0 <= at < heights.size and heights[at].is_finite() }
  prove every later in 0..positions.size {
    every earlier in 0..=later { heights[positions[earlier]] <= heights[positions[later]] }
  }

  var ranked = List<Int>(), tied = Heap<Int>(), next = 0
  for done, lowest in positions {
    invariant 0 <= done <= next <= positions.size
    invariant is_heap(tied.items(), (a, b) => a < b)
    invariant is_permutation(ranked + tied.items(), positions[..next])
    invariant is_sorted_out(heights, ranked, tied.items(), positions[next..])
    invariant every at in tied.items() { is_tied(heights, positions, done, at) }

    while next < positions.size and heights[positions[next]] <= heights[lowest] + hair {
      invariant done <= next <= positions.size
      invariant is_heap(tied.items(), (a, b) => a < b)
      invariant is_permutation(ranked + tied.items(), positions[..next])
      invariant is_sorted_out(heights, ranked, tied.items(), positions[next..])
      invariant every at in tied.items() { is_tied(heights, positions, done, at) }

      prove is_tied(heights, positions, done, positions[next])
      tied.push(positions[next], (a, b) => a < b)
      next += 1
    }

    prove every at in positions[next..] { heights[lowest] + hair < heights[at] }
    while tied.peek() is some(first) and first <= lowest {
      invariant is_heap(tied.items(), (a, b) => a < b)
      invariant is_permutation(ranked + tied.items(), positions[..next])
      invariant is_sorted_out(heights, ranked, tied.items(), positions[next..])
      invariant every at in tied.items() { is_tied(heights, positions, done, at) }

      proof heap_root_is_minimum(tied.items(), (a, b) => a < b)
      prove is_tied(heights, positions, done, first)
      prove every at in tied.items() { goes_first(heights, first, at) } by {
        near_ties(heights[first], heights[at], heights[lowest])
      }

      prove every at in positions[next..] { goes_first(heights, first, at) }
      ranked.push(first)
      tied.pop((a, b) => a < b)
    }

    proof heap_root_is_minimum(tied.items(), (a, b) => a < b)
    prove every at in tied.items() { is_tied(heights, positions, done + 1, at) } by {
      stays_tied(heights, positions, done, at)
    }
  }

  ranked
}
