// Where the cut goes when a shoot is taken back by a length.
import ./cutting { Cut }
import ./neighbors
import ./survey { Survey, grows_from, takes_off }
import ./trellis { hair }

part proofs/shortening

// A cut, and the position of the part that it's made in.
pub data Site { at: Int, cut: Cut }

// Whether the part at `at` is the next one down from `upper` on the same shoot.
spec fn is_just_under(vine: Survey, at: Int, upper: Int) -> Bool {
  vine.symbols.get(at) is some(:part(_)) and neighbors.walk_up(vine.symbols, at + 1, 0) == upper
}

// What's left of a length that's measured down from `from`, at the foot of the part at `at`. It's
// none if that part isn't on the same shoot, or is higher up it.
spec fn left_at(vine: Survey, at: Int, from: Int, length: F64) -> F64? {
  decreases vine.symbols.size - at
  claim if result is not none { at <= from }

  if at == from { return length }
  some(:part(part)) = vine.symbols.get(at) else return none
  above = try neighbors.walk_up(vine.symbols, at + 1, 0)
  (try left_at(vine, above, from, length)) - part.length
}

// Measures `length` centimeters down from the foot of the part at `from`, as far as its own shoot
// goes. With no length, the cut takes that part whole.
pub fn site(vine: Survey, from: Int, length: F64) -> Site {
  proved require vine.symbols.get(from) is some(:part(_))
  claim vine.symbols.get(result.at) is some(:part(_)) and takes_off(vine, result.at, from)
  claim if length == 0.0 { result.at == from and result.cut is :whole }

  // The cut is on the same shoot. A stub is what the length didn't reach. A part goes whole only if
  // the length ends at its foot, or if it's the shoot's first and there's length to spare.
  claim left_at(vine, result.at, from, length) is some(left) and match result.cut {
    :leaving(stub) => stub == -left and stub > hair
    :whole => not (left < -hair)
      and if left > hair {
        every at in 0..from { not is_just_under(vine, at, result.at) }
      }
  }

  // The length doesn't run out any nearer to the tip.
  claim every at in result.at + 1..=from {
    if left_at(vine, at, from, length) is some(left) { left > hair }
  }

  // No stem is left longer than it was.
  claim if length >= 0.0 and result.cut is :leaving(stub) {
    0.0 < stub <= vine.part(result.at).length
  }

  var at = from, to_go = length
  while to_go > hair {
    invariant identical(left_at(vine, at, from, length), some(to_go))
    invariant if length == 0.0 { at == from }
    invariant if length >= 0.0 and to_go < 0.0 { -to_go <= vine.part(at).length }

    prove every each in 0..from {
      if is_just_under(vine, each, at) { vine.below[at] == each }
    } by {
      neighbors.walk_down_goes_back(vine.symbols, each + 1, 0)
    }

    below = vine.below[at] else break
    if vine.above[below] != at { break }  // That part is on the shoot that bears this one.
    proof survey.grows_from_is_transitive(vine, from, at, below)
    prove every each in below + 1..at { left_at(vine, each, from, length) is none } by {
      none_is_skipped(vine, each, at, from, length)
    }

    at = below
    to_go -= vine.part(at).length
  }

  Site { at, cut: if to_go < -hair { :leaving(-to_go) } else { :whole } }
}
