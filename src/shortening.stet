// Where the cut goes when a shoot is taken back by a length.
import ./cutting { Cut }
import ./survey { Survey }
import ./trellis { hair }

// A cut, and the position of the part that it's made in.
pub data Site { at: Int, cut: Cut }

// Measures `length` centimeters down from the foot of the part at `from`, as far as its own shoot
// goes. With no length, the cut takes that part whole.
pub fn site(vine: Survey, from: Int, length: F64) -> Site {
  var at = from, to_go = length
  while to_go > hair {
    below = vine.below[at] else break
    if vine.above[below] != at { break }  // That part is on the shoot that bears this one.
    at = below
    to_go -= vine.part(at).length
  }

  Site { at, cut: if to_go < -hair { :leaving(-to_go) } else { :whole } }
}
