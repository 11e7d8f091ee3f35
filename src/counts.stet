// What the gardener counts on a vine.
import ./brackets { depth }
import ./plant { Kind, Part, Symbol }
import ./survey { Survey }
import ./trellis { Trellis, grid_size }

pub data Counts {
  tips: Int,
  flowers: Int,
  shoots_beyond: Int,
  cover: Int,  // the percentage of the trellis's cells that stems cover
}

spec fn sticks_out(vine: Survey, frame: Trellis, at: Int) -> Bool {
  vine.symbols.get(at) is some(:part(part))
    and part.kind is :stem | :tip
    and not (frame.holds(vine.places[at].foot) and frame.holds(vine.places[at].end))
}

// Whether a part sticks out on the way down from just before `at`. The walk passes over side
// branches as `walk_down` does, but ends at the foot of its own.
spec fn sticks_out_lower(vine: Survey, frame: Trellis, at: Int, skipping: Int) -> Bool {
  decreases at

  if at <= 0 or at > vine.symbols.size { return false }
  match vine.symbols[at - 1] {
    :part(_) => (skipping == 0 and sticks_out(vine, frame, at - 1))
      or sticks_out_lower(vine, frame, at - 1, skipping)
    :close => sticks_out_lower(vine, frame, at - 1, skipping + 1)
    :open => skipping > 0 and sticks_out_lower(vine, frame, at - 1, skipping - 1)
  }
}

// Each such shoot has just one part that's its first to stick out. This counts those before `end`.
spec fn shoots_that_stick_out(vine: Survey, frame: Trellis, end: Int) -> Int {
  range_list(0, end)
    .count(at => sticks_out(vine, frame, at) and not sticks_out_lower(vine, frame, at, 0))
}

pub fn of(vine: Survey, frame: Trellis) -> Counts {
  claim result.tips == vine.symbols.count(symbol => symbol is :part(Part { kind: :tip, .. }))
  claim result.flowers == vine.symbols.count(symbol => symbol is :part(Part { kind: :flower, .. }))
  claim result.shoots_beyond == shoots_that_stick_out(vine, frame, vine.symbols.size)

  Counts {
    tips: count_kind(vine.symbols, :tip),
    flowers: count_kind(vine.symbols, :flower),
    shoots_beyond: count_shoots_beyond(vine, frame),
    cover: measure_cover(vine, frame),
  }
}

pub fn count_kind(symbols: [Symbol], kind: Kind) -> Int {
  symbols.count(symbol => symbol is :part(part) and part.kind == kind)
}

// A shoot is the main stem or one side branch, apart from the branches that it bears. It counts
// once if any of its stems or its tip is beyond the trellis, so a leaf or a flower alone isn't one.
fn count_shoots_beyond(vine: Survey, frame: Trellis) -> Int {
  claim never panics
  claim result == shoots_that_stick_out(vine, frame, vine.symbols.size)

  proof brackets.never_closes_early(vine.symbols)
  var total = 0, is_counted = false, outer = List<Bool>()
  for at, symbol in vine.symbols {
    invariant depth(vine.symbols[..at]) == outer.size

    // `is_counted` is about the shoot that `at` is on, and `outer` about those that it branches
    // from.
    invariant total == shoots_that_stick_out(vine, frame, at)
    invariant is_counted == sticks_out_lower(vine, frame, at, 0)
    invariant every level in 0..outer.size {
      outer[level] == sticks_out_lower(vine, frame, at, outer.size - level)
    }

    match symbol {
      :open => outer.push(replace(edit is_counted, false))
      :close => is_counted = outer.pop() else panic("a plant's brackets are balanced")
      :part(part) => if not is_counted
          and part.kind is :stem | :tip
          and vine.places[at].is_outside(frame) {
        is_counted = true
        total += 1
      }
    }
  }

  total
}

// A cell that a stem runs through counts whole. Any other counts a half for each side that a stem
// runs along, up to one whole. A half that's left over is rounded up.
fn measure_cover(vine: Survey, frame: Trellis) -> Int {
  var is_covered = [[false; 2 * grid_size + 1]; 2 * grid_size + 1]
  for at, symbol in vine.symbols {
    if symbol is :part(part) and part.kind is :stem {
      for patch in frame.patches(vine.places[at].foot, vine.places[at].end) {
        is_covered[patch.across][patch.up] = true
      }
    }
  }

  var halves = 0
  for x in 1..2 * grid_size by 2 {
    for y in 1..2 * grid_size by 2 {
      sides = [
        is_covered[x - 1][y],
        is_covered[x + 1][y],
        is_covered[x][y - 1],
        is_covered[x][y + 1],
      ]
      halves += if is_covered[x][y] { 2 } else { min(sides.count(side => side), 2) }
    }
  }

  halves.ceil_div(2) * 100 / (grid_size * grid_size)
}
