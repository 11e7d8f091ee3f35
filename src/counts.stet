// What the gardener counts on a vine.
import ./brackets { depth }
import ./plant { Kind, Symbol }
import ./survey { Survey }
import ./trellis { Trellis, grid_size }

pub data Counts {
  tips: Int,
  flowers: Int,
  shoots_beyond: Int,
  cover: Int,  // the percentage of the trellis's cells that a stem runs through
}

pub fn of(vine: Survey, frame: Trellis) -> Counts {
  Counts {
    tips: count_kind(vine.symbols, :tip),
    flowers: count_kind(vine.symbols, :flower),
    shoots_beyond: count_shoots_beyond(vine, frame),
    cover: measure_cover(vine, frame),
  }
}

fn count_kind(symbols: [Symbol], kind: Kind) -> Int {
  symbols.count(symbol => symbol is :part(part) and part.kind == kind)
}

// A shoot is the main stem or one side branch, apart from the branches that it bears. It counts
// once if any of its stems or its tip is beyond the trellis, so a leaf or a flower alone isn't one.
fn count_shoots_beyond(vine: Survey, frame: Trellis) -> Int {
  claim never panics

  proof brackets.never_closes_early(vine.symbols)
  var total = 0, is_counted = false, outer = List<Bool>()
  for at, symbol in vine.symbols {
    invariant depth(vine.symbols[..at]) == outer.size

    match symbol {
      :open => outer.push(replace(edit is_counted, false))
      :close => is_counted = outer.pop() else panic("a plant's brackets are balanced")
      :part(part) => if not is_counted
          and part.kind is :stem | :tip
          and vine.places[at].is_beyond(frame) {
        is_counted = true
        total += 1
      }
    }
  }

  total
}

fn measure_cover(vine: Survey, frame: Trellis) -> Int {
  var covered = Set<Int>()
  for at, symbol in vine.symbols {
    if symbol is :part(part) and part.kind is :stem {
      covered.extend(frame.cells(vine.places[at].foot, vine.places[at].end))
    }
  }

  covered.size * 100 / (grid_size * grid_size)
}
