// Which of the parts that fit a step it takes.
import ./neighbors
import ./ranking { Count, Rank, is_ascending }
import ./shortening { site }
import ./survey { Survey }

// Whether the way down to the root from `at` passes through `other`.
spec fn is_beyond(vine: Survey, at: Int, other: Int) -> Bool {
  decreases at
  claim if result { other < at }

  below = neighbors.walk_down(vine.symbols, at, 0) else return false
  below == other or is_beyond(vine, below, other)
}

pub spec fn takes_off(vine: Survey, cut: Int, at: Int) -> Bool {
  at == cut or is_beyond(vine, at, cut)
}

// With no rank, parts have their turns in the order that they're written.
pub spec fn is_sooner(vine: Survey, only: (Rank, Count)?, at: Int, other: Int) -> Bool {
  if only is some((rank, _)) { rank.prefers(vine, at, other) } else { at < other }
}

// Takes the parts at these positions in turn until it has enough, and passes over any that an
// earlier one's cut takes off. Each cut is `back` centimeters down from its part.
pub fn choose(vine: Survey, fitting: [Int], only: (Rank, Count)?, back: F64) -> List<Int> {
  proved require is_ascending(fitting)
  proved require every at in fitting { vine.symbols.get(at) is some(:part(_)) }
  claim every at in result { fitting.has(at) }
  claim if only is some((_, count)) { result.size <= count }

  // The choices are in order, and none is spent on a part that an earlier one takes off.
  claim every later, at in result {
    every earlier in 0..later {
      is_sooner(vine, only, result[earlier], at)
        and not takes_off(vine, site(vine, result[earlier], back).at, at)
    }
  }

  // A part is left out only if an earlier choice takes it off, or enough others outrank it.
  claim every spared in fitting {
    result.has(spared)
      or (any at in result {
        takes_off(vine, site(vine, at, back).at, spared) and is_sooner(vine, only, at, spared)
      })
      or only is some((_, count))
        and result.size == count
        and every at in result { is_sooner(vine, only, at, spared) }
  }

  turns = if only is some((rank, _)) { rank.sorted(vine, fitting) } else { copy fitting }
  var chosen = List<Int>(), gone = List.filled(vine.symbols.size, 0)
  for at in turns {
    if only is some((_, count)) and chosen.size == count { break }
    if gone[at] > 0 { continue }
    chosen.push(at)
    mark_gone(edit gone, vine, site(vine, at, back).at)
  }

  chosen
}

// What a cut takes off is written in one run, which starts at the cut. For each symbol that's been
// taken off, `gone` says how long a run is known to start there, so that no run is walked twice.
// For any other it has 0.
fn mark_gone(edit gone: List<Int>, vine: Survey, cut: Int) {
  var at = cut + 1
  while vine.below.get(at) is some(some(bearer)) and bearer >= cut {
    gone[at] = max(gone[at], 1)
    at += gone[at]
  }

  gone[cut] = at - cut
}
