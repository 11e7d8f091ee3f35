// Which of the parts that fit a step it takes.
import ./neighbors { skipping_after, walk_down }
import ./plant { Symbol }
import ./ranking { Count, Rank, is_ascending }
import ./shortening { site }
import ./survey { Survey, grows_from, takes_off }

part proofs/choosing

// With no rank, parts have their turns in the order that they're written.
pub spec fn is_sooner(vine: Survey, only: (Rank, Count)?, at: Int, other: Int) -> Bool {
  if only is some((rank, _)) { rank.prefers(vine, at, other) } else { at < other }
}

// Takes the parts at these positions in turn until it has enough, and passes over any that an
// earlier one's cut takes off. Each cut is `back` centimeters down from its part.
pub fn choose(vine: Survey, fitting: [Int], only: (Rank, Count)?, back: F64) -> List<Int> {
  proved require is_ascending(fitting)
  proved require every at in fitting { vine.symbols.get(at) is some(:part(_)) }
  claim every at in result { fitting.has(at) }
  claim if only is some((_, count)) { result.size <= count }

  // The choices are in order, and none is spent on a part that an earlier one takes off.
  claim every later, at in result {
    every earlier in 0..later {
      is_sooner(vine, only, result[earlier], at)
        and not takes_off(vine, site(vine, result[earlier], back).at, at)
    }
  }

  // A part is left out only if an earlier choice takes it off, or enough others outrank it.
  claim every spared in fitting {
    result.has(spared)
      or (any at in result {
        takes_off(vine, site(vine, at, back).at, spared) and is_sooner(vine, only, at, spared)
      })
      or only is some((_, count))
        and result.size == count
        and every at in result { is_sooner(vine, only, at, spared) }
  }

  turns = if only is some((rank, _)) { rank.sorted(vine, fitting) } else { copy fitting }
  var chosen = List<Int>(), gone = List.filled(vine.symbols.size, 0)
  for turn, at in turns {
    invariant every each in chosen { turns[..turn].has(each) }
    invariant every each, run in gone {
      (run > 0) == any choice in chosen { takes_off(vine, site(vine, choice, back).at, each) }
    }

    invariant every spared in turns[..turn] {
      chosen.has(spared) or any each in chosen {
        takes_off(vine, site(vine, each, back).at, spared) and is_sooner(vine, only, each, spared)
      }
    }

    prove every each in chosen {
      every later in turns[turn..] { is_sooner(vine, only, each, later) }
    }

    if only is some((_, count)) and chosen.size == count { break }
    if gone[at] > 0 { continue }
    chosen.push(at)
    mark_gone(edit gone, vine, site(vine, at, back).at)
  }

  chosen
}

// What a cut takes off is written in one run, which starts at the cut. For each symbol that's been
// taken off, `gone` says how long a run is known to start there, so that no run is walked twice.
// For any other it has 0.
fn mark_gone(edit gone: List<Int>, vine: Survey, cut: Int) {
  proved require are_runs(vine, gone) and 0 <= cut < gone.size
  claim are_runs(vine, gone)
  claim every at, run in gone {
    (run > 0) == ((old gone)[at] > 0 or takes_off(vine, cut, at))
  }

  var at = cut + 1
  while vine.below.get(at) is some(some(bearer)) and bearer >= cut {
    invariant cut < at <= gone.size and are_runs(vine, gone)
    invariant every each in cut + 1..at { grows_from(vine, each, cut) }
    invariant every each, run in gone { (run > 0) == ((old gone)[each] > 0 or cut < each < at) }

    gone[at] = max(gone[at], 1)
    prove every each in at..at + gone[at] { grows_from(vine, each, cut) } by {
      survey.grows_from_is_transitive(vine, each, at, cut)
    }

    at += gone[at]
  }

  prove every each in at..gone.size { not grows_from(vine, each, cut) } by {
    run_is_unbroken(vine, cut, at, each)
  }

  gone[cut] = at - cut
}
