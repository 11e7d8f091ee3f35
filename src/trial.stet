// Tries one plan on several seeds, and counts what each season came to.
import ./counts { Counts }
import ./garden { Garden }
import ./pruning { Plan }
import ./season
import ./survey { Survey }

pub type Runs = Int where it >= 1

pub data Outcome {
  last_week: Counts,
  cuts: Int,   // in the whole season
  bloom: Int,  // each week's flowers, added up
}

// The seeds count up from the garden's.
pub fn last_seed(setup: Garden, runs: Runs) -> u64 { u64(setup.seed) + u64(runs - 1) }

// Returns an outcome for each seed. No plant is kept, but the first seed's goes to `show`.
pub fn run(setup: Garden, plan: Plan, runs: Runs, show: fn(take Survey)) -> List<Outcome>
    uses nothing {
  var outcomes = List<Outcome>()
  for seed in u64(setup.seed)..=last_seed(setup, runs) {
    var cuts = 0, bloom = 0
    last = season.run(setup, plan, seed, week => {
      cuts += week.cuts
      bloom += counts.count_kind(week.vine.symbols, :flower)
    })

    outcomes.push(Outcome { last_week: counts.of(last.vine, setup.trellis), cuts, bloom })
    if outcomes.size == 1 { show(last.vine) }
  }

  outcomes
}
