// Tries many plans on the same seeds, to find the best.
import ./catalog { Candidate }
import ./garden { Garden }
import ./pruning { Plan }
import ./shortlist { Goal, Limits, Score, Top }
import ./trial { Runs }

pub data Terms { runs: Runs, goal: Goal, limits: Limits, top: Top }

// `listed` has the best first.
pub data Findings { tried: Int, kept: Int, listed: List<Plan> }

// Only a score is held for each variant, so that a long search takes little memory.
pub fn run(setup: Garden, candidates: [Candidate], terms: Terms) -> Findings uses nothing {
  var tried = List<Candidate>(), scores = List<Score>()
  for candidate in candidates {
    plan = setup.catalog.variant(candidate) else continue
    tried.push(candidate)
    scores.push(Score(trial.run(setup, plan, terms.runs, _ => {}), terms.goal, terms.limits))
  }

  Findings {
    tried: tried.size,
    kept: scores.count(score => score.is_kept),
    listed: shortlist.best(scores, terms.top).map(at => {
      setup.catalog.variant(tried[at]) else panic("a variant that was tried can be read again")
    }),
  }
}
