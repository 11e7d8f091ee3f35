// Which plans a search keeps, and how it ranks them.
import ./trial { Outcome }

pub type Goal = cover | flowers | bloom
pub type Top = Int where it >= 1

// The most that's allowed on any one seed.
pub data Limits { shoots_beyond: Int? = none, cuts: Int? = none }

// Every plan is grown from the same seeds, so their totals rank just as their exact means do.
pub data Score { is_kept: Bool, goal: Int, cuts: Int }

pub fn Goal.of(self, outcome: Outcome) -> Int {
  match self {
    :cover => outcome.last_week.cover
    :flowers => outcome.last_week.flowers
    :bloom => outcome.bloom
  }
}

pub fn Score.new(outcomes: [Outcome], goal: Goal, limits: Limits) -> Score {
  // A plan is dropped just if some seed goes over a limit.
  claim result.is_kept == not any outcome in outcomes {
    (limits.shoots_beyond is some(most) and outcome.last_week.shoots_beyond > most)
      or (limits.cuts is some(most) and outcome.cuts > most)
  }

  claim result.cuts == outcomes.sum(outcome => outcome.cuts)
  claim result.goal == match goal {
    :cover => outcomes.sum(outcome => outcome.last_week.cover)
    :flowers => outcomes.sum(outcome => outcome.last_week.flowers)
    :bloom => outcomes.sum(outcome => outcome.bloom)
  }

  Score {
    is_kept: outcomes.all(outcome => limits.allow(outcome)),
    goal: outcomes.sum(outcome => goal.of(outcome)),
    cuts: outcomes.sum(outcome => outcome.cuts),
  }
}

fn Limits.allow(self, outcome: Outcome) -> Bool {
  meets_limit(outcome.last_week.shoots_beyond, @shoots_beyond) and meets_limit(outcome.cuts, @cuts)
}

fn meets_limit(count: Int, limit: Int?) -> Bool { limit is not some(most) or count <= most }

spec fn outranks(scores: [Score], at: Int, other: Int) -> Bool {
  a = scores.get(at) else return false
  b = scores.get(other) else return false
  if a.goal != b.goal {
    a.goal > b.goal
  } else if a.cuts != b.cuts {
    a.cuts < b.cuts
  } else {
    at < other
  }
}

// The positions of the best plans that are kept, best first.
pub fn best(scores: [Score], top: Top) -> List<Int> {
  claim result.size == min(top, scores.count(score => score.is_kept))
  claim every at in result { 0 <= at < scores.size and scores[at].is_kept }
  claim every later in 0..result.size {
    every earlier in 0..later { outranks(scores, result[earlier], result[later]) }
  }

  // The gardener never misses a better plan than one that she's shown.
  claim every other, score in scores {
    not score.is_kept or result.has(other) or every at in result { outranks(scores, at, other) }
  }

  var kept = List<Int>()
  for at, score in scores {
    invariant every each in kept { 0 <= each < at and scores[each].is_kept }
    invariant kept.all_distinct(each => each)

    if score.is_kept { kept.push(at) }
  }

  var ranked = kept.sorted_by(at => (-scores[at].goal, scores[at].cuts, at))
  prove ranked.all_distinct(at => at)
  prove every at in ranked { 0 <= at < scores.size and scores[at].is_kept }
  prove every later in 0..ranked.size {
    every earlier in 0..later { outranks(scores, ranked[earlier], ranked[later]) }
  }

  prove every at, score in scores { not score.is_kept or ranked.has(at) }
  ranked.truncate(top)
  ranked
}
