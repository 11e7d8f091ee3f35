import ./counts { Counts }

fn outcome(shoots_beyond: Int, cuts: Int) -> Outcome {
  Outcome { last_week: Counts { tips: 1, flowers: 2, shoots_beyond, cover: 30 }, cuts, bloom: 400 }
}

test "a score totals the goal and the cuts" {
  (goal, total) = each((Goal.cover, 60), (Goal.flowers, 4), (Goal.bloom, 800))
  expect Score([outcome(0, 1), outcome(5, 2)], goal, Limits {})
    == Score { is_kept: true, goal: total, cuts: 3 }
}

test "one seed over a limit drops a plan, whatever its mean" {
  outcomes = [outcome(0, 0), outcome(3, 0), outcome(0, 6), outcome(0, 0)]
  expect Score(outcomes, :cover, Limits { shoots_beyond: 3, cuts: 6 }).is_kept
  expect not Score(outcomes, :cover, Limits { shoots_beyond: 2 }).is_kept
  expect not Score(outcomes, :cover, Limits { cuts: 5 }).is_kept
}

fn kept(goal: Int, cuts: Int) -> Score { Score { is_kept: true, goal, cuts } }

test "the highest goal is first, then the fewest cuts, then the earliest" {
  scores = [kept(5, 2), Score { ..kept(9, 0), is_kept: false }, kept(5, 1), kept(6, 9), kept(5, 1)]
  expect best(scores, Int.max_value()) == [3, 2, 4, 0]
  expect best(scores, 2) == [3, 2]
  expect best(scores[1..2], 10).is_empty() and best([], 1).is_empty()
}
