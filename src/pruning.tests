import random
import ./plant { Part, Plant, Symbol }
import ./samples { scene_of, spelled, spelling }

fn prune(take symbols: Plant, action: Action) -> Pruned {
  vine = Survey(symbols)
  step = Step { line: 1, schedule: Schedule { first: 1, last: 1 }, action }
  var dice = Dice()
  step.carry_out(scene_of(vine, width: 30.0, height: 20.0), edit dice)
}

fn outcome(letters: Str, action: Action) -> Text {
  pruned = prune(spelled(letters), action)
  "{spelling(pruned.left.symbols)} by {pruned.cuts}"
}

test "a schedule repeats from its first week, up to its last" {
  schedule = Schedule { first: 3, last: 7, interval: 2 }
  expect [1, 2, 3, 4, 5, 6, 7, 8, 9].filter(week => schedule.includes(week)) == [3, 5, 7]
}

test "parts are chosen by kind, condition and rank" {
  vine = "S[T]S[T]ST"
  on_the_side = Condition.compare(:measure([], :order), :more, :constant(0.0))
  tips = Selection { kind: :tip }
  expect outcome(vine, :remove(tips)) == "SSS by 3"
  expect outcome(vine, :remove(Selection { ..tips, only: (:lowest, 2) })) == "SSST by 2"
  expect outcome(vine, :remove(Selection { ..tips, only: (:highest, 9) })) == "SSS by 3"
  expect outcome(vine, :remove(Selection { ..tips, only: (:highest, 1), condition: on_the_side }))
    == "S[T]SST by 1"
  expect outcome(vine, :remove(Selection { ..tips, only: (:oldest, Int.max_value()) }))
    == "SSS by 3"
  expect outcome(vine, :remove(Selection { kind: :flower })) == "S[T]S[T]ST by 0"
}

test "the oldest parts go first, wherever they are" {
  var vine: Plant = []
  for age in [2, 7, 0, 5] {
    vine.append([:open, :part(Part { kind: :bud, age }), :close])
  }

  left = prune(vine, :remove(Selection { kind: :bud, only: (:oldest, 2) })).left.symbols
  expect left.filter_map(symbol => if symbol is :part(bud) { some(bud.age) } else { none })
    == [2, 0]
}

fn stem(length: F64, angle: F64) -> Symbol { :part(Part { kind: :stem, length, angle }) }

test "a stem is as high as its far end, even when it hangs" {
  // The first branch runs from 0 up to 18, and the last from 10 down to 4.
  vine: Plant = [:open, stem(18.0, 0.0), :close, stem(10.0, 0.0), :open, stem(6.0, 180.0), :close]
  stems = Selection { kind: :stem }
  expect spelling(prune(vine, :remove(Selection { ..stems, only: (:highest, 1) })).left.symbols)
    == "S[S]"
  expect spelling(prune(vine, :remove(Selection { ..stems, only: (:lowest, 1) })).left.symbols)
    == "[S]S"
}

test "the two lowest stems may both be on one shoot, if it droops" {
  (angle, left) = each((80.0, "SS"), (100.0, "S[S]S[SSS]"))
  side: Plant = [:open, stem(10.0, angle), stem(10.0, angle), stem(10.0, angle), :close]
  node = [stem(20.0, 0.0)] + side
  on_the_side = Condition.compare(:measure([], :order), :equal, :constant(1.0))
  lowest = Selection { kind: :stem, only: (:lowest, 2), condition: on_the_side }
  expect spelling(prune(node + node, :remove(lowest)).left.symbols) == left
}

test "a tie goes to the part that branches off first" {
  expect outcome("S[T]ST", :remove(Selection { kind: :tip, only: (:oldest, 1) })) == "SST by 1"
}

fn pinch_back(back: F64, only: (Rank, Count)? = none) -> Action {
  :remove(Selection { kind: :tip, only, back })
}

test "pinching back leaves a stub that's the same stem, with nothing on it" {
  old_stem = Part { kind: :stem, age: 3, length: 10.0, angle: 30.0, values: [7.0], luck: 9 }
  pruned = prune([Symbol.part(old_stem)] + spelled("[F]ST"), pinch_back(14.0))
  expect pruned.left.symbols == [:part(Part { ..old_stem, length: 6.0 })] and pruned.cuts == 1
}

test "two tips on one shoot are pinched back to the lower cut, and not by twice the length" {
  only = each(none, some((Rank.lowest, 2)))
  pruned = prune([stem(40.0, 0.0)] + spelled("TST"), pinch_back(15.0, only))
  expect pruned.left.symbols == [stem(25.0, 0.0)] and pruned.cuts == 1
}

test "a tip that an earlier choice's cut takes off is passed over" {
  // The tips are 10, 30 and 40 cm up. The leader's cut is below the second only if it's over 10.
  vine = "S[ST]SS[ST]ST"
  expect outcome(vine, pinch_back(10.0, (:highest, 2))) == "S[ST]SS by 2"
  expect outcome(vine, pinch_back(11.0, (:highest, 2))) == "SSS by 2"
}

test "a tip that's passed over makes no cut, though it would have been lower" {
  expect outcome("S[T]S[F]STST", pinch_back(20.0, (:highest, 2))) == "SS[F] by 2"
}

test "a later choice may cut below an earlier one, and they count as one cut" {
  expect outcome("SS[ST]ST", pinch_back(15.0, (:lowest, 2))) == "SS by 1"
}

// The length of the shoot that's written around `at`, found by its brackets alone.
fn shoot_length(symbols: [Symbol], at: Int) -> F64 {
  var shoots = List<Int>(), open: List<Int> = [-1]
  for position, symbol in symbols {
    if symbol is :open { open.push(position) }
    shoots.push(open[open.size - 1])
    if symbol is :close { _ = open.pop() }
  }

  var total = 0.0
  for position, symbol in symbols {
    if shoots[position] == shoots[at] and symbol is :part(part) { total += part.length }
  }

  total
}

test "pinching one tip back takes just that length off its shoot, or all of it" (seed: u64) {
  var dice = random.new(seed)
  (bearer, shoot) = (samples.tangle(edit dice), samples.tangle(edit dice))
  back = 100.0 * dice.float()

  // The oldest tip ends a side shoot of the first plant.
  tip: Plant = [:part(Part { kind: :tip, age: 1 }), :close]
  vine = bearer + [Symbol.open] + shoot + tip
  left = prune(vine, pinch_back(back, (:oldest, 1))).left.symbols
  remaining = if left.size > bearer.size { shoot_length(left, bearer.size) } else { 0.0 }
  expect (remaining - max(shoot_length(vine, bearer.size) - back, 0.0)).abs() <= hair
  expect left[..bearer.size] == bearer[..]
}

test "a trim cuts through a stem where it crosses the edge" {
  pruned = prune(spelled("S[SSST]S[F]SST"), :trim_to_trellis)
  expect spelling(pruned.left.symbols) == "S[SS]S[F]" and pruned.cuts == 2
  expect pruned.left.symbols[3] is :part(stub) and stub.length == 5.0
  expect prune(pruned.left.symbols, :trim_to_trellis).cuts == 0
}

test "a trim to a height leaves the sides alone" {
  expect outcome("S[SSST]S[F]ST", :trim_to_height(12.0)) == "S[SSST]S by 1"
  expect outcome("ST", :trim_to_height(0.0)) == " by 1"
}

test "a trim to a height leaves a stub that reaches just that high" {
  (angle, stub_length) = each((0.0, 3.0), (60.0, 6.0), (-60.0, 6.0))
  pruned = prune([stem(10.0, 0.0), stem(40.0, angle)], :trim_to_height(13.0))
  expect pruned.left.symbols is [_, :part(stub)] and (stub.length - stub_length).abs() < 1.0e-9
  expect prune(pruned.left.symbols, :trim_to_height(13.0)).cuts == 0
}

test "a trim takes what has grown back past the edge" {
  arch: Plant = [stem(30.0, 0.0), stem(25.0, 180.0), :part(Part { kind: :tip })]
  expect prune(arch, each(Action.trim_to_trellis, :trim_to_height(20.0))).left.symbols
    == [stem(20.0, 0.0)]
}

test "a step that can't be worked out is reported with its line" {
  broken = Condition.compare(:chain(:week, [(:over, :constant(0.0))]), :less, :week)
  expect outcome("ST", :remove(Selection { kind: :tip, condition: broken })) fails Fault {
    line: 1,
    problem: :divided_by_zero,
  }
}
