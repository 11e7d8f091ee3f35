// Pruning plans: when to cut, and where.
import random { Rng }
import ./cutting { Cut, Pruned }
import ./formula { Condition, Fault, Scene }
import ./plant { Kind }
import ./survey { Place, Survey }
import ./trellis

pub data Plan { name: Text, steps: List<Step> = [] }
pub data Step { line: Int, schedule: Schedule, action: Action }

pub data Schedule { first: Int, last: Int, interval: Int = 1 }
  where 1 <= first <= last and interval >= 1

pub type Action = remove(Selection) | trim_to_trellis | trim_to_height(F64)
pub type Rank = highest | lowest | oldest

// The parts of one kind that meet the condition, or with `only`, just so many of them.
pub data Selection { kind: Kind, only: (Rank, Int)? = none, condition: Condition? = none }

pub fn Schedule.includes(self, week: Int) -> Bool {
  @first <= week <= @last and (week - @first) % @interval == 0
}

// The dice for one week's cuts. Each part has its own, which move on only when a step rolls for
// that part. If they went by a step's place in the plan, one more step would change every shoot's
// luck.
pub data Dice { rolled: Map<u64, Rng> = Map() }  // by the part's luck

pub fn Step.carry_out(self, scene: Scene, edit dice: Dice) -> Pruned uses nothing {
  cuts = match @action {
    :remove(selection) => selection.cuts(scene, edit dice) catch problem {
      fail Fault { line: @line, problem }
    }
    :trim_to_trellis => trim(scene.survey, place => scene.trellis.exit(place.foot, place.end))
    :trim_to_height(height) =>
      trim(scene.survey, place => trellis.exit_above(height, place.foot, place.end))
  }

  cutting.prune(scene.survey, cuts)
}

fn Selection.cuts(self, scene: Scene, edit dice: Dice) -> List<Cut?> {
  var chosen = List<Int>()
  for at, symbol in scene.survey.symbols {
    :part(part) = symbol else continue
    if part.kind != @kind { continue }
    if @condition is some(condition) and not dice.test(condition, scene, at) { continue }
    chosen.push(at)
  }

  if @only is some((rank, count)) and count < chosen.size {
    chosen.sort_by(at => rank.key(scene.survey, at))
    chosen.truncate(count)
  }

  var cuts: List<Cut?> = List.filled(scene.survey.symbols.size, none)
  for at in chosen { cuts[at] = :whole }
  cuts
}

// Whether the condition holds for the part at `at`.
fn Dice.test(edit self, condition: Condition, scene: Scene, at: Int) -> Bool {
  luck = scene.survey.part(at).luck
  before = @rolled.get(luck) else first_dice(luck, scene.week)
  var own = copy before
  holds = condition.holds(scene, at, edit own)

  // Most conditions roll nothing, and then there's nothing to keep.
  if next_roll(own) != next_roll(before) { @rolled[luck] = own }
  holds
}

fn next_roll(dice: Rng) -> u64 {
  var ahead = copy dice
  ahead.next()
}

// These are apart from the dice that the part grows by.
fn first_dice(luck: u64, week: Int) -> Rng {
  var source = random.stream(~luck, week)
  random.new(source.next())
}

// The part with the smallest key is cut first.
fn Rank.key(self, vine: Survey, at: Int) -> F64 {
  match self {
    :highest => -vine.places[at].end.y
    :lowest => vine.places[at].end.y
    :oldest => -F64(vine.part(at).age)
  }
}

// Cuts each stem at the fraction of its length that `exit` gives.
fn trim(vine: Survey, exit: fn(Place) -> F64?) -> List<Cut?> {
  var cuts: List<Cut?> = List.filled(vine.symbols.size, none)
  for at, symbol in vine.symbols {
    if symbol is :part(part) and exit(vine.places[at]) is some(fraction) {
      cuts[at] = if fraction > 0.0 { :leaving(part.length * fraction) } else { :whole }
    }
  }

  cuts
}
