// Pruning plans: when to cut, and where.
import ./choosing
import ./cutting { Cut, Pruned }
import ./formula { Condition, Fault, Scene }
import ./plant { Kind }
import ./ranking { Count, Rank, is_ascending }
import ./rolls { Dice }
import ./shortening { site }
import ./survey { Place, Survey }
import ./trellis { hair }

pub data Plan { name: Text, steps: List<Step> = [] }
pub data Step { line: Int, schedule: Schedule, action: Action }

pub data Schedule { first: Int, last: Int, interval: Int = 1 }
  where 1 <= first <= last and interval >= 1

pub type Action = remove(Selection) | trim_to_trellis | trim_to_height(F64)

// The parts of one kind that meet the condition, or with `only`, just so many of them.
pub data Selection {
  kind: Kind,
  only: (Rank, Count)? = none,
  back: F64 = 0.0,  // how many centimeters down its shoot from each part the cut is made
  condition: Condition? = none,
}

pub fn Schedule.includes(self, week: Int) -> Bool {
  @first <= week <= @last and (week - @first) % @interval == 0
}

pub fn Step.carry_out(self, scene: Scene, edit dice: Dice) -> Pruned uses nothing {
  cutting.prune(scene.survey, @cuts(scene, edit dice))
}

fn Step.cuts(self, scene: Scene, edit dice: Dice) -> List<Cut?> {
  // A trim cuts every part that reaches past its edge, and no other.
  claim if @action is :trim_to_trellis {
    succeeds and every at, symbol in scene.survey.symbols {
      (result[at] is not none)
        == (symbol is :part(_) and scene.survey.places[at].is_outside(scene.trellis))
    }
  }

  claim if @action is :trim_to_height(height) {
    succeeds and every at, symbol in scene.survey.symbols {
      place = scene.survey.places[at]
      (result[at] is none)
        == (symbol is not :part(_)
          or place.foot.y <= height + hair and place.end.y <= height + hair)
    }
  }

  match @action {
    :remove(selection) => {
      fitting = selection.fitting(scene, edit dice) catch problem {
        fail Fault { line: @line, problem }
      }

      selection.cuts(scene.survey, fitting)
    }
    :trim_to_trellis => trim(scene.survey, place => scene.trellis.exit(place.foot, place.end))
    :trim_to_height(height) =>
      trim(scene.survey, place => trellis.exit_above(height, place.foot, place.end))
  }
}

spec fn is_of_kind(vine: Survey, at: Int, kind: Kind) -> Bool {
  vine.symbols.get(at) is some(:part(part)) and part.kind == kind
}

// The positions of the parts that are of the right kind, and meet the condition.
fn Selection.fitting(self, scene: Scene, edit dice: Dice) -> List<Int> {
  claim if succeeds {
    is_ascending(result) and every at in result { is_of_kind(scene.survey, at, @kind) }
  }

  claim if @condition is none {
    succeeds and every at in 0..scene.survey.symbols.size {
      result.has(at) == is_of_kind(scene.survey, at, @kind)
    }
  }

  var found = List<Int>()
  for at, symbol in scene.survey.symbols {
    invariant every each in found { each < at and is_of_kind(scene.survey, each, @kind) }

    :part(part) = symbol else continue
    if part.kind != @kind { continue }
    if @condition is some(condition) and not dice.decide(condition, scene, at) { continue }
    found.push(at)
  }

  found
}

// Takes off the fitting parts, or with `only`, those of them that rank first.
fn Selection.cuts(self, vine: Survey, fitting: [Int]) -> List<Cut?> {
  proved require is_ascending(fitting) and every at in fitting { is_of_kind(vine, at, @kind) }
  claim result.size == vine.symbols.size

  // Each part that's chosen has its cut, and there are no others.
  spec choices = choosing.choose(vine, fitting, @only, @back)
  claim result.count(cut => cut is not none) == choices.size
  claim every at in choices {
    identical(result[site(vine, at, @back).at], some(site(vine, at, @back).cut))
  }

  claim every at, cut in result {
    cut is none or any choice in choices { site(vine, choice, @back).at == at }
  }

  var cuts: List<Cut?> = List.filled(vine.symbols.size, none)
  chosen = choosing.choose(vine, fitting, @only, @back)
  for done, choice in chosen {
    invariant cuts.size == vine.symbols.size and cuts.count(cut => cut is not none) == done
    invariant every at, cut in cuts {
      cut is none or any each in chosen[..done] { site(vine, each, @back).at == at }
    }

    found = site(vine, choice, @back)

    // An earlier cut in the same part would have taken this choice off.
    prove cuts[found.at] is none
    cuts[found.at] = found.cut
  }

  cuts
}

// Cuts each stem at the fraction of its length that `exit` gives.
fn trim(vine: Survey, exit: fn(Place) -> F64?) -> List<Cut?> {
  var cuts: List<Cut?> = List.filled(vine.symbols.size, none)
  for at, symbol in vine.symbols {
    if symbol is :part(part) and exit(vine.places[at]) is some(fraction) {
      cuts[at] = if fraction > 0.0 { :leaving(part.length * fraction) } else { :whole }
    }
  }

  cuts
}
