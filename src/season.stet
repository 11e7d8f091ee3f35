// Grows a garden's vine week by week, under one plan.
import ./formula { Fault, Problem, Scene }
import ./garden { Garden }
import ./luck { Luck }
import ./plant { Part, Plant }
import ./pruning { Plan }
import ./rolls { Dice }
import ./size { Tally, TooMany }
import ./survey { Survey, TooLong }

// The vine at the end of a week, after it has grown and been cut. Week 0 is the starting plant.
pub data Week { number: Int, vine: Survey, cuts: Int }

// Why a season couldn't go on.
pub data Stopped { plan: Text, seed: u64, week: Int, line: Int?, reason: Text }

// Shows each week to `visit`, and returns the last. Since it uses no port, it can't read a clock, a
// file or the system's random numbers, so the same seed grows the same plant.
pub fn run(setup: Garden, plan: Plan, seed: u64, visit: fn(Week)) -> Week uses nothing {
  var number = 0
  last = {
    var week = sow(setup, seed)
    visit(week)
    while number < setup.weeks {
      number += 1
      week = week.next(setup, plan)
      visit(week)
    }

    week
  } catch cause {
    (line, reason): (Int?, Text) = match cause {
      Fault(fault) => (some(fault.line), fault.problem.message)
      TooLong(_) => (none, "the vine is too long to measure")
      TooMany(what) => (none, what.message(setup.max_parts))
    }

    fail Stopped { plan: plan.name, seed, week: number, line, reason }
  }

  last
}

// The starting plant sprouts from a bud at the root, as if by a rule.
fn sow(setup: Garden, seed: u64) -> Week {
  claim if succeeds {
    result.vine.symbols.count(symbol => symbol is :part(_)) <= setup.max_parts
      and result.vine.symbols.count(symbol => symbol is :open) <= 2 * setup.max_parts
  }

  bud = Part { kind: :bud, values: setup.values }
  pot = Week { number: 0, vine: Survey([:part(bud)]), cuts: 0 }
  seedling = setup.start.replacement.sprout(bud, pot.scene(setup), 0, Luck(seed, 0)) catch problem {
    fail Fault { line: setup.start.line, problem }
  }

  var tally = Tally()
  tally.add(seedling, setup.max_parts)
  Week { ..pot, vine: Survey(seedling) }
}

fn Week.next(self, setup: Garden, plan: Plan) -> Week {
  number = @number + 1
  grown = setup.rules.grow(Scene { ..@scene(setup), week: number }, setup.max_parts)
  var week = Week { number, vine: Survey(grown), cuts: 0 }, dice = Dice()
  for step in plan.steps {
    if not step.schedule.includes(number) { continue }
    pruned = step.carry_out(week.scene(setup), edit dice)
    week.cuts += pruned.cuts
    week.vine = pruned.left
  }

  week
}

fn Week.scene(self, setup: Garden) -> Scene {
  Scene { survey: @vine, trellis: setup.trellis, week: @number }
}
