// A garden's plans as they're written, and their variants. A variant is made by reading its plan's
// steps again, with a number for each try's name. So it goes through just the checks that it would
// if it were written out by hand, and comes to the same steps.
import ./pruning { Plan, Step }
import ./reader { Reader }
import ./steps
import ./tries { Try }

// `text` is what follows the word `week`.
pub data WrittenStep { line: Int, text: Text }

// A plan with no tries has one combination, and its one variant has the plan's own name.
pub data WrittenPlan {
  name: Text,
  tries: List<Try> = [],
  combinations: Int = 1,
  steps: List<WrittenStep> = [],
}

// `names` is the values and signals, as in a Reader.
pub data Catalog { plans: List<WrittenPlan>, names: List<(Text, Size)> }

// One combination of one plan, by their positions. Its variant may turn out to be left out.
pub data Candidate { plan: Size, combination: Size }

pub fn Catalog.candidates_of(self, plan: Size) -> List<Candidate> {
  List.filled_by(@plans[plan].combinations, combination => Candidate { plan, combination })
}

pub fn Catalog.all_candidates(self) -> List<Candidate> {
  List.filled_by(@plans.size, plan => @candidates_of(plan)).join([])
}

// All of a plan's candidates, or for a name such as `twice/2/6`, just that one.
pub fn Catalog.candidates_called(self, name: Str) -> List<Candidate> {
  (plan_name, numbers) = name.cut('/')
  index = @plans.find_where(plan => plan.name == plan_name) else return []
  plan = @plans[index]
  @candidates_of(index).filter(candidate => {
    numbers is none
      or tries.combination(plan.tries, candidate.combination) is some(own)
        and plan.variant_name(own) == name
  })
}

// Returns none if the variant is left out.
pub fn Catalog.variant(self, candidate: Candidate) -> Plan? {
  plan = @plans[candidate.plan]
  numbers = try tries.combination(plan.tries, candidate.combination)
  var tried = Map<Text, Int?>()
  for at, each in plan.tries { tried[each.name] = numbers[at] }

  var written_out = List<Step>()
  for step in plan.steps {
    var reader = Reader { ..Reader(step.text), names: @names, tried }

    // The step was read once with its numbers open, so a mistake now is down to these numbers.
    written_out.push(steps.read_step(edit reader, step.line) catch _ { return none })
  }

  Plan { name: plan.variant_name(numbers), steps: written_out }
}

pub fn Catalog.first_variant(self, candidates: [Candidate]) -> Plan? {
  for candidate in candidates {
    if @variant(candidate) is some(plan) { return plan }
  }

  none
}

fn WrittenPlan.variant_name(self, numbers: [Int]) -> Text {
  @name + numbers.map(number => "/{number}").join("")
}
