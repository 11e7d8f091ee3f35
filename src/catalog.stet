// A garden's plans as they're written, and their variants. A variant is made by reading its plan's
// steps again, with a number for each try's name. So it goes through just the checks that it would
// if it were written out by hand, and comes to the same steps.
import ./pruning { Plan, Step }
import ./reader { Reader }
import ./steps
import ./tries { Try }

// `text` is what follows the word `week`.
pub data WrittenStep { line: Int, text: Text }

// A plan with no tries has one combination, and its one variant has the plan's own name.
pub data WrittenPlan { name: Text, tries: List<Try> = [], steps: List<WrittenStep> = [] }

// One combination of one plan, by their positions. Its variant may turn out to be left out.
pub data Candidate { plan: Size, combination: Size }

pub type Catalog {
  pub readonly plans: List<WrittenPlan>,
  names: List<(Text, Size)>,  // the values and signals, as in a Reader
  firsts: List<Candidate>,    // where each plan's first variant is, which can take long to find
}

// Every variant of the plan at this position is left out.
pub data NoVariant { plan: Size }

pub fn Catalog.new(take plans: List<WrittenPlan>, take names: List<(Text, Size)>) -> Catalog {
  var made = Catalog { plans, names, firsts: [] }
  for plan in 0..made.plans.size {
    // Only a try's numbers can leave a variant out, so a plan with none needn't be read again.
    is_closed = made.plans[plan].tries.is_empty()
    candidates = made.candidates_of(plan)
    first = candidates.first_where(each => is_closed or made.variant(each) is not none)
      else fail NoVariant { plan }
    made.firsts.push(first)
  }

  made
}

pub fn Catalog.candidates_of(self, plan: Size) -> List<Candidate> {
  List.filled_by(@plans[plan].combinations(), combination => Candidate { plan, combination })
}

pub fn Catalog.all_candidates(self) -> List<Candidate> {
  List.filled_by(@plans.size, plan => @candidates_of(plan)).join([])
}

// All of a plan's candidates, or for a name such as `twice/2/6`, just that one.
pub fn Catalog.candidates_called(self, name: Str) -> List<Candidate> {
  (plan_name, numbers) = name.cut('/')
  index = @plans.find_where(plan => plan.name == plan_name) else return []
  plan = @plans[index]
  @candidates_of(index).filter(candidate => {
    numbers is none
      or tries.combination(plan.tries, candidate.combination) is some(own)
        and plan.variant_name(own) == name
  })
}

// Returns none if the variant is left out.
pub fn Catalog.variant(self, candidate: Candidate) -> Plan? {
  plan = @plans[candidate.plan]
  numbers = try tries.combination(plan.tries, candidate.combination)
  var tried = Map<Text, Int?>()
  for at, each in plan.tries { tried[each.name] = numbers[at] }

  var written_out = List<Step>()
  for step in plan.steps {
    var reader = Reader { ..Reader(step.text), names: @names, tried }

    // The step was read once with its numbers open, so a mistake now is down to these numbers.
    written_out.push(steps.read_step(edit reader, step.line) catch _ { return none })
  }

  Plan { name: plan.variant_name(numbers), steps: written_out }
}

pub fn Catalog.first_variant(self, candidates: [Candidate]) -> Plan? {
  for candidate in candidates {
    if @variant(candidate) is some(plan) { return plan }
  }

  none
}

// Each plan's first variant, in the order written.
pub fn Catalog.first_variants(self) -> List<Plan> {
  @firsts.map(first => @variant(first) else panic("a variant that was found can be read again"))
}

fn WrittenPlan.combinations(self) -> Int {
  tries.count_combinations(@tries) else panic("a file with too many combinations is refused")
}

fn WrittenPlan.variant_name(self, numbers: [Int]) -> Text {
  @name + numbers.map(number => "/{number}").join("")
}
