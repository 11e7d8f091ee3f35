// Reads a garden, grows a plan and collects what grew, for tests of whole seasons.
import ./garden { Garden }
import ./plant { Part }
import ./pruning { Plan }
import ./season { Week }
import ./survey { Survey }

// Every week of a season, from week 0.
pub fn grow(setup: Garden, plan: Plan, seed: u64 = 1) -> List<Week> {
  var weeks = List<Week>()
  last = season.run(setup, plan, seed, week => weeks.push(week))
  expect last.number == weeks.size - 1
  weeks
}

// This is `unpruned` if the file has no plan.
pub fn last_plan(setup: Garden) -> Plan {
  setup.catalog.first_variants().last() else panic("there's always a plan")
}

// Every week of the file's last plan.
pub fn weeks_of(text: Str, seed: u64 = 1) -> List<Week> {
  setup = garden.parse(text)
  grow(setup, last_plan(setup), seed)
}

// What each of the file's plans leaves at the end of the season.
pub fn final_vines(text: Str, seed: u64 = 1) -> List<Survey> {
  setup = garden.parse(text)
  setup.catalog.first_variants().map(plan => season.run(setup, plan, seed, _ => {}).vine)
}

// The same for its last plan alone.
pub fn final_vine(text: Str, seed: u64 = 1) -> Survey {
  setup = garden.parse(text)
  season.run(setup, last_plan(setup), seed, _ => {}).vine
}

pub fn parts(week: Week) -> List<Part> {
  week.vine.symbols.filter_map(symbol => if symbol is :part(part) { some(part) } else { none })
}
