// The `vine` command. This is the only module that reads or writes anything.
import cli
import io
import system
import ./garden { Garden, Natural }
import ./pruning { Plan }
import ./report { Report }
import ./search { Terms }
import ./season
import ./shortlist { Goal, Limits, Top }
import ./size { PartLimit }
import ./trial { Runs }

// Grows a model vine by the rules in a garden file, and prunes it by the file's plans.
data Options {
  seed: Natural?,                                 // use this seed, and not the file's
  weeks: Natural?,                                // grow for this many weeks, and not the file's
  svg: cli.File?,                                 // also draw a picture, in this file
  max_parts: PartLimit = size.default_max_parts,  // allow so many parts, and twice the branches
  command: Command,
}

type Command =
  | grow(file: cli.File, Grow)        // follow one plan, week by week
  | compare(file: cli.File, Compare)  // set every plan side by side
  | search(file: cli.File, Search)    // try every plan and variant, and list the best

data Grow {
  plan: Text = "unpruned",  // the plan or variant to follow
}

data Compare {
  runs: Runs = 1,  // average over this many seeds
}

data Search {
  runs: Runs = 1,        // average over this many seeds
  plan: Text?,           // try only this plan's variants, or this one variant
  goal: Goal = :cover,   // what to rank the plans by
  max_beyond: Natural?,  // drop a plan with more shoots beyond at the end, on any seed
  max_cuts: Natural?,    // drop a plan with more cuts in the season, on any seed
  top: Top = 10,         // list this many plans
}

Options is cli.Cli { command as "COMMAND" }
Grow is cli.Cli { plan as "--plan NAME" }
Search is cli.Cli { plan as "--plan NAME", goal as "--by" }

data Failure { exit_code: u8, message: Text }

const mistake_in_garden: u8 = 1
const bad_request: u8 = 2
const output_lost: u8 = 3

fn refuse_to_overwrite(garden_file: Path, picture_file: Path) {
  is_same = io.is_same_file(garden_file, picture_file) catch e {
    fail Failure { exit_code: bad_request, message: "{e}" }
  }

  if is_same {
    fail Failure { exit_code: bad_request, message: "--svg would overwrite the garden file" }
  }
}

fn read_garden(file: cli.File, options: Options) -> Garden {
  if options.svg is some(picture_file) { refuse_to_overwrite(file.path(), picture_file.path()) }
  text = io.read_text(file.path()) catch e {
    fail Failure { exit_code: bad_request, message: "{e}" }
  }

  // Some editors begin a file with a byte-order mark.
  setup = garden.parse(text.trim_prefix("\u{feff}")) catch e {
    fail Failure {
      exit_code: mistake_in_garden,
      message: "line {e.line}, column {e.column}: {e.message}",
    }
  }

  Garden {
    ..setup,
    seed: options.seed else setup.seed,
    weeks: options.weeks else setup.weeks,
    max_parts: options.max_parts,
  }
}

fn find_plan(setup: Garden, name: Str) -> Plan {
  setup.catalog.first_variant(setup.catalog.candidates_called(name))
    else fail no_such_plan(setup, name)
}

fn no_such_plan(setup: Garden, name: Str) -> Failure {
  names = setup.catalog.plans.map(plan => plan.name)
  (plan_name, _) = name.cut('/')
  message: Text = if names.any(each => each == plan_name) {
    "plan `{plan_name}` has no variant called `{name}`"
  } else {
    "there's no plan called `{name}`, only {names.join(", ")}"
  }

  Failure { exit_code: bad_request, message }
}

fn search_report(setup: Garden, asked: Search, wants_picture: Bool) -> Report {
  candidates = if asked.plan is some(name) {
    setup.catalog.candidates_called(name)
  } else {
    setup.catalog.all_candidates()
  }

  limits = Limits { shoots_beyond: asked.max_beyond, cuts: asked.max_cuts }
  terms = Terms { runs: asked.runs, goal: asked.goal, limits, top: asked.top }
  found = search.run(setup, candidates, terms)
  if asked.plan is some(name) and found.tried == 0 { fail no_such_plan(setup, name) }
  report.leaders(setup, found, terms, wants_picture)
}

fn make_report(options: Options) -> Report {
  wants_picture = options.svg is not none
  match options.command {
    :grow(file, grow) => {
      setup = read_garden(file, options)
      report.diary(setup, find_plan(setup, grow.plan), wants_picture)
    }
    :compare(file, compare) =>
      report.comparison(read_garden(file, options), compare.runs, wants_picture)
    :search(file, asked) => search_report(read_garden(file, options), asked, wants_picture)
  }
}

fn save_picture(path: Path, svg: Str) {
  io.save_or_print(path, add => add(svg)) catch e {
    fail Failure { exit_code: output_lost, message: "the picture wasn't saved: {e}" }
  }
}

fn run(options: Options) {
  made = make_report(options) catch season.Stopped(stop) {
    place: Text = if stop.line is some(line) { "line {line}: " } else { "" }
    fail Failure {
      exit_code: mistake_in_garden,
      message: "{place}{stop.reason}, in week {stop.week} of plan {stop.plan} with seed {stop.seed}",
    }
  }

  if options.svg is some(file) and made.svg is some(svg) { save_picture(file.path(), svg) }
  io.with_stdout(add => add(made.printout)) catch e {
    fail Failure { exit_code: output_lost, message: "the output is incomplete: {e}" }
  }
}

fn main() -> u8 {
  options = cli.read<Options>("vine") catch e { return cli.report(e) }
  run(options) catch failure {
    return io.report(failure.exit_code, "vine: {system.unquoted_line(failure.message)}")
  }

  0
}
