# Growing and Pruning on Paper

`vine` lets a gardener try out pruning plans before she cuts anything. You describe a trellis, the rules
that your vine grows by, and the plans that you have in mind. It grows a model vine under each plan, week by
week, and shows how each one fills the trellis.

The main rules of growing, cutting and counting are proved, and the rest of the program is tested.
[The last section](#whats-proved-and-whats-tested) says which is which.

## Your first comparison
You write all of that in a garden file. This one is examples/first.vine:

    trellis 80 by 40   # width and height in cm, with the root at the bottom middle
    weeks 6

    start Tip

    # Each week a tip adds a stem, with a bud on either side.
    rule Tip -> Stem(length = 10) [Bud(angle = angle - 50)] [Bud(angle = angle + 50)] self

    # A bud wakes if its stem has nothing above it. One that stays asleep flowers in time.
    rule Bud when below.above is nothing -> Tip
    rule Bud when age >= 2 -> Flower

    plan pinch-early
      week 2: pinch

The vine starts as one growing tip. Each `rule` says what a part becomes in the next week, with side branches
in square brackets. The plan pinches the tip off in week 2. To see whether that helps, build the program and
compare the plans, from the top of this project:

    stet build -o tmp/vine
    tmp/vine compare examples/first.vine

It sketches each plan's vine in its last week, and counts what grew:

    Week 6, seed 1

    unpruned                                             pinch-early
                            ^
                            |
                            |
                            o
                            |
                            |
    :.......................o.......................:    :.........^...........................^.........:
    :                       |                       :    :          \\\                     ///          :
    :                       |                       :    :             \o                 o/             :
    :                       *                       :    :               \\             //               :
    :                       |                       :    :                 \o\       /o/                 :
    :                       |                       :    :                    \\   //                    :
    :                       *                       :    :                      \//                      :
    :                       |                       :    :                       |                       :
    :                       |                       :    :                       |                       :
    :                       *                       :    :                       *                       :
    :                       |                       :    :                       |                       :
    :                       |                       :    :                       |                       :
    :.......................|.......................:    :.......................|.......................:

    ^ tip   * flower   o bud   : trellis

    plan         tips  flowers  shoots beyond  cover %  cuts
    unpruned        1        6              1       10     0
    pinch-early     2        2              0       19     1

Left alone, the vine runs straight up and over the top. Pinched, it forks, stays on the trellis and covers
nearly twice as much of it, but it has fewer flowers. *Shoots beyond* counts the shoots that have left the
trellis, and *cover* is the share of the trellis that the stems fill.

To try an idea of your own, add another plan to the file, such as `plan pinch-late week 3: pinch`, and
compare again.

## Going further
### Vines that grow by chance
A rule can leave things to chance, as those for the butterfly pea in examples/shankhapushpa.vine do. A number
called the *seed* decides that luck, so the same seed always grows the same plant. One seed may be lucky, so
`--runs` averages over many. `--svg` also draws every plan, in a picture that a browser opens:

    tmp/vine compare examples/shankhapushpa.vine --runs 100 --svg tmp/plans.svg

After the sketches, it prints each count's mean, with the least and the most that any seed gave:

    Mean (least-most) of seeds 1 to 100
    plan                  tips      flowers  shoots beyond       cover %        cuts
    unpruned         1.0 (1-1)    5.3 (1-9)      1.0 (1-1)  12.8 (11-16)   0.0 (0-0)
    pinch-once       3.0 (3-3)  11.1 (6-17)      2.3 (1-3)  32.1 (23-39)   1.0 (1-1)
    pinch-twice     7.3 (3-11)   8.6 (3-15)      2.9 (1-5)  39.2 (25-50)   4.0 (4-4)
    pinch-and-trim   4.1 (1-8)  10.9 (5-21)      0.0 (0-0)  39.3 (23-50)  6.1 (4-10)

### Following one plan
`grow` follows one plan, and counts each week. Its picture shows every week:

    tmp/vine grow examples/shankhapushpa.vine --plan pinch-twice --svg tmp/weeks.svg

### Searching for the best plan
A plan can [leave its numbers open](#open-plans), and each way to fill them in is a *variant*. `search` tries
every plan and every variant on the same seeds, and lists the best. This search asks when two pinches should
come, before a final trim:

    tmp/vine search examples/shankhapushpa-search.vine --runs 100 --top 3

It finds that weeks 6 and 7 give the most cover:

    Plans tried: 73, kept: 73, best by cover

    Mean (least-most) of seeds 1 to 100
    plan            tips      flowers  shoots beyond       cover %        cuts         bloom  won-tied-lost
    two/6/7    3.1 (0-5)  13.1 (6-20)      0.0 (0-0)  44.5 (34-54)   3.5 (2-6)  48.1 (30-68)        0-100-0
    two/5/12  6.4 (3-10)    3.3 (0-8)      0.0 (0-0)  44.1 (33-54)  8.2 (6-11)   22.5 (9-35)        42-7-51
    two/4/12  6.0 (3-11)    3.5 (0-7)      0.0 (0-0)  42.8 (27-53)  8.0 (5-10)  34.1 (13-48)        33-9-58

*Bloom* is the season's display: the sum of the flowers column that `grow` prints. `won-tied-lost` counts
the seeds on which a row's goal is above, equal to and below the first row's. Here the runner-up wins
nearly as often as it loses, so the lead in cover means little. Plans rank by the goal's exact mean, then
by fewer cuts, and then in the order written, with `unpruned` first.

| Option | What it does |
|-|-|
| `--by cover`, `flowers` or `bloom` | sets the goal, which is cover unless it's given |
| `--plan NAME` | tries only that plan's variants, or that one plan or variant |
| `--max-beyond N` | drops a plan that ends with more shoots beyond the trellis, on any seed |
| `--max-cuts N` | drops a plan that makes more cuts in the season, on any seed |
| `--top N` | lists that many rows, and not 10 |
| `--runs N` | averages over that many seeds |
| `--svg FILE` | draws the listed rows, on the first seed. If no plan is kept, it draws nothing, and leaves an older FILE alone |

## A garden file
A file needs a `trellis`, a number of `weeks` and a `start`. This one has values and signals too, with which
a tip holds back the buds below it:

    trellis 90 by 120   # width and height in cm, with the root at the bottom middle
    weeks 14
    seed 7              # 1 if it's left out

    value side = 1
    signal auxin = if self is Tip then 1 else 0.9 * above.auxin

    start Tip
    rule Tip -> Stem(length = 10) [Bud(angle = angle + 40 * side)] self(side = -side)
    rule Bud when below.auxin < 0.3 chance 70% -> Tip
    rule Bud when age >= 6 chance 20% -> Flower

    plan pinch-early
      week 3: pinch
      week 8 onward every 2: trim to trellis

Line breaks and indents are free, and `#` starts a comment. A line ends at a carriage return, a line feed
or the two together, and a file may mix them.

### Rules
The parts are `Tip`, `Bud`, `Stem`, `Leaf` and `Flower`. They're written from the root upward, with
each side branch in `[ ]` after the part that bears it.

Each week, every part is replaced by the first rule for its kind whose `when` holds and whose
`chance` comes up. Both are optional. If no rule applies, the part just gets a week older. After the
arrow, `self` keeps the part, a kind makes a new one of age 0, and `nothing` drops it.

A part's parentheses set its `angle` (in degrees clockwise from straight up), its `length` (which
only a stem has, and a new one needs), or a value or signal. A new part inherits the angle, values
and signals of the part that it grew from.

### Values and signals
Every part carries its own copy of each. A `value` stays as it is until a rule sets it. A `signal`
starts at 0, and is worked out afresh for every part each week. **Rules and signals read only last
week's plant,** so a signal that reads `above.auxin` travels down one part a week.

### Formulas
| Write | For |
|-|-|
| `age`, `length`, `angle`, or a name of yours | the part's own numbers |
| `height`, `across` | where it is, in cm above and to the right of the root. For a stem that's its far end, even when it hangs |
| `order` | how many brackets it's in: 0 on the main stem, 1 on a side branch, and so on |
| `outside` | whether any of it is beyond the trellis |
| `below.age`, `above.above.auxin` | any of those, of a neighbor. With no such neighbor, it's 0 or false |
| `self is Tip`, `below is not Stem`, `above is nothing` | what a part is |
| `week` | the week that's being grown, from 1 |
| `+ - * /`, `( )`, `60%`, `min(a, b)`, `max(a, b)`, `random(a, b)` | arithmetic |
| `< <= = != >= >`, `not`, `and`, `or`, `if … then … else …` | conditions |

`above` and `below` go along the stem, and skip side branches. Below the first part of a side branch
is the part that bears it, and above its last part there's nothing.

### Plans
There's always a plan called `unpruned`. A step's time is `week 3:`, `week 3 to 9:` or
`week 3 onward:`, and the last two may end with `every 2`. Cuts come after that week's growth, in the
order written, and each sees the plant as the one before left it. A step after the last week does nothing.

| Step | What it removes, with everything beyond it |
|-|-|
| `pinch` | every tip |
| `pinch 2 highest where order > 0` | some tips. You can also ask for the `lowest` or the `oldest` |
| `pinch back 15`, `pinch 2 highest back 20 where order > 0` | those tips, each with that many centimeters of its shoot |
| `cut Flower`, `cut 1 lowest Stem where height > 40` | parts of any kind, at their foot |
| `trim to trellis`, `trim to height 60` | the rest of each stem, from just where it crosses the edge |

`highest`, `lowest` and `oldest` choose one part at a time, and pass over any that an earlier choice
takes off, until they have enough or none is left. So `cut 2 lowest Stem where order = 1` takes two side
shoots if they rise. If one droops, both choices may go to its last two stems, and the other is left.
`cut 2 highest Stem` takes an upright vine's top two stems, in one cut.

`back` measures down from the tip, along the stems of its own shoot and around every bend, and leaves the
stem that it ends in as a stub. The rank and the `where` read the tip, and not the place of the cut.
- If the length ends at a stem's foot, to within a millionth of a centimeter, that stem goes whole, and
  what's below it stays, with the side branches there. Where stems of no length give a choice, the cut is
  the one nearest the tip. `back 0` is a plain pinch.
- A shoot that's shorter than the length goes whole, from its first part. The cut never goes on into the
  shoot that bears it.
- A rank passes over a tip that an earlier choice's cut takes off, even if that tip's own cut would have been
  lower. So `pinch 2 highest back 25` can take less from a vine with two tips than `pinch back 25` does.
- On a shoot that's kilometers long, rounding may move the cut.

### Open plans
Before its steps, a plan may name whole numbers to try, from 0 up:

    plan twice
      try a from 1 to 3
      try b from 2 to 6 every 2 after a
      week a: pinch
      week b: pinch

`every` and `after` are optional, and `after` keeps only numbers greater than an earlier try's. A name
belongs to its plan, and can stand wherever a step has a number: in its time, count, height, length or
`where`. It can't be the name of a value, a signal or another of the plan's tries.

Each combination is a *variant*, named by its numbers, as in `twice/2/6`, and the last try varies fastest.
One that would be refused if it were written out, such as `week 0` or `pinch 0 highest`, is left out. A
plan needs at least one variant, and may have 100,000 combinations before any are left out.
`grow --plan twice/2/6` follows that variant. `compare` and `grow --plan twice` take the first.

### Luck
Plans are compared on the same luck. Every part has its own roll, each week, for each `chance` and
`random` in the rules and signals, whichever others it tries. So a cut on one shoot doesn't change the
luck that another grows by.

The one limit is that a plan's `random`s share a part's rolls for the week, and take them in turn. So
if two steps use `random` in one week, or one step uses it twice, the first can change what the second
rolls. But an `and` or an `or` takes no roll when its tests without `random` settle its answer, wherever
they're written in it. So `random(0, 1) < 0.5 and order = 1` takes a roll only of the parts of order 1.

## The fine print
### Counts
`compare` and `search` total the season's cuts. Their tips, flowers, shoots and cover are those of the last
week. A cut that's beyond another of the same step isn't counted. A mean is rounded to one decimal, with
halves going up.

A *shoot* is the main stem or one side branch, and is *beyond* if any of it is off the trellis.
*Cover* divides the trellis into 10 by 10 cells. One that a stem runs through counts whole, and so does
one where a stem runs along the trellis's own edge. Any other counts a half for each of its sides that
some stem runs along, even partway, up to one whole. A plant's total is rounded up, before any average.

### Options for every command
| Option | What it does |
|-|-|
| `--seed N` | uses that seed, and not the file's |
| `--weeks N` | grows for that many weeks, and not the file's |
| `--svg FILE` | also draws a picture, in that file |
| `--max-parts N` | allows N parts, and twice as many side branches |

### Limits
A command stops, with no output and no picture, if the starting plant or a week's growth before its cuts has
more than 1,000,000 parts, or more than 2,000,000 side branches. `--max-parts` changes both limits. Each pair
of brackets is one side branch, unless there's no part anywhere inside it. Pictures have no size limit, and a
large vine's can come to hundreds of megabytes.

### Exit codes
The exit code is 1 for passing a limit or for a mistake in the garden file, 2 for a wrong option or a file
that can't be read, and 3 if the output can't be written. The picture is saved first, so if it can't be, no
table is printed.

## What's proved, and what's tested
The compiler checks a proved rule for every possible plant, while a test tries only some plants. Each rule
below is proved, apart from what it says is only tested. They all share three gaps:
- The pieces are proved one by one, and joining them is only tested. That's taking the right steps in the
  right weeks, and passing a step's parts from its `where` to its rank, and from there to the cutting.
- The proofs are about weeks that finish. That a season stops only for the reasons in NOTES.md is only tested.
- The geometry under them is only tested: where a stem of some length and angle ends, and whether a point
  is on the trellis.

These are the rules:
- **Brackets.** Whatever the file says, a plant's brackets stay balanced through all growing and
  cutting, so finding neighbors and counting shoots can't crash. Clearing away empty brackets keeps every
  part, both of its neighbors and its `order`.
- **Neighbors.** A part's neighbors are the first parts met by walking down and up its stem, past any
  side branches. That a formula reads the right neighbor is only tested.
- **Growing.** Next week's plant is each part's replacement, in order, and each of those is worked out
  from last week's plant alone. Which replacement the rules give is only tested.
- **Size.** Neither the starting plant nor a week's growth ever comes to more parts or more side branches
  than the limits. It's only tested that a vine within them isn't stopped. The memory that a vine takes was
  measured by hand.
- **Positions.** Each part starts where the one below it ends.
- **Cutting.** A cut removes the part that it's made in, or leaves a stub of it, and removes everything
  beyond. Every other part stays as it was, where it was, on the part that bore it. A step's count of cuts
  leaves out just those that are beyond another.
- **Choosing parts.** `pinch` and `cut` choose only parts of their kind, and with no `where`, they choose
  among all of those. Which parts a `where` lets through is only tested.
  - They choose in rank order, and no more than were asked for. A tie goes to the part that comes first
    when the plant is written out from its root, and that's also the order when there's no rank.
  - They pass over a part just if an earlier choice takes it off, or they already have enough.
  - Each choice gets its cut, and there are no others.
  - Heights within 0.000001 cm may count as tied. That they do, so that rounding doesn't pick the winner,
    is only tested.
- **Pinching back.** The cut is on the tip's own shoot, where the length runs out, to within 0.000001 cm.
  A shoot that's too short goes whole, no stub is longer than its stem was, and `back 0` cuts at the tip.
  - This is proved of the lengths as the computer rounds them. That they agree with lengths on paper is only
    tested, and on a shoot that's kilometers long, rounding can move the cut.
  - That a pinch with no rank takes as much as if it had passed over no tip is only tested.
- **Trimming.** A trim cuts every part that reaches past its edge, and no other. Within a kilometer of the
  root, the point that it picks to cut at is on the edge, to 0.00001 cm. It's only tested that the stub
  reaches that point, and that a stem which starts on the trellis's edge, as at the root, is cut where it
  leaves and not at its foot.
- **Counts.** A vine's counts of tips, flowers and shoots beyond the trellis are right. Cover, bloom and
  the season's total of cuts are only tested.
- **Searching.** Given each plan's counts on each seed, a plan is dropped just if some seed goes over a
  limit. The list has as many of the others as were asked for, or all of them, in rank order, and none
  that's left off outranks one that's on it. It's only tested that every variant is tried, that it's
  scored on its own counts, and that the printed rows are those of the plans that were chosen.

The compiler checks that a season can't read the clock, a file or the system's random numbers, so the
same file and seed grow the same plant. Tests hold a few seeds to what they grow today.

The rest is only tested:
- Whole seasons of generated gardens are compared each week with a separate model, part by part and in every
  count. The gardens have their own rules, angles, trims, pinches back, ranks and repeating steps. The model
  has no luck, so chances and `random` are tested by how often they come up.
- A variant grows, or is left out, just as if it were written out by hand. This is tried on generated open
  plans, and whole searches are compared with a model that writes each variant out. A search's memory was
  measured by hand.
- Rounding doesn't decide a comparison, a chance or a rank. Generated sums and shoots are checked against
  exact arithmetic.
- A cut on one shoot doesn't change another's luck, even if a signal from the cut makes it try more rolls.
  This is tried on generated rules and plans. Other tests check that separate rolls are independent.
- A `where` takes just the rolls that it needs, and moving a test without `random` changes none. This is tried
  on generated ones that nest in every way.
- A vine and its mirror image have the same cover. This is tried on generated vines.
- Drawings put each part in its place, and each drawing and row is of the plan, week and seed that it names.
  The SVG is checked as text, and not in a browser.
- Tests also cover reading the file and its line ends, formulas, averages and their rounding, and
  `won-tied-lost`, and check that the rest of the program doesn't crash.

As it runs, the program checks that each chance, length, division and very large number makes sense. It also
checks any index or sum that the compiler didn't prove safe.

To check all of this yourself, run `stet prove --thorough` and then `stet test --thorough --scripts`.
