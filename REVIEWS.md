# Reviews

## 2027-01-09, at 259d2f7
Three bugs, each of which needs an unusual garden. None showed in an ordinary one.

### What was tried
- 20,000 generated gardens without luck, against a model written for this review. They had signals, nested
  branches, stems of no length, hanging shoots, ranks, trims and pinches back. Every week's counts matched.
- 12,000 damaged copies of the example, with huge and tiny numbers, odd text and missing ends, through all
  three commands. Each ran or was refused, with no panic, no hang and no bad number in its picture.
- Tries named `back`, `where`, `every` and so on, against the same plan written out. Five rolls of one
  part over 200,000 seeds, which came up together as often as independent ones should.
- `--svg` onto the garden file, directly and through links, and onto a folder, a device and standard output.
  Odd options, 3,000 weeks, 20,000 plans, and shoots of 900,000 stems.
- The example's picture is well-formed XML. There was no browser to see it in.

### Bugs, worst first
**1. A runaway vine can take many gigabytes before it's stopped.** Run `vine compare` on:

    trellis 90 by 120 weeks 60 start Tip
    rule Tip when week <= 19 or week = 40 -> [Tip] [Tip]
    rule Tip -> [self]

- Right: it stops in week 40 "before it takes much more memory than one at the limit" (NOTES.md, rule 9).
  Without the last line, it has the same number of parts in every week, and stops at 650 MB.
- Seen: it stops in week 40, at 5.5 GB. Without `or week = 40`, it stays at 524,288 parts and is never
  stopped, though its memory keeps growing: 10.8 GB and 49 s by week 60.

**2. Inside an `if`, the order of an `and` changes a later step's luck.** Run `vine compare` on:

    trellis 90 by 120 weeks 1 start Tip
    plan a
      week 1: pinch where height > (if order = 1 and random(0, 1) < 0.5 then 20 else 40)
      week 1: pinch where random(0, 1) < 0.5
    plan b
      week 1: pinch where height > (if random(0, 1) < 0.5 and order = 1 then 20 else 40)
      week 1: pinch where random(0, 1) < 0.5

- Right: both plans keep the tip, as the second step does alone on seed 1. The tip is of order 0, and
  NOTES.md says "The roll isn't used up if the tests without `random` settle the answer, in whatever order
  they're written."
- Seen: `a` has 1 tip and 0 cuts, and `b` has 0 tips and 1 cut. They differ on five of seeds 1 to 6.

**3. On a shoot that's kilometers long, rounding moves a pinch's cut.** Run `vine compare` on:

    trellis 90 by 120 weeks 18
    start Stem(length = 1) [Flower] Stem(length = 10.3) Tip
    rule Stem when length > 1 -> self Stem(length = length)
    plan p
      week 18: pinch back 2700083.2

- Right: `p` keeps its flower. There are 262,144 stems of 10.3 cm above it, which is just 2,700,083.2 cm.
  So the length ends at a stem's foot, and "what's below it stays, with the side branches there" (README.md).
- Seen: `p` has 0 flowers. 80,000 stems of 10.1 cm go wrong too, and 100,000 of 0.1 cm don't. No terrace
  has such a shoot, so the owner may prefer to state a limit.

### For the owner to decide
- **An old picture outlives a search that keeps no plan.** With `--svg best.svg` and limits that drop every
  plan, the search prints `kept: 0` and exits with 0. An earlier search's `best.svg` stays, and nothing says
  that it wasn't redrawn. Should the command say so?
- **A hanging stem's `height` is that of its lowest point.** README.md calls it the "upper end", but it's the
  end that's farther along the shoot. So `cut Stem where order = 1 and height > 30` spares a side stem that
  droops from 50 cm to 11 cm. Is that the height that a gardener means?
- **Asking for every tip by rank can take less than asking with no rank.** On
  `Stem(length = 20) Tip Stem(length = 20) Tip`, `pinch 2 highest back 25` leaves 15 cm, while
  `pinch back 25` and `pinch 2 lowest back 25` leave nothing. This is a case of the open question in NOTES.md.
- **`grow --svg` has no limit of its own.** A vine of about half the part limit, grown for 24 weeks, took
  1.8 GB and wrote a picture of 390 MB. Should so large a picture be refused?

## 2027-01-09, second review, at 5bde430
Two small bugs, neither of which showed in an ordinary garden. The code hasn't changed since the review
above, so its bugs and questions stand. This one looked at luck, at the commands' agreement, and at files.

### What was tried
- 3,000 generated gardens with luck and open plans. `search`'s cells, order and `won-tied-lost`, and
  `compare`'s rows, matched `grow` on each seed. So did each week's picture, in its caption, tips, flowers
  and red stems. Each garden's mirror image had the same counts.
- The 1,500 of those with no `back` gave the same search as the program from before pinching back (78b9153).
- Pairs of rolls, on 20,000 parts: in two weeks, of a parent and child, of siblings, of a signal and a rule,
  of a rule and a step, and of two steps. They came up together as often as independent ones should.
- Odd line ends and spaces, a file cut short or given twice, a garden from a pipe, and pictures into a pipe,
  a dangling link and a private file. The largest seed, try and `--top`.
- Files with 800,000 starting parts, 300,000 nested branches, 100,000 rules or 100,000 steps each took under
  4 s. A search of 100,000 variants of the example took 10 s and 15 MB.
- The pictures still haven't been seen, as there's nothing here that draws an SVG.

### Bugs, worst first
**1. If lines end in a carriage return alone, a comment silently swallows the rest of the file.** Run:

    printf 'trellis 90 by 120 weeks 2\rstart Tip # a seedling\rrule Tip -> Stem(length = 10) self\rplan a week 1: pinch\r' > g.vine
    vine compare g.vine

- Right: `unpruned` has 2% cover and `a` has 1%, as they do if the comment is taken out, since "line breaks
  and indents are free" (README.md). Refusing the file would do too.
- Seen: exit code 0, `unpruned` with 0% cover, and no plan `a`. Few editors save such a file today, and
  Windows's line ends are fine.

**2. With two `random`s in one `where`, the order of an `and` changes that step's own cuts.** This is like
bug 2 of the review above, but needs no `if` and no later step. Run `vine compare` on:

    trellis 90 by 120 weeks 1 start Tip
    plan a
      week 1: pinch where (order = 1 and random(0, 1) < 0.9) or random(0, 1) < 0.5
    plan b
      week 1: pinch where (random(0, 1) < 0.9 and order = 1) or random(0, 1) < 0.5

- Right: both keep the tip, as `pinch where random(0, 1) < 0.5` does on seed 1. The tip is of order 0, and
  NOTES.md says that `random(0, 1) < 0.5 and order = 1` "uses a roll only of the parts of order 1", in
  whatever order the tests are written.
- Seen: `a` has 1 tip and 0 cuts, and `b` has 0 tips and 1 cut. They differ on five of seeds 1 to 6, though
  their means over 1,000 seeds agree. README.md does warn that a step's first `random` can change its
  second's roll, so the owner may prefer to narrow the rule in NOTES.md.

### For the owner to decide
- **A mistyped `--svg` folder throws away a finished search.** `vine search FILE --svg nodir/x.svg` does all
  its work, and then exits with 3 and prints no table. Should it print the table anyway, or refuse at once?
- **A mean that ends in a half is rounded either way.** With `start Bud rule Bud chance 40% -> Flower`, one
  week and `--runs 20`, a mean of 0.25 flowers (`--seed 17`) prints as 0.3, and so does 0.35 (`--seed 15`).
  0.15 prints as 0.1, and 0.45 as 0.5. Ranks aren't affected. Should halves go up, as on paper?
- **`cut 2 lowest Stem where order = 1` can take just one side shoot,** though README.md says that it takes
  two. If the lower shoot droops, as three stems at an angle of 100 do, both choices go to its last two
  stems, and the other shoot stays. That follows the rule for ranks. Should the example say "rising" shoots?
- **A step after the season's end is ignored without a word.** With `weeks 4`, a plan of `week 40: pinch`
  is just `unpruned` under another name. That suits `--weeks`, but hides a typo. Should the command say so?
