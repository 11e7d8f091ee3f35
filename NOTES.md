# Notes

## What must always hold
1. Every part grows from last week's plant. None sees what another became this week.
2. A part's neighbors are the next parts down and up its stem, whatever side branches lie between.
3. A cut removes exactly what's beyond it. The rest of the plant stays as it was, where it was.
4. The same seed grows the same plant.
5. Plans are compared fairly: a cut on one shoot doesn't change the luck that another grows by. What a
   `chance` or a `random` in a rule or a signal rolls for a part doesn't depend on which others the part
   tried, and nor does the luck of the parts that it grows. Separate rolls are independent. Moving a test
   without `random` within an `and` or an `or` never changes a roll.
6. The counts are true of the plant that's drawn.
7. A vine and its mirror image have the same cover.
8. A step never spends one of its choices on a part that an earlier choice takes off.
9. A vine with too many parts or side branches stops the command. However its brackets nest, no vine takes
   much more memory to grow than one at the limits.
10. A variant grows, on every seed, exactly as that plan would if it were written out by hand.
11. No plan that's within a search's limits and left off its list outranks one that's on it.
12. A search doesn't hold every variant's plant in memory.
13. Pinching one tip back takes just that length off its shoot, or all of the shoot if it's shorter.
    Only on a shoot that's kilometers long may rounding move the cut.

## Other rules

### Growing
- A part has age 0 in the week that it appears. Rules read last week's plant, so they first see it at
  age 0, and a cut in that same later week sees it at age 1.
- `-> nothing` drops just that part, and what was above it moves down. Only a cut takes what's beyond.
- Turning one stem moves what's beyond it, but doesn't turn it.
- All parts but stems are points, whatever size they're drawn.

### Formulas and luck
- Numbers that agree to ten digits are equal, and one less the other is 0. A `height` or an `across` within
  a millionth of a centimeter of 0 is 0. So `0.1 + 0.2 = 0.3`, as on paper.
- In a formula, `50%` is just 0.5, even beside `height`. A trellis's size, a trim's height and a pinch's
  length can't be percentages.
- A formula may nest 200 deep.
- A `where`, like any condition, is read from left to right, and an `and` or an `or` stops once it knows its
  answer. A mistake in a test that's skipped never stops the command. One that's reached does, even behind
  a roll that can't matter, and even if a later test would have settled the answer.
- Adding a `chance` or a `random` changes the rolls of those written after it: in the signals, in the
  start, or in the rules for the same kind of part. Adding a plan changes none. In a `where`, only a settled
  `and` or `or` saves a roll, however deep it is, so `random(0, 1) < 0.5 * order` uses one even on the main
  stem. A `random` that's reached but can't matter is tried without using up its roll.

### Cutting
- A step reads its `where`, its rank and its `back` once, before it cuts anything. The `where` narrows the
  parts before the rank picks among them. A step that finds nothing to cut does nothing.
- If a pinch back chooses two tips on one shoot, only the lower cut is made. A length of a millionth of a
  centimeter or less is a plain pinch. A branch that's written before a shoot's first part isn't on that
  shoot, and stays when it goes whole.
- A trim takes all that's beyond the crossing, even what has grown back onto the trellis.

### Counts and drawings
- The trellis's edges belong to it, to within a millionth of a centimeter, and below the root is beyond it.
  A stem runs along a line of cover's grid if all of it that's on the trellis is as near as that to the line.
- Tips and flowers are counted whether or not they're on the trellis. A branch with no stem and no tip isn't
  a shoot.
- Bloom counts week 0, and each later week after its cuts.
- With `--runs`, the drawings are of the first seed.
- The terminal's sketch leaves out leaves.

### Plans and tries
- A plan's name has to be on the same line as the word `plan`.
- A try's name is spelled as a value's is. In a `where` it can take a `%`, as its number could, but it can't
  follow `above.` or `below.`. If a try is called `back`, then `pinch back highest` reads it as the count.
- A try's range is written in digits, and its `every` comes before its `after`. `every` counts from the
  start of the range, whatever `after` leaves out.
- A variant has one name, so `twice/02/6` is unknown. So is a variant that was left out.

### What stops a command
- A chance outside 0% to 100%, a negative length, a division by zero or a number too large to hold stops
  the command, with no output but the message. So does a vine with too many parts or side branches, and if
  a week passes both limits, either may be named. The starting plant is week 0.
- `compare` and `search` stop at the first plan and seed that goes wrong, and name them. That may be
  `unpruned`, or a plan that a search's limit has already dropped, since every seed is still grown. It may be
  a variant that goes wrong only as it grows, as `where height / n > 5` does when `n` is 0.
