# Notes

## Open questions
- `pinch where random(0, 1) < 0.5 and 1 / length > 2 and order = 1` uses up no roll of a tip on the main
  stem. But it's still read from left to right, so on half of the seeds it reaches the division by zero, and
  stops the command. Should a mistake behind a roll that can't matter be passed over instead?

## What must always hold
1. Every part grows from last week's plant. None sees what another became this week.
2. A part's neighbors are the next parts down and up its stem, whatever side branches lie between.
3. A cut removes exactly what's beyond it. The rest of the plant stays as it was, where it was.
4. The same seed grows the same plant.
5. Plans are compared fairly: a cut on one shoot doesn't change the luck that another grows by. What a
   `chance` or a `random` in a rule or a signal rolls for a part doesn't depend on which others the part
   tried, and nor does the luck of the parts that it grows. Separate rolls are independent.
6. The counts are true of the plant that's drawn.
7. A vine and its mirror image have the same cover.
8. A step never spends one of its choices on a part that an earlier choice takes off.
9. A vine with too many parts or side branches stops the command. However its brackets nest, no vine takes
   much more memory to grow than one at the limits.
10. A variant grows, on every seed, exactly as that plan would if it were written out by hand.
11. No plan that's within a search's limits and left off its list outranks one that's on it.
12. A search doesn't hold every variant's plant in memory.
13. Pinching one tip back takes just that length off its shoot, or all of the shoot if it's shorter.
    Only on a shoot that's kilometers long may rounding move the cut.
14. Moving a test without `random` within an `and` or an `or` never changes a roll.

## Other rules
- The counts are of all the tips, all the flowers, and the shoots that reach beyond the trellis. Tips and
  flowers beyond it aren't counted apart.
- A part has age 0 in the week that it appears. Rules read last week's plant, so they first see it at
  age 0, and a cut in that same later week sees it at age 1.
- Adding a `chance` or a `random` changes the rolls of those written after it: in the signals, in the
  start, or in the rules for the same kind of part. Adding a plan changes none.
- Each part rolls its own `random` in a step's `where`, and a later step of that week gets its next
  roll, as does a second `random` in the same step. An `and` or an `or`, however deep, uses up no roll if
  its tests without `random` settle its answer.
  So `random(0, 1) < 0.5 and order = 1` uses a roll only of the parts of order 1.
  But `random(0, 1) < 0.5 * order` uses one of every part, even on the main stem.
- `and` and `or` are read from left to right, and stop once they know the answer. A mistake in a test
  that's skipped never stops the command. One that's reached does, even if a later test would have settled
  the answer. A `random` on the way to it is then tried without using up its roll.
- `-> nothing` drops just that part, and what was above it moves down. Only a cut takes what's beyond.
- An angle is from straight up, so turning one stem moves what's beyond it, but doesn't turn it.
- The trellis's edges belong to it, to within a millionth of a centimeter. Below the root is beyond it.
- A stem runs along a line of cover's grid if all of it that's on the trellis is within a millionth of a
  centimeter of that line.
- A trim takes all that's beyond the crossing, even what has grown back onto the trellis.
- All parts but stems are points, whatever size they're drawn. A branch with no stem and no tip isn't
  a shoot.
- `where` narrows the parts before `highest`, `lowest` or `oldest` picks among them. Both are read once,
  before the step cuts anything. Heights within a millionth of a centimeter tie. A step that finds
  nothing to cut does nothing.
- A pinch's length is measured before the step cuts anything, so if it chooses two tips on one shoot,
  only the lower cut is made. A length of a millionth of a centimeter or less is a plain pinch.
- A branch that's written before a shoot's first part isn't on that shoot, and stays when it goes whole.
- `cuts` leaves out a cut that's beyond another of the same step. `compare` totals the season's cuts,
  and its other counts are of the last week alone.
- With `--runs`, the drawings are of the first seed.
- A chance outside 0% to 100%, a negative length, a division by zero or a number too large to hold
  stops the command, with no output but the message.
- So does a vine with too many parts or side branches. If a week passes both limits, either may be named.
  `compare` and `search` stop at the first plan and seed that has too many, even if that's `unpruned`. The
  starting plant is week 0.
- In a formula, numbers that agree to ten digits are equal, and one less the other is 0. A `height` or
  an `across` within a millionth of a centimeter of 0 is 0. So `0.1 + 0.2 = 0.3`, as on paper.
- In a formula, `50%` is just 0.5, even beside `height`. A trellis's size, a trim's height and a pinch's
  length can't be percentages.
- A plan's name has to be on the same line as the word `plan`, whichever way the lines end.
- A formula may nest 200 deep.
- The terminal's sketch leaves out leaves.
- A try's name is spelled as a value's is, and two plans may use the same one. It can't be that of a value
  or a signal anywhere in the file. `try`, `from` and `after` are still free as names.
- `back` is free as a name too. If a try is called that, `pinch back highest` reads it as the count.
- A try's range is written in digits, and its `every` comes before its `after`. `every` counts from the
  start of the range, whatever `after` leaves out.
- The limit of 100,000 combinations is for each plan, and counts those that `after` leaves out.
- In a `where`, a try's name can take a `%`, as its number could. It can't follow `above.` or `below.`.
- A variant has one name, so `twice/02/6` is unknown. So is a variant that was left out.
- Bloom counts week 0, and each later week after its cuts.
- A search grows every seed of a plan that a limit has already dropped, so a failure there still stops it.
- A variant that goes wrong only as it grows, as `where height / n > 5` does when `n` is 0, stops the
  whole search and is named. Only what would be refused as the file is read is left out.
