# Notes

## Open questions
- "Counts of tips, flowers and shoots beyond the trellis" is read as three counts: all the tips, all
  the flowers, and the shoots that reach beyond the trellis. Should tips and flowers beyond it be
  counted apart too?
- The spec sets no limit on a plant's size, so there is none. Rules that double the plant every week
  will use all the memory there is within some 30 weeks. Should the command stop sooner?

## What must always hold
1. Every part grows from last week's plant. None sees what another became this week.
2. A part's neighbors are the next parts down and up its stem, whatever side branches lie between.
3. A cut removes exactly what's beyond it. The rest of the plant stays as it was, where it was.
4. The same seed grows the same plant.
5. Plans are compared fairly: a cut on one shoot doesn't change the luck of another.
6. The counts are true of the plant that's drawn.
