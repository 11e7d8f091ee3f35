# The vine of shankhapushpa.vine, with an open plan for `vine search` to try.

trellis 90 by 120
weeks 19
seed 1

# Each leaf grows on the other side from the last one.
value side = 1

# A tip makes auxin, which seeps down one stem a week and fades as it goes.
signal auxin = if self is Tip then 1 else 0.9 * above.auxin

start Tip

# A tip adds a stem, with a leaf and a bud at its end. Side shoots grow more
# slowly. Every shoot wanders a little, and bends toward the light.
rule Tip ->
  Stem(length = random(9, 12) / (1 + order / 6))
  [Leaf(angle = angle + 70 * side)]
  [Bud(angle = angle + 65 * side)]
  self(angle = 0.8 * angle + random(-14, 14), side = -side)

# A bud wakes once the auxin in its stem runs out. One that's held back for long
# enough may flower instead.
rule Bud when below.auxin < 0.3 chance 75% -> Tip
rule Bud when age >= 2 and week >= 12 chance 25% -> Flower

rule Flower when age >= 3 -> nothing
rule Leaf when age >= 10 chance 30% -> nothing

# When should the two pinches come?
plan two
  try a from 2 to 10
  try b from 3 to 14 after a
  week a: pinch
  week b: pinch
  week 19: trim to trellis
