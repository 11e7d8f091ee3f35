# Shankhapushpa (butterfly pea) in a pot, under a small trellis. The numbers are
# made up to look plausible, and weren't measured on a real plant.

trellis 90 by 120
weeks 19
seed 1

# Each leaf grows on the other side from the last one.
value side = 1

# A tip makes auxin, which seeps down one stem a week and fades as it goes.
signal auxin = if self is Tip then 1 else 0.9 * above.auxin

start Tip

# A tip adds a stem, with a leaf and a bud at its end. Side shoots grow more
# slowly. Every shoot wanders a little, and bends toward the light.
rule Tip ->
  Stem(length = random(9, 12) / (1 + order / 6))
  [Leaf(angle = angle + 70 * side)]
  [Bud(angle = angle + 65 * side)]
  self(angle = 0.8 * angle + random(-14, 14), side = -side)

# A bud wakes once the auxin in its stem runs out. One that's held back for long
# enough may flower instead.
rule Bud when below.auxin < 0.3 chance 75% -> Tip
rule Bud when age >= 2 and week >= 12 chance 25% -> Flower

rule Flower when age >= 3 -> nothing
rule Leaf when age >= 10 chance 30% -> nothing

plan pinch-once
  week 3: pinch

plan pinch-twice
  week 3: pinch
  week 10: pinch

plan pinch-and-trim
  week 3: pinch
  week 9: pinch 2 highest
  week 13 onward every 2: trim to trellis
