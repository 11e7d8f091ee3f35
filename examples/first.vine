trellis 80 by 40   # width and height in cm, with the root at the bottom middle
weeks 6

start Tip

# Each week a tip adds a stem, with a bud on either side.
rule Tip -> Stem(length = 10) [Bud(angle = angle - 50)] [Bud(angle = angle + 50)] self

# A bud wakes if its stem has nothing above it. One that stays asleep flowers in time.
rule Bud when below.above is nothing -> Tip
rule Bud when age >= 2 -> Flower

plan pinch-early
  week 2: pinch
