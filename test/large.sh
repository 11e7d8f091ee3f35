#!/bin/sh
# Runs a very bushy plant and a very deep one through each command of the built program, $PROGRAM.
set -eu

cat > bushy.vine <<'END'
trellis 90 by 120
weeks 17
start Tip
rule Tip -> Stem(length = 9) [Tip(angle = angle - 20)] Tip(angle = angle + 20)
plan bare
  week 17: pinch
END

"$PROGRAM" grow bushy.vine > out
grep -Eq '^ +17 +131072 ' out
"$PROGRAM" compare bushy.vine --svg bushy.svg > out
grep -Eq '^bare +0 .* 131072$' out
[ "$(grep -c 'class="tip"' bushy.svg)" = 131072 ]

# Each branch is on the one before, 100,000 deep.
awk 'BEGIN {
  print "trellis 90 by 120 weeks 2 start"
  for (i = 0; i < 100000; i++) print "Stem(length = 1) ["
  print "Tip"
  for (i = 0; i < 100000; i++) print "]"
  print "plan trimmed week 1: trim to trellis"
  print "plan topped week 1: cut 99990 highest Stem"
  print "plan felled week 1: cut 99990 lowest Stem where order > 0"
}' > deep.vine

"$PROGRAM" compare deep.vine > out
grep -Eq '^unpruned +1 +0 +99881 +10 +0$' out
grep -Eq '^trimmed +0 +0 +0 +10 +1$' out
grep -Eq '^topped +0 +0 +0 +1 +1$' out
grep -Eq '^felled +0 +0 +0 +1 +1$' out
"$PROGRAM" grow deep.vine --plan trimmed --svg deep.svg > out
grep -Eq '^ +2 +0 +0 +0 +10 +0$' out

# One shoot of a million parts, half of them tips. Measuring from each would take far too long.
awk 'BEGIN {
  print "trellis 90 by 120 weeks 1 start"
  for (i = 0; i < 500000; i++) print "Stem(length = 1) Tip"
  print "plan all week 1: pinch back 400000 where height > 400000"
  print "plan at-once week 1: pinch 500000 highest back 499999.5"
  print "plan by-steps week 1: pinch 200000 highest back 1.5"
}' > long.vine

"$PROGRAM" compare long.vine > out
grep -Eq '^all +1 +0 +0 +1 +1$' out
grep -Eq '^at-once +0 +0 +0 +1 +1$' out
grep -Eq '^by-steps +100000 +0 +1 +10 +1$' out

# An open plan with as many combinations as it may have.
cat > open.vine <<'END'
trellis 90 by 120 weeks 6
start Tip
rule Tip -> Stem(length = 9) [Tip(angle = angle - 20)] Tip(angle = angle + 20)
plan p
  try a from 1 to 10
  try n from 1 to 100
  try h from 1 to 100
  week a: pinch n highest
  week 6: trim to height h
END

"$PROGRAM" search open.vine --plan p --top 100000 > out
grep -q '^Plans tried: 100000, kept: 100000,' out
[ "$(grep -c '^p/' out)" = 100000 ]
"$PROGRAM" grow open.vine --plan p/6/63/100 > out
grep -Eq '^ +6 +1 .* 63$' out
"$PROGRAM" compare open.vine > out
grep -q '^p/1/1/1 ' out

"$PROGRAM" search bushy.vine --top 1 --svg bushy.svg > out
grep -Eq '^unpruned +131072 ' out
[ "$(grep -c 'class="tip"' bushy.svg)" = 131072 ]

# Expects a runaway vine to be stopped in a week, by one of the usual limits.
expect_stop() {
  limit=$1
  week=$2
  shift 2
  code=0
  "$PROGRAM" "$@" --svg runaway.svg > out 2> err || code=$?
  [ "$code" = 1 ]
  [ ! -s out ]
  [ ! -e runaway.svg ]
  grep -q "more $limit .*--max-parts.* week $week of plan unpruned with seed 1" err
}

parts='parts than the limit of 1,000,000'
branches='side branches than the limit of 2,000,000'

cat > doubling.vine <<'END'
trellis 60 by 60 weeks 30
start Tip
rule Tip -> Stem(length = 5) [Tip(angle = angle + 30)] self
END
expect_stop "$parts" 19 grow doubling.vine
expect_stop "$parts" 19 search doubling.vine

# Week 2 has just a million parts, and week 3 would have a billion.
awk 'BEGIN {
  print "trellis 60 by 60 weeks 3 start Tip rule Tip ->"
  for (i = 0; i < 1000; i++) print "Tip"
}' > thousandfold.vine

"$PROGRAM" grow thousandfold.vine --weeks 2 > out
grep -Eq '^ +2 +1000000 ' out
expect_stop "$parts" 3 compare thousandfold.vine

# These two gain brackets much faster than parts.
cat > wrapping.vine <<'END'
trellis 90 by 120 weeks 60 start Tip
rule Tip when week <= 19 or week = 40 -> [Tip] [Tip]
rule Tip -> [self]
END
expect_stop "$branches" 21 compare wrapping.vine

cat > nested.vine <<'END'
trellis 90 by 120 weeks 60 start Tip
rule Tip -> [[[[[[[[self]]]]]]]] [[[[[[[[Tip]]]]]]]]
END
expect_stop "$branches" 17 grow nested.vine

# Week 2 has just a million parts and two million side branches. Week 3 has a million more branches.
awk 'BEGIN {
  print "trellis 60 by 60 weeks 3 start Tip rule Bud -> [self] rule Tip when week = 1 ->"
  for (i = 0; i < 1000; i++) print "Tip"
  print "rule Tip ->"
  for (i = 0; i < 1000; i++) print "[[Bud]]"
}' > full.vine

"$PROGRAM" grow full.vine --weeks 2 > out
grep -Eq '^ +2 +0 ' out
expect_stop "$branches" 3 search full.vine
