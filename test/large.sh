#!/bin/sh
# Runs a very bushy plant and a very deep one through each command of the built program, $PROGRAM.
set -eu

cat > bushy.vine <<'END'
trellis 90 by 120
weeks 17
start Tip
rule Tip -> Stem(length = 9) [Tip(angle = angle - 20)] Tip(angle = angle + 20)
plan bare
  week 17: pinch
END

"$PROGRAM" grow bushy.vine > out
grep -Eq '^ +17 +131072 ' out
"$PROGRAM" compare bushy.vine --svg bushy.svg > out
grep -Eq '^bare +0 .* 131072$' out
[ "$(grep -c 'class="tip"' bushy.svg)" = 131072 ]

# Each branch is on the one before, 100,000 deep.
awk 'BEGIN {
  print "trellis 90 by 120 weeks 2 start"
  for (i = 0; i < 100000; i++) print "Stem(length = 1) ["
  print "Tip"
  for (i = 0; i < 100000; i++) print "]"
  print "plan trimmed week 1: trim to trellis"
  print "plan topped week 1: cut 99990 highest Stem"
  print "plan felled week 1: cut 99990 lowest Stem where order > 0"
}' > deep.vine

"$PROGRAM" compare deep.vine > out
grep -Eq '^unpruned +1 +0 +99881 +10 +0$' out
grep -Eq '^trimmed +0 +0 +0 +10 +1$' out
grep -Eq '^topped +0 +0 +0 +1 +1$' out
grep -Eq '^felled +0 +0 +0 +1 +1$' out
"$PROGRAM" grow deep.vine --plan trimmed --svg deep.svg > out
grep -Eq '^ +2 +0 +0 +0 +10 +0$' out
