#!/bin/sh
# Runs the largest pattern through each command: 10,000 different rounds of up to 10,000 stitches.
set -eu

write_pattern() {
  printf 'cast on: 10000\nfinish: graft\ndecorations: none\n'
  seq 9999 | sed "s/.*/round &: $1/"
  echo "round 10000: $2"
}

printf 'contents: 100%% acrylic\nstitches per inch: 10\nrounds per inch: 10\n' > yarn
cat > hospital <<END
size tent: 0.1-1000 in around, 1000 in tall
forbidden fibers: wool
forbidden decorations: all
seams: none
holes: none
END

write_pattern '(k1, p1) 5000 times' '*k2tog*' > written_out
"$PROGRAM" rounds written_out | grep -q '^round 10000  *5000$'
"$PROGRAM" check written_out yarn hospital | grep -q 'qualifies for: tent'

# This is the longest search, since every count gets as far as the last round.
write_pattern 'knit' '(k2tog) twice' > searched
code=0
"$PROGRAM" check searched yarn hospital > out || code=$?
[ "$code" = 1 ]
grep -q 'Cast on 4 stitches' out

# On any count below 5,000, it's only the last round that leaves more than twice the cast-on.
write_pattern 'knit' '(m1) 5000 times, knit to end' > overgrown
code=0
"$PROGRAM" check overgrown yarn hospital --cast-on 2 > out || code=$?
[ "$code" = 1 ]
grep -q '^Round 10000 leaves 5,002 stitches, more than twice the cast-on' out
grep -q 'Cast on 5,000 stitches' out

# The height is wrong, but every count is still followed to its end, in case it closes sooner.
sed 's/1000 in tall/500 in tall/' hospital > lower
write_pattern 'knit' 'knit' > tall
code=0
"$PROGRAM" check tall yarn lower > out || code=$?
[ "$code" = 1 ]
grep -q 'Make it 5,000 rounds in all' out

# All but three of these rounds are a stem.
write_pattern 'knit' 'knit' | sed 's/^\(round [123]:\) knit/\1 *k2tog*/' > stemmed
code=0
"$PROGRAM" check stemmed yarn lower > out || code=$?
[ "$code" = 1 ]
grep -q '^It closes at round 3, ' out
grep -q 'Make it close at round 5000, ' out

# A resized pattern has to qualify.
expect_resized() {
  "$PROGRAM" resize "$1" yarn "$2" tent > resized
  grep -qx "$3" resized
  "$PROGRAM" check resized yarn "$2" | grep -q 'qualifies for: tent'
}

expect_resized written_out hospital 'cast on: 10000'

# Every count is followed to its last round twice, and only 4 stitches get through it.
sed '/^round [0-9]\{1,3\}:/d; s/^round 1000:/rounds 1-1000:/' searched > long_body
sed 's/1000 in tall/950 in tall/' hospital > shorter
expect_resized long_body shorter 'rounds 1-500: knit'

# Every count has 4,998 lines to pick a body from, and nearly 10,000 heights to try. Each fails,
# since round 1 is too narrow to stretch.
{
  printf 'cast on: 10000\nfinish: gather\ndecorations: none\n'
  printf 'round 1: (k2tog) 2 times, knit to end\nround 2: knit\n'
  seq 3 2 9997 | awk '{ print "rounds " $1 "-" $1 + 1 ": repeat round 2" }'
} > many_bodies
sed 's/1000 in tall/0.3-1000 in tall, stretches to 1250 in/' hospital > stiff
code=0
"$PROGRAM" resize many_bodies yarn stiff tent > out || code=$?
[ "$code" = 1 ]
grep -qx "This pattern can't be resized for tent." out

# Every line has a count, and resizing rewrites them all.
write_pattern 'knit (10000 sts)' '*k2tog* [5000 sts]' > counted
"$PROGRAM" rounds counted | grep -q '^round 10000  *5000$'
sed 's/0.1-1000 in around/0.1-0.4 in around/' hospital > narrow
code=0
"$PROGRAM" check counted yarn narrow > out || code=$?
[ "$code" = 1 ]
grep -q 'Cast on 4 stitches, and it will fit. Use resize to change the counts to match.' out
expect_resized counted narrow 'round 10000: \*k2tog\* \[2 sts\]'

# Only the last count is wrong, and it isn't passed on the one cast-on that meets it.
write_pattern 'knit' 'knit (2 sts)' > miscounted
code=0
"$PROGRAM" check miscounted yarn hospital > out || code=$?
[ "$code" = 1 ]
grep -qx 'Round 10000 leaves 10,000 stitches, but the pattern says 2.' out
grep -q '^Mend the pattern so that its counts are right' out
code=0
"$PROGRAM" resize miscounted yarn hospital tent --cast-on 2 > resized || code=$?
[ "$code" = 1 ]
cmp out resized

# An earlier note follows every line, and only the new one is left.
sed "a\\
# Resized for tarp. Washed, it's about 9 in around." counted > noted
expect_resized noted narrow 'cast on: 4'
[ "$(grep -c '^# Resized for ' resized)" = 1 ]
