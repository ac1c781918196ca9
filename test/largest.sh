#!/bin/sh
# Runs the largest pattern through each command: 10,000 different rounds of up to 10,000 stitches.
set -eu

write_pattern() {
  printf 'cast on: 10000\nfinish: graft\ndecorations: none\n'
  seq 9999 | sed "s/.*/round &: $1/"
  echo "round 10000: $2"
}

printf 'contents: 100%% acrylic\nstitches per inch: 10\nrounds per inch: 10\n' > yarn
cat > hospital <<END
size tent: 0.1-1000 in around, 1000 in tall
forbidden fibers: wool
forbidden decorations: all
seams: none
holes: none
END

write_pattern '(k1, p1) 5000 times' '*k2tog*' > written_out
"$PROGRAM" rounds written_out | grep -q '^round 10000  *5000$'
"$PROGRAM" check written_out yarn hospital | grep -q 'qualifies for: tent'

# This is the longest search, since every count gets as far as the last round.
write_pattern 'knit' '(k2tog) twice' > searched
code=0
"$PROGRAM" check searched yarn hospital > out || code=$?
[ "$code" = 1 ]
grep -q 'Cast on 4 stitches' out

# On any count below 5,000, it's only the last round that leaves more than twice the cast-on.
write_pattern 'knit' '(m1) 5000 times, knit to end' > overgrown
code=0
"$PROGRAM" check overgrown yarn hospital --cast-on 2 > out || code=$?
[ "$code" = 1 ]
grep -q '^Round 10000 leaves 5,002 stitches, more than twice the cast-on' out
grep -q 'Cast on 5,000 stitches' out

# The height is wrong, but every count is still followed to its end, in case it closes sooner.
sed 's/1000 in tall/500 in tall/' hospital > lower
write_pattern 'knit' 'knit' > tall
code=0
"$PROGRAM" check tall yarn lower > out || code=$?
[ "$code" = 1 ]
grep -q 'Make it 5,000 rounds in all' out

# All but three of these rounds are a stem.
write_pattern 'knit' 'knit' | sed 's/^\(round [123]:\) knit/\1 *k2tog*/' > stemmed
code=0
"$PROGRAM" check stemmed yarn lower > out || code=$?
[ "$code" = 1 ]
grep -q '^It closes at round 3, ' out
grep -q 'Make it close at round 5000, ' out
