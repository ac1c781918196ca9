# Notes

## Open questions about the spec
None.

## Rules that must always hold
1. Each round uses exactly the stitches that the one before it left. If it can't, I'm told which
   round, and my hat qualifies for no size.
2. A forbidden fiber or decoration fails my hat whatever its size, however little of it there is and
   however it's spelled. So does a hole or a seam that the hospital doesn't take. That goes for
   the stem too.
3. I'm told that my hat qualifies for a size exactly when it can be sized, and its washed and
   stretched measurements are within that size's band.
4. A suggested stitch count is a whole number that works with every repeat and decrease. If I type
   it in, change any counts to match and change nothing else, my hat qualifies for that size.
5. If my counts are right, and a different cast-on is all that my hat needs, I'm given the nearest,
   even if its height is wrong on my present one.
6. A line or a word that the program doesn't understand is never skipped or guessed at.
7. A hat with a round of more than twice its cast-on can't be sized, and never qualifies for a size.
8. If my hat can be measured, nothing that I knit after it has closed changes its measurements.
9. If I save a resized pattern and check it with the same yarn and hospital, it qualifies for that
   size, with the measurements in its note.
10. In a resized pattern, every round outside the body is knitted just as before, in the same order,
    and the finish, seams and decorations are the same.
11. If nothing is forbidden, my counts are right, and some cast-on and length of body would qualify,
    `resize` gives me a pattern.
12. If any count is wrong or isn't reached on my pattern's own cast-on, my hat never qualifies, no
    cast-on is suggested, and it's never resized.
13. Adding right counts to a pattern changes neither the sizes that it qualifies for nor its
    measurements.
14. `resize` never adds or removes a round that leaves under three quarters of the new cast-on.

## Other rules that a user would notice
- A hat that grows too much to be sized is told so after anything that's forbidden. If it can't be
  knitted to its end, it's only told why not.
- Width is stitches over gauge, less shrinkage. Ribbing and lace are treated like plain knitting.
- Unless it's given, there are 4 rounds to the inch for every 3 stitches.
- Gauge is from before washing. A fabric shrinks equally both ways, and a negative shrinkage means
  that it grows.
- Each fiber's shrinkage and stretch, in src/fibers.stet, are rules of thumb and not measurements.
- A blend's shrinkage and stretch are its fibers' figures, weighted by their shares, to the nearest
  hundredth of a percent.
- Both the cast-on edge and the narrowest round in the lowest third have to be within a band. That
  round is also the one that has to stretch. Above its brim, a hat may widen to twice its cast-on.
- Height includes the crown's rounds up to the one that closes the hat, with the brim unfolded.
- Lengths are in inches. An estimate is rounded to the nearest hundredth before it's judged, with a
  half going up. A band includes its ends.
- A number in a file has at most two decimals. A band's lengths have no upper limit.
- A count, gauge or percentage beyond 10,000 is refused, and so is a round of more stitches than
  that, with its uncounted repeat worked once. Repeats are written out in memory, so a few digits
  could otherwise ask for gigabytes.
- A line ends with LF or CR LF. Any other line break, as pasted from a word processor, counts as a
  space. But a comment is refused if one would hide a line that isn't a comment.
- An uncounted repeat is worked at least once. Brackets nest at most 100 deep, and a pair of stars
  counts as one of them.
- In `rounds 3-7: repeat rounds 1-2`, the last turn may be cut short, but the first may not.
- A bare `k` or `p` among other stitches is refused, since it might mean one stitch or all that are
  left.
- A number after any other stitch repeats it, so `yo 2` is two yarn-overs, and `k2tog 8` is eight
  decreases. A bare `sl` is one stitch.
- A hole is a run of yarn-overs, and is as wide as that many stretched stitches. Each repeat is
  assumed to be worked at least twice for this, so that the cast-on makes no difference. A gathered
  top is taken to close fully, however many stitches it has.
- A yarn's contents have to add up to 100%, and each fiber has to be named. "Other fibers" is
  refused.
- A ban on wool covers only sheep's wool, including merino and superwash. A ban on `animal` fibers
  also covers alpaca, mohair, cashmere and the rest.
- A ban on merino or lambswool bans all wool, since a label needn't say which it is. An allowed list
  takes only a fiber's main name, so that allowing merino can't allow all wool.
- A rule about viscose covers bamboo. Both count as plant fibers, and metallic thread as synthetic.
- In a hospital's list of fibers or decorations, `any` means the same as `all`.
- If something is both allowed and forbidden, it's forbidden.
- Suggestions are made only if nothing is forbidden, any counts are right, and no size qualifies.
  They're also made for a pattern that doesn't come out even, or that grows too much to be sized.
- Of two counts that are equally near the pattern's, the larger is suggested.
- If no cast-on would fit a size and the rounds that count are the wrong height for it, the number
  nearest to theirs that's the right height is suggested.
- That goes for a hat that can't be measured too, if the knitting gets through its closing round or
  through every round.
- A body of just one turn isn't lengthened if yarn-overs would then meet between its turns, and make a
  hole that the hospital doesn't take.
- `resize` looks at SIZE before what's forbidden or miscounted. Accented capitals, extra spaces and a
  long dash in SIZE don't matter either. If two sizes differ only by an accented capital, it goes by
  that letter.
- A resized pattern's note ends with LF or CR LF, as my first line does. A byte-order mark stays at
  the very start, before the note.
- An earlier note is dropped with its own line ending, so the line above it always keeps its own.
- A number that `resize` changes loses any leading zeros. One that it doesn't change keeps them.
- A count in brackets is written in digits, with no comma. Spaces in and around it don't matter.
- A wrong count is reported before a finish that needs an even number. A round that's uneven, or would
  leave more than 10,000 stitches, is reported in place of its count.
- If the counts aren't all right on my own cast-on, `rounds --cast-on N` still follows N, and holds it
  to the counts as they were typed.
- `resize` changes only the number in a count, so `(1 st)` may become `(2 st)`.
