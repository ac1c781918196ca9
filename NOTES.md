# Notes

## Open questions about the spec
1. **Does a size band describe the hat or the head?** We take it as the washed hat, which is what a
   coordinator can measure. A band may also say how far the hat has to stretch.
2. **How much does a fiber shrink and stretch?** The spec gives no figures. Those in src/fibers.stet
   are rules of thumb, and not measurements, so someone who knows textiles should review them. A
   knitter's own swatch overrides them.
3. **Does a ban on wool cover alpaca, mohair or cashmere?** We say no. It covers sheep's wool,
   including merino and superwash. A ban on `animal` fibers covers them all.
4. **May there be a largest number?** The spec gives none, but repeats are written out in memory, so
   a few digits could ask for gigabytes. Any number above 10,000 is refused, and so is a round of
   more stitches than that. Such a round would be over 80 feet around, even in fine yarn.

## Rules that must always hold
1. Each round uses exactly the stitches that the one before it left. If it can't, I'm told which
   round, and my hat qualifies for no size.
2. A forbidden fiber or decoration fails my hat whatever its size, however little of it there is and
   however it's spelled. So does a hole or a seam that the hospital doesn't take.
3. I'm told that my hat qualifies for a size exactly when its washed and stretched measurements are
   within that size's band.
4. A suggested stitch count is a whole number that works with every repeat and decrease. If I cast
   it on and change nothing else, my hat qualifies for that size.
5. If a different stitch count is all that my hat needs, I'm given one.
6. A line or a word that the program doesn't understand is never skipped or guessed at.

## Other rules that a user would notice
