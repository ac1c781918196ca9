# Notes

## Rules that must always hold
1. Each round uses exactly the stitches that the one before it left. If it can't, I'm told which
   round, and my hat qualifies for no size.
2. A forbidden fiber, decoration, hole or seam fails my hat whatever its size, wherever it is, however
   little of it there is and however it's spelled.
3. I'm told that my hat qualifies for a size exactly when it can be sized, and its washed and
   stretched measurements are within that size's band. One with a round of more than twice its
   cast-on can't be sized.
4. If my counts are right, and a different cast-on is all that my hat needs, I'm given the nearest,
   even if its height is wrong on my present one. Any that's suggested is a whole number that works
   with every repeat and decrease. If I type it in, change any counts to match and change nothing
   else, my hat qualifies for that size.
5. A line or a word that the program doesn't understand is never skipped or guessed at.
6. If my hat can be measured, nothing that I knit after it has closed changes its measurements.
7. If nothing is forbidden, my counts are right, and some cast-on and length of body would qualify,
   `resize` gives me a pattern. If I save any that it gives, and check it with the same yarn and
   hospital, it qualifies for that size, with the measurements in its note.
8. `resize` adds or removes only rounds of the body, and never one that leaves under three quarters
   of the new cast-on. All others are knitted just as before, in the same order, and the finish,
   seams and decorations are the same.
9. Right counts change neither the sizes that my hat qualifies for nor its measurements. If any is
   wrong or isn't reached on my pattern's own cast-on, my hat never qualifies, no cast-on is
   suggested, and it's never resized.

## Other rules that a user would notice
### Reading the files
- A line ends with LF or CR LF. Any other line break, as pasted from a word processor, counts as a
  space. But a comment is refused if one would hide a line that isn't a comment.
- A number has at most two decimals. A band's lengths have no upper limit.
- A count, gauge or percentage beyond 10,000 is refused, and so is a round that's written with more
  stitches than that, with its uncounted repeat worked once. Repeats are written out in memory, so a
  few digits could otherwise ask for gigabytes.
- An uncounted repeat is worked at least once. Brackets nest at most 100 deep, and a pair of stars
  counts as one of them.
- In `rounds 3-7: repeat rounds 1-2`, the last turn may be cut short, but the first may not.
- A bare `k` or `p` among other stitches is refused, since it might mean one stitch or all that are
  left. A bare `sl` is one stitch. A number after any other stitch repeats it, as in `k2tog 8`.
- A yarn's contents have to add up to 100%, and each fiber has to be named. "Other fibers" is refused.

### Counts after a round
- A count is a whole number from 1, in digits with no comma, and then `st`, `sts`, `stitch` or
  `stitches`. Spaces in and around it don't matter, and one full stop may come just before or after it.
- A second count, a bare `(56)` and a count that doesn't end its line are refused.
- A line that repeats earlier rounds doesn't take on their counts.
- The knitting stops after a wrong count, which is reported before a finish that needs an even number.
  A round that's uneven, or would leave more than 10,000 stitches, is reported in place of its count.
- If a count is wrong or isn't reached, and nothing is forbidden, `check` ends by asking me to mend
  the pattern.

### What's forbidden
- A ban on wool covers only sheep's wool, including merino and superwash. A ban on `animal` fibers
  also covers alpaca, mohair, cashmere and the rest.
- A ban on merino or lambswool bans all wool, since a label needn't say which it is. An allowed list
  takes only a fiber's main name, so that allowing merino can't allow all wool.
- A rule about wool covers superwash wool, and one about viscose covers bamboo, even in a `Policy`
  that's built without text. Viscose and bamboo are plant fibers, and metallic thread is synthetic.
- In a hospital's list, `any` means `all`. If something is both allowed and forbidden, it's forbidden.
- `appliqué` is read as `applique`, which is how reports spell it.
- A stem is only a decoration if the pattern lists it as one.
- A hole is as wide as one stretched stitch for each of its yarn-overs. A gathered top is taken to
  close fully, however many stitches it has.

### Measurements
- Width is stitches over gauge, less shrinkage. Ribbing and lace are treated like plain knitting.
- Unless it's given, there are 4 rounds to the inch for every 3 stitches.
- Gauge is from before washing. A fabric shrinks equally both ways, and a negative shrinkage means
  that it grows.
- Each fiber's shrinkage and stretch are in src/fibers.stet. A blend's are its fibers' figures,
  weighted by their shares, to the nearest hundredth of a percent.
- Both the cast-on edge and the narrowest round in the lowest third of the height have to be within a
  band. That round is also the one that has to stretch.
- An estimate is rounded to the nearest hundredth of an inch before it's judged, with a half going up.
  A band includes its ends.
- If rounds follow the closing one, `check` says where the hat closes. They're still checked for
  stitch counts, the finish and the limit of twice the cast-on.
- In place of the measurements, and after anything that's forbidden, `check` says why the knitting
  stops, or else names the first round of more than twice the cast-on. `rounds` has no such limit.

### Advice
- A pattern that doesn't come out even, or that grows too much to be sized, gets advice too.
- Each cast-on is judged by where the hat closes on that many stitches, and how far it grows on them.
- A tie goes to the larger cast-on or number of rounds, here and in `resize`.
- If my pattern has counts, a suggestion of any cast-on but its own says to change them with `resize`.
  Given that `--cast-on`, it changes only the cast-on and the counts, and adds its note.
- Advice on height gives the nearest number of rounds that's right. That's the round to close at if
  rounds follow the closing one, and otherwise the total. There's none unless the knitting gets
  through the closing round, or through every round.

### Resizing
- `resize` looks at SIZE first. Capitals (even accented ones), extra spaces and a long dash in it don't
  matter. If two sizes differ only by an accented capital, it goes by that letter.
- If anything is forbidden or a count isn't right, it prints just what `check` would.
- On each cast-on, the body is the line with the most rounds (the later, on a tie) among those that:
  - have two or more rounds, all before any closing round, and none that a later line repeats; and
  - leave the stitch count unchanged in every round, at three quarters of that cast-on or more.
- If there's no such line, only the cast-on may change.
- The body keeps at least two rounds. One such as `repeat rounds 7-10` gains or loses whole turns, and
  keeps at least one. A single turn isn't lengthened if yarn-overs would then meet between turns, and
  make a hole that the hospital doesn't take.
- I get the nearest cast-on that qualifies with the rounds as they are. If there's none, I get the
  nearest on which some length of body does, and the length whose reported height is nearest the
  middle of the band. With `--cast-on N`, only N is tried.
- The note replaces a first line that begins `# Resized for `. Any other line that begins so is dropped
  too, with its own line ending, if it contains `. Washed, it's about `.
- The note ends with LF or CR LF, as my first line does. A byte-order mark stays before it.
- A number that changes loses any leading zeros, and one that doesn't keeps them. Only the number in a
  count changes, so `(1 st)` may become `(2 st)`.
