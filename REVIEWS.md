# Reviews
The owner has settled questions 1 to 8 below. README.md and NOTES.md say what holds today.

## 2027-01-09, at e32d4fa
**No bug was found.** Some documented behavior could still hurt a knitter, and is listed for the owner.

What I tried, on the built program:
- 10,000 generated patterns, with right, wrong and no counts, odd spaces and dashes, CR LF and a
  byte-order mark. A separate model agreed on each verdict, measurement, stitch count and suggested
  cast-on, and on every byte that `resize` printed. Each resized pattern qualified.
- The 31 given cases, and about 130 odd spellings of rounds, counts, numbers, bans and decorations.
- A pattern twice over, swapped files, an empty file, UTF-16, a link, a full disk, and `resize` piped
  into itself and then into `check`.
- The largest patterns. The slowest took 6 s, with 10,000 rounds and eight sizes that each search
  every cast-on.

### For the owner to decide
These use the files in examples/. "The counted pattern" is pattern.txt with a right count on each
round that decreases.

1. **Should `resize` refuse a pattern with a wrong count?** It can hide the very slip that counts are
   meant to catch. Here round 31 has `k2` for `k5`:

       cast on: 56
       rounds 1-8: *k2, p2*
       rounds 9-30: knit
       round 31: *k2, k2tog* (48 sts)
       round 32: *k4, k2tog* (40 sts)
       round 33: *k3, k2tog* (32 sts)
       round 34: *k2, k2tog* (24 sts)
       round 35: *k1, k2tog* (16 sts)
       round 36: *k2tog* (8 sts)
       finish: gather
       decorations: none

   `check` names the wrong count, but adds "Cast on 64 stitches, and it will fit", since 64 happens to
   meet every count. `resize ... newborn` exits with 0 and prints the pattern on 64, with the slip still
   in it and no warning. That hat fits, but it isn't the printed one, and its counts now all pass.
   Where no cast-on meets the counts, `resize` says only that it can't be resized, and names no count.
2. **Should a suggestion say that the counts have to change too?** This is the open question in
   NOTES.md. With 4.5 stitches and 7 rounds per inch, the counted pattern is told "Cast on 56 stitches,
   and it will fit" for newborn. Type 56 into the file and change nothing else, as rule 4 has it. Now
   round 29's count is wrong, newborn gets "No cast-on that works with this pattern would fit", and
   `resize` says that it can't be resized.
3. **Should a hat with a wrong count be given advice on its height?** Add
   `round 38: *k2tog* (4 sts)` and `rounds 39-58: knit` to the counted pattern, and it qualifies for
   newborn. Then mistype round 29's count as 54. After naming it, `check` says "No cast-on can mend its
   height. Make it 44 rounds in all", though the height is right. It counts the cord, by the rule for
   a hat that can't be measured, which is older than counts.
4. **Are the limits on shape still wanted?** Each of these, on 64 stitches and gathered, qualifies for
   newborn at "about 12.48 in around", with no warning. Earlier tickets settled the first two.
   - `*kfb*` in round 1, 32 plain rounds and four of `*k2tog*`. Most of it is 25 in around.
   - 12 plain rounds, two of `*k2tog*` and 21 plain rounds. A head goes in about 2 in.
   - 37 plain rounds, with the crown left out.

## 2027-01-09, at c5f6a7d
**No bug was found.** This review looked where the one above didn't, and adds four questions to its four.

What I tried:
- 40,000 rounds made of stitches, brackets and stray words. A separate reader agreed on which are
  refused, and on the stitches that the others leave. The build from before counts printed the same.
- 20,000 lace patterns with repeats of repeats, hole limits and mixed line endings, many with a damaged
  character or cut short. None panicked. Each of the 3,763 that were resized qualified with the
  measurements in its note, and didn't change when it was resized again.
- The library: README.md's sample, and hand-built hospitals, bands and patterns, with empty lists,
  duplicates, negative lengths and line breaks in a size's name.
- About 30 odd names of sizes, the extremes of gauge, shrinkage and bands, odd options, a closed output,
  and each file in examples/ cut short at every byte.
- 10,000 sizes (0.4 s), a million comments (0.4 s), and the largest pattern with every stitch spelled
  out. That's a file of 400 MB, and took 11 s and 1.9 GB to resize.

### For the owner to decide
These are documented, and use yarn.txt and hospital.txt in examples/. Each pattern ends with
`finish: gather` and `decorations: none`.

5. **Should `resize` be able to pick a stem as the body?** A stem of a quarter of the cast-on is still
   open, so it can be the body, and then it's all that grows:

       cast on: 64
       rounds 1-12: knit
       rounds 13-14: *k2tog*
       rounds 15-27: knit
       round 28: *k2tog*

   `resize ... newborn` exits with 0, and prints `rounds 15-37: knit` under a note of "5.56 in tall".
   Those rounds have 16 stitches, so a head still goes in about 2 in. README.md says that such a stem
   counts, but of the body it warns only that it may be the ribbing. A line of `*sl1*` is lengthened in
   the same way.
6. **Should a suggested cast-on be allowed to undo the closing?** Here the decreases are fixed in number:

       cast on: 48
       rounds 1-18: knit
       rounds 19-28: k2tog 4, knit to end
       rounds 29-40: knit

   `check` says that it's 4.1 in tall and too short for newborn, that what comes after round 28 adds no
   height, and then "Cast on 62 stitches, and it will fit". On 62 the stem has 22 stitches, so the hat
   never closes, and it qualifies at 5.85 in. It's no deeper than before, since that stem is about 4 in
   around. The ticket on closing asked for each cast-on to be judged in this way.
7. **Should `resize` warn that comments may be out of date?** Put
   `# Change to double-pointed needles at round 29` in pattern.txt, and resize it for preemie. The
   comment stays, though the crown now starts at round 23. And if a title is typed above an earlier
   note, resizing for newborn keeps "# Resized for preemie" and its measurements, two lines below the
   new note.
8. **Are these other limits still wanted?** Each hat qualifies for newborn with no warning. Earlier
   tickets settled the first two.
   - 100% rayon where bamboo is forbidden, merino where superwash wool is, and lyocell where rayon is.
     These had 4.75 stitches per inch and `stretch: 20%`.
   - pattern.txt with a 20-round cord on top, where `topknot` and `tie` are forbidden.
   - pattern.txt with its whole body in `*k2, p2*`. It's "12.48 in around", just as in plain knitting,
     though ribbing pulls in.
