# Reviews

## 2027-01-09, at e32d4fa
**No bug was found.** Some documented behavior could still hurt a knitter, and is listed for the owner.

What I tried, on the built program:
- 10,000 generated patterns, with right, wrong and no counts, odd spaces and dashes, CR LF and a
  byte-order mark. A separate model agreed on each verdict, measurement, stitch count and suggested
  cast-on, and on every byte that `resize` printed. Each resized pattern qualified.
- The 31 given cases, and about 130 odd spellings of rounds, counts, numbers, bans and decorations.
- A pattern twice over, swapped files, an empty file, UTF-16, a link, a full disk, and `resize` piped
  into itself and then into `check`.
- The largest patterns. The slowest took 6 s, with 10,000 rounds and eight sizes that each search
  every cast-on.

### For the owner to decide
These use the files in examples/. "The counted pattern" is pattern.txt with a right count on each
round that decreases.

1. **Should `resize` refuse a pattern with a wrong count?** It can hide the very slip that counts are
   meant to catch. Here round 31 has `k2` for `k5`:

       cast on: 56
       rounds 1-8: *k2, p2*
       rounds 9-30: knit
       round 31: *k2, k2tog* (48 sts)
       round 32: *k4, k2tog* (40 sts)
       round 33: *k3, k2tog* (32 sts)
       round 34: *k2, k2tog* (24 sts)
       round 35: *k1, k2tog* (16 sts)
       round 36: *k2tog* (8 sts)
       finish: gather
       decorations: none

   `check` names the wrong count, but adds "Cast on 64 stitches, and it will fit", since 64 happens to
   meet every count. `resize ... newborn` exits with 0 and prints the pattern on 64, with the slip still
   in it and no warning. That hat fits, but it isn't the printed one, and its counts now all pass.
   Where no cast-on meets the counts, `resize` says only that it can't be resized, and names no count.
2. **Should a suggestion say that the counts have to change too?** This is the open question in
   NOTES.md. With 4.5 stitches and 7 rounds per inch, the counted pattern is told "Cast on 56 stitches,
   and it will fit" for newborn. Type 56 into the file and change nothing else, as rule 4 has it. Now
   round 29's count is wrong, newborn gets "No cast-on that works with this pattern would fit", and
   `resize` says that it can't be resized.
3. **Should a hat with a wrong count be given advice on its height?** Add
   `round 38: *k2tog* (4 sts)` and `rounds 39-58: knit` to the counted pattern, and it qualifies for
   newborn. Then mistype round 29's count as 54. After naming it, `check` says "No cast-on can mend its
   height. Make it 44 rounds in all", though the height is right. It counts the cord, by the rule for
   a hat that can't be measured, which is older than counts.
4. **Are the limits on shape still wanted?** Each of these, on 64 stitches and gathered, qualifies for
   newborn at "about 12.48 in around", with no warning. Earlier tickets settled the first two.
   - `*kfb*` in round 1, 32 plain rounds and four of `*k2tog*`. Most of it is 25 in around.
   - 12 plain rounds, two of `*k2tog*` and 21 plain rounds. A head goes in about 2 in.
   - 37 plain rounds, with the crown left out.
