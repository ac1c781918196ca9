# Baby Hat Pattern Check

Hospitals have to turn away hand-knitted hats that are the wrong size or fiber. This program checks a
hat before any knitting begins. It says which of a hospital's sizes the hat qualifies for, or what to
change so that it would, and it can resize the pattern. It's a library with a small command, `hatcheck`.

It reads three text files. The knitter writes the **pattern**, and describes her **yarn** and gauge.
The hospital's volunteer coordinator writes the **hospital** file, with its sizes and rules.

## Checking a hat
Build the command, and try it on the files in examples/:

    $ stet build -o tmp/hatcheck
    $ cd examples
    $ ../tmp/hatcheck check pattern.txt yarn.txt hospital.txt
    This hat qualifies for: newborn.
    Washed, it's about 12.48 in around and 5.41 in tall, and stretches to 14.98 in.

The cast-on is the number of stitches that a hat starts with. You can try another with any command:

    $ ../tmp/hatcheck check pattern.txt yarn.txt hospital.txt --cast-on 60
    This hat qualifies for no size.
    Round 29 starts with 60 stitches, but needs a multiple of 8.

    preemie: 9-11 in around, 4-5 in tall, stretches to 12 in
      No cast-on that works with this pattern would fit.

    newborn: 12-13.5 in around, 5-6.5 in tall, stretches to 14.5 in
      Cast on 64 stitches, and it will fit.

When a hat fits no size, each size gets the nearest cast-on that would fit, or else advice on the
number of rounds if the height is wrong. Anything forbidden, or a wrong stitch count in the pattern,
has to be mended before you get advice.

To see the stitches that each round leaves, run `hatcheck rounds PATTERN`.

The exit code is 0 if the hat qualifies, can be knitted (for `rounds`) or is resized, and 1 if not. It's
2 for input that can't be read, and 3 if the output was lost.

## Resizing a pattern
`resize` prints your pattern for one of the hospital's sizes, below a note of its new measurements. It
writes no file.

    $ ../tmp/hatcheck resize pattern.txt yarn.txt hospital.txt preemie | head -n 6
    # Resized for preemie. Washed, it's about 10.92 in around and 4.53 in tall, and stretches to 13.1 in.
    # A plain newborn hat with a ribbed brim
    cast on: 56
    rounds 1-8: *k2, p2; repeat from * to end
    rounds 9-22: knit
    round 23: *k6, k2tog*

It changes the cast-on and, if that isn't enough, the length of the hat's **body**, which is roughly its
longest line of even knitting. The round numbers and stitch counts change to match, and all else stays
as you typed it. If nothing would qualify, it says so.

## The three files
Each file has `name: value` lines. Capitals don't matter, and a line that begins with `#` is a comment.
A name that isn't known is refused, with a list of those that are.

### The pattern
A pattern is knitted in the round, from the brim up.

    cast on: 64
    round 1: *k1, p1*
    round 2: *p1, k1; repeat from * to end
    rounds 3-8: repeat rounds 1-2
    rounds 9-35: knit
    round 36: ssk, knit to last 2 sts, k2tog (62 sts)
    round 37: (k1, yo, k2tog) twice, *k2tog* (34 sts)
    finish: gather
    seams: none
    decorations: bow, flower

- The stitches are `k3`, `p2`, `sl1` (with any number), `k2tog`, `p2tog`, `ssk`, `skp`, `k3tog`,
  `p3tog`, `sk2p`, `s2kp`, `cdd`, `kfb`, `m1`, `m1l`, `m1r` and `yo`.
- Brackets repeat stitches (`4 times`, `x4` or `twice`), and may nest. One repeat in a round may go on
  for as long as there are stitches: `*...*`, `(...) to end` or `knit to last 2 sts`. Write repeats
  that way if you'd like suggestions, since `(k6, k2tog) 8 times` only ever works on 64 stitches.
- The finish is `gather`, `graft`, `whip stitch` (a flat seam) or `three-needle bind-off` (a raised
  one). A graft and a three-needle bind-off need an even number of stitches.
- `seams` is optional, and lists any other seams as `flat` or `raised`. `decorations` may be `none`.

To catch slips, end any line of rounds with a **count** of the stitches that its last round leaves, such
as `(56 sts)` or `[56 stitches]`. Write the counts for the cast-on that's in the file. If they're right,
you can still try any other. If one is wrong, `check` and `resize` name that round on the file's own
cast-on, whatever `--cast-on` says. `rounds` does follow `--cast-on`, and holds it to the typed counts.

### The yarn
Only the first two lines are needed. The others replace estimates with what a swatch showed.

    contents: 80% cotton, 20% nylon
    stitches per inch: 5
    rounds per inch: 6.5
    shrinkage: 3%
    stretch: 25%

### The hospital
A hospital gives one or more sizes, and a rule each for fibers, decorations, seams and holes.

    size newborn: 12-13.5 in around, 5-6.5 in tall, stretches to 14.5 in
    allowed fibers: cotton, superwash wool, synthetic
    forbidden decorations: pompom, button
    seams: flat
    holes: up to 0.25 in

- A size describes the washed hat, and `stretches to` is optional.
- Fibers and decorations each take an `allowed` list, a `forbidden` list or both. A list may be `none`
  or `all`, and `animal`, `plant` and `synthetic` stand for groups of fibers.
- `seams` is `none`, `flat` or `any`. `holes` is `none`, `up to` a width, or `any`.

## Limits
- **The measurements are estimates.** They use rules of thumb for each fiber, which haven't been checked
  against real yarn. NOTES.md says how they're made, and gives the program's finer rules.
- The height runs from the unfolded brim through the round that **closes** the hat, which is the first
  to leave fewer than a quarter of the cast-on. If none does, every round counts. So a wide stem adds
  height, as does a round of slipped stitches, and such a hat may qualify and still be too shallow.
- A top-down hat can't be sized, and nor can any with a round of more than twice its cast-on. Exactly
  twice is fine, as in a beret.
- A hat may double just above its cast-on, or narrow to a quarter above its lowest third, and qualify.
- `resize` may take the ribbing for the body, and never redesigns the crown. Your comments may still
  name old rounds.
- A ban goes by what the label names. One on bamboo passes "rayon", one on superwash wool passes
  "merino", and one on rayon passes lyocell.
- A hole is a run of yarn-overs, and each repeat is taken to be worked twice, whatever the cast-on. So
  `*yo, k64, yo*` is held to have two side by side, even on 64 stitches, where they never meet.
- A pattern has at most 10,000 rounds, of at most 10,000 stitches.

## What's proved
These hold whenever the library gives an answer, for the pattern, yarn and rules as they were read.

- **Stitches.** Each round uses exactly the stitches that the one before it left. A hat that can't be
  knitted qualifies for no size, and one with a wrong count gets no size, advice or resizing.
- **Bans.** A forbidden fiber, decoration, seam or hole fails the hat whatever its size, and nothing
  else is called forbidden, with holes counted as under "Limits". That a fiber or a decoration fails
  the hat is proved all the way from the lines of the files.
- **Sizes.** The estimates follow the rules in NOTES.md to the nearest hundredth of an inch. A hat that
  can be measured and breaks no rule qualifies for just those sizes that hold its estimates.
- **Advice.** A suggested cast-on is a whole number on which the hat qualifies, once any counts are
  changed to match. It's the nearest, and none is overlooked. A suggested number of rounds gives the
  right height, though the hat may still miss in other ways.
- **Resizing.** Only the cast-on and the length of the body change in the knitting, and the result
  qualifies for its size. If nothing is forbidden, the counts are right and any change that NOTES.md
  allows would qualify, one is found.

The proof about resizing rests on two things that are checked on every call: that the printed text reads
back as the pattern that was picked, and that it has no forbidden hole. If either fails, the program
stops. `stet prove --list-claims` lists every claim in full.

## What's only tested
- Most of reading the files is only tested, including rounds, counts, numbers, sizes and what each name
  stands for. So the proofs wouldn't catch a round that was misread.
- So are the tables of stitches, finishes and fibers, the wording of reports, and the command itself.
- For `resize`, so are finding the size, writing and replacing the note, keeping the rest of the file
  as it was typed, and that those two checks never fail.

Generated hats are also compared with the answers of a slow knitter, who works one stitch at a time,
and a slow resizer, who tries every cast-on and length. Overflow and indexes that aren't proved safe are
checked at run time. To run everything, use `stet prove` and then `stet test --scripts`.

## The library
The library stays in this project, and other projects can't import it. Only src/main.stet touches
files. A module beside it can judge a hat like this:

```stet
import ./hospital_form { read_hospital }
import ./hospitals { Verdict }
import ./pattern_form { read_pattern }
import ./yarn_form { read_yarn }

pub fn verdict_on(pattern: Str, yarn: Str, hospital: Str) -> Verdict {
  read_hospital(hospital).judge(read_pattern(pattern), read_yarn(yarn)).verdict
}
```

A reader fails with a `Mistake`, which has a message and a line number. The verdict is
`:refused(breaches)`, `:miscounted`, `:qualifies(bands)` or `:misfit(advice)`. A `Pattern`, a `Yarn` and
a `Hospital` are plain data, so they can also be built without any text.

To do what `check --cast-on 56` does, judge `pattern.recast_if_counts_are_right(56)`.
`recast_keeping_counts(56)` is like typing 56 into the file, and `recast_without_counts(56)` drops the
counts even if they're wrong.

To resize, call `resize(read_draft(text), yarn, hospital, read_size("preemie", hospital))`, from
src/resizing.stet. A `Draft` is a pattern together with its text. The answer is `:resized(text, hat)`,
`:refused(report)` or `:impossible`, and `only: 80` tries just that cast-on.
