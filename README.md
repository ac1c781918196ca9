# Baby Hat Pattern Check

Judges a knitting pattern and a yarn against a hospital's hat requirements, before any knitting
begins. It reports the sizes that qualify, or a starting stitch count that would fit, and it can
resize the pattern. It's a library, with a small command, `hatcheck`, that drives it.

    stet build -o tmp/hatcheck
    cd examples

    $ ../tmp/hatcheck check pattern.txt yarn.txt hospital.txt
    This hat qualifies for: newborn.
    Washed, it's about 12.48 in around and 5.41 in tall, and stretches to 14.98 in.

    $ ../tmp/hatcheck check pattern.txt yarn.txt hospital.txt --cast-on 60
    This hat qualifies for no size.
    Round 29 starts with 60 stitches, but needs a multiple of 8.

    preemie: 9-11 in around, 4-5 in tall, stretches to 12 in
      No cast-on that works with this pattern would fit.

    newborn: 12-13.5 in around, 5-6.5 in tall, stretches to 14.5 in
      Cast on 64 stitches, and it will fit.

    $ ../tmp/hatcheck resize pattern.txt yarn.txt hospital.txt preemie
    # Resized for preemie. Washed, it's about 10.92 in around and 4.53 in tall, and stretches to 13.1 in.
    # A plain newborn hat with a ribbed brim
    cast on: 56
    rounds 1-8: *k2, p2; repeat from * to end
    rounds 9-22: knit
    round 23: *k6, k2tog*
    ...

`hatcheck rounds PATTERN` lists the stitches that each round leaves. `--cast-on N` tries another
starting count with any command. The exit code is 0 if the hat qualifies (or can be knitted, for
`rounds`, or is resized), 1 if not, 2 for input that can't be read, and 3 if the output was lost.

## The three files
Each has `name: value` lines. Capitals don't matter, and a line that begins with `#` is a comment. A
name that isn't known is refused, with a list of those that are.

**The pattern** is knitted in the round, from the brim up.

    cast on: 64
    round 1: *k1, p1*
    round 2: *p1, k1; repeat from * to end
    rounds 3-8: repeat rounds 1-2
    rounds 9-35: knit
    round 36: ssk, knit to last 2 sts, k2tog (62 sts)
    round 37: (k1, yo, k2tog) twice, *k2tog* (34 sts)
    finish: gather
    seams: none
    decorations: bow, flower

- The stitches are `k3`, `p2`, `sl1` (with any count), `k2tog`, `p2tog`, `ssk`, `skp`, `k3tog`,
  `p3tog`, `sk2p`, `s2kp`, `cdd`, `kfb`, `m1`, `m1l`, `m1r` and `yo`.
- Brackets take a count (`4 times`, `x4` or `twice`), and may nest. One repeat in a round may go on
  for as long as there are stitches: `*...*`, `(...) to end` or `knit to last 2 sts`. Write repeats
  that way if you'd like suggestions, since `(k6, k2tog) 8 times` only ever works on 64 stitches.
- The finish is `gather`, `graft`, `whip stitch` (a flat seam) or `three-needle bind-off` (a raised
  one). A graft and a three-needle bind-off need an even number of stitches.
- `seams` is optional, and lists any other seams as `flat` or `raised`. `decorations` may be `none`.
  Here and in a hospital's lists, `appliqué` is read as `applique`, which is how reports spell it.
- A pattern doesn't say which way up it is, so a hat can't be sized if any round leaves more than
  twice its cast-on, as a top-down one does. It qualifies for no size, and `check` names the first
  such round in place of the measurements. Exactly twice is fine, as in a beret. A count is suggested
  only if the hat keeps this limit on that count. `rounds` has no such limit.

**The yarn** needs only its first two lines. The rest replace estimates with what a swatch showed.

    contents: 80% cotton, 20% nylon
    stitches per inch: 5
    rounds per inch: 6.5
    shrinkage: 3%
    stretch: 25%

**The hospital** gives one or more sizes, and all four rules.

    size newborn: 12-13.5 in around, 5-6.5 in tall, stretches to 14.5 in
    allowed fibers: cotton, superwash wool, synthetic
    forbidden decorations: pompom, button
    seams: flat
    holes: up to 0.25 in

- A size describes the washed hat, and `stretches to` is optional.
- Fibers and decorations each take an `allowed` list, a `forbidden` list or both. A list may be `none`
  or `all`, and `animal`, `plant` and `synthetic` stand for groups of fibers.
- `seams` is `none`, `flat` or `any`. `holes` is `none`, `up to` a width, or `any`.

## Counts after a round
Any line of rounds, including a `repeat rounds` line, may end with one count:

    round 29: *k6, k2tog* (56 sts)
    rounds 30-33: repeat rounds 27-28 [56 stitches].

That's a whole number from 1 to 10,000 and then `st`, `sts`, `stitch` or `stitches`, in round or square
brackets. One full stop may come just before or just after it. A count anywhere else, a second count and
a bare `(56)` are refused. It says how many stitches the line's last round leaves, and a line that
repeats those rounds doesn't take it on.

If it's wrong, the knitting stops after that round, and the hat qualifies for no size. `check` says so
in place of the measurements, and `rounds` after listing that round:

    Round 29 leaves 48 stitches, but the pattern says 56.

Counts are checked on the cast-on that's in the file.
- If they're all right, they don't hold the pattern to that cast-on. `--cast-on` and the suggestions
  work just as they would without them, and `resize` rewrites them. If you type another cast-on into
  the file, change the counts with it. A suggestion of any but the file's own says so:

      Cast on 56 stitches, and it will fit. Use resize to change the counts to match.

  `resize` with `--cast-on 56` then changes only the cast-on and the counts, and adds its note.
- If one is wrong or the knitting doesn't reach it, you get no suggestion and no resizing, even if
  another cast-on would fit. Nobody can tell whether the round, the count or the cast-on was mistyped.
  `check` reports on the file's cast-on, whatever `--cast-on` says, and `resize` prints the same, with
  exit code 1. Unless something is forbidden, the report ends with this, in place of the sizes:

      Mend the pattern so that its counts are right on its own cast-on, and check again.

## Where a hat closes
A hat closes at the first round that leaves fewer than a quarter of its cast-on. Exactly a quarter is
still open. The rounds that count are those up to and including that one, or all of them if it never
closes. They give the height, and the lowest third is a third of them.

Later rounds, such as a stem or a cord, change no measurement, even if they widen again. They're still
checked for stitch counts, holes, the finish and the limit of twice the cast-on. A stem is only a
decoration if the pattern lists it as one. If there are any later rounds, this follows the measurements:

    It closes at round 37, and what comes after adds no height.

Another cast-on may close at another round, so each is judged by where the hat closes on that count.
If none fits and the height is wrong, the advice is "Make it close at round 34" when rounds follow the
closing one, and otherwise "Make it 34 rounds in all". If the knitting stops at a round before the hat
has closed, its height isn't known, and there's no advice on it. A cast-on that fits is still suggested.

## Resizing
`hatcheck resize PATTERN YARN HOSPITAL SIZE` prints your pattern for one of the hospital's sizes, whose
capitals don't matter. It writes no file. Only the cast-on and the length of the **body** may change.
On each cast-on, the body is the line with the most rounds (the later, on a tie) among those that:
- have two or more rounds, all before the closing round, if there is one;
- leave the stitch count unchanged in every round;
- leave at least three quarters of that cast-on, so that a stem isn't taken for the body; and
- have no round that a later line repeats.

If there's no such line, only the cast-on may change. The body keeps at least two rounds. One such as
`repeat rounds 7-10` gains or loses whole turns, and keeps at least one. The pattern stays within
10,000 rounds.

1. If any cast-on qualifies with the rounds as they are, you get the one nearest the pattern's.
2. Otherwise you get the nearest on which some length of body qualifies, and the length whose reported
   height is nearest the middle of the band.

Ties go to the larger count and the longer body. With `--cast-on N`, only N is tried.

A note of the new measurements comes first, in place of a first line that begins `# Resized for `. Any
other line that begins so is dropped too, if it contains `. Washed, it's about `. Then comes your file,
with the new cast-on, its rounds renumbered and its counts worked out afresh. All else stays as you
typed it, so a comment may still name an old round.

If anything is forbidden or a count isn't right, you get just what `check` prints. If nothing would
qualify, you get "This pattern can't be resized for preemie."

## Limits
- The body is picked by that rule alone, so it may be the ribbing. The crown is never redesigned.
- The measurements are estimates. NOTES.md says how they're made.
- A stem of a quarter of the cast-on or more still counts toward the height, and so does a round of
  slipped stitches. So such a hat may qualify and still be too shallow.
- A ban goes by what the label names. One on bamboo passes "rayon", one on superwash wool passes
  "merino", and one on rayon passes lyocell.
- A hole doesn't depend on the cast-on, so each repeat is taken to be worked twice. `*yo, k64, yo*` is
  held to have two yarn-overs side by side, even on 64 stitches, where they never meet.
- The library stays in this project, beside its command. Other projects can't import it.

## The library
Only src/main.stet touches files. From a module beside it:

```stet
import ./hospital_form { read_hospital }
import ./hospitals { Verdict }
import ./pattern_form { read_pattern }
import ./yarn_form { read_yarn }

pub fn verdict_on(pattern: Str, yarn: Str, hospital: Str) -> Verdict {
  read_hospital(hospital).judge(read_pattern(pattern), read_yarn(yarn)).verdict
}
```

A reader fails with a `Mistake`, which has a message and a line number. The verdict is
`:refused(breaches)`, `:miscounted`, `:qualifies(bands)` or `:misfit(advice)`. A `Pattern`, a `Yarn` and
a `Hospital` are plain data, so they can also be built without any text. A hospital's `Policy` has
`allowed_fibers` and `forbidden_fibers`, which cover the kinds of wool and viscose just as the written
lists do.

A pattern's `stated` counts are for its own `cast_on`. To do what `check --cast-on 56` does, judge
`pattern.recast_if_counts_are_right(56)`, which sets them aside if they're all right. `recast_keeping_counts(56)` keeps them, as
typing 56 into the file would.

To resize, call `resize(read_draft(text), yarn, hospital, read_size("preemie", hospital))`, from
src/resizing.stet. A `Draft` is a pattern together with its text. The answer is `:resized(text, hat)`,
`:refused(report)` or `:impossible`, and `only: 80` tries just that cast-on.

## What's proved
These hold whenever the library gives an answer.

**From the text of the files to the verdict.** Splitting a file into lines, tidying their spaces, and
which fiber or decoration a single name stands for are only tested.
- A fiber on the label, or a decoration in the pattern, fails the hat if a line of the hospital's
  forbids it, or if an allowed list leaves it out. That covers `all`, `none`, the groups, and the
  kinds of wool and viscose.
- No other fiber or decoration is banned, and no name in a hospital's lists is passed over.
- The hospital's rule for seams is read as it's written, and so is the kind of its rule for holes.
  Reading the width after `up to` is only tested.

**The rest is about the pattern, yarn and rules once they've been read.** Reading them is mostly only
tested, so these proofs wouldn't catch a round or a count that was misread.

**Stitch counts**
- Each round uses exactly the stitches that the one before it left.
- The knitting stops only at a round that can't do that or would leave more than 10,000 stitches, after
  the first round whose count is wrong, or at a finish that needs an even number and doesn't get one.
  The hat then has no measurements, and qualifies for no size.
- A pattern with a count that's wrong or isn't reached gets no size and no advice, whatever cast-on is
  asked for. Its report is about its own cast-on, and gives what stopped the knitting.
- Right counts change neither a hat's sizes nor its measurements. Counts are set aside, so that other
  cast-ons can be tried, only when they're all right.

**What's forbidden**
- A forbidden fiber, decoration or seam fails the hat whatever its size, and is named. So does a fiber
  that isn't allowed. A rule about wool covers superwash wool, and one about viscose covers bamboo. No
  other fiber, decoration or seam is named.
- On any cast-on, no run of yarn-overs is longer than the hole that's found, even in a stem. That hole
  is really there if each repeat is worked at least twice. It fails the hat exactly when holes are
  forbidden, or its stretched width is over the limit.

**Measurements and sizes**
- Each estimate follows the rules in NOTES.md to the nearest hundredth, for any gauge, blend or swatch.
  The brim is the cast-on edge, and the height is that of the rounds that count. The narrowest and
  stretched widths are those of the round in their lowest third that has the fewest stitches.
- Two hats that are knitted alike until they close, and can both be measured, measure the same.
- More stitches never make a round narrower, and nor does stretching. More rounds that count never
  make a hat shorter.
- A hat with a round of more than twice its cast-on qualifies for no size.
- Any other hat that can be knitted and breaks no rule qualifies for just those sizes whose bands hold
  its estimated measurements.
- A hat that qualifies is the right height up to where it closes, and its brim isn't too loose. Every
  round in its lowest third is wide enough and stretches far enough, and no hole is too wide. Rounding
  a length lets it miss these by at most 0.005 in.
- No round of it is over twice as far around as its size allows, plus 0.01 in for rounding. But it may
  double straight after the cast-on, or narrow to a quarter of the cast-on above the lowest third, and
  still qualify.

**Advice**
- A suggested cast-on is a whole number that works with every round and the finish. If you type it in,
  change any counts to match and change nothing else, the hat qualifies for that size.
- If a hat breaks no rule and any counts are right, but it fits no size, each size gets the nearest
  cast-on up to 10,000 that would qualify, if there is one. A tie goes to the larger.
- Another number of rounds is suggested only if no cast-on would fit the size and the height is wrong.
  It's the nearest number up to 10,000 that gives the right height, if there is one. It's the round to
  close at if rounds follow the closing one, and otherwise the total. The hat may still miss in other
  ways.
- There's no advice on height unless the knitting gets through the closing round, or through every round.

**Resizing**
- You get a report in place of a pattern exactly when something is forbidden, or a count is wrong or
  isn't reached. It's the report that checking would give.
- The body is the line that the rule under "Resizing" picks, and its length stays within that rule's
  limits.
- No round that leaves under three quarters of the new cast-on is added or removed.
- The new cast-on and length fit the size. Every round outside the body is the same and in the same
  order, and so are the finish, seams and decorations.
- If it isn't refused, you get a pattern whenever a cast-on and length of body would qualify, within any
  `--cast-on`. It's the first by the order under "Resizing".
- The text that you get qualifies for that size, with the measurements that the library gives with it.
- What's said of that text rests on two things that aren't proved, but checked on every call: that it
  reads back as the pattern that was picked, with no wrong count, and that it has no forbidden hole. If
  either fails, the program stops.

## What's only tested
- The rest of reading the three files: sizes, numbers, rounds and their repeats, a count and the round
  that it belongs to, the finish and a pattern's seams. A stray word is tried at every position of
  every kind of line.
- The tables: how many stitches each kind of stitch uses and makes, what each finish needs and leaves,
  and each fiber's names, group and figures. Every name is tried against every other. The figures
  haven't been checked against real yarn.
- That a reader accepts all that it should, and reads a round of any length in little memory.
- The wording of reports, including which round is named as more than twice the cast-on, when they say
  where the hat closes, and when they say to change the counts.
- For resizing: which rounds each line gives and repeats, finding the size by its name, the wording of
  the note, that earlier notes are dropped, that every count is kept, that the rest of the file stays as
  it was typed, and that those two checks never fail.
- The command, including which cast-on it passes to the library.

Generated patterns, yarns and hospitals are also given to the library as text, and its whole report is
compared with that of a slow knitter, who works one stitch at a time. Resized patterns are compared
with those of a slow resizer, who writes out every cast-on and length and has each one checked.
Overflow and indexes that aren't proved safe are checked at run time.

The claims use definitions that are written out apart from the code, in src/estimates.stet,
src/wearing.stet, src/holes.stet and src/bans.stet. `stet prove --list-claims` lists the claims.
