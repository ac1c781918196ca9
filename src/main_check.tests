// Tests of `hatcheck check`.
import server/scenarios { CommandResult, run_command }
import ./main { Files, expect_answer, mend, with_files }
import ./sample_files {
  acrylic, cord, counted_hat, example_hospital, example_pattern, fine_acrylic, newborn_only,
  one_size, top_down, topped_with, two_sizes,
}

test "check names the sizes that qualify" with scenarios {
  stdout = """
    This hat qualifies for: newborn.
    Washed, it's about 12.48 in around and 5.41 in tall, and stretches to 14.98 in.

    """
  expect_answer("check pattern yarn hospital", Files {}, 0, stdout)
}

test "a swatch's figures are used, and a band includes its ends" with scenarios {
  pattern = """
    cast on: 60
    rounds 1-6: *k1, p1*
    rounds 7-32: knit
    rounds 33-34: *k2tog*
    round 35: *k3tog*
    finish: gather
    decorations: none
    """
  yarn = """
    contents: 70% Pima Cotton, 30% nylon
    stitches per inch: 5
    rounds per inch: 7
    shrinkage: -2%
    stretch: 25%
    """
  hospital = """
    size small: 11-12.24 in around, 4-5.1 in tall
    size newborn: 12.24-13.5 in around, 5.1-6.5 in tall, stretches to 15.3 in
    size large: 12.25-15 in around, 5-7 in tall
    forbidden fibers: animal, metallic
    forbidden decorations: pompom, button, bead, tie
    seams: flat
    holes: up to 0.25 in
    """
  stdout = """
    This hat qualifies for: small, newborn.
    Washed, it's about 12.24 in around and 5.1 in tall, and stretches to 15.3 in.

    """
  expect_answer("check pattern yarn hospital", Files { pattern, yarn, hospital }, 0, stdout)
}

test "check suggests a cast-on for a finer yarn, which then qualifies" with scenarios {
  stdout = """
    This hat qualifies for no size.
    Washed, it's about 11.64 in around and 5.05 in tall, and stretches to 14.55 in.

    preemie: 9-11 in around, 4-5 in tall, stretches to 12 in
      The hat is too wide and is too tall.
      No cast-on can mend its height. Make it 36 rounds in all, and check again.

    newborn: 12-13.5 in around, 5-6.5 in tall, stretches to 14.5 in
      The hat is too narrow.
      Cast on 72 stitches, and it will fit.

    """
  with_files(Files { yarn: fine_acrylic }, () => {
    expect run_command("check pattern yarn hospital") == CommandResult { exit_code: 1, stdout }
    expect run_command("check pattern yarn hospital --cast-on 72").stdout
      .starts_with("This hat qualifies for: newborn.\n")
  })
}

test "a hat that narrows in its lowest third is given both widths" with scenarios {
  pattern = """
    cast on: 64
    rounds 1-11: knit
    round 12: *k2, k2tog*
    rounds 13-34: knit
    rounds 35-36: *k2tog*
    finish: gather
    decorations: none
    """
  stdout = """
    This hat qualifies for no size.
    Washed, it's about 9.6-12.8 in around and 5.4 in tall, and stretches to 12 in.

    newborn: 12-13.5 in around, 5-6.5 in tall, stretches to 14.5 in
      The hat is too narrow and doesn't stretch far enough.
      No cast-on that works with this pattern would fit.

    """
  files = Files { pattern, yarn: acrylic, hospital: newborn_only }
  expect_answer("check pattern yarn hospital", files, 1, stdout)
}

test "a hat whose finish doesn't pair up is still advised on its height" with scenarios {
  pattern = """
    cast on: 60
    rounds 1-44: knit
    rounds 45-46: *k2tog*
    finish: graft
    decorations: none
    """
  stdout = """
    This hat qualifies for no size.
    The last round leaves 15 stitches, but the finish needs an even number.

    newborn: 12-13.5 in around, 5-6.5 in tall, stretches to 14.5 in
      No cast-on can mend its height. Make it 43 rounds in all, and check again.

    """
  files = Files { pattern, yarn: acrylic, hospital: newborn_only }
  expect_answer("check pattern yarn hospital", files, 1, stdout)
}

test "check lists all that's forbidden, and any snag, but suggests nothing" with scenarios {
  lace = """
    cast on: 66
    rounds 1-36: knit
    round 37: *k2tog, yo, yo, ssk*
    finish: three-needle bind-off
    decorations: pom-pom
    """
  stdout = """
    This hat can't be accepted in any size.
      Forbidden fiber: superwash wool
      Forbidden decoration: pompom
      Forbidden seam: raised
      Forbidden hole: about 0.5 in wide, in round 37
    Round 37 starts with 66 stitches, but needs a multiple of 4.

    """
  yarn = "contents: 95% acrylic, 5% superwash merino\nstitches per inch: 5"
  expect_answer("check pattern yarn hospital", Files { pattern: lace, yarn }, 1, stdout)
}

test "check names what an allowed list leaves out, and a hole across two rounds" with scenarios {
  pattern = """
    cast on: 64
    rounds 1-20: knit
    round 21: *k2tog, yo*
    round 22: *yo, ssk*
    rounds 23-34: knit
    rounds 35-36: *k2tog*
    finish: three-needle bind-off
    decorations: bow, Pom-Poms
    """
  yarn = "contents: 60% cotton, 30% bamboo, 10% superwash merino\nstitches per inch: 5"
  hospital = """
    size newborn: 12-13.5 in around, 5-6.5 in tall, stretches to 14.5 in
    allowed fibers: plant
    forbidden fibers: rayon
    allowed decorations: bow
    seams: flat
    holes: up to 0.25 in
    """
  stdout = """
    This hat can't be accepted in any size.
      Forbidden fiber: superwash wool
      Forbidden fiber: bamboo
      Forbidden decoration: pompom
      Forbidden seam: raised
      Forbidden hole: about 0.45 in wide, in round 22
    Washed, it's about 12.24 in around and 5.16 in tall, and stretches to 14.26 in.

    """
  expect_answer("check pattern yarn hospital", Files { pattern, yarn, hospital }, 1, stdout)
}

test "appliqué is read with its accent, and reported without it" with scenarios {
  hospital = one_size.replace("pompom", "appliqués")
  stdout = """
    This hat can't be accepted in any size.
      Forbidden decoration: applique
    Washed, it's about 12.8 in around and 5.55 in tall, and stretches to 16 in.

    """
  pattern = example_pattern.replace("decorations: none", "decorations: Appliqué")
  files = Files { pattern, yarn: acrylic, hospital }
  expect_answer("check pattern yarn hospital", files, 1, stdout)
}

// Hats that grow past twice their cast-on

test "a top-down hat can't be sized, on its own cast-on or on a brim's" with scenarios {
  (option, left) = each(("", 24), (" --cast-on 60", 180))
  stdout = """
    This hat qualifies for no size.
    Round 2 leaves {left} stitches, more than twice the cast-on. Only a hat knitted from the brim up can be sized.

    newborn: 12-13.5 in around, 5-6.5 in tall
      No cast-on that works with this pattern would fit.

    """
  files = Files { pattern: top_down(), yarn: acrylic, hospital: one_size }
  expect_answer("check pattern yarn hospital{option}", files, 1, stdout)
}

test "a beret may grow to exactly twice its cast-on" with scenarios {
  beret = """
    cast on: 64
    rounds 1-8: *k2, p2*
    round 9: *kfb*
    rounds 10-33: knit
    round 34: *k2tog*
    round 35: *k2tog*
    round 36: *k2tog*
    round 37: *k2tog*
    finish: gather
    decorations: none
    """
  stdout = """
    This hat qualifies for: newborn.
    Washed, it's about 12.8 in around and 5.55 in tall, and stretches to 16 in.

    """
  files = Files { pattern: beret, yarn: acrylic, hospital: one_size }
  expect_answer("check pattern yarn hospital", files, 0, stdout)
}

test "a hat that grows too much is given a cast-on on which it doesn't" with scenarios {
  slouchy = """
    cast on: 60
    rounds 1-8: knit
    rounds 9-10: (kfb) 31 times, knit to end
    rounds 11-37: knit
    finish: gather
    decorations: none
    """
  stdout = """
    This hat qualifies for no size.
    Round 10 leaves 122 stitches, more than twice the cast-on. Only a hat knitted from the brim up can be sized.

    newborn: 12-13.5 in around, 5-6.5 in tall
      Cast on 62 stitches, and it will fit.

    """
  files = Files { pattern: slouchy, yarn: acrylic, hospital: one_size }
  expect_answer("check pattern yarn hospital", files, 1, stdout)
}

test "what's forbidden in a top-down hat comes first, and there's no advice" with scenarios {
  stdout = """
    This hat can't be accepted in any size.
      Forbidden decoration: pompom
    Round 2 leaves 24 stitches, more than twice the cast-on. Only a hat knitted from the brim up can be sized.

    """
  files = Files { pattern: top_down(decorations: "pompom"), yarn: acrylic, hospital: one_size }
  expect_answer("check pattern yarn hospital", files, 1, stdout)
}

test "a top-down hat that can't be knitted is only told why not" with scenarios {
  stdout = """
    This hat qualifies for no size.
    Round 32 starts with 64 stitches, but needs a multiple of 5.

    newborn: 12-13.5 in around, 5-6.5 in tall
      No cast-on that works with this pattern would fit.

    """
  files = Files { pattern: top_down(ribbing: "*k3, p2*"), yarn: acrylic, hospital: one_size }
  expect_answer("check pattern yarn hospital", files, 1, stdout)
}

// Where a hat closes

test "a shallow hat with a stem is told where it closes, and where it should" with scenarios {
  pattern = """
    cast on: 64
    rounds 1-12: knit
    rounds 13-16: *k2tog*
    rounds 17-35: knit
    finish: gather
    decorations: none
    """
  stdout = """
    This hat qualifies for no size.
    Washed, it's about 12.8 in around and 2.25 in tall, and stretches to 16 in.
    It closes at round 15, and what comes after adds no height.

    newborn: 12-13.5 in around, 5-6.5 in tall
      The hat is too short.
      No cast-on can mend its height. Make it close at round 34, and check again.

    """
  files = Files { pattern, yarn: acrylic, hospital: one_size }
  expect_answer("check pattern yarn hospital", files, 1, stdout)
}

test "a cord adds no height, even if it's long and widens again" with scenarios {
  stem = each(cord, "round 38: *k2tog*\nrounds 39-117: knit\nrounds 118-120: *kfb*")
  stdout = """
    This hat qualifies for: newborn.
    Washed, it's about 12.8 in around and 5.55 in tall, and stretches to 16 in.
    It closes at round 37, and what comes after adds no height.

    """
  files = Files { pattern: topped_with(stem), yarn: acrylic, hospital: one_size }
  expect_answer("check pattern yarn hospital", files, 0, stdout)
}

test "each size's advice leaves the cord out" with scenarios {
  stdout = """
    This hat qualifies for no size.
    Washed, it's about 16 in around and 5.55 in tall, and stretches to 20 in.
    It closes at round 37, and what comes after adds no height.

    preemie: 9-11 in around, 4-5 in tall
      The hat is too wide and is too tall.
      No cast-on can mend its height. Make it close at round 33, and check again.

    newborn: 12-13.5 in around, 5-6.5 in tall
      The hat is too wide.
      Cast on 64 stitches, and it will fit.

    """
  files = Files { pattern: topped_with(cord), yarn: acrylic, hospital: two_sizes }
  expect_answer("check pattern yarn hospital --cast-on 80", files, 1, stdout)
}

test "a hat that stays open at just a quarter is given a cast-on on which it closes"
    with scenarios {
  pattern = """
    cast on: 64
    rounds 1-32: knit
    round 33: *k2tog*
    rounds 34-35: (k2tog) 8 times, knit to end
    rounds 36-50: knit
    finish: gather
    decorations: none
    """
  stdout = """
    This hat qualifies for no size.
    Washed, it's about 12.8 in around and 7.5 in tall, and stretches to 16 in.

    newborn: 12-13.5 in around, 5-6.5 in tall
      The hat is too tall.
      Cast on 62 stitches, and it will fit.

    """
  files = Files { pattern, yarn: acrylic, hospital: one_size }
  expect_answer("check pattern yarn hospital", files, 1, stdout)
}

test "a hole in the stem fails the hat" with scenarios {
  stdout = """
    This hat can't be accepted in any size.
      Forbidden hole: about 0.25 in wide, in round 38
    Washed, it's about 12.8 in around and 5.55 in tall, and stretches to 16 in.
    It closes at round 37, and what comes after adds no height.

    """
  files = Files { pattern: topped_with("round 38: *yo, k2tog*"), yarn: acrylic, hospital: one_size }
  expect_answer("check pattern yarn hospital", files, 1, stdout)
}

test "a hat that snags in its stem is advised by its closing round" with scenarios {
  stdout = """
    This hat qualifies for no size.
    Round 38 starts with 9 stitches, but needs a multiple of 2.

    preemie: 9-11 in around, 4-5 in tall
      No cast-on can mend its height. Make it close at round 33, and check again.

    newborn: 12-13.5 in around, 5-6.5 in tall
      Cast on 64 stitches, and it will fit.

    """
  files = Files { pattern: topped_with(cord), yarn: acrylic, hospital: two_sizes }
  expect_answer("check pattern yarn hospital --cast-on 72", files, 1, stdout)
}

test "a hat that snags before it closes isn't told to lose the height of its cord" with scenarios {
  stdout = """
    This hat qualifies for no size.
    Round 31 starts with 56 stitches, but needs a multiple of 6.

    preemie: 9-11 in around, 4-5 in tall, stretches to 12 in
      No cast-on that works with this pattern would fit.

    newborn: 12-13.5 in around, 5-6.5 in tall, stretches to 14.5 in
      No cast-on that works with this pattern would fit.

    """
  files = Files { pattern: topped_with(cord).replace("k5", "k4") }
  expect_answer("check pattern yarn hospital", files, 1, stdout)
}

// Counts after a round

test "a hat with right counts qualifies" with scenarios {
  stdout = """
    This hat qualifies for: newborn.
    Washed, it's about 12.48 in around and 5.41 in tall, and stretches to 14.98 in.

    """
  expect_answer("check pattern yarn hospital", Files { pattern: counted_hat }, 0, stdout)
}

test "check names a wrong count, and gives no measurements" with scenarios {
  pattern = """
    cast on: 64
    rounds 1-27: knit
    round 28: (k6, k2tog) 8 times (54 sts)
    round 29: *k2tog* (28 sts)
    round 30: *k2tog* (14 sts)
    finish: gather
    decorations: none
    """
  stdout = """
    This hat qualifies for no size.
    Round 28 leaves 56 stitches, but the pattern says 54.
    {mend}

    """
  hospital = example_hospital.replace("size newborn", "# size newborn")
  expect_answer("check pattern yarn hospital", Files { pattern, hospital }, 1, stdout)
}

test "another cast-on doesn't hide a wrong count" with scenarios {
  pattern =
    "cast on: 60\nrounds 1-36: knit\nround 37: *k2tog* (29 sts)\nfinish: gather\ndecorations: none"
  stdout = """
    This hat qualifies for no size.
    Round 37 leaves 30 stitches, but the pattern says 29.
    {mend}

    """
  files = Files { pattern, yarn: acrylic, hospital: one_size }
  expect_answer("check pattern yarn hospital --cast-on 64", files, 1, stdout)
}

test "a mistyped cast-on is caught by the counts, but not guessed from them" with scenarios {
  pattern = counted_hat.replace("cast on: 64", "cast on: 56")
  stdout = """
    This hat qualifies for no size.
    Round 28 leaves 56 stitches, but the pattern says 64.
    {mend}

    """
  files = Files { pattern, yarn: acrylic, hospital: one_size }
  expect_answer("check pattern yarn hospital", files, 1, stdout)
}

test "a suggestion says that the counts have to change with it" with scenarios {
  stdout = """
    This hat qualifies for no size.
    Washed, it's about 13.87 in around and 5.15 in tall, and stretches to 16.64 in.

    preemie: 9-11 in around, 4-5 in tall, stretches to 12 in
      The hat is too wide and is too tall.
      No cast-on can mend its height. Make it 35 rounds in all, and check again.

    newborn: 12-13.5 in around, 5-6.5 in tall, stretches to 14.5 in
      The hat is too wide.
      Cast on 56 stitches, and it will fit. Use resize to change the counts to match.

    """
  yarn = "contents: 50% cotton, 50% acrylic\nstitches per inch: 4.5\nrounds per inch: 7\n"
  files = Files { pattern: counted_hat.replace(" (64 sts)", ""), yarn }
  expect_answer("check pattern yarn hospital", files, 1, stdout)
}

test "a suggestion of the file's own cast-on leaves its counts alone" with scenarios {
  stdout = """
    This hat qualifies for no size.
    Round 29 starts with 60 stitches, but needs a multiple of 8.

    preemie: 9-11 in around, 4-5 in tall, stretches to 12 in
      No cast-on that works with this pattern would fit.

    newborn: 12-13.5 in around, 5-6.5 in tall, stretches to 14.5 in
      Cast on 64 stitches, and it will fit.

    """
  files = Files { pattern: counted_hat.replace(" (64 sts)", "") }
  expect_answer("check pattern yarn hospital --cast-on 60", files, 1, stdout)
}
