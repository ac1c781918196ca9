// Tests of `hatcheck resize`.
import server/scenarios { CommandResult, run_command }
import ./main { Files, expect_answer, mend, with_files }
import ./sample_files { acrylic, counted_hat, example_on, example_pattern, example_yarn }

// The pattern that's printed also has to qualify, with the measurements in its note.
fn expect_resized(command: Str, files: Files, stdout: Str) {
  expect_answer(command, files, 0, stdout)

  (name, some(measurements)) =
    stdout.lines()[0].trim_prefix("# Resized for ").cut_text(". ") else panic("there's a note")
  with_files(Files { ..files, pattern: stdout }, () => {
    checked = run_command("check pattern yarn hospital").stdout
    expect checked.starts_with("This hat qualifies for: {name}.\n{measurements}\n")
  })
}

test "resize makes a hat smaller" with scenarios {
  note = "# Resized for preemie. Washed, it's about 10.92 in around and 4.53 in tall, and stretches to 13.1 in.\n"
  expect_resized("resize pattern yarn hospital preemie", Files {}, note + example_on(56, 22))
}

test "resize gives a finer yarn more stitches and more rounds" with scenarios {
  yarn = "contents: 100% acrylic\nstitches per inch: 7.5\n"
  note = "# Resized for newborn. Washed, it's about 12.8 in around and 5.8 in tall, and stretches to 16 in.\n"
  expect_resized("resize pattern yarn hospital newborn", Files { yarn }, note + example_on(96, 49))
}

test "resize tries only a cast-on that's given, and takes the later of two bodies" with scenarios {
  pattern = """
    cast on: 64
    rounds 1-12: *k1, p1*
    rounds 13-24: knit
    round 25: *k2, k2tog*
    round 26: *k1, k2tog*
    rounds 27-28: *k2tog*
    finish: gather
    decorations: none

    """
  stdout = """
    # Resized for newborn. Washed, it's about 13.33 in around and 5.75 in tall, and stretches to 16.67 in.
    cast on: 80
    rounds 1-12: *k1, p1*
    rounds 13-42: knit
    round 43: *k2, k2tog*
    round 44: *k1, k2tog*
    rounds 45-46: *k2tog*
    finish: gather
    decorations: none

    """
  yarn = "contents: 100% acrylic\nstitches per inch: 6\nrounds per inch: 8\n"
  files = Files { pattern, yarn }
  expect_resized("resize pattern yarn hospital newborn --cast-on 80", files, stdout)
}

test "resize says when nothing would qualify" with scenarios {
  pattern = example_pattern.replace("*k6, k2tog*", "(k6, k2tog) 8 times")
  stdout = "This pattern can't be resized for preemie.\n"
  expect_answer("resize pattern yarn hospital preemie", Files { pattern }, 1, stdout)
}

test "resize lists the hospital's sizes if it's given another, whatever is forbidden"
    with scenarios {
  stderr = "hatcheck: 'toddler' isn't one of the hospital's sizes: preemie, newborn\n"
  yarn = each(example_yarn, "contents: 100% wool\nstitches per inch: 5")
  with_files(Files { yarn }, () => {
    expect run_command("resize pattern yarn hospital toddler")
      == CommandResult { exit_code: 2, stderr }
  })
}

// The body

test "resize takes whole turns from a repeat, and leaves all else as it was typed" with scenarios {
  pattern = """
    Cast On: 64
    Rounds 1-6: *K1, P1*
    Round 7: *K2, P2*
    Round 8: Knit
    Round 9: *P2, K2*
    Round 10: Knit
    Rounds 11-28:  Repeat rounds 7-10

    # The crown starts at round 29
    Round 29: *K6, K2tog*
    Round 30: Purl
    Round 31: *K5, K2tog*
    Round 32: Repeat round 30
    Round 33: *K4, K2tog*
    Round 34: Repeat round 8
    Round 35: *K3, K2tog*
    Rounds 36-37: *K2tog*
    Rounds 38-60: Knit
    Finish: gather
    Decorations: topknot

    """
  stdout = """
    # Resized for preemie. Washed, it's about 10.18 in around and 4.71 in tall, and stretches to 12.73 in.
    Cast On: 56
    Rounds 1-6: *K1, P1*
    Round 7: *K2, P2*
    Round 8: Knit
    Round 9: *P2, K2*
    Round 10: Knit
    Rounds 11-24:  Repeat rounds 7-10

    # The crown starts at round 29
    Round 25: *K6, K2tog*
    Round 26: Purl
    Round 27: *K5, K2tog*
    Round 28: Repeat round 26
    Round 29: *K4, K2tog*
    Round 30: Repeat round 8
    Round 31: *K3, K2tog*
    Rounds 32-33: *K2tog*
    Rounds 34-56: Knit
    Finish: gather
    Decorations: topknot

    """
  yarn = "contents: 100% acrylic\nstitches per inch: 5.5\nrounds per inch: 7\n"
  expect_resized("resize pattern yarn hospital PREEMIE", Files { pattern, yarn }, stdout)
}

test "resize lengthens the part that a head goes in, and not a longer stem" with scenarios {
  pattern = """
    cast on: 64
    rounds 1-12: knit
    rounds 13-14: *k2tog*
    rounds 15-27: knit
    round 28: *k2tog*
    finish: gather
    decorations: none

    """
  stdout = """
    # Resized for newborn. Washed, it's about 12.48 in around and 5.7 in tall, and stretches to 14.98 in.
    cast on: 64
    rounds 1-23: knit
    rounds 24-25: *k2tog*
    rounds 26-38: knit
    round 39: *k2tog*
    finish: gather
    decorations: none

    """
  expect_resized("resize pattern yarn hospital newborn", Files { pattern }, stdout)
}

test "resize takes a body of exactly three quarters of the cast-on, but not of half"
    with scenarios {
  pattern = """
    cast on: 64
    rounds 1-7: *k2, p2*
    rounds 8-13: knit
    round 14: *k2, k2tog* (48 sts)
    rounds 15-22: knit
    round 23: *k1, k2tog* (32 sts)
    rounds 24-32: knit
    rounds 33-34: *k2tog* (8 sts)
    finish: gather
    decorations: none

    """
  stdout = """
    # Resized for newborn. Washed, it's about 12.48 in around and 5.7 in tall, and stretches to 14.98 in.
    cast on: 64
    rounds 1-7: *k2, p2*
    rounds 8-13: knit
    round 14: *k2, k2tog* (48 sts)
    rounds 15-27: knit
    round 28: *k1, k2tog* (32 sts)
    rounds 29-37: knit
    rounds 38-39: *k2tog* (8 sts)
    finish: gather
    decorations: none

    """
  expect_resized("resize pattern yarn hospital newborn", Files { pattern }, stdout)
}

// The note

test "resize keeps the rounds if it can, and replaces an earlier note" with scenarios {
  earlier = "# Resized for preemie. Washed, it's about 10 in around and 4.5 in tall, and stretches to 12.5 in.\n"
  note = "# Resized for newborn. Washed, it's about 12.48 in around and 5.41 in tall, and stretches to 14.98 in.\n"
  files = Files { pattern: earlier + example_on(60) }
  expect_resized("resize pattern yarn hospital newborn", files, note + example_pattern)
}

test "resize drops an earlier note that a title has pushed down" with scenarios {
  earlier = "# Resized for preemie. Washed, it's about 10.92 in around and 4.53 in tall, and stretches to 13.1 in.\n"
  note = "# Resized for newborn. Washed, it's about 12.48 in around and 5.7 in tall, and stretches to 14.98 in.\n"
  (title, remark) = ("# My hat\n", "# Resized for the spring drive\n")
  pattern = title + earlier + remark + example_on(56, 22)
  stdout = note + title + remark + example_on(64, 30)
  expect_resized("resize pattern yarn hospital newborn", Files { pattern }, stdout)
}

// What's forbidden, and counts after a round

test "resize says what's forbidden just as check does" with scenarios {
  (option, last_line) = each(
    ("", "Washed, it's about 12.7 in around and 5.51 in tall, and stretches to 15.94 in."),
    (" --cast-on 60", "Round 29 starts with 60 stitches, but needs a multiple of 8."),
  )
  stdout = "This hat can't be accepted in any size.\n  Forbidden fiber: wool\n{last_line}\n"
  yarn = "contents: 90% acrylic, 10% wool\nstitches per inch: 5\n"
  expect_answer("resize pattern yarn hospital preemie{option}", Files { yarn }, 1, stdout)
}

test "resize keeps the counts, and makes them right for the new size" with scenarios {
  stdout = """
    # Resized for preemie. Washed, it's about 10.92 in around and 4.53 in tall, and stretches to 13.1 in.
    # A plain newborn hat with a ribbed brim
    cast on: 56
    rounds 1-8: *k2, p2; repeat from * to end
    rounds 9-22: knit (56 sts)
    round 23: *k6, k2tog* (49 sts)
    round 24: knit
    round 25: *k5, k2tog* (42 sts)
    round 26: knit
    round 27: *k4, k2tog* (35 sts)
    round 28: *k3, k2tog* (28 sts)
    round 29: *k2, k2tog* (21 sts)
    round 30: *k1, k2tog* (14 sts)
    round 31: *k2tog* (7 sts)
    finish: gather
    decorations: none

    """
  size = each("preemie", "preemie --cast-on 56")
  expect_resized("resize pattern yarn hospital {size}", Files { pattern: counted_hat }, stdout)
}

test "resize changes only the numbers, however they and the counts are typed" with scenarios {
  pattern = """
    # Resized for a doll
    Cast on: 064
    rounds 01-04: *k1, p1* [064 sts]
    round 5: knit
    round 6: purl
    rounds 7-34: repeat rounds 5-6. (64 STS)
    round 35: [k2tog] to end [32 stitches].
    rounds 36-37: repeat round 35 (8 sts)
    finish: graft
    seams: flat
    decorations: bow
    """
  stdout = """
    # Resized for preemie. Washed, it's about 9.6 in around and 4.65 in tall, and stretches to 12 in.
    Cast on: 48
    rounds 01-04: *k1, p1* [48 sts]
    round 5: knit
    round 6: purl
    rounds 7-28: repeat rounds 5-6. (48 STS)
    round 29: [k2tog] to end [24 stitches].
    rounds 30-31: repeat round 29 (6 sts)
    finish: graft
    seams: flat
    decorations: bow
    """
  expect_resized("resize pattern yarn hospital preemie", Files { pattern, yarn: acrylic }, stdout)
}

test "resize doesn't write over a count that has caught a slip" with scenarios {
  (pattern, snag) = each(
    (counted_hat.replace("k6", "k2"), "Round 29 leaves 48 stitches, but the pattern says 56."),
    (
      counted_hat.replace("(8 sts)", "(9 sts)"),
      "Round 37 leaves 8 stitches, but the pattern says 9.",
    ),
  )
  stdout = "This hat qualifies for no size.\n{snag}\n{mend}\n"
  size = each("preemie", "newborn")
  expect_answer("resize pattern yarn hospital {size}", Files { pattern }, 1, stdout)
}
