// These tests run the real main on a simulated machine.
import server/scenarios { CommandResult, read_file, run_command, write_file }
import ./knitter { Ball, CastOn, NearSize, Nudge, Sketch, Ward }
import ./sample_files {
  acrylic, cord, counted_hat, example_hospital, example_on, example_pattern, example_yarn,
  fine_acrylic, hat_on_56, one_size, top_down, topped_with, two_sizes, wool_blend,
}

// The machine's files, each of which is named like its field. They default to those in examples/.
pub data Files {
  pattern: Text = example_pattern,
  yarn: Text = example_yarn,
  hospital: Text = example_hospital,
}

pub fn with_files(files: Files, scene: fn()) {
  scenarios.run(main, autostart: false, () => {
    write_file("pattern", files.pattern)
    write_file("yarn", files.yarn)
    write_file("hospital", files.hospital)
    scene()
  })
}

// The command has to print just this, and leave the pattern's file as it was.
pub fn expect_answer(command: Str, files: Files, exit_code: u8, stdout: Str) {
  with_files(files, () => {
    expect run_command(command) == CommandResult { exit_code, stdout }
    expect read_file("pattern") is some(kept) and kept == files.pattern
  })
}

// The pattern that's printed also has to qualify, with the measurements in its note.
fn expect_resized(command: Str, files: Files, stdout: Str) {
  expect_answer(command, files, 0, stdout)

  (name, some(measurements)) =
    stdout.lines()[0].trim_prefix("# Resized for ").cut_text(". ") else panic("there's a note")
  with_files(Files { ..files, pattern: stdout }, () => {
    checked = run_command("check pattern yarn hospital").stdout
    expect checked.starts_with("This hat qualifies for: {name}.\n{measurements}\n")
  })
}

test "check names the sizes that qualify" with scenarios {
  stdout = """
    This hat qualifies for: newborn.
    Washed, it's about 12.48 in around and 5.41 in tall, and stretches to 14.98 in.

    """
  expect_answer("check pattern yarn hospital", Files {}, 0, stdout)
}

test "check suggests a cast-on for a finer yarn, which then qualifies" with scenarios {
  stdout = """
    This hat qualifies for no size.
    Washed, it's about 11.64 in around and 5.05 in tall, and stretches to 14.55 in.

    preemie: 9-11 in around, 4-5 in tall, stretches to 12 in
      The hat is too wide and is too tall.
      No cast-on can mend its height. Make it 36 rounds in all, and check again.

    newborn: 12-13.5 in around, 5-6.5 in tall, stretches to 14.5 in
      The hat is too narrow.
      Cast on 72 stitches, and it will fit.

    """
  with_files(Files { yarn: fine_acrylic }, () => {
    expect run_command("check pattern yarn hospital") == CommandResult { exit_code: 1, stdout }
    expect run_command("check pattern yarn hospital --cast-on 72").stdout
      .starts_with("This hat qualifies for: newborn.\n")
  })
}

test "check lists all that's forbidden, and any snag, but suggests nothing" with scenarios {
  lace = """
    cast on: 66
    rounds 1-36: knit
    round 37: *k2tog, yo, yo, ssk*
    finish: three-needle bind-off
    decorations: pom-pom
    """
  stdout = """
    This hat can't be accepted in any size.
      Forbidden fiber: superwash wool
      Forbidden decoration: pompom
      Forbidden seam: raised
      Forbidden hole: about 0.5 in wide, in round 37
    Round 37 starts with 66 stitches, but needs a multiple of 4.

    """
  yarn = "contents: 95% acrylic, 5% superwash merino\nstitches per inch: 5"
  expect_answer("check pattern yarn hospital", Files { pattern: lace, yarn }, 1, stdout)
}

test "input that can't be read ends with 2, and says where it is" with scenarios {
  with_files(Files {}, () => {
    write_file("bad", "cast on: 8\nround 1: c4f\u{1b}")
    expect run_command("rounds bad") == CommandResult {
      exit_code: 2,
      stderr: "hatcheck: bad: line 2: expected a stitch at 'c4f\\x1b'\n",
    }

    expect run_command("rounds x")
      == CommandResult { exit_code: 2, stderr: "hatcheck: x: no such file or folder\n" }
    expect run_command("rounds pattern --cast-on 0").exit_code == 2
  })
}

test "a top-down hat can't be sized, on its own cast-on or on a brim's" with scenarios {
  (option, left) = each(("", 24), (" --cast-on 60", 180))
  stdout = """
    This hat qualifies for no size.
    Round 2 leaves {left} stitches, more than twice the cast-on. Only a hat knitted from the brim up can be sized.

    newborn: 12-13.5 in around, 5-6.5 in tall
      No cast-on that works with this pattern would fit.

    """
  files = Files { pattern: top_down(), yarn: acrylic, hospital: one_size }
  expect_answer("check pattern yarn hospital{option}", files, 1, stdout)
}

test "a beret may grow to exactly twice its cast-on" with scenarios {
  beret = """
    cast on: 64
    rounds 1-8: *k2, p2*
    round 9: *kfb*
    rounds 10-33: knit
    round 34: *k2tog*
    round 35: *k2tog*
    round 36: *k2tog*
    round 37: *k2tog*
    finish: gather
    decorations: none
    """
  stdout = """
    This hat qualifies for: newborn.
    Washed, it's about 12.8 in around and 5.55 in tall, and stretches to 16 in.

    """
  files = Files { pattern: beret, yarn: acrylic, hospital: one_size }
  expect_answer("check pattern yarn hospital", files, 0, stdout)
}

test "a hat that grows too much is given a cast-on on which it doesn't" with scenarios {
  slouchy = """
    cast on: 60
    rounds 1-8: knit
    rounds 9-10: (kfb) 31 times, knit to end
    rounds 11-37: knit
    finish: gather
    decorations: none
    """
  stdout = """
    This hat qualifies for no size.
    Round 10 leaves 122 stitches, more than twice the cast-on. Only a hat knitted from the brim up can be sized.

    newborn: 12-13.5 in around, 5-6.5 in tall
      Cast on 62 stitches, and it will fit.

    """
  files = Files { pattern: slouchy, yarn: acrylic, hospital: one_size }
  expect_answer("check pattern yarn hospital", files, 1, stdout)
}

test "what's forbidden in a top-down hat comes first, and there's no advice" with scenarios {
  stdout = """
    This hat can't be accepted in any size.
      Forbidden decoration: pompom
    Round 2 leaves 24 stitches, more than twice the cast-on. Only a hat knitted from the brim up can be sized.

    """
  files = Files { pattern: top_down(decorations: "pompom"), yarn: acrylic, hospital: one_size }
  expect_answer("check pattern yarn hospital", files, 1, stdout)
}

test "a top-down hat that can't be knitted is only told why not" with scenarios {
  stdout = """
    This hat qualifies for no size.
    Round 32 starts with 64 stitches, but needs a multiple of 5.

    newborn: 12-13.5 in around, 5-6.5 in tall
      No cast-on that works with this pattern would fit.

    """
  files = Files { pattern: top_down(ribbing: "*k3, p2*"), yarn: acrylic, hospital: one_size }
  expect_answer("check pattern yarn hospital", files, 1, stdout)
}

test "a shallow hat with a stem is told where it closes, and where it should" with scenarios {
  pattern = """
    cast on: 64
    rounds 1-12: knit
    rounds 13-16: *k2tog*
    rounds 17-35: knit
    finish: gather
    decorations: none
    """
  stdout = """
    This hat qualifies for no size.
    Washed, it's about 12.8 in around and 2.25 in tall, and stretches to 16 in.
    It closes at round 15, and what comes after adds no height.

    newborn: 12-13.5 in around, 5-6.5 in tall
      The hat is too short.
      No cast-on can mend its height. Make it close at round 34, and check again.

    """
  files = Files { pattern, yarn: acrylic, hospital: one_size }
  expect_answer("check pattern yarn hospital", files, 1, stdout)
}

test "a cord adds no height, even if it's long and widens again" with scenarios {
  stem = each(cord, "round 38: *k2tog*\nrounds 39-117: knit\nrounds 118-120: *kfb*")
  stdout = """
    This hat qualifies for: newborn.
    Washed, it's about 12.8 in around and 5.55 in tall, and stretches to 16 in.
    It closes at round 37, and what comes after adds no height.

    """
  files = Files { pattern: topped_with(stem), yarn: acrylic, hospital: one_size }
  expect_answer("check pattern yarn hospital", files, 0, stdout)
}

test "each size's advice leaves the cord out" with scenarios {
  stdout = """
    This hat qualifies for no size.
    Washed, it's about 16 in around and 5.55 in tall, and stretches to 20 in.
    It closes at round 37, and what comes after adds no height.

    preemie: 9-11 in around, 4-5 in tall
      The hat is too wide and is too tall.
      No cast-on can mend its height. Make it close at round 33, and check again.

    newborn: 12-13.5 in around, 5-6.5 in tall
      The hat is too wide.
      Cast on 64 stitches, and it will fit.

    """
  files = Files { pattern: topped_with(cord), yarn: acrylic, hospital: two_sizes }
  expect_answer("check pattern yarn hospital --cast-on 80", files, 1, stdout)
}

test "a hat that stays open at just a quarter is given a cast-on on which it closes"
    with scenarios {
  pattern = """
    cast on: 64
    rounds 1-32: knit
    round 33: *k2tog*
    rounds 34-35: (k2tog) 8 times, knit to end
    rounds 36-50: knit
    finish: gather
    decorations: none
    """
  stdout = """
    This hat qualifies for no size.
    Washed, it's about 12.8 in around and 7.5 in tall, and stretches to 16 in.

    newborn: 12-13.5 in around, 5-6.5 in tall
      The hat is too tall.
      Cast on 62 stitches, and it will fit.

    """
  files = Files { pattern, yarn: acrylic, hospital: one_size }
  expect_answer("check pattern yarn hospital", files, 1, stdout)
}

test "a hole in the stem fails the hat" with scenarios {
  stdout = """
    This hat can't be accepted in any size.
      Forbidden hole: about 0.25 in wide, in round 38
    Washed, it's about 12.8 in around and 5.55 in tall, and stretches to 16 in.
    It closes at round 37, and what comes after adds no height.

    """
  files = Files { pattern: topped_with("round 38: *yo, k2tog*"), yarn: acrylic, hospital: one_size }
  expect_answer("check pattern yarn hospital", files, 1, stdout)
}

test "a hat that snags in its stem is advised by its closing round" with scenarios {
  stdout = """
    This hat qualifies for no size.
    Round 38 starts with 9 stitches, but needs a multiple of 2.

    preemie: 9-11 in around, 4-5 in tall
      No cast-on can mend its height. Make it close at round 33, and check again.

    newborn: 12-13.5 in around, 5-6.5 in tall
      Cast on 64 stitches, and it will fit.

    """
  files = Files { pattern: topped_with(cord), yarn: acrylic, hospital: two_sizes }
  expect_answer("check pattern yarn hospital --cast-on 72", files, 1, stdout)
}

test "appliqué is read with its accent, and reported without it" with scenarios {
  hospital = one_size.replace("pompom", "appliqués")
  stdout = """
    This hat can't be accepted in any size.
      Forbidden decoration: applique
    Washed, it's about 12.8 in around and 5.55 in tall, and stretches to 16 in.

    """
  pattern = example_pattern.replace("decorations: none", "decorations: Appliqué")
  files = Files { pattern, yarn: acrylic, hospital }
  expect_answer("check pattern yarn hospital", files, 1, stdout)
}

test "resize makes a hat smaller" with scenarios {
  note = "# Resized for preemie. Washed, it's about 10.92 in around and 4.53 in tall, and stretches to 13.1 in.\n"
  expect_resized("resize pattern yarn hospital preemie", Files {}, note + example_on(56, 22))
}

test "resize gives a finer yarn more stitches and more rounds" with scenarios {
  yarn = "contents: 100% acrylic\nstitches per inch: 7.5\n"
  note = "# Resized for newborn. Washed, it's about 12.8 in around and 5.8 in tall, and stretches to 16 in.\n"
  expect_resized("resize pattern yarn hospital newborn", Files { yarn }, note + example_on(96, 49))
}

test "resize keeps the rounds if it can, and replaces an earlier note" with scenarios {
  earlier = "# Resized for preemie. Washed, it's about 10 in around and 4.5 in tall, and stretches to 12.5 in.\n"
  note = "# Resized for newborn. Washed, it's about 12.48 in around and 5.41 in tall, and stretches to 14.98 in.\n"
  files = Files { pattern: earlier + example_on(60) }
  expect_resized("resize pattern yarn hospital newborn", files, note + example_pattern)
}

test "resize takes whole turns from a repeat, and leaves all else as it was typed" with scenarios {
  pattern = """
    Cast On: 64
    Rounds 1-6: *K1, P1*
    Round 7: *K2, P2*
    Round 8: Knit
    Round 9: *P2, K2*
    Round 10: Knit
    Rounds 11-28:  Repeat rounds 7-10

    # The crown starts at round 29
    Round 29: *K6, K2tog*
    Round 30: Purl
    Round 31: *K5, K2tog*
    Round 32: Repeat round 30
    Round 33: *K4, K2tog*
    Round 34: Repeat round 8
    Round 35: *K3, K2tog*
    Rounds 36-37: *K2tog*
    Rounds 38-60: Knit
    Finish: gather
    Decorations: topknot

    """
  stdout = """
    # Resized for preemie. Washed, it's about 10.18 in around and 4.71 in tall, and stretches to 12.73 in.
    Cast On: 56
    Rounds 1-6: *K1, P1*
    Round 7: *K2, P2*
    Round 8: Knit
    Round 9: *P2, K2*
    Round 10: Knit
    Rounds 11-24:  Repeat rounds 7-10

    # The crown starts at round 29
    Round 25: *K6, K2tog*
    Round 26: Purl
    Round 27: *K5, K2tog*
    Round 28: Repeat round 26
    Round 29: *K4, K2tog*
    Round 30: Repeat round 8
    Round 31: *K3, K2tog*
    Rounds 32-33: *K2tog*
    Rounds 34-56: Knit
    Finish: gather
    Decorations: topknot

    """
  yarn = "contents: 100% acrylic\nstitches per inch: 5.5\nrounds per inch: 7\n"
  expect_resized("resize pattern yarn hospital PREEMIE", Files { pattern, yarn }, stdout)
}

test "resize tries only a cast-on that's given, and takes the later of two bodies" with scenarios {
  pattern = """
    cast on: 64
    rounds 1-12: *k1, p1*
    rounds 13-24: knit
    round 25: *k2, k2tog*
    round 26: *k1, k2tog*
    rounds 27-28: *k2tog*
    finish: gather
    decorations: none

    """
  stdout = """
    # Resized for newborn. Washed, it's about 13.33 in around and 5.75 in tall, and stretches to 16.67 in.
    cast on: 80
    rounds 1-12: *k1, p1*
    rounds 13-42: knit
    round 43: *k2, k2tog*
    round 44: *k1, k2tog*
    rounds 45-46: *k2tog*
    finish: gather
    decorations: none

    """
  yarn = "contents: 100% acrylic\nstitches per inch: 6\nrounds per inch: 8\n"
  files = Files { pattern, yarn }
  expect_resized("resize pattern yarn hospital newborn --cast-on 80", files, stdout)
}

test "resize says what's forbidden just as check does" with scenarios {
  (option, last_line) = each(
    ("", "Washed, it's about 12.7 in around and 5.51 in tall, and stretches to 15.94 in."),
    (" --cast-on 60", "Round 29 starts with 60 stitches, but needs a multiple of 8."),
  )
  stdout = "This hat can't be accepted in any size.\n  Forbidden fiber: wool\n{last_line}\n"
  yarn = "contents: 90% acrylic, 10% wool\nstitches per inch: 5\n"
  expect_answer("resize pattern yarn hospital preemie{option}", Files { yarn }, 1, stdout)
}

test "resize says when nothing would qualify" with scenarios {
  pattern = example_pattern.replace("*k6, k2tog*", "(k6, k2tog) 8 times")
  stdout = "This pattern can't be resized for preemie.\n"
  expect_answer("resize pattern yarn hospital preemie", Files { pattern }, 1, stdout)
}

test "resize lists the hospital's sizes if it's given another, whatever is forbidden"
    with scenarios {
  stderr = "hatcheck: 'toddler' isn't one of the hospital's sizes: preemie, newborn\n"
  yarn = each(example_yarn, "contents: 100% wool\nstitches per inch: 5")
  with_files(Files { yarn }, () => {
    expect run_command("resize pattern yarn hospital toddler")
      == CommandResult { exit_code: 2, stderr }
  })
}

const mend = "Mend the pattern so that its counts are right on its own cast-on, and check again."

test "a hat with right counts qualifies" with scenarios {
  stdout = """
    This hat qualifies for: newborn.
    Washed, it's about 12.48 in around and 5.41 in tall, and stretches to 14.98 in.

    """
  expect_answer("check pattern yarn hospital", Files { pattern: counted_hat }, 0, stdout)
}

test "check names a wrong count, and gives no measurements" with scenarios {
  pattern = """
    cast on: 64
    rounds 1-27: knit
    round 28: (k6, k2tog) 8 times (54 sts)
    round 29: *k2tog* (28 sts)
    round 30: *k2tog* (14 sts)
    finish: gather
    decorations: none
    """
  stdout = """
    This hat qualifies for no size.
    Round 28 leaves 56 stitches, but the pattern says 54.
    {mend}

    """
  hospital = example_hospital.replace("size newborn", "# size newborn")
  expect_answer("check pattern yarn hospital", Files { pattern, hospital }, 1, stdout)
}

test "what's forbidden is named before a wrong count, on the pattern's own cast-on" with scenarios {
  stdout = """
    This hat can't be accepted in any size.
      Forbidden fiber: wool
    Round 37 leaves 8 stitches, but the pattern says 9.

    """
  pattern = counted_hat.replace("(8 sts)", "(9 sts)")
  option = each("", " --cast-on 72")
  command = each("check pattern yarn hospital", "resize pattern yarn hospital newborn")
  expect_answer("{command}{option}", Files { pattern, yarn: wool_blend }, 1, stdout)
}

test "right counts change no answer on any cast-on, but for the word on changing them"
    with scenarios {
  command = each("rounds", "check")
  rest = if command == "check" { " yarn hospital" } else { "" }
  option = each("", " --cast-on 60", " --cast-on 72")
  with_files(Files { yarn: fine_acrylic }, () => {
    write_file("counted", counted_hat)
    plain = run_command("{command} pattern{rest}{option}")
    stdout =
      plain.stdout.replace("will fit.", "will fit. Use resize to change the counts to match.")
    expect run_command("{command} counted{rest}{option}") == CommandResult { ..plain, stdout }
  })
}

test "another cast-on doesn't hide a wrong count" with scenarios {
  pattern =
    "cast on: 60\nrounds 1-36: knit\nround 37: *k2tog* (29 sts)\nfinish: gather\ndecorations: none"
  stdout = """
    This hat qualifies for no size.
    Round 37 leaves 30 stitches, but the pattern says 29.
    {mend}

    """
  files = Files { pattern, yarn: acrylic, hospital: one_size }
  expect_answer("check pattern yarn hospital --cast-on 64", files, 1, stdout)
}

test "a mistyped cast-on is caught by the counts, but not guessed from them" with scenarios {
  pattern = counted_hat.replace("cast on: 64", "cast on: 56")
  stdout = """
    This hat qualifies for no size.
    Round 28 leaves 56 stitches, but the pattern says 64.
    {mend}

    """
  files = Files { pattern, yarn: acrylic, hospital: one_size }
  expect_answer("check pattern yarn hospital", files, 1, stdout)
}

test "resize keeps the counts, and makes them right for the new size" with scenarios {
  stdout = """
    # Resized for preemie. Washed, it's about 10.92 in around and 4.53 in tall, and stretches to 13.1 in.
    # A plain newborn hat with a ribbed brim
    cast on: 56
    rounds 1-8: *k2, p2; repeat from * to end
    rounds 9-22: knit (56 sts)
    round 23: *k6, k2tog* (49 sts)
    round 24: knit
    round 25: *k5, k2tog* (42 sts)
    round 26: knit
    round 27: *k4, k2tog* (35 sts)
    round 28: *k3, k2tog* (28 sts)
    round 29: *k2, k2tog* (21 sts)
    round 30: *k1, k2tog* (14 sts)
    round 31: *k2tog* (7 sts)
    finish: gather
    decorations: none

    """
  size = each("preemie", "preemie --cast-on 56")
  expect_resized("resize pattern yarn hospital {size}", Files { pattern: counted_hat }, stdout)
}

test "resize doesn't write over a count that has caught a slip" with scenarios {
  (pattern, snag) = each(
    (counted_hat.replace("k6", "k2"), "Round 29 leaves 48 stitches, but the pattern says 56."),
    (
      counted_hat.replace("(8 sts)", "(9 sts)"),
      "Round 37 leaves 8 stitches, but the pattern says 9.",
    ),
  )
  stdout = "This hat qualifies for no size.\n{snag}\n{mend}\n"
  size = each("preemie", "newborn")
  expect_answer("resize pattern yarn hospital {size}", Files { pattern }, 1, stdout)
}

// The first slip meets every count on 64 stitches, and the second on 60.
test "a mistyped round is named, though another cast-on would meet its counts" with scenarios {
  (round_31, snag) = each(
    ("*k2, k2tog*", "Round 31 leaves 42 stitches, but the pattern says 48."),
    ("*k3, k2tog*", "Round 31 starts with 56 stitches, but needs a multiple of 5."),
  )
  yarn = each(example_yarn, acrylic)
  option = each("", " --cast-on 60", " --cast-on 64")
  stdout = "This hat qualifies for no size.\n{snag}\n{mend}\n"
  command = each("check pattern yarn hospital", "resize pattern yarn hospital newborn")
  expect_answer("{command}{option}", Files { pattern: hat_on_56(round_31), yarn }, 1, stdout)
}

// The size is near the hat that the counts were written for, so they could often be met.
test "whatever was mistyped, no command or cast-on gets past counts that aren't right" (
  drawn: Sketch,
  meant: CastOn,
  mistyped: CastOn?,
  slips: [Nudge?; 4],
  other: CastOn,
  ball: Ball,
  size: NearSize,
) with scenarios {
  sketch = drawn.shortened()
  tallies = sketch.tallies(meant, slips)
  cast_on = mistyped else meant
  if sketch.bears_out(cast_on, tallies) { return }

  hospital = Ward { bands: [size.band("doll", sketch, meant, ball)] }.text()
  with_files(Files { pattern: sketch.text(cast_on, tallies), yarn: ball.text(), hospital }, () => {
    snag = run_command("rounds pattern").stdout.lines().last() else panic("there's a snag")
    stdout = "This hat qualifies for no size.\n{snag}\n{mend}\n"
    for command in ["check pattern yarn hospital", "resize pattern yarn hospital doll"] {
      for option in ["", " --cast-on {meant}", " --cast-on {other}"] {
        expect run_command("{command}{option}") == CommandResult { exit_code: 1, stdout }
      }
    }
  })
}

test "resize lengthens the part that a head goes in, and not a longer stem" with scenarios {
  pattern = """
    cast on: 64
    rounds 1-12: knit
    rounds 13-14: *k2tog*
    rounds 15-27: knit
    round 28: *k2tog*
    finish: gather
    decorations: none

    """
  stdout = """
    # Resized for newborn. Washed, it's about 12.48 in around and 5.7 in tall, and stretches to 14.98 in.
    cast on: 64
    rounds 1-23: knit
    rounds 24-25: *k2tog*
    rounds 26-38: knit
    round 39: *k2tog*
    finish: gather
    decorations: none

    """
  expect_resized("resize pattern yarn hospital newborn", Files { pattern }, stdout)
}

test "resize takes a body of exactly three quarters of the cast-on, but not of half"
    with scenarios {
  pattern = """
    cast on: 64
    rounds 1-7: *k2, p2*
    rounds 8-13: knit
    round 14: *k2, k2tog* (48 sts)
    rounds 15-22: knit
    round 23: *k1, k2tog* (32 sts)
    rounds 24-32: knit
    rounds 33-34: *k2tog* (8 sts)
    finish: gather
    decorations: none

    """
  stdout = """
    # Resized for newborn. Washed, it's about 12.48 in around and 5.7 in tall, and stretches to 14.98 in.
    cast on: 64
    rounds 1-7: *k2, p2*
    rounds 8-13: knit
    round 14: *k2, k2tog* (48 sts)
    rounds 15-27: knit
    round 28: *k1, k2tog* (32 sts)
    rounds 29-37: knit
    rounds 38-39: *k2tog* (8 sts)
    finish: gather
    decorations: none

    """
  expect_resized("resize pattern yarn hospital newborn", Files { pattern }, stdout)
}

test "a suggestion says that the counts have to change with it" with scenarios {
  stdout = """
    This hat qualifies for no size.
    Washed, it's about 13.87 in around and 5.15 in tall, and stretches to 16.64 in.

    preemie: 9-11 in around, 4-5 in tall, stretches to 12 in
      The hat is too wide and is too tall.
      No cast-on can mend its height. Make it 35 rounds in all, and check again.

    newborn: 12-13.5 in around, 5-6.5 in tall, stretches to 14.5 in
      The hat is too wide.
      Cast on 56 stitches, and it will fit. Use resize to change the counts to match.

    """
  yarn = "contents: 50% cotton, 50% acrylic\nstitches per inch: 4.5\nrounds per inch: 7\n"
  files = Files { pattern: counted_hat.replace(" (64 sts)", ""), yarn }
  expect_answer("check pattern yarn hospital", files, 1, stdout)
}

test "a suggestion of the file's own cast-on leaves its counts alone" with scenarios {
  stdout = """
    This hat qualifies for no size.
    Round 29 starts with 60 stitches, but needs a multiple of 8.

    preemie: 9-11 in around, 4-5 in tall, stretches to 12 in
      No cast-on that works with this pattern would fit.

    newborn: 12-13.5 in around, 5-6.5 in tall, stretches to 14.5 in
      Cast on 64 stitches, and it will fit.

    """
  files = Files { pattern: counted_hat.replace(" (64 sts)", "") }
  expect_answer("check pattern yarn hospital --cast-on 60", files, 1, stdout)
}

// She's sent to `resize` just when typing in the cast-on wouldn't be enough. The size is near the
// hat on a cast-on that it's `meant` for, so there's often a suggestion.
test "any suggestion works if it's followed as it's worded" (
  drawn: Sketch,
  cast_on: CastOn,
  has_count: [Bool; 4],
  asked: CastOn?,
  meant: CastOn,
  ball: Ball,
  size: NearSize,
) with scenarios {
  sketch = drawn.shortened()
  slips = has_count.map(is_counted => if is_counted { some(Nudge(0)) } else { none })
  tallies = sketch.tallies(cast_on, slips)
  hospital = Ward { bands: [size.band("doll", sketch, meant, ball)] }.text()
  with_files(Files { pattern: sketch.text(cast_on, tallies), yarn: ball.text(), hospital }, () => {
    option = asked.map(count => " --cast-on {count}") else ""
    report = run_command("check pattern yarn hospital{option}").stdout
    advice = report.cut_text("  Cast on ").1 else return
    count = advice.cut(' ').0.to_int() else panic("a cast-on is a number")

    write_file("typed", sketch.text(count, tallies))
    is_enough = run_command("check typed yarn hospital").exit_code == 0
    hint = if is_enough { "" } else { " Use resize to change the counts to match." }
    expect advice.ends_with(", and it will fit.{hint}\n")

    recounted = sketch.text(count, sketch.tallies(count, slips))
    resized = run_command("resize pattern yarn hospital doll --cast-on {count}").stdout
    expect resized.ends_with(recounted)
    write_file("recounted", recounted)
    expect run_command("check recounted yarn hospital").exit_code == 0
  })
}

test "a hat that snags before it closes isn't told to lose the height of its cord" with scenarios {
  stdout = """
    This hat qualifies for no size.
    Round 31 starts with 56 stitches, but needs a multiple of 6.

    preemie: 9-11 in around, 4-5 in tall, stretches to 12 in
      No cast-on that works with this pattern would fit.

    newborn: 12-13.5 in around, 5-6.5 in tall, stretches to 14.5 in
      No cast-on that works with this pattern would fit.

    """
  files = Files { pattern: topped_with(cord).replace("k5", "k4") }
  expect_answer("check pattern yarn hospital", files, 1, stdout)
}

test "resize drops an earlier note that a title has pushed down" with scenarios {
  earlier = "# Resized for preemie. Washed, it's about 10.92 in around and 4.53 in tall, and stretches to 13.1 in.\n"
  note = "# Resized for newborn. Washed, it's about 12.48 in around and 5.7 in tall, and stretches to 14.98 in.\n"
  (title, remark) = ("# My hat\n", "# Resized for the spring drive\n")
  pattern = title + earlier + remark + example_on(56, 22)
  stdout = note + title + remark + example_on(64, 30)
  expect_resized("resize pattern yarn hospital newborn", Files { pattern }, stdout)
}
