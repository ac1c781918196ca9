// These tests run the real main on a simulated machine.
import server/scenarios { CommandResult, read_file, run_command, write_file }
import ./knitter { Ball, CastOn, NearSize, Nudge, Sketch, Ward }
import ./sample_files {
  acrylic, cord, counted_hat, example_hospital, example_pattern, example_yarn, fine_acrylic,
  hat_on_56, one_size, top_down, topped_with, two_sizes, wool_blend,
}

pub const mend =
  "Mend the pattern so that its counts are right on its own cast-on, and check again."

// The machine's files, each of which is named like its field. They default to those in examples/.
pub data Files {
  pattern: Text = example_pattern,
  yarn: Text = example_yarn,
  hospital: Text = example_hospital,
}

pub fn with_files(files: Files, scene: fn()) {
  scenarios.run(main, autostart: false, () => {
    write_file("pattern", files.pattern)
    write_file("yarn", files.yarn)
    write_file("hospital", files.hospital)
    scene()
  })
}

// The command has to print just this, and leave the pattern's file as it was.
pub fn expect_answer(command: Str, files: Files, exit_code: u8, stdout: Str) {
  with_files(files, () => {
    expect run_command(command) == CommandResult { exit_code, stdout }
    expect read_file("pattern") is some(kept) and kept == files.pattern
  })
}

test "check names the sizes that qualify" with scenarios {
  stdout = """
    This hat qualifies for: newborn.
    Washed, it's about 12.48 in around and 5.41 in tall, and stretches to 14.98 in.

    """
  expect_answer("check pattern yarn hospital", Files {}, 0, stdout)
}

test "check suggests a cast-on for a finer yarn, which then qualifies" with scenarios {
  stdout = """
    This hat qualifies for no size.
    Washed, it's about 11.64 in around and 5.05 in tall, and stretches to 14.55 in.

    preemie: 9-11 in around, 4-5 in tall, stretches to 12 in
      The hat is too wide and is too tall.
      No cast-on can mend its height. Make it 36 rounds in all, and check again.

    newborn: 12-13.5 in around, 5-6.5 in tall, stretches to 14.5 in
      The hat is too narrow.
      Cast on 72 stitches, and it will fit.

    """
  with_files(Files { yarn: fine_acrylic }, () => {
    expect run_command("check pattern yarn hospital") == CommandResult { exit_code: 1, stdout }
    expect run_command("check pattern yarn hospital --cast-on 72").stdout
      .starts_with("This hat qualifies for: newborn.\n")
  })
}

test "check lists all that's forbidden, and any snag, but suggests nothing" with scenarios {
  lace = """
    cast on: 66
    rounds 1-36: knit
    round 37: *k2tog, yo, yo, ssk*
    finish: three-needle bind-off
    decorations: pom-pom
    """
  stdout = """
    This hat can't be accepted in any size.
      Forbidden fiber: superwash wool
      Forbidden decoration: pompom
      Forbidden seam: raised
      Forbidden hole: about 0.5 in wide, in round 37
    Round 37 starts with 66 stitches, but needs a multiple of 4.

    """
  yarn = "contents: 95% acrylic, 5% superwash merino\nstitches per inch: 5"
  expect_answer("check pattern yarn hospital", Files { pattern: lace, yarn }, 1, stdout)
}

test "input that can't be read ends with 2, and says where it is" with scenarios {
  with_files(Files {}, () => {
    write_file("bad", "cast on: 8\nround 1: c4f\u{1b}")
    expect run_command("rounds bad") == CommandResult {
      exit_code: 2,
      stderr: "hatcheck: bad: line 2: expected a stitch at 'c4f\\x1b'\n",
    }

    expect run_command("rounds x")
      == CommandResult { exit_code: 2, stderr: "hatcheck: x: no such file or folder\n" }
    expect run_command("rounds pattern --cast-on 0").exit_code == 2
  })
}

test "a top-down hat can't be sized, on its own cast-on or on a brim's" with scenarios {
  (option, left) = each(("", 24), (" --cast-on 60", 180))
  stdout = """
    This hat qualifies for no size.
    Round 2 leaves {left} stitches, more than twice the cast-on. Only a hat knitted from the brim up can be sized.

    newborn: 12-13.5 in around, 5-6.5 in tall
      No cast-on that works with this pattern would fit.

    """
  files = Files { pattern: top_down(), yarn: acrylic, hospital: one_size }
  expect_answer("check pattern yarn hospital{option}", files, 1, stdout)
}

test "a beret may grow to exactly twice its cast-on" with scenarios {
  beret = """
    cast on: 64
    rounds 1-8: *k2, p2*
    round 9: *kfb*
    rounds 10-33: knit
    round 34: *k2tog*
    round 35: *k2tog*
    round 36: *k2tog*
    round 37: *k2tog*
    finish: gather
    decorations: none
    """
  stdout = """
    This hat qualifies for: newborn.
    Washed, it's about 12.8 in around and 5.55 in tall, and stretches to 16 in.

    """
  files = Files { pattern: beret, yarn: acrylic, hospital: one_size }
  expect_answer("check pattern yarn hospital", files, 0, stdout)
}

test "a hat that grows too much is given a cast-on on which it doesn't" with scenarios {
  slouchy = """
    cast on: 60
    rounds 1-8: knit
    rounds 9-10: (kfb) 31 times, knit to end
    rounds 11-37: knit
    finish: gather
    decorations: none
    """
  stdout = """
    This hat qualifies for no size.
    Round 10 leaves 122 stitches, more than twice the cast-on. Only a hat knitted from the brim up can be sized.

    newborn: 12-13.5 in around, 5-6.5 in tall
      Cast on 62 stitches, and it will fit.

    """
  files = Files { pattern: slouchy, yarn: acrylic, hospital: one_size }
  expect_answer("check pattern yarn hospital", files, 1, stdout)
}

test "what's forbidden in a top-down hat comes first, and there's no advice" with scenarios {
  stdout = """
    This hat can't be accepted in any size.
      Forbidden decoration: pompom
    Round 2 leaves 24 stitches, more than twice the cast-on. Only a hat knitted from the brim up can be sized.

    """
  files = Files { pattern: top_down(decorations: "pompom"), yarn: acrylic, hospital: one_size }
  expect_answer("check pattern yarn hospital", files, 1, stdout)
}

test "a top-down hat that can't be knitted is only told why not" with scenarios {
  stdout = """
    This hat qualifies for no size.
    Round 32 starts with 64 stitches, but needs a multiple of 5.

    newborn: 12-13.5 in around, 5-6.5 in tall
      No cast-on that works with this pattern would fit.

    """
  files = Files { pattern: top_down(ribbing: "*k3, p2*"), yarn: acrylic, hospital: one_size }
  expect_answer("check pattern yarn hospital", files, 1, stdout)
}

test "a shallow hat with a stem is told where it closes, and where it should" with scenarios {
  pattern = """
    cast on: 64
    rounds 1-12: knit
    rounds 13-16: *k2tog*
    rounds 17-35: knit
    finish: gather
    decorations: none
    """
  stdout = """
    This hat qualifies for no size.
    Washed, it's about 12.8 in around and 2.25 in tall, and stretches to 16 in.
    It closes at round 15, and what comes after adds no height.

    newborn: 12-13.5 in around, 5-6.5 in tall
      The hat is too short.
      No cast-on can mend its height. Make it close at round 34, and check again.

    """
  files = Files { pattern, yarn: acrylic, hospital: one_size }
  expect_answer("check pattern yarn hospital", files, 1, stdout)
}

test "a cord adds no height, even if it's long and widens again" with scenarios {
  stem = each(cord, "round 38: *k2tog*\nrounds 39-117: knit\nrounds 118-120: *kfb*")
  stdout = """
    This hat qualifies for: newborn.
    Washed, it's about 12.8 in around and 5.55 in tall, and stretches to 16 in.
    It closes at round 37, and what comes after adds no height.

    """
  files = Files { pattern: topped_with(stem), yarn: acrylic, hospital: one_size }
  expect_answer("check pattern yarn hospital", files, 0, stdout)
}

test "each size's advice leaves the cord out" with scenarios {
  stdout = """
    This hat qualifies for no size.
    Washed, it's about 16 in around and 5.55 in tall, and stretches to 20 in.
    It closes at round 37, and what comes after adds no height.

    preemie: 9-11 in around, 4-5 in tall
      The hat is too wide and is too tall.
      No cast-on can mend its height. Make it close at round 33, and check again.

    newborn: 12-13.5 in around, 5-6.5 in tall
      The hat is too wide.
      Cast on 64 stitches, and it will fit.

    """
  files = Files { pattern: topped_with(cord), yarn: acrylic, hospital: two_sizes }
  expect_answer("check pattern yarn hospital --cast-on 80", files, 1, stdout)
}

test "a hat that stays open at just a quarter is given a cast-on on which it closes"
    with scenarios {
  pattern = """
    cast on: 64
    rounds 1-32: knit
    round 33: *k2tog*
    rounds 34-35: (k2tog) 8 times, knit to end
    rounds 36-50: knit
    finish: gather
    decorations: none
    """
  stdout = """
    This hat qualifies for no size.
    Washed, it's about 12.8 in around and 7.5 in tall, and stretches to 16 in.

    newborn: 12-13.5 in around, 5-6.5 in tall
      The hat is too tall.
      Cast on 62 stitches, and it will fit.

    """
  files = Files { pattern, yarn: acrylic, hospital: one_size }
  expect_answer("check pattern yarn hospital", files, 1, stdout)
}

test "a hole in the stem fails the hat" with scenarios {
  stdout = """
    This hat can't be accepted in any size.
      Forbidden hole: about 0.25 in wide, in round 38
    Washed, it's about 12.8 in around and 5.55 in tall, and stretches to 16 in.
    It closes at round 37, and what comes after adds no height.

    """
  files = Files { pattern: topped_with("round 38: *yo, k2tog*"), yarn: acrylic, hospital: one_size }
  expect_answer("check pattern yarn hospital", files, 1, stdout)
}

test "a hat that snags in its stem is advised by its closing round" with scenarios {
  stdout = """
    This hat qualifies for no size.
    Round 38 starts with 9 stitches, but needs a multiple of 2.

    preemie: 9-11 in around, 4-5 in tall
      No cast-on can mend its height. Make it close at round 33, and check again.

    newborn: 12-13.5 in around, 5-6.5 in tall
      Cast on 64 stitches, and it will fit.

    """
  files = Files { pattern: topped_with(cord), yarn: acrylic, hospital: two_sizes }
  expect_answer("check pattern yarn hospital --cast-on 72", files, 1, stdout)
}

test "appliqué is read with its accent, and reported without it" with scenarios {
  hospital = one_size.replace("pompom", "appliqués")
  stdout = """
    This hat can't be accepted in any size.
      Forbidden decoration: applique
    Washed, it's about 12.8 in around and 5.55 in tall, and stretches to 16 in.

    """
  pattern = example_pattern.replace("decorations: none", "decorations: Appliqué")
  files = Files { pattern, yarn: acrylic, hospital }
  expect_answer("check pattern yarn hospital", files, 1, stdout)
}

test "a hat with right counts qualifies" with scenarios {
  stdout = """
    This hat qualifies for: newborn.
    Washed, it's about 12.48 in around and 5.41 in tall, and stretches to 14.98 in.

    """
  expect_answer("check pattern yarn hospital", Files { pattern: counted_hat }, 0, stdout)
}

test "check names a wrong count, and gives no measurements" with scenarios {
  pattern = """
    cast on: 64
    rounds 1-27: knit
    round 28: (k6, k2tog) 8 times (54 sts)
    round 29: *k2tog* (28 sts)
    round 30: *k2tog* (14 sts)
    finish: gather
    decorations: none
    """
  stdout = """
    This hat qualifies for no size.
    Round 28 leaves 56 stitches, but the pattern says 54.
    {mend}

    """
  hospital = example_hospital.replace("size newborn", "# size newborn")
  expect_answer("check pattern yarn hospital", Files { pattern, hospital }, 1, stdout)
}

test "what's forbidden is named before a wrong count, on the pattern's own cast-on" with scenarios {
  stdout = """
    This hat can't be accepted in any size.
      Forbidden fiber: wool
    Round 37 leaves 8 stitches, but the pattern says 9.

    """
  pattern = counted_hat.replace("(8 sts)", "(9 sts)")
  option = each("", " --cast-on 72")
  command = each("check pattern yarn hospital", "resize pattern yarn hospital newborn")
  expect_answer("{command}{option}", Files { pattern, yarn: wool_blend }, 1, stdout)
}

test "right counts change no answer on any cast-on, but for the word on changing them"
    with scenarios {
  command = each("rounds", "check")
  rest = if command == "check" { " yarn hospital" } else { "" }
  option = each("", " --cast-on 60", " --cast-on 72")
  with_files(Files { yarn: fine_acrylic }, () => {
    write_file("counted", counted_hat)
    plain = run_command("{command} pattern{rest}{option}")
    stdout =
      plain.stdout.replace("will fit.", "will fit. Use resize to change the counts to match.")
    expect run_command("{command} counted{rest}{option}") == CommandResult { ..plain, stdout }
  })
}

test "another cast-on doesn't hide a wrong count" with scenarios {
  pattern =
    "cast on: 60\nrounds 1-36: knit\nround 37: *k2tog* (29 sts)\nfinish: gather\ndecorations: none"
  stdout = """
    This hat qualifies for no size.
    Round 37 leaves 30 stitches, but the pattern says 29.
    {mend}

    """
  files = Files { pattern, yarn: acrylic, hospital: one_size }
  expect_answer("check pattern yarn hospital --cast-on 64", files, 1, stdout)
}

test "a mistyped cast-on is caught by the counts, but not guessed from them" with scenarios {
  pattern = counted_hat.replace("cast on: 64", "cast on: 56")
  stdout = """
    This hat qualifies for no size.
    Round 28 leaves 56 stitches, but the pattern says 64.
    {mend}

    """
  files = Files { pattern, yarn: acrylic, hospital: one_size }
  expect_answer("check pattern yarn hospital", files, 1, stdout)
}

// The first slip meets every count on 64 stitches, and the second on 60.
test "a mistyped round is named, though another cast-on would meet its counts" with scenarios {
  (round_31, snag) = each(
    ("*k2, k2tog*", "Round 31 leaves 42 stitches, but the pattern says 48."),
    ("*k3, k2tog*", "Round 31 starts with 56 stitches, but needs a multiple of 5."),
  )
  yarn = each(example_yarn, acrylic)
  option = each("", " --cast-on 60", " --cast-on 64")
  stdout = "This hat qualifies for no size.\n{snag}\n{mend}\n"
  command = each("check pattern yarn hospital", "resize pattern yarn hospital newborn")
  expect_answer("{command}{option}", Files { pattern: hat_on_56(round_31), yarn }, 1, stdout)
}

// The size is near the hat that the counts were written for, so they could often be met.
test "whatever was mistyped, no command or cast-on gets past counts that aren't right" (
  drawn: Sketch,
  meant: CastOn,
  mistyped: CastOn?,
  slips: [Nudge?; 4],
  other: CastOn,
  ball: Ball,
  size: NearSize,
) with scenarios {
  sketch = drawn.shortened()
  tallies = sketch.tallies(meant, slips)
  cast_on = mistyped else meant
  if sketch.bears_out(cast_on, tallies) { return }

  hospital = Ward { bands: [size.band("doll", sketch, meant, ball)] }.text()
  with_files(Files { pattern: sketch.text(cast_on, tallies), yarn: ball.text(), hospital }, () => {
    snag = run_command("rounds pattern").stdout.lines().last() else panic("there's a snag")
    stdout = "This hat qualifies for no size.\n{snag}\n{mend}\n"
    for command in ["check pattern yarn hospital", "resize pattern yarn hospital doll"] {
      for option in ["", " --cast-on {meant}", " --cast-on {other}"] {
        expect run_command("{command}{option}") == CommandResult { exit_code: 1, stdout }
      }
    }
  })
}

test "a suggestion says that the counts have to change with it" with scenarios {
  stdout = """
    This hat qualifies for no size.
    Washed, it's about 13.87 in around and 5.15 in tall, and stretches to 16.64 in.

    preemie: 9-11 in around, 4-5 in tall, stretches to 12 in
      The hat is too wide and is too tall.
      No cast-on can mend its height. Make it 35 rounds in all, and check again.

    newborn: 12-13.5 in around, 5-6.5 in tall, stretches to 14.5 in
      The hat is too wide.
      Cast on 56 stitches, and it will fit. Use resize to change the counts to match.

    """
  yarn = "contents: 50% cotton, 50% acrylic\nstitches per inch: 4.5\nrounds per inch: 7\n"
  files = Files { pattern: counted_hat.replace(" (64 sts)", ""), yarn }
  expect_answer("check pattern yarn hospital", files, 1, stdout)
}

test "a suggestion of the file's own cast-on leaves its counts alone" with scenarios {
  stdout = """
    This hat qualifies for no size.
    Round 29 starts with 60 stitches, but needs a multiple of 8.

    preemie: 9-11 in around, 4-5 in tall, stretches to 12 in
      No cast-on that works with this pattern would fit.

    newborn: 12-13.5 in around, 5-6.5 in tall, stretches to 14.5 in
      Cast on 64 stitches, and it will fit.

    """
  files = Files { pattern: counted_hat.replace(" (64 sts)", "") }
  expect_answer("check pattern yarn hospital --cast-on 60", files, 1, stdout)
}

// She's sent to `resize` just when typing in the cast-on wouldn't be enough. The size is near the
// hat on a cast-on that it's `meant` for, so there's often a suggestion.
test "any suggestion works if it's followed as it's worded" (
  drawn: Sketch,
  cast_on: CastOn,
  has_count: [Bool; 4],
  asked: CastOn?,
  meant: CastOn,
  ball: Ball,
  size: NearSize,
) with scenarios {
  sketch = drawn.shortened()
  slips = has_count.map(is_counted => if is_counted { some(Nudge(0)) } else { none })
  tallies = sketch.tallies(cast_on, slips)
  hospital = Ward { bands: [size.band("doll", sketch, meant, ball)] }.text()
  with_files(Files { pattern: sketch.text(cast_on, tallies), yarn: ball.text(), hospital }, () => {
    option = asked.map(count => " --cast-on {count}") else ""
    report = run_command("check pattern yarn hospital{option}").stdout
    advice = report.cut_text("  Cast on ").1 else return
    count = advice.cut(' ').0.to_int() else panic("a cast-on is a number")

    write_file("typed", sketch.text(count, tallies))
    is_enough = run_command("check typed yarn hospital").exit_code == 0
    hint = if is_enough { "" } else { " Use resize to change the counts to match." }
    expect advice.ends_with(", and it will fit.{hint}\n")

    recounted = sketch.text(count, sketch.tallies(count, slips))
    resized = run_command("resize pattern yarn hospital doll --cast-on {count}").stdout
    expect resized.ends_with(recounted)
    write_file("recounted", recounted)
    expect run_command("check recounted yarn hospital").exit_code == 0
  })
}

test "a hat that snags before it closes isn't told to lose the height of its cord" with scenarios {
  stdout = """
    This hat qualifies for no size.
    Round 31 starts with 56 stitches, but needs a multiple of 6.

    preemie: 9-11 in around, 4-5 in tall, stretches to 12 in
      No cast-on that works with this pattern would fit.

    newborn: 12-13.5 in around, 5-6.5 in tall, stretches to 14.5 in
      No cast-on that works with this pattern would fit.

    """
  files = Files { pattern: topped_with(cord).replace("k5", "k4") }
  expect_answer("check pattern yarn hospital", files, 1, stdout)
}
