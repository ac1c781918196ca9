// These tests run the real main on a simulated machine that holds the files in examples/.
import server/scenarios { CommandResult, run_command, write_file }

const example_pattern: [u8] = embed "../examples/pattern.txt"
const example_yarn: [u8] = embed "../examples/yarn.txt"
const example_hospital: [u8] = embed "../examples/hospital.txt"

fn with_examples(scene: fn()) {
  scenarios.run(main, autostart: false, () => {
    write_file("pattern", example_pattern)
    write_file("yarn", example_yarn)
    write_file("hospital", example_hospital)
    scene()
  })
}

test "check names the sizes that qualify" with scenarios {
  stdout = """
    This hat qualifies for: newborn.
    Washed, it's about 12.48 in around and 5.41 in tall, and stretches to 14.98 in.

    """
  with_examples(() => {
    expect run_command("check pattern yarn hospital") == CommandResult { stdout }
  })
}

test "check suggests a cast-on for a finer yarn, which then qualifies" with scenarios {
  stdout = """
    This hat qualifies for no size.
    Washed, it's about 11.64 in around and 5.05 in tall, and stretches to 14.55 in.

    preemie: 9-11 in around, 4-5 in tall, stretches to 12 in
      The hat is too wide and is too tall.
      No cast-on can mend its height. Make it 36 rounds in all, and check again.

    newborn: 12-13.5 in around, 5-6.5 in tall, stretches to 14.5 in
      The hat is too narrow.
      Cast on 72 stitches, and it will fit.

    """
  with_examples(() => {
    write_file("fine", "contents: 100% acrylic\nstitches per inch: 5.5")
    expect run_command("check pattern fine hospital") == CommandResult { exit_code: 1, stdout }
    expect run_command("check pattern fine hospital --cast-on 72").stdout
      .starts_with("This hat qualifies for: newborn.\n")
  })
}

test "check lists all that's forbidden, and any snag, but suggests nothing" with scenarios {
  lace = """
    cast on: 66
    rounds 1-36: knit
    round 37: *k2tog, yo, yo, ssk*
    finish: three-needle bind-off
    decorations: pom-pom
    """
  stdout = """
    This hat can't be accepted in any size.
      Forbidden fiber: superwash wool
      Forbidden decoration: pompom
      Forbidden seam: raised
      Forbidden hole: about 0.5 in wide, in round 37
    Round 37 starts with 66 stitches, but needs a multiple of 4.

    """
  with_examples(() => {
    write_file("lace", lace)
    write_file("blend", "contents: 95% acrylic, 5% superwash merino\nstitches per inch: 5")
    expect run_command("check lace blend hospital") == CommandResult { exit_code: 1, stdout }
  })
}

test "rounds lists the stitch counts" with scenarios {
  stdout = """
    cast on       64
    rounds 1-28   64
    rounds 29-30  56
    rounds 31-32  48
    round 33      40
    round 34      32
    round 35      24
    round 36      16
    round 37       8

    """
  with_examples(() => {
    expect run_command("rounds pattern") == CommandResult { stdout }
  })
}

test "rounds stops where another cast-on doesn't come out even" with scenarios {
  stdout = """
    cast on      60
    rounds 1-28  60
    Round 29 starts with 60 stitches, but needs a multiple of 8.

    """
  with_examples(() => {
    expect run_command("rounds pattern --cast-on 60") == CommandResult { exit_code: 1, stdout }
  })
}

test "input that can't be read ends with 2, and says where it is" with scenarios {
  with_examples(() => {
    write_file("bad", "cast on: 8\nround 1: c4f\u{1b}")
    expect run_command("rounds bad") == CommandResult {
      exit_code: 2,
      stderr: "hatcheck: bad: line 2: expected a stitch at 'c4f\\x1b'\n",
    }

    expect run_command("rounds x")
      == CommandResult { exit_code: 2, stderr: "hatcheck: x: no such file or folder\n" }
    expect run_command("rounds pattern --cast-on 0").exit_code == 2
  })
}

// It grows evenly from 8 stitches at the crown to 64, and ends with the ribbing.
fn top_down(ribbing: Str = "*k2, p2*", decorations: Str = "none") -> Text {
  """
    cast on: 8
    round 1: *kfb*
    round 2: *k1, kfb*
    round 3: *k2, kfb*
    round 4: *k3, kfb*
    round 5: *k4, kfb*
    round 6: *k5, kfb*
    round 7: *k6, kfb*
    rounds 8-31: knit
    rounds 32-37: {ribbing}
    finish: gather
    decorations: {decorations}
    """
}

const one_size = """
  size newborn: 12-13.5 in around, 5-6.5 in tall
  forbidden fibers: animal
  forbidden decorations: pompom
  seams: flat
  holes: none
  """

// Runs a command on this pattern, with an acrylic yarn.
fn expect_answer(pattern: Str, command: Str, exit_code: u8, stdout: Str, hospital: Str = one_size) {
  scenarios.run(main, autostart: false, () => {
    write_file("pattern", pattern)
    write_file("yarn", "contents: 100% acrylic\nstitches per inch: 5")
    write_file("hospital", hospital)
    expect run_command(command) == CommandResult { exit_code, stdout }
  })
}

test "a top-down hat can't be sized, on its own cast-on or on a brim's" with scenarios {
  (option, left) = each(("", 24), (" --cast-on 60", 180))
  stdout = """
    This hat qualifies for no size.
    Round 2 leaves {left} stitches, more than twice the cast-on. Only a hat knitted from the brim up can be sized.

    newborn: 12-13.5 in around, 5-6.5 in tall
      No cast-on that works with this pattern would fit.

    """
  expect_answer(top_down(), "check pattern yarn hospital{option}", 1, stdout)
}

test "a beret may grow to exactly twice its cast-on" with scenarios {
  beret = """
    cast on: 64
    rounds 1-8: *k2, p2*
    round 9: *kfb*
    rounds 10-33: knit
    round 34: *k2tog*
    round 35: *k2tog*
    round 36: *k2tog*
    round 37: *k2tog*
    finish: gather
    decorations: none
    """
  stdout = """
    This hat qualifies for: newborn.
    Washed, it's about 12.8 in around and 5.55 in tall, and stretches to 16 in.

    """
  expect_answer(beret, "check pattern yarn hospital", 0, stdout)
}

test "a hat that grows too much is given a cast-on on which it doesn't" with scenarios {
  slouchy = """
    cast on: 60
    rounds 1-8: knit
    rounds 9-10: (kfb) 31 times, knit to end
    rounds 11-37: knit
    finish: gather
    decorations: none
    """
  stdout = """
    This hat qualifies for no size.
    Round 10 leaves 122 stitches, more than twice the cast-on. Only a hat knitted from the brim up can be sized.

    newborn: 12-13.5 in around, 5-6.5 in tall
      Cast on 62 stitches, and it will fit.

    """
  expect_answer(slouchy, "check pattern yarn hospital", 1, stdout)
}

test "what's forbidden in a top-down hat comes first, and there's no advice" with scenarios {
  stdout = """
    This hat can't be accepted in any size.
      Forbidden decoration: pompom
    Round 2 leaves 24 stitches, more than twice the cast-on. Only a hat knitted from the brim up can be sized.

    """
  expect_answer(top_down(decorations: "pompom"), "check pattern yarn hospital", 1, stdout)
}

test "a top-down hat that can't be knitted is only told why not" with scenarios {
  stdout = """
    This hat qualifies for no size.
    Round 32 starts with 64 stitches, but needs a multiple of 5.

    newborn: 12-13.5 in around, 5-6.5 in tall
      No cast-on that works with this pattern would fit.

    """
  expect_answer(top_down(ribbing: "*k3, p2*"), "check pattern yarn hospital", 1, stdout)
}

test "rounds follows a top-down hat like any other" with scenarios {
  stdout = """
    cast on       8
    round 1      16
    round 2      24
    round 3      32
    round 4      40
    round 5      48
    round 6      56
    rounds 7-37  64

    """
  expect_answer(top_down(), "rounds pattern", 0, stdout)
}

const two_sizes = "size preemie: 9-11 in around, 4-5 in tall\n" + one_size
const cord = "round 38: *k2tog*\nrounds 39-58: knit"

// A newborn's hat that closes at round 37, and then goes on with `stem`.
fn topped_with(stem: Str, decorations: Str = "none") -> Text {
  """
    cast on: 64
    rounds 1-8: *k2, p2*
    rounds 9-28: knit
    round 29: *k6, k2tog*
    round 30: knit
    round 31: *k5, k2tog*
    round 32: knit
    round 33: *k4, k2tog*
    round 34: *k3, k2tog*
    round 35: *k2, k2tog*
    round 36: *k1, k2tog*
    round 37: *k2tog*
    {stem}
    finish: gather
    decorations: {decorations}
    """
}

test "a shallow hat with a stem is told where it closes, and where it should" with scenarios {
  pattern = """
    cast on: 64
    rounds 1-12: knit
    rounds 13-16: *k2tog*
    rounds 17-35: knit
    finish: gather
    decorations: none
    """
  stdout = """
    This hat qualifies for no size.
    Washed, it's about 12.8 in around and 2.25 in tall, and stretches to 16 in.
    It closes at round 15, and what comes after adds no height.

    newborn: 12-13.5 in around, 5-6.5 in tall
      The hat is too short.
      No cast-on can mend its height. Make it close at round 34, and check again.

    """
  expect_answer(pattern, "check pattern yarn hospital", 1, stdout)
}

test "a cord adds no height, even if it's long and widens again" with scenarios {
  stem = each(cord, "round 38: *k2tog*\nrounds 39-117: knit\nrounds 118-120: *kfb*")
  stdout = """
    This hat qualifies for: newborn.
    Washed, it's about 12.8 in around and 5.55 in tall, and stretches to 16 in.
    It closes at round 37, and what comes after adds no height.

    """
  expect_answer(topped_with(stem), "check pattern yarn hospital", 0, stdout)
}

test "each size's advice leaves the cord out" with scenarios {
  stdout = """
    This hat qualifies for no size.
    Washed, it's about 16 in around and 5.55 in tall, and stretches to 20 in.
    It closes at round 37, and what comes after adds no height.

    preemie: 9-11 in around, 4-5 in tall
      The hat is too wide and is too tall.
      No cast-on can mend its height. Make it close at round 33, and check again.

    newborn: 12-13.5 in around, 5-6.5 in tall
      The hat is too wide.
      Cast on 64 stitches, and it will fit.

    """
  expect_answer(topped_with(cord), "check pattern yarn hospital --cast-on 80", 1, stdout, two_sizes)
}

test "a hat that stays open at just a quarter is given a cast-on on which it closes"
    with scenarios {
  pattern = """
    cast on: 64
    rounds 1-32: knit
    round 33: *k2tog*
    rounds 34-35: (k2tog) 8 times, knit to end
    rounds 36-50: knit
    finish: gather
    decorations: none
    """
  stdout = """
    This hat qualifies for no size.
    Washed, it's about 12.8 in around and 7.5 in tall, and stretches to 16 in.

    newborn: 12-13.5 in around, 5-6.5 in tall
      The hat is too tall.
      Cast on 62 stitches, and it will fit.

    """
  expect_answer(pattern, "check pattern yarn hospital", 1, stdout)
}

test "a hole in the stem fails the hat" with scenarios {
  stdout = """
    This hat can't be accepted in any size.
      Forbidden hole: about 0.25 in wide, in round 38
    Washed, it's about 12.8 in around and 5.55 in tall, and stretches to 16 in.
    It closes at round 37, and what comes after adds no height.

    """
  expect_answer(topped_with("round 38: *yo, k2tog*"), "check pattern yarn hospital", 1, stdout)
}

test "a hat that snags in its stem is advised by its closing round" with scenarios {
  stdout = """
    This hat qualifies for no size.
    Round 38 starts with 9 stitches, but needs a multiple of 2.

    preemie: 9-11 in around, 4-5 in tall
      No cast-on can mend its height. Make it close at round 33, and check again.

    newborn: 12-13.5 in around, 5-6.5 in tall
      Cast on 64 stitches, and it will fit.

    """
  expect_answer(topped_with(cord), "check pattern yarn hospital --cast-on 72", 1, stdout, two_sizes)
}

test "appliqué is read with its accent, and reported without it" with scenarios {
  hospital = one_size.replace("pompom", "appliqués")
  stdout = """
    This hat can't be accepted in any size.
      Forbidden decoration: applique
    Washed, it's about 12.8 in around and 5.55 in tall, and stretches to 16 in.

    """
  expect_answer(topped_with("", "Appliqué"), "check pattern yarn hospital", 1, stdout, hospital)
}
