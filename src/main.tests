// Runs the real main on a simulated machine. The tests here span several commands, and each
// command's own are in main_check.tests, main_rounds.tests and main_resize.tests.
import server/scenarios { CommandResult, read_file, run_command, write_file }
import ./knitter { Ball, CastOn, NearSize, Nudge, Sketch, Ward }
import ./sample_files {
  acrylic, counted_hat, example_hospital, example_pattern, example_yarn, fine_acrylic, hat_on_56,
  wool_blend,
}

pub const mend =
  "Mend the pattern so that its counts are right on its own cast-on, and check again."

// The machine's files, each of which is named like its field. They default to those in examples/.
pub data Files {
  pattern: Text = example_pattern,
  yarn: Text = example_yarn,
  hospital: Text = example_hospital,
}

pub fn with_files(files: Files, scene: fn()) {
  scenarios.run(main, autostart: false, () => {
    write_file("pattern", files.pattern)
    write_file("yarn", files.yarn)
    write_file("hospital", files.hospital)
    scene()
  })
}

// The command has to print just this, and leave the pattern's file as it was.
pub fn expect_answer(command: Str, files: Files, exit_code: u8, stdout: Str) {
  with_files(files, () => {
    expect run_command(command) == CommandResult { exit_code, stdout }
    expect read_file("pattern") is some(kept) and kept == files.pattern
  })
}

test "input that can't be read ends with 2, and says where it is" with scenarios {
  with_files(Files {}, () => {
    write_file("bad", "cast on: 8\nround 1: c4f\u{1b}")
    expect run_command("rounds bad") == CommandResult {
      exit_code: 2,
      stderr: "hatcheck: bad: line 2: expected a stitch at 'c4f\\x1b'\n",
    }

    expect run_command("rounds x")
      == CommandResult { exit_code: 2, stderr: "hatcheck: x: no such file or folder\n" }
    expect run_command("rounds pattern --cast-on 0").exit_code == 2
  })
}

test "a yarn whose contents don't add up is bad input" with scenarios {
  with_files(Files { yarn: "contents: 80% cotton, 15% nylon\nstitches per inch: 5" }, () => {
    result = run_command("check pattern yarn hospital")
    expect result.exit_code == 2 and result.stdout == "" and result.stderr.contains("95%")
  })
}

// Counts after a round

test "right counts change no answer on any cast-on, but for the word on changing them"
    with scenarios {
  command = each("rounds", "check")
  rest = if command == "check" { " yarn hospital" } else { "" }
  option = each("", " --cast-on 60", " --cast-on 72")
  with_files(Files { yarn: fine_acrylic }, () => {
    write_file("counted", counted_hat)
    plain = run_command("{command} pattern{rest}{option}")
    stdout =
      plain.stdout.replace("will fit.", "will fit. Use resize to change the counts to match.")
    expect run_command("{command} counted{rest}{option}") == CommandResult { ..plain, stdout }
  })
}

test "what's forbidden is named before a wrong count, on the pattern's own cast-on" with scenarios {
  stdout = """
    This hat can't be accepted in any size.
      Forbidden fiber: wool
    Round 37 leaves 8 stitches, but the pattern says 9.

    """
  pattern = counted_hat.replace("(8 sts)", "(9 sts)")
  option = each("", " --cast-on 72")
  command = each("check pattern yarn hospital", "resize pattern yarn hospital newborn")
  expect_answer("{command}{option}", Files { pattern, yarn: wool_blend }, 1, stdout)
}

// The first slip meets every count on 64 stitches, and the second on 60.
test "a mistyped round is named, though another cast-on would meet its counts" with scenarios {
  (round_31, snag) = each(
    ("*k2, k2tog*", "Round 31 leaves 42 stitches, but the pattern says 48."),
    ("*k3, k2tog*", "Round 31 starts with 56 stitches, but needs a multiple of 5."),
  )
  yarn = each(example_yarn, acrylic)
  option = each("", " --cast-on 60", " --cast-on 64")
  stdout = "This hat qualifies for no size.\n{snag}\n{mend}\n"
  command = each("check pattern yarn hospital", "resize pattern yarn hospital newborn")
  expect_answer("{command}{option}", Files { pattern: hat_on_56(round_31), yarn }, 1, stdout)
}

// The size is near the hat that the counts were written for, so they could often be met.
test "whatever was mistyped, no command or cast-on gets past counts that aren't right" (
  drawn: Sketch,
  meant: CastOn,
  mistyped: CastOn?,
  slips: [Nudge?; 4],
  other: CastOn,
  ball: Ball,
  size: NearSize,
) with scenarios {
  sketch = drawn.shortened()
  tallies = sketch.tallies(meant, slips)
  cast_on = mistyped else meant
  if sketch.bears_out(cast_on, tallies) { return }

  hospital = Ward { bands: [size.band("doll", sketch, meant, ball)] }.text()
  with_files(Files { pattern: sketch.text(cast_on, tallies), yarn: ball.text(), hospital }, () => {
    snag = run_command("rounds pattern").stdout.lines().last() else panic("there's a snag")
    stdout = "This hat qualifies for no size.\n{snag}\n{mend}\n"
    for command in ["check pattern yarn hospital", "resize pattern yarn hospital doll"] {
      for option in ["", " --cast-on {meant}", " --cast-on {other}"] {
        expect run_command("{command}{option}") == CommandResult { exit_code: 1, stdout }
      }
    }
  })
}

// She's sent to `resize` just when typing in the cast-on wouldn't be enough. The size is near the
// hat on a cast-on that it's `meant` for, so there's often a suggestion.
test "any suggestion works if it's followed as it's worded" (
  drawn: Sketch,
  cast_on: CastOn,
  has_count: [Bool; 4],
  asked: CastOn?,
  meant: CastOn,
  ball: Ball,
  size: NearSize,
) with scenarios {
  sketch = drawn.shortened()
  slips = has_count.map(is_counted => if is_counted { some(Nudge(0)) } else { none })
  tallies = sketch.tallies(cast_on, slips)
  hospital = Ward { bands: [size.band("doll", sketch, meant, ball)] }.text()
  with_files(Files { pattern: sketch.text(cast_on, tallies), yarn: ball.text(), hospital }, () => {
    option = asked.map(count => " --cast-on {count}") else ""
    report = run_command("check pattern yarn hospital{option}").stdout
    advice = report.cut_text("  Cast on ").1 else return
    count = advice.cut(' ').0.to_int() else panic("a cast-on is a number")

    write_file("typed", sketch.text(count, tallies))
    is_enough = run_command("check typed yarn hospital").exit_code == 0
    hint = if is_enough { "" } else { " Use resize to change the counts to match." }
    expect advice.ends_with(", and it will fit.{hint}\n")

    recounted = sketch.text(count, sketch.tallies(count, slips))
    resized = run_command("resize pattern yarn hospital doll --cast-on {count}").stdout
    expect resized.ends_with(recounted)
    write_file("recounted", recounted)
    expect run_command("check recounted yarn hospital").exit_code == 0
  })
}
