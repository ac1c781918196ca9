// These tests run the real main on a simulated machine that holds the files in examples/.
import server/scenarios { CommandResult, run_command, write_file }

const example_pattern: [u8] = embed "../examples/pattern.txt"

fn with_examples(scene: fn()) {
  scenarios.run(main, autostart: false, () => {
    write_file("pattern", example_pattern)
    scene()
  })
}

test "rounds lists the stitch counts" with scenarios {
  stdout = """
    cast on       64
    rounds 1-28   64
    rounds 29-30  56
    rounds 31-32  48
    round 33      40
    round 34      32
    round 35      24
    round 36      16
    round 37       8

    """
  with_examples(() => {
    expect run_command("rounds pattern") == CommandResult { stdout }
  })
}

test "rounds stops where another cast-on doesn't come out even" with scenarios {
  stdout = """
    cast on      60
    rounds 1-28  60
    Round 29 starts with 60 stitches, but needs a multiple of 8.

    """
  with_examples(() => {
    expect run_command("rounds pattern --cast-on 60") == CommandResult { exit_code: 1, stdout }
  })
}

test "input that can't be read ends with 2, and says where it is" with scenarios {
  with_examples(() => {
    write_file("bad", "cast on: 8\nround 1: c4f\u{1b}")
    expect run_command("rounds bad") == CommandResult {
      exit_code: 2,
      stderr: "hatcheck: bad: line 2: expected a stitch at 'c4f\\x1b'\n",
    }

    expect run_command("rounds x")
      == CommandResult { exit_code: 2, stderr: "hatcheck: x: no such file or folder\n" }
    expect run_command("rounds pattern --cast-on 0").exit_code == 2
  })
}
