// Tests of `hatcheck rounds`.
import server/scenarios { CommandResult, run_command, write_file }
import ./main { Files, expect_answer, with_files }
import ./sample_files { counted_hat, hat_on_56, top_down }

test "rounds lists the stitch counts" with scenarios {
  stdout = """
    cast on       64
    rounds 1-28   64
    rounds 29-30  56
    rounds 31-32  48
    round 33      40
    round 34      32
    round 35      24
    round 36      16
    round 37       8

    """
  expect_answer("rounds pattern", Files {}, 0, stdout)
}

test "rounds stops where another cast-on doesn't come out even" with scenarios {
  stdout = """
    cast on      60
    rounds 1-28  60
    Round 29 starts with 60 stitches, but needs a multiple of 8.

    """
  expect_answer("rounds pattern --cast-on 60", Files {}, 1, stdout)
}

test "rounds follows a top-down hat like any other" with scenarios {
  stdout = """
    cast on       8
    round 1      16
    round 2      24
    round 3      32
    round 4      40
    round 5      48
    round 6      56
    rounds 7-37  64

    """
  expect_answer("rounds pattern", Files { pattern: top_down() }, 0, stdout)
}

// Counts after a round

test "rounds reads counts however they're written" with scenarios {
  pattern = """
    cast on: 24
    rounds 1-2: *k1, p1; repeat from * to end. (24 sts)
    round 3: ssk, knit to last 2 sts, k2tog [22 stitches]
    round 4: Knit (22 STS).
    rounds 5-9: repeat rounds 3-4 (16 sts)
    round 10: (k2, k2tog) 4 times (12 sts)
    rounds 11-12: [k2tog] to end [3 sts]
    round 13: k3tog (1 st)
    finish: gather
    decorations: none
    """
  stdout = """
    cast on     24
    rounds 1-2  24
    rounds 3-4  22
    rounds 5-6  20
    rounds 7-8  18
    round 9     16
    round 10    12
    round 11     6
    round 12     3
    round 13     1

    """
  expect_answer("rounds pattern", Files { pattern }, 0, stdout)
}

test "a count is of its line's last round" with scenarios {
  pattern = """
    cast on: 20
    rounds 1-3: knit (20 sts)
    rounds 4-5: *k2tog* (10 sts)
    finish: graft
    decorations: none
    """
  stdout = """
    cast on     20
    rounds 1-3  20
    round 4     10
    round 5      5
    Round 5 leaves 5 stitches, but the pattern says 10.

    """
  expect_answer("rounds pattern", Files { pattern }, 1, stdout)
}

test "a count catches a slip that still comes out even" with scenarios {
  stdout = """
    cast on      64
    rounds 1-28  64
    round 29     48
    Round 29 leaves 48 stitches, but the pattern says 56.

    """
  expect_answer("rounds pattern", Files { pattern: counted_hat.replace("k6", "k2") }, 1, stdout)
}

test "an uneven round is named in place of its count" with scenarios {
  pattern = """
    cast on: 20
    rounds 1-3: knit (20 sts)
    round 4: *k6, k2tog* (18 sts)
    finish: gather
    decorations: none
    """
  stdout = """
    cast on     20
    rounds 1-3  20
    Round 4 starts with 20 stitches, but needs a multiple of 8.

    """
  expect_answer("rounds pattern", Files { pattern }, 1, stdout)
}

test "a count in the middle of a round is bad input" with scenarios {
  stderr = "hatcheck: bad: line 2: expected a stitch at '10 sts), p10'\n"
  with_files(Files {}, () => {
    write_file("bad", "cast on: 20\nround 1: k10 (10 sts), p10\nfinish: gather\ndecorations: none")
    expect run_command("rounds bad") == CommandResult { exit_code: 2, stderr }
  })
}

test "rounds still follows another cast-on, and holds it to counts that aren't right"
    with scenarios {
  stdout = """
    cast on      64
    rounds 1-30  64
    round 31     56
    Round 31 leaves 56 stitches, but the pattern says 48.

    """
  files = Files { pattern: hat_on_56("*k6, k2tog*") }
  expect_answer("rounds pattern --cast-on 64", files, 1, stdout)
}

test "right counts don't hold rounds to their own cast-on" with scenarios {
  pattern = """
    cast on: 64
    rounds 1-30: knit (64 sts)
    round 31: *k6, k2tog* (56 sts)
    finish: gather
    decorations: none
    """
  stdout = """
    cast on      72
    rounds 1-30  72
    round 31     63

    """
  expect_answer("rounds pattern --cast-on 72", Files { pattern }, 0, stdout)
}

test "a wrong count is held against another cast-on's stitches" with scenarios {
  pattern = """
    cast on: 64
    rounds 1-30: knit
    round 31: *k6, k2tog* (54 sts)
    finish: gather
    decorations: none
    """
  stdout = """
    cast on      72
    rounds 1-30  72
    round 31     63
    Round 31 leaves 63 stitches, but the pattern says 54.

    """
  expect_answer("rounds pattern --cast-on 72", Files { pattern }, 1, stdout)
}
