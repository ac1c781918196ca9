import ./samples { draft, hat }

// The body's first and last rounds, and its turn.
fn body_in(lines: Str, cast_on: Int = 64) -> (Int, Int, Int)? {
  written = draft(cast_on, lines)
  body = try pick_body(possible_bodies(written.lines), written.pattern.follow())
  (body.first, body.last, body.turn)
}

test "the body is the line with the most rounds, and the later on a tie" {
  expect body_in("rounds 1-5: *k1, p1*\nrounds 6-9: knit") == (1, 5, 1)
  expect body_in("rounds 1-5: *k1, p1*\nrounds 6-10: knit") == (6, 10, 1)
}

test "the body has two or more rounds" {
  expect body_in("round 1: knit\nrounds 2-2: purl") is none
  expect body_in("round 1: knit\nrounds 2-3: purl") == (2, 3, 1)
}

test "the body comes before the closing round, which depends on the cast-on" {
  neck = "round 3: (k2tog) 8 times, knit to end\nround 4: *k3tog*"
  lines = "rounds 1-2: knit\n{neck}\nrounds 5-6: *kfb*\nrounds 7-9: knit"
  expect body_in(lines, 29) == (1, 2, 1)
  expect body_in(lines, 32) == (7, 9, 1)
}

test "the body leaves at least three quarters of the cast-on that's tried" {
  lines = "rounds 1-2: knit\nround 3: (k2tog) 4 times, knit to end\nrounds 4-9: knit"
  expect body_in(lines, 15) == (1, 2, 1)
  expect body_in(lines, 16) == (4, 9, 1)
  expect body_in("round 1: *k2tog*\nrounds 2-9: knit") is none
}

test "the body leaves the stitch count unchanged in every round" {
  expect body_in("rounds 1-2: knit\nrounds 3-9: k2tog, knit to end") == (1, 2, 1)
  expect body_in("round 1: *kfb*\nround 2: *k2tog*\nrounds 3-8: repeat rounds 1-2") is none
  expect body_in("round 1: *k2tog*\nround 2: knit\nrounds 3-4: repeat rounds 1-2") is none
  expect body_in("round 1: *kfb*\nrounds 2-3: *yo, k2tog*") == (2, 3, 1)
}

test "a line that's steady on one cast-on needn't be on another" {
  lines = "rounds 1-2: knit\nrounds 3-5: (m1) 8 times, *k2tog*"
  expect body_in(lines, 16) == (3, 5, 1)
  expect body_in(lines, 24) == (1, 2, 1)
}

test "the body has no round that a later line repeats" {
  start = "round 1: knit\nrounds 2-9: purl\nround 10: knit"
  expect body_in("{start}\nrounds 11-12: repeat round {each(1, 10)}") == (2, 9, 1)
  expect body_in("{start}\nrounds 11-12: repeat round {each(2, 5, 9)}") == (11, 12, 1)
  expect body_in("{start}\nrounds 11-13: repeat rounds {each("1-2", "9-10")}") == (11, 13, 2)
}

fn gains(body: Body, rounds: Int) -> List<Int> {
  pattern = hat(8, "rounds 1-{rounds}: knit")
  List.filled_by(17, at => at - 8).filter(gain => body.can_gain(pattern, gain))
}

test "a body gains or loses whole turns, and keeps one turn and two rounds" {
  expect gains(Body { first: 5, last: 14, turn: 4 }, 20) == [-4, 0, 4, 8]
  expect gains(Body { first: 5, last: 12, turn: 4 }, 20) == [-4, 0, 4, 8]
  expect gains(Body { first: 5, last: 8, turn: 1 }, 20).first() == -2
}

test "a pattern stays within 10,000 rounds" {
  expect gains(Body { first: 1, last: 2, turn: 1 }, 9998) == [0, 1, 2]
}

test "a body that gains or loses turns ends at the same place in its stitch pattern" {
  start = "round 1: knit\nround 2: purl\nround 3: *k1, p1*\nrounds 4-"
  gain = each(-3, 0, 6)
  before = hat(8, "{start}11: repeat rounds 1-3\nround 12: *k2tog*", "graft", "bow")
  after =
    hat(8, "{start}{11 + gain}: repeat rounds 1-3\nround {12 + gain}: *k2tog*", "graft", "bow")
  expect with_gain(before, Body { first: 4, last: 11, turn: 3 }, gain) == after
}
