import ./bodies { possible_bodies }
import ./samples { draft, newborn, worsted }
import ./sizes { Span }
import ./yarns { Inches }

// The new cast-on, and the rounds that the body gains. A newborn's hat needs from 62 to 70
// stitches, and from 34 to 40 rounds, of which 37 is nearest the middle.
fn change(
  cast_on: Int,
  lines: Str,
  only: Count? = none,
  band: Band = newborn,
  holes: HoleRule = :allowed,
  fabric: Fabric = worsted().fabric(),
) -> (Int, Int?)? {
  written = draft(cast_on, lines)
  target = Target(fabric, band, holes)
  found = try target.change_for(written.pattern, possible_bodies(written.lines), only)
  expect fits(found.apply(written.pattern), fabric, band)
  (found.cast_on, found.growth?.gain)
}

test "the rounds are kept if any cast-on fits, and the nearest is used" {
  expect change(64, "rounds 1-34: knit") == (64, none)
  expect change(80, "rounds 1-40: knit") == (70, none)
  expect change(66, "rounds 1-35: *k2, p2*") == (68, none)
}

// It closes at round 35 on 62 stitches, and stays open on 64.
test "a further cast-on that keeps the rounds beats a nearer one that doesn't" {
  lines = "rounds 1-32: k\nround 33: *k2tog*\nrounds 34-35: (k2tog) x8, k to end\nrounds 36-50: k"
  expect change(64, lines) == (62, none)
  expect change(64, lines, only: 64) == (64, some(-13))
}

test "otherwise the nearest cast-on gets the length that's nearest the middle of the band" {
  expect change(64, "rounds 1-20: knit") == (64, some(17))
  expect change(66, "rounds 1-50: *k2, p2*") == (68, some(-13))
}

test "a tie goes to the longer body, by the height as it's reported" {
  band = Band { ..newborn, tall: Span { low: 5.1, high: 5.85 } }
  expect change(64, "rounds 1-20: knit", band: band) == (64, some(17))

  // At 1,000 rounds to the inch, all from 5,495 to 5,504 are reported as 5.5 in.
  fine = Fabric { ..worsted().fabric(), rounds_per_inch: 1000 }
  expect change(64, "rounds 1-20: knit", fabric: fine) == (64, some(5484))
}

test "a band may be as tall as a number can be, but a pattern stays within 10,000 rounds" {
  band = Band { ..newborn, tall: Span { low: 5, high: Inches.units(Int.max_value()) } }
  lines = "rounds 1-2: knit\nrounds 3-5: *k2tog*\nrounds 6-50: knit"
  expect change(64, lines, band: band) == (64, some(9950))
}

test "with one cast-on given, no other is tried" {
  expect change(64, "rounds 1-34: knit", only: 70) == (70, none)
  expect change(64, "rounds 1-34: knit", only: 71) is none
}

test "without a body, only the cast-on may change" {
  expect change(64, "round 1: knit\nround 2: purl") is none
}

test "a cast-on on which no line is wide enough for a body is passed over" {
  lines = "rounds 1-12: knit\nround 13: (k2tog) x16, knit to end\nrounds 14-27: repeat round 1"
  expect change(62, lines) == (64, some(10))
  expect change(64, lines, only: 63) is none
}

test "a pattern that's uneven or overgrown on its own cast-on is still resized" {
  expect change(60, "rounds 1-20: knit\nround 21: *k6, k2tog*") == (64, some(16))
  expect change(60, "rounds 1-20: knit\nround 21: (m1) x66, knit to end") == (66, some(16))
}

test "right counts hold no cast-on back" {
  expect change(80, "rounds 1-40: knit (80 sts)") == (70, none)
  expect change(80, "rounds 1-20: knit (80 sts)") == (70, some(17))
}

test "a body is kept short enough that a narrow round below it stays out of the lowest third" {
  start = "rounds 1-11: knit\nround 12: *k2, k2tog*"
  expect change(64, "{start}\nrounds 13-60: knit") == (64, some(-25))
}

test "a body is kept long enough that a narrow round above it stays out of the lowest third" {
  singles = List.filled_by(25, at => "round {at + 52}: knit").join("\n")
  expect change(64, "rounds 1-50: knit\nround 51: *k2tog*\n{singles}") == (64, some(-38))
}

test "a body of one turn isn't lengthened if its turns would meet in a forbidden hole" {
  lines = """
    round 1: yo, ssk, knit to end
    round 2: knit to last 2 sts, k2tog, yo
    round 3: knit
    rounds 4-5: repeat rounds 1-2
    """
  expect change(64, lines, holes: :up_to(0.5)) == (64, some(32))
  expect change(64, lines, holes: :up_to(0.49)) is none
}
