import ./samples { hat, newborn, worsted }

fn misses(cast_on: Int, lines: Str) -> List<Miss>? {
  pattern = hat(cast_on, lines)
  newborn.misses(try measure(pattern, worsted().fabric()))
}

test "a hat is measured at its brim, whatever its crown does" {
  expect measure(hat(64, "rounds 1-37: knit\nrounds 38-40: *k2tog*"), worsted().fabric())
    == Measurements { brim: 12.8, narrowest: 12.8, stretched: 16, tall: 6 }
}

test "a band includes its ends, and nothing beyond them" {
  expect misses(each(62, 70), "rounds 1-{each(34, 40)}: knit") is some([])
  expect misses(71, "rounds 1-41: knit") is some([:too_wide, :too_tall])
  expect misses(60, "rounds 1-33: knit") is some([:too_short, :too_stiff])
  expect misses(59, "rounds 1-40: knit") is some([:too_narrow, :too_stiff])
}

test "a hat that narrows in its lowest third won't go over a head" {
  expect misses(64, "rounds 1-11: knit\nround 12: *k2tog*\nrounds 13-36: knit")
    is some([:too_narrow, :too_stiff])
  expect misses(64, "rounds 1-12: knit\nround 13: *k2tog*\nrounds 14-36: knit") is some([])
}

expect misses(65, "rounds 1-39: knit\nround 40: *k2tog*") is none
