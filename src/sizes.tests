import ./samples { hat, newborn, worsted }

fn misses(cast_on: Int, lines: Str) -> List<Miss>? {
  pattern = hat(cast_on, lines)
  newborn.misses(try measure(pattern, worsted().fabric()))
}

test "a hat is measured at its brim, whatever its crown does" {
  expect measure(hat(64, "rounds 1-37: knit\nrounds 38-40: *k2tog*"), worsted().fabric())
    == Measurements { brim: 12.8, narrowest: 12.8, stretched: 16, tall: 6 }
}

test "a band includes its ends, and nothing beyond them" {
  expect misses(each(62, 70), "rounds 1-{each(34, 40)}: knit") is some([])
  expect misses(71, "rounds 1-41: knit") is some([:too_wide, :too_tall])
  expect misses(60, "rounds 1-33: knit") is some([:too_short, :too_stiff])
  expect misses(59, "rounds 1-40: knit") is some([:too_narrow, :too_stiff])
}

test "a hat that narrows in its lowest third won't go over a head" {
  expect misses(64, "rounds 1-11: knit\nround 12: *k2tog*\nrounds 13-36: knit")
    is some([:too_narrow, :too_stiff])
  expect misses(64, "rounds 1-12: knit\nround 13: *k2tog*\nrounds 14-36: knit") is some([])
}

expect misses(65, "rounds 1-39: knit\nround 40: *k2tog*") is none

test "a hat closes at fewer than a quarter of its cast-on, and no later round adds height" {
  start = "rounds 1-10: knit\nrounds 11-12: *k2tog*\nround 13: knit"
  (top, tall): (Str, Inches) = each(
    ("rounds 14-20: *sl1*", 3),
    ("round 14: k2tog, knit to end", 2.1),
    ("round 14: k2tog, knit to end\nrounds 15-17: *kfb*\nrounds 18-20: *k2tog*", 2.1),
  )
  expect measure(hat(64, "{start}\n{top}"), worsted().fabric())
    == Measurements { brim: 12.8, narrowest: 12.8, stretched: 16, tall }
}

test "the lowest third is a third of the rounds that count" {
  top = "rounds 14-34: knit\nrounds 35-36: *k2tog*\nrounds 37-200: knit"
  expect misses(64, "rounds 1-11: knit\nround 12: *k2tog*\nround 13: knit\n{top}")
    is some([:too_narrow, :too_stiff])
  expect misses(64, "rounds 1-12: knit\nround 13: *k2tog*\n{top}") is some([])
}

test "a stem that snags, or grows past twice the cast-on, leaves the hat unmeasured" {
  stem = each("round 38: *k3tog*", "rounds 38-42: *kfb*")
  expect misses(64, "rounds 1-34: knit\nrounds 35-37: *k2tog*\n{stem}") is none
}
