import ./samples { hat, newborn, worsted }
import ./sizes { Span }

const small = Band { name: "small", around: Span { low: 11, high: 13 }, tall: newborn.tall }
const policy = Policy { forbidden_fibers: [:wool], forbidden_decorations: [:pompom] }
const hospital = Hospital { bands: [small, newborn], policy }

fn verdict(cast_on: Int, contents: Str = "100% acrylic", decorations: Str = "none") -> Verdict {
  pattern = hat(cast_on, "rounds 1-37: knit\nround 38: *k2, k2tog*", decorations: decorations)
  hospital.judge(pattern, worsted(contents)).verdict
}

test "a hat qualifies for each size that it fits" {
  expect verdict(56) == :qualifies([small])
  expect verdict(64) == :qualifies([small, newborn])
  expect verdict(68) == :qualifies([newborn])
}

test "a hat that fits no size gets a cast-on for each" {
  expect verdict(72) == :misfit([
    Advice { band: small, remedy: :cast_on(64) },
    Advice { band: newborn, remedy: :cast_on(68) },
  ])
}

test "a pattern that doesn't come out even qualifies for nothing" {
  expect verdict(63) is :misfit(_)
}

test "what's forbidden fails a hat that fits, one that doesn't and one that can't be knitted" {
  cast_on = each(64, 200, 63)
  expect verdict(cast_on, "99% acrylic, 1% wool") == :refused([:fiber(:wool)])
  expect verdict(cast_on, decorations: "pompom") == :refused([:decoration(:pompom)])
}

test "a ban on wool that's built without text covers superwash wool" {
  expect verdict(64, "100% superwash merino") == :refused([:fiber(:superwash_wool)])
}

test "a shallow hat doesn't qualify by its stem" {
  pattern = hat(64, "rounds 1-12: knit\nrounds 13-16: *k2tog*\nrounds 17-35: knit")
  report = hospital.judge(pattern, worsted())
  expect report.verdict is :misfit(_)
  expect report.measurements?.tall == 2.25
}

test "a good hat isn't too tall or too narrow for having a cord on top" {
  pattern = hat(64, "rounds 1-34: knit\nrounds 35-38: *k2tog*\nrounds 39-{each(58, 120)}: knit")
  expect hospital.judge(pattern, worsted()).verdict == :qualifies([small, newborn])
}

test "what's forbidden fails a hat that has a stem" {
  strict = Hospital { ..hospital, policy: Policy { ..policy, forbidden_seams: [:flat] } }
  lines = "rounds 1-34: knit\nrounds 35-38: *k2tog*\nrounds 39-58: knit"
  report = strict.judge(hat(64, lines, "whip stitch", "pompom"), worsted("100% wool"))
  expect report.verdict == :refused([:fiber(:wool), :decoration(:pompom), :seam(:flat)])
}
