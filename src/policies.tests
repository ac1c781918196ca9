import ./rounds { Round, Run, Stitch }
import ./samples { hat, worsted }

test "a trace of a forbidden fiber is found, and named once" {
  policy = Policy { forbidden_fibers: [:wool, :mohair] }
  pattern = hat(60, "round 1: knit")
  expect policy.breaches(pattern, worsted("99.98% cotton, 0.01% merino, 0.01% wool"))
    == [:fiber(:wool)]
  expect policy.breaches(pattern, worsted("50% cotton, 50% silk")) == []
}

test "every breach is reported, and nothing that's allowed" {
  policy = Policy { forbidden_decorations: [:pompom, :button], forbidden_seams: [:raised] }
  pattern = hat(60, "round 1: knit", "three-needle bind-off", "button, bow, pompom")
  expect policy.breaches(pattern, worsted())
    == [:decoration(:pompom), :decoration(:button), :seam(:raised)]
  expect policy.breaches(hat(60, "round 1: knit", "whip stitch", "bow"), worsted()) == []
}

test "a hole is measured stretched, and may be just as wide as the limit" {
  lace = hat(60, "round 1: knit\nround 2: *k2tog, yo, yo, ssk*")
  expect Policy { holes: each(:allowed, :up_to(0.5)) }.breaches(lace, worsted()) == []
  expect Policy { holes: each(:forbidden, :up_to(0.49)) }.breaches(lace, worsted())
    == [:hole(2, 0.5)]
  expect Policy { holes: :forbidden }.breaches(hat(60, "round 1: *k1, m1*"), worsted()) == []
}

test "the widest hole that can be written doesn't overflow" {
  pattern = hat(1, "round 1: k1, yo 9999\nround 2: yo 9999, k1")
  yarn = Yarn { ..worsted(), stitches_per_inch: 0.01, shrinkage: -10_000, stretch: 10_000 }
  expect Policy { holes: :forbidden }.breaches(pattern, yarn) == [:hole(2, 20_399_959_800)]
}

// The reader refuses a round that uses no stitches, but a caller can build one.
test "a hole through many rounds that are built without text doesn't overflow" {
  round = Round { opening: Run(List.filled(10_000, Stitch.yo)), repeat: Run([]), closing: Run([]) }
  pattern = Pattern { cast_on: 1, rounds: List.filled(1000, Frozen.of(round)), finish: :gather }
  yarn = Yarn { ..worsted(), stitches_per_inch: 0.01, shrinkage: -10_000, stretch: 10_000 }
  expect Policy { holes: :forbidden }.breaches(pattern, yarn) == [:hole(1000, 10_201_000_000_000)]
}
