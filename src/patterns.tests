import ./rounds { Run, Stitch }

// A pattern in which each round is one repeat.
fn pattern_of(repeats: [List<Stitch>], finish: Finish = :gather) -> Pattern {
  rounds = repeats.map(repeat => Frozen.of(Round {
    opening: Run([]),
    repeat: Run(repeat),
    closing: Run([]),
  }))

  Pattern { cast_on: 12, rounds, finish }
}

test "each round starts from what the last one left" {
  pattern = pattern_of([[:k], [:k, :k2tog], [:k2tog]])
  expect pattern.follow() == Progress { counts: [12, 12, 8, 4], snag: none }
}

test "the knitting stops at the first round that doesn't come out even" {
  pattern = pattern_of([[:k, :k2tog], [:k3tog], [:k]])
  expect pattern.follow() == Progress { counts: [12, 8], snag: :uneven }
  expect pattern.recast_keeping_counts(13).follow() == Progress { counts: [13], snag: :uneven }
}

test "the knitting stops after the first round whose stated count is wrong" {
  pattern = pattern_of([[:k], [:k, :k2tog], [:k2tog]])
  expect Pattern { ..pattern, stated: [12, none, 4] }.follow() == pattern.follow()
  expect Pattern { ..pattern, stated: [none, 9, 5] }.follow()
    == Progress { counts: [12, 12, 8], snag: :miscounted(9) }
}

test "a wrong count comes before an odd finish, and after a round that can't be knitted" {
  pattern = Pattern { ..pattern_of([[:kfb, :k]], :graft), stated: [18] }
  expect pattern.recast_keeping_counts(10).follow().snag == :miscounted(18)
  expect pattern.recast_keeping_counts(11).follow().snag == :uneven
  expect pattern.recast_keeping_counts(10_000).follow().snag == :too_many
}

test "a finish that pairs the stitches needs an even number" {
  pattern = pattern_of([[:k2tog]], each(:graft, :three_needle_bind_off))
  expect pattern.follow().snag is none
  expect pattern.recast_keeping_counts(10).follow().snag == :odd_finish
}

test "any number of stitches can be gathered or sewn" {
  expect pattern_of([[:k2tog]], each(:gather, :whip_stitch)).recast_keeping_counts(10).follow().snag
    is none
}

test "increases can reach the largest count, but not pass it" {
  pattern = pattern_of([[:kfb]])
  expect pattern.recast_keeping_counts(5000).follow()
    == Progress { counts: [5000, 10_000], snag: none }
  expect pattern.recast_keeping_counts(5001).follow()
    == Progress { counts: [5001], snag: :too_many }
}

test "the closing round counts toward the height, and the one before it is the last that's open" {
  closed = pattern_of([[:k3tog], [:k2tog], [:k]])
  expect closed.rounds_that_count(closed.follow()) == 2 and closed.follow().last_open_round() == 1

  open = pattern_of([[:k3tog], [:k], [:k]])
  expect open.rounds_that_count(open.follow()) == 3 and open.follow().last_open_round() == 3
}

test "yarn-overs in a row make one hole, even across repeats and rounds" {
  expect pattern_of([[:k, :m1, :kfb]]).widest_hole() is none
  expect pattern_of([[:k], [:yo, :k2tog], [:yo, :k2tog]]).widest_hole()
    == Hole { round: 2, yarn_overs: 1 }
  expect pattern_of([[:yo, :k3tog, :yo]]).widest_hole() == Hole { round: 1, yarn_overs: 2 }
  expect pattern_of([[:k2tog, :yo], [:yo, :k2tog]]).widest_hole()
    == Hole { round: 2, yarn_overs: 2 }
}
