fn round_of(opening: [Stitch], repeat: [Stitch], closing: [Stitch]) -> Round {
  Round { opening: Run(opening), repeat: Run(repeat), closing: Run(closing) }
}

test "a repeat has to come out even" {
  decrease = round_of([], [:k, :k, :k2tog], [])
  expect decrease.work(64) == 48
  expect decrease.work(each(1, 3, 63, 65, 66)) is none
}

test "stitches outside the repeat are set aside first" {
  round = round_of([:kfb], [:k, :p], [:yo, :k2tog])
  expect round.work(7) == 8
  expect round.work(8) is none
  expect round.expand(2) == [:kfb, :k, :p, :k, :p, :yo, :k2tog]
}

test "a repeat is worked at least once" {
  round = round_of([:ssk], [:k], [:k2tog])
  expect round.work(5) == 3
  expect round.work(each(1..=4)) is none
}

test "a round with no repeat takes just one count" {
  round = round_of([:k, :k3tog, :m1], [], [])
  expect round.work(4) == 3
  expect round.work(each(3, 5, 8)) is none
}
