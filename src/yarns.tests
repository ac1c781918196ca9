fn yarn_of(fiber: Fiber, stitches_per_inch: PerInch) -> Yarn {
  Yarn { contents: [Share { fiber, portion: 100 }], stitches_per_inch }
}

test "acrylic keeps its size, and wool shrinks" {
  acrylic = yarn_of(:acrylic, 5).fabric()
  expect (acrylic.width(60), acrylic.stretched_width(60), acrylic.height(40)) == (12, 15, 6)

  wool = yarn_of(:wool, 5).fabric()
  expect (wool.width(60), wool.stretched_width(60), wool.height(40)) == (11.04, 14.35, 5.52)
}

test "a blend is weighted by its portions" {
  contents = [Share { fiber: :acrylic, portion: 75 }, Share { fiber: :cotton, portion: 25 }]
  fabric = Yarn { contents, stitches_per_inch: 5 }.fabric()
  expect fabric.shrinkage == 1.25 and fabric.stretch == 22.5
}

test "a swatch overrides the estimates" {
  fabric = Yarn { ..yarn_of(:wool, 5), rounds_per_inch: 8, shrinkage: -10, stretch: 50 }.fabric()
  expect (fabric.width(50), fabric.stretched_width(50), fabric.height(40)) == (11, 16.5, 5.5)
}

test "a measurement is rounded to the nearest hundredth, and a half goes up" {
  expect yarn_of(:acrylic, 3).fabric().width(1) == 0.33
  expect yarn_of(:acrylic, 8).fabric().width(1) == 0.13
}

test "the extremes don't overflow" {
  fabric = Yarn { ..yarn_of(:wool, 0.01), shrinkage: -10_000, stretch: 10_000 }.fabric()
  expect fabric.stretched_width(max_count) == 10_201_000_000
  expect fabric.height(max_count) == 75_750_000
}
