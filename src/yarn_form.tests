fn complaint(contents: Str = "100% cotton", gauge: Str = "5", more: Str = "") -> Text {
  _ = read_yarn("contents: {contents}\nstitches per inch: {gauge}\n{more}") catch e { return "{e}" }
  "no complaint"
}

test "a label and a swatch are read" {
  text = """
    Contents: 97.5% Merino, 2.5 % Lycra
    Stitches per inch: 5.25
    Rounds per inch: 7
    Shrinkage: -3%
    Stretch: 40%
    """
  expect read_yarn(text) == Yarn {
    contents: [Share { fiber: :wool, portion: 97.5 }, Share { fiber: :elastane, portion: 2.5 }],
    stitches_per_inch: 5.25,
    rounds_per_inch: 7,
    shrinkage: -3,
    stretch: 40,
  }
}

test "the contents have to account for the whole yarn" {
  expect complaint("95% cotton") == "line 1: the fibers add up to 95%, and not 100%"
  expect complaint("60% cotton, 60% wool") == "line 1: the fibers add up to 120%, and not 100%"
  expect complaint("cotton") == "line 1: expected a fiber such as '80% cotton', but found 'cotton'"
  expect complaint(each("110% cotton, -10% wool", "100% cotton, 0% wool"))
    == "line 1: a fiber's share has to be above 0%, and at most 100%"
  expect complaint("95% cotton, 5% other").starts_with("line 1: 'other' isn't one of wool, ")
}

test "numbers are checked as they come in" {
  expect complaint(gauge: each("0", "-5", "10000.01"))
    == "line 2: a gauge has to be above 0, and at most 10,000"
  expect complaint(gauge: "5.333")
    == "line 2: expected a number with at most two decimals, but found '5.333'"
  expect complaint(more: "shrinkage: 100%")
    == "line 3: shrinkage has to be below 100%, and at least -10,000%"
  expect complaint(more: "stretch: -1%") == "line 3: stretch has to be from 0% to 10,000%"
  expect complaint(more: "stretch: 0.2")
    == "line 3: expected a percentage with at most two decimals, but found '0.2'"
}
