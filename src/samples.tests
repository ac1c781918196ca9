// Patterns, yarns and sizes for the other tests.
import ./pattern_form { Draft, read_draft, read_pattern }
import ./patterns { Pattern }
import ./sizes { Band, Span }
import ./yarn_form { read_yarn }
import ./yarns { Yarn }

pub fn hat(cast_on: Int, lines: Str, finish: Str = "gather", decorations: Str = "none") -> Pattern {
  read_pattern("cast on: {cast_on}\n{lines}\nfinish: {finish}\ndecorations: {decorations}")
}

pub fn draft(cast_on: Int, lines: Str) -> Draft {
  read_draft("cast on: {cast_on}\n{lines}\nfinish: gather\ndecorations: none")
}

// In acrylic, a stitch is 0.2 in wide and stretches to 0.25 in, and a round is 0.15 in tall.
pub fn worsted(contents: Str = "100% acrylic") -> Yarn {
  read_yarn("contents: {contents}\nstitches per inch: 5")
}

pub const newborn = Band {
  name: "newborn",
  around: Span { low: 12, high: 14 },
  tall: Span { low: 5, high: 6 },
  stretches_to: 15.5,
}
