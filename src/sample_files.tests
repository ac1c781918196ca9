// Patterns, yarns and hospitals as a user types them, for the tests of the command.

pub const example_pattern: Str = embed "../examples/pattern.txt"
pub const example_yarn: Str = embed "../examples/yarn.txt"
pub const example_hospital: Str = embed "../examples/hospital.txt"

pub const acrylic = "contents: 100% acrylic\nstitches per inch: 5"
pub const fine_acrylic = "contents: 100% acrylic\nstitches per inch: 5.5"
pub const wool_blend = "contents: 80% acrylic, 20% wool\nstitches per inch: 5\n"

pub const newborn_only: Text = example_hospital.replace("size preemie", "# size preemie")

pub const one_size = """
  size newborn: 12-13.5 in around, 5-6.5 in tall
  forbidden fibers: animal
  forbidden decorations: pompom
  seams: flat
  holes: none
  """

pub const two_sizes = "size preemie: 9-11 in around, 4-5 in tall\n" + one_size

// The example pattern on another cast-on, with a body that ends at round `end` in place of 28.
pub fn example_on(cast_on: Int, end: Int = 28) -> Text {
  var pattern = ""
  for line in example_pattern.lines() {
    if line.strip_prefix("round ") is some(rest) and rest.cut(':') is (number, some(work)) {
      round = number.to_int() else panic("the crown's rounds have a line each")
      pattern.add("round {round - 28 + end}:{work}\n")
    } else {
      pattern.add("{line}\n")
    }
  }

  pattern.replace("cast on: 64", "cast on: {cast_on}").replace("rounds 9-28", "rounds 9-{end}")
}

// The example pattern, with a count after its body and after each round that decreases.
pub const counted_hat = example_with_counts()

fn example_with_counts() -> Text {
  var text = "", stitches = 64
  for line in example_pattern.lines() {
    if line.contains("k2tog") {
      stitches -= 8
      text.add("{line} ({stitches} sts)\n")
    } else {
      text.add("{line}\n")
    }
  }

  text.replace("9-28: knit", "9-28: knit (64 sts)")
}

pub const cord = "round 38: *k2tog*\nrounds 39-58: knit"

// The example pattern, which closes at round 37, and then goes on with `stem`.
pub fn topped_with(stem: Str) -> Text { example_pattern.replace("finish:", "{stem}\nfinish:") }

// It grows evenly from 8 stitches at the crown to 64, and ends with the ribbing.
pub fn top_down(ribbing: Str = "*k2, p2*", decorations: Str = "none") -> Text {
  """
    cast on: 8
    round 1: *kfb*
    round 2: *k1, kfb*
    round 3: *k2, kfb*
    round 4: *k3, kfb*
    round 5: *k4, kfb*
    round 6: *k5, kfb*
    round 7: *k6, kfb*
    rounds 8-31: knit
    rounds 32-37: {ribbing}
    finish: gather
    decorations: {decorations}
    """
}

// Its counts are right if round 31 is `*k5, k2tog*`.
pub fn hat_on_56(round_31: Str) -> Text {
  """
    cast on: 56
    rounds 1-8: *k2, p2*
    rounds 9-30: knit
    round 31: {round_31} (48 sts)
    round 32: *k4, k2tog* (40 sts)
    round 33: *k3, k2tog* (32 sts)
    round 34: *k2, k2tog* (24 sts)
    round 35: *k1, k2tog* (16 sts)
    round 36: *k2tog* (8 sts)
    finish: gather
    decorations: none

    """
}
