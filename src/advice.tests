import ./samples { hat, newborn, worsted }

// A newborn's hat needs from 62 to 70 stitches, and from 34 to 40 rounds.
fn remedy(cast_on: Int, crown: Str, finish: Str = "gather") -> Remedy? {
  advise(hat(cast_on, "rounds 1-35: knit\n{crown}", finish), worsted().fabric(), newborn)
}

test "the nearest count that fits is suggested" {
  expect remedy(1, "") == :cast_on(62)
  expect remedy(10_000, "") == :cast_on(70)
}

test "a suggestion works with every repeat and decrease, and with the finish" {
  expect remedy(80, "round 36: *k6, k2tog*") == :cast_on(64)
  expect remedy(80, "round 36: k1, *k6, k2tog*") == :cast_on(65)
  expect remedy(40, "round 36: *k2tog*\nround 37: *k3tog*") == :cast_on(66)
  expect remedy(40, "round 36: *k2tog*", "graft") == :cast_on(64)
}

test "a tie goes to the larger count" { expect remedy(66, "round 36: *k2, p2*") == :cast_on(68) }

test "a count that the hat would more than double is passed over" {
  added = each(62..=71)
  crown = "round 36: (m1) {added} times, knit to end"
  expect remedy(40, crown) == if added <= 70 { :cast_on(added) } else { none }
}

test "nothing is suggested if no count works" {
  expect remedy(60, "round 36: *k10, k2tog*") is none
  expect remedy(80, "round 36: (k6, k2tog) 10 times") is none
}

test "the wrong height takes other rounds, and not other stitches" {
  expect remedy(64, "rounds 36-50: purl") == :rounds(40)
  expect advise(hat(80, "round 1: knit"), worsted().fabric(), newborn) == :rounds(34)
  expect advise(hat(8, "rounds 1-3: *kfb*"), worsted().fabric(), newborn) == :rounds(34)
}

// On 64 stitches this leaves just a quarter, and stays open for 50 rounds.
test "a cast-on on which the hat closes sooner can mend its height" {
  crown = "round 36: *k2tog*\nrounds 37-38: (k2tog) 8 times, knit to end\nrounds 39-50: knit"
  expect remedy(64, crown) == :cast_on(62)
}

test "the closing round is to be moved only if another round follows it" {
  crown = "rounds 36-47: knit\nrounds 48-50: *k2tog*"
  expect remedy(64, crown) == :rounds(40)
  expect remedy(64, "{crown}\nround 51: knit") == :close_at(40)
}

test "a hat that can't be measured goes by its closing round, if the knitting gets through it" {
  stem = "rounds 39-60: knit\nround 61: k1"
  expect remedy(64, "rounds 36-38: *k2tog*\n{stem}") is none

  late = "rounds 36-47: knit\nrounds 48-50: *k2tog*"
  expect remedy(64, "{late}\n{each("round 51: k1", "rounds 51-55: *kfb*")}") == :close_at(40)
  expect remedy(72, late, "graft") == :rounds(40)
}

test "a hat that stops while it's open gets no advice on height, but may get a cast-on" {
  expect remedy(60, "rounds 36-38: *k2tog*\nrounds 39-60: knit\nround 61: k1") is none
  expect remedy(60, "rounds 36-38: *k2tog*\nrounds 39-60: knit") == :cast_on(64)
  expect remedy(64, "rounds 36-49: knit\nround 50: *k200, k2tog*") is none
  expect remedy(64, "rounds 36-50: *kfb*") is none
}
