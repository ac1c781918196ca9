// The proofs leave out what each name stands for, so these try every name against every other.
import unicode
import ./forms { Mistake }
import ./hospitals { Hospital }
import ./policies { Policy }
import ./samples { hat, worsted }
import ./vocabulary { Material, accented, groups, plural_trims, trims }

fn rules(
  fibers: Str = "forbidden fibers: none",
  decorations: Str = "forbidden decorations: none",
) -> Text {
  "size any: 0.01-99 in around, 0.01-99 in tall\n{fibers}\n{decorations}\nseams: any\nholes: any"
}

fn expect_fibers_refused(line: Str, is_banned: fn(Material) -> Bool) {
  expect_refuses(read_hospital(rules(fibers: line)), is_banned)
}

// Tries each name of each fiber, as a trace at each end of a label that's otherwise allowed.
fn expect_refuses(hospital: Hospital, is_banned: fn(Material) -> Bool) {
  pattern = hat(60, "round 1: knit")
  bulk = (Material.all.first_where(material => not is_banned(material)) else :cotton).main_name()
  for material in Material.all {
    for name in material.names() {
      for label in ["0.01% {name}, 99.99% {bulk}", "99.99% {bulk}, 0.01% {name.upper_ascii()}"] {
        is_refused = hospital.judge(pattern, worsted(label)).verdict is :refused(_)
        expect (label, is_refused) == (label, is_banned(material))
      }
    }
  }
}

test "the tests know every fiber and decoration" {
  expect Material.all.map(material => "{material.name}") == Fiber.all.map(fiber => "{fiber.name}")
  expect trims == Decoration.all.map(decoration => "{decoration.name}")
}

test "a fiber is forbidden by any of its names, whichever one the label uses" {
  named = each(Material.all)
  for name in named.names() {
    expect_fibers_refused("forbidden fibers: {name}", material => named.covers(material))
  }
}

test "a fiber is allowed by its main name, and by no other" {
  named = each(Material.all)
  expect_fibers_refused(
    "allowed fibers: {named.main_name()}",
    material => not named.covers(material),
  )
  for name in named.names()[1..] {
    expect read_hospital(rules(fibers: "allowed fibers: {name}")) fails Mistake {
      line: some(2),
      ..,
    }
  }
}

fn fiber_of(material: Material) -> Fiber {
  Fiber.from_name(material.name) else panic("each material is a fiber")
}

test "a list that's built without text covers what a written one does" {
  named = each(Material.all)
  forbids = Policy { forbidden_fibers: [fiber_of(named)] }
  expect_refuses(Hospital { bands: [], policy: forbids }, material => named.covers(material))
  allows = Policy { allowed_fibers: [fiber_of(named)] }
  expect_refuses(Hospital { bands: [], policy: allows }, material => not named.covers(material))
}

test "a group stands for just its own fibers" {
  group = each(groups)
  expect_fibers_refused("forbidden fibers: {group}", material => material.group == group)
  expect_fibers_refused("allowed fibers: {group}", material => material.group != group)
}

// The singular, that with an s, the real plural, and one with capitals and a hyphen. An accent may
// be on a capital, and may be typed as a character of its own.
fn spellings(name: Str) -> List<Text> {
  at = trims.find(name) else panic("it's a decoration")
  plain: List<Text> = [
    "{name}",
    "{name}s",
    plural_trims[at],
    "{name[..2]}-{name[2..]}".upper_ascii(),
  ]
  cased = accented(name) + accented(name).map(word => unicode.upper(word))
  plain + cased + cased.map(word => unicode.nfd(word))
}

test "a decoration is forbidden or allowed however either file spells it" {
  named = each(trims)
  is_forbidden = each(true, false)
  key = if is_forbidden { "forbidden" } else { "allowed" }
  hospital = read_hospital(rules(decorations: "{key} decorations: {each(spellings(named))}"))
  for trim in trims {
    for name in spellings(trim) {
      verdict = hospital.judge(hat(60, "round 1: knit", decorations: name), worsted()).verdict
      expect (name, verdict is :refused(_)) == (name, (trim == named) == is_forbidden)
    }
  }
}

test "a name that isn't known is refused, wherever it is in a list" {
  key = each("allowed", "forbidden")
  odd = each("fur", "", "none", "all", "wool and silk", "bow and bell", "appliquè", "béad")
  (fibers, decorations) = each(("{odd}, wool", "{odd}, bow"), ("wool, {odd}", "bow, {odd}"))
  expect read_hospital(rules(fibers: "{key} fibers: {fibers}")) fails Mistake { line: some(2), .. }
  expect read_hospital(rules(decorations: "{key} decorations: {decorations}")) fails Mistake {
    line: some(3),
    ..,
  }
}

test "a second list is refused, so that it can't replace the first" {
  key = each("allowed", "forbidden")
  expect read_hospital(
    rules(fibers: "{key} fibers: wool\n{key.upper_ascii()}  fibers : silk")
  ) fails Mistake { line: some(3), .. }
}
