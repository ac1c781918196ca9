import ./samples { newborn }

fn form_with(
  size: Str = "12-14 in around, 5-6 in tall",
  fibers: Str = "forbidden fibers: none",
  decorations: Str = "forbidden decorations: none",
  seams: Str = "seams: any",
  holes: Str = "holes: any",
) -> Text {
  "size newborn: {size}\n{fibers}\n{decorations}\n{seams}\n{holes}"
}

fn policy_of(text: Str) -> Policy { read_hospital(text).policy }

fn banned(fibers: Str) -> List<Fiber> {
  policy = policy_of(form_with(fibers: fibers))
  Fiber.all.filter(fiber => policy.rules_out(fiber))
}

fn complaint(text: Str) -> Text {
  _ = read_hospital(text) catch e { return "{e}" }
  "no complaint"
}

test "a size band is read" {
  text = form_with("12 – 14 inches around, 5-6in tall, stretches to 15.5 in")
  expect read_hospital(text) == Hospital { bands: [newborn], policy: Policy {} }
}

test "a ban on a fiber covers all of its kinds and names" {
  expect banned("forbidden fibers: {each("wool", "Merino")}") == [:wool, :superwash_wool]
  expect banned("forbidden fibers: rayon, lurex, metallic") == [:bamboo, :viscose, :metallic]
  expect banned("forbidden fibers: animal").has(each(:wool, :superwash_wool, :angora, :silk))
}

test "a list of what's allowed forbids everything else" {
  bans = banned("allowed fibers: cotton, superwash wool, synthetic\nforbidden fibers: metallic")
  expect Fiber.all.filter(fiber => not bans.has(fiber))
    == [:superwash_wool, :cotton, :acrylic, :elastane, :nylon, :polyester]

  line = each("allowed decorations: none", "forbidden decorations: all")
  expect policy_of(form_with(decorations: line)).forbidden_decorations == Decoration.all
}

test "rules for seams and holes are read" {
  expect policy_of(form_with(seams: "seams: flat", holes: "holes: up to 0.25 in"))
    == Policy { forbidden_seams: [:raised], holes: :up_to(0.25) }
  expect policy_of(form_with(seams: "seams: none", holes: "holes: none"))
    == Policy { forbidden_seams: [:flat, :raised], holes: :forbidden }
}

test "a rule that's missing or misspelled doesn't let hats through" {
  expect complaint(form_with(fibers: ""))
    == "there's no 'allowed fibers:' or 'forbidden fibers:' line"
  expect complaint(form_with(decorations: "")).starts_with("there's no 'allowed decorations:'")
  expect complaint(form_with(seams: "")) == "there's no 'seams:' line"
  expect complaint(form_with(holes: "")) == "there's no 'holes:' line"
  expect complaint(form_with(fibers: "forbidden fibers: wol")).starts_with("line 2: 'wol' isn't")
  expect complaint(form_with(fibers: "allowed fibers: merino"))
    .starts_with("line 2: 'merino' isn't")
  expect complaint(form_with(seams: "seams: few")).starts_with("line 4: expected 'none', 'flat'")
  expect complaint(form_with(holes: "holes: small")).starts_with("line 5: expected 'none', 'up to")
}

test "a size has to make sense" {
  expect complaint("") == "there's no 'size ...:' line"
  expect complaint(form_with() + "\nsize Newborn: x") == "line 6: size 'Newborn' is given twice"
  expect complaint(form_with("14-12 in around, 5-6 in tall")) == "line 1: '14-12 in' runs backward"
  expect complaint(form_with("30-35 cm around, 5-6 in tall"))
    == "line 1: expected '30-35 cm' to end with 'in', for inches"
  expect complaint(form_with("0-14 in around, 5-6 in tall"))
    == "line 1: expected a length above 0 with at most two decimals, but found '0'"
  size = each("12-14 in around", "12-14 in around, 5-6 in tall, soft")
  expect complaint(form_with(size)).starts_with("line 1: expected a size such as")
}

test "no other unit is taken for inches, wherever a length is given" {
  unit = each("", " mm", " cm", " ft", " sts")
  text = each(
    form_with("12-14{unit} around, 5-6 in tall"),
    form_with("12-14 in around, 5-6{unit} tall"),
    form_with("12-14 in around, 5-6 in tall, stretches to 15{unit}"),
    form_with(holes: "holes: up to 5{unit}"),
  )
  expect complaint(text).ends_with("to end with 'in', for inches")
}

fn size_named(name: Str) -> Text {
  others = ["0–3  Months", "Bébé", "Été", "éTé"].map(
    other => "\nsize {other}: 9-11 in around, 4-5 in tall"
  )
  read_size(name, read_hospital(form_with() + others.join(""))).name
}

test size_named {
  "NewBorn"     => "newborn"
  "0-3 months"  => "0-3 Months"
  "0–3  Months" => "0-3 Months"
  "BÉBÉ"        => "Bébé"
  "Été"         => "Été"
  "été"         => "éTé"
}

test "any other size is refused, with a list of the hospital's" {
  name = each("", "new", "bebe")
  message = "'{name}' isn't one of the hospital's sizes: newborn, 0-3 Months, Bébé, Été, éTé"
  expect (size_named(name) catch e { e.message }) == message
}
