// Every name that a label, a pattern or a hospital may use, written out by hand for the other
// tests.

pub table Material | group: Str  | shrinks: Int | stretches: Int | other_names: Str {
  wool             | "animal"    | 8            | 30             | "merino, merino wool, lambswool, virgin wool"
  superwash_wool   | "animal"    | 2            | 30             | "superwash, superwash merino, superwash merino wool"
  alpaca           | "animal"    | 5            | 15             | "baby alpaca"
  angora           | "animal"    | 8            | 15             | ""
  camel            | "animal"    | 5            | 15             | ""
  cashmere         | "animal"    | 5            | 20             | ""
  llama            | "animal"    | 5            | 15             | ""
  mohair           | "animal"    | 5            | 15             | "kid mohair"
  silk             | "animal"    | 4            | 10             | ""
  yak              | "animal"    | 5            | 20             | ""
  bamboo           | "plant"     | 4            | 15             | ""
  cotton           | "plant"     | 5            | 15             | "organic cotton, pima cotton, mercerized cotton"
  hemp             | "plant"     | 4            | 5              | ""
  linen            | "plant"     | 4            | 5              | "flax"
  lyocell          | "plant"     | 3            | 10             | "tencel"
  viscose          | "plant"     | 5            | 10             | "rayon, modal"
  acrylic          | "synthetic" | 0            | 25             | ""
  elastane         | "synthetic" | 0            | 100            | "spandex, lycra"
  metallic         | "synthetic" | 0            | 5              | "lurex"
  nylon            | "synthetic" | 0            | 30             | "polyamide"
  polyester        | "synthetic" | 0            | 20             | ""
}

pub fn Material.main_name(self) -> Text { @name.replace("_", " ") }

// The main name comes first.
pub fn Material.names(self) -> List<Text> {
  others = @other_names.split(',').map(name => "{name.trim()}").filter(name => not name.is_empty())
  [@main_name()] + others
}

// Whether a rule that names this material is about the other one.
pub fn Material.covers(self, other: Material) -> Bool {
  self == other or (self, other) is (:wool, :superwash_wool) | (:viscose, :bamboo)
}

pub const groups: List<Text> = ["animal", "plant", "synthetic"]

pub const trims: List<Text> = [
  "applique", "bead", "bell", "bow", "button", "ear", "embroidery", "flower", "pompom", "ribbon",
  "sequin", "tassel", "tie", "topknot",
]

// In the same order.
pub const plural_trims: List<Text> = [
  "appliques", "beads", "bells", "bows", "buttons", "ears", "embroideries", "flowers", "pompoms",
  "ribbons", "sequins", "tassels", "ties", "topknots",
]

// Those that a dictionary spells with an accent.
pub table accented(trim: Str) -> List<Text> {
  "applique" => ["appliqué", "appliqués"]
  else       => []
}
