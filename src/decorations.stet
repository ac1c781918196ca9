// What can be added to a hat once it's knitted.
import unicode
import ./forms { name_key, read_choice }

pub type Decoration =
  | applique
  | bead
  | bell
  | bow
  | button
  | ear
  | embroidery
  | flower
  | pompom
  | ribbon
  | sequin
  | tassel
  | tie
  | topknot

// Reads a name in the singular or the plural. An unknown one is a mistake, since it may be another
// word for a forbidden decoration.
pub fn read_decoration(name: Str) -> Decoration {
  key = name_key(name)
  if key == "embroideries" { return :embroidery }
  if unicode.name_key(key) is "appliqué" | "appliqués" { return :applique }
  Decoration.from_name(key.trim_suffix("s"))
    else read_choice(name, Decoration.all, decoration => "{decoration.name}")
}
