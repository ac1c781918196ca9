// The fibers that a yarn's label can list.
import ./bans
import ./forms { key_of, name_key, read_choice }

pub type Origin = animal | plant | synthetic

// How much a knitted fabric shrinks in the wash, and how far it then stretches with comfort, in
// percent. These are rules of thumb. See NOTES.md.
pub table Fiber  | origin: Origin | shrinkage: u8 | stretch: u8 {
  wool           | :animal        | 8             | 30
  superwash_wool | :animal        | 2             | 30
  alpaca         | :animal        | 5             | 15
  angora         | :animal        | 8             | 15
  camel          | :animal        | 5             | 15
  cashmere       | :animal        | 5             | 20
  llama          | :animal        | 5             | 15
  mohair         | :animal        | 5             | 15
  silk           | :animal        | 4             | 10
  yak            | :animal        | 5             | 20
  bamboo         | :plant         | 4             | 15
  cotton         | :plant         | 5             | 15
  hemp           | :plant         | 4             | 5
  linen          | :plant         | 4             | 5
  lyocell        | :plant         | 3             | 10
  viscose        | :plant         | 5             | 10
  acrylic        | :synthetic     | 0             | 25
  elastane       | :synthetic     | 0             | 100
  metallic       | :synthetic     | 0             | 5
  nylon          | :synthetic     | 0             | 30
  polyester      | :synthetic     | 0             | 20
}

// Whether a hospital's list that names these fibers is about this one.
pub fn Fiber.is_covered_by(self, named: [Fiber]) -> Bool {
  claim result == named.any(each => bans.covers(each, self))

  named.has(self) or match self {
    :superwash_wool => named.has(:wool)
    :bamboo => named.has(:viscose)  // Nearly all bamboo yarn is viscose.
    else => false
  }
}

// Other names that labels use, as `name_key` gives them.
table fiber_also_called(key: Str) -> Fiber? {
  "merino" or "merinowool" or "lambswool" or "virginwool" => :wool
  "superwash" or "superwashmerino" or "superwashmerinowool" => :superwash_wool
  "babyalpaca"         => :alpaca
  "kidmohair"          => :mohair
  "organiccotton" or "pimacotton" or "mercerizedcotton" => :cotton
  "flax"               => :linen
  "tencel"             => :lyocell
  "rayon" or "modal"   => :viscose
  "spandex" or "lycra" => :elastane
  "lurex"              => :metallic
  "polyamide"          => :nylon
  else                 => none
}

// An unknown name is a mistake, since it may be another word for a forbidden fiber.
pub fn read_fiber(name: Str) -> Fiber {
  fiber_also_called(name_key(name)) else read_main_name(name)
}

pub fn read_main_name(name: Str) -> Fiber {
  claim if succeeds { key_of(name) == key_of(result.name) }

  read_choice(name, Fiber.all, fiber => "{fiber.name}")
}
