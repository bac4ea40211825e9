// What an animal is made of. It has one feature for each of sixteen parts.

pub type Part =
  | body
  | legs
  | stance
  | feet
  | shell
  | markings
  | coat
  | trim
  | neck
  | snout
  | eyes
  | crown
  | ears
  | tail
  | wings
  | belly

pub const part_count = 16

// A part's first feature is the one that life began with. The epithet is the second word in the
// name of a species that's known by that feature.
pub table Feature | part: Part | label: Str        | epithet: Str {
  slender_body    | :body      | "slender body"    | "gracilis"
  plump_body      | :body      | "plump body"      | "pinguis"
  round_body      | :body      | "round body"      | "globosa"
  long_body       | :body      | "long body"       | "elongata"
  two_legs        | :legs      | "two legs"        | "bipes"
  four_legs       | :legs      | "four legs"       | "quadrupes"
  six_legs        | :legs      | "six legs"        | "hexapus"
  eight_legs      | :legs      | "eight legs"      | "octopoda"
  squat           | :stance    | "squat stance"    | "humilis"
  upright         | :stance    | "upright stance"  | "erecta"
  stilts          | :stance    | "stilts"          | "grallator"
  peg_feet        | :feet      | "peg feet"        | "paxilla"
  hooves          | :feet      | "hooves"          | "ungulata"
  claws           | :feet      | "claws"           | "unguifera"
  flippers        | :feet      | "flippers"        | "palmipes"
  no_shell        | :shell     | "no shell"        | "nuda"
  domed_shell     | :shell     | "domed shell"     | "testudinea"
  spiral_shell    | :shell     | "spiral shell"    | "cochleata"
  steeple_shell   | :shell     | "steeple shell"   | "turrita"
  spiked_shell    | :shell     | "spiked shell"    | "spinosa"
  unmarked        | :markings  | "no markings"     | "simplex"
  stripes         | :markings  | "stripes"         | "striata"
  spots           | :markings  | "spots"           | "maculata"
  zigzags         | :markings  | "zigzags"         | "fulgurata"
  rings           | :markings  | "rings"           | "ocellata"
  green_coat      | :coat      | "green coat"      | "viridis"
  teal_coat       | :coat      | "teal coat"       | "thalassina"
  blue_coat       | :coat      | "blue coat"       | "caerulea"
  pink_coat       | :coat      | "pink coat"       | "rosea"
  rust_coat       | :coat      | "rust coat"       | "ferruginea"
  yellow_coat     | :coat      | "yellow coat"     | "flava"
  ivory_trim      | :trim      | "ivory trim"      | "eburnea"
  gold_trim       | :trim      | "gold trim"       | "aurata"
  red_trim        | :trim      | "red trim"        | "coccinea"
  violet_trim     | :trim      | "violet trim"     | "violacea"
  no_neck         | :neck      | "no neck"         | "brevicollis"
  stout_neck      | :neck      | "stout neck"      | "crassicollis"
  swan_neck       | :neck      | "swan neck"       | "cygnea"
  blunt_snout     | :snout     | "blunt snout"     | "sima"
  beak            | :snout     | "beak"            | "rostrata"
  trunk           | :snout     | "trunk"           | "proboscidea"
  tusks           | :snout     | "tusks"           | "dentata"
  whiskers        | :snout     | "whiskers"        | "barbata"
  one_eye         | :eyes      | "one eye"         | "cyclops"
  two_eyes        | :eyes      | "two eyes"        | "binocula"
  three_eyes      | :eyes      | "three eyes"      | "triops"
  eye_stalks      | :eyes      | "eye stalks"      | "podophthalma"
  bare_head       | :crown     | "bare head"       | "calva"
  horns           | :crown     | "horns"           | "cornuta"
  antlers         | :crown     | "antlers"         | "cervina"
  lantern         | :crown     | "lantern"         | "lucerna"
  crest           | :crown     | "crest"           | "cristata"
  no_ears         | :ears      | "no ears"         | "anota"
  round_ears      | :ears      | "round ears"      | "murina"
  long_ears       | :ears      | "long ears"       | "leporina"
  frill           | :ears      | "frill"           | "fimbriata"
  stub_tail       | :tail      | "stub tail"       | "curta"
  curly_tail      | :tail      | "curly tail"      | "cirrata"
  fan_tail        | :tail      | "fan tail"        | "pavonina"
  club_tail       | :tail      | "club tail"       | "clavata"
  fish_tail       | :tail      | "fish tail"       | "piscina"
  no_wings        | :wings     | "no wings"        | "aptera"
  bat_wings       | :wings     | "bat wings"       | "vespertina"
  lace_wings      | :wings     | "lace wings"      | "hyalina"
  feathered_wings | :wings     | "feathered wings" | "pennata"
  smooth_belly    | :belly     | "smooth belly"    | "laevis"
  shaggy_belly    | :belly     | "shaggy belly"    | "villosa"
  ribbed_belly    | :belly     | "ribbed belly"    | "costata"
  glowing_belly   | :belly     | "glowing belly"   | "lucens"
}

const features_by_part: List<List<Feature>> =
  Part.all.map(part => Feature.all.filter(feature => feature.part == part))

// Every feature that this part can have.
pub fn Part.features(self) -> [Feature] { features_by_part[Int(self)] }
