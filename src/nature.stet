// What the dust can be made into: the places, foods and body parts that decrees speak of.

pub type Climate = mild | cold | hot

pub table Place | title: Str      | at: Str            | climate: Climate {
  sky           | "the sky"       | "in the sky"       | :mild
  sea           | "the sea"       | "in the sea"       | :mild
  trees         | "the trees"     | "in the trees"     | :mild
  ice           | "the ice"       | "on the ice"       | :cold
  plains        | "the plains"    | "on the plains"    | :mild
  river         | "the river"     | "in the river"     | :mild
  desert        | "the desert"    | "in the desert"    | :hot
  mountains     | "the mountains" | "in the mountains" | :cold
  caves         | "the caves"     | "in the caves"     | :mild
  deep          | "the deep"      | "in the deep"      | :mild
}

pub fn Place.is_water(self) -> Bool { self is :sea | :river | :deep }
pub fn Place.is_dark(self) -> Bool { self is :caves | :deep }
pub fn Place.bears(self, build: Build) -> Bool { build != :heavy or self is not (:sky | :trees) }

// Each border is listed once.
table has_border(from: Place, to: Place) -> Bool {
  :sky       | :sea or :plains or :trees or :river or :ice or :desert or :mountains => true
  :sea       | :river or :ice or :desert or :deep => true
  :plains    | :trees or :river or :desert or :mountains or :caves => true
  :trees     | :river or :mountains               => true
  :mountains | :river or :ice or :caves           => true
  :desert    | :caves                             => true
  _          | _                                  => false
}

// Whether two places are the same or share a border.
pub fn Place.is_near(self, other: Place) -> Bool {
  self == other or has_border(self, other) or has_border(other, self)
}

// Any one of these parts lets a creature get about in the place.
pub fn Place.gaits(self) -> List<Part> {
  match self {
    :sky => [:wings]
    :sea | :deep => [:fins, :tentacles]
    :plains | :desert => [:legs, :hooves, :scales]
    :trees => [:claws, :gripping_tail, :wings]
    :river => [:webbed_feet, :fins]
    :ice => [:claws, :webbed_feet]
    :mountains => [:hooves, :claws, :wings]
    :caves => [:claws, :wings]
  }
}

pub table Build {
  tiny
  light
  heavy
}

// `one` is what one creature has, and `many` what its whole kind has.
pub table Part  | one: Str          | many: Str {
  wings         | "wings"           | "wings"
  fins          | "fins"            | "fins"
  tentacles     | "tentacles"       | "tentacles"
  legs          | "legs"            | "legs"
  hooves        | "hooves"          | "hooves"
  claws         | "claws"           | "claws"
  webbed_feet   | "webbed feet"     | "webbed feet"
  scales        | "scales"          | "scales"
  gripping_tail | "a gripping tail" | "gripping tails"
  gills         | "gills"           | "gills"
  lungs         | "lungs"           | "lungs"
  blowhole      | "a blowhole"      | "blowholes"
  sleepless_eye | "a sleepless eye" | "sleepless eyes"
  fur           | "fur"             | "fur"
  blubber       | "blubber"         | "blubber"
  big_ears      | "big ears"        | "big ears"
  hump          | "a hump"          | "humps"
  long_neck     | "a long neck"     | "long necks"
  trunk         | "a trunk"         | "trunks"
  long_tongue   | "a long tongue"   | "long tongues"
  beak          | "a beak"          | "beaks"
  buck_teeth    | "buck teeth"      | "buck teeth"
  baleen        | "baleen"          | "baleen"
  whiskers      | "whiskers"        | "whiskers"
  lantern       | "a lantern"       | "lanterns"
  fangs         | "fangs"           | "fangs"
  venom         | "venom"           | "venom"
  shell         | "a shell"         | "shells"
  spines        | "spines"          | "spines"
  stink         | "a stink"         | "stinks"
}

pub table Food {
  gnats
  plankton
  seaweed
  grass
  seeds
  leaves
  fruit
  nuts
  nectar
  termites
  moss
  grubs
}

pub table grows(food: Food, place: Place) -> Bool {
  :gnats                     | :sky or :river               => true
  :plankton                  | :sea or :deep                => true
  :seaweed                   | :sea                         => true
  :grass                     | :plains or :mountains        => true
  :seeds                     | :plains or :desert           => true
  :leaves                    | :trees or :plains            => true
  :fruit or :nuts or :nectar | :trees                       => true
  :termites                  | :plains or :desert           => true
  :moss                      | :ice or :mountains or :river => true
  :grubs                     | :trees or :caves or :deep    => true
  _                          | _                            => false
}

// A creature needs one of these parts to get at the food. If there are none, any mouth will do.
pub fn Food.tools(self, home: Place, build: Build) -> List<Part> {
  match self {
    :leaves if home is not (:trees | :sky) => [:long_neck, :trunk]
    :nuts => [:beak, :buck_teeth]
    :nectar | :termites if build != :tiny => [:long_tongue]
    :plankton if build != :tiny => [:baleen]
    else => []
  }
}
