// What a player may call each place, food, build and part, and the acts and qualities that the game
// knows, with any part that each stands for. The words that shape a sentence are in lexicon.stet.
import ./nature { Build, Food, Part, Place }

pub fn place(name: Str) -> Place? {
  match name {
    "skies" | "air" | "heavens" => :sky
    "seas" | "ocean" | "oceans" | "water" | "waters" => :sea
    "plain" | "land" | "ground" | "grassland" | "fields" | "savanna" => :plains
    "tree" | "forest" | "forests" | "woods" | "jungle" => :trees
    "rivers" | "lake" | "lakes" | "pond" | "ponds" | "swamp" => :river
    "snow" | "arctic" | "antarctic" | "tundra" => :ice
    "deserts" | "sand" => :desert
    "mountain" | "hills" | "cliffs" => :mountains
    "cave" | "underground" | "burrows" | "earth" | "soil" => :caves
    "deeps" | "depths" | "deep sea" | "abyss" => :deep
    else => Place.from_name(name)
  }
}

pub fn food(name: Str) -> Food? {
  match name {
    "berries" | "apples" | "bananas" | "figs" | "fruits" => :fruit
    "grain" | "seed" => :seeds
    "acorns" | "nut" => :nuts
    "algae" | "kelp" => :seaweed
    "honey" => :nectar
    "hay" => :grass
    "lichen" => :moss
    "gnat" => :gnats
    "grub" => :grubs
    "termite" => :termites
    else => Food.from_name(name)
  }
}

pub fn is_place_or_food(name: Str) -> Bool { place(name) is not none or food(name) is not none }

pub fn build(name: Str) -> Build? {
  match name {
    "huge" | "big" | "large" | "enormous" | "fat" => :heavy
    "small" | "little" => :tiny
    else => Build.from_name(name)
  }
}

pub fn part(name: Str) -> Part? {
  match name {
    "flippers" => :fins
    "hoofs" => :hooves
    "talons" => :claws
    "hair" | "wool" => :fur
    "sharp teeth" => :fangs
    "bill" | "bills" => :beak
    "quills" | "spikes" => :spines
    "poison" | "sting" | "stings" => :venom
    "large ears" | "huge ears" => :big_ears
    else =>
      try Part.all.first_where(part => name == part.many or name == part.one.trim_prefix("a "))
  }
}

// The part that "can fly" or "is furry" stands for.
pub fn implied_part(word: Str) -> Part? {
  match word {
    "fly" | "flies" => :wings
    "swim" | "swims" => :fins
    "walk" | "walks" | "run" | "runs" => :legs
    "climb" | "climbs" | "dig" | "digs" => :claws
    "glow" | "glows" => :lantern
    "slither" | "slithers" => :scales
    else => part_for_quality(word)
  }
}

// The part that "not capable of flying" speaks of.
pub fn part_for_activity(word: Str) -> Part? {
  match word {
    "flight" | "flying" => :wings
    "swimming" => :fins
    "walking" | "running" => :legs
    "climbing" | "digging" => :claws
    "glowing" => :lantern
    "slithering" => :scales
    else => none
  }
}

// The part that "wingless" or "flightless" denies.
pub fn lacked_part(word: Str) -> Part? {
  thing = (try word.strip_suffix("less")).trim_suffix("-")
  part(thing) else part("{thing}s") else part_for_activity(thing)
}

pub fn part_for_quality(word: Str) -> Part? {
  match word {
    "winged" => :wings
    "scaly" => :scales
    "furry" | "hairy" | "woolly" => :fur
    "venomous" | "poisonous" => :venom
    "spiny" | "prickly" => :spines
    "smelly" => :stink
    else => none
  }
}

const tricks: List<Text> = [
  "bark", "breathe", "build", "dance", "hop", "howl", "hum", "jump", "laugh", "lay", "make", "purr",
  "roar", "sing", "spin", "spit", "talk",
]

// The plain form of a verb that is understood without a "can", as in "a platypus lays eggs".
pub fn trick(word: Str) -> Text? {
  try tricks.first_where(verb => word.strip_prefix(verb) is some("" | "s"))
}
