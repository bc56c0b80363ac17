// The words that a player may use for the things in nature.stet.
import unicode
import ./nature { Build, Food, Part, Place }

// Splits a line into lower-case words. A comma or "&" is "and", and other punctuation a space.
pub fn words(line: Str) -> List<Text> {
  var spaced = ""
  for char in unicode.lower(unicode.nfc(line)).chars {
    match char {
      ',' | '&' => spaced.add(" and ")
      '\'' | '’' => spaced.add("'")
      '-' => spaced.add("-")
      else => spaced.push_char(if is_word_char(char) { char } else { ' ' })
    }
  }

  spaced.words().map(word => word.trim_chars("'")).filter(word => word != "").flat_map(spelled_out)
}

// The words of a whole line, without any "too" or ", too" that ends it.
pub fn sentence(line: Str) -> List<Text> {
  var said = words(line)
  while said is [_, .., "too"] {
    _ = said.pop()
    if said is [_, .., "and"] { _ = said.pop() }
  }

  said
}

fn is_word_char(char: Char) -> Bool {
  is_visible = unicode.is_printable(char) and not char.is_space() and not char.is_unsafe_to_print()
  is_visible and not unicode.is_punctuation_or_symbol(char)
}

fn spelled_out(word: Str) -> List<Text> {
  match word {
    "cannot" | "can't" | "cant" | "couldn't" => ["can", "not"]
    "isn't" | "isnt" | "aren't" | "arent" | "wasn't" | "weren't" | "ain't" => ["be", "not"]
    "hasn't" | "hasnt" | "haven't" | "havent" => ["do", "not", "have"]
    "dont" | "doesnt" => ["do", "not"]
    "won't" | "wont" => ["will", "not"]
    "shan't" => ["shall", "not"]
    "mustn't" | "shouldn't" => [word.trim_suffix("n't"), "not"]
    "unable" => ["not", "able"]
    _ if word.ends_with("n't") => ["do", "not"]
    else => [word]
  }
}

pub fn without_article(phrase: [Text]) -> [Text] {
  if phrase is ["a" | "an" | "the", _, ..] { phrase[1..] } else { phrase }
}

pub fn place(name: Str) -> Place? {
  match name {
    "skies" | "air" | "heavens" => :sky
    "seas" | "ocean" | "oceans" | "water" | "waters" => :sea
    "plain" | "land" | "ground" | "grassland" | "fields" | "savanna" => :plains
    "tree" | "forest" | "forests" | "woods" | "jungle" => :trees
    "rivers" | "lake" | "lakes" | "pond" | "ponds" | "swamp" => :river
    "snow" | "arctic" | "antarctic" | "tundra" => :ice
    "deserts" | "sand" => :desert
    "mountain" | "hills" | "cliffs" => :mountains
    "cave" | "underground" | "burrows" | "earth" | "soil" => :caves
    "deeps" | "depths" | "deep sea" | "abyss" => :deep
    else => Place.from_name(name)
  }
}

pub fn food(name: Str) -> Food? {
  match name {
    "berries" | "apples" | "bananas" | "figs" | "fruits" => :fruit
    "grain" | "seed" => :seeds
    "acorns" | "nut" => :nuts
    "algae" | "kelp" => :seaweed
    "honey" => :nectar
    "hay" => :grass
    "lichen" => :moss
    "gnat" => :gnats
    "grub" => :grubs
    "termite" => :termites
    else => Food.from_name(name)
  }
}

pub fn is_place_or_food(name: Str) -> Bool { place(name) is not none or food(name) is not none }

pub fn build(name: Str) -> Build? {
  match name {
    "huge" | "big" | "large" | "enormous" | "fat" => :heavy
    "small" | "little" => :tiny
    else => Build.from_name(name)
  }
}

pub fn is_sort(word: Str) -> Bool {
  word.trim_suffix("s") is "kind" | "sort" | "type" | "breed"
    or word is "species" | "variety" | "varieties"
}

pub fn is_degree(word: Str) -> Bool {
  word is "quite" | "rather" | "too" | "so" | "far" | "much" | "really" | "fairly" | "slightly"
    or word is "somewhat" | "mostly" | "highly" | "extremely" | "terribly" | "incredibly"
}

pub fn is_hedge(word: Str) -> Bool {
  word is "often" | "sometimes" | "occasionally" | "rarely" | "seldom" | "hardly" | "barely"
    or word is "scarcely" | "almost" | "nearly" | "less" | "might" | "maybe" | "perhaps"
}

pub fn is_amount(word: Str) -> Bool {
  word is "none" | "nothing" | "nobody" | "few" | "several" | "many" | "lots" | "plenty" | "half"
    or word is "both" | "certain" | "this" | "these" | "those"
}

// These are said around a name, and are no part of it.
pub fn is_aside(word: Str) -> Bool {
  word is "actually" | "please" | "let" | "then" | "so" | "yet" | "still" | "just" | "however"
    or word is "could" | "would" | "because" | "while" | "if" | "everywhere" | "again"
}

// These describe nothing before a plural, as in "lions are all cats".
pub fn is_stray(word: Str) -> Bool {
  word is "all" | "both" | "each" | "just" | "actually" | "simply" | "still"
}

// These may make an exception, as in "aside from emus", but not one that the game can read.
pub fn leaves_out(word: Str) -> Bool {
  word is "aside" | "save" | "bar" | "barring" | "besides" | "minus" | "unlike" | "excluded"
    or word is "excepting" | "excepted" | "exception" | "exceptions"
}

// These may stand before the name in "but not for the heavy birds".
pub fn picks_out(word: Str) -> Bool {
  word is "a" | "an" | "the" | "all" | "some" | "just" | "for" | "including" | "counting"
    or build(word) is not none
}

// These don't describe the part in "haven't got their fur" or "no trace of fur".
pub fn leaves_whole(word: Str) -> Bool {
  word is "got" | "their" | "its" | "a" | "an" | "the" | "single" | "more" | "trace" | "of"
    or is_sort(word)
}

// These say that a thing isn't there, and would otherwise pass for describing it.
pub fn is_loss(word: Str) -> Bool {
  word is "lost" | "missing" | "gone" | "absent" | "absence" | "nonexistent" | "non-existent" | "0"
    or word is "shed" | "dropped" | "outgrown" | "given" | "traded" | "swapped" | "exchanged"
    or word is "replaced" | "rid" | "bereft" | "deprived" | "stripped" | "minus" | "sans"
    or word is "replacing" | "discarded" | "abandoned" | "removed"
}

const nouns_in_ly: List<Text> = ["fly", "jelly", "lily", "belly", "grizzly", "molly", "family"]

pub fn is_adverb(word: Str) -> Bool {
  word.ends_with("ly") and not word.contains("-") and not nouns_in_ly.any(it => word.ends_with(it))
}

// To be "allowed to fly" is to be able to.
pub fn is_leave(word: Str) -> Bool {
  word is "allowed" | "permitted" | "free" | "meant" | "supposed" | "going" | "made" | "built"
}

pub fn part(name: Str) -> Part? {
  match name {
    "flippers" => :fins
    "hoofs" => :hooves
    "talons" => :claws
    "hair" | "wool" => :fur
    "sharp teeth" => :fangs
    "bill" | "bills" => :beak
    "quills" | "spikes" => :spines
    "poison" | "sting" | "stings" => :venom
    "large ears" | "huge ears" => :big_ears
    else =>
      try Part.all.first_where(part => name == part.many or name == part.one.trim_prefix("a "))
  }
}

// The part that "can fly" or "is furry" stands for.
pub fn implied_part(word: Str) -> Part? {
  match word {
    "fly" | "flies" => :wings
    "swim" | "swims" => :fins
    "walk" | "walks" | "run" | "runs" => :legs
    "climb" | "climbs" | "dig" | "digs" => :claws
    "glow" | "glows" => :lantern
    "slither" | "slithers" => :scales
    else => part_for_quality(word)
  }
}

pub fn is_manner(word: Str) -> Bool { word is "well" | "fast" | "far" | "high" }

// Whether the words end in an act that stands for a part, and how it's done, as in "run fast".
pub fn ends_in_manner(phrase: [Text]) -> Bool {
  phrase is [.., act, manner]
    and is_manner(manner)
    and implied_part(act) is not none
    and part_for_quality(act) is none
}

pub fn without_manner(phrase: [Text]) -> [Text] {
  if ends_in_manner(phrase) { phrase[..phrase.size - 1] } else { phrase }
}

// The part that "not capable of flying" speaks of.
pub fn part_for_activity(word: Str) -> Part? {
  match word {
    "flight" | "flying" => :wings
    "swimming" => :fins
    "walking" | "running" => :legs
    "climbing" | "digging" => :claws
    "glowing" => :lantern
    "slithering" => :scales
    else => none
  }
}

// The part that "wingless" or "flightless" denies.
pub fn lacked_part(word: Str) -> Part? {
  thing = (try word.strip_suffix("less")).trim_suffix("-")
  part(thing) else part("{thing}s") else part_for_activity(thing)
}

pub fn part_for_quality(word: Str) -> Part? {
  match word {
    "winged" => :wings
    "scaly" => :scales
    "furry" | "hairy" | "woolly" => :fur
    "venomous" | "poisonous" => :venom
    "spiny" | "prickly" => :spines
    "smelly" => :stink
    else => none
  }
}

const tricks: List<Text> = [
  "bark", "breathe", "build", "dance", "hop", "howl", "hum", "jump", "laugh", "lay", "make", "purr",
  "roar", "sing", "spin", "spit", "talk",
]

// The plain form of a verb that is understood without a "can", as in "a platypus lays eggs".
pub fn trick(word: Str) -> Text? {
  try tricks.first_where(verb => word == verb or word == "{verb}s")
}
