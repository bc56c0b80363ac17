// Words and phrases that tests put sentences together from.
import ./nature { Part }
import ./spoken { world_of }
import ./world { World }

// Three ways to speak of one body part.
pub table Asset | part: Part | thing: Str | act: Str  | quality: Str {
  wings         | :wings     | "wings"    | "fly"     | "winged"
  fins          | :fins      | "flippers" | "swim"    | "able to swim"
  legs          | :legs      | "legs"     | "walk"    | "able to run"
  scales        | :scales    | "scales"   | "slither" | "scaly"
  lantern       | :lantern   | "lanterns" | "glow"    | "able to glow"
}

pub type Wording = thing | act | quality

pub fn Asset.text(self, wording: Wording) -> Text {
  match wording {
    :thing => @thing
    :act => @act
    :quality => @quality
  }
}

pub table Negation | opening: Str        | wording: Wording {
  have_no          | "have no"           | :thing
  have_neither     | "have neither"      | :thing
  do_not_have      | "don't have"        | :thing
  have_not_any     | "haven't any"       | :thing
  never_have       | "never have"        | :thing
  without          | "are birds without" | :thing
  cannot           | "cannot"            | :act
  can_neither      | "can neither"       | :act
  neither          | "neither"           | :act
  will_not         | "won't"             | :act
  unable           | "are unable to"     | :act
  are_not          | "aren't"            | :quality
  are_neither      | "are neither"       | :quality
}

pub type Assets = List<Asset> where 1 <= it.size <= 5

// Something to say of a kind, in either number.
pub table Remark | plural: Str         | singular: Str {
  have           | "have fins"         | "has fins"
  lack           | "have no wings"     | "has no wings"
  be             | "are tiny"          | "is tiny"
  live           | "live in the trees" | "lives in the trees"
  sleep          | "sleep in the sea"  | "sleeps in the sea"
  eat            | "eat nuts"          | "eats nuts"
  act            | "swim"              | "swims"
  can            | "can climb"         | "can climb"
  trick          | "lay eggs"          | "lays eggs"
}

pub const links: List<Text> = [
  "to", "by", "for", "from", "like", "as", "on their", "in the", "under their", "behind their",
  "between their", "into the",
]

pub const flock: List<Text> = ["emu", "fruit fly", "fly", "sheep", "bird of prey", "big owl"]

pub fn flock_world() -> World { world_of(flock.map(name => "a {name} is a bird").join(".")) }

pub const subjects: List<Text> = [
  "emus", "an emu", "a thing", "a berry", "a fruit fly", "birds", "let there be", "let there be a",
]

pub const openings: List<Text> = [
  "", "is", "is a", "are", "are not", "have", "have no", "can", "cannot", "eat", "are able to",
  "not", "with",
]

pub const objects: List<Text> = [
  "wings", "fly", "heavy", "furry", "pink", "bright pink", "rather shy", "lay eggs", "hoot",
  "nests", "bark", "a mane", "manes", "bird", "birds", "pink bird", "bird bird", "plains bird",
  "type of bird", "afraid of birds", "too heavy to fly", "very other", "caribou", "hill", "thing",
  "pine bark beetles", "will power", "pink too",
]

pub fn pick(choices: [Text], choice: u8) -> Text { choices[Int(choice) % choices.size] }

// No word that the game knows is a "z" and then "a" to "j". A larger alphabet may spell "zero".
pub fn nonsense_word(letters: [u8], alphabet_size: u8 = 10) -> Text {
  var word = "z"
  for letter in letters.first_items(6) { word.push('a' + letter % alphabet_size) }
  word
}
