// The little English grammar that the game needs: plurals, articles and lists.
import unicode

// The name of a kind in both numbers, such as "sea lion" and "sea lions".
pub data Noun { one: Text, many: Text }

const unchanging: List<Text> = [
  "bison", "carp", "cattle", "cod", "deer", "elk", "folk", "grouse", "krill", "moose", "reindeer",
  "salmon", "sheep", "shrimp", "squid", "swine", "trout", "tuna", "vermin",
]

// Pairs that the rules below would get wrong in one direction or the other.
const irregular: List<(Text, Text)> = [
  ("calf", "calves"),
  ("child", "children"),
  ("dormouse", "dormice"),
  ("dwarf", "dwarves"),
  ("elf", "elves"),
  ("goose", "geese"),
  ("hoof", "hooves"),
  ("louse", "lice"),
  ("man", "men"),
  ("mouse", "mice"),
  ("ox", "oxen"),
  ("person", "people"),
  ("wolf", "wolves"),
  ("werewolf", "werewolves"),
  ("woman", "women"),
  ("woodlouse", "woodlice"),
  ("budgie", "budgies"),
  ("collie", "collies"),
  ("magpie", "magpies"),
  ("pixie", "pixies"),
  ("zombie", "zombies"),
  ("buffalo", "buffaloes"),
  ("mosquito", "mosquitoes"),
  ("ibis", "ibises"),
  ("mantis", "mantises"),
  ("nautilus", "nautiluses"),
  ("octopus", "octopuses"),
  ("platypus", "platypuses"),
  ("walrus", "walruses"),
  ("hippopotamus", "hippopotamuses"),
  ("rhinoceros", "rhinoceroses"),
]

const ends_in_oe: List<Text> = ["does", "foes", "hoopoes", "roes", "shoes", "toes"]

const hisses: List<Text> = ["s", "x", "z", "ch", "sh"]

fn is_unchanging(word: Str) -> Bool { unchanging.has(word) or word.ends_with("fish") }

fn is_vowel(byte: u8) -> Bool { byte is 'a' | 'e' | 'i' | 'o' | 'u' }

fn plural(word: Str) -> Text {
  if is_unchanging(word) { return word }
  if irregular.first_where(pair => pair.0 == word) is some(pair) { return pair.1 }
  if hisses.any(hiss => word.ends_with(hiss)) { return "{word}es" }
  if word.strip_suffix("y") is some(stem)
      and stem.bytes.last() is some(last)
      and not is_vowel(last) {
    return "{stem}ies"
  }

  "{word}s"
}

// Returns none if the word doesn't look like a plural.
fn singular(word: Str) -> Text? {
  if is_unchanging(word) { return word }
  if irregular.first_where(pair => pair.1 == word) is some(pair) { return pair.0 }
  if irregular.any(pair => pair.0 == word) { return none }
  if word.size < 3 or word.ends_with("ss") or word.ends_with("ous") { return none }
  if word.size > 4 and word.strip_suffix("ies") is some(stem) { return "{stem}y" }

  // "Dingoes" and "dingos" have to share a singular.
  if word.ends_with("oes") and not ends_in_oe.has(word) { return word.trim_suffix("es") }
  if ["sses", "xes", "zzes", "ches", "shes"].any(ending => word.ends_with(ending)) {
    return word.trim_suffix("es")
  }

  try word.strip_suffix("s")
}

// Splits a name around the word that takes the plural: "lion" in "sea lion", or "bird" in "bird of
// prey".
fn split_at_head(name: Str) -> (Str, Str, Str) {
  end = name.find_bytes(" of ") else name.size
  start = if name[..end].find_last(' ') is some(space) { space + 1 } else { 0 }
  (name[..start], name[start..end], name[end..])
}

pub fn Noun.from_one(name: Str) -> Noun {
  (front, head, back) = split_at_head(name)
  Noun { one: name, many: "{front}{plural(head)}{back}" }
}

// Returns none if the name doesn't look like a plural.
pub fn Noun.from_many(name: Str) -> Noun? {
  (front, head, back) = split_at_head(name)
  Noun { one: "{front}{try singular(head)}{back}", many: name }
}

// For a name whose number the sentence doesn't give away.
pub fn Noun.guess(name: Str) -> Noun { Noun.from_many(name) else Noun.from_one(name) }

pub fn article(word: Str) -> Text {
  starts_with_vowel = word.bytes.first() is some(first) and is_vowel(first)
  if starts_with_vowel and not word.starts_with("uni") { "an" } else { "a" }
}

pub fn Noun.with_article(self) -> Text { "{article(@one)} {@one}" }

// Joins items as in "a, b and c".
pub fn series(items: [Text], conjunction: Str = "and") -> Text {
  last = items.last() else return ""
  if items.size == 1 { return last }
  "{items[..items.size - 1].join(", ")} {conjunction} {last}"
}

// Joins items as in "a, b, c and 4 more", so that a crowd doesn't fill the screen.
pub fn short_series(items: [Text]) -> Text {
  if items.size <= 4 { series(items) } else { "{items[..3].join(", ")} and {items.size - 3} more" }
}

pub fn capitalized(text: Str) -> Text {
  (first, size) = text.decode_char(0) else return ""
  "{unicode.title_char(first)}{text[size..]}"
}
