// Tells a command from a decree.
import ./decrees { Decree }
import ./english { Noun }
import ./family { Kind }
import ./grammar
import ./lexicon { ends_name, without_article }
import ./misreadings { Misreading }
import ./names
import ./vocabulary { is_place_or_food }
import ./wording
import ./world { World }

pub type Command =
  | decree(Decree)
  | wonder(Text)  // "Let there be" something that isn't alive.
  | hear(Kind?)
  | grant(Int)
  | refuse
  | look(Kind?)
  | decrees
  | myth
  | repeal(position: Size)
  | undo
  | help
  | quit

// Why a line that begins with "repeal" names no decree that could be struck out.
pub type BadRepeal = no_number | unknown_decree(number: Int) | already_repealed(number: Int)

// These would otherwise be taken for kinds, by their article or their plural.
const wonders: List<Text> = [
  "sun", "moon", "star", "cloud", "rainbow", "storm", "wind", "flower", "season", "world",
  "exception", "light",
]

pub fn read_command(world: World, words: [Text]) -> Command {
  if words is [word] | ["grant", word] and word.to_int() is some(number) { return :grant(number) }
  match words {
    [] | ["help"] => :help
    ["quit" | "exit" | "amen"] => :quit
    ["hear"] => :hear(none)
    ["hear", ..] => :hear(kind_named(world, words[1..]))
    ["grant" | "yes"] => :grant(1)
    ["refuse" | "no"] => :refuse
    ["look"] => :look(none)
    ["look", "at", _, ..] => :look(kind_named(world, words[2..]))
    ["look", ..] => :look(kind_named(world, words[1..]))
    ["decrees"] => :decrees
    ["myth"] => :myth
    ["repeal", ..] => :repeal(decree_to_repeal(world, words[1..]))
    ["undo"] => :undo
    ["let", "there", "be", _, ..] => summons(world, words[3..])
    else => :decree(grammar.read_decree(world, words))
  }
}

fn kind_named(world: World, phrase: [Text]) -> Kind {
  name = without_article(phrase)
  world.find(names.noun(world, name)) else fail Misreading.unknown_kind(name.join(" "))
}

fn decree_to_repeal(world: World, phrase: [Text]) -> Size {
  // Only a decree that exists can be repealed, and only once.
  claim if succeeds {
    result < world.decrees.size and not world.repealed.has(result)
  }

  claim if phrase is [word]
      and word.to_int() is some(number)
      and 1 <= number <= world.decrees.size
      and not world.repealed.has(number - 1) {
    succeeds and result == number - 1
  }

  [word] = phrase else fail BadRepeal.no_number
  number = word.to_int() else fail BadRepeal.no_number
  if not (1 <= number <= world.decrees.size) { fail BadRepeal.unknown_decree(number) }
  if world.repealed.has(number - 1) { fail BadRepeal.already_repealed(number) }
  number - 1
}

// Whether the words are like "birds" or "a bird", and not like "light" or "a sea".
fn is_creature(world: World, phrase: [Text]) -> Bool {
  text = without_article(phrase).join(" ")
  is_countable = phrase is ["a" | "an", ..] or Noun.from_many(text) is not none
  guess = Noun.guess(text)
  is_scenery = wonders.has(guess.one) or is_place_or_food(guess.one) or is_place_or_food(guess.many)
  world.find(guess) is not none or is_countable and not is_scenery
}

// "Fish in the sea" and "some birds everywhere" do, and "peace among the birds" doesn't.
fn opens_with_creature(world: World, phrase: [Text]) -> Bool {
  start = phrase.find_where(word => word is "a" | "an" or not ends_name(word)) else return false
  for end in start + 1..=phrase.size {
    head = phrase[start..end]
    if end == phrase.size or ends_name(phrase[end]) { return is_creature(world, head) }
    if Noun.from_many(head.join(" ")) is not none and is_creature(world, head) { return true }
  }

  false
}

// "Let there be" makes a kind of a creature, and a wonder of anything else.
fn summons(world: World, phrase: [Text]) -> Command {
  plain = wording.plain_words(phrase)
  if not plain.split_where(word => word == "and").any(item => opens_with_creature(world, item)) {
    return :wonder(phrase.join(" "))
  }

  name = without_article(plain)
  if name.any(word => ends_name(word)) or not is_creature(world, plain) {
    fail Misreading.more_than_a_kind
  }

  :decree(Decree { subject: names.noun(world, name, is_singular: plain is ["a" | "an", ..]) })
}
