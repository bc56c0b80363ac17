// Tells a command from a decree.
import ./decrees { Decree }
import ./english { Noun }
import ./family { Kind }
import ./grammar { Misreading }
import ./vocabulary { is_place_or_food, without_article }
import ./world { World }

pub type Command =
  | decree(Decree)
  | wonder(Text)  // "Let there be" something that isn't alive.
  | hear(Kind?)
  | grant(Int)
  | refuse
  | look(Kind?)
  | decrees
  | myth
  | undo
  | help
  | quit

// These would otherwise be taken for kinds, by their article or their plural.
const wonders: List<Text> = [
  "sun", "moon", "star", "cloud", "rainbow", "storm", "wind", "flower", "season", "world",
  "exception",
]

pub fn read_command(world: World, words: [Text]) -> Command {
  if words is [word] | ["grant", word] and word.to_int() is some(number) { return :grant(number) }
  match words {
    [] | ["help"] => :help
    ["quit" | "exit" | "amen"] => :quit
    ["hear"] => :hear(none)
    ["hear", ..] => :hear(kind_named(world, words[1..]))
    ["grant" | "yes"] => :grant(1)
    ["refuse" | "no"] => :refuse
    ["look"] => :look(none)
    ["look", "at", _, ..] => :look(kind_named(world, words[2..]))
    ["look", ..] => :look(kind_named(world, words[1..]))
    ["decrees"] => :decrees
    ["myth"] => :myth
    ["undo"] => :undo
    ["let", "there", "be", _, ..] => summons(world, words[3..])
    else => :decree(grammar.read_decree(world, words))
  }
}

fn kind_named(world: World, phrase: [Text]) -> Kind {
  name = without_article(phrase)
  world.find(grammar.noun(world, name)) else fail Misreading.unknown_kind(name.join(" "))
}

// "Let there be" makes a kind of "birds" or "a bird", and a wonder of "light" or "a sea".
fn summons(world: World, phrase: [Text]) -> Command {
  plain = grammar.plain_words(phrase)
  name = without_article(plain)
  text = name.join(" ")
  is_singular = plain is ["a" | "an", ..]
  is_countable = is_singular or Noun.from_many(text) is not none
  guess = Noun.guess(text)
  is_scenery = wonders.has(guess.one) or is_place_or_food(guess.one) or is_place_or_food(guess.many)
  is_kind = world.find(guess) is not none or is_countable and not is_scenery
  if not is_kind { return :wonder(phrase.join(" ")) }
  :decree(Decree { subject: grammar.noun(world, name, is_singular) })
}
