import ./samples { flock_world, nonsense_word }
import ./spoken {
  Name, Saying, answer, decree_in, expect_turned_down, facts, first_advice, game_of,
  generated_world, is_same_set, reading, reply, with_birds, world_of,
}
import ./traits { Trait }
import ./world { Paradox }

// A parent that is described.

test "a heavy penguin is a heavy bird, however that is put" {
  line =
    "a penguin is a " + each("bird that is too heavy to fly", "big, heavy bird", "very heavy bird")
  var game = game_of("birds live in the sky and have wings")
  expect reply(edit game, line).starts_with("[2] A penguin is a bird that is heavy.")
  petition = reply(edit game, "hear penguins")
  expect petition.contains("Penguins cannot move.")
  expect petition.contains("decrees: [1] All birds live in the sky and have wings. [2] A penguin")
}

test "a parent that is described is still the parent" {
  (description, meaning) = each(
    ("black and white bird", "bird that is black and white"),
    ("type of bird", "bird"),
    ("species of bird", "bird"),
  )
  var game = game_of("birds live in the sky")
  expect reply(edit game, "a penguin is a {description}")
    .starts_with("[2] A penguin is a {meaning}.")
  world = game.chronicle.world
  expect world.tree.kinds().map(kind => world.name(kind).many) == ["creatures", "birds", "penguins"]
}

test "a parent's description has to end in one of a kind that is known" {
  line = each(
    "a big, pink wader",
    "a mammal and bird",
    "a pet and chase birds",
    "a big but not heavy bird",
  )
  expect reading("an emu is {line}") fails _
}

expect decree_in(world_of("fish are shy"), "a cat is a pet and zs fish") fails :unknown_verb(
  "zs fish"
)

expect reading("a walrus is a sea lion") == "A walrus is a sea lion"

type Adjective = big | furry | black | white | nervous | rather_shy

fn Adjective.text(self) -> Text { @name.replace("_", " ") }

fn Adjective.trait(self) -> Trait {
  match self {
    :big => :build(:heavy)
    :furry => :part(:fur, true)
    else => :quirk(:being(@text()), true)
  }
}

table Gap   | text: Str {
  space     | " "
  comma     | ", "
  plain_and | " and "
  comma_and | ", and "
  but       | " but "
}

type Adjectives = List<(Gap, Adjective)> where it.size <= 5

test "however a parent is described, it's the parent and the rest are qualities" (
  first: Adjective,
  rest: Adjectives,
) {
  world = world_of("birds are shy. fish are shy. sea lions are shy. birds of prey are shy")
  description = first.text() + rest.map(((gap, adjective)) => gap.text + adjective.text()).join("")
  for parent in ["bird", "fish", "sea lion", "bird of prey", "animal"] {
    for sort in ["", "kind of", "sort of", "type of", "species of"] {
      decree = decree_in(world, "an emu is a {description} {sort} {parent} with legs")
      expect decree.parent == Noun.from_one(parent.replace("animal", "creature"))
      expect is_same_set(
        decree.traits,
        rest.map(pair => pair.1.trait()) + [first.trait(), :part(:legs, true)],
      )
    }
  }
}

test "a parent that is described in the plural is first shown the singular" {
  line = "penguins are {each("black and white", "big, heavy")} birds"
  example = "\"a penguin is a black and white bird\""
  expect_turned_down("birds have wings", line, example)
  expect not answer("birds have wings", line).cut_text(example).0.contains("can")
}

test "however a plural parent is described, the first advice is a form that works" (
  first: Adjective,
  rest: Adjectives,
) {
  joined = rest.filter(pair => pair.0 != :space)
  if joined.is_empty() { return }
  world = world_of("birds are shy. fish are shy. sea lions are shy. birds of prey are shy")
  description =
    first.text() + joined.map(((gap, adjective)) => gap.text + adjective.text()).join("")
  for name in ["bird", "fish", "sea lion", "bird of prey", "animal", "type of bird"] {
    parents = "{description} {Noun.from_one(name).many}"
    for line in [
      "emus are {parents}",
      "emus have legs and are {parents} that swim",
      "let emus be {parents} too heavy to fly",
    ] {
      expect first_advice(world, line) == "a penguin is a black and white bird"
    }

    expect decree_in(world, "an emu is a {description} {name}").parent is not none
  }
}

expect answer("cats have claws", "lions are all cats").starts_with("[2] A lion is a cat. ")

test "a stray word before a plural parent changes nothing" (first: Adjective?) {
  stray = each("all", "both", "each", "just", "actually", "simply", "still")
  opening = each("emus are", "emus are really")
  for world in [with_birds(), world_of("birds are shy. an emu is a beast"), flock_world()] {
    for name in ["birds", "kinds of bird", "birds that swim"] {
      parents = "{first.map(it => it.text()) else ""} {name}"
      meant = some(decree_in(world, "{opening} {parents}")) catch _ { none }
      expect (some(decree_in(world, "{opening} {stray} {parents}")) catch _ { none }) == meant
    }
  }
}

expect reading("an owl is a just bird") == "An owl is a bird that is just"
expect reading("owls are all eyes") fails :not_one_kind

// Telling a parent from a remark.

expect reading("emus are shy and are birds") == "An emu is a bird that is shy"

test "a verb that isn't known never gives a parent" (letters: List<u8>) {
  verb = nonsense_word(letters)
  world = with_birds().after(Decree { subject: Noun.guess("fish") })
  for opening in ["cats are furry", "cats are a menace", "a cat is a pet", "a cat is big, shy"] {
    for joiner in [" and", " but", ",", ", and also", " and will"] {
      form = if opening.starts_with("a ") and joiner != " and will" { "{verb}s" } else { verb }
      for object in ["birds", "voles", "a bird", "small birds", "fish", "at birds", "pollen"] {
        line = "{opening}{joiner} {form} {object}"
        expect decree_in(world, line) fails _
      }
    }
  }
}

test "to be light is a build, even if there is a kind of that name" {
  lines = "{each("let there be lights", "lights are pink")}. all birds live in the sky. "
    + "a penguin is a bird that is heavy. hear penguins"
  expect answer(lines, "Let penguins be light").contains("] Let penguins be light.")
}

test "the kinds that exist don't change what a build or a part's quality means" (saying: Saying) {
  var world = with_birds()
  words: List<Text> = ["tiny", "light", "heavy", "small", "big", "furry", "scaly", "smelly"]
  for word in words { world = world.after(Decree { subject: Noun.from_one(word) }) }

  expect decree_in(world, saying.decree().text()) == saying.decree()
  for word in words {
    for line in ["emus are {word}", "emus are not {word}", "an emu is a bird that is {word}"] {
      expect decree_in(world, line) == decree_in(with_birds(), line)
    }
  }
}

test "tigers that are orange stay cats, even if there are oranges" {
  var game = game_of("cats live in the trees and have claws. a tiger is a cat. monkeys eat oranges")
  expect reply(edit game, each("Tigers are orange", "a tiger is orange"))
    .starts_with("[4] All tigers are orange.")
  for fact in ["under cats", "live in the trees", "have claws"] {
    expect facts(game).has("tigers {fact}")
  }
}

expect answer("let there be fish. a whale is a beast", "whales are fish")
  .starts_with("[3] A whale is a fish.")

test "a remark means the same, whether or not a kind is named like it" (letters: List<u8>) {
  drawn = nonsense_word(letters)
  for quality in [drawn, "sea {drawn}", "{drawn}ous", "{drawn}y", "giant"] {
    for world in [with_birds(), flock_world()] {
      named = world.after(Decree { subject: Noun.from_one(quality) })
      for line in [
        "emus are {quality}",
        "an emu is {quality}",
        "let emus be very {quality}",
        "emus are not {quality}",
        "emus are not {quality} today",
        "emus have legs and are {quality}",
        "emus are {quality} and shy",
        "an emu is a bird that is {quality}",
        "heavy birds are {quality}",
      ] {
        decree = decree_in(named, line)
        expect decree == decree_in(world, line) and decree.parent?.one != quality
      }
    }
  }
}

test "a bare word gives a parent just when it's the kind's plural" {
  name = Noun.from_one(each("cat", "fish", "sheep", "mouse", "sea lion", "cactus", "caribou"))
  world = flock_world().after(Decree { subject: name })
  expect decree_in(world, "emus are {name.many}").parent == name
  expect decree_in(world, "emus are {name.one}").parent
    == if name.one == name.many { name } else { none }
}

// Moves.

test "a remark that calls a kind an animal leaves it in its family" {
  var game = game_of("beasts live on the plains, have legs and eat grass. a bat is a beast")
  expect reply(edit game, "Bats are nocturnal animals").starts_with("[3] All bats are nocturnal.")
  expect reply(edit game, "look").ends_with("bats: on the plains, content")
  expect facts(game).has("bats under beasts")
}

const lions = "beasts have legs. a cat is a beast that has claws. a lion is a cat"

test "a lion that is called a beast or a cat is still a cat" {
  (line, response) = each(
    ("lions are heavy beasts", "[4] All lions are heavy."),
    ("a lion is a beast that is heavy", "[4] All lions are heavy."),
    ("Lions are heavy cats", "[4] A lion is a cat that is heavy."),
    ("Lions are beasts", "That is already so"),
  )
  var game = game_of(lions)
  expect reply(edit game, line).starts_with(response)
  expect facts(game).has("lions under cats") and facts(game).has("lions have claws")
}

test "a line that only says what is so already is turned down" {
  expect_turned_down(
    lions,
    "Lions are {each("beasts", "animals", "a kind of beast")}",
    "already so",
  )
}

test "a remark doesn't move a kind, and is told how to give a trait or make the move" {
  line = "cats are " + each("good swimmers", "carnivores", "a little shy", "chasing mice")
  advice = each("\"bats are tiny\"", "\"a bat is a bird\"")
  expect_turned_down("mice are tiny. a cat is a beast", line, advice)
}

test "only a kind that has a family to lose needs its new parent named plainly" {
  bats = "birds have wings. a bat is a beast"
  expect_turned_down(bats, "A bat is a tiny bird", "\"a bat is a bird\"")
  expect_turned_down(bats, "Beasts are bats", "its own ancestor")

  (line, echo, fact) = each(
    ("A bat is a bird that is tiny", "[3] A bat is a bird that is tiny.", "bats under birds"),
    ("A wren is a tiny bird", "[3] A wren is a bird that is tiny.", "wrens under birds"),
    ("Birds are vertebrates", "[3] A bird is a vertebrate.", "birds under vertebrates"),
  )
  var game = game_of(bats)
  expect reply(edit game, line).starts_with(echo)
  expect facts(game).has(fact)
}

test "a denial in a remark is judged in the family that the kind keeps" {
  lines = "{lions}. cats are heavy and have black stripes"
  expect answer(lines, "lions are beasts that are not tiny").starts_with("[5] All lions are heavy.")
  expect_turned_down(lines, "lions are beasts with no stripes", "have no black stripes")
}

// A way to call one kind another.
table Calling    | line: Str                                | is_described: Bool | is_heavy: Bool {
  bare           | "KINDS are OTHERS"                       | false              | false
  one            | "a KIND is a OTHER"                      | false              | false
  sort           | "a KIND is a type of OTHER"              | false              | false
  clause         | "a KIND is a OTHER that is heavy"        | false              | true
  excess         | "a KIND is a OTHER too heavy to fly"     | false              | true
  second         | "KINDS are heavy and are OTHERS"         | false              | true
  adjective      | "KINDS are heavy OTHERS"                 | true               | true
  described_sort | "every KIND is a very big sort of OTHER" | true               | true
  plea           | "let KINDS be huge OTHERS"               | true               | true
}

fn Calling.text(self, kind: Noun, other: Noun) -> Text {
  @line
    .replace("KINDS", kind.many)
    .replace("KIND", kind.one)
    .replace("OTHERS", other.many)
    .replace("OTHER", other.one)
}

// The kind's parent, and so on up to the root.
fn ancestors(world: World, name: Noun) -> List<Noun> {
  parent = world.tree.parent(world.kind(name)) else return []
  [world.name(parent)] + ancestors(world, world.name(parent))
}

fn check_calling(world: World, calling: Calling, kind: Noun, other: Noun) {
  line = calling.text(kind, other)
  had = ancestors(world, kind)
  exists = world.find(other) is not none
  if other == kind or kind.one == "creature" or exists and ancestors(world, other).has(kind) {
    expect world.after(decree_in(world, line)) fails Paradox { .. }
  } else if had.has(other) and had[0] != other and not calling.is_heavy {
    expect decree_in(world, line) fails _
  } else if had.size > 1 and not had.has(other) and (calling.is_described or not exists) {
    expect decree_in(world, line) fails _
  } else {
    decree = decree_in(world, line)
    after = world.after(decree)
    expect decree.traits == if calling.is_heavy { [:build(:heavy)] } else { [] }
    expect ancestors(after, kind)
      == if had.has(other) { had } else { [other] + ancestors(after, other) }
  }
}

test "in any family, a kind loses an ancestor only by a move that is plainly meant" (
  parents: [Name; 4],
) {
  sayings = List.filled_by(4, at => Saying.kinship(Name.all[at + 1], parents[at]))
  world = generated_world(:plains, sayings)
  names = world.tree.kinds().map(kind => world.name(kind))
  for kind in names {
    for other in names + [Noun.from_one("vole")] {
      for calling in Calling.all { check_calling(world, calling, kind, other) }
    }
  }
}
