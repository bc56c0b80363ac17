import ./english { Noun }
import ./nature { Build, Food, Part, Place }
import ./samples { objects, openings, pick, subjects }
import ./spoken { answer, decree_in, facts, game_of, is_same_set, reading, reply, with_birds }
import ./traits { Trait }

test "a gift is told before a denial" {
  (home, line) = ("penguins live in the sea", "Penguins can't fly but can swim")
  expect answer(home, line).starts_with("[2] All penguins have fins and no wings.")
  expect answer("{home}. {line}", "myth")
    .contains("to this day the penguin lives in the sea, and has fins and no wings")
}

test "an echo repeats a verb that can't be left out" {
  line = each(
    "All emus are able to lay eggs and are heavy",
    "All emus are shy and are bright pink",
    "All emus have wings and have nests",
  )
  expect reading(line) == line
}

test "an echo repeats have after a thing that is worded like an ability" {
  expect answer("", "owls have able to hoot and fur")
    .starts_with("[1] All owls have able to hoot and have fur.")
}

expect reading("an emu is a plains bird") fails :ambiguous("An emu is a bird that is plains")
expect reading("emus don't have a mane") == "All emus have no mane"
expect reading("a cactus has spines") == "All cactuses have spines"

type Plain =
  | home(Place)
  | bed(Place)
  | food(Food)
  | prey
  | build(Build)
  | part(Part, Bool)
  | pink(Bool)

test "a decree reads back from its own words" (first: Plain, rest: List<Plain>, has_parent: Bool) {
  var decree = Decree { subject: Noun.guess("sea lion") }
  if has_parent { decree.parent = Noun.guess("bird") }
  for plain in [first] + rest {
    trait: Trait = match plain {
      :home(place) => :home(place)
      :bed(place) => :bed(place)
      :food(food) => :diet(:food(food))
      :prey => :diet(:prey(Noun.guess("fish")))
      :build(build) => :build(build)
      :part(part, is_given) => :part(part, is_given)
      :pink(is_given) => :quirk(:being("pink"), is_given)
    }

    if decree.traits.all(other => other.topic() != trait.topic()) { decree.traits.push(trait) }
  }

  reread = decree_in(with_birds(), decree.text())
  expect Decree { ..reread, traits: decree.traits } == decree
  expect reread.traits.size == decree.traits.size and is_same_set(reread.traits, decree.traits)
  expect reread.text() == decree.text()
}

type Joiner = comma | but | that | nor

type Clauses = List<(u8, u8, Joiner)> where 1 <= it.size <= 4

fn expect_faithful_echo(line: Str) {
  var game = game_of("birds have wings")
  before = copy game
  response = reply(edit game, line)
  expect response.starts_with("[2] ") or response.starts_with("And it was so") or game == before
  [_, decree] = game.chronicle.world.decrees else return
  for is_amendment in [false, true] {
    var replay = game_of("birds have wings")
    _ = reply(edit replay, Decree { ..decree, is_amendment }.text())
    expect replay.chronicle.world.decrees.size == 2 and facts(replay) == facts(game)
  }

  // A plea may be for any kind that the line made.
  world = game.chronicle.world
  for kind in world.tree.kinds() {
    plea = Decree { subject: world.name(kind), traits: [:build(:tiny)], is_amendment: true }
    expect grammar.read_decree(world, wording.words(plea.text())).subject == plea.subject
  }
}

test "an echo, said in place of a line, makes the same world" (subject: u8, clauses: Clauses) {
  var line = pick(subjects, subject)
  for (verb, object, joiner) in clauses {
    line += " {pick(openings, verb)} {pick(objects, object)}"
    expect_faithful_echo(line)
    line += if joiner == :comma { "," } else { " {joiner.name}" }
  }
}

test "the echo of every short line, said in its place, makes the same world" {
  subject = each(subjects + ["emus are shy and", "emus sing and", "emus have no fur and"])
  for verb in openings {
    for object in objects { expect_faithful_echo("{subject} {verb} {object}") }
  }
}
