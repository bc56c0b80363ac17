import ./nature { Build, Food, Part, Place }

fn decree_in(world: World, sentence: Str) -> Decree {
  read_decree(world, vocabulary.words(sentence))
}

fn with_birds() -> World {
  world = World.new()
  world.after(decree_in(world, "all birds have a crest"))
}

fn reading(sentence: Str) -> Text { decree_in(with_birds(), sentence).text() }

test "sentences are read as they were meant" {
  (sentence, meaning) = each(
    ("all birds live in the sky", "All birds live in the sky"),
    ("a penguin is a bird that is heavy", "A penguin is a bird that is heavy"),
    ("Penguins are heavy birds.", "A penguin is a bird that is heavy"),
    ("a whale is a huge beast", "A whale is a beast that is heavy"),
    ("a flamingo is a pink bird with a bill", "A flamingo is a bird that is pink and has a beak"),
    ("sharks are fish", "A shark is a fish"),
    ("mice are afraid of birds", "All mice are afraid of birds"),
    ("a fruit fly is a kind of insect", "A fruit fly is an insect"),
    ("every mouse shall dwell underground", "All mice live in the caves"),
    ("let owls eat mice", "All owls eat mice"),
    ("birds fly and eat berries", "All birds have wings and eat fruit"),
    ("fish swim in the sea", "All fish have fins and live in the sea"),
    ("a platypus is a beast that lays eggs", "A platypus is a beast that is able to lay eggs"),
    ("birds can whistle", "All birds are able to whistle"),
    ("owls don't sing", "All owls are not able to sing"),
    (
      "emus are able to lay eggs but are not able to fly",
      "All emus are able to lay eggs and have no wings",
    ),
    ("moles live under the ground and eat meat", "All moles live in the caves and eat creatures"),
    ("kiwis can't fly", "All kiwis have no wings"),
    ("birds no longer have crests", "All birds have no crest"),
    ("yaks have thick fur, hooves, and no wings", "All yaks have fur, hooves and no wings"),
    ("the walrus is nervous but not heavy", "All walruses are nervous and light"),
    ("everything sleeps on the ground", "All creatures sleep on the plains"),
  )
  expect reading(sentence) == meaning
}

test "a sentence that can't be obeyed exactly is turned down" {
  expect reading(each("", "birds", "let", "all birds moult")) fails :no_verb
  expect reading(
    each("some birds are heavy", "all heavy birds swim", "cats and dogs have fur")
  ) fails :not_one_kind
  expect reading(
    each("all birds except emus fly", "birds with wings fly", "what is a bird")
  ) fails :not_one_kind
  expect reading("the sea is a bird") fails :not_a_kind("sea")
  expect reading("birds live on the moon") fails :unknown_place("moon")
  expect reading("birds eat cake") fails :unknown_food("cake")
  expect reading("an owl is a bird that hoots") fails :unknown_phrase("that hoots")
  expect reading(each("birds don't eat nuts", "a bat is not a bird")) fails :only_says_what_not
  expect reading("a bat is a bird and a beast") fails :two_parents
  expect reading("birds live in the sky and the sea") fails :clash(:home(:sky), :home(:sea))
}

type Plain =
  | home(Place)
  | bed(Place)
  | food(Food)
  | prey
  | build(Build)
  | part(Part, Bool)
  | pink(Bool)

test "a decree reads back from its own words" (first: Plain, rest: List<Plain>, has_parent: Bool) {
  var decree = Decree { subject: Noun.guess("sea lion") }
  if has_parent { decree.parent = Noun.guess("bird") }
  for plain in [first] + rest {
    trait: Trait = match plain {
      :home(place) => :home(place)
      :bed(place) => :bed(place)
      :food(food) => :diet(:food(food))
      :prey => :diet(:prey(Noun.guess("fish")))
      :build(build) => :build(build)
      :part(part, is_given) => :part(part, is_given)
      :pink(is_given) => :quirk(:being("pink"), is_given)
    }

    if decree.traits.all(other => other.topic() != trait.topic()) { decree.traits.push(trait) }
  }

  expect decree_in(with_birds(), decree.text()) == decree
}

const jumble: List<Text> = "a all let birds bird emu is are have with without no not longer and that can fly heavy pink eat live in the sky kind of wings able to lay".words()
  .map(word => word)

test "any jumble of words is turned down or says something" (picks: List<u8>) {
  sentence = picks.first_items(9).map(pick => jumble[Int(pick) % jumble.size])
  decree = read_decree(with_birds(), sentence) catch _ { return }
  expect decree.parent is not none or not decree.traits.is_empty()
}
