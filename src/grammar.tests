import ./spoken { expect_turned_down, reading, with_birds }

test "sentences are read as they were meant" {
  (sentence, meaning) = each(
    ("all birds live in the sky", "All birds live in the sky"),
    ("a penguin is a bird that is heavy", "A penguin is a bird that is heavy"),
    ("Penguins are heavy birds.", "A penguin is a bird that is heavy"),
    ("a whale is a huge beast", "A whale is a beast that is heavy"),
    ("a flamingo is a pink bird with a bill", "A flamingo is a bird that is pink and has a beak"),
    ("sharks are fish", "A shark is a fish"),
    ("mice are afraid of birds", "All mice are afraid of birds"),
    ("a fruit fly is a kind of insect", "A fruit fly is an insect"),
    ("every mouse shall dwell underground", "All mice live in the caves"),
    ("let owls eat mice", "All owls eat mice"),
    ("birds fly and eat berries", "All birds have wings and eat fruit"),
    ("fish swim in the sea", "All fish have fins and live in the sea"),
    ("a platypus is a beast that lays eggs", "A platypus is a beast that is able to lay eggs"),
    ("birds can whistle", "All birds are able to whistle"),
    ("owls don't sing", "All owls are not able to sing"),
    (
      "emus are able to lay eggs but are not able to fly",
      "All emus are able to lay eggs and have no wings",
    ),
    ("moles live under the ground and eat meat", "All moles live in the caves and eat creatures"),
    ("kiwis can't fly", "All kiwis have no wings"),
    ("birds no longer have crests", "All birds have no crest"),
    ("yaks have thick fur, hooves, and no wings", "All yaks have fur, hooves and no wings"),
    ("the walrus is nervous but not heavy", "All walruses are nervous and light"),
    ("everything sleeps on the ground", "All creatures sleep on the plains"),
  )
  expect reading(sentence) == meaning
}

test "a sentence that can't be obeyed exactly is turned down" {
  expect reading(each("", "birds", "let", "all birds moult")) fails :no_verb
  expect reading(each("some birds are heavy", "cats and dogs have fur")) fails :not_one_kind
  expect reading(each("birds with wings fly", "what is a bird")) fails :not_one_kind
  expect reading("all birds except emus fly") fails :not_below(_, _)
  expect reading("the sea is a bird") fails :not_a_kind("sea")
  expect reading("birds live on the moon") fails :unknown_place("moon")
  expect reading("birds eat cake") fails :unknown_food("cake")
  expect reading("an owl is a bird that hoots") fails :unknown_phrase("that hoots")
  expect reading(each("birds don't eat nuts", "a bat is not a bird")) fails :only_says_what_not
  expect reading("a bat is a bird and a beast") fails :two_parents
  expect reading("birds live in the sky and the sea") fails :clash(:home(:sky), :home(:sea))
}

const jumble: List<Text> = "a all let birds bird emu is are have with without no not longer and that can fly heavy pink eat live in the sky kind of wings able to lay".words()
  .map(word => word)

test "any jumble of words is turned down or says something" (picks: List<u8>) {
  sentence = picks.first_items(9).map(pick => jumble[Int(pick) % jumble.size])
  decree = read_decree(with_birds(), sentence) catch _ { return }
  expect decree.parent is not none or not decree.traits.is_empty()
}

const cats = "mice are tiny. birds are tiny. a cat is a beast"

test "a verb that the dust doesn't know is turned down" {
  expect_turned_down(cats, "cats are furry and chase mice", "\"can chase mice\"")
  expect_turned_down("", "bees are tiny and gather pollen", "\"can gather pollen\"")
}

test "a comparison, or a part of a kind, is turned down" {
  expect_turned_down(cats, "cats eat small birds", "name them")
  expect_turned_down(cats, "cats are bigger than mice", "\"whales are heavy\"")
  expect_turned_down(cats, "let there be cats bigger than mice", "\"whales are heavy\"")
}

test "a line that is turned down says how to put it instead" {
  (line, advice) = each(
    ("the sea is a bird", "sea lions"),
    ("cats don't eat mice", "penguins live on the ice"),
    ("a bat is a bird and a beast", "a bat is a beast"),
    ("bats eat voles and eels", "eat voles"),
    ("an owl is a bird that hoots", "owls can hoot"),
    ("a stork is a big, white wader", "a penguin is a bird that is big"),
    ("eels have fins not legs", "penguins have fins and no wings"),
    ("a zebra is a plains beast", "an emu is a bird"),
    ("owls eat pine bark beetles", "pine-bark-beetles"),
  )
  expect_turned_down(cats, line, "\"{advice}\"")
}
