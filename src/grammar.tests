import ./english { Noun }
import ./nature { Build }
import ./samples { Asset, Assets, Remark, links }
import ./spoken { decree_in, first_advice, reading, with_birds, world_of }

test "sentences are read as they were meant" {
  (sentence, meaning) = each(
    ("all birds live in the sky", "All birds live in the sky"),
    ("a penguin is a bird that is heavy", "A penguin is a bird that is heavy"),
    ("Penguins are heavy birds.", "A penguin is a bird that is heavy"),
    ("a whale is a huge beast", "A whale is a beast that is heavy"),
    ("a flamingo is a pink bird with a bill", "A flamingo is a bird that is pink and has a beak"),
    ("sharks are fish", "A shark is a fish"),
    ("mice are afraid of birds", "All mice are afraid of birds"),
    ("a fruit fly is a kind of insect", "A fruit fly is an insect"),
    ("every mouse shall dwell underground", "All mice live in the caves"),
    ("let owls eat mice", "All owls eat mice"),
    ("birds fly and eat berries", "All birds have wings and eat fruit"),
    ("fish swim in the sea", "All fish have fins and live in the sea"),
    ("a platypus is a beast that lays eggs", "A platypus is a beast that is able to lay eggs"),
    ("birds can whistle", "All birds are able to whistle"),
    ("owls don't sing", "All owls are not able to sing"),
    (
      "emus are able to lay eggs but are not able to fly",
      "All emus are able to lay eggs and have no wings",
    ),
    ("moles live under the ground and eat meat", "All moles live in the caves and eat creatures"),
    ("kiwis can't fly", "All kiwis have no wings"),
    ("birds no longer have crests", "All birds have no crest"),
    ("yaks have thick fur, hooves, and no wings", "All yaks have fur, hooves and no wings"),
    ("the walrus is nervous but not heavy", "All walruses are nervous and light"),
    ("everything sleeps on the ground", "All creatures sleep on the plains"),
  )
  expect reading(sentence) == meaning
}

test "a sentence that can't be obeyed exactly is turned down" {
  expect reading(each("", "birds", "let", "all birds moult")) fails :no_verb
  expect reading(each("some birds are heavy", "cats and dogs have fur")) fails :not_one_kind
  expect reading(each("birds with wings fly", "what is a bird")) fails :not_one_kind
  expect reading("all birds except emus fly") fails :not_below(_, _)
  expect reading("the sea is a bird") fails :not_a_kind("sea")
  expect reading("birds live on the moon") fails :unknown_place("moon")
  expect reading("birds eat cake") fails :unknown_food("cake")
  expect reading("an owl is a bird that hoots") fails :unknown_phrase("that hoots")
  expect reading(each("birds don't eat nuts", "a bat is not a bird")) fails :only_says_what_not
  expect reading("a bat is a bird and a beast") fails :two_parents
  expect reading("birds live in the sky and the sea") fails :clash(:home(:sky), :home(:sea))
}

expect reading("emus are too lazy to fly") == "All emus are too lazy to fly"
expect reading("emus are afraid of flies") == "All emus are afraid of flies"
expect reading("an emu is too big to fly and runs") == "All emus are heavy and have legs"

test "what is plainly a quality needs no verb of its own" {
  quality = each("shy", "rather shy", "afraid of birds", "able to hoot", "not bright red")
  expect reading("mice are tiny and {quality}") == "All mice are tiny and {quality}"
}

expect reading("cats are big, furry and shy") == "All cats are heavy, have fur and are shy"
expect reading("cats are friendly to birds") == "All cats are friendly to birds"

expect reading("cats are furry and can chase birds")
  == "All cats have fur and are able to chase birds"

expect reading("cats have fur and don't hoot") fails :unknown_verb("hoot")
expect reading("emus are shy and birds") fails :verb_or_description("birds")

const jumble: List<Text> = "a all let birds bird emu is are have with without no not longer and that can fly heavy pink eat live in the sky kind of wings able to lay".words()
  .map(word => word)

test "any jumble of words is turned down or says something" (picks: List<u8>) {
  sentence = picks.first_items(9).map(pick => jumble[Int(pick) % jumble.size])
  decree = read_decree(with_birds(), sentence) catch _ { return }
  expect decree.parent is not none or not decree.traits.is_empty()
}

test "too heavy to do something gives the build alone" (build: Build, assets: Assets) {
  acts = assets.map(asset => asset.text(:act))
  for outcome in [
    english.series(acts, "or"),
    english.series(acts),
    "eat birds",
    "hunt with claws",
  ] {
    for opening in ["emus are", "emus are far", "an emu is a bird", "an emu is a bird that is"] {
      decree = decree_in(with_birds(), "{opening} too {build.name} to {outcome}")
      expect decree.traits == [:build(build)]
      expect decree.parent == if opening.contains("bird") { Noun.guess("bird") } else { none }
    }
  }
}

// An empty name has the plural "s".
expect decree_in(world_of("an s is shy"), "emus are too heavy to fly").traits == [:build(:heavy)]

expect reading("bees are shy and gather pollen too heavy to lift") fails :unknown_verb(
  "gather pollen"
)

test "a line that speaks of a second kind is turned down" {
  remark = each(Remark.all)
  for first in Remark.all {
    for gap in [" and", ", but", ",", ".", ";", " while", " because"] {
      for second in [
        "voles {remark.plural}",
        "all fish {remark.plural}",
        "a vole {remark.singular}",
      ] {
        expect reading("emus {first.plural}{gap} {second}") fails _
      }
    }
  }
}

test "so is one that describes something that the subject eats, fears or has" {
  remark = each(Remark.all)
  for subject in ["emus", "emus are birds that"] {
    for first in ["eat voles", "are afraid of voles", "can chase voles", "have chicks"] {
      for relative in [" that", " who", ", which"] {
        expect reading("{subject} {first}{relative} {remark.plural}") fails _
      }

      if first == "have chicks" { continue }
      expect reading("{subject} {first} {each("with", "without")} fins") fails _
    }
  }
}

test "a clause that can only be about the subject is the subject's" {
  remark = each(Remark.all)
  meant = decree_in(with_birds(), "emus {remark.plural}").traits
  for opening in [
    "a bird that",
    "a big, pink bird, which",
    "a bird of prey who",
    "a bird that is shy and that",
    "a bird with fur and stripes that",
  ] {
    if opening.contains("big") and remark == :be { continue }
    decree = decree_in(with_birds(), "an emu is {opening} {remark.singular}")
    expect meant.all(trait => decree.traits.has(trait))
  }
}

expect reading("emus eat nuts with their beaks") == "All emus eat nuts and have beaks"
expect reading("emus have big nests and a loud roar") == "All emus have big nests and a loud roar"

test "a part or a build that is only mentioned is neither given nor taken" {
  line = each(
    "are afraid to swim",
    "are not afraid to fly",
    "are bothered by flies",
    "are drawn to the light",
    "have no fur on their legs",
  )
  expect reading("emus {line}") == "All emus {line}"
}

test "what they have is the thing that is named first" {
  expect reading("cats have fur on their legs") == "All cats have fur"
  expect reading("spiders have up to eight legs") == "All spiders have legs"
  expect reading("cats have wings & fins") == "All cats have wings and fins"
}

test "nothing that follows a preposition is given or taken" {
  link = each(links)
  for asset in Asset.all {
    for word in [asset.thing, asset.act, asset.quality.trim_prefix("able to "), "light", "heavy"] {
      for opening in [
        "are drawn", "are not drawn", "have a taste", "have no taste", "have no fur",
      ] {
        decree = decree_in(with_birds(), "emus {opening} {link} {word}") catch _ { continue }
        expect decree.traits.all(trait => trait is :quirk(_, _))
      }
    }

    expect decree_in(with_birds(), "emus have thick fur {link} {asset.thing}").traits
      == [:part(:fur, true)]
  }
}

test "leave to do something gives the part for it" (asset: Asset, is_given: Bool) {
  for leave in ["allowed", "free", "meant"] {
    line = "emus are {if is_given { "" } else { "not" }} {leave} to {asset.act}"
    expect decree_in(with_birds(), line).traits == [:part(asset.part, is_given)]
  }
}

test "an unknown verb is first told to take a can, unless it follows are and ends in a kind" {
  (line, advice) = each(
    ("cats are furry and chase voles", "can chase voles"),
    ("cats are furry and will chase birds", "can chase birds"),
    ("a cat is furry, shy and chases birds", "can chases birds"),
  )
  expect first_advice(with_birds(), line) == advice
}
