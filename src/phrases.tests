import ./samples { Assets, Remark }
import ./spoken { decree_in, expect_turned_down, first_advice, reading, with_birds, world_of }

// Words with no verb of their own.

test "what is plainly a quality needs no verb of its own" {
  quality = each("shy", "rather shy", "afraid of birds", "able to hoot", "not bright red")
  expect reading("mice are tiny and {quality}") == "All mice are tiny and {quality}"
}

expect reading("cats are big, furry and shy") == "All cats are heavy, have fur and are shy"
expect reading("cats are friendly to birds") == "All cats are friendly to birds"

expect reading("cats are furry and can chase birds")
  == "All cats have fur and are able to chase birds"

expect reading("cats have fur and don't hoot") fails :unknown_verb("hoot")
expect reading("emus are shy and birds") fails :verb_or_description("birds")

test "an unknown verb is first told to take a can, unless it follows are and ends in a kind" {
  (line, advice) = each(
    ("cats are furry and chase voles", "can chase voles"),
    ("cats are furry and will chase birds", "can chase birds"),
    ("a cat is furry, shy and chases birds", "can chases birds"),
  )
  expect first_advice(with_birds(), line) == advice
}

// "Too heavy to fly".

expect reading("emus are too lazy to fly") == "All emus are too lazy to fly"
expect reading("an emu is too big to fly and runs") == "All emus are heavy and have legs"

test "too heavy to do something gives the build alone" (build: Build, assets: Assets) {
  acts = assets.map(asset => asset.text(:act))
  for outcome in [
    english.series(acts, "or"),
    english.series(acts),
    "eat birds",
    "hunt with claws",
  ] {
    for opening in ["emus are", "emus are far", "an emu is a bird", "an emu is a bird that is"] {
      decree = decree_in(with_birds(), "{opening} too {build.name} to {outcome}")
      expect decree.traits == [:build(build)]
      expect decree.parent == if opening.contains("bird") { Noun.guess("bird") } else { none }
    }
  }
}

// An empty name has the plural "s".
expect decree_in(world_of("an s is shy"), "emus are too heavy to fly").traits == [:build(:heavy)]

expect reading("bees are shy and gather pollen too heavy to lift") fails :unknown_verb(
  "gather pollen"
)

// A second subject.

test "what is said of another kind isn't given to the subject" {
  line = each(
    "birds have wings, but penguins have fins",
    "birds have wings. fish have fins",
    "birds can fly and fish swim",
    "cats eat birds that have wings",
    "cats eat birds with wings",
    "elephants have ears that are huge",
  )
  expect_turned_down("", line, "one kind at a time")
}

test "a line that speaks of a second kind is turned down" {
  remark = each(Remark.all)
  for first in Remark.all {
    for gap in [" and", ", but", ",", ".", ";", " while", " because"] {
      for second in [
        "voles {remark.plural}",
        "all fish {remark.plural}",
        "a vole {remark.singular}",
      ] {
        expect reading("emus {first.plural}{gap} {second}") fails _
      }
    }
  }
}

test "a line that describes something that the subject eats, fears or has is turned down" {
  remark = each(Remark.all)
  for subject in ["emus", "emus are birds that"] {
    for first in ["eat voles", "are afraid of voles", "can chase voles", "have chicks"] {
      for relative in [" that", " who", ", which"] {
        expect reading("{subject} {first}{relative} {remark.plural}") fails _
      }

      if first == "have chicks" { continue }
      expect reading("{subject} {first} {each("with", "without")} fins") fails _
    }
  }
}

test "a clause that can only be about the subject is the subject's" {
  remark = each(Remark.all)
  meant = decree_in(with_birds(), "emus {remark.plural}").traits
  for opening in [
    "a bird that",
    "a big, pink bird, which",
    "a bird of prey who",
    "a bird that is shy and that",
    "a bird with fur and stripes that",
  ] {
    if opening.contains("big") and remark == :be { continue }
    decree = decree_in(with_birds(), "an emu is {opening} {remark.singular}")
    expect meant.all(trait => decree.traits.has(trait))
  }
}

expect reading("emus eat nuts with their beaks") == "All emus eat nuts and have beaks"
expect reading("emus have big nests and a loud roar") == "All emus have big nests and a loud roar"
