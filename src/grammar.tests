import ./english { Noun }
import ./nature { Build, Food, Part, Place }
import ./samples { Asset, Assets, Remark, links, nonsense_word }
import ./spoken { Saying, decree_in, first_advice, is_same_set, reading, with_birds, world_of }
import ./traits { Trait }

test "sentences are read as they were meant" {
  (sentence, meaning) = each(
    ("all birds live in the sky", "All birds live in the sky"),
    ("a penguin is a bird that is heavy", "A penguin is a bird that is heavy"),
    ("Penguins are heavy birds.", "A penguin is a bird that is heavy"),
    ("a whale is a huge beast", "A whale is a beast that is heavy"),
    ("a flamingo is a pink bird with a bill", "A flamingo is a bird that is pink and has a beak"),
    ("sharks are fish", "A shark is a fish"),
    ("mice are afraid of birds", "All mice are afraid of birds"),
    ("a fruit fly is a kind of insect", "A fruit fly is an insect"),
    ("every mouse shall dwell underground", "All mice live in the caves"),
    ("let owls eat mice", "All owls eat mice"),
    ("birds fly and eat berries", "All birds have wings and eat fruit"),
    ("fish swim in the sea", "All fish have fins and live in the sea"),
    ("a platypus is a beast that lays eggs", "A platypus is a beast that is able to lay eggs"),
    ("birds can whistle", "All birds are able to whistle"),
    ("owls don't sing", "All owls are not able to sing"),
    (
      "emus are able to lay eggs but are not able to fly",
      "All emus are able to lay eggs and have no wings",
    ),
    ("moles live under the ground and eat meat", "All moles live in the caves and eat creatures"),
    ("kiwis can't fly", "All kiwis have no wings"),
    ("birds no longer have crests", "All birds have no crest"),
    ("yaks have thick fur, hooves, and no wings", "All yaks have fur, hooves and no wings"),
    ("the walrus is nervous but not heavy", "All walruses are nervous and light"),
    ("everything sleeps on the ground", "All creatures sleep on the plains"),
  )
  expect reading(sentence) == meaning
}

test "a sentence that can't be obeyed exactly is turned down" {
  expect reading(each("", "birds", "let", "all birds moult")) fails :no_verb
  expect reading(each("some birds are heavy", "cats and dogs have fur")) fails :not_one_kind
  expect reading(each("birds with wings fly", "what is a bird")) fails :not_one_kind
  expect reading("all birds except emus fly") fails :not_below(_, _)
  expect reading("the sea is a bird") fails :not_a_kind("sea")
  expect reading("birds live on the moon") fails :unknown_place("moon")
  expect reading("birds eat cake") fails :unknown_food("cake")
  expect reading("an owl is a bird that hoots") fails :unknown_phrase("that hoots")
  expect reading(each("birds don't eat nuts", "a bat is not a bird")) fails :only_says_what_not
  expect reading("a bat is a bird and a beast") fails :two_parents
  expect reading("birds live in the sky and the sea") fails :clash(:home(:sky), :home(:sea))
}

expect reading("emus are too lazy to fly") == "All emus are too lazy to fly"
expect reading("emus are afraid of flies") == "All emus are afraid of flies"
expect reading("an emu is too big to fly and runs") == "All emus are heavy and have legs"

test "what is plainly a quality needs no verb of its own" {
  quality = each("shy", "rather shy", "afraid of birds", "able to hoot", "not bright red")
  expect reading("mice are tiny and {quality}") == "All mice are tiny and {quality}"
}

expect reading("cats are big, furry and shy") == "All cats are heavy, have fur and are shy"
expect reading("cats are friendly to birds") == "All cats are friendly to birds"

expect reading("cats are furry and can chase birds")
  == "All cats have fur and are able to chase birds"

expect reading("cats have fur and don't hoot") fails :unknown_verb("hoot")
expect reading("emus are shy and birds") fails :verb_or_description("birds")

expect reading("a type of bird has fins") fails :not_one_kind

test "passing over a little word leaves the sense as it was" {
  (said, meaning) = each(
    ("not only fly but also swim", "have wings and fins"),
    ("have a very odd nose", "have an odd nose"),
    ("talk to each other", "are able to talk to each other"),
  )
  expect reading("emus {said}") == "All emus {meaning}"
  expect decree_in(with_birds(), "emus don't have legs, only fins").traits.has(:part(:fins, true))
}

test "a kind may have a build in its name" {
  world = world_of("a big cat has fangs. cats have fur")
  expect decree_in(world, "big cats eat big cats").text() == "All big cats eat big cats"
  expect decree_in(world, "owls eat {each("very small cats", "small animals")}") fails :not_one_kind
}

type Plain =
  | home(Place)
  | bed(Place)
  | food(Food)
  | prey
  | build(Build)
  | part(Part, Bool)
  | pink(Bool)

test "a decree reads back from its own words" (first: Plain, rest: List<Plain>, has_parent: Bool) {
  var decree = Decree { subject: Noun.guess("sea lion") }
  if has_parent { decree.parent = Noun.guess("bird") }
  for plain in [first] + rest {
    trait: Trait = match plain {
      :home(place) => :home(place)
      :bed(place) => :bed(place)
      :food(food) => :diet(:food(food))
      :prey => :diet(:prey(Noun.guess("fish")))
      :build(build) => :build(build)
      :part(part, is_given) => :part(part, is_given)
      :pink(is_given) => :quirk(:being("pink"), is_given)
    }

    if decree.traits.all(other => other.topic() != trait.topic()) { decree.traits.push(trait) }
  }

  reread = decree_in(with_birds(), decree.text())
  expect Decree { ..reread, traits: decree.traits } == decree
  expect reread.traits.size == decree.traits.size and is_same_set(reread.traits, decree.traits)
  expect reread.text() == decree.text()
}

const jumble: List<Text> = "a all let birds bird emu is are have with without no not longer and that can fly heavy pink eat live in the sky kind of wings able to lay".words()
  .map(word => word)

test "any jumble of words is turned down or says something" (picks: List<u8>) {
  sentence = picks.first_items(9).map(pick => jumble[Int(pick) % jumble.size])
  decree = read_decree(with_birds(), sentence) catch _ { return }
  expect decree.parent is not none or not decree.traits.is_empty()
}

test "too heavy to do something gives the build alone" (build: Build, assets: Assets) {
  acts = assets.map(asset => asset.text(:act))
  for outcome in [
    english.series(acts, "or"),
    english.series(acts),
    "eat birds",
    "hunt with claws",
  ] {
    for opening in ["emus are", "emus are far", "an emu is a bird", "an emu is a bird that is"] {
      decree = decree_in(with_birds(), "{opening} too {build.name} to {outcome}")
      expect decree.traits == [:build(build)]
      expect decree.parent == if opening.contains("bird") { Noun.guess("bird") } else { none }
    }
  }
}

// The words of the saying's decree, with another put in at any position.
fn with_word(saying: Saying, word: Str, position: u8) -> List<Text> {
  var words = wording.words(saying.decree().text())
  words.insert(Int(position) % (words.size + 1), word)
  words
}

test "a little word changes nothing, wherever it stands" (saying: Saying, position: u8) {
  for word in ["always", "usually", "only", "other", "very"] {
    expect read_decree(with_birds(), with_word(saying, word, position)) == saying.decree()
  }
}

test "than is turned down, wherever it stands" (saying: Saying, position: u8) {
  expect read_decree(with_birds(), with_word(saying, "than", position)) fails _
}

test "an echo repeats a verb that can't be left out" {
  line = each(
    "All emus are able to lay eggs and are heavy",
    "All emus are shy and are bright pink",
    "All emus have wings and have nests",
  )
  expect reading(line) == line
}

expect reading("a berry has legs") fails :not_a_kind(_)
expect reading("an emu is a plains bird") fails :ambiguous("An emu is a bird that is plains")
expect reading("emus eat pine bark beetles") fails :verb_in_name("pine bark beetles")
expect reading("emus don't have a mane") == "All emus have no mane"
expect reading("a cactus has spines") == "All cactuses have spines"

// An empty name has the plural "s".
expect decree_in(world_of("an s is shy"), "emus are too heavy to fly").traits == [:build(:heavy)]

expect reading("bees are shy and gather pollen too heavy to lift") fails :unknown_verb(
  "gather pollen"
)

test "a line that speaks of a second kind is turned down" {
  remark = each(Remark.all)
  for first in Remark.all {
    for gap in [" and", ", but", ",", ".", ";", " while", " because"] {
      for second in [
        "voles {remark.plural}",
        "all fish {remark.plural}",
        "a vole {remark.singular}",
      ] {
        expect reading("emus {first.plural}{gap} {second}") fails _
      }
    }
  }
}

test "so is one that describes something that the subject eats, fears or has" {
  remark = each(Remark.all)
  for subject in ["emus", "emus are birds that"] {
    for first in ["eat voles", "are afraid of voles", "can chase voles", "have chicks"] {
      for relative in [" that", " who", ", which"] {
        expect reading("{subject} {first}{relative} {remark.plural}") fails _
      }

      if first == "have chicks" { continue }
      expect reading("{subject} {first} {each("with", "without")} fins") fails _
    }
  }
}

test "a clause that can only be about the subject is the subject's" {
  remark = each(Remark.all)
  meant = decree_in(with_birds(), "emus {remark.plural}").traits
  for opening in [
    "a bird that",
    "a big, pink bird, which",
    "a bird of prey who",
    "a bird that is shy and that",
    "a bird with fur and stripes that",
  ] {
    if opening.contains("big") and remark == :be { continue }
    decree = decree_in(with_birds(), "an emu is {opening} {remark.singular}")
    expect meant.all(trait => decree.traits.has(trait))
  }
}

expect reading("emus eat nuts with their beaks") == "All emus eat nuts and have beaks"
expect reading("emus have big nests and a loud roar") == "All emus have big nests and a loud roar"

test "a part or a build that is only mentioned is neither given nor taken" {
  line = each(
    "are afraid to swim",
    "are not afraid to fly",
    "are bothered by flies",
    "are drawn to the light",
    "have no fur on their legs",
  )
  expect reading("emus {line}") == "All emus {line}"
}

test "what they have is the thing that is named first" {
  expect reading("cats have fur on their legs") == "All cats have fur"
  expect reading("spiders have up to eight legs") == "All spiders have legs"
  expect reading("cats have wings & fins") == "All cats have wings and fins"
}

test "nothing that follows a preposition is given or taken" {
  link = each(links)
  for asset in Asset.all {
    for word in [asset.thing, asset.act, asset.quality.trim_prefix("able to "), "light", "heavy"] {
      for opening in [
        "are drawn", "are not drawn", "have a taste", "have no taste", "have no fur",
      ] {
        decree = decree_in(with_birds(), "emus {opening} {link} {word}") catch _ { continue }
        expect decree.traits.all(trait => trait is :quirk(_, _))
      }
    }

    expect decree_in(with_birds(), "emus have thick fur {link} {asset.thing}").traits
      == [:part(:fur, true)]
  }
}

test "leave to do something gives the part for it" (asset: Asset, is_given: Bool) {
  for leave in ["allowed", "free", "meant"] {
    line = "emus are {if is_given { "" } else { "not" }} {leave} to {asset.act}"
    expect decree_in(with_birds(), line).traits == [:part(asset.part, is_given)]
  }
}

test "what is only partly so is turned down" {
  expect reading("emus {each("don't always fly", "are rarely heavy", "hardly fly")}") fails _
}

test "a hedge is turned down, wherever it stands" (saying: Saying, position: u8) {
  for word in ["sometimes", "often", "rarely", "seldom", "hardly", "barely", "almost", "might"] {
    expect read_decree(with_birds(), with_word(saying, word, position)) fails _
  }
}

// The kinds that the line would add to the world.
fn newcomers(world: World, line: Str) -> List<Text> {
  after = world.after(decree_in(world, line)) catch _ { return [] }
  after.tree.kinds()[world.tree.size()..].map(kind => after.name(kind).many)
}

test "no word between a kind and its verb makes a new kind" (letters: List<u8>, remark: Remark) {
  word = nonsense_word(letters, alphabet_size: 26)
  world = world_of("emus are shy. sheep are shy. sea lions are shy")
  for kind in ["emus", "all sea lions", "creatures"] {
    expect newcomers(world, "{kind} {word} {remark.plural}") == []
  }

  // "Sheep ticks" and "emu wrens" are kinds, so here the word has to be an adverb.
  for adverb in ["{word}ally", "still", "just", "could", "would"] {
    expect newcomers(world, "sheep {adverb} {remark.plural}") == []
    expect newcomers(world, "an emu {adverb} {remark.singular}") == []
  }
}

test "nor does a word that counts it, places it or asks about it" (remark: Remark) {
  world = world_of("emus are shy")
  var names = links.map(link => "emus {link} hill")
  for opening in [
    "all of the", "none of the", "half the", "lots of", "many", "few", "both", "these",
  ] {
    names.push("{opening} emus")
  }

  for name in names + ["can emus", "do emus", "will the emus", "then emus", "please let emus"] {
    expect newcomers(world, "{name} {remark.plural}") == []
    expect newcomers(world, "emus eat {name}") == []
  }

  for food in Food.all { expect newcomers(world, "emus eat fresh {food.name}") == [] }
}

test "a real name of several words is still a name" {
  name = each(
    "emu wren",
    "sheep tick",
    "plains zebra",
    "horse fly",
    "moon jelly",
    "sea lily",
    "grizzly bear",
    "cock of the rock",
    "may-fly",
  )
  world = world_of("emus are shy. sheep are shy. horses are shy")
  many = Noun.from_one(name).many
  expect newcomers(world, "a {name} has fins") == [many]
    and newcomers(world, "{many} fly") == [many]
}

test "a name doesn't turn odd when a kind is named after its first word" {
  world = world_of("lions mane jellyfish have tentacles. lions have legs")
  expect decree_in(world, "lions mane jellyfish are pink").subject.one == "lions mane jellyfish"
}

test "however a kind is first named, its other number finds it" (remark: Remark) {
  (one, many) = each(
    ("dingo", "dingoes"),
    ("dingo", "dingos"),
    ("mosquito", "mosquitos"),
    ("hoopoe", "hoopoes"),
    ("doe", "does"),
    ("stegosaurus", "stegosauruses"),
    ("marmoset", "marmosets"),
    ("wrasse", "wrasses"),
    ("pixie", "pixies"),
  )
  var singulars: List<Text> = ["a {one} {remark.singular}", "every {one} {remark.singular}"]

  // "The stegosaurus can climb" doesn't give its number away.
  if remark != :can { singulars.push("the {one} {remark.singular}") }
  plural = "all {many} {remark.plural}"
  for singular in singulars {
    expect world_of("{singular}. {plural}").tree.size() == 2
    expect world_of("{plural}. {singular}").tree.size() == 2
  }
}

test "an unknown verb is first told to take a can, unless it follows are and ends in a kind" {
  (line, advice) = each(
    ("cats are furry and chase voles", "can chase voles"),
    ("cats are furry and will chase birds", "can chase birds"),
    ("a cat is furry, shy and chases birds", "can chases birds"),
  )
  expect first_advice(with_birds(), line) == advice
}
