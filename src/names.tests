import ./nature { Food }
import ./samples { Remark, links, nonsense_word }
import ./spoken { answer, decree_in, expect_turned_down, reading, world_of }

// What is a name.

test "a name or a thing may be of several words" {
  expect answer("", "a sea lion is a beast").contains("Beasts and sea lions stir")
  expect answer("", "a hawk is a bird of prey").contains("Birds of prey and hawks stir")
  response = answer("", "zebras have hooves and black stripes")
  expect response.starts_with("[1] All zebras have hooves and black stripes.")
  expect response.contains("To have black stripes is of no use")
}

test "a kind may have a build in its name" {
  world = world_of("a big cat has fangs. cats have fur")
  expect decree_in(world, "big cats eat big cats").text() == "All big cats eat big cats"
  expect decree_in(world, "owls eat {each("very small cats", "small animals")}") fails :not_one_kind
}

// The kinds that the line would add to the world.
fn newcomers(world: World, line: Str) -> List<Text> {
  after = world.after(decree_in(world, line)) catch _ { return [] }
  after.tree.kinds()[world.tree.size()..].map(kind => after.name(kind).many)
}

test "a real name of several words is still a name" {
  name = each(
    "emu wren",
    "sheep tick",
    "plains zebra",
    "horse fly",
    "moon jelly",
    "sea lily",
    "grizzly bear",
    "cock of the rock",
    "may-fly",
  )
  world = world_of("emus are shy. sheep are shy. horses are shy")
  many = Noun.from_one(name).many
  expect newcomers(world, "a {name} has fins") == [many]
    and newcomers(world, "{many} fly") == [many]
}

test "a name doesn't turn odd when a kind is named after its first word" {
  world = world_of("lions mane jellyfish have tentacles. lions have legs")
  expect decree_in(world, "lions mane jellyfish are pink").subject.one == "lions mane jellyfish"
}

// What isn't one.

expect reading("a type of bird has fins") fails :not_one_kind
expect reading("a berry has legs") fails :not_a_kind(_)
expect reading("emus eat pine bark beetles") fails :verb_in_name("pine bark beetles")

test "a decree for penguins doesn't go to a new kind with a stray word in its name" {
  (line, advice) = each(
    ("penguins simply cannot fly", "Name the kind alone"),
    ("actually penguins can't fly", "Name the kind alone"),
    ("can penguins fly?", "Name the kind alone"),
    ("all of the penguins have fins", "one whole kind"),
    ("none of the penguins can fly", "one whole kind"),
    ("penguins from the sea have fins", "one whole kind"),
    ("nothing can fly", "one whole kind"),
    ("penguins eat small seeds", "knows no food"),
  )
  expect_turned_down("penguins have wings", line, advice)
}

test "no word between a kind and its verb makes a new kind" (letters: List<u8>, remark: Remark) {
  word = nonsense_word(letters, alphabet_size: 26)
  world = world_of("emus are shy. sheep are shy. sea lions are shy")
  for kind in ["emus", "all sea lions", "creatures"] {
    expect newcomers(world, "{kind} {word} {remark.plural}") == []
  }

  // "Sheep ticks" and "emu wrens" are kinds, so here the word has to be an adverb.
  for adverb in ["{word}ally", "still", "just", "could", "would"] {
    expect newcomers(world, "sheep {adverb} {remark.plural}") == []
    expect newcomers(world, "an emu {adverb} {remark.singular}") == []
  }
}

test "no word that counts a kind, places it or asks about it makes a new kind" (remark: Remark) {
  world = world_of("emus are shy")
  var names = links.map(link => "emus {link} hill")
  for opening in [
    "all of the", "none of the", "half the", "lots of", "many", "few", "both", "these",
  ] {
    names.push("{opening} emus")
  }

  for name in names + ["can emus", "do emus", "will the emus", "then emus", "please let emus"] {
    expect newcomers(world, "{name} {remark.plural}") == []
    expect newcomers(world, "emus eat {name}") == []
  }

  for food in Food.all { expect newcomers(world, "emus eat fresh {food.name}") == [] }
}

// Singular and plural.

test "a kind is the same kind in the singular and the plural" {
  (first, second) = each(
    ("a flamingo is a bird", "flamingoes have fur"),
    ("the stegosaurus lives on the plains", "stegosauruses have legs"),
  )
  expect not answer(first, second).contains("stir in the dust")
}

test "however a kind is first named, its other number finds it" (remark: Remark) {
  (one, many) = each(
    ("dingo", "dingoes"),
    ("dingo", "dingos"),
    ("mosquito", "mosquitos"),
    ("hoopoe", "hoopoes"),
    ("doe", "does"),
    ("stegosaurus", "stegosauruses"),
    ("marmoset", "marmosets"),
    ("wrasse", "wrasses"),
    ("pixie", "pixies"),
  )
  var singulars: List<Text> = ["a {one} {remark.singular}", "every {one} {remark.singular}"]

  // "The stegosaurus can climb" doesn't give its number away.
  if remark != :can { singulars.push("the {one} {remark.singular}") }
  plural = "all {many} {remark.plural}"
  for singular in singulars {
    expect world_of("{singular}. {plural}").tree.size() == 2
    expect world_of("{plural}. {singular}").tree.size() == 2
  }
}
