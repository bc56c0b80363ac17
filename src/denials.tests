import ./nature { Part }
import ./samples { Asset, Assets, Negation, nonsense_word }
import ./spoken {
  answer, decree_in, expect_turned_down, game_of, is_same_set, reading, reply, with_birds,
}
import ./traits { Trait }

// Ways to deny.

test "a denial needs no apostrophe" {
  line = each("cant fly", "wont fly", "dont have wings", "havent wings", "arent winged")
  expect reading("emus {line}") == "All emus have no wings"
}

test "flightless and its like deny a part" {
  expect reading("an emu is a flightless bird") == "An emu is a bird that has no wings"
  expect reading("slugs are legless, hairless and shell-less")
    == "All slugs have no legs, no fur and no shells"
  expect reading("emus are fearless but not wingless") == "All emus are fearless and have wings"
}

expect reading("emus {each("are hoofless", "have no hoofs")}") == "All emus have no hooves"
expect reading("emus are not good to eat") == "All emus are not good to eat"

test "a word that doesn't describe the part leaves its denial whole" {
  line = each(
    "haven't got fur",
    "don't have their fur",
    "have no more fur",
    "don't have any kind of fur",
    "don't have a single hair",
    "have no trace of fur",
    "are not at all furry",
    "are not a bit furry",
    "are not really furry",
  )
  expect reading("emus {line}") == "All emus have no fur"
}

test "a without that is no condition still denies" {
  line = each("a black and white bird", "a bird with no fur and", "shy,", "a bird that slithers")
  expect decree_in(with_birds(), "an emu is {line} without legs").traits.has(:part(:legs, false))
}

const pigs = "beasts live on the plains and have legs and lungs. a pig is a beast"

expect answer(pigs, "Pigs don't have any legs").starts_with("[3] All pigs have no legs.")
expect answer(pigs, "pigs don't have webbed feet").starts_with("[3] All pigs have no webbed feet.")

test "however a thing is denied, it's taken away or the line is turned down" {
  line = each(
    "have fur not THING",
    "have almost no THING",
    "have fur; no THING",
    "have no THING at all",
    "have fur and lack THING",
    "have fur instead of THING",
    "don't have fur and THING",
    "are birds without fur and THING",
    "shouldn't have THING",
    "don't sing or have THING",
    "have no fur, nor do they have THING",
    "are heavy so cannot ACT",
    "can't even ACT",
    "are heavy and they cannot ACT",
    "can't ACT any more",
    "don't sing, nor can they ACT",
    "are forbidden to ACT",
    "are heavy yet not QUALITY",
  )
  for asset in Asset.all {
    said =
      line.replace("THING", asset.thing).replace("ACT", asset.act).replace("QUALITY", asset.quality)
    decree = decree_in(with_birds(), "emus {said}") catch _ { continue }
    expect decree.subject.one == "emu"
    expect decree.traits.filter(trait => trait.topic() == :part(asset.part))
      == [:part(asset.part, false)]
  }
}

test "not just is read as not only is" (asset: Asset) {
  word = each("only", "just")
  for line in [
    "have not only {asset.thing} but fur",
    "don't only have {asset.thing}, but also fur",
    "not only {asset.act} but have fur",
    "can not only {asset.act} but are furry",
    "aren't only {asset.quality}, they have fur",
  ] {
    expect decree_in(with_birds(), "emus {line.replace("only", word)}").traits
      == [:part(asset.part, true), :part(:fur, true)]
  }
}

expect answer(
  "birds live in the sky and have wings. a duck is a bird",
  "ducks have not just wings but webbed feet",
).starts_with("[3] All ducks have wings and webbed feet.")

// A denied build.

test "a build that is denied leaves any other as it is" {
  expect answer("whales are heavy", "whales are not small").starts_with("[2] All whales are heavy.")
  expect answer("mice are tiny", "mice are not heavy").starts_with("[2] All mice are tiny.")
  expect answer("", "mice are tiny and not heavy").starts_with("[1] All mice are tiny.")
}

expect reading("emus are not too heavy to eat nuts") == "All emus are light"

// How far a denial reaches.

test "a denial takes away all of a list that ends in or" {
  var game =
    game_of("beasts live on the plains, have legs and wings, and eat grass. a snake is a beast")
  response = reply(
    edit game,
    "snakes {each("have no legs or", "have neither legs nor", "don't have legs or")} wings",
  )
  expect response.starts_with("[3] All snakes have no legs and no wings.")
  expect reply(edit game, "look")
    .ends_with("beasts: on the plains, content snakes: on the plains, unable to move")
}

expect answer("", "Snakes have no legs, wings or fins")
  .starts_with("[1] All snakes have no legs, no wings and no fins.")

expect answer("", "Penguins cannot fly or swim")
  .starts_with("[1] All penguins have no wings and no fins.")

test "an or with no denial is turned down" {
  expect_turned_down("", "Snakes have legs or wings", "no legs or wings")
  expect answer("Snakes have legs or wings", "look") == "creatures: dust"
}

test "a denial stops where a gift begins" {
  line = each("have no legs but fur", "don't have legs, just fur", "cannot walk and are furry")
  expect decree_in(with_birds(), "seals {line}").traits == [:part(:legs, false), :part(:fur, true)]
}

test "an or that no denial reaches is turned down" {
  line = each(
    "have legs or no wings",
    "have legs nor wings",
    "have no legs but wings or fins",
    "have no legs or can fly",
    "can't fly and have legs or fins",
    "live in the sky or the sea",
  )
  expect reading("emus {line}") fails :undenied_or
}

test "a denial covers its whole list, and nothing beside it" (denial: Negation, assets: Assets) {
  list = english.series(assets.map(asset => asset.text(denial.wording)), "or")
  denied = assets.map(asset => Trait.part(asset.part, false))
  for ending in [" or ", ", or ", " nor ", ", nor "] {
    said = "{denial.opening} {list.replace(" or ", ending)}"
    expect is_same_set(decree_in(with_birds(), "emus {said}").traits, denied)
    for line in ["have fur and {said}", "{said} and have fur", "{said}, but are furry"] {
      expect is_same_set(
        decree_in(with_birds(), "emus {line}").traits,
        denied + [:part(:fur, true)],
      )
    }
  }
}

test "an and that a denial may or may not reach is turned down" {
  line = each(
    "Snakes have no arms and legs",
    "snakes have no legs, wings and fins",
    "penguins cannot fly and swim",
    "penguins are not heavy and furry",
  )
  expect_turned_down("", line, each("\"or\" to deny both", "\"but\" to give the second"))
  expect answer(line, "look") == "creatures: dust"
}

test "an item that plainly is or isn't denied may follow a denial" {
  (line, meaning) = each(
    ("Snakes have no legs and a long tongue", "snakes have long tongues and no legs"),
    ("Snakes have no legs but fangs", "snakes have fangs and no legs"),
    ("snakes have no legs and have fangs", "snakes have fangs and no legs"),
    ("Snakes have no legs and no wings", "snakes have no legs and no wings"),
    ("snakes don't have legs and wings", "snakes have no legs and no wings"),
    ("Penguins are flightless and heavy", "penguins have no wings and are heavy"),
  )
  expect answer("", line).starts_with("[1] All {meaning}.")
}

test "a denied list that ends in and is denied whole, or else turned down" (
  first: Asset,
  rest: Assets,
) {
  for denial in Negation.all {
    items = ([first] + rest).map(asset => asset.text(denial.wording))

    // A second "able to" is a verb of its own, like a second "can".
    if items[..2].all(item => item.starts_with("able to ")) { continue }
    for ending in [" and ", ", ", ", and "] {
      line = "emus {denial.opening} {english.series(items).replace(" and ", ending)}"
      if denial is :do_not_have | :have_not_any | :never_have | :without {
        denied = ([first] + rest).map(asset => Trait.part(asset.part, false))
        expect is_same_set(decree_in(with_birds(), line).traits, denied)
      } else {
        expect reading(line) fails _
      }
    }
  }
}

test "a bare item after a denial and an and is turned down, however the denial is put" (
  asset: Asset,
) {
  line = each(
    "have no fur or fangs and THING",
    "have no fur, no fangs and THING",
    "have no fur and also THING",
    "have no fur and useless THING",
    "have no fur, THING but fangs",
    "are birds with no fur and THING",
    "cannot hoot and ACT",
    "cannot dig far and also ACT",
    "never sing and ACT in the sea",
    "are not allowed to hoot and ACT",
    "have no wish to sing and ACT",
    "are no longer shy and QUALITY",
  )
  said =
    line.replace("THING", asset.thing).replace("ACT", asset.act).replace("QUALITY", asset.quality)
  expect reading("emus {said}") fails _
}

expect reading("an emu never flies and swims") fails _
expect reading("emus are not too heavy to fly and furry") fails _

test "after a denial, an item with its own verb or denial means what it would alone" {
  (denial, item, alone) = each(
    ("cannot fly", "can swim", "swims"),
    ("cannot fly", "swims", "swims"),
    ("cannot fly", "it swims", "swims"),
    ("cannot fly", "lives on the ice", "lives on the ice"),
    ("is unable to fly", "able to swim", "swims"),
    ("has no legs", "slithers", "slithers"),
    ("has no legs", "just fins", "swims"),
    ("has no legs", "only fins", "swims"),
    ("has no legs", "an odd nose and fur", "has an odd nose and fur"),
    ("is not friendly to birds", "swims", "swims"),
    ("is not shy", "flightless", "has no wings"),
    ("is not shy", "quite non-toxic", "is quite non-toxic"),
  )
  expect decree_in(with_birds(), "an emu {denial}{each(" and", ",")} {item}").traits
    == [denial, alone].flat_map(part => decree_in(with_birds(), "an emu {part}").traits)
}

expect reading("snakes have no legs and slither") == "All snakes have scales and no legs"
expect reading("emus don't eat nuts and seeds") fails :only_says_what_not

// What can't be denied.

test "a denial that would leave the thing in place is turned down" {
  line = each(
    "are not birds",
    "don't swim in the sea",
    "are not able to eat nuts",
    "don't fly or eat nuts",
  )
  expect reading("emus {line}") fails :only_says_what_not
  expect reading("emus have a mane and no manes") fails :clash(_, _)
}

test "a home, a food or a parent can't be denied in a roundabout way" {
  line = each("in the sky", "allowed to live in the sky", "meant to eat nuts", "birds today")
  expect reading("emus are not {line}") fails :only_says_what_not
}

expect reading("emus are not small birds") fails :only_says_what_not

// Reasons, conditions and roundabout denials.

test "a denial with a reason isn't taken for a trait for show" {
  expect_turned_down(
    "birds have wings. a penguin is a bird",
    "Penguins cannot fly because they are heavy",
    "\"penguins are heavy and cannot fly\"",
  )
}

test "a denial with a reason or a condition is turned down" (denial: Negation, assets: Assets) {
  list = english.series(assets.map(asset => asset.text(denial.wording)), "or")
  for clause in ["because they are heavy", "as they have fur", "if wet", "until spring"] {
    for gap in [" ", ", "] {
      expect reading("emus {denial.opening} {list}{gap}{clause}") fails _
    }
  }
}

test "a denial that would give the thing, or be dropped, is turned down" {
  line = each(
    "are not covered with fur",
    "have lost their wings",
    "are incapable of flight",
    "are too heavy to fly, nor can they swim",
  )
  expect reading("emus {line}") fails :stray_denial
}

test "a part that is denied in a roundabout way isn't given or left" {
  lines = "a boa is a snake. snakes are venomous. birds have wings. a penguin is a bird"
  line = each(
    "boas are non venomous",
    "snakes have all lost their legs",
    "penguins can do anything but fly",
    "penguins have flippers in place of wings",
  )
  expect_turned_down(lines, line, "what you are denying")
}

expect reading("emus are no longer unable to fly") fails :stray_denial

test "a denial that is hedged or denied again is turned down" (denial: Negation, asset: Asset) {
  thing = asset.text(denial.wording)
  var lines: List<Text> = ["{denial.opening} not {thing}", "never {denial.opening} {thing}"]
  if denial.opening.ends_with("n't") or denial == :cannot {
    lines.push("{denial.opening} always {thing}")
  }

  for line in lines { expect reading("emus {line}") fails _ }
}

// A part that is described.

test "a part that is described, or is only a condition, isn't taken" {
  line =
    each("Pigs don't have long legs", "pigs have no long legs", "pigs cannot breathe without lungs")
  expect_turned_down(pigs, line, "what you are denying")
}

test "no denial takes a part that is described" (denial: Negation, letters: List<u8>) {
  drawn = nonsense_word(letters)
  names: List<Text> = match denial.wording {
    :thing => Part.all.map(part => part.many)
    :quality => ["winged", "scaly", "furry", "venomous", "spiny", "smelly"]
    :act => return
  }

  for name in names {
    for word in [drawn, "two", "both", "all", "too", "highly"] {
      for line in ["{denial.opening} {word} {name}", "{denial.opening} pink or {word} {name}"] {
        expect reading("emus {line}") fails _
      }
    }
  }
}

expect reading("emus have no fear of claws") fails :stray_denial
expect reading("emus have two legs") == "All emus have legs"

test "no denial takes a part that follows just, only or without, or that a with describes" (
  denial: Negation,
  asset: Asset,
) {
  thing = asset.text(denial.wording)
  for line in [
    "{denial.opening} just {thing}",
    "{denial.opening} just {thing} but are shy",
    "{denial.opening} pink without {asset.thing}",
    "{denial.opening} pink or gray without their {asset.thing}",
    "{denial.opening} pink with no {asset.thing}",
    "{denial.opening} {thing} with spots",
    "are helpless without {asset.thing}",
    "don't have only {asset.thing} but fur",
    "no longer have only {asset.thing}",
    "never only {asset.act}",
    "are unable to only {asset.act}",
    "are not very scaly",
  ] {
    decree = decree_in(with_birds(), "emus {line}") catch _ { continue }
    expect not decree.traits.any(trait => trait is :part(_, false))
  }
}
