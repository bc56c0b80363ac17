// Games with decrees that describe their subject or spare some of it.
import ./english
import ./game { Game }
import ./model
import ./spoken { Saga, answer, expect_turned_down, game_of, reply }

const penguins = "birds live in the sky and have wings. a penguin is a bird that is heavy"

const emus = "{penguins}. all heavy birds live on the ice. an emu is a bird that is heavy. "
  + "birds live in the trees"

test "a described decree reaches each kind just while it fits" {
  expect answer(penguins, "All heavy birds live on the ice")
    .starts_with("[3] All birds that are heavy live on the ice. It falls on penguins.")
  var game = game_of(emus)
  survey = reply(edit game, "look")
  expect survey.contains("birds: in the trees")
  expect survey.contains("penguins: on the ice") and survey.contains("emus: on the ice")

  _ = reply(edit game, "emus are light")
  expect reply(edit game, "look").contains("emus: in the trees")
  _ = reply(edit game, "undo")
  expect reply(edit game, "look") == survey
}

test "a described decree may fall on nobody, and make a kind that is waiting for nothing" {
  var game = Game.new()
  expect reply(edit game, "Everything in the sea has gills")
    == "[1] All creatures that live in the sea have gills. It falls on nobody yet."
  second = reply(edit game, "Heavy birds live in the sea")
  expect second.starts_with("[2] All birds that are heavy live in the sea. It falls on nobody yet.")
  expect not second.contains("waiting")
  expect reply(edit game, "look") == "creatures: dust birds: dust"
}

test "the kinds that a decree falls on are in the order of look, and a crowd is cut short" {
  lines =
    "let there be birds. let there be cows. an owl is a bird. an emu is a bird. a yak is a cow"
  expect answer(lines, "light things have legs")
    .contains("It falls on creatures, birds, owls and 3 more.")
}

test "a decree for a narrower kind beats a description" {
  var game = game_of("birds live in the sky. a penguin is a bird that is heavy. cows are heavy")
  expect reply(edit game, "All heavy creatures live on the plains").contains("It falls on cows.")
  expect reply(edit game, "look").contains("penguins: in the sky")
}

test "a description beats a later decree only if the named kind doesn't fit it" {
  middle = "an eel is a fish. fish in the sea have gills. fish have no gills"
  expect answer("fish live in the sea. {middle}", each("look fish", "look eels"))
    .contains("They have no gills [4]")

  river = "fish live in the river. {middle}. eels live in the sea"
  expect answer(river, "look eels").contains("They have gills [3]")
  expect answer(river, "look fish").contains("They have no gills [4]")
}

const bats = "birds have wings. a penguin is a bird. a bat is a beast"

test "a description that can't be obeyed is turned down, with the reason" {
  (line, reason) = each(
    ("all heavy birds are tiny", "can't give a build"),
    ("all heavy birds are not tiny", "can't give a build"),
    ("all heavy birds are too heavy to fly", "can't give a build"),
    ("all heavy birds are beasts", "can't give a parent"),
    ("all heavy bats are good swimmers", "can't give a parent"),
    ("a tiny wren is a bird", "can't give a parent"),
    ("all birds in the sea live on the ice", "can't give a home"),
    ("all birds in the sea swim in the river", "can't give a home"),
    ("all birds in the sea are heavy", "can't give a build"),
    ("all birds with wings eat gnats", "one whole kind"),
    ("all birds that have wings eat gnats", "one build or one home"),
    ("all heavy birds in the sea have fins", "one build or one home"),
    ("birds on the moon have fins", "knows no place"),
    ("cats that are big have legs", "Say \"heavy\""),
    ("beasts eat heavy birds", "one whole kind"),
    ("heavy fish eat heavy fish", "one whole kind"),
    ("beasts eat birds in the sea", "knows no food"),
  )
  expect_turned_down(bats, line, reason)
}

test "big describes only a kind that exists, and a name that is a kind stays one" {
  expect answer(bats, "big birds have legs").starts_with("[4] All birds that are heavy have legs.")
  expect answer(bats, "big cats have legs").starts_with("[4] All big cats have legs.")
  expect answer("{bats}. let there be heavy birds", "heavy birds have legs")
    .starts_with("[5] All heavy birds have legs.")
}

test "a denial is judged by what those who fit would keep" {
  expect answer(penguins, "heavy birds cannot fly")
    .starts_with("[3] All birds that are heavy have no wings. It falls on penguins.")
  expect_turned_down(
    each(
      "birds have black stripes",
      "heavy birds live in the sea. things in the sea have black stripes",
    ),
    "heavy birds have no stripes",
    "have no black stripes",
  )
}

test "a kind that has a home only for being heavy doesn't ask to be light" {
  var game = game_of("a dodo is a bird that is heavy. all heavy birds live in the sky")
  speech = reply(edit game, "hear")
  expect speech.contains("Dodos cannot move.") and speech.contains(" 1. Let dodos ")
  expect game.present?.causes == [0, 1] and not speech.contains("Let dodos be light.")
  _ = reply(edit game, "dodos are light")
  expect reply(edit game, "look").ends_with("dodos: dust")
}

test "a described decree can answer a petition, and be undone" {
  var game = game_of("{penguins}. hear penguins")
  before = copy game.chronicle
  expect reply(edit game, "heavy birds live on the ice")
    .starts_with("[3] Let birds that are heavy live on the ice. It falls on penguins.")
  expect game.chronicle.events.last() is some(:granted(_, _))
  expect reply(edit game, "undo").starts_with("You never said, \"Let birds that are heavy live")
  expect game.chronicle == before
}

const owls = "birds live in the sky. a penguin is a bird. an emperor is a penguin. an owl is a bird"

test "a decree passes over the spared and all below them" {
  var game = game_of(owls)
  expect reply(
    edit game,
    each("All birds except penguins can fly", "birds have wings, except penguins"),
  ).starts_with("[5] All birds except penguins have wings. It falls on birds and owls.")
  expect reply(edit game, "hear penguins").contains("Penguins and emperors cannot move.")
  expect reply(edit game, "Birds have wings").starts_with("[6] Let birds have wings.")
  for kind in ["birds", "penguins", "emperors", "owls"] {
    expect reply(edit game, "look {kind}").contains("They have wings [6]")
  }
}

test "the decree that a sparing one replaces still holds for the spared" {
  var game = game_of(owls)
  expect reply(edit game, "All birds except for penguins and owls live in the trees")
    .starts_with("[5] All birds except penguins and owls live in the trees. It falls on birds.")
  expect reply(edit game, "look emperors").contains("They live in the sky [1], being birds.")
}

test "a sparing that can't be obeyed is turned down, with what to decree first" {
  (line, advice) = each(
    ("all birds except bats have legs", "first say \"a bat is a bird\""),
    ("all birds except emus have legs", "first say \"an emu is a bird\""),
    ("all fish except penguins have legs", "first say \"a penguin is a fish\""),
    ("all birds except penguins can fly", "\"penguins have no wings\""),
    ("all birds except penguins are beasts", "First say \"a bird is a beast\""),
    ("all birds except birds have legs", "would leave nobody"),
    ("all fish except fish have legs", "would leave nobody"),
    ("all penguins except birds have legs", "would leave nobody"),
  )
  expect_turned_down(bats, line, advice)
}

test "a kind that has the trait anyway can be spared once the advice is followed" {
  gift = each(
    "live on the plains",
    "sleep on the ice",
    "eat grass",
    "eat voles",
    "are light",
    "are tiny",
    "fly",
    "cannot swim",
    "have a crest",
    "are not shy",
  )
  var game = game_of("birds {gift}. an emu is a bird")
  line = "birds except emus {gift}"
  _ = reply(edit game, reply(edit game, line).split('"').list()[1])
  expect reply(edit game, line).starts_with("[4] All birds except emus ")
}

test "a sparing decree can answer a petition, and be undone" {
  var game = game_of("{owls}. hear")
  before = copy game.chronicle
  expect reply(edit game, "birds fly except owls")
    .starts_with("[5] Let birds except owls have wings.")
  expect reply(edit game, "undo").starts_with("You never said, \"Let birds except owls have wings.")
  expect game.chronicle == before
}

test "help shows how to describe a subject and how to spare a kind" {
  expect answer("", "help").contains(each("all heavy birds ", " in the sea has ", "birds except "))
}

test "in any game, a decree is echoed as it was said, or is turned down for whom it spares" (
  saga: Saga,
) {
  var game = Game.new()
  for step in saga.steps() {
    decree = step.decree()
    if decree.traits.is_empty() {
      _ = reply(edit game, decree.text())
      continue
    }

    said = copy game.chronicle.world.decrees
    is_pointless = decree.spared.any(
      name => not model.lineage(said, name)[1..].has(decree.subject)
        or game.chronicle.world.find(name) is none
        or decree.traits.any(trait => model.trait_of(said, name, trait.topic()) == trait)
    )

    echo = reply(edit game, decree.text())
    decrees = game.chronicle.world.decrees
    expect decrees.size == said.size + if is_pointless { 0 } else { 1 }
    if is_pointless { continue }
    expect echo.starts_with("[{decrees.size}] {decree.text()}.")
    expect echo.contains("It falls on") == not decree.is_plain()
    if decree.is_plain() { continue }

    world = game.chronicle.world
    names = world.tree.outline()
      .map(kind => world.name(kind))
      .filter(
        name => decree.traits.any(trait => model.winner(decrees, name, trait.topic()) == said.size)
      )
    fallen = english.short_series(names.map(name => name.many))
    expect echo.contains(" It falls on {if names.is_empty() { "nobody yet" } else { fallen }}.")
  }
}

// The numbers of the decrees that the kind's spokesman is heard to blame.
fn blamed(lines: Str, name: Str) -> List<Int> {
  speech = answer(lines, "hear {name}")
  speech.split('[').list()[1..].filter_map(rest => rest.cut(']').0.to_int())
}

test "a petition cites the decrees that made the kind fit" {
  lines =
    "Everything in the sea has gills. Heavy birds live in the sea. a penguin is a bird that has "
      + "fins, eats seaweed and sleeps on the ice. penguins are heavy. birds have beaks"
  speech = answer(lines, "hear")
  expect speech.contains("Penguins cannot rest.") and speech.contains("You gave us gills")
  expect blamed(lines, "") == [1, 2, 3, 4]
}

const sharks = "fish live in the sea, have fins and gills, and eat seaweed. a shark is a fish. "
  + "sharks are heavy. an orca is a fish that is heavy. a sprat is a fish that is tiny"

test "hunters leave alone only those that their decree reaches, and are cited for fitting" {
  expect answer(sharks, "Heavy fish eat fish").contains("It falls on sharks and orcas.")
  expect answer("{sharks}. Heavy fish eat fish", "look")
    == "creatures: dust fish: in the sea, unable to rest sharks: in the sea, content "
      + "orcas: in the sea, content sprats: in the sea, unable to rest"
  expect blamed("{sharks}. Heavy fish eat fish", "sprats") == [1, 2, 3, 5, 6]
  expect blamed("{sharks}. fish except sprats and sharks eat fish", "sharks") == [1, 2, 6]
}

test "a petition cites the decrees that put prey far away by a description" {
  lines =
    "cats live in the caves, have claws and whiskers, and eat yaks. heavy things live on the ice. "
      + "yaks are heavy. yaks have fur"
  expect blamed(lines, "cats") == [1, 2, 3]
}

test "a petition cites a sparing decree only if it would have given a part that is needed" {
  (lines, cited): (Text, List<Int>) = each(
    ("All birds except penguins can fly", [1, 2, 5]),
    ("birds have no wings. birds except penguins fly", [1, 2, 5, 6]),
    ("birds except penguins fly. birds except penguins fly", [1, 2, 6]),
    ("penguins are tiny. tiny birds except penguins fly", [1, 2, 5, 6]),
    ("tiny birds except penguins fly", [1, 2]),
    ("birds except penguins swim", [1, 2]),
    ("birds except penguins cannot fly", [1, 2]),
    ("birds except penguins fly. birds cannot fly", [1, 2, 6]),
    ("penguins cannot fly. birds except penguins fly", [1, 2, 5]),
    ("penguins are heavy and live in the caves. birds except penguins fly", [5]),
  )
  expect blamed("{owls}. {lines}", "penguins") == cited
}

test "a refused spokesman returns when he is spared a part that he needs" {
  expect answer("{owls}. hear. refuse", "birds except penguins fly")
    .contains("At the gate: birds and penguins.")
}

test "a petition cites what keeps a decree that it blames from reaching too far" {
  // But for [3], sprats would be heavy, and left alone.
  expect blamed(
    "fish are heavy, live in the sea, have fins and gills and eat seaweed. a sprat is a fish. "
      + "sprats are tiny. heavy fish eat fish. sprats are shy",
    "sprats",
  ) == [1, 2, 3, 4]

  // But for [2], birds would be light too, and [3] would beat [1].
  expect blamed(
    "light birds live in the sea. birds are heavy. birds live on the ice and have no fins. "
      + "a wren is a light bird. cows are heavy",
    "wrens",
  ) == [1, 2, 3, 4]
}

test "look gives the description as the reason, even to the kind that is named" {
  expect answer(emus, "look emus").contains("They live on the ice [3], being birds that are heavy.")
  expect answer(
    "everything in the sea has gills. heavy birds live in the sea. a penguin is a heavy bird",
    "look penguins",
  ).contains("They have gills [1], being creatures that live in the sea.")
  expect answer("fish live in the sea. fish in the sea have gills", "look fish")
    .ends_with("They have gills [2], being fish that live in the sea.")
}

test "a trait is an exception only to a decree that reaches the kind" {
  expect answer("{emus}. emus live on the plains", "look emus")
    .contains("They live on the plains [6], an exception to [3].")
  expect answer("{owls}. birds except penguins fly. penguins cannot fly", "look penguins")
    .ends_with("They have no wings [6].")
}

test "a tale quotes a described decree, and gives the description as the reason" {
  expect answer(emus, "myth").ends_with(
    "The Maker said, \"All birds that are heavy live on the ice. An emu is a bird that is heavy.\" "
      + "And so to this day the emu is heavy. Being a bird, it has wings. Being a bird that is heavy, "
      + "it lives on the ice. Its wings are only for show. It cannot move, eat or rest, and would "
      + "like that known."
  )
}

test "a hunter with prey among the spared blames being of their kind only if that starves it" {
  far = "fish live in the trees. a pike is a fish. eels live on the ice and have claws. "
    + "an eel is a fish. creatures except pikes eat fish"
  expect answer(far, "hear eels").contains("Eels cannot eat.")
  expect blamed(far, "eels") == [1, 2, 3, 5]

  // But for [3], eels could eat the fish on the ice.
  near = "creatures live on the ice and have claws. a pike is a fish that lives in the trees. "
    + "an eel is a fish. creatures except pikes eat fish"
  expect blamed(near, "eels") == [1, 2, 3, 4]
}
