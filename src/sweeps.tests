// Games with decrees that describe their subject or spare some of it.
import ./game { Game }
import ./spoken { reply }

// The lines are separated by full stops.
fn game_of(lines: Str) -> Game {
  var game = Game.new()
  for line in lines.split('.') { _ = reply(edit game, line) }
  game
}

fn answer(lines: Str, last: Str) -> Text {
  var game = game_of(lines)
  reply(edit game, last)
}

fn expect_turned_down(lines: Str, line: Str, reason: Str) {
  var game = game_of(lines)
  before = copy game
  expect reply(edit game, line).contains(reason)
  expect game == before
}

const penguins = "birds live in the sky and have wings. a penguin is a bird that is heavy"

const emus = "{penguins}. all heavy birds live on the ice. an emu is a bird that is heavy. "
  + "birds live in the trees"

test "a described decree reaches each kind just while it fits" {
  expect answer(penguins, "All heavy birds live on the ice")
    .starts_with("[3] All birds that are heavy live on the ice. It falls on penguins.")
  var game = game_of(emus)
  survey = reply(edit game, "look")
  expect survey.contains("birds: in the trees")
  expect survey.contains("penguins: on the ice") and survey.contains("emus: on the ice")

  _ = reply(edit game, "emus are light")
  expect reply(edit game, "look").contains("emus: in the trees")
  _ = reply(edit game, "undo")
  expect reply(edit game, "look") == survey
}

test "a described decree may fall on nobody, and make a kind that is waiting for nothing" {
  var game = Game.new()
  expect reply(edit game, "Everything in the sea has gills")
    == "[1] All creatures that live in the sea have gills. It falls on nobody yet."
  second = reply(edit game, "Heavy birds live in the sea")
  expect second.starts_with("[2] All birds that are heavy live in the sea. It falls on nobody yet.")
  expect not second.contains("waiting")
  expect reply(edit game, "look") == "creatures: dust birds: dust"
}

test "those that it falls on are in the order of look, and a crowd is cut short" {
  lines =
    "let there be birds. let there be cows. an owl is a bird. an emu is a bird. a yak is a cow"
  expect answer(lines, "light things have legs")
    .contains("It falls on creatures, birds, owls and 3 more.")
}

test "a decree for a narrower kind beats a description" {
  var game = game_of("birds live in the sky. a penguin is a bird that is heavy. cows are heavy")
  expect reply(edit game, "All heavy creatures live on the plains").contains("It falls on cows.")
  expect reply(edit game, "look").contains("penguins: in the sky")
}

test "a description beats a later decree only if the named kind doesn't fit it" {
  middle = "an eel is a fish. fish in the sea have gills. fish have no gills"
  expect answer("fish live in the sea. {middle}", each("look fish", "look eels"))
    .contains("They have no gills [4]")

  river = "fish live in the river. {middle}. eels live in the sea"
  expect answer(river, "look eels").contains("They have gills [3]")
  expect answer(river, "look fish").contains("They have no gills [4]")
}

const bats = "birds have wings. a penguin is a bird. a bat is a beast"

test "a description that can't be obeyed is turned down, with the reason" {
  (line, reason) = each(
    ("all heavy birds are tiny", "can't give a build"),
    ("all heavy birds are not tiny", "can't give a build"),
    ("all heavy birds are too heavy to fly", "can't give a build"),
    ("all heavy birds are beasts", "can't give a parent"),
    ("all heavy bats are good swimmers", "can't give a parent"),
    ("a tiny wren is a bird", "can't give a parent"),
    ("all birds in the sea live on the ice", "can't give a home"),
    ("all birds in the sea swim in the river", "can't give a home"),
    ("all birds in the sea are heavy", "can't give a build"),
    ("all birds with wings eat gnats", "one whole kind"),
    ("all birds that have wings eat gnats", "one build or one home"),
    ("all heavy birds in the sea have fins", "one build or one home"),
    ("birds on the moon have fins", "knows no place"),
    ("cats that are big have legs", "Say \"heavy\""),
    ("beasts eat heavy birds", "one whole kind"),
    ("heavy fish eat heavy fish", "one whole kind"),
    ("beasts eat birds in the sea", "knows no food"),
  )
  expect_turned_down(bats, line, reason)
}

test "big describes only a kind that exists, and a name that is a kind stays one" {
  expect answer(bats, "big birds have legs").starts_with("[4] All birds that are heavy have legs.")
  expect answer(bats, "big cats have legs").starts_with("[4] All big cats have legs.")
  expect answer("{bats}. let there be heavy birds", "heavy birds have legs")
    .starts_with("[5] All heavy birds have legs.")
}

test "a denial is judged by what those who fit would keep" {
  expect answer(penguins, "heavy birds cannot fly")
    .starts_with("[3] All birds that are heavy have no wings. It falls on penguins.")
  expect_turned_down(
    each(
      "birds have black stripes",
      "heavy birds live in the sea. things in the sea have black stripes",
    ),
    "heavy birds have no stripes",
    "have no black stripes",
  )
}

test "a kind that has a home only for being heavy doesn't ask to be light" {
  var game = game_of("a dodo is a bird that is heavy. all heavy birds live in the sky")
  speech = reply(edit game, "hear")
  expect speech.contains("Dodos cannot move.") and speech.contains(" 1. Let dodos ")
  expect game.present?.causes == [0, 1] and not speech.contains("Let dodos be light.")
  _ = reply(edit game, "dodos are light")
  expect reply(edit game, "look").ends_with("dodos: dust")
}

test "a described decree can answer a petition, and be undone" {
  var game = game_of("{penguins}. hear penguins")
  before = copy game.chronicle
  expect reply(edit game, "heavy birds live on the ice")
    .starts_with("[3] Let birds that are heavy live on the ice. It falls on penguins.")
  expect game.chronicle.events.last() is some(:granted(_, _))
  expect reply(edit game, "undo").starts_with("You never said, \"Let birds that are heavy live")
  expect game.chronicle == before
}
