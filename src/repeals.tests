// Games in which a decree is repealed.
import ./page { Page }
import ./spoken { answer, expect_turned_down, game_of, reply }

test "a repeal strikes out one decree, and the others keep their numbers" {
  var game = game_of(
    "birds live in the sky and have wings. a penguin is a bird that is heavy. "
      + "all heavy birds live on the ice. birds eat gnats"
  )
  expect reply(edit game, each("repeal 3", "Repeal [3]."))
    == "You repeal [3] All birds that are heavy live on the ice. "
      + "At the gate: birds and penguins. Say \"hear\"."
  traits = reply(edit game, "look penguins")
  expect traits.contains("They live in the sky [1], being birds.")
  expect traits.contains("They eat gnats [4], being birds.") and not traits.contains("[3]")
  expect reply(edit game, "decrees")
    == "[1] All birds live in the sky and have wings. [2] A penguin is a bird that is heavy. "
      + "[3] All birds that are heavy live on the ice. (repealed) [4] All birds eat gnats."
  expect reply(edit game, "Birds have beaks").starts_with("[5] ")
}

const fish = "fish live in the river. fish live in the sea"

test "a repeal brings back the older decree that was replaced" {
  expect answer("{fish}. repeal 2", "look").contains("fish: in the river")
  expect answer("{fish}. repeal 2. repeal 1", "look") == "creatures: dust fish: dust"
}

test "undo takes back a repeal" {
  var game = game_of("{fish}. repeal 2")
  expect reply(edit game, "undo")
    == "You never repealed [2] All fish live in the sea. At the gate: fish. Say \"hear\"."
  expect reply(edit game, "look").contains("fish: in the sea")
  expect not reply(edit game, "decrees").contains("repealed")
  expect game == game_of(fish)
}

test "a kind that loses its only parent stays, with those below it" {
  var page = Page.new()
  var game = game_of(
    "birds live in the sky. a penguin is a bird that is heavy. an emperor is a penguin. repeal 2"
  )
  game.respond(edit page, "look")
  expect page.lines == [
    "creatures: dust",
    "  birds: in the sky, unable to move, eat or rest",
    "  penguins: dust",
    "    emperors: dust",
  ]
}

const bats = "a bat is a bird. let there be beasts. a bat is a beast"

test "a repeal sends a kind back to the parent that it had before" {
  expect answer("{bats}. repeal 3", "look bats").ends_with("They are birds [1].")
  expect answer("{bats}. repeal 1", "look bats").ends_with("They are beasts [3].")
}

test "a repeal that would make a kind its own ancestor is turned down, and says what to do" {
  lines = "{bats}. a bird is a bat. beasts live in the caves. hear"
  expect_turned_down(
    lines,
    "repeal 3",
    "bring back [1] A bat is a bird. A kind would then be its own ancestor. First say \"repeal 1\".",
  )
  expect answer("{lines}. repeal 1", "repeal 3")
    == "You repeal [3] A bat is a beast. " + "At the gate: beasts. Say \"hear\"."
}

test "after a repeal, the other decrees hold as they were echoed, and aren't read again" {
  whales = "whales are heavy. whales are not small. repeal 1"
  expect answer(whales, "look whales").ends_with("They are heavy [2].")

  lions = "a cat is a beast. a lion is a cat. lions are heavy beasts. repeal 2"
  expect answer(lions, "look lions").ends_with("where to live. They are heavy [3].")

  // This would be turned down now, since penguins are no longer below birds.
  birds = "a penguin is a bird. birds except penguins can fly. repeal 1"
  expect answer(birds, "look birds").ends_with("They have wings [2].")
}

test "a denial holds again when the decree that lifted it is repealed" {
  hens = "hens cannot fly far. hens can fly far"
  expect answer("{hens}. repeal 2", "look hens").ends_with("They are not able to fly far [1].")
  expect answer("{hens}. repeal 1", "look hens").ends_with("where to live. They have wings [2].")
}

test "a broader kind's denial holds once the manner that kept it off is repealed" {
  var game =
    game_of("a cheetah is a beast. cheetahs can run fast. beasts cannot run fast. repeal 2")
  repealed = reply(edit game, "look cheetahs")
  expect repealed.contains("They are not able to run fast [3], being beasts.")
  expect not repealed.contains("legs")

  _ = reply(edit game, "undo")
  restored = reply(edit game, "look cheetahs")
  expect restored.contains("They have legs [2].") and not restored.contains("run fast")
}

test "a granted plea can be repealed, and that is no answer to the spokesman" {
  var game = game_of("birds live in the sky. hear")
  granted = reply(edit game, "1")
  expect granted.starts_with("[2] Let birds have wings.") and granted.contains("Birds cannot eat.")
  expect reply(edit game, "repeal 2")
    == "You repeal [2] Let birds have wings. At the gate: birds. Say \"hear\"."
  expect reply(edit game, "1").starts_with("Nobody is before you.")
  petition = reply(edit game, "hear")
  expect petition.contains("Birds cannot move.")
  expect petition.contains("It blames this decree: [1] All birds live in the sky. It asks")
}

test "a repeal is no answer to the spokesman, even if it ends his trouble" {
  var game = game_of("cows live on the plains, have legs and eat grass. cows have no legs. hear")
  expect reply(edit game, "repeal 2") == "You repeal [2] All cows have no legs."
  expect game.present is none and not reply(edit game, "myth").contains("came to the gate")
}

test "a refusal stands through a repeal, unless other decrees are then to blame" {
  lines = "cows live in the mountains and eat grass. cows have fur. cows live on the plains. "
    + "hear. refuse"
  expect not answer(lines + each("", ". hear cows"), "repeal 2").contains("At the gate")
  expect answer(lines, "repeal 3").contains("At the gate: cows.")
}

test "a refusal holds again when the plea that was granted after it is repealed" {
  var game = game_of("birds live in the sky and eat gnats and have sleepless eyes. hear")
  expect reply(edit game, "no").starts_with("The bird bows stiffly.")
  _ = reply(edit game, "hear birds")
  expect reply(edit game, "1").starts_with("[2] ")
  _ = reply(edit game, "repeal 2")
  expect reply(edit game, "look birds").starts_with("Birds cannot move.")
  expect reply(edit game, "hear") == "Nobody is at the gate."
}

const wingless = "birds live in the sky. birds have wings. repeal 2"

test "a repeal that can't be made says why, and changes nothing, even during a hearing" {
  (line, reason) = each(
    ("repeal", "needs the number of one decree"),
    ("repeal birds", "needs the number of one decree"),
    ("repeal birds have wings", "needs the number of one decree"),
    ("repeal 1 2", "needs the number of one decree"),
    ("repeal 99999999999999999999", "needs the number of one decree"),
    ("repeal 0", "There is no decree [0]."),
    ("repeal -1", "There is no decree [-1]."),
    ("repeal 2", "You have already repealed [2]."),
    ("repeal 3", "There is no decree [3]."),
  )
  expect_turned_down("{wingless}. hear", line, reason)
  expect answer("{wingless}. hear. {line}", "1").starts_with("[3] Let birds have wings.")
}

test "the myth keeps the decree, and tells the repeal as a saying" {
  myth = answer(wingless, "myth")
  expect myth.contains(
    "On the first day the Maker said, \"All birds live in the sky. All birds have wings. "
      + "I take this back: All birds have wings.\""
  )
  expect myth.contains("And so to this day the bird lives in the sky. It cannot move")
}

test "a repeal after an answer begins a new day, and the exception still counts" {
  expect answer("birds live in the sky. hear. 1. repeal 2", "myth").contains(
    "the Maker made 1 exception. "
      + "On the second day the Maker said, \"I take this back: Let birds have wings.\" And it was so."
  )
}

expect answer("", "help").contains("repeal NUMBER strike out")
