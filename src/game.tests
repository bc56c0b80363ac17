// Says each line, and returns the answer to the last, unwrapped.
fn Game.play(edit self, lines: [Text]) -> Text {
  var page = Page.new()
  for line in lines {
    page = Page.new()
    @respond(edit page, line)
  }

  page.lines.join(" ").words().list().join(" ")
}

fn answer(lines: [Text]) -> Text {
  var game = Game.new()
  game.play(lines)
}

test "a decree is repeated as it was understood, with what it brought into being" {
  expect answer(["Owls are birds!"])
    .starts_with("[1] An owl is a bird. Birds and owls stir in the dust.")
  expect answer(["birds live in the air"]).contains("The sky lifts")
  expect not answer(["birds live in the air", "bats live in the sky"]).contains("The sky lifts")
  expect answer(["zebras have stripes"]).contains("To have stripes is of no use")
}

test "let there be makes kinds of animals, and wonders of the rest" {
  expect answer([each("let there be owls", "let there be an owl")])
    .starts_with("[1] Let there be owls.")
  expect answer(["let there be {each("light", "stars", "a sea", "exceptions")}"])
    .starts_with("And it was so")
}

test "a kind can't become its own ancestor, and trying changes nothing" {
  var game = Game.new()
  _ = game.play(["a penguin is a bird", "an emperor is a penguin"])
  before = copy game
  expect game.play(["birds are emperors that eat voles"])
    == "The dust will not have it. Every emperor is already a bird, and no kind can be its own ancestor."
  expect game == before
}

const opening: List<Text> = ["all birds live in the sky", "a penguin is a bird that is heavy"]

test "those in trouble gather at the gate" {
  expect answer(opening).ends_with("At the gate: birds and penguins. Say \"hear\".")
  expect not answer(["let there be owls"]).contains("gate")
  expect answer(["let there be owls", "hear"]) == "Nobody is at the gate."
  expect answer(["let there be owls", "hear the owl"]) == "Owls have no complaint."
  expect answer(["hear owls"]) == "You have made no kind called \"owls\"."
}

test "a spokesman names the need, the decrees behind it and what he asks for" {
  expect answer(opening + ["hear penguins"])
    == "A penguin arrives from above, at some speed. Penguins cannot move. "
      + "\"We are heavy, and the sky will not hold us up. I was passing anyway.\" "
      + "It blames these decrees: [1] All birds live in the sky. "
      + "[2] A penguin is a bird that is heavy. It asks for an exception: "
      + "1. Let penguins live in the sea. 2. Let penguins live on the plains. "
      + "3. Let penguins be light."
}

test "a broad kind speaks for narrower ones, unless they are called" {
  lines: List<Text> = ["birds live in the sky", "owls are birds", "barn owls are owls"]
  expect answer(lines + ["hear"]).contains("Birds, owls and barn owls cannot move.")
  expect answer(lines + ["hear owls"]).contains("in. Owls and barn owls cannot move.")
}
