// Says each line, and returns the answer to the last, unwrapped.
fn Game.play(edit self, lines: [Text]) -> Text {
  var page = Page.new()
  for line in lines {
    page = Page.new()
    @respond(edit page, line)
  }

  page.lines.join(" ").words().list().join(" ")
}

fn answer(lines: [Text]) -> Text {
  var game = Game.new()
  game.play(lines)
}

test "a decree is repeated as it was understood, with what it brought into being" {
  expect answer(["Owls are birds!"])
    .starts_with("[1] An owl is a bird. Birds and owls stir in the dust.")
  expect answer(["birds live in the air"]).contains("The sky lifts")
  expect not answer(["birds live in the air", "bats live in the sky"]).contains("The sky lifts")
  expect answer(["zebras have stripes"]).contains("To have stripes is of no use")
}

test "let there be makes kinds of animals, and wonders of the rest" {
  expect answer([each("let there be owls", "let there be an owl")])
    .starts_with("[1] Let there be owls.")
  expect answer(["let there be {each("light", "stars", "a sea", "exceptions")}"])
    .starts_with("And it was so")
}

test "a kind can't become its own ancestor, and trying changes nothing" {
  var game = Game.new()
  _ = game.play(["a penguin is a bird", "an emperor is a penguin"])
  before = copy game
  expect game.play(["birds are emperors that eat voles"])
    == "The dust will not have it. Every emperor is already a bird, and no kind can be its own ancestor."
  expect game == before
}
