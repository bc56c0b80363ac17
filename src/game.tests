import ./nature { Place }
import ./spoken { Turn, answer, game_of, played, reply }

const opening = "all birds live in the sky. a penguin is a bird that is heavy"

// Decrees.

test "a decree is repeated as it was understood, with what it brought into being" {
  expect answer("", "Owls are birds!")
    .starts_with("[1] An owl is a bird. Birds and owls stir in the dust.")
  expect answer("", "birds live in the air").contains("The sky lifts")
  expect not answer("birds live in the air", "bats live in the sky").contains("The sky lifts")
  expect answer("", "zebras have stripes").contains("To have stripes is of no use")
}

test "a kind with no home says what it's waiting for" {
  expect answer("", "snakes are reptiles").ends_with("Snakes are waiting to be told where to live.")
  expect not answer("all birds live in the sky", "a penguin is a bird that is heavy")
    .contains("waiting")
  expect answer("", "look at animals").starts_with("Creatures are still dust")
}

// Hearings.

test "those in trouble gather at the gate" {
  expect answer("all birds live in the sky", "a penguin is a bird that is heavy")
    .ends_with("At the gate: birds and penguins. Say \"hear\".")
  expect not answer("", "let there be owls").contains("gate")
  expect answer("let there be owls", "hear") == "Nobody is at the gate."
  expect answer("let there be owls", "hear the owl") == "Owls have no complaint."
  expect answer("", "hear owls") == "You have made no kind called \"owls\"."
}

test "a spokesman names the need, the decrees behind it and what he asks for" {
  expect answer(opening, "hear penguins")
    == "A penguin arrives from above, at some speed. Penguins cannot move. "
      + "\"We are heavy, and the sky will not hold us up. I was passing anyway.\" "
      + "It blames these decrees: [1] All birds live in the sky. "
      + "[2] A penguin is a bird that is heavy. It asks for an exception: "
      + "1. Let penguins live in the sea. 2. Let penguins live on the plains. "
      + "3. Let penguins be light. "
      + "Answer with a number, with \"refuse\", or with a decree of your own."
}

test "a broad kind speaks for narrower ones, unless they are called" {
  lines = "birds live in the sky. owls are birds. barn owls are owls"
  expect answer(lines, "hear").contains("Birds, owls and barn owls cannot move.")
  expect answer(lines, "hear owls").contains("in. Owls and barn owls cannot move.")
}

test "a spokesman leaves out a narrower kind that has only other needs" {
  lines = "birds live in the sky. an owl is a bird that has wings. an emu is a bird"
  expect answer(lines, each("hear birds", "hear")).contains(". Birds and emus cannot move.")
}

test "a granted plea is an exception for that kind alone" {
  var game = game_of("{opening}. hear penguins")
  response = reply(edit game, each("1", "grant 1", "yes"))
  expect response.starts_with("[3] Let penguins live in the sea.")
  expect response.contains("Penguins cannot move. \"We have nothing to swim with.")
  expect reply(edit game, "hear birds").contains("We hang in the sky")
}

test "answering every petition empties the gate" {
  expect answer("cows live on the plains. hear. 1", "1").ends_with(
    "Cows can now move, eat and rest. The gate is empty, and you see that it is good enough. "
      + "Decree more, or say \"myth\"."
  )
}

test "the player's own decree is an answer if it helps" {
  heard = "{opening}. hear penguins"
  expect answer(heard, "penguins live on the ice").starts_with("[3] Let penguins live on the ice.")
  expect answer(heard, "penguins have wings")
    .starts_with("[3] All penguins have wings. The penguin is none the better")
  expect answer("{heard}. penguins have wings", "1") == nobody_present
}

test "the refused stay away until they are sent for, or other decrees are to blame" {
  refused = "cows live on the plains and eat grass. hear. refuse"
  expect answer("{refused}. a calf is a cow", "hear") == "Nobody is at the gate."
  expect answer(refused, "hear cows").contains("Cows cannot move.")
  expect answer(refused, "cows live in the mountains").contains("At the gate: cows.")
}

test "the spokesman who is present speaks of the world as it is now" (
  start: Place,
  turns: List<Turn>,
) {
  game = played(start, turns)
  hearing = game.present else return
  census = Census.new(game.chronicle.world)
  expect grievances(census, hearing.kind()).has(hearing.case.petition)
  expect hearing.causes == hearing.case.petition.causes(census)
}

test "when the gate is empty, every unmet need has been refused" (start: Place, turns: List<Turn>) {
  var game = played(start, turns)
  while reply(edit game, "hear") != "Nobody is at the gate." { _ = reply(edit game, "refuse") }

  world = game.chronicle.world
  for kind in world.tree.kinds() {
    for petition in grievances(Census.new(world), kind) {
      expect game.chronicle.events.any(
        event => event is :refused(hearing)
          and hearing.case.petition.hardship == petition.hardship
          and world.tree.is_a(kind, hearing.kind())
      )
    }
  }
}

// The proofs stop at the Hearing, so this goes on to what is printed and what a number grants.
test "a hearing prints its need and decrees, and each number grants the plea beside it" (
  start: Place,
  turns: List<Turn>,
) {
  var game = played(start, turns)
  speech = reply(edit game, "hear")
  if speech == "Nobody is at the gate." { return }
  hearing = game.present else panic("somebody spoke")
  expect speech.contains("cannot {hearing.case.petition.hardship.need.name}. \"")

  blamed = hearing.causes.map(at => "[{at + 1}] {game.chronicle.world.decrees[at].text()}.")
  expect not blamed.is_empty() and speech.contains(": {blamed.join(" ")} It asks")

  for number in 1..=hearing.pleas.size {
    plea = speech.cut_text(" {number}. ").1 else panic("a plea wasn't printed")
    var granted = copy game
    expect reply(edit granted, "{number}")
      .starts_with("[{game.chronicle.world.decrees.size + 1}] {plea.cut('.').0}.")
    life = Census.new(granted.chronicle.world).life(hearing.kind()) else panic("it had a home")
    expect not life.suffers(hearing.case.petition.hardship)
  }
}

// The proofs stop at the Hearing, so this goes by the names that are printed.
test "every kind that a spokesman names is seen to have his need" (
  start: Place,
  turns: List<Turn>,
) {
  var game = played(start, turns)
  world = copy game.chronicle.world
  for summons in world.tree.kinds().map(kind => "hear {world.name(kind).many}")
      + ["hear", "refuse"] {
    (before, some(after)) = reply(edit game, summons).cut_text(" cannot ") else continue
    need = after.cut('.').0
    names = before.cut_last('.').1 else panic("an entrance comes first")
    for name in wording.words(names).split_where(word => word == "and") {
      if name is [_, "more"] { continue }
      state = reply(edit game, "look {name.join(" ")}")
      expect state.cut('.').0.cut_text(" cannot ").1 is some(needs) and needs.contains(need)
    }
  }
}

// Lines that change nothing.

test "a kind can't become its own ancestor, and trying changes nothing" {
  var game = game_of("a penguin is a bird. an emperor is a penguin")
  before = copy game
  expect reply(edit game, "birds are emperors that eat voles")
    == "The dust will not have it. Every emperor is already a bird, and no kind can be its own ancestor."
  expect game == before
}

test "a line that is turned down changes nothing, even during a hearing" {
  var game = game_of("{opening}. hear")
  before = copy game
  _ = reply(
    edit game,
    each("0", "4", "-1", "hear yetis", "birds are penguins with wings", "yetis eat cake"),
  )
  expect game == before
}

test "the player can look about without sending the spokesman away" {
  heard = "{opening}. hear"
  expect answer(heard, "look").contains("penguins: in the sky, unable to move, eat or rest")
  expect answer(heard, each("look birds", "look at a bird")).ends_with("They live in the sky [1].")
  expect answer(heard, "decrees").ends_with("[2] A penguin is a bird that is heavy.")
  expect answer("{heard}. look. decrees. help", "1").starts_with("[3] Let birds have wings.")
}

test "at any point in a game, a line that is turned down or only looks changes nothing" (
  start: Place,
  turns: List<Turn>,
) {
  var game = played(start, turns)
  var lines: List<Text> = [
    "0",
    "4",
    "hear yetis",
    "repeal",
    "repeal 0",
    "repeal {game.chronicle.world.decrees.size + 1}",
    "yetis have fur and eat cake",
    "yetis have legs or wings",
    "a yeti is a yeti",
    "creatures are yetis",
    "creatures have black stripes and no stripes",
    "look",
    "look creatures",
    "decrees",
    "myth",
    "help",
  ]

  // Each of these is a paradox that would have answered many a spokesman.
  world = copy game.chronicle.world
  for kind in world.tree.kinds() {
    for broader in world.tree.kinds().filter(other => world.tree.is_a(kind, other)) {
      lines.push(
        "{world.name(broader).many} are {world.name(kind).many} that are tiny and pink, "
          + "have wings, fins, legs and claws, and eat voles"
      )
    }
  }

  for position in world.repealed { lines.push("repeal {position + 1}") }

  for opener in ["", "hear"] {
    _ = reply(edit game, opener)
    before = copy game
    for line in lines {
      _ = reply(edit game, line)
      expect game == before
    }
  }
}

// Undo.

test "undo leaves the chronicle as if the line had never been said" {
  var game = game_of("{opening}. let there be fish. hear. refuse")
  before = copy game.chronicle
  line = each(
    "1",
    "refuse",
    "let there be light",
    "penguins are fish that eat eels and are shy",
    "birds are beasts",
  )
  _ = reply(edit game, line)
  expect reply(edit game, "undo").starts_with("You never")
  expect game.chronicle == before and game.present is none
}

expect answer("let there be owls. undo", "undo") == "There is nothing to take back."

// Undo lives through the events again, so it's compared with copies that were put aside.
test "undo goes back through any game, a decree, wonder, answer or repeal at a time" (
  start: Place,
  turns: List<Turn>,
) {
  var game = played(start, []), earlier: List<Chronicle> = [Chronicle.new()]
  for turn in turns + List.filled(turns.size + 2, Turn.undo) {
    line = turn.prepare(edit game)
    before = copy game.chronicle
    response = reply(edit game, line)
    if turn is :undo {
      expect response.starts_with("You never") == not earlier.is_empty()
      restored = earlier.pop() else Chronicle.new()
      expect game.chronicle == restored and game.present is none
    } else if response.starts_with("[")
        or response.starts_with("And it was so")
        or response.starts_with("You repeal")
        or response.contains("bows stiffly") {
      earlier.push(before)
    } else {
      expect game.chronicle == before
    }
  }
}
