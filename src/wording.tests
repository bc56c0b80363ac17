import ./grammar { read_decree }
import ./nature { Place }
import ./samples { objects, openings, pick, subjects }
import ./spoken { Saying, Turn, answer, decree_in, played, reading, reply, with_birds }

// Splitting a line.

expect words("  \"All BIRDS can't fly, alas!\"")
  == ["all", "birds", "can", "not", "fly", "and", "alas"]

expect words("'Émus'\tdon’t") == ["émus", "do", "not"]
expect words("?!") == []

test "a word never holds a character that could upset a terminal" (line: Text) {
  expect words(line)
    .all(word => word != "" and not word.char_list().any(c => c.is_unsafe_to_print()))
}

// Little words.

test "little words are passed over" {
  (line, response) = each(
    ("Birds always live in the sky", "[1] All birds live in the sky. Birds stir"),
    ("Cows only eat grass", "[1] All cows eat grass. Cows stir"),
    ("Pandas eat only leaves", "[1] All pandas eat leaves. Pandas stir"),
    ("Sharks eat other fish", "[1] All sharks eat fish. Sharks and fish stir"),
    ("Let there be other birds", "[1] Let there be birds. Birds stir"),
  )
  expect answer("", line).starts_with(response)
}

expect answer("", "penguins are a bit heavy").starts_with("[1] All penguins are heavy.")

test "passing over a little word leaves the sense as it was" {
  (said, meaning) = each(
    ("not only fly but also swim", "have wings and fins"),
    ("have a very odd nose", "have an odd nose"),
    ("talk to each other", "are able to talk to each other"),
  )
  expect reading("emus {said}") == "All emus {meaning}"
  expect decree_in(with_birds(), "emus don't have legs, only fins").traits.has(:part(:fins, true))
}

// The words of the saying's decree, with another put in at any position.
fn with_word(saying: Saying, word: Str, position: u8) -> List<Text> {
  var words = words(saying.decree().text())
  words.insert(Int(position) % (words.size + 1), word)
  words
}

test "a little word changes nothing, wherever it stands" (saying: Saying, position: u8) {
  for word in ["always", "usually", "only", "other", "very"] {
    expect read_decree(with_birds(), with_word(saying, word, position)) == saying.decree()
  }
}

expect answer("", "Birds can swim too").starts_with("[1] All birds have fins.")
expect answer("", "Birds have legs too").starts_with("[1] All birds have legs.")
expect answer("", "emus are pink too too").starts_with("[1] All emus are pink.")

test "a too at the end changes no line, at any point in a game" (
  start: Place,
  turns: List<Turn>,
  picks: [u8; 3],
) {
  var game = played(start, [])
  sentence = "{pick(subjects, picks[0])} {pick(openings, picks[1])} {pick(objects, picks[2])}"
  for turn in turns {
    line = turn.prepare(edit game)
    for said in [line, sentence].filter(it => it != "") {
      for ending in [" too", ", too!"] {
        var plain = copy game, tagged = copy game
        expect reply(edit tagged, said + ending) == reply(edit plain, said) and tagged == plain
      }
    }

    _ = reply(edit game, line)
  }
}

// Comparisons and hedges.

test "than is turned down, wherever it stands" (saying: Saying, position: u8) {
  expect read_decree(with_birds(), with_word(saying, "than", position)) fails _
}

test "what is only partly so is turned down" {
  expect reading("emus {each("don't always fly", "are rarely heavy", "hardly fly")}") fails _
}

test "a hedge is turned down, wherever it stands" (saying: Saying, position: u8) {
  for word in ["sometimes", "often", "rarely", "seldom", "hardly", "barely", "almost", "might"] {
    expect read_decree(with_birds(), with_word(saying, word, position)) fails _
  }
}
