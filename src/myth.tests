import ./game { Game }
import ./nature { Place }
import ./spoken { Turn, chronicle_of, reply }

fn myth_of(lines: Str) -> Text {
  var page = Page.new()
  tell(edit page, chronicle_of(lines))
  page.lines.filter(line => line != "").join(" ")
}

test "a new day begins with the first decree after a hearing" {
  myth = myth_of("let there be light. cows live on the plains. hear. 1. refuse. cows are brown")
  expect myth.contains(
    "On the first day the Maker said, \"Let there be light. All cows live on the plains.\" "
      + "And it was so, and that was the trouble. That evening the cows came to the gate, and the "
      + "Maker made 1 exception and turned down 1 petition. "
      + "On the second day the Maker said, \"All cows are brown.\" And it was so."
  )
}

test "the ending is happy only if every need is met" {
  expect myth_of(each("", "let there be owls")).ends_with("there have been no complaints.")
  expect myth_of("cows live on the plains. hear. 1. 1").contains("rested too. WHY THE COW HAS LEGS")
  expect myth_of("cows live on the plains. hear. 1. refuse")
    .contains("shutters closed. WHY THE COW CANNOT EAT")
}

// What the player saw happen. An answer holds the name of the kind that got it.
type Seen = saying(Text) | exception(Text) | refusal(Text)

// Takes the turns, and keeps a diary from the game's replies, without looking at its events.
fn diary_of(edit game: Game, turns: [Turn]) -> List<Seen> {
  var diary = List<Seen>()
  for turn in turns {
    line = turn.prepare(edit game)
    caller =
      game.present.map(hearing => game.chronicle.world.name(hearing.kind()).many) else "nobody"
    answer = reply(edit game, line)
    is_decree = answer.starts_with("[")
    calls_next = answer.contains("It blames") or answer.contains("The gate is empty")
    if answer.starts_with("You never") { _ = diary.pop() }
    if answer.starts_with("And it was so") { diary.push(:saying(english.capitalized(line))) }
    if answer.starts_with("You repeal") {
      echo = answer.cut(']').1 else panic("a repeal gives the number")
      diary.push(:saying("I take this back:{echo.cut('.').0}"))
    }

    if answer.contains("bows stiffly") { diary.push(:refusal(caller)) }
    if is_decree {
      diary.push(if calls_next { :exception(caller) } else { :saying(line) })
    }
  }

  diary
}

// The number that follows the words, or 0 if they aren't there.
fn number_after(text: Str, words: Str) -> Int? {
  rest = text.cut_text(words).1 else return 0
  rest.cut(' ').0.to_int()
}

fn expect_true_days(turns: [Turn]) {
  var game = Game.new()
  diary = diary_of(edit game, turns)
  halves = diary.chunks_by(seen => seen is :saying(_)).map(half => copy half)
  myth = reply(edit game, "myth")
  told = myth.split_text(" On ").list()[1..]
  expect told.size == halves.size.ceil_div(2)

  week = "first second third fourth fifth sixth seventh".words().list()
  for at, day in told {
    date = if at < 7 { "the {week[at]} day" } else { "day {at + 1}" }
    sayings = halves[2 * at].filter_map(seen => if seen is :saying(text) { text } else { none })
    expect day.starts_with("{date} the Maker said, \"{sayings.join(". ")}.\" ")

    evening = halves.get(2 * at + 1) else []
    expect number_after(day, " made ") == evening.count(seen => seen is :exception(_))
    expect number_after(day, " turned down ") == evening.count(seen => seen is :refusal(_))

    names: List<Text> = evening.filter_map(seen => if seen is :exception(name) | :refusal(name) {
      name
    } else {
      none
    })

    callers = day.cut_text("That evening the ").1.map(rest => rest.cut_text(" came to the gate").0)
    expect (callers else "") == short_series(Set.of(names).keys())
  }

  survey = reply(edit game, "look")
  is_troubled = survey.contains("unable to")
  expect myth.contains("shutters closed") == is_troubled
  expect myth.contains("rested too") == (not is_troubled and survey.contains("content"))
}

test "the myth has the days, sayings, callers and counts that the player saw" (
  start: Place,
  turns: List<Turn>,
) {
  expect_true_days(turns)
  expect_true_days([Turn.say(:home(:creature, start))] + turns)
}

test "a myth of more than a week has the days that the player saw, and may end in peace" {
  var turns: List<Turn> = [:say(:home(:bird, :sky)), :say(:home(:eel, :sea))]
  for _ in 0..8 { turns += [:call(:eel), :refuse, :wonder] }

  // The eels need fins, plankton, baleen and gills, and the birds wings, gnats and a bed.
  for _ in 0..4 { turns += [:call(:eel), :grant_first] }
  turns += [:decree_plea, :grant_first, :grant_first]
  expect_true_days(turns)

  var game = Game.new()
  _ = diary_of(edit game, turns)
  myth = reply(edit game, "myth")
  expect myth.contains("On day 9 ") and myth.contains("rested too")
}
