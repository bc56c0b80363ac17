import ./spoken { chronicle_of }

fn myth_of(lines: Str) -> Text {
  var page = Page.new()
  tell(edit page, chronicle_of(lines))
  page.lines.filter(line => line != "").join(" ")
}

test "a new day begins with the first decree after a hearing" {
  myth = myth_of("let there be light. cows live on the plains. hear. 1. refuse. cows are brown")
  expect myth.contains(
    "On the first day the Maker said, \"Let there be light. All cows live on the plains.\" "
      + "And it was so, and that was the trouble. That evening the cows came to the gate, and the "
      + "Maker made 1 exception and turned down 1 petition. "
      + "On the second day the Maker said, \"All cows are brown.\" And it was so."
  )
}

test "the ending is happy only if every need is met" {
  expect myth_of(each("", "let there be owls")).ends_with("there have been no complaints.")
  expect myth_of("cows live on the plains. hear. 1. 1").contains("rested too. WHY THE COW HAS LEGS")
  expect myth_of("cows live on the plains. hear. 1. refuse")
    .contains("shutters closed. WHY THE COW CANNOT EAT")
}
