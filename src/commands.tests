import ./spoken { answer, expect_turned_down }

test "let there be makes kinds of animals, and wonders of the rest" {
  expect answer("", each("let there be owls", "let there be an owl"))
    .starts_with("[1] Let there be owls.")
  expect answer("", "let there be {each("light", "stars", "a sea", "exceptions")}")
    .starts_with("And it was so")
}

expect answer("", "let there be light that won't fade")
  == "And it was so: light that will not fade."

expect answer("", "let there be lights") == "And it was so: lights."

test "a wonder is no decree, but can be undone" {
  expect answer("let there be light", "decrees") == "You have decreed nothing yet."
  expect answer("let there be light", "undo") == "You never said, \"Let there be light.\""
}

test "a kind that is called into being isn't taken for a wonder" {
  thing = each("fish in the sea", "birds that fly", "cats and a dog", "birds everywhere")
  expect_turned_down("", "let there be {thing}", "one kind into being")
}

test "let there be makes a wonder by what is called up, and not by what is said of it" {
  ending = each(
    "in the sky",
    "in the heavens",
    "among the birds",
    "for everyone",
    "that fly",
    "with fur",
    "everywhere",
    "and light",
    "and a moon",
  )
  for kind in ["birds", "fish", "an owl", "sea lions", "light and birds", "some mice"] {
    expect_turned_down("birds have wings", "let there be {kind} {ending}", "The dust")
  }

  for wonder in ["light", "stars", "peace", "mountains"] {
    expect answer("birds have wings", "let there be {wonder} {ending}")
      == "And it was so: {wonder} {ending}."
  }
}
