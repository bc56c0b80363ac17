test "a name is the same noun in either number" {
  (one, many) = each(
    ("bird", "birds"),
    ("fly", "flies"),
    ("monkey", "monkeys"),
    ("fox", "foxes"),
    ("horse", "horses"),
    ("ostrich", "ostriches"),
    ("albatross", "albatrosses"),
    ("emu", "emus"),
    ("walrus", "walruses"),
    ("magpie", "magpies"),
    ("wolf", "wolves"),
    ("sheep", "sheep"),
    ("starfish", "starfish"),
    ("field mouse", "field mice"),
    ("tortoise", "tortoises"),
    ("bird of prey", "birds of prey"),
  )
  expect Noun.from_one(one) == Noun { one, many }
  expect Noun.from_many(many) == Noun { one, many }
}

test "an adjective or a singular isn't taken for a plural" {
  expect Noun.from_many(each("pink", "nervous", "fearless", "walrus", "s", "")) is none
}

expect Noun.guess("emus").with_article() == "an emu"
expect Noun.guess("unicorn").with_article() == "a unicorn"
expect series([]) == "" and series(["a"]) == "a" and series(["a", "b", "c"], "or") == "a, b or c"
expect capitalized("élan") == "Élan" and capitalized("") == ""

expect short_series(["a", "b", "c", "d", "e"]) == "a, b, c and 2 more"
