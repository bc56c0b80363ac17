fn kinship(kind: Str, parent: Str) -> Decree {
  Decree { subject: Noun.guess(kind), parent: Noun.guess(parent) }
}

test "a decree creates the kinds that it names, and they inherit" {
  world = World.new()
    .after(Decree { subject: Noun.guess("birds"), traits: [:diet(:prey(Noun.guess("fish")))] })
    .after(kinship("penguin", "bird"))
    .after(kinship("emperors", "penguins"))
  emperor = world.kind(Noun.guess("emperor"))

  expect world.tree.size() == 5 and world.find(Noun.guess("fish")) is not none
  expect world.governing(emperor, :diet)?.decree == 0
  expect world.kinship_decrees(emperor, world.kind(Noun.guess("bird"))) == [2, 1]
}

test "a decree that would make a kind its own ancestor fails" {
  world = World.new().after(kinship("penguin", "bird")).after(kinship("emperor", "penguin"))
  decree = each(
    kinship("bird", "emperor"),
    kinship("birds", "bird"),
    kinship("cat", "cats"),
    kinship("creature", "cat"),
  )
  expect world.after(decree) fails Paradox { .. }
}
