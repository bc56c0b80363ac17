import ./spoken { kind_named, world_of }

const birds =
  "birds live in the sky and have wings and sleepless eyes and eat gnats. fish are shy. "
    + "a penguin is a bird that lives on the ice"

test "the tree shows each kind below its parent, and how it fares" {
  world = world_of(birds)
  var page = Page.new()
  show_tree(edit page, Census.new(world))
  expect page.lines == [
    "creatures: dust",
    "  birds: in the sky, content",
    "    penguins: on the ice, unable to move or rest",
    "  fish: dust",
  ]
}

test "each of a kind's traits is traced to its decree" {
  world = world_of(birds + ". penguins are smart")
  var page = Page.new()
  show_kind(edit page, Census.new(world), kind_named(world, "penguin"))
  expect page.lines == [
    "Penguins cannot move or rest.",
    "    They are birds [3].",
    "    They live on the ice [3], an exception to [1].",
    "    They eat gnats [1], being birds.",
    "    They have wings [1], being birds.",
    "    They have sleepless eyes [1], being birds.",
    "    They are smart [4].",
  ]
}
