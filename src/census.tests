import ./english { Noun }
import ./spoken { kind_named, world_of }

fn life_of(world: World, name: Str) -> Life? { Census.new(world).life(kind_named(world, name)) }

test "a life is made of inherited traits and exceptions" {
  world = world_of(
    "birds live in the sky and have wings and a beak. a kiwi is a heavy bird with no wings. cats have fur"
  )
  expect life_of(world, "kiwi") == Life { home: :sky, bed: :sky, build: :heavy, parts: [:beak] }
  expect life_of(world, "cat") is none
}

test "a hunter finds every kind of its prey but its own" {
  world = world_of(
    "fish live in the sea. a pike is a fish that lives in the river. "
      + "a shark is a heavy fish that eats fish. a hammerhead is a shark"
  )
  quarries = [Quarry { home: :sea, build: :light }, Quarry { home: :river, build: :light }]
  expect life_of(world, each("shark", "hammerhead"))?.menu == :prey(Noun.guess("fish"), quarries)
  expect life_of(world, "fish")?.hunter == Noun.guess("shark")
  expect life_of(world, each("pike", "shark", "hammerhead"))?.hunter is none
}

test "a decree to eat a narrower kind leaves just that kind hungry" {
  world = world_of("fish live in the sea and eat sprats. a sprat is a fish. a cod is a fish")
  expect life_of(world, "cod")?.menu is some(:prey(_, [_]))
  expect life_of(world, "sprat")?.menu is some(:prey(_, []))
}
