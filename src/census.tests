import ./decrees { Decree }
import ./english { Noun }
import ./model
import ./spoken { Habits, Name, Saga, hunting_world, kind_named, world_of }

fn life_of(world: World, name: Str) -> Life? { Census.new(world).life(kind_named(world, name)) }

test "a life is made of inherited traits and exceptions" {
  world = world_of(
    "birds live in the sky and have wings and a beak. a kiwi is a heavy bird with no wings. cats have fur"
  )
  expect life_of(world, "kiwi") == Life { home: :sky, bed: :sky, build: :heavy, parts: [:beak] }
  expect life_of(world, "cat") is none
}

test "a hunter finds every kind of its prey but its own" {
  world = world_of(
    "fish live in the sea. a pike is a fish that lives in the river. "
      + "a shark is a heavy fish that eats fish. a hammerhead is a shark"
  )
  quarries = [Quarry { home: :sea, build: :light }, Quarry { home: :river, build: :light }]
  expect life_of(world, each("shark", "hammerhead"))?.menu == :prey(Noun.guess("fish"), quarries)
  expect life_of(world, "fish")?.hunter == Noun.guess("shark")
  expect life_of(world, each("pike", "shark", "hammerhead"))?.hunter is none
}

test "a decree to eat a narrower kind leaves just that kind hungry" {
  world = world_of("fish live in the sea and eat sprats. a sprat is a fish. a cod is a fish")
  expect life_of(world, "cod")?.menu is some(:prey(_, [_]))
  expect life_of(world, "sprat")?.menu is some(:prey(_, []))
}

test "a kind that is told to eat itself neither eats the sorts below it nor is eaten by them" {
  world = world_of("fish live in the sea and eat sprats. a sprat is a fish. a brisling is a sprat")
  life = life_of(world, each("sprat", "brisling"))
  expect life?.menu is some(:prey(_, []))
  expect life?.hunter == Noun.guess("fish")
}

// The model below reads the decrees by name, and uses neither the tree nor the rulings.

fn as_quarry(decrees: [Decree], name: Noun) -> Quarry? {
  some(:home(home)) = model.trait_of(decrees, name, :home) else return none
  build: Build = if model.trait_of(decrees, name, :build) is some(:build(given)) {
    given
  } else {
    :light
  }

  Quarry { home, build }
}

// Those that a decree tells to eat a kind, and that belong to it, leave alone all that it reaches.
fn is_dinner(decrees: [Decree], hunter: Noun, victim: Noun) -> Bool {
  told = model.winner(decrees, hunter, :diet) else return false
  some(:diet(:prey(prey))) = model.trait_of(decrees, hunter, :diet) else return false
  model.lineage(decrees, victim).has(prey)
    and not (model.lineage(decrees, hunter).has(prey)
      and model.reaches(decrees, decrees[told], victim))
}

fn check_hunts(drawn: World) {
  said = drawn.decrees
  names = drawn.tree.kinds().map(kind => drawn.name(kind))
  for kind, name in names {
    found = Census.new(drawn).life(kind)
    expect found.map(life => Quarry { home: life.home, build: life.build }) == as_quarry(said, name)
    life = found else continue
    quarries = if life.menu is :prey(_, listed) { listed } else { [] }
    victims = names.filter(other => is_dinner(said, name, other))
    expect (life.menu is :prey(_, _))
      == (model.trait_of(said, name, :diet) is some(:diet(:prey(_))))
    expect Set.of(quarries) == Set.of(victims.filter_map(victim => as_quarry(said, victim)))

    hunters = names.filter(
      other => is_dinner(said, other, name) and as_quarry(said, other)?.home == life.bed
    )
    expect life.hunter == hunters.first()
  }
}

test "who hunts whom follows from the decrees" (prey: Name, habits: [Habits; 5]) {
  check_hunts(hunting_world(prey, habits))
}

test "who hunts whom follows from decrees that describe or spare" (saga: Saga) {
  check_hunts(saga.world())
  check_hunts(saga.hunt())
}
