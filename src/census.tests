import ./decrees { Decree }
import ./english { Noun }
import ./spoken { Habits, Name, hunting_world, kind_named, world_of }
import ./traits { Topic, Trait }

fn life_of(world: World, name: Str) -> Life? { Census.new(world).life(kind_named(world, name)) }

test "a life is made of inherited traits and exceptions" {
  world = world_of(
    "birds live in the sky and have wings and a beak. a kiwi is a heavy bird with no wings. cats have fur"
  )
  expect life_of(world, "kiwi") == Life { home: :sky, bed: :sky, build: :heavy, parts: [:beak] }
  expect life_of(world, "cat") is none
}

test "a hunter finds every kind of its prey but its own" {
  world = world_of(
    "fish live in the sea. a pike is a fish that lives in the river. "
      + "a shark is a heavy fish that eats fish. a hammerhead is a shark"
  )
  quarries = [Quarry { home: :sea, build: :light }, Quarry { home: :river, build: :light }]
  expect life_of(world, each("shark", "hammerhead"))?.menu == :prey(Noun.guess("fish"), quarries)
  expect life_of(world, "fish")?.hunter == Noun.guess("shark")
  expect life_of(world, each("pike", "shark", "hammerhead"))?.hunter is none
}

test "a decree to eat a narrower kind leaves just that kind hungry" {
  world = world_of("fish live in the sea and eat sprats. a sprat is a fish. a cod is a fish")
  expect life_of(world, "cod")?.menu is some(:prey(_, [_]))
  expect life_of(world, "sprat")?.menu is some(:prey(_, []))
}

test "nor does that kind eat the sorts below it, or they it" {
  world = world_of("fish live in the sea and eat sprats. a sprat is a fish. a brisling is a sprat")
  life = life_of(world, each("sprat", "brisling"))
  expect life?.menu is some(:prey(_, []))
  expect life?.hunter == Noun.guess("fish")
}

// The model below reads the decrees by name, and uses neither the tree nor the rulings.

// The kind and its ancestors, from the narrowest.
fn lineage(decrees: [Decree], name: Noun) -> List<Noun> {
  if name == world.creature { return [name] }
  parents = decrees.filter(decree => decree.subject == name).filter_map(decree => decree.parent)
  [name] + lineage(decrees, parents.last() else world.creature)
}

// The kind's trait on the topic, and who was told of it.
fn last_word(decrees: [Decree], name: Noun, topic: Topic) -> (Trait, Noun)? {
  for told in lineage(decrees, name) {
    said = decrees.filter(decree => decree.subject == told).flat_map(decree => decree.traits)
    if said.last_where(trait => trait.topic() == topic) is some(trait) { return (trait, told) }
  }

  none
}

fn as_quarry(decrees: [Decree], name: Noun) -> Quarry? {
  some((:home(home), _)) = last_word(decrees, name, :home) else return none
  build: Build = if last_word(decrees, name, :build) is some((:build(given), _)) {
    given
  } else {
    :light
  }

  Quarry { home, build }
}

// Those that are told to eat a kind, and belong to it, leave each other alone.
fn is_dinner(decrees: [Decree], hunter: Noun, victim: Noun) -> Bool {
  some((:diet(:prey(prey)), told)) = last_word(decrees, hunter, :diet) else return false
  shared = lineage(decrees, hunter).filter(name => lineage(decrees, victim).has(name))
  lineage(decrees, victim).has(prey) and not (shared.has(prey) and shared.has(told))
}

test "who hunts whom follows from the decrees" (prey: Name, habits: [Habits; 5]) {
  drawn = hunting_world(prey, habits)
  said = drawn.decrees
  names = drawn.tree.kinds().map(kind => drawn.name(kind))
  for kind, name in names {
    life = Census.new(drawn).life(kind) else panic("all creatures were given a home")
    :prey(_, quarries) = life.menu else panic("all creatures were given prey")
    victims = names.filter(other => is_dinner(said, name, other))
    expect Set.of(quarries) == Set.of(victims.filter_map(victim => as_quarry(said, victim)))

    hunters = names.filter(
      other => is_dinner(said, other, name) and as_quarry(said, other)?.home == life.bed
    )
    expect life.hunter == hunters.first()
  }
}
