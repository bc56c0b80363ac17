import ./model as rules
import ./spoken { Name, Saga, Saying, generated_world, kind_named, world_of }

fn kinship(kind: Str, parent: Str) -> Decree {
  Decree { subject: Noun.guess(kind), parent: Noun.guess(parent) }
}

test "a decree creates the kinds that it names, and they inherit" {
  world = World.new()
    .after(Decree { subject: Noun.guess("birds"), traits: [:diet(:prey(Noun.guess("fish")))] })
    .after(kinship("penguin", "bird"))
    .after(kinship("emperors", "penguins"))
  emperor = world.kind(Noun.guess("emperor"))

  expect world.tree.size() == 5 and world.find(Noun.guess("fish")) is not none
  expect world.governing(emperor, :diet)?.decree == 0
  expect world.kinship_decrees(emperor, world.kind(Noun.guess("bird"))) == [2, 1]
}

test "a decree that would make a kind its own ancestor fails" {
  world = World.new().after(kinship("penguin", "bird")).after(kinship("emperor", "penguin"))
  decree = each(
    kinship("bird", "emperor"),
    kinship("birds", "bird"),
    kinship("cat", "cats"),
    kinship("creature", "cat"),
  )
  expect world.after(decree) fails Paradox { .. }
}

// The spec's rule, read straight off the decrees: a kind's own last word on the topic, or else
// whatever holds for the last parent that it was given.
fn model(decrees: [Decree], name: Noun, topic: Topic) -> Trait? {
  own = decrees.filter(decree => decree.subject == name)
  traits = own.flat_map(decree => decree.traits)
  if traits.last_where(trait => trait.topic() == topic) is some(trait) { return trait }
  if name == creature { return none }
  parents = own.filter_map(decree => decree.parent)
  model(decrees, parents.last() else creature, topic)
}

test "every kind has the traits of the narrowest decrees" (start: Place, sayings: List<Saying>) {
  world = generated_world(start, sayings)
  for kind in world.tree.kinds() {
    for trait in world.decrees.flat_map(decree => decree.traits) {
      expect world.governing(kind, trait.topic())?.trait
        == model(world.decrees, world.name(kind), trait.topic())
    }
  }
}

test "a later kind can't take the place of one that a decree named" {
  cookie = Noun.from_one("cookie")
  prey = Noun.guess("cookies")  // Its singular is taken to be "cooky".
  world = World.new()
    .after(Decree { subject: cookie, traits: [:diet(:prey(prey))] })
    .after(Decree { subject: Noun.guess("cookys") })
  expect world.kind(prey) == world.kind(cookie)
}

test "every kind has the trait of the decree that wins, of those that reach it" (saga: Saga) {
  world = saga.world()
  for kind in world.tree.kinds() {
    for topic in Set.of(world.decrees.flat_map(it => it.traits.map(trait => trait.topic()))) {
      ruling = world.governing(kind, topic)
      expect ruling?.decree == rules.winner(world.decrees, world.name(kind), topic)
      expect ruling?.trait == rules.trait_of(world.decrees, world.name(kind), topic)
    }
  }
}

test "a plain decree gives its kind all that it says, and changes no other" (saga: Saga) {
  world = saga.world()
  for step in saga.steps() {
    plain = Decree { ..step.decree(), description: none, spared: [] }
    after = world.after(plain) catch _ { continue }
    subject = after.kind(plain.subject)
    expect plain.traits.all(trait => after.governing(subject, trait.topic())?.trait == trait)
    for kind in world.tree.kinds().filter(kind => not after.tree.is_a(kind, subject)) {
      expect after.rulings_for(kind) == world.rulings_for(kind)
    }
  }
}

const bats = "a bat is a bird. beasts have legs. a bat is a beast. a bird is a bat"

test "a repeal that would make a kind its own ancestor fails" {
  world = world_of(bats)
  expect world.without(2) fails RevivedParadox { position: 0 }
  expect world.without(0).without(2).tree.depth(kind_named(world, "bird")) == 2
}

test "a repeal makes no paradox if the kind has moved on since, and the later decrees all hold" {
  world = world_of("{bats}. fish have fins. a bat is a fish").without(2)
  expect world.kinship_decrees(kind_named(world, "bird"), kind_named(world, "fish")) == [3, 5]
}

// Five kinds can't take more steps than this to reach the root, unless they go round.
fn is_cyclic(decrees: [Decree], name: Noun) -> Bool {
  var at = name
  for _ in 0..5 { at = rules.parent_of(decrees, at) }
  at != creature
}

fn expect_follows_from(world: World, left: [Decree]) {
  topics = Set.of(world.decrees.flat_map(it => it.traits.map(trait => trait.topic())))
  for kind in world.tree.kinds() {
    name = world.name(kind)
    expect world.name(world.tree.nodes[kind].parent) == rules.parent_of(left, name)
    expect world.kinship.get(kind)
      == left.find_last_where(decree => decree.subject == name and decree.parent is not none)
    for topic in topics {
      expect world.governing(kind, topic)?.decree == rules.winner(left, name, topic)
      expect world.governing(kind, topic)?.trait == rules.trait_of(left, name, topic)
    }
  }
}

// Returns the world after the repeal, which has to fail just if the other decrees form a cycle.
fn checked_repeal(world: World, position: Size) -> World {
  left = rules.struck(world.decrees, world.repealed.union(Set.of([position])))
  if is_cyclic(left, left[position].subject) {
    expect world.without(position) fails RevivedParadox { .. }
    return world
  }

  after = world.without(position)
  expect after.decrees == world.decrees and after.names == world.names
  expect_follows_from(after, left)
  after
}

test "after repeals, each kind has the parent and the traits that the other decrees give" (
  saga: Saga,
  picks: [u8; 3],
) {
  var world = saga.world()
  for at, pick in picks {
    after = checked_repeal(world, Int(pick) % world.decrees.size)

    // A later decree mustn't bring it back.
    world = (copy after).after(saga.first[at].decree()) catch _ { after }
    expect_follows_from(world, rules.struck(world.decrees, after.repealed))
  }
}

// Sagas seldom move a kind often enough for an old parent to end up below it.
test "after any repeal among kinds that keep moving, each has what the other decrees give" (
  moves: [(Name, Name); 16],
) {
  world = generated_world(:plains, moves.map(((kind, parent)) => Saying.kinship(kind, parent)))
  var left = copy world
  for position in reverse 0..world.decrees.size {
    _ = checked_repeal(world, position)
    left = checked_repeal(left, position)
  }

  expect left.repealed.size == world.decrees.size
}
