import ./model as rules
import ./spoken { Saga, Saying, generated_world }
import ./traits { Trait }

fn kinship(kind: Str, parent: Str) -> Decree {
  Decree { subject: Noun.guess(kind), parent: Noun.guess(parent) }
}

test "a decree creates the kinds that it names, and they inherit" {
  world = World.new()
    .after(Decree { subject: Noun.guess("birds"), traits: [:diet(:prey(Noun.guess("fish")))] })
    .after(kinship("penguin", "bird"))
    .after(kinship("emperors", "penguins"))
  emperor = world.kind(Noun.guess("emperor"))

  expect world.tree.size() == 5 and world.find(Noun.guess("fish")) is not none
  expect world.governing(emperor, :diet)?.decree == 0
  expect world.kinship_decrees(emperor, world.kind(Noun.guess("bird"))) == [2, 1]
}

test "a decree that would make a kind its own ancestor fails" {
  world = World.new().after(kinship("penguin", "bird")).after(kinship("emperor", "penguin"))
  decree = each(
    kinship("bird", "emperor"),
    kinship("birds", "bird"),
    kinship("cat", "cats"),
    kinship("creature", "cat"),
  )
  expect world.after(decree) fails Paradox { .. }
}

// The spec's rule, read straight off the decrees: a kind's own last word on the topic, or else
// whatever holds for the last parent that it was given.
fn model(decrees: [Decree], name: Noun, topic: Topic) -> Trait? {
  own = decrees.filter(decree => decree.subject == name)
  traits = own.flat_map(decree => decree.traits)
  if traits.last_where(trait => trait.topic() == topic) is some(trait) { return trait }
  if name == creature { return none }
  parents = own.filter_map(decree => decree.parent)
  model(decrees, parents.last() else creature, topic)
}

test "every kind has the traits of the narrowest decrees" (start: Place, sayings: List<Saying>) {
  world = generated_world(start, sayings)
  for kind in world.tree.kinds() {
    for trait in world.decrees.flat_map(decree => decree.traits) {
      expect world.governing(kind, trait.topic())?.trait
        == model(world.decrees, world.name(kind), trait.topic())
    }
  }
}

test "a later kind can't take the place of one that a decree named" {
  cookie = Noun.from_one("cookie")
  prey = Noun.guess("cookies")  // Its singular is taken to be "cooky".
  world = World.new()
    .after(Decree { subject: cookie, traits: [:diet(:prey(prey))] })
    .after(Decree { subject: Noun.guess("cookys") })
  expect world.kind(prey) == world.kind(cookie)
}

test "every kind has the trait of the decree that wins, of those that reach it" (saga: Saga) {
  world = saga.world()
  for kind in world.tree.kinds() {
    for topic in Set.of(world.decrees.flat_map(it => it.traits.map(trait => trait.topic()))) {
      ruling = world.governing(kind, topic)
      expect ruling?.decree == rules.winner(world.decrees, world.name(kind), topic)
      expect ruling?.trait == rules.trait_of(world.decrees, world.name(kind), topic)
    }
  }
}

test "a plain decree gives its kind all that it says, and changes no other" (saga: Saga) {
  world = saga.world()
  for step in saga.steps() {
    plain = Decree { ..step.decree(), description: none, spared: [] }
    after = world.after(plain) catch _ { continue }
    subject = after.kind(plain.subject)
    expect plain.traits.all(trait => after.governing(subject, trait.topic())?.trait == trait)
    for kind in world.tree.kinds().filter(kind => not after.tree.is_a(kind, subject)) {
      expect after.rulings_for(kind) == world.rulings_for(kind)
    }
  }
}
