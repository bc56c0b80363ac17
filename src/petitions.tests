import ./decrees { Decree }
import ./model
import ./nature { Build, Food, Place }
import ./needs { Quarry }
import ./spoken {
  Habits, Name, Saga, Saying, after_repeals, generated_world, hunting_world, world_of,
}
import ./world { World }

// Lists each case as the kind, its hardship, the decrees that it cites and its followers.
fn summary(sentences: Str) -> List<Text> {
  world = world_of(sentences)
  census = Census.new(world)
  docket(census).map(case => {
    petition = case.petition
    names = [world.name(petition.kind).one] + case.followers.map(noun => noun.one)
    "{names.join("+")} {petition.hardship.name} {petition.causes(census)}"
  })
}

test "birds speak for penguins, except where penguins have a trouble of their own" {
  expect summary("all birds live in the sky. a penguin is a bird that is heavy") == [
    "bird stranded [0]",
    "bird+penguin unfed [0]",
    "bird+penguin no_perch [0]",
    "penguin too_heavy [0, 1]",
  ]
}

test "a petition cites the line of descent, and no decree that is beside the point" {
  expect summary(
    "birds live in the sky and eat gnats and have wings and sleepless eyes. birds are pink. "
      + "a fowl is a bird. a hen is a fowl. cats are heavy. hens have no wings"
  ) == ["hen stranded [0, 2, 3, 5]"]
}

test "hunter and hunted cite each other's decrees" {
  start = "creatures have legs and eat grass. mice live on the plains. cats eat mice. "
  expect summary(start + "cats live on the plains") == ["mouse hunted [1, 2, 3]"]
  expect summary(start + "cats live in the desert") == ["cat food_is_far [1, 2, 3]"]
}

test "a whale that has outgrown its food cites the decree that made it heavy" {
  expect summary(
    "fish are tiny and live in the sea and have fins and gills and eat plankton. "
      + "a whale is a fish. whales are heavy"
  ) == ["whale food_is_awkward [0, 1, 2]"]
}

test "a hunter that must spare all its prey cites the decree that made it one of them" {
  world = world_of("creatures live on the plains, have legs and eat voles. a pup is a vole")
  census = Census.new(world)
  petition = grievances(census, world.kind(Noun.guess("pup")))[0]
  expect petition.hardship == :food_is_absent and petition.causes(census) == [0, 1]
}

fn unrepealed(world: World) -> List<Decree> { model.struck(world.decrees, world.repealed) }

// Reads the decrees afresh, and calls nothing that the game uses to find a ruling.
fn is_in_force(decrees: [Decree], position: Size) -> Bool {
  decrees[position].traits.any(trait => not is_replaced(decrees, position, trait.topic()))
    or standing(decrees, position).parent is not none
}

// Whether a later decree on the topic is for the same subject, and spares none that this one
// doesn't.
fn is_replaced(decrees: [Decree], position: Size, topic: Topic) -> Bool {
  decree = decrees[position]
  decrees[position + 1..].any(
    other => other.subject == decree.subject
      and other.description == decree.description
      and Set.of(decree.spared).has_all(Set.of(other.spared))
      and other.traits.any(trait => trait.topic() == topic)
  )
}

// The decree, without a parent that its subject has since left. Said again, that could be a
// paradox.
fn standing(decrees: [Decree], position: Size) -> Decree {
  decree = decrees[position]
  has_moved = decrees[position + 1..].any(
    other => other.subject == decree.subject and other.parent is not none
  )
  if has_moved { Decree { ..decree, parent: none } } else { decree }
}

fn is_enough(world: World, petition: Petition, positions: [Size]) -> Bool {
  name = world.name(petition.kind)
  var alone = World.new().after(Decree { subject: name })
  said = unrepealed(world)
  for position in positions { alone = alone.after(standing(said, position)) }
  Census.new(alone).life(alone.kind(name)) is some(life)
    and life.home == petition.life.home
    and life.suffers(petition.hardship)
}

fn check_citations(world: World) {
  said = unrepealed(world)
  census = Census.new(world)
  for kind in world.tree.kinds() {
    for petition in grievances(census, kind) {
      cited = petition.causes(census)
      expect cited.all(position => is_in_force(said, position))
      expect is_enough(world, petition, cited)
    }
  }
}

test "the cited decrees are in force, and cause the hardship by themselves" (
  start: Place,
  sayings: List<Saying>,
) {
  check_citations(generated_world(start, sayings))
}

// A cited decree may give other traits too, which an uncited one has since overruled.
test "cited decrees that say several things at once are in force, and cause the hardship" (
  start: Place,
  sentences: List<(Saying, List<Saying>)>,
) {
  var world = generated_world(start, [])
  for (first, rest) in sentences {
    var decree = first.decree()
    for trait in rest.flat_map(saying => saying.decree().traits) {
      if decree.traits.all(other => other.topic() != trait.topic()) { decree.traits.push(trait) }
    }

    world = world.after(decree) catch _ { continue }
  }

  check_citations(world)
}

test "every unmet need is on the docket once" (start: Place, sayings: List<Saying>) {
  world = generated_world(start, sayings)
  census = Census.new(world)
  cases = docket(census)
  for kind in world.tree.kinds() {
    life = census.life(kind) else panic("all creatures were given a home")
    for need in Need.all {
      speakers = cases.filter(
        case => case.petition.hardship.need == need
          and (case.petition.kind == kind or case.followers.has(world.name(kind)))
      )
      expect speakers.map(case => case.petition.hardship)
        == [life].filter_map(it => it.hardship(need))
      expect speakers.all(case => world.tree.is_a(kind, case.petition.kind))
    }
  }
}

test "a hunter of big prey blames neither wings that it doesn't need nor the size of distant prey" {
  expect summary(
    "cats live on the plains, have legs and eat cows. cats have wings. "
      + "cows are heavy, live on the plains, have legs, claws, fur and shells and eat grass. "
      + "a yak is a cow that lives on the ice and eats moss. yaks are tiny"
  ) == ["cat prey_is_too_big [0, 2, 3]"]
}

test "a hunter of big prey blames a lack of wings only if they would reach smaller prey" {
  start = "cats live on the plains, have legs and eat cows. cats have no wings. "
    + "cows are heavy and live on the plains. a zebu is a cow that lives in the desert"
  expect summary(start).has("cat prey_is_too_big [0, 2, 3]")
  expect summary(start + " and is tiny").has("cat prey_is_too_big [0, 1, 2, 3]")
}

test "a hunter of big prey cites all that keeps small prey far away" {
  check_citations(
    world_of(
      "creatures live on the plains. fish live on the ice. birds are fish. eels are tiny birds. "
        + "emus are eels that live on the plains and eat creatures"
    )
  )
}

// What is to the point is found below by trying other lives, and not from a list of topics.

// The lives that another decree on the topic could have given.
fn other_lives(life: Life, topic: Topic) -> List<Life> {
  match topic {
    :bed => Place.all.map(bed => Life { ..life, bed, hunter: none })
    :diet => Food.all.map(food => Life { ..life, menu: :food(food) })
    :build => Build.all.map(build => Life { ..life, build })
    :part(part) => [Life { ..life, parts: Part.all.filter(it => life.has(it) != (it == part)) }]
    :home | :quirk(_) => []
  }
}

fn can_end(life: Life, hardship: Hardship, topic: Topic) -> Bool {
  other_lives(life, topic).any(other => not other.suffers(hardship))
}

// The life, and those that differ in one part or in build and have the same hardship. They show up
// a cause that another one masks, as fur does blubber in the desert.
fn Petition.like_lives(self) -> List<Life> {
  topics = Part.all.map(part => Topic.part(part)) + [:build]
  [@life] + topics.flat_map(topic => other_lives(@life, topic)).filter(it => it.suffers(@hardship))
}

fn with_quarry(life: Life, quarry: Quarry) -> Life {
  :prey(prey, quarries) = life.menu else panic("only a hunter has victims")
  Life { ..life, menu: :prey(prey, quarries + [quarry]) }
}

// The latest decree to give a parent to each kind from `kind` up to `broader`.
fn descent(world: World, kind: Kind, broader: Kind) -> List<Size> {
  if kind == broader or broader == 0 { return [] }
  position = unrepealed(world)
      .find_last_where(decree => decree.subject == world.name(kind) and decree.parent is not none)
    else panic("a decree gave it a parent")
  [position] + descent(world, world.tree.nodes[kind].parent, broader)
}

// The decree, and those that bring it to bear on the kind.
fn bearing(world: World, kind: Kind, position: Size) -> List<Size> {
  decree = world.decrees[position]
  [position] + descent(world, kind, world.kind(decree.subject)) + match decree.description {
    none => []
    some(:build(_)) => behind(world, kind, :build)
    some(:home(_)) => behind(world, kind, :home)
  }
}

fn behind(world: World, kind: Kind, topic: Topic) -> List<Size> {
  ruling = world.governing(kind, topic) else return []
  bearing(world, kind, ruling.decree)
}

// Takes each decree's "except" away, in turn, and sees whether its part would end the hardship.
fn behind_sparing(world: World, petition: Petition) -> List<Size> {
  name = world.name(petition.kind)
  var found = List<Size>()
  said = unrepealed(world)
  for position, decree in said {
    if decree.spared.is_empty() { continue }
    for trait in decree.traits {
      :part(part, true) = trait else continue
      if petition.life.has(part) or not can_end(petition.life, petition.hardship, :part(part)) {
        continue
      }

      var unsparing = copy said
      unsparing[position].traits.retain(other => other != trait)
      unsparing.insert(position, Decree { ..decree, spared: [], traits: [trait] })
      if not is_replaced(said, position, :part(part))
          and model.winner(unsparing, name, :part(part)) == position {
        found += bearing(world, petition.kind, position)
      }
    }
  }

  found
}

fn to_the_point(census: Census, petition: Petition) -> Set<Size> {
  world = census.world
  Petition { kind, life, hardship } = petition
  lives = petition.like_lives()

  // With no home it would be dust, and have no hardship.
  var found = behind(world, kind, :home) + behind_sparing(world, petition)
  for topic in world.rulings_for(kind).map(ruling => ruling.trait.topic()) {
    if lives.any(like => can_end(like, hardship, topic)) { found += behind(world, kind, topic) }
  }

  // Wings are why it matters to be heavy, when a spokesman is "too heavy for these wings".
  if life.has(:wings)
      and can_end(life, hardship, :build)
      and not can_end(other_lives(life, :part(:wings))[0], hardship, :build) {
    found += behind(world, kind, :part(:wings))
  }

  if life.hunter is some(name) and not (Life { ..life, hunter: none }).suffers(hardship) {
    hunt = hunt_of(world, world.kind(name)) else panic("a hunter has prey")
    found += behind(world, hunt.hunter, :home) + behind(world, hunt.hunter, :diet)
    found += descent(world, kind, hunt.prey)
  }

  hunt = hunt_of(world, kind) else return Set.of(found)
  if hardship == :food_is_absent
      and census.victims(hunt).is_empty()
      and world.tree.is_a(kind, hunt.prey) {
    found += descent(world, kind, hunt.prey)
  }

  for (victim, home) in census.victims(hunt) {
    if not with_quarry(life, Quarry { home: life.home, build: :tiny }).suffers(hardship) {
      found += behind(world, victim, :home) + descent(world, victim, hunt.prey)
    }

    is_tiny = world.governing(victim, :build)?.trait is some(:build(:tiny))
    shrunk = Quarry { home, build: :tiny }
    if not is_tiny and lives.any(like => not with_quarry(like, shrunk).suffers(hardship)) {
      found += behind(world, victim, :build)
    }
  }

  Set.of(found)
}

fn check_relevance(world: World) {
  census = Census.new(world)
  for kind in world.tree.kinds() {
    for petition in grievances(census, kind) {
      causes = petition.causes(census)
      cited = Set.of(causes)

      // Where a decree describes or spares, another may be needed to keep it to the right kinds.
      for position in cited.difference(to_the_point(census, petition)) {
        expect causes.any(other => not world.decrees[other].is_plain())
        expect not is_enough(world, petition, causes.filter(other => other != position))
      }

      expect cited.has_all(Set.of(behind_sparing(world, petition)))

      // Nor is a decree left out, if a change to it alone would end the hardship.
      for topic in world.rulings_for(kind).map(ruling => ruling.trait.topic()) {
        if can_end(petition.life, petition.hardship, topic) {
          expect cited.has_all(Set.of(behind(world, kind, topic)))
        }
      }
    }
  }
}

test "no cited decree is beside the point" (start: Place, sayings: List<Saying>) {
  check_relevance(generated_world(start, sayings))
}

test "no cited decree is beside the point when there's one on every topic to choose from" (
  home: Place,
  bed: Place,
  food: Food,
  build: Build,
  parts: List<Part>,
) {
  var sayings: List<Saying> = [
    :kinship(:emu, :bird),
    :bed(:bird, bed),
    :food(:bird, food),
    :build(:bird, build),
  ]
  sayings += Part.all.map(part => Saying.part(:bird, part, false))
  sayings += (parts + [:gills, :fur, :wings]).map(part => Saying.part(:emu, part, true))
  check_relevance(generated_world(home, sayings))
}

test "among hunters, the cited decrees are enough, and are to the point" (
  prey: Name,
  habits: [Habits; 5],
) {
  check_citations(hunting_world(prey, habits))
  check_relevance(hunting_world(prey, habits))
}

test "the cited decrees are enough and to the point when one tells each hunter everything" (
  prey: Name,
  habits: [Habits; 5],
) {
  var world = World.new()
  for told in hunting_world(prey, habits).decrees.chunks_by(decree => decree.subject) {
    traits = Map.of(told.flat_map(decree => decree.traits), trait => (trait.topic(), trait))
    world = world.after(Decree { ..told[0], traits: traits.values() })
  }

  check_citations(world)
  check_relevance(world)
}

test "a kind that is sent for names those below it who have its trouble, and no others" (
  start: Place,
  sayings: List<Saying>,
) {
  world = generated_world(start, sayings)
  census = Census.new(world)
  for kind in world.tree.kinds() {
    for case in cases_of(census, kind) {
      for other in world.tree.kinds() {
        life = census.life(other) else panic("all creatures were given a home")
        trouble = Petition.of(other, life, case.petition.hardship.need)?.trouble(census)
        expect case.followers.has(world.name(other))
          == (other != kind and world.tree.is_a(other, kind) and trouble == case.trouble)
      }
    }
  }
}

test "a hunter that is too small to eat its prey still keeps it awake" {
  expect summary(
    "cows live on the plains, have legs and eat grass. "
      + "fleas live on the plains, have legs, are tiny and eat cows"
  ) == ["cow hunted [0, 1]", "flea prey_is_too_big [0, 1]"]
}

test "where decrees describe or spare, those cited are enough" (saga: Saga) {
  check_citations(saga.world())
  check_citations(saga.hunt())
}

test "where decrees describe or spare, those cited are to the point" (saga: Saga) {
  check_relevance(saga.world())
  check_relevance(saga.hunt())
}

test "after repeals, the cited decrees are still in force, enough and to the point" (
  saga: Saga,
  picks: [u8; 3],
) {
  world = after_repeals(saga.hunt(), picks)
  check_citations(world)
  check_relevance(world)
}
