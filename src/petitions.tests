import ./decrees { Decree }
import ./nature { Place }
import ./spoken { Saying, generated_world, world_of }
import ./world { World }

// Lists each case as the kind, its hardship, the decrees that it cites and its followers.
fn summary(sentences: Str) -> List<Text> {
  world = world_of(sentences)
  census = Census.new(world)
  docket(census).map(case => {
    petition = case.petition
    names = [world.name(petition.kind).one] + case.followers.map(noun => noun.one)
    "{names.join("+")} {petition.hardship.name} {petition.causes(census)}"
  })
}

test "birds speak for penguins, except where penguins have a trouble of their own" {
  expect summary("all birds live in the sky. a penguin is a bird that is heavy") == [
    "bird stranded [0]",
    "bird+penguin unfed [0]",
    "bird+penguin no_perch [0]",
    "penguin too_heavy [0, 1]",
  ]
}

test "a petition cites the line of descent, and no decree that is beside the point" {
  expect summary(
    "birds live in the sky and eat gnats and have wings and sleepless eyes. birds are pink. "
      + "a fowl is a bird. a hen is a fowl. cats are heavy. hens have no wings"
  ) == ["hen stranded [0, 2, 3, 5]"]
}

test "hunter and hunted cite each other's decrees" {
  start = "creatures have legs and eat grass. mice live on the plains. cats eat mice. "
  expect summary(start + "cats live on the plains") == ["mouse hunted [1, 2, 3]"]
  expect summary(start + "cats live in the desert") == ["cat food_is_far [1, 2, 3]"]
}

test "a whale that has outgrown its food cites the decree that made it heavy" {
  expect summary(
    "fish are tiny and live in the sea and have fins and gills and eat plankton. "
      + "a whale is a fish. whales are heavy"
  ) == ["whale food_is_awkward [0, 1, 2]"]
}

test "a hunter that must spare all its prey cites the decree that made it one of them" {
  world = world_of("creatures live on the plains, have legs and eat voles. a pup is a vole")
  census = Census.new(world)
  petition = grievances(census, world.kind(Noun.guess("pup")))[0]
  expect petition.hardship == :food_is_absent and petition.causes(census) == [0, 1]
}

// Reads the decrees afresh, and calls nothing that the game uses to find a ruling.
fn is_in_force(decrees: [Decree], position: Size) -> Bool {
  decree = decrees[position]
  later = decrees[position + 1..].filter(other => other.subject == decree.subject)
  later_topics = later.flat_map(other => other.traits.map(trait => trait.topic()))
  decree.traits.any(trait => not later_topics.has(trait.topic()))
    or standing(decrees, position).parent is not none
}

// The decree, without a parent that its subject has since left. Said again, that could be a
// paradox.
fn standing(decrees: [Decree], position: Size) -> Decree {
  decree = decrees[position]
  has_moved = decrees[position + 1..].any(
    other => other.subject == decree.subject and other.parent is not none
  )
  if has_moved { Decree { ..decree, parent: none } } else { decree }
}

fn check_citations(world: World) {
  census = Census.new(world)
  for kind in world.tree.kinds() {
    for petition in grievances(census, kind) {
      var alone = World.new().after(Decree { subject: world.name(kind) })
      for position in petition.causes(census) {
        expect is_in_force(world.decrees, position)
        alone = alone.after(standing(world.decrees, position))
      }

      expect Census.new(alone).life(alone.kind(world.name(kind))) is some(life)
        and life.suffers(petition.hardship)
    }
  }
}

test "the cited decrees are in force, and cause the hardship by themselves" (
  start: Place,
  sayings: List<Saying>,
) {
  check_citations(generated_world(start, sayings))
}

// A cited decree may give other traits too, which an uncited one has since overruled.
test "so do cited decrees that say several things at once" (
  start: Place,
  sentences: List<(Saying, List<Saying>)>,
) {
  var world = generated_world(start, [])
  for (first, rest) in sentences {
    var decree = first.decree()
    for trait in rest.flat_map(saying => saying.decree().traits) {
      if decree.traits.all(other => other.topic() != trait.topic()) { decree.traits.push(trait) }
    }

    world = world.after(decree) catch _ { continue }
  }

  check_citations(world)
}

test "every unmet need is on the docket once" (start: Place, sayings: List<Saying>) {
  world = generated_world(start, sayings)
  census = Census.new(world)
  cases = docket(census)
  for kind in world.tree.kinds() {
    life = census.life(kind) else panic("all creatures were given a home")
    for need in Need.all {
      speakers = cases.filter(
        case => case.petition.hardship.need == need
          and (case.petition.kind == kind or case.followers.has(world.name(kind)))
      )
      expect speakers.map(case => case.petition.hardship)
        == [life].filter_map(it => it.hardship(need))
      expect speakers.all(case => world.tree.is_a(kind, case.petition.kind))
    }
  }
}
