import ./petitions { docket, grievances }
import ./spoken { Habits, Name, Saga, Saying, generated_world, hunting_world, kind_named, world_of }

fn first_pleas(sentences: Str, name: Str) -> List<Text> {
  world = world_of(sentences)
  census = Census.new(world)
  pleas(census, grievances(census, kind_named(world, name))[0]).map(plea => plea.text())
}

test "a heavy bird asks for a new home, or to be light" {
  expect first_pleas("birds live in the sky and have wings. a penguin is a heavy bird", "penguin")
    == ["Let penguins live in the sea", "Let penguins live on the plains", "Let penguins be light"]
}

test "the hungry ask for what grows nearby, or for their neighbors" {
  expect first_pleas(
    "creatures live in the sea and have fins. seals are pink. fish are shy",
    "seal",
  ) == ["Let seals eat plankton", "Let seals eat fish", "Let seals eat seaweed"]
}

fn check_pleas(world: World) {
  census = Census.new(world)
  for kind in world.tree.kinds() {
    for petition in grievances(census, kind) {
      asked = pleas(census, petition)
      expect not asked.is_empty()
      for plea in asked {
        expect plea.subject == world.name(kind) and plea.is_plain()
        amended = world.after(plea)
        expect Census.new(amended).life(kind) is some(life) and not life.suffers(petition.hardship)
      }
    }
  }
}

test "every petition has a plea, and each plea ends its hardship" (
  start: Place,
  sayings: List<Saying>,
) {
  check_pleas(generated_world(start, sayings))
}

test "among hunters, every petition has a plea, and each plea ends its hardship" (
  prey: Name,
  habits: [Habits; 5],
) {
  check_pleas(hunting_world(prey, habits))
}

test "where decrees describe or spare, every petition has pleas that end it and leave a home" (
  saga: Saga,
) {
  check_pleas(saga.world())
  check_pleas(saga.hunt())
}

fn check_peace(take start: World) {
  var world = start

  // Each kind may need each hardship mended before and after a move.
  for _ in 0..2 * world.tree.size() * needs.Hardship.all.size {
    census = Census.new(world)
    cases = docket(census)
    if cases.is_empty() { break }
    plea = pleas(census, cases[0].petition)[0]
    world = world.after(plea)
  }

  expect docket(Census.new(world)).is_empty()
}

test "granting every first plea brings peace" (start: Place, sayings: List<Saying>) {
  check_peace(generated_world(start, sayings))
}

test "granting every first plea brings peace where decrees describe or spare" (saga: Saga) {
  check_peace(saga.world())
}
