import ./census { Census }
import ./petitions { grievances }
import ./spoken { Saying, generated_world, kind_named, world_of }

fn complaint_of(sentences: Str, name: Str) -> Text {
  world = world_of(sentences)
  complaint(grievances(Census.new(world), kind_named(world, name))[0])
}

test "a complaint names the places, food and hunters that it's about" {
  start = "creatures have legs and eat grass. mice live on the plains. cats eat mice. "
  expect complaint_of(start + "cats live on the plains", "mice")
    .contains("on the plains, among cats")
  expect complaint_of(start + "cats live in the desert", "cats")
    .contains("eat mice, which means dining on the plains. We live in the desert")
}

test "the heavy explain why their wings are no help" {
  expect complaint_of("emus live in the caves and have wings and are heavy", "emus")
    .ends_with("too heavy for these wings.")
}

test "every petition can be put into words" (start: Place, sayings: List<Saying>) {
  world = generated_world(start, sayings)
  census = Census.new(world)
  for kind in world.tree.kinds() {
    for petition in grievances(census, kind) {
      expect not complaint(petition).contains("eat nothing")
    }
  }
}
