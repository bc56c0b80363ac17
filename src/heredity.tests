const bird = 1
const penguin = 2
const emperor = 3
const sparrow = 4

fn birds() -> Family {
  var tree = Family.new()
  for _ in bird..=sparrow { _ = tree.add() }
  for (kind, parent) in [(penguin, bird), (emperor, penguin), (sparrow, bird)] {
    tree.adopt(kind, parent)
  }

  tree
}

test "an exception wins for its kind alone, whichever decree came first" {
  general = Ruling { trait: :home(:sky), kind: bird, decree: 0 }
  exception = Ruling { trait: :home(:sea), kind: penguin, decree: 1 }
  var rulings = Rulings {}
  for ruling in each([general, exception], [exception, general]) { rulings.enact(ruling) }

  expect rulings.governing(birds(), each(penguin, emperor), :home) == exception
  expect rulings.governing(birds(), each(bird, sparrow), :home) == general
  expect rulings.governing(birds(), root, :home) is none
  expect rulings.governing(birds(), penguin, :bed) is none
}

test "the later of two decrees for one kind wins" {
  var rulings = Rulings {}
  rulings.enact(Ruling { trait: :part(:wings, true), kind: bird, decree: 0 })
  rulings.enact(Ruling { trait: :part(:wings, false), kind: bird, decree: 1 })
  expect rulings.governing(birds(), sparrow, :part(:wings))?.decree == 1
}
