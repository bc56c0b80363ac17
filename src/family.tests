type Few = Int where 0 <= it < 6

fn six_kinds() -> Family {
  var family = Family.new()
  for _ in 1..6 { _ = family.add() }
  family
}

test "a kind can't be put below itself or its descendants" {
  var family = six_kinds()
  family.adopt(2, 1)
  family.adopt(3, 2)
  expect family.adopt(1, each(1, 2, 3)) fails OwnAncestor {}
  expect family.adopt(root, 4) fails OwnAncestor {}
  expect family.is_a(3, 1) and not family.is_a(1, 3)
}

test "a kind that moves takes its descendants along" {
  var family = six_kinds()
  family.adopt(2, 1)
  family.adopt(3, 2)
  family.adopt(2, 4)
  expect family.is_a(3, 4) and not family.is_a(3, 1) and family.depth(3) == 3
}

test "every kind still reaches the root after any moves" (moves: List<(Few, Few)>) {
  var family = six_kinds()
  for (kind, parent) in moves {
    family.adopt(kind, parent) catch _ {}
  }

  for kind in 0..6 {
    var at = kind
    for _ in 0..family.depth(kind) { at = family.parent(at) else panic("the root came early") }
    expect at == root
  }
}
