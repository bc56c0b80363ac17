// Reach and precedence again, for claims, and what follows from them.
part of heredity

pub spec fn told(own: Map<(Kind, Topic), List<Ruling>>, kind: Kind, topic: Topic) -> [Ruling] {
  if own.get((kind, topic)) is some(rivals) { rivals } else { [] }
}

// A kind's build and home, as far as they are settled.
pub data Condition { build: Build = :light, home: Place? = none }

pub spec fn Condition.fits(self, description: Description?) -> Bool {
  match description {
    none => true
    some(:build(build)) => @build == build
    some(:home(place)) => @home == place
  }
}

// The first stage at which it's known who fits.
spec fn known_from(description: Description?) -> Int {
  match description {
    none => 0
    some(:build(_)) => 1
    some(:home(_)) => 2
  }
}

// The kind's condition when the stage begins. From stage 2 on, that's all of it.
pub spec fn condition(rulings: Rulings, nodes: [Node], kind: Kind, before: Size) -> Condition {
  require is_tree(nodes), kind < nodes.size
  decreases (before, 0)

  build = if before > 0 { inherited(rulings, nodes, kind, kind, :build)?.trait } else { none }
  home = if before > 1 { inherited(rulings, nodes, kind, kind, :home)?.trait } else { none }
  Condition {
    build: if build is some(:build(given)) { given } else { :light },
    home: if home is some(:home(place)) { place } else { none },
  }
}

pub spec fn is_spared(nodes: [Node], kind: Kind, scope: Scope) -> Bool {
  require is_tree(nodes), kind < nodes.size

  any spared in scope.spared { belongs(nodes, kind, spared) }
}

spec fn is_taken_in(nodes: [Node], kind: Kind, own: Condition, ruling: Ruling) -> Bool {
  require is_tree(nodes), kind < nodes.size

  not is_spared(nodes, kind, ruling.scope) and own.fits(ruling.scope.description)
}

pub spec fn is_reached(rulings: Rulings, nodes: [Node], ruling: Ruling, kind: Kind) -> Bool {
  require is_tree(nodes), kind < nodes.size

  belongs(nodes, kind, ruling.kind)
    and is_taken_in(nodes, kind, condition(rulings, nodes, kind, 2), ruling)
}

// Of two rulings for a kind in that condition, whether the first wins.
pub spec fn is_preferred(named: Condition, ruling: Ruling, other: Ruling) -> Bool {
  if named.fits(ruling.scope.description) == named.fits(other.scope.description) {
    ruling.decree > other.decree
  } else {
    named.fits(other.scope.description)
  }
}

// The winner for `kind`, which is in condition `own`, among the rulings for one of its ancestors.
spec fn best(
  rivals: [Ruling],
  nodes: [Node],
  kind: Kind,
  own: Condition,
  named: Condition,
) -> Ruling? {
  require is_tree(nodes), kind < nodes.size
  claim if result is some(winner) { rivals.has(winner) and is_taken_in(nodes, kind, own, winner) }
  claim every rival in rivals {
    if is_taken_in(nodes, kind, own, rival) {
      result is some(winner) and not is_preferred(named, rival, winner)
    }
  }

  last = rivals.last() else return none
  earlier = best(rivals[..rivals.size - 1], nodes, kind, own, named)
  if not is_taken_in(nodes, kind, own, last) { return earlier }
  if earlier is some(other) and not is_preferred(named, last, other) { earlier } else { last }
}

// What governs `kind`, of all that was told to `from` and its ancestors.
pub spec fn inherited(
  rulings: Rulings,
  nodes: [Node],
  kind: Kind,
  from: Kind,
  topic: Topic,
) -> Ruling? {
  require is_tree(nodes), kind < nodes.size, from < nodes.size
  claim if result is some(ruling) {
    belongs(nodes, from, ruling.kind) and told(rulings.own, ruling.kind, topic).has(ruling)
  }

  decreases (stage(topic), nodes[from].depth + 1)

  own = condition(rulings, nodes, kind, stage(topic))
  named = condition(rulings, nodes, from, stage(topic))
  if best(told(rulings.own, from, topic), nodes, kind, own, named) is some(ruling) { return ruling }
  if from == root { none } else { inherited(rulings, nodes, kind, nodes[from].parent, topic) }
}

// The last of the traits that is on the topic.
pub spec fn last_on(said: [Trait], topic: Topic) -> Trait? {
  claim if result is some(trait) { trait.topic() == topic and said.has(trait) }
  claim if result is none {
    every trait in said { trait.topic() != topic }
  }

  last = said.last() else return none
  if last.topic() == topic { last } else { last_on(said[..said.size - 1], topic) }
}

// Whether `has` is `had` with the ruling, and without any that it replaces.
pub spec fn joins(had: [Ruling], has: [Ruling], ruling: Ruling) -> Bool {
  every other: Ruling {
    has.has(other) == (other == ruling or had.has(other) and not ruling.scope.replaces(other.scope))
  }
}

spec fn adds(before: Rulings, after: Rulings, ruling: Ruling) -> Bool {
  every kind: Kind, topic: Topic {
    (had, has) = (told(before.own, kind, topic), told(after.own, kind, topic))
    if kind == ruling.kind and topic == ruling.trait.topic() {
      joins(had, has, ruling)
    } else {
      has == had
    }
  }
}

pub spec fn adds_all(
  before: Rulings,
  after: Rulings,
  said: [Trait],
  kind: Kind,
  decree: Size,
  scope: Scope,
) -> Bool {
  every other: Kind, topic: Topic {
    (had, has) = (told(before.own, other, topic), told(after.own, other, topic))
    if other == kind and last_on(said, topic) is some(trait) {
      can_give(scope.description, trait) and joins(had, has, Ruling { trait, kind, decree, scope })
    } else {
      has == had
    }
  }
}

// A kind is governed only by a ruling that isn't sparing it, and that it fits.
pub proof fn winner_takes_in(
  rulings: Rulings,
  nodes: [Node],
  kind: Kind,
  from: Kind,
  topic: Topic,
) {
  require is_tree(nodes), kind < nodes.size, from < nodes.size
  claim if inherited(rulings, nodes, kind, from, topic) is some(ruling) {
    is_taken_in(nodes, kind, condition(rulings, nodes, kind, 2), ruling)
  }

  decreases nodes[from].depth

  if from != root {
    winner_takes_in(rulings, nodes, kind, nodes[from].parent, topic)
  }
}

// Any rival that reaches a kind loses to one for a narrower kind, or isn't preferred to the winner.
pub proof fn no_rival_is_better(
  rulings: Rulings,
  nodes: [Node],
  kind: Kind,
  from: Kind,
  topic: Topic,
  rival: Ruling,
) {
  require is_tree(nodes), kind < nodes.size, from < nodes.size, belongs(nodes, from, rival.kind)
  require told(rulings.own, rival.kind, topic).has(rival), is_reached(rulings, nodes, rival, kind)
  claim inherited(rulings, nodes, kind, from, topic) is some(winner)
    and winner.kind < nodes.size
    and belongs(nodes, winner.kind, rival.kind)
    and if winner.kind == rival.kind {
      not is_preferred(condition(rulings, nodes, winner.kind, 2), rival, winner)
    }

  decreases nodes[from].depth

  if from != rival.kind {
    no_rival_is_better(rulings, nodes, kind, nodes[from].parent, topic, rival)
  }
}

// The latest ruling governs its own kind if it's plain, whatever was told or described before.
pub proof fn exception_overrides(rulings: Rulings, nodes: [Node], ruling: Ruling, topic: Topic) {
  require is_tree(nodes), ruling.kind < nodes.size, ruling.scope == Scope {}
  require told(rulings.own, ruling.kind, topic).has(ruling)
  require every other in told(rulings.own, ruling.kind, topic) {
    other == ruling or other.decree < ruling.decree
  }

  claim inherited(rulings, nodes, ruling.kind, ruling.kind, topic) == ruling
}

// Whether the same kinds have the same parents and rulings of their own, but for `subject`.
pub spec fn differs_only_in(
  subject: Kind,
  before: Rulings,
  after: Rulings,
  old_nodes: [Node],
  new_nodes: [Node],
) -> Bool {
  old_nodes.size <= new_nodes.size
    and (every kind in 0..old_nodes.size {
      kind == subject or new_nodes[kind].parent == old_nodes[kind].parent
    })
    and every kind: Kind, topic: Topic {
      kind == subject or told(after.own, kind, topic) == told(before.own, kind, topic)
    }
}

proof fn outsiders_keep_their_descent(
  subject: Kind,
  old_nodes: [Node],
  new_nodes: [Node],
  kind: Kind,
) {
  require is_tree(old_nodes), is_tree(new_nodes), kind < old_nodes.size <= new_nodes.size
  require not belongs(old_nodes, kind, subject)
  require every other in 0..old_nodes.size {
    other == subject or new_nodes[other].parent == old_nodes[other].parent
  }

  claim every broader: Kind {
    belongs(new_nodes, kind, broader) == belongs(old_nodes, kind, broader)
  }

  decreases old_nodes[kind].depth

  if kind != root {
    outsiders_keep_their_descent(subject, old_nodes, new_nodes, old_nodes[kind].parent)
  }
}

proof fn same_descent_same_best(
  rivals: [Ruling],
  old_nodes: [Node],
  new_nodes: [Node],
  kind: Kind,
  own: Condition,
  named: Condition,
) {
  require is_tree(old_nodes), is_tree(new_nodes), kind < old_nodes.size <= new_nodes.size
  require every broader: Kind {
    belongs(new_nodes, kind, broader) == belongs(old_nodes, kind, broader)
  }

  claim best(rivals, new_nodes, kind, own, named) == best(rivals, old_nodes, kind, own, named)

  if rivals.size > 0 {
    same_descent_same_best(rivals[..rivals.size - 1], old_nodes, new_nodes, kind, own, named)
  }
}

// When one kind gets new rulings or a new parent, nothing changes outside it.
pub proof fn exception_is_for_its_kind_alone(
  subject: Kind,
  before: Rulings,
  after: Rulings,
  old_nodes: [Node],
  new_nodes: [Node],
  kind: Kind,
  from: Kind,
  topic: Topic,
) {
  require is_tree(old_nodes), is_tree(new_nodes), kind < old_nodes.size, from < old_nodes.size
  require differs_only_in(subject, before, after, old_nodes, new_nodes)
  require not belongs(old_nodes, kind, subject), not belongs(old_nodes, from, subject)
  claim inherited(after, new_nodes, kind, from, topic)
    == inherited(before, old_nodes, kind, from, topic)
  decreases (stage(topic), old_nodes[from].depth)

  if stage(topic) > 0 {
    exception_is_for_its_kind_alone(
      subject, before, after, old_nodes, new_nodes, kind, kind, :build,
    )
    exception_is_for_its_kind_alone(
      subject, before, after, old_nodes, new_nodes, from, from, :build,
    )
  }

  if stage(topic) > 1 {
    exception_is_for_its_kind_alone(subject, before, after, old_nodes, new_nodes, kind, kind, :home)
    exception_is_for_its_kind_alone(subject, before, after, old_nodes, new_nodes, from, from, :home)
  }

  own = condition(before, old_nodes, kind, stage(topic))
  named = condition(before, old_nodes, from, stage(topic))
  outsiders_keep_their_descent(subject, old_nodes, new_nodes, kind)
  same_descent_same_best(told(before.own, from, topic), old_nodes, new_nodes, kind, own, named)
  if from != root {
    parent = old_nodes[from].parent
    exception_is_for_its_kind_alone(
      subject, before, after, old_nodes, new_nodes, kind, parent, topic,
    )
  }
}
