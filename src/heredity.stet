// Which decree governs a kind: of those that reach it, the one that names the narrowest kind.
import ./family { Family, Kind, Node, belongs, is_tree, root }
import ./nature { Build, Place }
import ./traits { Description, Topic, Trait, can_give, stage }

// How much of its kind a decree is for. A plain one is for all of it.
pub data Scope { description: Description? = none, spared: List<Kind> = [] }

// Whether a decree with this scope leaves nobody under an earlier one for the same kind.
pub fn Scope.replaces(self, earlier: Scope) -> Bool {
  @description == earlier.description and @spared.all(kind => earlier.spared.has(kind))
}

// A trait, the kind that it was given to, and the position of the decree that gave it.
pub data Ruling { trait: Trait, kind: Kind, decree: Size, scope: Scope = Scope {} }
  where can_give(scope.description, trait)

pub type Rulings {
  pub readonly own: Map<(Kind, Topic), List<Ruling>> = Map(),
  has_spared: Bool = false,  // Until then, petitions needn't search for what was withheld.
}
  claim every kind: Kind, topic: Topic {
    every ruling in told(@own, kind, topic) {
      ruling.kind == kind and ruling.trait.topic() == topic
    }
  }

pub fn Rulings.new() -> Rulings { Rulings {} }

pub fn Rulings.governing(self, tree: Family, kind: Kind, topic: Topic) -> Ruling? {
  require kind < tree.nodes.size
  claim result == inherited(self, tree.nodes, kind, kind, topic)
  claim terminates
  decreases (stage(topic), 4)

  @governing_from(tree, kind, kind, topic)
}

// Leaves out what was told to kinds narrower than `from`, which is the kind or an ancestor of it.
pub fn Rulings.governing_from(self, tree: Family, kind: Kind, from: Kind, topic: Topic) -> Ruling? {
  require kind < tree.nodes.size, from < tree.nodes.size
  claim result == inherited(self, tree.nodes, kind, from, topic)
  claim terminates
  decreases (stage(topic), 3)

  var at = from
  loop {
    // No kind that has been passed had a ruling that reaches, so the answer is the same from here.
    invariant inherited(self, tree.nodes, kind, at, topic)
      == inherited(self, tree.nodes, kind, from, topic)
    decreases tree.nodes[at].depth

    if @own.get((at, topic)) is some(rivals) {
      var winner: Ruling? = none
      for ruling in rivals {
        if not @takes_in(tree, ruling, kind) { continue }
        if winner is some(other) and not @outranks(tree, ruling, other) { continue }
        winner = ruling
      }

      if winner is not none { return winner }
    }

    at = try tree.parent(at)
  }
}

// The rulings that would govern the kind, if only they didn't spare it.
pub fn Rulings.withheld(self, tree: Family, kind: Kind, topic: Topic) -> List<Ruling> {
  claim every ruling in result { told(@own, ruling.kind, topic).has(ruling) }

  if not @has_spared { return [] }
  winner = @governing(tree, kind, topic)
  var found = List<Ruling>(), at = kind
  loop {
    // No broader ruling could beat the winner.
    rival = if winner?.kind == at { winner } else { none }
    if @own.get((at, topic)) is some(rulings) {
      found += rulings.filter(
        ruling => ruling.spares(tree, kind)
          and @fits(tree, kind, ruling.scope.description)
          and (if rival is some(other) { @outranks(tree, ruling, other) } else { true })
      )
    }

    if rival is not none { return found }
    at = tree.parent(at) else return found
  }
}

pub fn Rulings.build(self, tree: Family, kind: Kind) -> Build {
  if @governing(tree, kind, :build)?.trait is some(:build(build)) { build } else { :light }
}

pub fn Rulings.home(self, tree: Family, kind: Kind) -> Place? {
  if @governing(tree, kind, :home)?.trait is some(:home(place)) { place } else { none }
}

fn Rulings.fits(self, tree: Family, kind: Kind, description: Description?) -> Bool {
  match description {
    none => true
    some(:build(build)) => @build(tree, kind) == build
    some(:home(place)) => @home(tree, kind) == place
  }
}

pub fn Rulings.reaches(self, tree: Family, ruling: Ruling, kind: Kind) -> Bool {
  require kind < tree.nodes.size
  claim result == is_reached(self, tree.nodes, ruling, kind)

  tree.is_a(kind, ruling.kind) and @takes_in(tree, ruling, kind)
}

// Whether the ruling reaches a kind that belongs to the one that it names.
fn Rulings.takes_in(self, tree: Family, ruling: Ruling, kind: Kind) -> Bool {
  not ruling.spares(tree, kind) and @fits(tree, kind, ruling.scope.description)
}

fn Ruling.spares(self, tree: Family, kind: Kind) -> Bool {
  @scope.spared.any(spared => tree.is_a(kind, spared))
}

// Of two rulings for one kind, a description that it doesn't fit is preferred, and then the later.
fn Rulings.outranks(self, tree: Family, ruling: Ruling, other: Ruling) -> Bool {
  (not @fits(tree, ruling.kind, ruling.scope.description), ruling.decree)
    > (not @fits(tree, other.kind, other.scope.description), other.decree)
}

// Drops whatever the same kind was told on the same topic that can never win again.
pub fn Rulings.enact(edit self, ruling: Ruling) {
  if not ruling.scope.spared.is_empty() { @has_spared = true }
  edit rivals = @own.get_or_insert((ruling.kind, ruling.trait.topic()), [])
  rivals.retain(earlier => not ruling.scope.replaces(earlier.scope))
  rivals.push(ruling)
}

// Enacts all that one decree says of a kind. Of two traits on one topic, the later holds.
pub fn Rulings.enact_all(edit self, said: [Trait], kind: Kind, decree: Size, scope: Scope) {
  claim adds_all(old self, self, said, kind, decree, scope)

  for trait in said { @enact(Ruling { trait, kind, decree, scope: copy scope }) }
}

// The rest of this file says the same for claims, and proves what follows from it.
pub spec fn told(own: Map<(Kind, Topic), List<Ruling>>, kind: Kind, topic: Topic) -> [Ruling] {
  if own.get((kind, topic)) is some(rivals) { rivals } else { [] }
}

// A kind's build and home, as far as they are settled.
pub data Condition { build: Build = :light, home: Place? = none }

pub spec fn Condition.fits(self, scope: Scope) -> Bool {
  match scope.description {
    none => true
    some(:build(build)) => @build == build
    some(:home(place)) => @home == place
  }
}

// The kind's condition when the stage begins. From stage 2 on, that's all of it.
pub spec fn condition(rulings: Rulings, nodes: [Node], kind: Kind, before: Size) -> Condition {
  require is_tree(nodes), kind < nodes.size
  decreases (before, 0)

  var found = Condition {}
  if before > 0 and inherited(rulings, nodes, kind, kind, :build)?.trait is some(:build(build)) {
    found.build = build
  }

  if before > 1 and inherited(rulings, nodes, kind, kind, :home)?.trait is some(:home(place)) {
    found.home = place
  }

  found
}

pub spec fn is_spared(nodes: [Node], kind: Kind, scope: Scope) -> Bool {
  require is_tree(nodes), kind < nodes.size

  any spared in scope.spared { belongs(nodes, kind, spared) }
}

pub spec fn is_reached(rulings: Rulings, nodes: [Node], ruling: Ruling, kind: Kind) -> Bool {
  require is_tree(nodes), kind < nodes.size

  belongs(nodes, kind, ruling.kind)
    and not is_spared(nodes, kind, ruling.scope)
    and condition(rulings, nodes, kind, 2).fits(ruling.scope)
}

// Of two rulings for a kind in that condition, whether the first wins.
pub spec fn is_preferred(named: Condition, ruling: Ruling, other: Ruling) -> Bool {
  if named.fits(ruling.scope) == named.fits(other.scope) {
    ruling.decree > other.decree
  } else {
    named.fits(other.scope)
  }
}

// The winner for `kind`, which is in condition `own`, among the rulings for one of its ancestors.
spec fn best(
  rivals: [Ruling],
  nodes: [Node],
  kind: Kind,
  own: Condition,
  named: Condition,
) -> Ruling? {
  require is_tree(nodes), kind < nodes.size

  last = rivals.last() else return none
  earlier = best(rivals[..rivals.size - 1], nodes, kind, own, named)
  if is_spared(nodes, kind, last.scope) or not own.fits(last.scope) { return earlier }
  if earlier is some(other) and not is_preferred(named, last, other) { earlier } else { last }
}

// What governs `kind`, of all that was told to `from` and its ancestors.
pub spec fn inherited(
  rulings: Rulings,
  nodes: [Node],
  kind: Kind,
  from: Kind,
  topic: Topic,
) -> Ruling? {
  require is_tree(nodes), kind < nodes.size, from < nodes.size
  decreases (stage(topic), nodes[from].depth + 1)

  own = condition(rulings, nodes, kind, stage(topic))
  named = condition(rulings, nodes, from, stage(topic))
  if best(told(rulings.own, from, topic), nodes, kind, own, named) is some(ruling) { return ruling }
  if from == root { none } else { inherited(rulings, nodes, kind, nodes[from].parent, topic) }
}

// The last of the traits that is on the topic.
pub spec fn last_on(said: [Trait], topic: Topic) -> Trait? {
  claim if result is some(trait) { trait.topic() == topic and said.has(trait) }
  claim if result is none {
    every trait in said { trait.topic() != topic }
  }

  last = said.last() else return none
  if last.topic() == topic { last } else { last_on(said[..said.size - 1], topic) }
}

pub spec fn adds_all(
  before: Rulings,
  after: Rulings,
  said: [Trait],
  kind: Kind,
  decree: Size,
  scope: Scope,
) -> Bool {
  every other: Kind, topic: Topic {
    (had, has) = (told(before.own, other, topic), told(after.own, other, topic))
    if other == kind and last_on(said, topic) is some(trait) {
      has
        == had.filter(earlier => not scope.replaces(earlier.scope))
          + [Ruling { trait, kind, decree, scope }]
    } else {
      has == had
    }
  }
}
