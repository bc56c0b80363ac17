// Which decree governs a kind: of those that reach it, the one that names the narrowest kind.
part precedence

import ./family { Family, Kind, Node, belongs, is_tree, root }
import ./nature { Build, Place }
import ./traits { Description, Topic, Trait, can_give, stage }

// How much of its kind a decree is for. A plain one is for all of it.
pub data Scope { description: Description? = none, spared: List<Kind> = [] }

// Whether a decree with this scope leaves nobody under an earlier one for the same kind.
pub fn Scope.replaces(self, earlier: Scope) -> Bool {
  @description == earlier.description and @spared.all(kind => earlier.spared.has(kind))
}

// A trait, the kind that it was given to, and the position of the decree that gave it.
pub data Ruling { trait: Trait, kind: Kind, decree: Size, scope: Scope = Scope {} }
  where can_give(scope.description, trait)

pub type Rulings {
  pub readonly own: Map<(Kind, Topic), List<Ruling>> = Map(),
  has_spared: Bool = false,  // Until then, petitions needn't search for what was withheld.
}
  claim every kind: Kind, topic: Topic {
    every ruling in told(@own, kind, topic) {
      ruling.kind == kind and ruling.trait.topic() == topic
    }
  }

pub fn Rulings.new() -> Rulings { Rulings {} }

pub fn Rulings.governing(self, tree: Family, kind: Kind, topic: Topic) -> Ruling? {
  require kind < tree.nodes.size
  claim result == inherited(self, tree.nodes, kind, kind, topic)
  claim terminates
  decreases (stage(topic), 4)

  @governing_from(tree, kind, kind, topic)
}

// Leaves out what was told to kinds narrower than `from`, which is the kind or an ancestor of it.
pub fn Rulings.governing_from(self, tree: Family, kind: Kind, from: Kind, topic: Topic) -> Ruling? {
  require kind < tree.nodes.size, from < tree.nodes.size
  claim result == inherited(self, tree.nodes, kind, from, topic)
  claim terminates
  decreases (stage(topic), 3)

  var at = from
  loop {
    // No kind that has been passed had a ruling that reaches, so the answer is the same from here.
    invariant inherited(self, tree.nodes, kind, at, topic)
      == inherited(self, tree.nodes, kind, from, topic)
    decreases tree.nodes[at].depth

    if @own.get((at, topic)) is some(rivals) {
      var winner: Ruling? = none
      spec own = condition(self, tree.nodes, kind, stage(topic))
      spec named = condition(self, tree.nodes, at, stage(topic))
      for done, ruling in rivals {
        invariant winner == best(rivals[..done], tree.nodes, kind, own, named)

        if not @takes_in(tree, ruling, kind) { continue }
        if winner is some(other) and not @outranks(tree, ruling, other) { continue }
        winner = ruling
      }

      if winner is not none { return winner }
    }

    at = try tree.parent(at)
  }
}

// The rulings that would govern the kind, if only they didn't spare it.
pub fn Rulings.withheld(self, tree: Family, kind: Kind, topic: Topic) -> List<Ruling> {
  claim every ruling in result { told(@own, ruling.kind, topic).has(ruling) }

  if not @has_spared { return [] }
  winner = @governing(tree, kind, topic)
  var found = List<Ruling>(), at = kind
  loop {
    // No broader ruling could beat the winner.
    rival = if winner?.kind == at { winner } else { none }
    if @own.get((at, topic)) is some(rulings) {
      found += rulings.filter(
        ruling => ruling.spares(tree, kind)
          and @fits(tree, kind, ruling.scope.description)
          and (if rival is some(other) { @outranks(tree, ruling, other) } else { true })
      )
    }

    if rival is not none { return found }
    at = tree.parent(at) else return found
  }
}

pub fn Rulings.build(self, tree: Family, kind: Kind) -> Build {
  require kind < tree.nodes.size
  claim result == condition(self, tree.nodes, kind, 2).build
  claim terminates
  decreases (1, 0)

  if @governing(tree, kind, :build)?.trait is some(:build(build)) { build } else { :light }
}

pub fn Rulings.home(self, tree: Family, kind: Kind) -> Place? {
  require kind < tree.nodes.size
  claim result == condition(self, tree.nodes, kind, 2).home
  claim terminates
  decreases (2, 0)

  if @governing(tree, kind, :home)?.trait is some(:home(place)) { place } else { none }
}

fn Rulings.fits(self, tree: Family, kind: Kind, description: Description?) -> Bool {
  require kind < tree.nodes.size
  claim result == condition(self, tree.nodes, kind, 2).fits(description)
  claim terminates
  decreases (known_from(description), 1)

  match description {
    none => true
    some(:build(build)) => @build(tree, kind) == build
    some(:home(place)) => @home(tree, kind) == place
  }
}

pub fn Rulings.reaches(self, tree: Family, ruling: Ruling, kind: Kind) -> Bool {
  require kind < tree.nodes.size
  claim result == is_reached(self, tree.nodes, ruling, kind)

  tree.is_a(kind, ruling.kind) and @takes_in(tree, ruling, kind)
}

// Whether the ruling reaches a kind that belongs to the one that it names.
fn Rulings.takes_in(self, tree: Family, ruling: Ruling, kind: Kind) -> Bool {
  require kind < tree.nodes.size
  claim result == is_taken_in(tree.nodes, kind, condition(self, tree.nodes, kind, 2), ruling)
  claim terminates
  decreases (stage(ruling.trait.topic()), 2)

  not ruling.spares(tree, kind) and @fits(tree, kind, ruling.scope.description)
}

fn Ruling.spares(self, tree: Family, kind: Kind) -> Bool {
  require kind < tree.nodes.size
  claim result == is_spared(tree.nodes, kind, @scope)
  claim terminates

  @scope.spared.any(spared => tree.is_a(kind, spared))
}

// Of two rulings for one kind, a description that it doesn't fit is preferred, and then the later.
fn Rulings.outranks(self, tree: Family, ruling: Ruling, other: Ruling) -> Bool {
  require ruling.kind < tree.nodes.size, ruling.kind == other.kind
  claim result == is_preferred(condition(self, tree.nodes, ruling.kind, 2), ruling, other)
  claim terminates
  decreases (max(stage(ruling.trait.topic()), stage(other.trait.topic())), 2)

  (not @fits(tree, ruling.kind, ruling.scope.description), ruling.decree)
    > (not @fits(tree, other.kind, other.scope.description), other.decree)
}

// Drops whatever the same kind was told on the same topic that can never win again.
pub fn Rulings.enact(edit self, ruling: Ruling) {
  claim adds(old self, self, ruling)

  if not ruling.scope.spared.is_empty() { @has_spared = true }
  edit rivals = @own.get_or_insert((ruling.kind, ruling.trait.topic()), [])
  rivals.retain(earlier => not ruling.scope.replaces(earlier.scope))
  rivals.push(ruling)
}

// Enacts all that one decree says of a kind. Of two traits on one topic, the later holds.
pub fn Rulings.enact_all(edit self, said: [Trait], kind: Kind, decree: Size, scope: Scope) {
  claim adds_all(old self, self, said, kind, decree, scope)

  for trait in said { @enact(Ruling { trait, kind, decree, scope: copy scope }) }
}
