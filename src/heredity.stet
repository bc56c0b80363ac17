// Which decree governs a kind: its own if it has one, or else that of its nearest ancestor.
import ./family { Family, Kind, Node, belongs, is_tree, root }
import ./traits { Topic, Trait }

// A trait, the kind that it was given to, and the position of the decree that gave it.
pub data Ruling { trait: Trait, kind: Kind, decree: Size }

pub type Rulings { pub readonly own: Map<(Kind, Topic), Ruling> = Map() }

pub fn Rulings.new() -> Rulings { Rulings {} }

spec fn inherited(rulings: Rulings, nodes: [Node], kind: Kind, topic: Topic) -> Ruling? {
  require is_tree(nodes), kind < nodes.size
  decreases nodes[kind].depth

  if rulings.own.has((kind, topic)) { return rulings.own.get((kind, topic)) }
  if kind == root { none } else { inherited(rulings, nodes, nodes[kind].parent, topic) }
}

pub fn Rulings.governing(self, tree: Family, kind: Kind, topic: Topic) -> Ruling? {
  require kind < tree.nodes.size
  claim result == inherited(self, tree.nodes, kind, topic)
  claim terminates

  var at = kind
  loop {
    // No kind that has been passed had a ruling of its own, so the answer is the same from here.
    invariant inherited(self, tree.nodes, at, topic) == inherited(self, tree.nodes, kind, topic)
    decreases tree.nodes[at].depth

    if @own.get((at, topic)) is some(ruling) { return ruling }
    at = try tree.parent(at)
  }
}

// Replaces whatever the same kind was told on the same topic.
pub fn Rulings.enact(edit self, ruling: Ruling) {
  claim adds(old self, self, ruling)

  @own[(ruling.kind, ruling.trait.topic())] = ruling
}

spec fn adds(before: Rulings, after: Rulings, ruling: Ruling) -> Bool {
  every kind: Kind, topic: Topic {
    is_replaced = kind == ruling.kind and topic == ruling.trait.topic()
    after.own.get((kind, topic)) == if is_replaced { ruling } else { before.own.get((kind, topic)) }
  }
}

// A new ruling governs its own kind, whatever broader kinds were told.
pub proof fn exception_overrides(before: Rulings, after: Rulings, ruling: Ruling, tree: Family) {
  require adds(before, after, ruling), ruling.kind < tree.nodes.size
  claim after.governing(tree, ruling.kind, ruling.trait.topic()) == ruling
}

// A new ruling changes nothing outside its kind, and nothing on any other topic.
pub proof fn exception_is_for_its_kind_alone(
  before: Rulings,
  after: Rulings,
  ruling: Ruling,
  nodes: [Node],
  kind: Kind,
  topic: Topic,
) {
  require adds(before, after, ruling), is_tree(nodes), kind < nodes.size
  require not belongs(nodes, kind, ruling.kind) or topic != ruling.trait.topic()
  claim inherited(after, nodes, kind, topic) == inherited(before, nodes, kind, topic)
  decreases nodes[kind].depth

  if kind != root {
    exception_is_for_its_kind_alone(before, after, ruling, nodes, nodes[kind].parent, topic)
  }
}

// An exception survives a later ruling for any broader kind, and so does all that inherits it.
pub proof fn exception_outlasts_later_decrees(
  before: Rulings,
  after: Rulings,
  ruling: Ruling,
  nodes: [Node],
  excepted: Kind,
  kind: Kind,
  topic: Topic,
) {
  require adds(before, after, ruling), is_tree(nodes), kind < nodes.size, excepted < nodes.size
  require before.own.has((excepted, topic)), belongs(nodes, kind, excepted)
  require excepted != ruling.kind and belongs(nodes, excepted, ruling.kind)
  claim inherited(after, nodes, kind, topic) == inherited(before, nodes, kind, topic)
  decreases nodes[kind].depth

  family.broader_is_no_deeper(nodes, kind, excepted)
  if kind != excepted {
    parent = nodes[kind].parent
    exception_outlasts_later_decrees(before, after, ruling, nodes, excepted, parent, topic)
  }
}
