// Which decree governs a kind: its own if it has one, or else that of its nearest ancestor.
import ./family { Family, Kind, Node, belongs, is_tree, root }
import ./traits { Topic, Trait }

// A trait, the kind that it was given to, and the position of the decree that gave it.
pub data Ruling { trait: Trait, kind: Kind, decree: Size }

pub type Rulings { pub readonly own: Map<(Kind, Topic), Ruling> = Map() }
  claim every kind: Kind, topic: Topic {
    if @own.get((kind, topic)) is some(ruling) {
      ruling.kind == kind and ruling.trait.topic() == topic
    }
  }

pub fn Rulings.new() -> Rulings { Rulings {} }

pub spec fn inherited(rulings: Rulings, nodes: [Node], kind: Kind, topic: Topic) -> Ruling? {
  require is_tree(nodes), kind < nodes.size
  claim if result is some(ruling) {
    belongs(nodes, kind, ruling.kind) and rulings.own.get((ruling.kind, topic)) == ruling
  }

  decreases nodes[kind].depth

  if rulings.own.has((kind, topic)) { return rulings.own.get((kind, topic)) }
  if kind == root { none } else { inherited(rulings, nodes, nodes[kind].parent, topic) }
}

pub fn Rulings.governing(self, tree: Family, kind: Kind, topic: Topic) -> Ruling? {
  require kind < tree.nodes.size
  claim result == inherited(self, tree.nodes, kind, topic)
  claim terminates

  var at = kind
  loop {
    // No kind that has been passed had a ruling of its own, so the answer is the same from here.
    invariant inherited(self, tree.nodes, at, topic) == inherited(self, tree.nodes, kind, topic)
    decreases tree.nodes[at].depth

    if @own.get((at, topic)) is some(ruling) { return ruling }
    at = try tree.parent(at)
  }
}

// Replaces whatever the same kind was told on the same topic.
pub fn Rulings.enact(edit self, ruling: Ruling) {
  claim adds(old self, self, ruling)

  @own[(ruling.kind, ruling.trait.topic())] = ruling
}

// Enacts all that one decree says of a kind. Of two traits on one topic, the later holds.
pub fn Rulings.enact_all(edit self, said: [Trait], kind: Kind, decree: Size) {
  claim adds_all(old self, self, said, kind, decree)

  for trait in said { @enact(Ruling { trait, kind, decree }) }
}

// The last of the traits that is on the topic.
pub spec fn last_on(said: [Trait], topic: Topic) -> Trait? {
  claim if result is some(trait) { trait.topic() == topic and said.has(trait) }
  claim if result is none {
    every trait in said { trait.topic() != topic }
  }

  last = said.last() else return none
  if last.topic() == topic { last } else { last_on(said[..said.size - 1], topic) }
}

pub spec fn adds_all(
  before: Rulings,
  after: Rulings,
  said: [Trait],
  kind: Kind,
  decree: Size,
) -> Bool {
  every other: Kind, topic: Topic {
    if other == kind and last_on(said, topic) is some(trait) {
      after.own.get((other, topic)) == Ruling { trait, kind, decree }
    } else {
      after.own.get((other, topic)) == before.own.get((other, topic))
    }
  }
}

spec fn adds(before: Rulings, after: Rulings, ruling: Ruling) -> Bool {
  every kind: Kind, topic: Topic {
    is_replaced = kind == ruling.kind and topic == ruling.trait.topic()
    after.own.get((kind, topic)) == if is_replaced { ruling } else { before.own.get((kind, topic)) }
  }
}

// A new ruling governs its own kind, whatever broader kinds were told.
pub proof fn exception_overrides(before: Rulings, after: Rulings, ruling: Ruling, tree: Family) {
  require adds(before, after, ruling), ruling.kind < tree.nodes.size
  claim after.governing(tree, ruling.kind, ruling.trait.topic()) == ruling
}

// A new ruling changes nothing outside its kind, and nothing on any other topic.
pub proof fn exception_is_for_its_kind_alone(
  before: Rulings,
  after: Rulings,
  ruling: Ruling,
  nodes: [Node],
  kind: Kind,
  topic: Topic,
) {
  require adds(before, after, ruling), is_tree(nodes), kind < nodes.size
  require not belongs(nodes, kind, ruling.kind) or topic != ruling.trait.topic()
  claim inherited(after, nodes, kind, topic) == inherited(before, nodes, kind, topic)
  decreases nodes[kind].depth

  if kind != root {
    exception_is_for_its_kind_alone(before, after, ruling, nodes, nodes[kind].parent, topic)
  }
}

// An exception survives a later ruling for any broader kind, and so does all that inherits it.
pub proof fn exception_outlasts_later_decrees(
  before: Rulings,
  after: Rulings,
  ruling: Ruling,
  nodes: [Node],
  excepted: Kind,
  kind: Kind,
  topic: Topic,
) {
  require adds(before, after, ruling), is_tree(nodes), kind < nodes.size, excepted < nodes.size
  require before.own.has((excepted, topic)), belongs(nodes, kind, excepted)
  require excepted != ruling.kind and belongs(nodes, excepted, ruling.kind)
  claim inherited(after, nodes, kind, topic) == inherited(before, nodes, kind, topic)
  decreases nodes[kind].depth

  family.broader_is_no_deeper(nodes, kind, excepted)
  if kind != excepted {
    parent = nodes[kind].parent
    exception_outlasts_later_decrees(before, after, ruling, nodes, excepted, parent, topic)
  }
}

// Whether the same kinds have the same parents and rulings of their own, but for `subject`.
pub spec fn differs_only_in(
  subject: Kind,
  before: Rulings,
  after: Rulings,
  old_nodes: [Node],
  new_nodes: [Node],
) -> Bool {
  old_nodes.size <= new_nodes.size
    and (every kind in 0..old_nodes.size {
      kind == subject or new_nodes[kind].parent == old_nodes[kind].parent
    })
    and every kind: Kind, topic: Topic {
      kind == subject or after.own.get((kind, topic)) == before.own.get((kind, topic))
    }
}

// Whether what `subject` is told on the topic comes down to `kind`, with no exception on the way.
pub spec fn follows(
  rulings: Rulings,
  nodes: [Node],
  kind: Kind,
  subject: Kind,
  topic: Topic,
) -> Bool {
  require is_tree(nodes), kind < nodes.size
  claim if result { belongs(nodes, kind, subject) }
  decreases nodes[kind].depth

  kind == subject
    or kind != root
      and not rulings.own.has((kind, topic))
      and follows(rulings, nodes, nodes[kind].parent, subject, topic)
}

// When one kind gets new rulings or a new parent, those that follow it change with it, and no
// others change at all.
pub proof fn only_followers_change(
  subject: Kind,
  before: Rulings,
  after: Rulings,
  old_nodes: [Node],
  new_nodes: [Node],
  kind: Kind,
  topic: Topic,
) {
  require is_tree(old_nodes), is_tree(new_nodes), kind < old_nodes.size, subject < new_nodes.size
  require differs_only_in(subject, before, after, old_nodes, new_nodes)
  claim inherited(after, new_nodes, kind, topic)
    == if follows(before, old_nodes, kind, subject, topic) {
      inherited(after, new_nodes, subject, topic)
    } else {
      inherited(before, old_nodes, kind, topic)
    }

  decreases old_nodes[kind].depth

  if kind != root {
    only_followers_change(
      subject,
      before,
      after,
      old_nodes,
      new_nodes,
      old_nodes[kind].parent,
      topic,
    )
  }
}
