// The family tree of kinds. Every kind but the root has one parent.

// A kind's position in the tree. Kinds are never removed, so it stays valid.
pub type Kind = Size

pub const root: Kind = 0

pub data Node { parent: Kind, depth: Size }

pub type Family { pub readonly nodes: List<Node> }
  // Depth falls at every step toward the root, which is what rules out a cycle.
  claim is_tree(@nodes)

pub data OwnAncestor {}

pub spec fn is_tree(nodes: [Node]) -> Bool {
  nodes.size > 0 and nodes[0].depth == 0 and every kind in 1..nodes.size {
    nodes[kind].parent < nodes.size and nodes[kind].depth == nodes[nodes[kind].parent].depth + 1
  }
}

// Whether `kind` is `broader`, or reaches it by following parents.
pub spec fn belongs(nodes: [Node], kind: Kind, broader: Kind) -> Bool {
  require is_tree(nodes), kind < nodes.size
  decreases nodes[kind].depth

  kind == broader or (kind != root and belongs(nodes, nodes[kind].parent, broader))
}

pub fn Family.new() -> Family { Family { nodes: [Node { parent: root, depth: 0 }] } }

pub fn Family.size(self) -> Size { @nodes.size }

pub fn Family.kinds(self) -> List<Kind> { List.filled_by(@nodes.size, kind => Size(kind)) }

pub fn Family.depth(self, kind: Kind) -> Size { @nodes[kind].depth }

pub fn Family.parent(self, kind: Kind) -> Kind? {
  if kind == root { none } else { @nodes[kind].parent }
}

// Every kind, each followed by the kinds below it.
pub fn Family.outline(self) -> List<Kind> {
  var children = List.filled(@nodes.size, List<Kind>())
  for kind in reverse 1..@nodes.size { children[@nodes[kind].parent].push(kind) }

  var listed = List<Kind>(), pending: List<Kind> = [root]
  while pending.pop() is some(kind) {
    listed.push(kind)
    pending.extend(children[kind])
  }

  listed
}

// Adds a kind directly below the root.
pub fn Family.add(edit self) -> Kind {
  claim result == (old @nodes).size
  claim @nodes == old @nodes + [Node { parent: root, depth: 1 }]

  @nodes.push(Node { parent: root, depth: 1 })
  @nodes.size - 1
}

pub fn Family.is_a(self, kind: Kind, broader: Kind) -> Bool {
  require kind < @nodes.size
  claim result == belongs(@nodes, kind, broader)
  claim terminates

  var at = kind
  while at != broader {
    decreases @nodes[at].depth

    if at == root { return false }
    at = @nodes[at].parent
  }

  true
}

// Moves `kind`, with all the kinds below it, to below `parent`.
pub fn Family.adopt(edit self, kind: Kind, parent: Kind) {
  require kind < @nodes.size, parent < @nodes.size
  claim fails == belongs(old @nodes, parent, kind)
  claim if fails { @nodes == old @nodes } else { @nodes[kind].parent == parent }
  claim if kind == root { fails }
  claim @nodes.size == (old @nodes).size
  claim every other in 0..@nodes.size {
    if other != kind { @nodes[other].parent == (old @nodes)[other].parent }
  }

  if @is_a(parent, kind) { fail OwnAncestor {} }

  shift = @nodes[parent].depth + 1 - @nodes[kind].depth
  var moved = List<Node>()
  for other, node in @nodes {
    invariant moved.size == other and every done in 0..other {
      moved[done].parent == (if done == kind { parent } else { @nodes[done].parent })
        and moved[done].depth
          == @nodes[done].depth + (if belongs(@nodes, done, kind) { shift } else { 0 })
    }

    moved.push(Node {
      parent: if other == kind { parent } else { node.parent },
      depth: if @is_a(other, kind) { node.depth + shift } else { node.depth },
    })
  }

  @nodes = moved
}

pub proof fn broader_is_no_deeper(nodes: [Node], kind: Kind, broader: Kind) {
  require is_tree(nodes), kind < nodes.size, belongs(nodes, kind, broader)
  claim broader < nodes.size and nodes[broader].depth <= nodes[kind].depth
  decreases nodes[kind].depth

  if kind != broader { broader_is_no_deeper(nodes, nodes[kind].parent, broader) }
}

// No kind is its own ancestor: following parents from a kind never leads back to it.
pub proof fn no_kind_is_its_own_ancestor(family: Family, kind: Kind) {
  require kind < family.nodes.size
  claim if family.parent(kind) is some(parent) { not belongs(family.nodes, parent, kind) }

  if family.parent(kind) is some(parent) and belongs(family.nodes, parent, kind) {
    broader_is_no_deeper(family.nodes, parent, kind)
  }
}

pub proof fn new_kinds_change_no_descent(nodes: [Node], more: [Node], kind: Kind, broader: Kind) {
  require is_tree(nodes), is_tree(more), nodes.is_prefix_of(more), kind < nodes.size
  claim belongs(more, kind, broader) == belongs(nodes, kind, broader)
  claim if belongs(more, kind, broader) { broader < nodes.size }
  decreases nodes[kind].depth

  if kind != root {
    new_kinds_change_no_descent(nodes, more, nodes[kind].parent, broader)
  }
}
