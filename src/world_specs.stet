// The terms that the world's claims are written in. None of this runs.
part of world

// The world's own questions again, for claims.

// `kind`, for claims. A kind that doesn't exist yet counts as the root, below which it would begin.
pub spec fn World.named(self, noun: Noun) -> Kind { @find(noun) else family.root }

// `governing`, for claims.
pub spec fn World.ruling(self, kind: Kind, topic: Topic) -> Ruling? {
  claim if result is some(ruling) { ruling.trait.topic() == topic }

  if kind < @tree.nodes.size { inherited(@rulings, @tree.nodes, kind, kind, topic) } else { none }
}

// `reaches`, for claims.
pub spec fn World.is_under(self, kind: Kind, ruling: Ruling) -> Bool {
  kind < @tree.nodes.size and is_reached(@rulings, @tree.nodes, ruling, kind)
}

// Whether the decree is still the last word on some kind's parent, or has a trait that no later one
// has replaced.
pub spec fn World.is_in_force(self, position: Size) -> Bool {
  (any kind: Kind { @kinship.get(kind) == position }) or any kind: Kind, topic: Topic {
    any ruling in told(@rulings.own, kind, topic) { ruling.decree == position }
  }
}

// Names and new kinds.

spec fn share_spelling(first: Noun, second: Noun) -> Bool {
  first.one == second.one
    or first.one == second.many
    or first.many == second.one
    or first.many == second.many
}

spec fn knows_names(by_spelling: Map<Text, Kind>, decree: Decree) -> Bool {
  by_spelling.has(decree.subject.one)
    and (if decree.parent is some(parent) { by_spelling.has(parent.one) })
    and (every name in decree.spared { by_spelling.has(name.one) })
    and every trait in decree.traits {
      if trait is :diet(:prey(prey)) { by_spelling.has(prey.one) }
    }
}

// Every word that named a kind still names it.
spec fn keeps_names(before: World, after: World) -> Bool {
  before.names.is_prefix_of(after.names)
    and every spelling, kind in before.by_spelling { after.by_spelling.get(spelling) == kind }
}

// Nothing has changed, except that there may be new kinds directly below the root.
spec fn only_adds_kinds(before: World, after: World) -> Bool {
  keeps_names(before, after)
    and before.tree.nodes.is_prefix_of(after.tree.nodes)
    and (every kind in before.names.size..after.names.size {
      after.tree.nodes[kind].parent == family.root
    })
    and after.decrees == before.decrees
    and identical(after.repealed, before.repealed)
    and identical(after.rulings, before.rulings)
    and identical(after.kinship, before.kinship)
}

spec fn is_same_or_new(before: World, after: World, noun: Noun) -> Bool {
  if before.find(noun) is some(kind) {
    after.named(noun) == kind
  } else {
    after.named(noun) >= before.names.size
  }
}

// How the rulings match the decrees.

// Whether the scope has the decree's description, and spares none but kinds that the decree does.
spec fn covers(by_spelling: Map<Text, Kind>, scope: Scope, decree: Decree) -> Bool {
  scope.description == decree.description and every kind in scope.spared {
    any name in decree.spared { by_spelling.get(name.one) == kind }
  }
}

spec fn is_scope_of(by_spelling: Map<Text, Kind>, decree: Decree, scope: Scope) -> Bool {
  covers(by_spelling, scope, decree) and every name in decree.spared {
    by_spelling.get(name.one) is some(kind) and scope.spared.has(kind)
  }
}

spec fn were_decreed(
  rulings: Rulings,
  decrees: [Decree],
  repealed: Set<Size>,
  by_spelling: Map<Text, Kind>,
) -> Bool {
  every kind: Kind, topic: Topic {
    every ruling in told(rulings.own, kind, topic) {
      decrees.get(ruling.decree) is some(decree)
        and not repealed.has(ruling.decree)
        and by_spelling.get(decree.subject.one) == kind
        and last_on(decree.traits, topic) == ruling.trait
        and is_scope_of(by_spelling, decree, ruling.scope)
    }
  }
}

// Whether the decree, or a later one that reaches all that it does, is among the rivals.
spec fn has_successor(
  rivals: [Ruling],
  by_spelling: Map<Text, Kind>,
  decree: Decree,
  position: Int,
) -> Bool {
  any ruling in rivals {
    ruling.decree >= position and covers(by_spelling, ruling.scope, decree)
  }
}

spec fn stand_or_were_replaced(
  rulings: Rulings,
  decrees: [Decree],
  repealed: Set<Size>,
  by_spelling: Map<Text, Kind>,
) -> Bool {
  every position, decree in decrees {
    every topic: Topic {
      if last_on(decree.traits, topic) is not none
          and not repealed.has(position)
          and by_spelling.get(decree.subject.one) is some(kind) {
        has_successor(told(rulings.own, kind, topic), by_spelling, decree, position)
      }
    }
  }
}

spec fn keeps_none_replaced(rulings: Rulings) -> Bool {
  every kind: Kind, topic: Topic {
    rivals = told(rulings.own, kind, topic)
    every earlier in rivals {
      every later in rivals {
        later.decree <= earlier.decree or not later.scope.replaces(earlier.scope)
      }
    }
  }
}

// Repeals.

spec fn World.gives_parent(self, position: Size, kind: Kind) -> Bool {
  @decrees.get(position) is some(decree)
    and decree.parent is not none
    and @named(decree.subject) == kind
}

// Whether, but for the decree at `position`, the `earlier` one would be the last to give its
// subject a parent, and that parent is one of the subject.
spec fn World.revives_paradox(self, position: Size, earlier: Size) -> Bool {
  decree = @decrees.get(earlier) else return false
  parent = decree.parent else return false
  kind = @named(decree.subject)
  earlier != position
    and not @repealed.has(earlier)
    and (every later in earlier + 1..@decrees.size {
      later == position or @repealed.has(later) or not @gives_parent(later, kind)
    })
    and belongs(@tree.nodes, @named(parent), kind)
}

// Whom a decree reaches and which one wins, by the decrees as they were spoken.

spec fn World.fits(self, kind: Kind, description: Description?) -> Bool {
  match description {
    none => true
    some(:build(build)) => (@ruling(kind, :build)?.trait else :build(:light)) == :build(build)
    some(:home(place)) => @ruling(kind, :home)?.trait == :home(place)
  }
}

spec fn World.is_reached_by(self, kind: Kind, decree: Decree) -> Bool {
  kind < @tree.nodes.size
    and belongs(@tree.nodes, kind, @named(decree.subject))
    and (every name in decree.spared { not belongs(@tree.nodes, kind, @named(name)) })
    and @fits(kind, decree.description)
}

// The narrower subject wins, then a description that it doesn't fit, and then the later decree.
spec fn World.beats(self, first: Size, second: Size) -> Bool {
  (some(one), some(other)) = (@decrees.get(first), @decrees.get(second)) else return false
  kind = @named(one.subject)
  if kind != @named(other.subject) { return belongs(@tree.nodes, kind, @named(other.subject)) }
  fits_other = @fits(kind, other.description)
  if @fits(kind, one.description) == fits_other { first > second } else { fits_other }
}
