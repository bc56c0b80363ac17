// What is proved of every world, and the lemmas that its methods use. None of this runs.
part of world

// Who has which trait.

// No kind has a trait from a decree that is repealed, or that doesn't reach it.
pub proof fn traits_come_from_decrees_that_reach(world: World, kind: Kind, topic: Topic) {
  require kind < world.tree.nodes.size
  claim if world.ruling(kind, topic) is some(ruling) {
    world.decrees.get(ruling.decree) is some(decree)
      and not world.repealed.has(ruling.decree)
      and last_on(decree.traits, topic) == ruling.trait
      and world.is_reached_by(kind, decree)
  }

  winner_reaches(world, kind, topic)
  if world.ruling(kind, topic) is some(ruling) {
    fits_by_condition(world, kind, ruling.scope.description)
  }
}

// If a decree on the topic reaches a kind and isn't repealed, the kind has its trait, or that of
// one that beats it.
pub proof fn the_decree_that_wins_gives_the_trait(
  world: World,
  kind: Kind,
  topic: Topic,
  position: Size,
) {
  require position < world.decrees.size, world.is_reached_by(kind, world.decrees[position])
  require last_on(world.decrees[position].traits, topic) is not none,
    not world.repealed.has(position)
  claim world.ruling(kind, topic) is some(ruling)
    and (ruling.decree == position or world.beats(ruling.decree, position))

  decree = world.decrees[position]
  named = world.named(decree.subject)
  fits_by_condition(world, kind, decree.description)
  fits_by_condition(world, named, decree.description)

  // If the decree was replaced, the one that took its place reaches the kind too.
  rival = told(world.rulings.own, named, topic).first_where(
    ruling => ruling.decree >= position and covers(world.by_spelling, ruling.scope, decree)
  )
  prove rival is not none
  if rival is some(standing) {
    heredity.no_rival_is_better(world.rulings, world.tree.nodes, kind, kind, topic, standing)
  }

  if world.ruling(kind, topic) is some(ruling) {
    fits_by_condition(world, named, ruling.scope.description)
  }
}

// An exception that reaches a kind keeps off the decree for any broader kind, whichever came first.
pub proof fn exception_outlasts_later_decrees(
  world: World,
  kind: Kind,
  topic: Topic,
  exception: Size,
) {
  require exception < world.decrees.size, world.is_reached_by(kind, world.decrees[exception])
  require last_on(world.decrees[exception].traits, topic) is not none,
    not world.repealed.has(exception)
  claim world.ruling(kind, topic) is some(ruling)
    and ruling.kind < world.tree.nodes.size
    and belongs(world.tree.nodes, ruling.kind, world.named(world.decrees[exception].subject))

  the_decree_that_wins_gives_the_trait(world, kind, topic, exception)
}

// No petition blames a decree that is repealed, since it blames only those in force.
pub proof fn repealed_decrees_are_not_in_force(world: World, position: Size) {
  claim if world.repealed.has(position) { not world.is_in_force(position) }
}

pub proof fn winner_reaches(world: World, kind: Kind, topic: Topic) {
  require kind < world.tree.nodes.size
  claim if world.ruling(kind, topic) is some(ruling) { world.is_under(kind, ruling) }

  heredity.winner_takes_in(world.rulings, world.tree.nodes, kind, kind, topic)
}

proof fn fits_by_condition(world: World, kind: Kind, description: Description?) {
  require kind < world.tree.nodes.size
  claim world.fits(kind, description)
    == heredity.condition(world.rulings, world.tree.nodes, kind, 2).fits(description)
}

// Enacting a decree.

proof fn enacting_keeps_the_record(
  before: Rulings,
  after: Rulings,
  decrees: [Decree],
  repealed: Set<Size>,
  by_spelling: Map<Text, Kind>,
  decree: Decree,
  kind: Kind,
  position: Size,
  scope: Scope,
) {
  require were_decreed(before, decrees, repealed, by_spelling),
    stand_or_were_replaced(before, decrees, repealed, by_spelling)
  require position == decrees.size, not repealed.has(position)
  require by_spelling.get(decree.subject.one) == kind
  require is_scope_of(by_spelling, decree, scope)
  require adds_all(before, after, decree.traits, kind, position, scope)
  claim were_decreed(after, decrees + [decree], repealed, by_spelling)
  claim stand_or_were_replaced(after, decrees + [decree], repealed, by_spelling)
  claim if keeps_none_replaced(before) { keeps_none_replaced(after) }

  prove every at, earlier in decrees {
    every topic: Topic {
      if last_on(earlier.traits, topic) is not none
          and not repealed.has(at)
          and by_spelling.get(earlier.subject.one) is some(other) {
        has_successor(told(after.own, other, topic), by_spelling, earlier, at)
      }
    }
  } by {
    if last_on(earlier.traits, topic) is not none
        and not repealed.has(at)
        and by_spelling.get(earlier.subject.one) == kind
        and last_on(decree.traits, topic) is some(trait) {
      (had, has) = (told(before.own, kind, topic), told(after.own, kind, topic))
      replacing_leaves_a_successor(
        had,
        has,
        Ruling { trait, kind, decree: position, scope },
        by_spelling,
        earlier,
        at,
      )
    }
  }

  prove every topic: Topic {
    if last_on(decree.traits, topic) is some(trait) {
      told(after.own, kind, topic).has(Ruling { trait, kind, decree: position, scope })
        and has_successor(told(after.own, kind, topic), by_spelling, decree, position)
    }
  }
}

proof fn replacing_leaves_a_successor(
  had: [Ruling],
  has: [Ruling],
  ruling: Ruling,
  by_spelling: Map<Text, Kind>,
  decree: Decree,
  position: Int,
) {
  require joins(had, has, ruling), ruling.decree >= position
  require has_successor(had, by_spelling, decree, position)
  claim has_successor(has, by_spelling, decree, position)
}

proof fn outsiders_keep_their_traits(before: World, after: World, subject: Kind) {
  require differs_only_in(
    subject, before.rulings, after.rulings, before.tree.nodes, after.tree.nodes,
  )
  claim every kind in 0..before.names.size {
    every topic: Topic {
      if not belongs(before.tree.nodes, kind, subject) {
        after.ruling(kind, topic) == before.ruling(kind, topic)
      }
    }
  } by {
    heredity.exception_is_for_its_kind_alone(
      subject, before.rulings, after.rulings, before.tree.nodes, after.tree.nodes, kind, kind,
      topic,
    )
  }
}

proof fn plain_decree_governs_its_subject(
  before: World,
  after: World,
  decree: Decree,
  kind: Kind,
  scope: Scope,
) {
  require kind < after.tree.nodes.size, if decree.is_plain() { scope == Scope {} }
  require adds_all(before.rulings, after.rulings, decree.traits, kind, before.decrees.size, scope)
  claim every topic: Topic {
    if decree.is_plain() and last_on(decree.traits, topic) is some(trait) {
      after.ruling(kind, topic) == Ruling { trait, kind, decree: before.decrees.size }
    }
  } by {
    if decree.is_plain() and last_on(decree.traits, topic) is some(trait) {
      ruling = Ruling { trait, kind, decree: before.decrees.size }
      heredity.exception_overrides(after.rulings, after.tree.nodes, ruling, topic)
    }
  }
}
