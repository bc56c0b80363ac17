// The decrees so far, and the kinds and traits that follow from them.
part world_proofs, world_specs

import ./decrees { Decree }
import ./english { Noun }
import ./family { Family, Kind, belongs }
import ./heredity {
  Ruling, Rulings, Scope, adds_all, differs_only_in, inherited, is_reached, joins, last_on, told,
}
import ./nature { Build, Part, Place }
import ./traits { Description, Quirk, Topic, Trait }

pub type World {
  pub readonly decrees: List<Decree> = [],
  // The positions of the decrees that are struck out. They stay in the list, and give nothing.
  pub readonly repealed: Set<Size> = Set(),
  pub readonly tree: Family = Family.new(),
  pub readonly quirks: List<Quirk> = [],
  rulings: Rulings = Rulings.new(),
  names: List<Noun> = [creature],
  by_spelling: Map<Text, Kind> =
    Map.of_pairs([("creature", family.root), ("creatures", family.root)]),
  // The position of the decree that gave a kind its present parent.
  kinship: Map<Kind, Size> = Map(),
}
  // Every kind has a name that finds it, and no other kind.
  claim @names.size == @tree.nodes.size
  claim every _, kind in @by_spelling { kind < @names.size }
  claim every kind, name in @names { @by_spelling.get(name.one) == kind }
  // Every kind that a decree names exists.
  claim every decree in @decrees { knows_names(@by_spelling, decree) }
  claim every position in @repealed { position < @decrees.size }
  // A kind's own rulings are what the decrees told it, apart from those replaced or repealed.
  claim were_decreed(@rulings, @decrees, @repealed, @by_spelling)
  claim stand_or_were_replaced(@rulings, @decrees, @repealed, @by_spelling)
  claim keeps_none_replaced(@rulings)
  // A kind's parent is the last that it was given by a decree that isn't repealed, or else the
  // root.
  claim every kind, node in @tree.nodes { @kinship.has(kind) or node.parent == family.root }
  claim not @kinship.has(family.root)
  claim every kind, position in @kinship {
    @decrees.get(position) is some(decree)
      and not @repealed.has(position)
      and @by_spelling.get(decree.subject.one) == kind
      and decree.parent is some(parent)
      and @by_spelling.get(parent.one) == @tree.nodes.get(kind)?.parent
  }
  claim every position, decree in @decrees {
    if decree.parent is not none
        and not @repealed.has(position)
        and @by_spelling.get(decree.subject.one) is some(kind) {
      @kinship.get(kind) is some(latest) and latest >= position
    }
  }

// The root of the family tree.
pub const creature = Noun { one: "creature", many: "creatures" }

pub data Paradox { kind: Noun, parent: Noun }

// A repeal would bring back the decree at this position, whose parent is by now below its subject.
pub data RevivedParadox { position: Size }

pub fn World.new() -> World { World {} }

pub fn World.name(self, kind: Kind) -> read Noun { @names[kind] }

pub fn World.find(self, noun: Noun) -> Kind? {
  @by_spelling.get(noun.one) else @by_spelling.get(noun.many)
}

// For a noun that a decree of this world has used.
pub fn World.kind(self, noun: Noun) -> Kind {
  @find(noun) else panic("a decree creates every kind that it names")
}

pub fn World.governing(self, kind: Kind, topic: Topic) -> Ruling? {
  claim result == @ruling(kind, topic)
  claim if result is some(ruling) { @is_in_force(ruling.decree) }

  @rulings.governing(@tree, kind, topic)
}

// Whether the ruling's decree is for this kind, even if another wins.
pub fn World.reaches(self, ruling: Ruling, kind: Kind) -> Bool {
  claim result == @is_under(kind, ruling)

  @rulings.reaches(@tree, ruling, kind)
}

// The rulings that would govern the kind, if only they didn't spare it.
pub fn World.withheld(self, kind: Kind, topic: Topic) -> List<Ruling> {
  claim every ruling in result { @is_in_force(ruling.decree) }

  @rulings.withheld(@tree, kind, topic)
}

pub fn World.build(self, kind: Kind) -> Build { @rulings.build(@tree, kind) }

pub fn World.home(self, kind: Kind) -> Place? { @rulings.home(@tree, kind) }

// How a trait comes out in play. A `silent` one does its work, but `look` and the myth don't tell
// it.
type Effect = told | silent | idle

// A lifted denial leaves nothing to tell, and does nothing until some decree makes that denial.
fn World.effect(self, trait: Trait) -> Effect {
  :lifted(quirk) = trait else return :told
  if @quirks.has(quirk) { :silent } else { :idle }
}

// All that governs the kind, a ruling for each topic on which there is something to tell.
pub fn World.rulings_for(self, kind: Kind) -> List<Ruling> {
  var topics: List<Topic> = [:home, :bed, :diet, :build]
  topics += Part.all.map(part => Topic.part(part))
  topics += @quirks.map(quirk => Topic.quirk(quirk))
  topics.filter_map(topic => @governing(kind, topic)).filter(it => @effect(it.trait) == :told)
}

// The kinds that have a trait from the decree, each followed by those below it.
pub fn World.governed_by(self, position: Size) -> List<Kind> {
  given = @decrees[position].traits.filter(trait => @effect(trait) != :idle)
  topics = given.map(trait => trait.topic())
  @tree.outline().filter(kind => topics.any(topic => @governing(kind, topic)?.decree == position))
}

// The broader ruling that this one is an exception to, for the kind that it names.
pub fn World.overridden(self, ruling: Ruling) -> Ruling? {
  parent = try @tree.parent(ruling.kind)
  general = try @rulings.governing_from(@tree, ruling.kind, parent, ruling.trait.topic())
  if general.trait == ruling.trait { none } else { general }
}

// The decrees that make `kind` one of `broader`, which has to be the kind or an ancestor of it.
pub fn World.kinship_decrees(self, kind: Kind, broader: Kind) -> List<Size> {
  claim every position in result { @is_in_force(position) }

  var found = List<Size>(), at = kind

  // Every kind is a creature, with no need of a decree.
  while at != broader and broader != family.root {
    found.push(@kinship.get(at) else panic("only a decree puts a kind below another"))
    at = @tree.parent(at) else panic("`broader` is an ancestor")
  }

  found
}

// The decrees that settle whom any decree reaches: those that give a kind its parent, build or
// home.
pub fn World.settling_decrees(self) -> List<Size> {
  claim every position in result { @is_in_force(position) }

  var found = List<Size>()
  for kind in @tree.kinds() {
    if @kinship.get(kind) is some(position) { found.push(position) }
    for topic in [Topic.build, :home] {
      if @governing(kind, topic) is some(ruling) { found.push(ruling.decree) }
    }
  }

  found
}

// A world that has the kind and just these decrees, less any parent that a subject has since left.
pub fn World.excerpt(self, kind: Kind, positions: [Size]) -> World {
  var alone = World.new(), said: List<Decree> = [Decree { subject: @names[kind] }]
  for position in positions {
    var decree = @decrees[position]
    if @kinship.get(@kind(decree.subject)) != position { decree.parent = none }
    said.push(decree)
  }

  for decree in said {
    alone = alone.after(decree) catch _ { panic("part of a tree has no cycle") }
  }

  alone
}

fn World.find_or_create(edit self, noun: Noun) -> Kind {
  claim @by_spelling.get(noun.one) == result
  claim every other: Text {
    other == noun.one
      or other == noun.many
      or @by_spelling.get(other) == (old @by_spelling).get(other)
  }

  claim result == ((old self).find(noun) else (old @names).size)
  claim only_adds_kinds(old self, self)

  // If only the plural is known, the singular is taken too, so that no later kind can claim it.
  if @find(noun) is some(kind) {
    @by_spelling[noun.one] = kind
    return kind
  }

  kind = @tree.add()
  @names.push(noun)
  @by_spelling[noun.one] = kind
  @by_spelling[noun.many] = kind
  kind
}

// Creates whichever of the kinds that the decree names are new.
fn World.create_kinds(edit self, decree: Decree) {
  claim only_adds_kinds(old self, self)
  claim knows_names(@by_spelling, decree)
  claim if decree.parent is some(parent) and not share_spelling(parent, decree.subject) {
    (kind, broader) = (@named(decree.subject), @named(parent))
    is_same_or_new(old self, self, parent)
      and is_same_or_new(old self, self, decree.subject)
      and (kind != broader or kind < (old @names).size)
  }

  if decree.parent is some(parent) { _ = @find_or_create(parent) }
  _ = @find_or_create(decree.subject)
  spec named = self
  for at, trait in decree.traits {
    invariant only_adds_kinds(named, self)
    invariant every done in decree.traits[..at] {
      if done is :diet(:prey(prey)) { @by_spelling.has(prey.one) }
    }

    if trait is :diet(:prey(prey)) { _ = @find_or_create(prey) }
  }

  spec fed = self
  for at, name in decree.spared {
    invariant only_adds_kinds(fed, self)
    invariant every done in decree.spared[..at] { @by_spelling.has(done.one) }

    _ = @find_or_create(name)
  }
}

fn World.scope_of(self, decree: Decree) -> Scope {
  claim if knows_names(@by_spelling, decree) { is_scope_of(@by_spelling, decree, result) }
  claim if decree.is_plain() { result == Scope {} }

  Scope { description: decree.description, spared: decree.spared.map(name => @kind(name)) }
}

// Returns a new world, so that a decree that fails halfway leaves no trace.
pub fn World.after(take self, decree: Decree) -> World {
  claim if succeeds {
    result.decrees == @decrees + [decree]
      and identical(result.repealed, @repealed)
      and keeps_names(self, result)
  }

  // A decree is refused only if its parent is its subject, or is below it.
  claim match decree.parent {
    none => succeeds
    some(parent) if share_spelling(parent, decree.subject) =>
      fails or parent.one != decree.subject.one
    some(parent) =>
      fails == (@find(decree.subject) is some(kind) and belongs(@tree.nodes, @named(parent), kind))
  }

  // A plain decree gives its subject each of its traits, whatever was told or described before.
  claim if succeeds and decree.is_plain() {
    kind = result.named(decree.subject)
    every topic: Topic {
      if last_on(decree.traits, topic) is some(trait) {
        result.ruling(kind, topic) == Ruling { trait, kind, decree: @decrees.size }
      }
    }
  }

  // No kind outside the subject changes.
  claim if succeeds {
    every kind in 0..@names.size {
      if not belongs(@tree.nodes, kind, result.named(decree.subject)) {
        every topic: Topic { result.ruling(kind, topic) == @ruling(kind, topic) }
      }
    }
  }

  spec before = self
  var next = self
  next.create_kinds(decree)
  position = next.decrees.size
  kind = next.kind(decree.subject)
  scope = next.scope_of(decree)
  if decree.parent is some(parent) {
    broader = next.kind(parent)
    proof family.new_kinds_change_no_descent(
      before.tree.nodes,
      next.tree.nodes,
      before.named(parent),
      kind,
    )
    next.tree.adopt(kind, broader) catch _ {
      fail Paradox { kind: next.name(kind), parent: next.name(broader) }
    }

    next.kinship[kind] = position
  }

  for trait in decree.traits {
    if trait is :quirk(quirk, _) { _ = next.quirks.push_unique(quirk) }
  }

  next.rulings.enact_all(decree.traits, kind, position, scope)
  proof enacting_keeps_the_record(
    before.rulings, next.rulings, next.decrees, next.repealed, next.by_spelling, decree, kind,
    position, scope,
  )
  next.decrees.push(decree)
  proof outsiders_keep_their_traits(before, next, kind)
  proof plain_decree_governs_its_subject(before, next, decree, kind, scope)
  next
}

// Strikes out a decree. The others aren't spoken again, since some may have been paradoxes for a
// while without it, and what matters is only where each kind ends up.
pub fn World.without(take self, position: Size) -> World {
  require position < @decrees.size

  // Just that decree is struck out, and every kind stays.
  claim if succeeds {
    result.decrees == @decrees
      and result.names == @names
      and keeps_names(self, result)
      and every other: Size {
        result.repealed.has(other) == (other == position or @repealed.has(other))
      }
  }

  // A repeal is refused only if its subject would go back to a parent that is now below it.
  claim fails == any earlier: Size { @revives_paradox(position, earlier) }

  var repealed = copy @repealed
  _ = repealed.add(position)
  kind = @kind(@decrees[position].subject)
  former = @last_parent(kind, repealed)
  rulings = @standing_rulings(repealed)

  // A kind that keeps its present parent is in no danger.
  prove every other in 0..@names.size {
    if other != family.root { not belongs(@tree.nodes, @tree.nodes[other].parent, other) }
  } by {
    family.no_kind_is_its_own_ancestor(@tree, other)
  }

  prove every earlier: Size {
    if @revives_paradox(position, earlier) {
      @kinship.get(kind) == position and former is some((last, _)) and last == earlier
    }
  }

  var next = self
  if next.kinship.get(kind) == position {
    if former is some((earlier, parent)) {
      next.tree.adopt(kind, parent) catch _ { fail RevivedParadox { position: earlier } }
      next.kinship[kind] = earlier
    } else {
      next.tree.adopt(kind, family.root) catch _ { panic("no decree gives the root a parent") }
      _ = next.kinship.swap_remove(kind)
    }
  }

  next.repealed = repealed
  next.rulings = rulings
  next
}

// The last decree that gives the kind a parent and isn't repealed, with that parent.
fn World.last_parent(self, kind: Kind, repealed: Set<Size>) -> (Size, Kind)? {
  claim if result is some((position, parent)) {
    @gives_parent(position, kind)
      and not repealed.has(position)
      and @decrees[position].parent is some(name)
      and @by_spelling.get(name.one) == parent
  }

  claim every position in 0..@decrees.size {
    if @gives_parent(position, kind) and not repealed.has(position) {
      result is some((last, _)) and last >= position
    }
  }

  for position, decree in reverse @decrees {
    invariant every later in position..@decrees.size {
      repealed.has(later) or not @gives_parent(later, kind)
    }

    parent = decree.parent else continue
    if not repealed.has(position) and @kind(decree.subject) == kind {
      return (position, @kind(parent))
    }
  }

  none
}

// Enacts afresh the decrees that aren't repealed, which brings back what the others had replaced.
fn World.standing_rulings(self, repealed: Set<Size>) -> Rulings {
  claim were_decreed(result, @decrees, repealed, @by_spelling)
  claim stand_or_were_replaced(result, @decrees, repealed, @by_spelling)
  claim keeps_none_replaced(result)

  var rulings = Rulings.new()
  for position, decree in @decrees {
    // All that the world claims of its rulings holds for the decrees so far.
    invariant were_decreed(rulings, @decrees[..position], repealed, @by_spelling)
    invariant stand_or_were_replaced(rulings, @decrees[..position], repealed, @by_spelling)
    invariant keeps_none_replaced(rulings)

    if repealed.has(position) { continue }
    spec before = rulings
    (kind, scope) = (@kind(decree.subject), @scope_of(decree))
    rulings.enact_all(decree.traits, kind, position, scope)
    proof enacting_keeps_the_record(
      before,
      rulings,
      @decrees[..position],
      repealed,
      @by_spelling,
      decree,
      kind,
      position,
      scope,
    )
    prove @decrees[..position] + [decree] == @decrees[..position + 1]
  }

  rulings
}

pub fn World.has_named(self, place: Place) -> Bool {
  @decrees.any(decree => decree.traits.has(:home(place)) or decree.traits.has(:bed(place)))
}
