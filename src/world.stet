// The decrees so far, and the kinds and traits that follow from them.
import ./decrees { Decree }
import ./english { Noun }
import ./family { Family, Kind, belongs }
import ./heredity { Ruling, Rulings, Scope, inherited, is_reached, last_on, told }
import ./nature { Build, Part, Place }
import ./traits { Quirk, Topic }

pub type World {
  pub readonly decrees: List<Decree> = [],
  pub readonly tree: Family = Family.new(),
  pub readonly quirks: List<Quirk> = [],
  rulings: Rulings = Rulings.new(),
  names: List<Noun> = [creature],
  by_spelling: Map<Text, Kind> =
    Map.of_pairs([("creature", family.root), ("creatures", family.root)]),
  // The position of the decree that gave a kind its present parent.
  kinship: Map<Kind, Size> = Map(),
}
  // Every kind has a name that finds it, and no other kind.
  claim @names.size == @tree.nodes.size
  claim every _, kind in @by_spelling { kind < @names.size }
  claim every kind, name in @names { @by_spelling.get(name.one) == kind }
  // Every kind that a decree names exists.
  claim every decree in @decrees { knows_names(@by_spelling, decree) }
  // A kind's own rulings are what the decrees told it, apart from those that were replaced.
  claim every kind: Kind, topic: Topic {
    every ruling in told(@rulings.own, kind, topic) {
      @decrees.get(ruling.decree) is some(decree)
        and @by_spelling.get(decree.subject.one) == kind
        and last_on(decree.traits, topic) == ruling.trait
        and is_scope_of(@by_spelling, decree, ruling.scope)
    }
  }
  claim every position, decree in @decrees {
    every topic: Topic {
      if last_on(decree.traits, topic) is not none
          and @by_spelling.get(decree.subject.one) is some(kind) {
        any ruling in told(@rulings.own, kind, topic) {
          ruling.decree >= position and covers(@by_spelling, ruling.scope, decree)
        }
      }
    }
  }
  // A kind's parent is the last that a decree gave it, or else the root.
  claim every kind, node in @tree.nodes { @kinship.has(kind) or node.parent == family.root }
  claim every kind, position in @kinship {
    @decrees.get(position) is some(decree)
      and @by_spelling.get(decree.subject.one) == kind
      and decree.parent is some(parent)
      and @by_spelling.get(parent.one) == @tree.nodes.get(kind)?.parent
  }
  claim every position, decree in @decrees {
    if decree.parent is not none and @by_spelling.get(decree.subject.one) is some(kind) {
      @kinship.get(kind) is some(latest) and latest >= position
    }
  }

// The root of the family tree.
pub const creature = Noun { one: "creature", many: "creatures" }

pub data Paradox { kind: Noun, parent: Noun }

pub fn World.new() -> World { World {} }

pub fn World.name(self, kind: Kind) -> read Noun { @names[kind] }

pub fn World.find(self, noun: Noun) -> Kind? {
  @by_spelling.get(noun.one) else @by_spelling.get(noun.many)
}

// For a noun that a decree of this world has used.
pub fn World.kind(self, noun: Noun) -> Kind {
  @find(noun) else panic("a decree creates every kind that it names")
}

// `kind`, for claims. A kind that doesn't exist yet counts as the root, below which it would begin.
pub spec fn World.named(self, noun: Noun) -> Kind { @find(noun) else family.root }

// `governing`, for claims.
pub spec fn World.ruling(self, kind: Kind, topic: Topic) -> Ruling? {
  claim if result is some(ruling) { ruling.trait.topic() == topic }

  if kind < @tree.nodes.size { inherited(@rulings, @tree.nodes, kind, kind, topic) } else { none }
}

// Whether the decree is still the last word on some kind's parent, or on one of its traits.
pub spec fn World.is_in_force(self, position: Size) -> Bool {
  (any kind: Kind { @kinship.get(kind) == position }) or any kind: Kind, topic: Topic {
    any ruling in told(@rulings.own, kind, topic) { ruling.decree == position }
  }
}

pub fn World.governing(self, kind: Kind, topic: Topic) -> Ruling? {
  claim result == @ruling(kind, topic)
  claim if result is some(ruling) { @is_in_force(ruling.decree) }

  @rulings.governing(@tree, kind, topic)
}

// `reaches`, for claims.
pub spec fn World.is_under(self, kind: Kind, ruling: Ruling) -> Bool {
  kind < @tree.nodes.size and is_reached(@rulings, @tree.nodes, ruling, kind)
}

// Whether the ruling's decree is for this kind, even if another wins.
pub fn World.reaches(self, ruling: Ruling, kind: Kind) -> Bool {
  claim result == @is_under(kind, ruling)

  @rulings.reaches(@tree, ruling, kind)
}

// The rulings that would govern the kind, if only they didn't spare it.
pub fn World.withheld(self, kind: Kind, topic: Topic) -> List<Ruling> {
  claim every ruling in result { @is_in_force(ruling.decree) }

  @rulings.withheld(@tree, kind, topic)
}

pub fn World.build(self, kind: Kind) -> Build { @rulings.build(@tree, kind) }

pub fn World.home(self, kind: Kind) -> Place? { @rulings.home(@tree, kind) }

// All that governs the kind, a ruling for each topic on which there is something to tell.
pub fn World.rulings_for(self, kind: Kind) -> List<Ruling> {
  var topics: List<Topic> = [:home, :bed, :diet, :build]
  topics += Part.all.map(part => Topic.part(part))
  topics += @quirks.map(quirk => Topic.quirk(quirk))
  topics.filter_map(topic => @governing(kind, topic)).filter(it => it.trait is not :lifted(_))
}

// The kinds that have a trait from the decree, each followed by those below it.
pub fn World.governed_by(self, position: Size) -> List<Kind> {
  topics = @decrees[position].traits.map(trait => trait.topic())
  @tree.outline().filter(kind => topics.any(topic => @governing(kind, topic)?.decree == position))
}

// The broader ruling that this one is an exception to, for the kind that it names.
pub fn World.overridden(self, ruling: Ruling) -> Ruling? {
  parent = try @tree.parent(ruling.kind)
  general = try @rulings.governing_from(@tree, ruling.kind, parent, ruling.trait.topic())
  if general.trait == ruling.trait { none } else { general }
}

// The decrees that make `kind` one of `broader`, which has to be the kind or an ancestor of it.
pub fn World.kinship_decrees(self, kind: Kind, broader: Kind) -> List<Size> {
  claim every position in result { @is_in_force(position) }

  var found = List<Size>(), at = kind

  // Every kind is a creature, with no need of a decree.
  while at != broader and broader != family.root {
    found.push(@kinship.get(at) else panic("only a decree puts a kind below another"))
    at = @tree.parent(at) else panic("`broader` is an ancestor")
  }

  found
}

// The decrees that settle whom any decree reaches: those that give a kind its parent, build or
// home.
pub fn World.settling_decrees(self) -> List<Size> {
  claim every position in result { @is_in_force(position) }

  var found = List<Size>()
  for kind in @tree.kinds() {
    if @kinship.get(kind) is some(position) { found.push(position) }
    for topic in [Topic.build, :home] {
      if @governing(kind, topic) is some(ruling) { found.push(ruling.decree) }
    }
  }

  found
}

// A world that has the kind and just these decrees, less any parent that a subject has since left.
pub fn World.excerpt(self, kind: Kind, positions: [Size]) -> World {
  var alone = World.new(), said: List<Decree> = [Decree { subject: @names[kind] }]
  for position in positions {
    var decree = @decrees[position]
    if @kinship.get(@kind(decree.subject)) != position { decree.parent = none }
    said.push(decree)
  }

  for decree in said {
    alone = alone.after(decree) catch _ { panic("part of a tree has no cycle") }
  }

  alone
}

// Every word that named a kind still names it.
spec fn keeps_names(before: World, after: World) -> Bool {
  before.names.is_prefix_of(after.names)
    and every spelling, kind in before.by_spelling { after.by_spelling.get(spelling) == kind }
}

// Nothing has changed, except that there may be new kinds directly below the root.
spec fn only_adds_kinds(before: World, after: World) -> Bool {
  keeps_names(before, after)
    and before.tree.nodes.is_prefix_of(after.tree.nodes)
    and (every kind in before.names.size..after.names.size {
      after.tree.nodes[kind].parent == family.root
    })
    and after.decrees == before.decrees
    and identical(after.rulings, before.rulings)
    and identical(after.kinship, before.kinship)
}

fn World.find_or_create(edit self, noun: Noun) -> Kind {
  claim @by_spelling.get(noun.one) == result
  claim every other: Text {
    other == noun.one
      or other == noun.many
      or @by_spelling.get(other) == (old @by_spelling).get(other)
  }

  claim result == ((old self).find(noun) else (old @names).size)
  claim only_adds_kinds(old self, self)

  // If only the plural is known, the singular is taken too, so that no later kind can claim it.
  if @find(noun) is some(kind) {
    @by_spelling[noun.one] = kind
    return kind
  }

  kind = @tree.add()
  @names.push(noun)
  @by_spelling[noun.one] = kind
  @by_spelling[noun.many] = kind
  kind
}

// Creates whichever of the kinds that the decree names are new.
fn World.create_kinds(edit self, decree: Decree) {
  claim only_adds_kinds(old self, self)
  claim knows_names(@by_spelling, decree)
  claim if decree.parent is some(parent) and not share_spelling(parent, decree.subject) {
    (kind, broader) = (@named(decree.subject), @named(parent))
    is_same_or_new(old self, self, parent)
      and is_same_or_new(old self, self, decree.subject)
      and (kind != broader or kind < (old @names).size)
  }

  if decree.parent is some(parent) { _ = @find_or_create(parent) }
  _ = @find_or_create(decree.subject)
  spec named = self
  for at, trait in decree.traits {
    invariant only_adds_kinds(named, self)
    invariant every done in decree.traits[..at] {
      if done is :diet(:prey(prey)) { @by_spelling.has(prey.one) }
    }

    if trait is :diet(:prey(prey)) { _ = @find_or_create(prey) }
  }

  for name in decree.spared { _ = @find_or_create(name) }
}

spec fn is_same_or_new(before: World, after: World, noun: Noun) -> Bool {
  if before.find(noun) is some(kind) {
    after.named(noun) == kind
  } else {
    after.named(noun) >= before.names.size
  }
}

spec fn knows_names(by_spelling: Map<Text, Kind>, decree: Decree) -> Bool {
  by_spelling.has(decree.subject.one)
    and (if decree.parent is some(parent) { by_spelling.has(parent.one) })
    and (every name in decree.spared { by_spelling.has(name.one) })
    and every trait in decree.traits {
      if trait is :diet(:prey(prey)) { by_spelling.has(prey.one) }
    }
}

// Whether the scope has the decree's description, and spares none but kinds that the decree does.
spec fn covers(by_spelling: Map<Text, Kind>, scope: Scope, decree: Decree) -> Bool {
  scope.description == decree.description and every kind in scope.spared {
    any name in decree.spared { by_spelling.get(name.one) == kind }
  }
}

spec fn is_scope_of(by_spelling: Map<Text, Kind>, decree: Decree, scope: Scope) -> Bool {
  covers(by_spelling, scope, decree) and every name in decree.spared {
    by_spelling.get(name.one) is some(kind) and scope.spared.has(kind)
  }
}

spec fn share_spelling(first: Noun, second: Noun) -> Bool {
  first.one == second.one
    or first.one == second.many
    or first.many == second.one
    or first.many == second.many
}

// Returns a new world, so that a decree that fails halfway leaves no trace.
pub fn World.after(take self, decree: Decree) -> World {
  claim if succeeds {
    result.decrees == @decrees + [decree] and keeps_names(self, result)
  }

  // A decree is refused only if its parent is its subject, or is below it.
  claim match decree.parent {
    none => succeeds
    some(parent) if share_spelling(parent, decree.subject) =>
      fails or parent.one != decree.subject.one
    some(parent) =>
      fails == (@find(decree.subject) is some(kind) and belongs(@tree.nodes, @named(parent), kind))
  }

  // A plain decree gives its subject each of its traits, whatever was told or described before.
  claim if succeeds and decree.is_plain() {
    kind = result.named(decree.subject)
    every topic: Topic {
      if last_on(decree.traits, topic) is some(trait) {
        result.ruling(kind, topic) == Ruling { trait, kind, decree: @decrees.size }
      }
    }
  }

  // No kind outside the subject changes.
  claim if succeeds {
    every kind in 0..@names.size {
      if not belongs(@tree.nodes, kind, result.named(decree.subject)) {
        every topic: Topic { result.ruling(kind, topic) == @ruling(kind, topic) }
      }
    }
  }

  spec before = self
  var next = self
  next.create_kinds(decree)
  position = next.decrees.size
  kind = next.kind(decree.subject)
  if decree.parent is some(parent) {
    broader = next.kind(parent)
    proof family.new_kinds_change_no_descent(
      before.tree.nodes,
      next.tree.nodes,
      before.named(parent),
      kind,
    )
    next.tree.adopt(kind, broader) catch _ {
      fail Paradox { kind: next.name(kind), parent: next.name(broader) }
    }

    next.kinship[kind] = position
  }

  for trait in decree.traits {
    if trait is :quirk(quirk, _) { _ = next.quirks.push_unique(quirk) }
  }

  scope = Scope {
    description: decree.description,
    spared: decree.spared.map(name => next.kind(name)),
  }

  next.rulings.enact_all(decree.traits, kind, position, scope)
  next.decrees.push(decree)
  next
}

pub fn World.has_named(self, place: Place) -> Bool {
  @decrees.any(decree => decree.traits.has(:home(place)) or decree.traits.has(:bed(place)))
}
