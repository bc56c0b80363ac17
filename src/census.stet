// Gathers what each kind has inherited, and who hunts whom, into the Life that needs.stet judges.
import ./family { Kind, belongs }
import ./heredity { Ruling }
import ./nature { Build, Part, Place }
import ./needs { Life, Menu, Quarry }
import ./world { World, winner_reaches }

// `hunter` eats `prey`, as `ruling` tells it to.
pub data Hunt { hunter: Kind, prey: Kind, ruling: Ruling }

pub type Census {
  pub readonly world: read World,
  homes: List<Place?>,
  builds: List<Build>,
  hunts: List<Hunt>,
}
  // The lists are never out of step with the world.
  claim @homes.size == @world.tree.nodes.size and @builds.size == @homes.size
  claim every kind, home in @homes { home == decreed_home(@world, kind) }
  claim every kind, build in @builds { build == decreed_build(@world, kind) }
  claim every hunt in @hunts { decreed_hunt(@world, hunt.hunter) == hunt }
  claim every kind in 0..@homes.size {
    if decreed_hunt(@world, kind) is some(hunt) { @hunts.has(hunt) }
  }

pub fn Census.new(world: World) -> Census {
  claim identical(result.world, world)

  kinds = world.tree.kinds()
  Census {
    world,
    homes: kinds.map(kind => world.home(kind)),
    builds: kinds.map(kind => world.build(kind)),
    hunts: kinds.filter_map(kind => hunt_of(world, kind)),
  }
}

fn parts_of(world: World, kind: Kind) -> List<Part> {
  claim every part: Part { result.has(part) == is_given(world, kind, part) }

  prove every part: Part { Part.all.has(part) } by { cases part }
  Part.all.filter(part => world.governing(kind, :part(part))?.trait is some(:part(_, true)))
}

pub fn hunt_of(world: World, hunter: Kind) -> Hunt? {
  claim result == decreed_hunt(world, hunter)

  ruling = try world.governing(hunter, :diet)
  :diet(:prey(prey)) = ruling.trait else return none
  Hunt { hunter, prey: world.kind(prey), ruling }
}

// Nobody eats its own kind. Lions that are told to eat beasts spare every sort of lion, and if fish
// are told to eat sprats, no sort of sprat eats another. Heavy fish that are told to eat fish leave
// just the heavy ones alone.
fn Census.is_fair_game(self, hunt: Hunt, victim: Kind) -> Bool {
  claim result == is_prey(@world, hunt, victim)

  tree = @world.tree
  tree.is_a(victim, hunt.prey)
    and not (tree.is_a(hunt.hunter, hunt.prey) and @world.reaches(hunt.ruling, victim))
}

// The kinds that the hunter may eat, with their homes. Those that are still dust are left out.
pub fn Census.victims(self, hunt: Hunt) -> List<(Kind, Place)> {
  claim every (kind, place) in result {
    decreed_home(@world, kind) == place and is_prey(@world, hunt, kind)
  }

  claim every kind: Kind {
    if is_prey(@world, hunt, kind) and decreed_home(@world, kind) is some(place) {
      result.has((kind, place))
    }
  }

  var found = List<(Kind, Place)>()
  for kind, home in @homes {
    invariant every done in 0..kind {
      if is_prey(@world, hunt, done) and @homes[done] is some(place) { found.has((done, place)) }
    }

    if home is some(place) and @is_fair_game(hunt, kind) { found.push((kind, place)) }
  }

  found
}

pub fn Census.threat(self, kind: Kind, bed: Place) -> Hunt? {
  claim match result {
    some(hunt) => hunts_at(@world, hunt.hunter, kind, bed)
    none => every hunter: Kind { not hunts_at(@world, hunter, kind, bed) }
  }

  try @hunts.first_where(hunt => @homes[hunt.hunter] == bed and @is_fair_game(hunt, kind))
}

pub fn Census.residents(self, place: Place) -> List<Kind> {
  @world.tree.kinds().filter(kind => @homes[kind] == place)
}

fn Census.menu(self, kind: Kind) -> Menu {
  claim is_menu_of(@world, kind, result)

  if @world.governing(kind, :diet)?.trait is some(:diet(:food(food))) { return :food(food) }
  hunt = hunt_of(@world, kind) else return :nothing
  var quarries = List<Quarry>()
  victims = @victims(hunt)
  for at, (victim, home) in victims {
    invariant every (done, place) in victims[..at] {
      quarries.has(Quarry { home: place, build: decreed_build(@world, done) })
    }

    invariant every quarry in quarries { is_quarry_of(@world, kind, quarry) }

    _ = quarries.push_unique(Quarry { home, build: @builds[victim] })
  }

  :prey(@world.name(hunt.prey), quarries)
}

// Returns none for a kind that has been given no home. It's still dust, and needs nothing.
pub fn Census.life(self, kind: Kind) -> Life? {
  claim (result is none) == (decreed_home(@world, kind) is none)
  claim if result is some(life) { is_life_of(@world, kind, life) }

  home = try @homes[kind]
  bed = if @world.governing(kind, :bed)?.trait is some(:bed(place)) { place } else { home }
  Life {
    home,
    bed,
    build: @builds[kind],
    parts: parts_of(@world, kind),
    menu: @menu(kind),
    hunter: @threat(kind, bed).map(hunt => @world.name(hunt.hunter)),
  }
}

// The rest of this file says what a kind's life is, from the rulings that govern it and no lists.
pub spec fn is_life_of(world: World, kind: Kind, life: Life) -> Bool {
  bed = if world.ruling(kind, :bed)?.trait is some(:bed(place)) { place } else { life.home }
  decreed_home(world, kind) == life.home
    and life.bed == bed
    and life.build == decreed_build(world, kind)
    and (every part: Part { life.parts.has(part) == is_given(world, kind, part) })
    and is_menu_of(world, kind, life.menu)
    and match life.hunter {
      some(name) => hunts_at(world, world.named(name), kind, bed)
      none => every hunter: Kind { not hunts_at(world, hunter, kind, bed) }
    }
}

pub spec fn decreed_home(world: World, kind: Kind) -> Place? {
  some(:home(place)) = world.ruling(kind, :home)?.trait else return none
  place
}

spec fn decreed_build(world: World, kind: Kind) -> Build {
  some(:build(build)) = world.ruling(kind, :build)?.trait else return :light
  build
}

spec fn is_given(world: World, kind: Kind, part: Part) -> Bool {
  world.ruling(kind, :part(part))?.trait == :part(part, true)
}

spec fn decreed_hunt(world: World, hunter: Kind) -> Hunt? {
  ruling = try world.ruling(hunter, :diet)
  :diet(:prey(name)) = ruling.trait else return none
  Hunt { hunter, prey: world.named(name), ruling }
}

spec fn is_prey(world: World, hunt: Hunt, victim: Kind) -> Bool {
  nodes = world.tree.nodes
  if victim >= nodes.size or hunt.hunter >= nodes.size { return false }
  is_own_kind = belongs(nodes, hunt.hunter, hunt.prey) and world.is_under(victim, hunt.ruling)
  belongs(nodes, victim, hunt.prey) and not is_own_kind
}

spec fn eats(world: World, hunter: Kind, victim: Kind) -> Bool {
  decreed_hunt(world, hunter) is some(hunt) and is_prey(world, hunt, victim)
}

spec fn hunts_at(world: World, hunter: Kind, victim: Kind, place: Place) -> Bool {
  eats(world, hunter, victim) and decreed_home(world, hunter) == place
}

spec fn is_menu_of(world: World, kind: Kind, menu: Menu) -> Bool {
  diet = world.ruling(kind, :diet)?.trait
  match menu {
    :nothing => diet is none
    :food(food) => diet == :diet(:food(food))
    :prey(name, quarries) => decreed_hunt(world, kind)?.prey == world.named(name)
      and every quarry: Quarry { quarries.has(quarry) == is_quarry_of(world, kind, quarry) }
  }
}

spec fn is_quarry_of(world: World, hunter: Kind, quarry: Quarry) -> Bool {
  any victim: Kind {
    eats(world, hunter, victim)
      and decreed_home(world, victim) == quarry.home
      and decreed_build(world, victim) == quarry.build
  }
}

// No kind eats itself, and no one decree sets two kinds to eat each other.
pub proof fn nobody_eats_its_own_kind(world: World, first: Kind, second: Kind) {
  require world.ruling(first, :diet) == world.ruling(second, :diet)
  claim not (eats(world, first, second) and eats(world, second, first))

  if first < world.tree.nodes.size { winner_reaches(world, first, :diet) }
}
