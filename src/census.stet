// Gathers what each kind has inherited, and who hunts whom, into the Life that needs.stet judges.
import ./family { Kind }
import ./nature { Build, Part, Place }
import ./needs { Life, Menu, Quarry }
import ./world { World }

// `hunter` eats `prey`, by a decree that was spoken to `told`.
pub data Hunt { hunter: Kind, prey: Kind, told: Kind }

pub type Census {
  pub readonly world: read World,
  homes: List<Place?>,
  builds: List<Build>,
  hunts: List<Hunt>,
}

pub fn Census.new(world: World) -> Census {
  kinds = world.tree.kinds()
  Census {
    world,
    homes: kinds.map(kind => home_of(world, kind)),
    builds: kinds.map(kind => build_of(world, kind)),
    hunts: kinds.filter_map(kind => hunt_of(world, kind)),
  }
}

fn home_of(world: World, kind: Kind) -> Place? {
  if world.governing(kind, :home)?.trait is some(:home(place)) { place } else { none }
}

fn build_of(world: World, kind: Kind) -> Build {
  if world.governing(kind, :build)?.trait is some(:build(build)) { build } else { :light }
}

pub fn hunt_of(world: World, hunter: Kind) -> Hunt? {
  ruling = try world.governing(hunter, :diet)
  :diet(:prey(prey)) = ruling.trait else return none
  Hunt { hunter, prey: world.kind(prey), told: ruling.kind }
}

// Nobody eats its own kind. Lions that are told to eat beasts spare every sort of lion, and if fish
// are told to eat sprats, no sort of sprat eats another.
fn Census.is_fair_game(self, hunt: Hunt, victim: Kind) -> Bool {
  tree = @world.tree
  tree.is_a(victim, hunt.prey)
    and not (tree.is_a(hunt.hunter, hunt.prey) and tree.is_a(victim, hunt.told))
}

// The kinds that the hunter may eat, with their homes. Those that are still dust are left out.
pub fn Census.victims(self, hunt: Hunt) -> List<(Kind, Place)> {
  var found = List<(Kind, Place)>()
  for kind, home in @homes {
    if home is some(place) and @is_fair_game(hunt, kind) { found.push((kind, place)) }
  }

  found
}

pub fn Census.threat(self, kind: Kind, bed: Place) -> Hunt? {
  try @hunts.first_where(hunt => @homes[hunt.hunter] == bed and @is_fair_game(hunt, kind))
}

pub fn Census.residents(self, place: Place) -> List<Kind> {
  @world.tree.kinds().filter(kind => @homes[kind] == place)
}

fn Census.menu(self, kind: Kind) -> Menu {
  if @world.governing(kind, :diet)?.trait is some(:diet(:food(food))) { return :food(food) }
  hunt = hunt_of(@world, kind) else return :nothing
  var quarries = List<Quarry>()
  for (victim, home) in @victims(hunt) {
    _ = quarries.push_unique(Quarry { home, build: @builds[victim] })
  }

  :prey(@world.name(hunt.prey), quarries)
}

// Returns none for a kind that has been given no home. It's still dust, and needs nothing.
pub fn Census.life(self, kind: Kind) -> Life? {
  home = try @homes[kind]
  bed = if @world.governing(kind, :bed)?.trait is some(:bed(place)) { place } else { home }
  Life {
    home,
    bed,
    build: @builds[kind],
    parts: Part.all.filter(
      part => @world.governing(kind, :part(part))?.trait is some(:part(_, true))
    ),
    menu: @menu(kind),
    hunter: @threat(kind, bed).map(hunt => @world.name(hunt.hunter)),
  }
}
