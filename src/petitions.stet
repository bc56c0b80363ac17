// Who is in difficulty, which decrees are to blame, and who speaks for whom.
import ./census { Census, hunt_of, is_life_of }
import ./english { Noun }
import ./family { Kind, belongs }
import ./heredity { Ruling }
import ./nature { Part, Place }
import ./needs { Hardship, Life, Need, is_met }
import ./traits { Topic }
import ./world { World }

pub type Petition {
  pub readonly kind: Kind,
  pub readonly life: Life,
  pub readonly hardship: Hardship,
}
  // Every petition is about a hardship that is really suffered, and a need that is really unmet.
  claim @life.suffers(@hardship) and not is_met(@life, @hardship.need)

// What makes one trouble the same as another, in another kind or at a later time.
pub data Trouble { hardship: Hardship, decrees: List<Size> }

pub fn Petition.of(kind: Kind, life: Life, need: Need) -> Petition? {
  claim (result is none) == is_met(life, need)
  claim if result is some(petition) {
    petition.kind == kind and petition.life == life and petition.hardship.need == need
  }

  Petition { kind, life, hardship: try life.hardship(need) }
}

// The life that the petition describes, and so its unmet need, is the kind's own in this world.
pub spec fn Petition.is_real(self, world: World) -> Bool { is_life_of(world, @kind, @life) }

spec fn is_in_need(world: World, kind: Kind, need: Need) -> Bool {
  any life: Life { is_life_of(world, kind, life) and not is_met(life, need) }
}

// One petition for each unmet need, whoever may end up speaking for it.
pub fn grievances(census: Census, kind: Kind) -> List<Petition> {
  claim every petition in result { petition.kind == kind and petition.is_real(census.world) }
  claim every petition in result { is_in_need(census.world, kind, petition.hardship.need) }
  claim if census.life(kind) returns some(life) {
    every need: Need {
      is_met(life, need) or any petition in result { petition.hardship.need == need }
    }
  }

  life = census.life(kind) else return []
  Need.all.filter_map(need => Petition.of(kind, life, need))
}

// The kind's own traits that the hardship turns on.
fn Petition.topics(self) -> List<Topic> {
  var topics: List<Topic> = match @hardship.need {
    :move => [:home]
    :eat => if @hardship == :too_dark { [:home] } else { [:home, :diet] }
    :rest => [:home, :bed]
  }

  topics += match @hardship {
    :too_heavy | :bed_gives_way => [:build]
    :food_is_awkward if @life.menu is :food(food) and food.tools(@life.home, :tiny).is_empty() => [
      :build,
    ]
    :prey_is_too_big => @reach() + [:build]
    :gasping => @worn([:gills])
    :sweltering => @worn([:fur, :blubber])
    else => []
  }

  // A remedy was either never given, or taken away by decree, or is wings on something heavy.
  for part in @life.remedies(@hardship) {
    topics.push(:part(part))
    if @life.has(part) { topics.push(:build) }
  }

  topics
}

// Wings or a hump bear on a hunt if they are what reaches the prey, or if they would reach prey
// that is small enough.
fn Petition.reach(self) -> List<Topic> {
  if @has_small_prey_near() { return [:part(:wings), :part(:hump)] }
  if @life.menu.is_found(@life.home) { [] } else { @worn([:wings, :hump]) }
}

fn Petition.has_small_prey_near(self) -> Bool {
  @life.menu is :prey(_, quarries)
    and quarries.any(it => @life.home.is_near(it.home) and Int(it.build) <= Int(@life.build))
}

// Whether it's their size, and not the distance, that keeps the hunter from prey in this place.
fn Petition.blames_size(self, place: Place) -> Bool {
  @hardship == :prey_is_too_big
    and (place == @life.home or @life.home.is_near(place) and not @has_small_prey_near())
}

fn Petition.worn(self, parts: [Part]) -> List<Topic> {
  parts.filter(part => @life.has(part)).map(part => Topic.part(part))
}

// The decrees that gave the traits behind a hardship, and the pairs of a kind and its ancestor
// that bring them to bear.
type Grounds { decrees: List<Size> = [], kinships: List<(Kind, Kind)> = [] }

spec fn Grounds.are_in_force(self, world: World) -> Bool {
  every position in @decrees { world.is_in_force(position) }
}

fn Grounds.add(edit self, census: Census, kind: Kind, topic: Topic) {
  claim if (old self).are_in_force(census.world) { @are_in_force(census.world) }

  if census.world.governing(kind, topic) is some(ruling) { @add_ruling(census, kind, ruling) }
}

// With a described decree go those that made the kind fit.
fn Grounds.add_ruling(edit self, census: Census, kind: Kind, ruling: Ruling) {
  claim if (old self).are_in_force(census.world) and census.world.is_in_force(ruling.decree) {
    @are_in_force(census.world)
  }

  @decrees.push(ruling.decree)
  @kinships.push((kind, ruling.kind))
  if ruling.scope.description is some(description) {
    @add(census, kind, description.trait().topic())
  }
}

// The rulings that spare the kind, and would otherwise have given it a part that ends the hardship.
fn Petition.withheld(self, world: World, topic: Topic) -> List<Ruling> {
  claim every ruling in result { world.is_in_force(ruling.decree) }

  :part(part) = topic else return []
  gifts = world.withheld(@kind, topic).filter(ruling => not ruling.trait.is_denied())
  if gifts.is_empty() or (Life { ..@life, parts: @life.parts + [part] }).suffers(@hardship) {
    return []
  }

  gifts
}

fn Petition.grounds(self, census: Census) -> Grounds {
  claim every position in result.decrees { census.world.is_in_force(position) }

  var grounds = Grounds {}
  for topic in @topics() {
    grounds.add(census, @kind, topic)
    for ruling in @withheld(census.world, topic) { grounds.add_ruling(census, @kind, ruling) }
  }

  if @hardship == :hunted {
    hunt = census.threat(@kind, @life.bed) else panic("the hunted have a hunter")
    for topic in [Topic.home, :diet] { grounds.add(census, hunt.hunter, topic) }
    grounds.kinships.push((@kind, hunt.prey))
  }

  is_about_prey = @hardship is :food_is_absent | :food_is_far | :prey_is_too_big
  if is_about_prey and hunt_of(census.world, @kind) is some(hunt) {
    // A sprat that is told to eat sprats goes hungry because it is one.
    victims = census.victims(hunt)
    if victims.is_empty()
        and census.world.tree.is_a(@kind, hunt.prey)
        and census.world.reaches(hunt.ruling, hunt.prey) {
      grounds.kinships.push((@kind, hunt.prey))
    }

    topics: List<Topic> = if @hardship == :prey_is_too_big { [:home, :build] } else { [:home] }

    // One victim stands for all that are governed by the same rulings.
    var seen = Set<List<Size?>>()
    for (victim, home) in victims {
      if not seen.add(topics.map(topic => census.world.governing(victim, topic)?.decree)) {
        continue
      }

      grounds.add(census, victim, :home)
      if @blames_size(home) { grounds.add(census, victim, :build) }
      grounds.kinships.push((victim, hunt.prey))
    }
  }

  grounds
}

// The positions of the decrees behind the hardship, in the order in which they were spoken.
pub fn Petition.causes(self, census: Census) -> List<Size> {
  claim every position in result { census.world.is_in_force(position) }

  grounds = @grounds(census)
  kinships =
    grounds.kinships.flat_map(((kind, broader)) => census.world.kinship_decrees(kind, broader))
  cited = in_order(grounds.decrees + kinships)
  if @follows_from(census.world, cited) { return cited }
  in_order(cited + @missing_causes(census.world, cited))
}

// Whether these decrees alone would give the kind the same hardship in the same home.
fn Petition.follows_from(self, world: World, positions: [Size]) -> Bool {
  alone = world.excerpt(@kind, in_order(positions))
  Census.new(alone).life(alone.kind(world.name(@kind))) is some(life)
    and life.home == @life.home
    and life.suffers(@hardship)
}

// On its own, a decree that describes or spares may reach other kinds than it really does. This
// begins with all that settles whom it reaches, and drops ever shorter runs while the hardship
// stays.
fn Petition.missing_causes(self, world: World, cited: [Size]) -> List<Size> {
  claim every position in result { world.is_in_force(position) }

  var needed = in_order(world.settling_decrees()).filter(position => not cited.has(position))
  var run = needed.size
  loop {
    run = max(run / 2, 1)
    had = needed.size
    var at = 0
    while at < needed.size {
      fewer = needed[..at] + needed[min(at + run, needed.size)..]
      if @follows_from(world, cited + fewer) { needed = fewer } else { at += run }
    }

    if run == 1 and needed.size == had { return needed }
  }
}

pub fn Petition.trouble(self, census: Census) -> Trouble {
  claim result.hardship == @hardship

  Trouble { hardship: @hardship, decrees: in_order(@grounds(census).decrees) }
}

fn in_order(positions: [Size]) -> List<Size> {
  claim every position in result { positions.has(position) }

  Set.of(positions).keys().sorted()
}

// A petition, and the narrower kinds that have the same trouble and leave it to this spokesman.
pub data Case { petition: Petition, trouble: Trouble, followers: List<Noun> = [] }

// The need is unmet in this world, for the spokesman and for every kind that he names.
pub spec fn Case.is_real(self, world: World) -> Bool {
  @petition.is_real(world) and every name in @followers {
    world.find(name) is some(kind) and is_in_need(world, kind, @petition.hardship.need)
  }
}

// Whether the case is about this hardship, and is brought by the kind or one of its ancestors.
spec fn Case.speaks_for(self, world: World, kind: Kind, hardship: Hardship) -> Bool {
  nodes = world.tree.nodes
  @petition.hardship == hardship and kind < nodes.size and belongs(nodes, kind, @petition.kind)
}

spec fn has_spokesman(cases: [Case], world: World, petition: Petition) -> Bool {
  any at in 0..cases.size {
    cases[at].speaks_for(world, petition.kind, petition.hardship)
  }
}

spec fn is_index(case_of: Map<(Kind, Trouble), Size>, cases: [Case], world: World) -> Bool {
  every (kind, trouble), at in case_of {
    at < cases.size and cases[at].speaks_for(world, kind, trouble.hardship)
  }
}

// Broad kinds come first, since what they are granted may spare the narrow ones a journey.
pub fn docket(census: Census) -> List<Case> {
  claim every case in result { case.is_real(census.world) }
  claim every kind in 0..census.world.tree.nodes.size {
    if grievances(census, kind) returns unmet {
      every petition in unmet { has_spokesman(result, census.world, petition) }
    }
  }

  tree = census.world.tree
  kinds = tree.kinds().sorted_by(kind => tree.depth(kind))
  prove every kind in 0..tree.nodes.size { kinds.has(kind) }
  var cases = List<Case>(), case_of = Map<(Kind, Trouble), Size>()
  for turn, kind in kinds {
    invariant is_index(case_of, cases, census.world)
    invariant every case in cases { case.is_real(census.world) }
    invariant every done in kinds[..turn] {
      if grievances(census, done) returns listed {
        every petition in listed { has_spokesman(cases, census.world, petition) }
      }
    }

    unmet = grievances(census, kind)
    for at, petition in unmet {
      invariant is_index(case_of, cases, census.world)
      invariant every case in cases { case.is_real(census.world) }
      invariant every done in unmet[..at] { has_spokesman(cases, census.world, done) }
      invariant every done in kinds[..turn] {
        if grievances(census, done) returns listed {
          every other in listed { has_spokesman(cases, census.world, other) }
        }
      }

      trouble = petition.trouble(census)
      if tree.parent(kind) is some(parent) and case_of.get((parent, trouble)) is some(position) {
        prove census.world.find(census.world.name(kind)) == kind
        prove is_in_need(census.world, kind, cases[position].petition.hardship.need)
        case_of[(kind, trouble)] = position
        cases[position].followers.push(census.world.name(kind))
      } else {
        case_of[(kind, trouble)] = cases.size
        cases.push(Case { petition, trouble })
      }
    }
  }

  cases
}

// The kind's own cases, including those that it would have left to a broader kind.
pub fn cases_of(census: Census, kind: Kind) -> List<Case> {
  claim every case in result { case.is_real(census.world) }

  world = census.world
  kin = world.tree.kinds().filter(other => other != kind and world.tree.is_a(other, kind))
  grievances(census, kind).map(petition => {
    trouble = petition.trouble(census)
    followers =
      kin.filter(other => grievances(census, other).any(it => it.trouble(census) == trouble))
    Case { petition, trouble, followers: followers.map(other => world.name(other)) }
  })
}
