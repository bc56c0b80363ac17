// Whether a creature can move, eat and rest where it has been put.
import ./english { Noun }
import ./nature { Build, Food, Part, Place, grows }

pub table Need {
  move
  eat
  rest
}

// One of the kinds that a hunter may eat.
pub data Quarry { home: Place, build: Build }

pub type Menu = nothing | food(Food) | prey(Noun, List<Quarry>)

// All that bears on one kind's needs.
pub data Life {
  home: Place,
  bed: Place,
  build: Build = :light,
  parts: List<Part> = [],
  menu: Menu = :nothing,
  hunter: Noun? = none,  // A kind that lives where this one sleeps, and eats it.
}

// A need's hardships are listed in the order in which they are complained of.
pub table Hardship | need: Need {
  too_heavy        | :move
  stranded         | :move
  unfed            | :eat
  food_is_absent   | :eat
  food_is_far      | :eat
  food_is_awkward  | :eat
  prey_is_too_big  | :eat
  too_dark         | :eat
  bed_is_far       | :rest
  no_perch         | :rest
  bed_gives_way    | :rest
  drowning         | :rest
  gasping          | :rest
  freezing         | :rest
  sweltering       | :rest
  hunted           | :rest
}

pub fn Life.has(self, part: Part) -> Bool { @parts.has(part) }

// Wings are no use to the heavy.
pub fn Life.can_use(self, part: Part) -> Bool {
  @has(part) and (part != :wings or @build != :heavy)
}

fn Life.can_forage(self) -> Bool { @can_use(:wings) or @can_use(:hump) }

pub fn Menu.is_found(self, place: Place) -> Bool {
  match self {
    :nothing => false
    :food(food) => grows(food, place)
    :prey(_, quarries) => quarries.any(quarry => quarry.home == place)
  }
}

fn Life.has_food_near(self) -> Bool {
  Place.all.any(place => @home.is_near(place) and @menu.is_found(place))
}

fn Life.reaches(self, place: Place) -> Bool {
  place == @home or @can_forage() and @home.is_near(place)
}

// Whether the creature's circumstances call for one of the hardship's remedies.
fn Life.is_exposed(self, hardship: Hardship) -> Bool {
  match hardship {
    :too_heavy => not @home.bears(@build)
    :stranded => true
    :unfed => @menu is :nothing
    :food_is_absent => @menu is not :nothing and not @has_food_near()
    :food_is_far => not @menu.is_found(@home) and @has_food_near()
    :food_is_awkward => not @remedies(hardship).is_empty()
    :prey_is_too_big => @menu is :prey(_, quarries)
      and quarries.any(quarry => @reaches(quarry.home))
      and not quarries.any(quarry => @reaches(quarry.home) and Int(quarry.build) <= Int(@build))
    :too_dark => @home.is_dark()
    :bed_is_far => not @home.is_near(@bed)
    :no_perch => @bed == :sky
    :bed_gives_way => not @bed.bears(@build)
    :drowning => @bed.is_water()
    :gasping => not @bed.is_water() and @has(:gills)
    :freezing => @bed.climate == :cold
    :sweltering => @bed.climate == :hot and (@has(:fur) or @has(:blubber))
    :hunted => @hunter is not none
  }
}

// The use of any one of these parts ends the hardship.
pub fn Life.remedies(self, hardship: Hardship) -> List<Part> {
  match hardship {
    :too_heavy | :unfed | :food_is_absent | :bed_is_far | :bed_gives_way => []
    :stranded => @home.gaits()
    :food_is_far => [:hump, :wings]
    :food_is_awkward => if @menu is :food(food) { food.tools(@home, @build) } else { [] }
    :prey_is_too_big => [:fangs, :venom]
    :too_dark => [:whiskers, :lantern, :big_ears]
    :no_perch => [:sleepless_eye]
    :drowning => [:gills, :blowhole]
    :gasping => [:lungs]
    :freezing => [:blubber, :fur]
    :sweltering => [:big_ears]
    :hunted => [:shell, :spines, :stink, :venom]
  }
}

pub fn Life.suffers(self, hardship: Hardship) -> Bool {
  @is_exposed(hardship) and not @remedies(hardship).any(part => @can_use(part))
}

// The first thing that keeps the need from being met.
pub fn Life.hardship(self, need: Need) -> Hardship? {
  claim (result is none) == is_met(self, need)
  claim if result is some(hardship) { hardship.need == need and @suffers(hardship) }

  try Hardship.all.first_where(hardship => hardship.need == need and @suffers(hardship))
}

// The rules again, said as what a creature must have and not as what can go wrong.
pub spec fn is_met(life: Life, need: Need) -> Bool {
  match need {
    :move => can_move(life)
    :eat => can_eat(life)
    :rest => can_rest(life)
  }
}

spec fn flies(life: Life) -> Bool { life.parts.has(:wings) and life.build != :heavy }

spec fn has_any(life: Life, parts: [Part]) -> Bool {
  any part in parts { life.parts.has(part) }
}

spec fn can_move(life: Life) -> Bool {
  match life.home {
    :sky => flies(life)
    :sea | :deep => has_any(life, [:fins, :tentacles])
    :plains | :desert => has_any(life, [:legs, :hooves, :scales])
    :trees => life.build != :heavy and has_any(life, [:claws, :gripping_tail, :wings])
    :river => has_any(life, [:webbed_feet, :fins])
    :ice => has_any(life, [:claws, :webbed_feet])
    :mountains => flies(life) or has_any(life, [:hooves, :claws])
    :caves => flies(life) or life.parts.has(:claws)
  }
}

spec fn is_in_range(life: Life, place: Place) -> Bool {
  place == life.home or (flies(life) or life.parts.has(:hump)) and life.home.is_near(place)
}

spec fn can_eat(life: Life) -> Bool {
  finds_its_way =
    life.home is not (:caves | :deep) or has_any(life, [:whiskers, :lantern, :big_ears])
  finds_its_way and match life.menu {
    :nothing => false
    :food(food) => {
      tools = food.tools(life.home, life.build)
      (tools.is_empty() or has_any(life, tools))
        and any place in Place.all { grows(food, place) and is_in_range(life, place) }
    }
    :prey(_, quarries) => any quarry in quarries {
      is_in_range(life, quarry.home)
        and (Int(quarry.build) <= Int(life.build) or has_any(life, [:fangs, :venom]))
    }
  }
}

spec fn can_rest(life: Life) -> Bool {
  is_safe = life.hunter is none or has_any(life, [:shell, :spines, :stink, :venom])
  breathes_air = not life.parts.has(:gills) or life.parts.has(:lungs)
  has_coat = has_any(life, [:fur, :blubber])
  is_safe and life.home.is_near(life.bed) and match life.bed {
    :sea | :river | :deep => has_any(life, [:gills, :blowhole])
    :sky => breathes_air and life.build != :heavy and life.parts.has(:sleepless_eye)
    :trees => breathes_air and life.build != :heavy
    :ice | :mountains => breathes_air and has_coat
    :desert => breathes_air and (not has_coat or life.parts.has(:big_ears))
    :plains | :caves => breathes_air
  }
}
