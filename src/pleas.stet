// What a spokesman asks for. Ideas are proposed freely, and each is tried in a copy of the world.
import ./census { Census }
import ./decrees { Decree }
import ./nature { Food, Place, grows }
import ./needs { Life, Need }
import ./petitions { Petition }
import ./traits { Trait }
import ./world { World }

const most_pleas = 3

// A trait that ends the hardship, and how many needs the kind would still have.
data Idea { trait: Trait, needs_left: Int }

// Returns amendments for the petitioner's own kind, each of which ends its hardship.
pub fn pleas(census: Census, petition: Petition) -> List<Decree> {
  claim every plea in result {
    plea.is_plain() and plea.parent is none and census.world.named(plea.subject) == petition.kind
  }

  lists = ideas(census, petition)
  var chosen = List<Trait>()

  // Taking from each list in turn gives the player different sorts of answer to choose from.
  for rank in 0..most_pleas {
    for list in lists {
      if list.get(rank) is some(idea) { _ = chosen.push_unique(idea.trait) }
    }
  }

  chosen.first_items(most_pleas).map(trait => amendment(census.world, petition, trait))
}

fn amendment(world: World, petition: Petition, trait: Trait) -> Decree {
  Decree { subject: world.name(petition.kind), traits: [trait], is_amendment: true }
}

// The first list of each hardship never brings that hardship back by another road, so a player who
// always grants the first plea will reach peace.
fn ideas(census: Census, petition: Petition) -> List<List<Idea>> {
  life = petition.life
  parts = tried(census, petition, life.remedies(petition.hardship).map(part => :part(part, true)))
  match petition.hardship {
    :too_heavy => {
      homes = tried(census, petition, homes_for(life))
      [homes, easiest_first(homes), tried(census, petition, [:build(:light)])]
    }
    :stranded => [parts, easiest_first(tried(census, petition, homes_for(life)))]
    :unfed | :food_is_absent | :food_is_far => [
      tried(census, petition, foods_for(life)),
      tried(census, petition, prey_for(census, petition)),
      parts,
      tried(census, petition, homes_with_food(life)),
    ]
    :food_is_awkward | :prey_is_too_big => [parts, tried(census, petition, foods_for(life))]
    :too_dark => [parts]
    :bed_is_far | :no_perch | :bed_gives_way => {
      beds = dry_first(life, tried(census, petition, beds_for(life)))
      [beds, parts, easiest_first(beds)]
    }
    :drowning | :gasping | :freezing | :sweltering | :hunted => [
      parts,
      easiest_first(tried(census, petition, beds_for(life))),
    ]
  }
}

// Keeps the traits that help. Those that were decreed least come first, so that kinds turn out
// different from each other.
fn tried(census: Census, petition: Petition, traits: List<Trait>) -> List<Idea> {
  world = census.world
  traits
    .sorted_by(trait => world.decrees.count(decree => decree.traits.has(trait)))
    .filter_map(trait => trial(world, petition, trait))
}

fn trial(world: World, petition: Petition, trait: Trait) -> Idea? {
  amended = (copy world).after(amendment(world, petition, trait)) catch _ {
    panic("only a change of parent can be a paradox")
  }

  // A kind that has its home for being heavy would be dust again if it were light.
  life = try Census.new(amended).life(petition.kind)

  // Hardships are in order, and trading one for an earlier one would be a step back.
  if life.hardship(petition.hardship.need) is some(next) and Int(next) <= Int(petition.hardship) {
    return none
  }

  Idea { trait, needs_left: Need.all.count(need => life.hardship(need) is not none) }
}

fn easiest_first(ideas: [Idea]) -> List<Idea> { ideas.sorted_by(idea => idea.needs_left) }

fn dry_first(life: Life, ideas: [Idea]) -> List<Idea> {
  ideas.sorted_by(idea => idea.trait is :bed(place) and place.is_water() != life.has(:gills))
}

fn homes_for(life: Life) -> List<Trait> {
  Place.all.filter(place => place.bears(life.build)).map(place => :home(place))
}

fn homes_with_food(life: Life) -> List<Trait> {
  homes_for(life).filter(trait => trait is :home(place) and life.menu.is_found(place))
}

fn beds_for(life: Life) -> List<Trait> {
  Place.all
    .filter(place => place != :sky and place.bears(life.build) and life.home.is_near(place))
    .map(place => :bed(place))
}

fn foods_for(life: Life) -> List<Trait> {
  Food.all.filter(food => grows(food, life.home)).map(food => :diet(:food(food)))
}

// The oldest neighbors that are neither ancestors nor descendants.
fn prey_for(census: Census, petition: Petition) -> List<Trait> {
  tree = census.world.tree
  strangers = census.residents(petition.life.home)
    .filter(kind => not tree.is_a(kind, petition.kind) and not tree.is_a(petition.kind, kind))
  strangers.first_items(most_pleas).map(kind => :diet(:prey(census.world.name(kind))))
}
