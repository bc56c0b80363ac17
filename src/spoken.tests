// Helpers that let tests read sentences, build worlds and play games.
import ./chronicle { Chronicle }
import ./decrees { Decree }
import ./english { Noun }
import ./family { Kind }
import ./game { Game }
import ./grammar { read_decree }
import ./guidance
import ./nature { Build, Food, Part, Place }
import ./page { Page }
import ./traits { Description, Trait, can_give }
import ./wording
import ./world { World }

// The sentences are separated by full stops.
pub fn world_of(sentences: Str) -> World {
  var world = World.new()
  for sentence in sentences.split('.') {
    decree = grammar.read_decree(world, wording.words(sentence))
    world = world.after(decree)
  }

  world
}

// Plays the lines, which are separated by full stops.
pub fn chronicle_of(lines: Str) -> Chronicle { game_of(lines).chronicle }

pub fn kind_named(world: World, name: Str) -> Kind { world.kind(Noun.guess(name)) }

// Few kinds and few topics, so that generated decrees often collide.
pub type Name = creature | bird | emu | fish | eel

pub type Saying =
  | kinship(Name, Name)
  | home(Name, Place)
  | bed(Name, Place)
  | food(Name, Food)
  | prey(Name, Name)
  | build(Name, Build)
  | part(Name, Part, Bool)

pub fn Saying.decree(self) -> Decree {
  (name, trait): (Name, Trait) = match self {
    :kinship(name, parent) => return Decree { subject: name.noun(), parent: parent.noun() }
    :home(name, place) => (name, :home(place))
    :bed(name, place) => (name, :bed(place))
    :food(name, food) => (name, :diet(:food(food)))
    :prey(name, prey) => (name, :diet(:prey(prey.noun())))
    :build(name, build) => (name, :build(build))
    :part(name, part, is_given) => (name, :part(part, is_given))
  }

  Decree { subject: name.noun(), traits: [trait] }
}

fn Name.noun(self) -> Noun { Noun.from_one(@name) }

// Starts with everyone in one place, so that most worlds have someone alive. Paradoxes are skipped.
pub fn generated_world(start: Place, sayings: [Saying]) -> World {
  var world = World.new().after(Saying.home(:creature, start).decree())
  for saying in sayings {
    world = world.after(saying.decree()) catch _ { continue }
  }

  world
}

// The plains border on the desert and the trees, and the ice borders on none of them.
pub type Haunt = plains | desert | trees | ice

// What one kind is told, of all that bears on hunting.
pub data Habits {
  parent: Name,
  home: Haunt?,
  build: Build?,
  prey: Name?,
  has_wings: Bool?,
  has_hump: Bool?,
}

// Sayings seldom add up to a hunt. Here everyone is a hunter, and there are habits for each Name.
pub fn hunting_world(prey: Name, all_habits: [Habits; 5]) -> World {
  var sayings: List<Saying> = [:prey(:creature, prey)]
  for at, habits in all_habits {
    name = Name.all[at]
    sayings.push(:kinship(name, habits.parent))
    if habits.home is some(haunt) { sayings.push(:home(name, haunt.place())) }
    if habits.build is some(build) { sayings.push(:build(name, build)) }
    if habits.prey is some(other) { sayings.push(:prey(name, other)) }
    if habits.has_wings is some(is_given) { sayings.push(:part(name, :wings, is_given)) }
    if habits.has_hump is some(is_given) { sayings.push(:part(name, :hump, is_given)) }
  }

  generated_world(:plains, sayings)
}

// Few places and parts, so that descriptions often fit and decrees often collide.
pub type Gift = build(Build) | home(Haunt) | prey(Name) | wings(Bool) | claws(Bool) | hump | seeds

pub type Epithet = build(Build) | home(Haunt)
pub type Spared = List<Name> where it.size <= 2
pub type Gifts = List<Gift> where 1 <= it.size <= 3

// A decree that may describe its subject, spare some kinds, or both.
pub data Sweep { name: Name, epithet: Epithet?, spared: Spared, gifts: Gifts }

fn Haunt.place(self) -> Place { Place.from_name(@name) else panic("a haunt is a place") }

fn Gift.trait(self) -> Trait {
  match self {
    :build(build) => :build(build)
    :home(haunt) => :home(haunt.place())
    :prey(name) => :diet(:prey(name.noun()))
    :wings(is_given) => :part(:wings, is_given)
    :claws(is_given) => :part(:claws, is_given)
    :hump => :part(:hump, true)
    :seeds => :diet(:food(:seeds))
  }
}

// Gifts that the description rules out are left out.
pub fn Sweep.decree(self) -> Decree {
  description: Description? = match @epithet {
    none => none
    some(:build(build)) => :build(build)
    some(:home(haunt)) => :home(haunt.place())
  }

  traits = @gifts.map(gift => gift.trait()).filter(trait => can_give(description, trait))
  Decree {
    subject: @name.noun(),
    description,
    spared: Set.of(@spared).keys().map(name => name.noun()),
    traits: Map.of(traits, trait => (trait.topic(), trait)).values(),
  }
}

pub type Step = kinship(Name, Name) | plain(Name, Gifts) | sweep(Sweep)

pub fn Step.decree(self) -> Decree {
  match self {
    :kinship(name, parent) => Saying.kinship(name, parent).decree()
    :plain(name, gifts) => Sweep { name, epithet: none, spared: [], gifts }.decree()
    :sweep(sweep) => sweep.decree()
  }
}

// A family, some decrees that there always are, and any number more. Some kinds may be dust.
pub data Saga { parents: [Name; 4], first: [Step; 6], rest: List<Step>, hunters: Sweep, prey: Name }

pub fn Saga.steps(self) -> List<Step> {
  List.filled_by(4, at => Step.kinship(Name.all[at + 1], @parents[at])) + @first[..] + @rest
}

// Any kind may be spared here, since later moves can take it anywhere. Paradoxes are skipped.
fn world_after(steps: [Step]) -> World {
  var world = World.new()
  for step in steps {
    world = world.after(step.decree()) catch _ { continue }
  }

  world
}

pub fn Saga.world(self) -> World { world_after(@steps()) }

// Here everyone is alive, and the last decree tells some to hunt.
pub fn Saga.hunt(self) -> World {
  last = Sweep { ..@hunters, gifts: @hunters.gifts.first_items(2) + [:prey(@prey)] }
  world_after([Step.plain(:creature, [:home(:plains)])] + @steps() + [:sweep(last)])
}

// Repeals the decrees that are picked, apart from any that would leave a paradox.
pub fn after_repeals(take world: World, picks: [u8]) -> World {
  var left = world
  for pick in picks {
    left = (copy left).without(Int(pick) % left.decrees.size) catch _ { continue }
  }

  left
}

pub type Turn =
  | say(Saying)
  | hear
  | call(Name)
  | grant_first
  | grant_second
  | decree_plea  // Grants a plea by saying it, and not by its number.
  | refuse
  | wonder
  | repeal(u8)  // Picks any decree, or the number after the last.
  | undo

// The line that takes the turn. An answer is given to whoever is present, or else to the next at
// the gate, who is let in first.
pub fn Turn.prepare(self, edit game: Game) -> Text {
  if self is :grant_first | :grant_second | :decree_plea | :refuse and game.present is none {
    _ = reply(edit game, "hear")
  }

  match self {
    :say(saying) => saying.decree().text()
    :hear => "hear"
    :call(name) => "hear {name.name}"
    :grant_first => "1"
    :grant_second => "2"
    :decree_plea => if game.present?.pleas is some([.., plea]) { plea.text() } else { "" }
    :refuse => "refuse"
    :wonder => "let there be light"
    :repeal(pick) => "repeal {1 + Int(pick) % (game.chronicle.world.decrees.size + 1)}"
    :undo => "undo"
  }
}

// What the game answers to the line, unwrapped.
pub fn reply(edit game: Game, line: Str) -> Text {
  var page = Page.new()
  game.respond(edit page, line)
  page.lines.join(" ").words().list().join(" ")
}

// The lines are separated by full stops.
pub fn game_of(lines: Str) -> Game {
  var game = Game.new()
  for line in lines.split('.') { _ = reply(edit game, line) }
  game
}

pub fn answer(lines: Str, last: Str) -> Text {
  var game = game_of(lines)
  reply(edit game, last)
}

pub fn expect_turned_down(lines: Str, line: Str, reason: Str) {
  var game = game_of(lines)
  before = copy game
  expect reply(edit game, line).contains(reason)
  expect game == before
}

// The first decree is never undone or repealed, so that every kind has a home.
pub fn played(start: Place, turns: [Turn]) -> Game {
  var game = Game.new()
  _ = reply(edit game, "creatures live {start.at}")
  for turn in turns {
    if turn is :undo and game.chronicle.events.size == 1 { continue }
    line = turn.prepare(edit game)
    if line != "repeal 1" { _ = reply(edit game, line) }
  }

  game
}

pub fn decree_in(world: World, sentence: Str) -> Decree {
  read_decree(world, wording.words(sentence))
}

pub fn with_birds() -> World {
  world = World.new()
  world.after(decree_in(world, "all birds have a crest"))
}

pub fn reading(sentence: Str) -> Text { decree_in(with_birds(), sentence).text() }

// Whether the two have the same traits, in any order.
pub fn is_same_set(found: [Trait], meant: [Trait]) -> Bool { Set.of(found) == Set.of(meant) }

// The first thing that the player is told to say, after the words that weren't understood.
pub fn first_advice(world: World, line: Str) -> Text? {
  _ = decree_in(world, line) catch misreading {
    return guidance.explain(misreading).split('"').map(part => "{part}")[3]
  }

  none
}

// Each kind's name and parent, and all that it has been given or denied.
pub fn facts(game: Game) -> Set<Text> {
  world = game.chronicle.world
  var found = Set<Text>()
  for kind in world.tree.kinds() {
    name = world.name(kind).many
    if world.tree.parent(kind) is some(parent) {
      _ = found.add("{name} under {world.name(parent).many}")
    }

    for ruling in world.rulings_for(kind) {
      told = decrees.predicate([ruling.trait], :plural)
      _ = found.add("{name} {told}{if ruling.trait is :quirk(_, _) { " for show" } else { "" }}")
    }
  }

  found
}
