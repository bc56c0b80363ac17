// The tale of each animal: what it was told, what it asked for, and what it is to this day.
import unicode
import ./census { Census }
import ./chronicle { Chronicle }
import ./complaints { dinner, hunters }
import ./decrees { described, predicate }
import ./english { series }
import ./family { Kind }
import ./hearings { Hearing }
import ./heredity { Ruling }
import ./petitions { Petition }
import ./survey { unmet_needs }
import ./world { World }

pub data Tale { kind: Kind, title: Text, story: Text, moral: Text }

fn plight(petition: Petition) -> Text {
  life = petition.life
  match petition.hardship {
    :too_heavy => "was too heavy for {life.home.title}"
    :stranded => "could not get about {life.home.at}"
    :unfed => "had been given nothing to eat"
    :food_is_absent => "could find no {dinner(life.menu)} to eat anywhere near {life.home.title}"
    :food_is_far => "lived {life.home.at}, too far from the {dinner(life.menu)}"
    :food_is_awkward => "could not get at the {dinner(life.menu)}"
    :prey_is_too_big => "was too small to bring down the {dinner(life.menu)}"
    :too_dark => "could not find its dinner in the dark"
    :bed_is_far => "could never get from {life.home.title} to its bed {life.bed.at}"
    :no_perch => "could not sleep in the sky without falling"
    :bed_gives_way => "fell out of {life.bed.title} whenever it went to bed"
    :drowning => "could not breathe in its bed {life.bed.at}"
    :gasping => "lay gasping all night {life.bed.at}"
    :freezing => "was too cold to sleep {life.bed.at}"
    :sweltering => "was too hot to sleep {life.bed.at}"
    :hunted => "dared not sleep {life.bed.at} for fear of the {hunters(life)}"
  }
}

// The words of a decree or a repeal, and how many decrees came before them.
type Saying { text: Text, decrees_before: Size }

// One kind's story so far. Sayings wait in `unquoted`, to be told together before the next hearing.
type Story {
  sentences: List<Text> = [],
  hearings: Size = 0,
  mentioned: Set<Size> = Set(),
  unquoted: List<Saying> = [],
}

fn Story.mention(edit self, world: World, position: Size) {
  if not @mentioned.add(position) { return }
  @unquoted.push(Saying { text: world.decrees[position].text(), decrees_before: position })
}

fn Story.quote(edit self, opening: Str) {
  if @unquoted.is_empty() { return }

  // The sort is stable, so a repeal stays before the decree that followed it.
  sayings = @unquoted.sorted_by(saying => saying.decrees_before).map(saying => saying.text)
  @sentences.push(
    "{if @sentences.is_empty() { "The Maker said" } else { opening }}, \"{sayings.join(". ")}.\""
  )
  @unquoted.clear()
}

const returns: List<Text> = ["Back it came, for it", "But then it", "It came again, because it"]

const assents: List<Text> = [
  "So the Maker said",
  "The Maker sighed, and said",
  "And the Maker said",
]

// The answer is the position of the amendment, or none for a refusal.
fn Story.add_hearing(edit self, world: World, hearing: Hearing, answer: Size?) {
  for position in hearing.causes { @mention(world, position) }
  @quote("Now the Maker had also said")
  opening = if @hearings == 0 {
    "But the {world.name(hearing.kind()).one}"
  } else {
    returns[(@hearings - 1) % returns.size]
  }

  @sentences.push("{opening} {plight(hearing.case.petition)}.")
  if answer is some(position) {
    _ = @mentioned.add(position)
    @sentences.push("{assents[@hearings % assents.size]}, \"{world.decrees[position].text()}.\"")
  } else {
    @sentences.push("The Maker would not hear of an exception.")
  }

  @hearings += 1
}

// A story for each kind, by its position in the tree.
fn stories(chronicle: Chronicle) -> List<Story> {
  world = chronicle.world
  var found = List.filled(world.tree.size(), Story {}), position: Size = 0
  for event in chronicle.events {
    if event is :refused(hearing) { found[hearing.kind()].add_hearing(world, hearing, none) }
    if event is :granted(hearing, _) { found[hearing.kind()].add_hearing(world, hearing, position) }
    if event is :spoken(decree) | :granted(_, decree) {
      found[world.kind(decree.subject)].mention(world, position)
      if not decree.is_plain() {
        for kind in world.governed_by(position) { found[kind].mention(world, position) }
      }

      position += 1
    }

    // No hearing cites a decree after its repeal, so each story that quotes it has it by now.
    if event is :repealed(struck) {
      saying = Saying { text: world.decrees[struck].retraction(), decrees_before: position }
      for edit story in found {
        if story.mentioned.has(struck) { story.unquoted.push(saying) }
      }
    }
  }

  for edit story in found {
    story.quote("Later the Maker said")
    if story.sentences.is_empty() {
      story.sentences.push("The Maker mentioned it only in passing.")
    }
  }

  found
}

fn describe(rulings: [Ruling]) -> Text { predicate(rulings.map(ruling => ruling.trait), :singular) }

// Narrow kinds come first, and each is followed by its description by a build and then by a home.
fn reason_order(world: World, ruling: Ruling) -> (Int, Int) {
  (
    -world.tree.depth(ruling.kind),
    match ruling.scope.description {
      none => 0
      some(:build(_)) => 1
      some(:home(_)) => 2
    },
  )
}

// This is read from the world as it stands, since an amendment may have been overruled since.
fn moral(census: Census, kind: Kind) -> Text {
  world = census.world
  name = world.name(kind).one
  life = census.life(kind) else return "To this day the {name} has no home, and is only dust."

  var sentences = List<Text>()
  rulings = world.rulings_for(kind).sorted_by(ruling => reason_order(world, ruling))
  for group in rulings.chunks_by(ruling => reason_order(world, ruling)) {
    description = group[0].scope.description
    source = described(world.name(group[0].kind), description, :singular)
    subject = if group[0].kind == kind and description is none {
      "And so to this day the {name}"
    } else if sentences.is_empty() {
      "To this day, being {source}, it"
    } else {
      "Being {source}, it"
    }

    sentences.push("{subject} {describe(group)}.")
  }

  if life.has(:wings) and not life.can_use(:wings) {
    sentences.push("Its wings are only for show.")
  }

  unmet = unmet_needs(census, kind)
  if not unmet.is_empty() {
    sentences.push("It cannot {series(unmet, "or")}, and would like that known.")
  }

  sentences.join(" ")
}

// What had to be asked for is oddest, then what sets a kind apart from its parent, then what shows.
fn oddness(world: World, ruling: Ruling) -> (Bool, Bool, Bool) {
  was_asked_for = world.decrees[ruling.decree].is_amendment
  (was_asked_for, world.overridden(ruling) is not none, ruling.trait is :part(_, _) | :quirk(_, _))
}

fn title(census: Census, kind: Kind) -> Text {
  world = census.world
  name = world.name(kind).one
  unmet = unmet_needs(census, kind)
  if not unmet.is_empty() { return "Why the {name} cannot {series(unmet, "or")}" }
  own = world.rulings_for(kind).filter(ruling => ruling.kind == kind)
  oddest =
    own.max_by(ruling => (oddness(world, ruling), -ruling.decree)) else return "Of the {name}"
  "Why the {name} {describe([oddest])}"
}

// A kind that never lived has no tale.
pub fn tales(census: Census, chronicle: Chronicle) -> List<Tale> {
  told = stories(chronicle)
  kinds = census.world.tree.outline()
    .filter(kind => census.life(kind) is not none or told[kind].hearings > 0)
  kinds.map(kind => Tale {
    kind,
    title: unicode.upper(title(census, kind)),
    story: told[kind].sentences.join(" "),
    moral: moral(census, kind),
  })
}
