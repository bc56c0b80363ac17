import ./model
import ./nature { Place }
import ./needs
import ./spoken { Saga, Turn, answer, chronicle_of, kind_named, played, world_of }

fn tale_of(lines: Str, name: Str) -> Tale {
  chronicle = chronicle_of(lines)
  kind = kind_named(chronicle.world, name)
  found = tales(Census.new(chronicle.world), chronicle)
  found.first_where(tale => tale.kind == kind) else panic("the {name} has no tale")
}

const penguins = "birds live in the sky and have wings. a penguin is a heavy bird. hear penguins. "
  + "penguins live on the ice. penguins have webbed feet. penguins eat moss. penguins have blubber"

test "a tale explains each oddity by the decrees and the trouble behind it" {
  tale = tale_of(penguins, "penguin")
  expect tale.title == "WHY THE PENGUIN LIVES ON THE ICE"
  expect tale.story.starts_with(
    "The Maker said, \"All birds live in the sky and have wings. A penguin is a bird that is heavy.\" "
      + "But the penguin was too heavy for the sky. So the Maker said, \"Let penguins live on the ice.\" "
      + "Back it came, for it could not get about on the ice."
  )

  expect tale.moral
    == "And so to this day the penguin lives on the ice, eats moss, is heavy, and has "
      + "webbed feet and blubber. Being a bird, it has wings. Its wings are only for show."
}

test "a tale is named for what the animal had to ask for" {
  lines =
    "beasts live on the plains and have legs and eat grass. a giraffe is a beast that eats leaves"
  expect tale_of(lines + ". hear. 1", "giraffe").title == "WHY THE GIRAFFE HAS A LONG NECK"
}

test "a kind that was only named as prey has a tale of what it inherits" {
  lines = "creatures live on the plains and have legs and shells and eat grass. owls eat voles"
  expect answer(lines, "myth").ends_with(
    "OF THE VOLE The Maker mentioned it only in passing. To this day, being a creature, "
      + "it lives on the plains, eats grass, and has legs and a shell."
  )
}

test "a refusal is remembered" {
  tale = tale_of("cows live on the plains and eat grass. hear. refuse", "cow")
  expect tale.title == "WHY THE COW CANNOT MOVE"
  expect tale.story.ends_with("on the plains. The Maker would not hear of an exception.")
  expect tale.moral.ends_with("It cannot move, and would like that known.")
}

test "an amendment that was overruled is in the story, and not in the moral" {
  tale = tale_of(penguins + ". penguins live in the river", "penguin")
  expect tale.story.ends_with("Later the Maker said, \"All penguins live in the river.\"")
  expect tale.story.contains("the ice") and not tale.moral.contains("the ice")
}

test "a kind that has lost its home keeps its story" {
  tale = tale_of(
    "birds live in the sky. a bat is a bird. hear bats. 1. let there be beasts. a bat is a beast",
    "bat",
  )
  expect tale.story.contains("Let bats have wings") and tale.moral.ends_with("only dust.")
}

test "a tale tells a repeal where it was made" {
  lines = "birds live in the sky. birds have wings. birds are pink. repeal 3. repeal 2. birds sing"
  expect tale_of(lines, "bird").story
    == "The Maker said, \"All birds live in the sky. All birds have wings. All birds are pink. "
      + "I take this back: All birds are pink. I take this back: All birds have wings. "
      + "All birds are able to sing.\""
}

test "a tale that quotes an amendment quotes its repeal, before the next hearing" {
  expect tale_of("birds live in the sky. hear. 1. repeal 2. hear. refuse", "bird").story.ends_with(
    "So the Maker said, \"Let birds have wings.\" "
      + "Now the Maker had also said, \"I take this back: Let birds have wings.\" "
      + "Back it came, for it could not get about in the sky. "
      + "The Maker would not hear of an exception."
  )
}

test "a decree for another kind is taken back in just the tales that quote it" {
  lines = "{penguins}. an owl is a bird that lives in the trees. repeal 1"
  expect tale_of(lines, "penguin").story.ends_with(
    "Later the Maker said, \"I take this back: All birds live in the sky and have wings.\""
  )
  expect not tale_of(lines, "owl").story.contains("sky")
}

test "a decree that a later hearing cites keeps its place among the repeals" {
  lines = "an owl is a bird. owls are pink. birds live in the sky. repeal 2. birds have no wings. "
    + "hear owls. refuse"
  expect tale_of(lines, "owl").story.starts_with(
    "The Maker said, \"An owl is a bird. All owls are pink. All birds live in the sky. "
      + "I take this back: All owls are pink. All birds have no wings.\""
  )
}

test "a creature made from the words of the moral alone is the same creature" (
  start: Place,
  turns: List<Turn>,
) {
  chronicle = played(start, turns).chronicle
  census = Census.new(chronicle.world)
  found = tales(census, chronicle)
  expect found.size == chronicle.world.tree.size()
  for tale in found {
    name = chronicle.world.name(tale.kind).one
    facts = tale.moral.replace("to this day the {name} ", "it ")
      .split('.')
      .filter_map(sentence => sentence.cut_text(" it ").1.map(fact => "the copy {fact}"))
    remade = world_of(facts.join("."))
    copied = Census.new(remade).life(kind_named(remade, "copy")) else panic("no home was told")
    life = census.life(tale.kind) else panic("all creatures were given a home")
    expect copied.home == life.home and copied.bed == life.bed and copied.build == life.build
    expect copied.parts == life.parts and dinner(copied.menu) == dinner(life.menu)
    expect tale.moral.contains("It cannot")
      == needs.Need.all.any(need => life.hardship(need) is not none)
  }
}

test "a story has each of its kind's hearings and answers, in order" (
  start: Place,
  turns: List<Turn>,
) {
  chronicle = played(start, turns).chronicle
  for tale in tales(Census.new(chronicle.world), chronicle) {
    var rest = tale.story[..], refusals = 0
    for event in chronicle.events {
      :granted(hearing, _) | :refused(hearing) = event else continue
      if hearing.kind() != tale.kind { continue }
      answer = if event is :granted(_, decree) { decree.text() } else { "would not hear" }
      rest = rest.cut_text(plight(hearing.case.petition)).1 else panic("a hearing is missing")
      rest = rest.cut_text(answer).1 else panic("an answer is missing")
      if event is :refused(_) { refusals += 1 }
    }

    expect tale.story.count("would not hear") == refusals
  }
}

test "a tale takes back each repealed decree that it quotes, and no other" (
  start: Place,
  turns: List<Turn>,
  picks: [u8; 3],
) {
  chronicle = played(start, turns + picks.map(pick => Turn.repeal(pick))).chronicle
  world = chronicle.world
  for tale in tales(Census.new(world), chronicle) {
    for position, decree in world.decrees {
      // Decrees with the same words can't be told apart here.
      if world.decrees.count(other => other.text() == decree.text()) > 1 { continue }
      words = "{decree.text()}."
      (before, after) = tale.story.cut_text("I take this back: {words}")
      expect (after is not none) == (before.contains(words) and world.repealed.has(position))
      expect not (after else "").contains(words)
    }
  }
}

test "a tale quotes each sweeping decree that gives its animal a trait, and gives its reason" (
  saga: Saga,
) {
  var chronicle = Chronicle.new()
  for decree in saga.hunt().decrees { chronicle.record(:spoken(decree)) }
  said = chronicle.world.decrees
  for tale in tales(Census.new(chronicle.world), chronicle) {
    name = chronicle.world.name(tale.kind)
    var quoted = List<Text>()
    for position, decree in said {
      given = decree.traits.filter(trait => model.winner(said, name, trait.topic()) == position)
      if decree.subject == name or not decree.is_plain() and not given.is_empty() {
        quoted.push(decree.text())
      }

      reason = if decree.subject == name and decree.description is none {
        "to this day the {name.one} "
      } else {
        "eing {described(decree.subject, decree.description, :singular)}, it "
      }

      for trait in given {
        rest = tale.moral.cut_text(reason).1 else panic("a reason is missing")
        expect rest.cut('.').0.contains(predicate([trait], :singular).cut(' ').1 else "?")
      }
    }

    expect quoted.is_empty() or tale.story == "The Maker said, \"{quoted.join(". ")}.\""
  }
}
