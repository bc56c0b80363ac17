// One sitting of the game: a line goes in, and lines come out.
import ./census { Census }
import ./commands { Command }
import ./decrees { Decree }
import ./english { capitalized, series }
import ./family { Kind }
import ./grammar { Misreading }
import ./guidance
import ./hearings { Hearing, show_gate }
import ./page { Page }
import ./petitions { cases_of, docket }
import ./scenery
import ./vocabulary
import ./world { Paradox, World }

pub type Game { world: World = World.new(), pub readonly is_over: Bool = false }

pub fn Game.new() -> Game { Game {} }

pub fn Game.respond(edit self, edit page: Page, line: Str) {
  if line.is_blank() { return }
  @obey(edit page, commands.read_command(@world, vocabulary.words(line))) catch problem {
    page.say(match problem {
      Misreading(misreading) => guidance.explain(misreading)
      Paradox(paradox) => "The dust will not have it. Every {paradox.parent.one} is already "
        + "{paradox.kind.with_article()}, and no kind can be its own ancestor."
    })
  }
}

fn Game.obey(edit self, edit page: Page, command: Command) {
  match command {
    :decree(decree) => @speak(edit page, decree)
    :wonder(thing) => page.say("And it was so: {thing}.")
    :hear(kind) => @hear(edit page, kind)
    :help => guidance.help(edit page)
    :quit => @is_over = true
  }
}

fn Game.speak(edit self, edit page: Page, decree: Decree) {
  before = replace(edit @world, @world.after(decree))
  announce(edit page, before, @world)
  show_gate(edit page, @world, docket(Census.new(@world)))
}

fn Game.hear(self, edit page: Page, summoned: Kind?) {
  census = Census.new(@world)
  cases = if summoned is some(kind) { cases_of(census, kind) } else { docket(census) }
  if cases.first() is some(case) {
    Hearing.of(census, case).show(edit page, @world)
  } else if summoned is some(kind) {
    page.say("{capitalized(@world.name(kind).many)} have no complaint.")
  } else {
    page.say("Nobody is at the gate.")
  }
}

// Repeats the latest decree as it was understood, and says what is new in the world.
fn announce(edit page: Page, before: World, after: World) {
  position = before.decrees.size
  decree = after.decrees[position]
  page.item("[{position + 1}] ", "{decree.text()}.")

  newborn = after.tree.kinds()[before.tree.size()..].map(kind => after.name(kind).many)
  if not newborn.is_empty() {
    page.item("    ", "{capitalized(series(newborn))} stir in the dust.")
  }

  for trait in decree.traits {
    if trait is :home(place) | :bed(place) and not before.has_named(place) {
      page.item("    ", scenery.arrival(place))
    }
  }

  if decree.traits.any(trait => trait is :quirk(quirk, _) and not before.quirks.has(quirk)) {
    quirks = decree.traits.filter(trait => trait is :quirk(_, _))
    page.item("    ", "To {decrees.predicate(quirks, :bare)} is of no use at all, but it is so.")
  }
}
