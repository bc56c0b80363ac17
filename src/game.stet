// One sitting of the game: a line goes in, and lines come out.
import ./census { Census }
import ./chronicle { Chronicle, Event }
import ./commands { BadRepeal, Command }
import ./decrees { Decree }
import ./english { capitalized }
import ./family { Kind }
import ./guidance
import ./hearings { Hearing, show_gate }
import ./misreadings { Misreading }
import ./myth
import ./page { Page }
import ./petitions { Case, cases_of, docket, grievances }
import ./scenery
import ./survey
import ./wording
import ./world { Paradox, RevivedParadox }

pub type Game {
  pub readonly chronicle: Chronicle = Chronicle.new(),
  pub readonly present: Hearing? = none,  // The spokesman who is waiting for an answer.
  pub readonly is_over: Bool = false,
}
  // The spokesman who is present speaks of the world as it is now.
  claim if @present is some(hearing) { hearing.is_truthful(@chronicle.world) }

const nobody_present = "Nobody is before you. Say \"hear\" to let a spokesman in."

pub fn Game.new() -> Game { Game {} }

pub fn Game.respond(edit self, edit page: Page, line: Str) {
  claim if commands.read_command failed _ or Game.obey failed _ { identical(self, old self) }

  if line.is_blank() { return }
  words = wording.sentence(line)
  @obey(edit page, commands.read_command(@chronicle.world, words)) catch problem {
    page.say(match problem {
      Misreading(misreading) => guidance.explain(misreading)
      BadRepeal(repeal) => guidance.explain_repeal(repeal)
      Paradox(paradox) => "The dust will not have it. Every {paradox.parent.one} is already "
        + "{paradox.kind.with_article()}, and no kind can be its own ancestor."
      RevivedParadox(revived) => "The dust will not have it. That would bring back "
        + "{survey.citation(@chronicle.world, revived.position)} A kind would then be its own "
        + "ancestor. First say \"repeal {revived.position + 1}\"."
    })
  }
}

fn Game.obey(edit self, edit page: Page, command: Command) {
  // A decree or repeal that is turned down changes nothing, and doesn't send the spokesman away.
  claim if fails { identical(self, old self) }
  claim if command is :look(_) | :decrees | :myth | :help { identical(self, old self) }

  match command {
    :decree(decree) => @speak(edit page, decree)
    :wonder(thing) => {
      @chronicle.record(:wonder(thing))
      page.say("And it was so: {thing}.")
    }
    :hear(kind) => @hear(edit page, kind)
    :grant(number) => @grant(edit page, number)
    :refuse => @refuse(edit page)
    :look(none) => survey.show_tree(edit page, Census.new(@chronicle.world))
    :look(some(kind)) => survey.show_kind(edit page, Census.new(@chronicle.world), kind)
    :decrees => survey.show_decrees(edit page, @chronicle.world)
    :myth => myth.tell(edit page, @chronicle)
    :repeal(position) => @repeal(edit page, position)
    :undo => @undo(edit page)
    :help => guidance.help(edit page)
    :quit => @is_over = true
  }
}

// The cases at the gate.
fn Game.waiting(self, census: Census) -> List<Case> {
  docket(census).filter(case => not @chronicle.has_refused(case))
}

// A decree that ends the hardship of the spokesman who is present counts as the answer to him.
fn Game.speak(edit self, edit page: Page, decree: Decree) {
  after = @chronicle.world.after(decree)
  hearing = copy @present
  if hearing is some(heard) and heard.is_answered(after) {
    return @amend(edit page, heard, Decree { ..decree, is_amendment: true })
  }

  @enact(edit page, :spoken(decree))
  census = Census.new(@chronicle.world)
  if hearing is some(heard) and census.life(heard.kind()) is not none {
    page.say("The {after.name(heard.kind()).one} is none the better for that, and withdraws.")
  }

  show_gate(edit page, @chronicle.world, @waiting(census))
}

fn Game.enact(edit self, edit page: Page, event: Event) {
  before = copy @chronicle.world
  @chronicle.record(event)
  @present = none
  scenery.announce(edit page, before, @chronicle.world)
}

fn Game.hear(edit self, edit page: Page, summoned: Kind?) {
  census = Census.new(@chronicle.world)
  cases = if summoned is some(kind) { cases_of(census, kind) } else { @waiting(census) }

  // A kind that is sent for may raise a refused petition again, once it has no other.
  if (cases.first_where(case => not @chronicle.has_refused(case)) else cases.first())
      is some(case) {
    @admit(edit page, Hearing.of(census, case))
  } else if summoned is some(kind) {
    page.say("{capitalized(@chronicle.world.name(kind).many)} have no complaint.")
  } else {
    page.say("Nobody is at the gate.")
  }
}

fn Game.admit(edit self, edit page: Page, take hearing: Hearing) {
  proved require hearing.is_truthful(@chronicle.world)

  hearing.show(edit page, @chronicle.world)
  if not @chronicle.events.any(event => event is :granted(_, _) | :refused(_)) {
    page.say("Answer with a number, with \"refuse\", or with a decree of your own.")
  }

  @present = hearing
}

fn Game.grant(edit self, edit page: Page, number: Int) {
  claim identical(self, old self) or old @present is some(heard) and 1 <= number <= heard.pleas.size

  hearing = copy @present else return page.say(nobody_present)
  if not (1 <= number <= hearing.pleas.size) { return page.say("There is no plea {number}.") }
  @amend(edit page, hearing, hearing.pleas[number - 1])
}

fn Game.amend(edit self, edit page: Page, hearing: Hearing, decree: Decree) {
  @enact(edit page, :granted(hearing, decree))
  if grievances(Census.new(@chronicle.world), hearing.kind()).is_empty() {
    name = capitalized(@chronicle.world.name(hearing.kind()).many)
    page.item("    ", "{name} can now move, eat and rest.")
  }

  @admit_next(edit page, hearing.kind())
}

fn Game.refuse(edit self, edit page: Page) {
  hearing = copy @present else return page.say(nobody_present)
  @chronicle.record(:refused(hearing))
  page.say("The {@chronicle.world.name(hearing.kind()).one} bows stiffly. This will be remembered.")
  @admit_next(edit page, hearing.kind())
}

// The kind that was just answered goes first, so that its business is done in one go.
fn Game.admit_next(edit self, edit page: Page, answered: Kind) {
  census = Census.new(@chronicle.world)
  waiting = @waiting(census)
  unfinished = cases_of(census, answered).filter(
    case => not @chronicle.has_refused(case) and waiting.any(other => other.trouble == case.trouble)
  )

  page.gap()
  if (unfinished.first() else waiting.first()) is some(case) {
    @admit(edit page, Hearing.of(census, case))
  } else {
    @present = none
    page.say("The gate is empty, and you see that it is good enough. Decree more, or say \"myth\".")
  }
}

// This is no answer, even if it ends the hardship of the spokesman who is present.
fn Game.repeal(edit self, edit page: Page, position: Size) {
  claim if fails {
    identical(self, old self)
  } else {
    @present is none and @chronicle.events == old @chronicle.events + [:repealed(position)]
  }

  @chronicle.record(:repealed(position))
  @present = none
  page.say("You repeal {survey.citation(@chronicle.world, position)}")
  show_gate(edit page, @chronicle.world, @waiting(Census.new(@chronicle.world)))
}

fn Game.undo(edit self, edit page: Page) {
  event = @chronicle.undo() else return page.say("There is nothing to take back.")
  @present = none
  page.say(match event {
    :spoken(decree) | :granted(_, decree) => "You never said, \"{decree.text()}.\""
    :wonder(thing) => "You never said, \"Let there be {thing}.\""
    :refused(hearing) => "You never refused the {@chronicle.world.name(hearing.kind()).one}."
    :repealed(position) => "You never repealed {survey.citation(@chronicle.world, position)}"
  })

  show_gate(edit page, @chronicle.world, @waiting(Census.new(@chronicle.world)))
}
