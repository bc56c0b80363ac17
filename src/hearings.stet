// A spokesman's turn before the player.
import ./census { Census }
import ./complaints
import ./decrees { Decree }
import ./english { Noun, capitalized, short_series }
import ./family { Kind }
import ./page { Page }
import ./petitions { Case, Petition, Trouble }
import ./pleas { pleas }
import ./survey
import ./world { World }

// The case as it stood when it was heard.
pub data Hearing { case: Case, causes: List<Size>, pleas: List<Decree> }

// The need is really unmet for all who are named, the decrees blamed are in force, and each plea is
// a plain decree for the kind itself.
pub spec fn Hearing.is_truthful(self, world: World) -> Bool {
  @case.is_real(world)
    and (every position in @causes { world.is_in_force(position) })
    and every plea in @pleas {
      plea.is_plain() and plea.parent is none and world.named(plea.subject) == @case.petition.kind
    }
}

pub fn Hearing.of(census: Census, case: Case) -> Hearing {
  claim if case.is_real(census.world) { result.is_truthful(census.world) }

  Hearing { case, causes: case.petition.causes(census), pleas: pleas(census, case.petition) }
}

pub fn Hearing.kind(self) -> Kind { @case.petition.kind }

// Whether the petitioner would live in the world, and be free of the hardship.
pub fn Hearing.is_answered(self, world: World) -> Bool {
  Census.new(world).life(@kind()) is some(life) and not life.suffers(@case.petition.hardship)
}

pub fn Hearing.show(self, edit page: Page, world: World) {
  proved require @is_truthful(world)

  petition = @case.petition
  name = world.name(petition.kind)
  page.say(
    "{capitalized(name.with_article())} {complaints.entrance(petition.hardship)}. "
      + "{capitalized(short_series([name.many] + @case.followers.map(noun => noun.many)))} "
      + "cannot {petition.hardship.need.name}."
  )

  page.item("    ", "\"{complaints.complaint(petition)}\"")
  page.say("It blames {if @causes.size == 1 { "this decree" } else { "these decrees" }}:")
  for position in @causes { survey.show_decree(edit page, world, position, "    ") }

  page.say("It asks for an exception:")
  for at, plea in @pleas { page.item("    {at + 1}. ", "{plea.text()}.") }
}

pub fn show_gate(edit page: Page, world: World, waiting: [Case]) {
  if waiting.is_empty() { return }
  kinds = Set.of(waiting.map(case => case.petition.kind)).keys()
  page.gap()
  page.say("At the gate: {short_series(kinds.map(kind => world.name(kind).many))}. Say \"hear\".")
}
