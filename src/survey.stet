// Shows the world as it stands.
import ./census { Census }
import ./decrees { described, predicate }
import ./english { capitalized, series }
import ./family { Kind, root }
import ./heredity { Ruling }
import ./page { Page }
import ./petitions { grievances }
import ./world { World }

pub fn unmet_needs(census: Census, kind: Kind) -> List<Text> {
  grievances(census, kind).map(petition => petition.hardship.need.name)
}

pub fn show_tree(edit page: Page, census: Census) {
  world = census.world
  for kind in world.tree.outline() {
    unmet = unmet_needs(census, kind)
    state = match census.life(kind) {
      none => "dust"
      some(life) if unmet.is_empty() => "{life.home.at}, content"
      some(life) => "{life.home.at}, unable to {series(unmet, "or")}"
    }

    page.line("{"  ".repeat(world.tree.depth(kind))}{world.name(kind).many}: {state}")
  }
}

// Says which decree gave the kind a trait, and whom it was spoken to or what it overrides.
fn source(world: World, kind: Kind, ruling: Ruling) -> Text {
  number = "[{ruling.decree + 1}]"
  if ruling.kind != kind or ruling.scope.description is not none {
    return "{number}, being {described(world.name(ruling.kind), ruling.scope.description, :plural)}"
  }

  general = world.overridden(ruling) else return number
  "{number}, an exception to [{general.decree + 1}]"
}

pub fn show_kind(edit page: Page, census: Census, kind: Kind) {
  world = census.world
  name = capitalized(world.name(kind).many)
  page.say(
    if census.life(kind) is none {
      "{name} are still dust, for nobody has told them where to live."
    } else {
      unmet = unmet_needs(census, kind)
      if unmet.is_empty() {
        "{name} can move, eat and rest."
      } else {
        "{name} cannot {series(unmet, "or")}."
      }
    }
  )

  if world.tree.parent(kind) is some(parent) and parent != root {
    page.item(
      "    ",
      "They are {world.name(parent).many} [{world.kinship_decrees(kind, parent)[0] + 1}].",
    )
  }

  for ruling in world.rulings_for(kind) {
    page.item("    ", "They {predicate([ruling.trait], :plural)} {source(world, kind, ruling)}.")
  }
}

// The decree with its number, as in "[2] All birds have wings."
pub fn citation(world: World, position: Size) -> Text {
  "[{position + 1}] {world.decrees[position].text()}."
}

pub fn show_decree(edit page: Page, world: World, position: Size, margin: Str = "") {
  mark = if world.repealed.has(position) { " (repealed)" } else { "" }
  page.item("{margin}[{position + 1}] ", "{world.decrees[position].text()}.{mark}")
}

pub fn show_decrees(edit page: Page, world: World) {
  if world.decrees.is_empty() { page.say("You have decreed nothing yet.") }
  for position in 0..world.decrees.size { show_decree(edit page, world, position) }
}
