// What is seen when a decree is spoken.
import ./decrees
import ./english { capitalized, series, short_series }
import ./nature { Place }
import ./page { Page }
import ./survey
import ./world { World }

table arrival(place: Place) -> Str {
  :sky       => "The sky lifts off the dust, with gnats in it."
  :sea       => "The sea pours in, green with plankton and seaweed."
  :trees     => "Trees shoulder up, hung with leaves, fruit, nuts, nectar and grubs."
  :ice       => "The ice creaks into place. It is bitterly cold, and there is a little moss."
  :plains    => "The plains unroll: grass, seeds, termites, and leaves a long way up."
  :river     => "A river finds its way downhill, all gnats and moss."
  :desert    => "Some dust is left as it was, heated, and called the desert. It has seeds and termites."
  :mountains => "The mountains buckle upward, cold and steep, with grass and moss in the cracks."
  :caves     => "Caves open underfoot. It is very dark, and there are grubs."
  :deep      => "The deep sinks out of the light, and plankton and grubs sink with it."
}

const remarks: List<Text> = [
  "is of no use at all, but it is so",
  "will feed nobody, but it is so",
  "is pure decoration, and the dust is glad to oblige",
]

// Repeats the latest decree as it was understood, and says what is new in the world.
pub fn announce(edit page: Page, before: World, after: World) {
  position = before.decrees.size
  decree = after.decrees[position]
  survey.show_decree(edit page, after, position)
  if not decree.is_plain() {
    names = after.governed_by(position).map(kind => after.name(kind).many)
    page.item(
      "    ",
      "It falls on {if names.is_empty() { "nobody yet" } else { short_series(names) }}.",
    )
  }

  newborn = after.tree.kinds()[before.tree.size()..].map(kind => after.name(kind).many)
  is_homeless = after.governing(after.kind(decree.subject), :home) is none
  if not newborn.is_empty() {
    page.item("    ", "{capitalized(series(newborn))} stir in the dust.")
  }

  if is_homeless and decree.is_plain() {
    page.item("    ", "{capitalized(decree.subject.many)} are waiting to be told where to live.")
  }

  for trait in decree.traits {
    if trait is :home(place) | :bed(place) and not before.has_named(place) {
      page.item("    ", arrival(place))
    }
  }

  if decree.traits.any(trait => trait is :quirk(quirk, _) and not before.quirks.has(quirk)) {
    quirks = decree.traits.filter(trait => trait is :quirk(_, _))
    remark = remarks[before.quirks.size % remarks.size]
    page.item("    ", "To {decrees.predicate(quirks, :bare)} {remark}.")
  }
}
