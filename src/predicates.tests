import ./samples { Asset, links }
import ./spoken { answer, decree_in, reading, with_birds }

test "after have, the thing that is named first is the one given" {
  expect reading("cats have fur on their legs") == "All cats have fur"
  expect reading("spiders have up to eight legs") == "All spiders have legs"
  expect reading("cats have wings & fins") == "All cats have wings and fins"
}

expect reading("emus are afraid of flies") == "All emus are afraid of flies"

test "a part or a build that is only mentioned is neither given nor taken" {
  line = each(
    "are afraid to swim",
    "are not afraid to fly",
    "are bothered by flies",
    "are drawn to the light",
    "have no fur on their legs",
  )
  expect reading("emus {line}") == "All emus {line}"
}

test "nothing that follows a preposition is given or taken" {
  link = each(links)
  for asset in Asset.all {
    for word in [asset.thing, asset.act, asset.quality.trim_prefix("able to "), "light", "heavy"] {
      for opening in [
        "are drawn", "are not drawn", "have a taste", "have no taste", "have no fur",
      ] {
        decree = decree_in(with_birds(), "emus {opening} {link} {word}") catch _ { continue }
        expect decree.traits.all(trait => trait is :quirk(_, _))
      }
    }

    expect decree_in(with_birds(), "emus have thick fur {link} {asset.thing}").traits
      == [:part(:fur, true)]
  }
}

test "leave to do something gives the part for it" (asset: Asset, is_given: Bool) {
  for leave in ["allowed", "free", "meant"] {
    line = "emus are {if is_given { "" } else { "not" }} {leave} to {asset.act}"
    expect decree_in(with_birds(), line).traits == [:part(asset.part, is_given)]
  }
}

test "a place after an act that gives a part is a home" {
  expect answer("penguins live on the ice", "penguins can walk on land")
    .starts_with("[2] All penguins have legs and live on the plains.")
}

test "an ability is one trait, even when a word of emphasis comes before its able" {
  expect answer("owls can hoot. owls are not even able to hoot", "look owls")
    .ends_with("where to live. They are not able to hoot [2].")
}
