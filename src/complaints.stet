// What a spokesman says about a hardship.
import ./english { series }
import ./nature { Food, Place }
import ./needs { Hardship, Life, Menu }
import ./petitions { Petition }

pub table entrance(hardship: Hardship) -> Str {
  :too_heavy       => "arrives from above, at some speed"
  :stranded        => "is carried in"
  :unfed           => "comes in, looking thin"
  :food_is_absent  => "comes in with an empty bowl"
  :food_is_far     => "comes in with a map"
  :food_is_awkward => "comes in, sighing"
  :prey_is_too_big => "comes in, somewhat trodden on"
  :too_dark        => "bumps into the gatepost, and then comes in"
  :bed_is_far      => "trudges in with its bedding"
  :no_perch        => "comes in, red-eyed"
  :bed_gives_way   => "comes in, bruised"
  :drowning        => "comes in, coughing"
  :gasping         => "comes in with its head in a bucket"
  :freezing        => "is chipped free and brought in"
  :sweltering      => "comes in, steaming"
  :hunted          => "backs in, watching the gate"
}

table stranded(home: Place) -> Str {
  :sky       => "We have nothing to fly with. We hang in the sky where you left us, like washing."
  :sea       => "We have nothing to swim with. We go where the tide goes, and it has no imagination."
  :trees     => "We have no way to climb. My family has been on the same twig since the beginning."
  :ice       => "We can get no grip on the ice. My aunt sneezed on Tuesday, and is still sliding."
  :plains    => "We hear that the plains go on for miles. We have no way of checking."
  :river     => "We have nothing to paddle with, and the river only goes the one way."
  :desert    => "We have nothing to cross the sand with. The dunes are overtaking us."
  :mountains => "We have no way of getting up a mountain. Down can be done, once."
  :caves     => "We can get no purchase on the rock. Some of us have been taken for stalagmites."
  :deep      => "We have nothing to swim with. We lie on the bottom, and things settle on us."
}

const unfed: List<Text> = [
  "You gave us stomachs, and never said what they are for.",
  "Nobody has told us what we eat. We have tried gravel.",
  "We were given a home and no dinner. We thought it polite to wait, at first.",
  "We don't know what we eat, and we have begun to look at each other oddly.",
]

fn awkward(menu: Menu) -> Str {
  match menu {
    :food(:leaves) => "The leaves are up there, and we are down here. We have tried jumping."
    :food(:nuts) => "We have the nuts, thank you. Is there some way into them?"
    :food(:nectar) => "The nectar is at the bottom of the flower, and our faces don't fit."
    :food(:termites) => "The termites are inside the mound, and won't come out when asked."
    :food(:plankton) => "We are catching the plankton one at a time. I had four last week."
    else => panic("no other food needs a tool")
  }
}

pub fn dinner(menu: Menu) -> Text {
  match menu {
    :food(food) => food.name
    :prey(prey, _) => prey.many
    :nothing => "nothing"
  }
}

fn larders(life: Life) -> Text {
  places = Place.all.filter(place => life.home.is_near(place) and life.menu.is_found(place))
  series(places.map(place => place.at), "or")
}

pub fn hunters(life: Life) -> Text { life.hunter?.many else panic("the hunted have a hunter") }

fn grumble(petition: Petition) -> Text {
  life = petition.life
  match petition.hardship {
    :too_heavy => "We are heavy, and {life.home.title} will not hold us up. I was passing anyway."
    :stranded => stranded(life.home)
    :unfed => unfed[petition.kind % unfed.size]
    :food_is_absent =>
      "You told us to eat {dinner(life.menu)}. We find none to eat {life.home.at}, "
        + "or anywhere near. Could you describe the flavor?"
    :food_is_far => "You told us to eat {dinner(life.menu)}, which means dining {larders(life)}. "
      + "We live {life.home.at}, and can't make the journey."
    :food_is_awkward => awkward(life.menu)
    :prey_is_too_big => "You told us to eat {dinner(life.menu)}. All those within reach are bigger "
      + "than we are. I bit one, and it didn't notice."
    :too_dark => "It is too dark {life.home.at} to find a meal. We keep biting each other."
    :bed_is_far => "We live {life.home.at} and sleep {life.bed.at}. Nobody has yet got to bed "
      + "before it was time to get up."
    :no_perch => "There is nothing to lie on in the sky. Whoever nods off has a very short dream."
    :bed_gives_way => "We are heavy, and we go to bed {life.bed.at}. We wake up somewhere lower."
    :drowning => "We sleep {life.bed.at}, and we can't breathe there. It makes for a short night."
    :gasping => "You gave us gills, and a bed {life.bed.at}. We lie awake, gasping."
    :freezing => "It is too cold to sleep {life.bed.at}. That noise is my knees."
    :sweltering => "Have you tried sleeping {life.bed.at} in a coat that doesn't come off?"
    :hunted => "We sleep {life.bed.at}, among {hunters(life)}, and you told them to eat us. "
      + "We count ourselves at breakfast."
  }
}

pub fn complaint(petition: Petition) -> Text {
  life = petition.life
  has_idle_wings = life.remedies(petition.hardship).has(:wings) and life.has(:wings)
  grumble(petition) + if has_idle_wings { " We are too heavy for these wings." } else { "" }
}
