// What the game says to a player who is new, or who wasn't understood.
import ./commands { BadRepeal }
import ./decrees { predicate }
import ./english { capitalized, series }
import ./misreadings { Misreading }
import ./nature { Food, Part, Place }
import ./page { Page }
import ./traits { Trait }

pub fn welcome(edit page: Page) {
  page.say("LET THERE BE EXCEPTIONS")
  page.gap()
  page.say("There is a cloud of dust, and it is listening. You might say:")
  page.item("    ", "all birds live in the sky")
  page.item("    ", "a penguin is a bird that is heavy")
  page.say("Say \"help\" for the rest.")
}

fn places() -> Text { series(Place.all.map(place => place.title)) }
fn foods() -> Text { series(Food.all.map(food => food.name)) }

const decree_samples: List<Text> = [
  "let there be light",
  "all beasts live on the plains and have legs and fur",
  "a lion is a beast that eats beasts",
  "a zebra is a nervous beast with stripes",
  "all heavy birds live on the ice",
  "everything in the sea has gills",
  "all birds except penguins can fly",
  "let kiwis have no wings and sleep in the caves",
]

const command_help: List<(Text, Text)> = [
  ("hear [KIND]", "let in the next spokesman, or one of that kind"),
  ("1, 2 or 3", "grant that plea, or answer with a decree of your own"),
  ("refuse", "turn the petition down"),
  ("look [KIND]", "see how all creatures fare, or why one is as it is"),
  ("decrees", "list all that you have decreed"),
  ("myth", "read the story so far"),
  ("repeal NUMBER", "strike out that one decree, and keep all the others"),
  ("undo", "take back your last decree, answer or repeal"),
  ("quit", "end the game, and read the whole myth"),
]

pub fn help(edit page: Page) {
  page.say("Speak a decree, about any kind that you care to name:")
  for sample in decree_samples { page.item("    ", sample) }
  page.gap()
  page.item("Places: ", "{places()}.")
  page.item("Foods:  ", "{foods()}, or any kind of creature.")
  page.item("Builds: ", "tiny, light and heavy.")
  page.item("Parts:  ", "{series(Part.all.map(part => part.one))}. Anything else is for show.")
  page.gap()
  page.say("Or give a command:")
  for (command, meaning) in command_help { page.item("    {command.pad_end(14)}", meaning) }
}

fn denial_of(trait: Trait) -> Text {
  match trait {
    :part(part, _) => predicate([:part(part, false)], :plural)
    :quirk(quirk, _) | :lifted(quirk) => predicate([:quirk(quirk, false)], :plural)
    :build(build) => "are not {build.name}"
    :home(_) | :bed(_) | :diet(_) => panic("no denial is held against a home, a bed or a food")
  }
}

// A trait that would take this one's place.
fn alternative(trait: Trait) -> Trait {
  match trait {
    :home(place) => :home(if place == :plains { :mountains } else { :plains })
    :bed(place) => :bed(if place == :plains { :mountains } else { :plains })
    :diet(diet) => :diet(:food(if diet == :food(:grass) { :seeds } else { :grass }))
    :build(build) => :build(if build == :light { :heavy } else { :light })
    :part(part, is_given) => :part(part, not is_given)
    :quirk(quirk, is_given) => :quirk(quirk, not is_given)
    :lifted(quirk) => :quirk(quirk, false)
  }
}

fn verb_advice(phrase: Str) -> Text {
  "If that is something they do, say \"can {phrase}\". Otherwise name any kind first, and repeat "
    + "the \"is\", as in \"a flamingo is a bird that is big and is bright pink\"."
}

pub fn explain(misreading: Misreading) -> Text {
  match misreading {
    :no_verb => "The dust stirs, and settles again. Say what a kind is, has, eats or can do, or "
      + "where it lives or sleeps. Or say \"help\"."
    :not_one_kind => "A decree is for one whole kind, as in \"all birds have wings\". To single "
      + "some out, name them, as in \"a kiwi is a bird with no wings\"."
    :odd_description => "A decree is for one whole kind, or for those of one build or one home, as "
      + "in \"heavy birds\" or \"birds in the sea\". To single others out, name them, as in \"a kiwi "
      + "is a bird with no wings\"."
    :vague_build(word, build) =>
      "\"{capitalized(word)}\" describes only a kind that exists. Say \"{build.name}\" instead."
    :described_parent => "A decree that describes its subject can't give a parent, for a kind keeps its family whatever "
      + "its build or home. Name the kind alone, as in \"a penguin is a bird that is heavy\"."
    :described_trait(:build) => "A decree that describes its subject can't give a build, for builds are settled before anyone "
      + "is described. Name the kind alone, as in \"penguins are heavy\"."
    :described_trait(_) =>
      "A decree that describes its subject by a home can't give a home, for that would change whom "
        + "it describes. Name the kind alone, or by its build, as in \"heavy birds live on the ice\"."
    :sparing_parent(kind, parent) => "A decree that spares some of a kind can't give a parent, for a kind moves with all below it. "
      + "First say \"{kind.with_article()} is {parent.with_article()}\", and then give the others "
      + "a parent of their own."
    :spares_all(spared) =>
      "To spare {spared.many} would leave nobody. Spare a narrower kind, as in "
        + "\"all birds except penguins can fly\"."
    :not_below(spared, kind) => "Only a kind that is already below {kind.many} can be spared. If you mean it to be, first say "
      + "\"{spared.with_article()} is {kind.with_article()}\"."
    :has_anyway(spared, ruling) => "{capitalized(spared.many)} {predicate([ruling.trait], :plural)} by [{ruling.decree + 1}], and "
      + "sparing them won't change that. First decree otherwise, as in "
      + "\"{spared.many} {predicate([alternative(ruling.trait)], :plural)}\"."
    :unclear_sparing => "The dust can't tell whom you would spare. Name kinds that are already below the subject, as in "
      + "\"a penguin is a bird\" and then \"all birds except penguins can fly\"."
    :more_than_a_kind => "The dust calls one kind into being at a time, by its name alone. Say "
      + "\"let there be fish\", and then \"fish live in the sea\"."
    :not_a_kind(name) =>
      "\"{capitalized(name)}\" is the name of a place or a food, and can't be a kind of creature. "
        + "Give the kind a name of its own, such as \"sea lions\"."
    :verb_in_name(name) =>
      "The dust hears a verb in \"{name}\". If it's a name, say \"{name.replace(" ", "-")}\"."
    :odd_name(name) => "The dust doubts that \"{name}\" is a kind. Name the kind alone, as in "
      + "\"penguins cannot fly\". If it's a name, say \"{name.replace(" ", "-")}\"."
    :unknown_kind(name) => "You have made no kind called \"{name}\"."
    :unknown_place(name) => "The dust knows no place called \"{name}\". It knows {places()}."
    :unknown_food(name) =>
      "The dust knows no food called \"{name}\". It knows {foods()}. Or name a "
        + "kind of creature, in the plural."
    :unknown_phrase(phrase) =>
      "The dust can make nothing of \"{phrase}\". Say \"help\" to see what it knows. "
        + "Any other verb needs a \"can\", as in \"owls can hoot\"."
    :unknown_verb(phrase) =>
      "The dust finds no verb that it knows in \"{phrase}\". {verb_advice(phrase)}"
    :verb_or_description(phrase) =>
      "The dust finds no verb that it knows in \"{phrase}\". If that is what they are, speak of "
        + "one, as in \"a penguin is a black and white bird\". {verb_advice(phrase)}"
    :second_subject =>
      "The dust can't tell whom that is about. Speak of one kind at a time, and join what you say "
        + "of it with \"and\", as in \"cats eat birds and have claws\"."
    :comparison =>
      "The dust makes no comparisons. Speak of one kind at a time, as in \"whales are heavy\"."
    :hedge(word) => "The dust does nothing by halves, and can't obey \"{word}\". Say what is "
      + "always so, and then name the exceptions, as in \"a kiwi is a bird with no wings\"."
    :only_says_what_not => "That says only what isn't so. Say what is so instead, "
      + "as in \"penguins live on the ice\" or \"a bat is a beast\"."
    :stray_denial => "The dust can't tell what you are denying. Put the denial by itself, as in "
      + "\"penguins have fins and no wings\" or \"penguins are heavy and cannot fly\"."
    :left_in_place(trait) => "The dust can't tell what you are denying, for they would still "
      + "{predicate([trait], :bare)}. If they shouldn't, say \"{denial_of(trait)}\"."
    :undenied_or => "The dust will not choose for you. Say \"legs and wings\" to give both, or "
      + "\"no legs or wings\" to deny both."
    :and_after_denial =>
      "The dust can't tell how far that denial reaches. Say \"or\" to deny both, "
        + "as in \"no arms or legs\", or \"but\" to give the second, as in \"no legs but fangs\"."
    :ambiguous(echo) =>
      "The dust heard \"{echo}\", and can't be sure of that. Say one thing at a time, "
        + "as in \"an emu is a bird\" and then \"emus are heavy\"."
    :no_parent(build) =>
      "\"{capitalized(build)}\" is a build, and not a kind. Name the kind first, as in "
        + "\"a penguin is a bird that is {build}\"."
    :two_parents =>
      "A kind can be put directly under only one other. Choose one, as in \"a bat is a beast\"."
    :already_so(kind, ancestor) =>
      "That is already so, for every {kind.one} is {ancestor.with_article()}. Say what sets them "
        + "apart, as in \"{kind.many} are heavy\"."
    :unclear_move(kind, parent) =>
      "The dust doubts that you mean {kind.many} to stop being {parent.many}. To give a trait, "
        + "name no other kind, as in \"bats are tiny\" or \"bats can swim\". To move them, name a "
        + "kind that exists, with no describing word before it, as in \"let there be birds\" and "
        + "then \"a bat is a bird\"."
    :clash(first, second) =>
      "A kind can't both {predicate([first], :bare)} and {predicate([second], :bare)}. "
        + "Choose one, as in \"{predicate([first], :bare)}\"."
  }
}

pub fn explain_repeal(repeal: BadRepeal) -> Text {
  match repeal {
    :no_number => "A repeal needs the number of one decree, as in \"repeal 3\". Say \"decrees\" to "
      + "see the numbers."
    :unknown_decree(number) => "There is no decree [{number}]. Say \"decrees\" to see the numbers."
    :already_repealed(number) => "You have already repealed [{number}]."
  }
}
