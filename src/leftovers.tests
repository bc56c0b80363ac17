import ./misreadings { Misreading }
import ./nature { Build }
import ./spoken { answer, expect_turned_down, reading, world_of }

// What emus are left with, if birds were told one thing and then emus another.
fn traits_after(gift: Str, denial: Str) -> List<Trait> {
  world = world_of("birds {gift}. emus are birds that {denial}")
  rulings = world.rulings_for(world.kind(Noun.guess("emus")))
  rulings.map(ruling => ruling.trait).filter(trait => not trait.is_denied())
}

test "a denial is turned down if the kind would keep what it speaks of" {
  (gift, denial) = each(
    ("fly", "cannot fly south"),
    ("fly", "are not capable of flying"),
    ("fly", "have wingless bodies"),
    ("have fur", "have no fur on their legs"),
    ("have black stripes", "have no stripes"),
    ("have stripes", "are stripeless"),
    ("have venom", "are venom-free"),
    ("have gripping tails", "have no tails"),
    ("can fly south", "cannot fly"),
    ("are toxic", "are non-toxic"),
    ("are huge", "are not heavy today"),
    ("are shy", "are not light today"),
    ("are shy", "have black stripes and no stripes"),
  )
  expect traits_after(gift, denial) fails Misreading.left_in_place(_)
}

expect traits_after(each("fly", "swim"), "have no wings only fins") fails Misreading.stray_denial

test "a denial that leaves nothing of what it speaks of is accepted" {
  (gift, denial) = each(
    ("have fur", "cannot fly south"),
    ("fly", "cannot fly well"),
    ("fly", "are not too heavy to fly"),
    ("fly", "eat wingless beetles"),
    ("are pink", "have no pink feet"),
    ("have pink feet", "are not pink"),
    ("have ears", "have no big ears"),
    ("are heavy", "have no big ears"),
    ("have black stripes", "have no stripes or black stripes"),
    ("have cartwheels", "have no wheels"),
  )
  expect traits_after(gift, denial) succeeds
}

test "a denial that would leave something in place says how to take it away" {
  (gift, denial, advice) = each(
    ("have black stripes", "have no stripes", "have no black stripes"),
    ("fly", "cannot fly south", "have no wings"),
    ("are heavy", "are not heavy today", "are not heavy"),
  )
  expect_turned_down("emus {gift}", "emus {denial}", "say \"{advice}\"")
  expect answer("emus {gift}. emus {advice}", "emus {denial}").starts_with("[3] ")
}

test "an adjective denies the thing that it's made from" {
  expect_turned_down("cats have claws", "cats are not clawed", "say \"have no claws\"")
  expect_turned_down("cats have stripes", "cats are not striped", "say \"have no stripes\"")
  expect_turned_down("cats are spotted", "cats have no spots", "say \"are not spotted\"")
}

test "a denial is turned down if an ability that would be left speaks of its thing" {
  expect_turned_down("cats can get striped", "cats have no stripes", "still be able to get striped")
}

// The check of denials goes by words, and emus are light.
expect reading("emus are not drawn to the light") fails :left_in_place(:build(:light))

table Gift  | given: Str        | denied: Str {
  wings     | "have wings"      | "have no wings"
  flight    | "have wings"      | "cannot fly"
  speed     | "can run fast"    | "cannot run"
  swimming  | "have flippers"   | "are unable to swim"
  long_neck | "have long necks" | "don't have a long neck"
  fur       | "have wool"       | "are not furry"
  weight    | "are heavy"       | "are not huge"
  mane      | "have manes"      | "have no mane"
  color     | "are pink"        | "aren't pink"
  eggs      | "lay eggs"        | "never lay eggs"
}

const afterthoughts: List<Text> = [
  "because", "they", "are", "so", "as", "today", "to", "speak", "of", "like", "bats", "on", "their",
  "backs", "at", "all", "really", "just", "only", "claws", "with", "tiny", "dig", "the", "a",
]

type Afterthought = List<u8> where it.size <= 5

test "whatever follows a denial, the thing is taken away or the line is turned down" (
  picks: Afterthought,
) {
  ending = picks.map(pick => afterthoughts[Int(pick) % afterthoughts.size]).join(" ")
  for gift in Gift.all {
    trait = world_of("birds {gift.given}").decrees[0].traits[0]
    expect not traits_after(gift.given, gift.denied).has(trait)
    left = traits_after(gift.given, "{gift.denied} {ending}") catch _ { continue }
    expect not left.has(trait)
  }
}

test "a denial of what a kind doesn't have changes nothing that it has" {
  gift = each(Gift.all)
  for build in Build.all {
    given = "{gift.given}, and have venom. birds are {build.name}"
    had = traits_after(given, "have venom")
    var denials = Gift.all.map(other => "{other.denied}").filter(it => it != "are not huge")
    for other in Build.all.filter(other => other != build) {
      denials += ["are not {other.name}", "are not too {other.name} to sing"]
    }

    for denial in denials {
      // Leave out those that speak of the gift.
      if Gift.all.any(other => other.denied == denial and other.given == gift.given) { continue }
      expect Set.of(traits_after(given, denial)) == Set.of(had)
    }
  }
}

test "a kind ends up with no build that it was denied, in whatever order the line is" {
  (had, first, second) = (each(Build.all), each(Build.all), each(Build.all))
  left = traits_after("are {had.name}", "are neither {first.name} nor {second.name}")
  expect left is [:build(build)] and build != first and build != second
  if first == second { return }
  for line in ["are not {first.name} but {second.name}", "are {second.name}, not {first.name}"] {
    expect traits_after("are {had.name}", line) == [:build(second)]
  }
}

table Mark | thing: Str | adjective: Str {
  claws    | "claws"    | "clawed"
  fins     | "fins"     | "finned"
  legs     | "legs"     | "legged"
  hooves   | "hooves"   | "hoofed"
  shell    | "a shell"  | "shelled"
  hump     | "a hump"   | "humped"
  fangs    | "fangs"    | "fanged"
  stripes  | "stripes"  | "striped"
  spots    | "spots"    | "spotted"
  mane     | "a mane"   | "maned"
}

test "as a noun or an adjective, a denial never leaves its thing, and always leaves another" {
  (had, denied) = (each(Mark.all), each(Mark.all))
  for gift in ["have {had.thing}", "are {had.adjective}"] {
    trait = world_of("birds {gift}").decrees[0].traits[0]
    for denial in [
      "don't have {denied.thing}",
      "are not {denied.adjective}",
      "are un{denied.adjective}",
      "are non-{denied.adjective}",
    ] {
      is_settled = (not traits_after(gift, denial).has(trait)) catch _ { true }
      expect is_settled == (had == denied)
    }
  }
}

const losses: List<Text> = [
  "have ADVERB lost their THING",
  "have ADVERB lost THING",
  "have ADVERB shed their THING",
  "have ADVERB given up their THING",
  "have ADVERB got rid of their THING",
  "have ADVERB traded their THING for horns",
  "have ADVERB replaced their THING with horns",
  "are ADVERB missing THING",
  "are ADVERB free of THING",
  "are ADVERB bereft of THING",
  "have THING ADVERB missing",
  "have ADVERB nonexistent THING",
  "have ADVERB non existent THING",
  "have an absence of THING",
  "have 0 THING",
  "have horns ADVERB in place of THING",
  "have horns, in the place of their THING",
  "have horns in lieu of THING",
  "have horns as opposed to THING",
  "have horns replacing THING",
  "have horns minus THING",
  "have everything besides THING",
  "are ADVERB THING free",
  "have ADVERB everything but THING",
  "have anything at all, but THING",
  "have all but THING",
  "have every part but horns and THING",
]

const adverbs: List<Text> = ["", "all", "both", "long since", "sadly", "completely", "by now"]

test "however a thing is said to be gone, it's taken away or the line is turned down" (
  part: Part,
  pick: u8,
) {
  for thing in [part.many, "stripes"] {
    trait = world_of("birds have {thing}").decrees[0].traits[0]
    for loss in losses {
      denial = loss.replace("ADVERB", adverbs[Int(pick) % adverbs.size]).replace("THING", thing)
      for gift in ["have {thing}", "are shy"] {
        expect (not traits_after(gift, denial).has(trait)) catch _ { true }
      }
    }
  }
}

test "an act or a quality that is left out of everything is turned down" {
  opening = each(
    "can do anything",
    "can do everything else,",
    "can do any trick",
    "can do all",
    "are able to do most things",
    "are allowed to do anything",
    "are anything",
  )
  for word in [
    "fly", "swim", "run fast", "to dig", "sing", "able to glow", "be furry", "venomous", "heavy",
    "shy",
  ] {
    expect traits_after("are pink", "{opening} but {word}") fails _
  }
}

test "non is read alike with or without its hyphen" {
  word = each("venomous", "furry", "winged", "flying", "striped", "toxic", "heavy")
  for gift in ["are shy", "fly, have venom, fur and stripes, and are toxic and heavy"] {
    meant = some(traits_after(gift, "are non-{word}")) catch _ { none }
    for gap in [" ", "- ", " - ", "–"] {
      expect (some(traits_after(gift, "are non{gap}{word}")) catch _ { none }) == meant
    }
  }
}

test "lost, shed, free and but are accepted where they deny nothing" {
  line = each(
    "are lost",
    "have a lost look",
    "can shed their scales",
    "are free to fly",
    "are free of care",
    "can do nothing but fly",
    "cannot do anything but fly",
    "can do anything but cannot swim",
    "eat everything but swim",
    "have fur all over but scales",
    "are all black but shy",
  )
  expect traits_after("are shy", line) succeeds
}
