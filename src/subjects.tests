import ./english { Noun }
import ./nature { Place }
import ./samples { Remark, objects, pick }
import ./spoken { answer, decree_in, expect_turned_down, game_of, reading, with_birds, world_of }

// Descriptions.

test "each way to describe a subject gives the same decree" (build: Build, home: Place) {
  for name in ["bird", "vole", "fish", "sea lion", "bird of prey", "emu wren", "fly", "animal"] {
    Noun { one, many } = Noun.from_one(name)
    subject = if name == "animal" { world.creature } else { Noun.from_one(name) }
    meant = Decree { subject, description: :build(build), traits: [:part(:fins, true)] }
    for line in [
      "{build.name} {many} swim",
      "all very {build.name} {many} can swim",
      "every {build.name} {one} has fins",
      "let the {build.name} {many} have fins",
      "{many} that are {build.name} swim",
      "a {one} which is {build.name} swims well",
    ] {
      lifted: List<Trait> = if line.ends_with("well") {
        [:lifted(:ability("swim well"))]
      } else {
        []
      }

      expect decree_in(with_birds(), line) == Decree { ..meant, traits: meant.traits + lifted }
    }

    for line in [
      "{many} {home.at} swim",
      "all {many} that live {home.at} have fins",
      "each {one} {home.at} has fins",
      "the {one} who dwells {home.at} swims",
    ] {
      expect decree_in(with_birds(), line) == Decree { ..meant, description: :home(home) }
    }
  }
}

expect reading("anything that is heavy has legs") == "All creatures that are heavy have legs"
expect reading("birds in the deep sea glow") == "All birds that live in the deep have lanterns"
expect reading("birds under the ground dig") == "All birds that live in the caves have claws"

expect decree_in(world_of("horse flies sing"), "horse flies in the trees have wings").text()
  == "All horse flies that live in the trees have wings"

test "two descriptions at once are turned down, and so is any but a build or a home" {
  subject = each(
    "heavy tiny KIND",
    "big heavy KIND",
    "heavy, tiny KIND",
    "heavy KIND in the sea",
    "heavy KIND that live in the sea",
    "tiny KIND that are heavy",
    "KIND in the sea that are heavy",
    "KIND that are heavy in the sea",
    "KIND that are heavy and live in the sea",
    "KIND that live in the sea and are heavy",
    "KIND in the sea and on the ice",
    "KIND in the sea or the river",
    "KIND in the sea with wings",
    "KIND not in the sea",
    "KIND that are not heavy",
    "KIND that don't live in the sea",
    "KIND that are pink",
    "KIND that are too heavy to fly",
    "KIND that fly",
    "KIND that sleep in the sea",
    "KIND living in the sea",
    "KIND found in the sea",
    "KIND, which are heavy,",
  )
  for kind in ["birds", "voles", "fish", "everything"] {
    for remark in Remark.all {
      expect reading("{subject.replace("KIND", kind)} {remark.plural}") fails _
    }
  }
}

expect reading("emus fail to fly") fails :no_verb

// "Everything" and its like.

expect answer("", "everyone has legs").starts_with("[1] All creatures have legs.")

expect answer("cows are heavy", "Everything heavy lives on the plains")
  .starts_with("[2] All creatures that are heavy live on the plains. It falls on cows.")

test "everything else is turned down, and makes no kind" {
  expect_turned_down("cows are heavy", "Everything else lives on the plains", "one whole kind")
}

const sweeping_words: List<Text> = [
  "everything", "anything", "everyone", "anyone", "everybody", "anybody",
]

test "no line makes a kind whose name begins with everything or its like" (picks: [u8; 2]) {
  word = pick(sweeping_words, picks[0])
  for name in [word, "{word} else", "{word}-else", "{word}'s", "{word} {pick(objects, picks[1])}"] {
    for line in [
      "NAME lives on the plains",
      "all NAMEs have legs",
      "heavy NAME has legs",
      "NAME in the sea has fins",
      "let there be NAMEs",
      "let there be a NAME",
      "an emu is a NAME",
      "emus are NAMEs",
      "emus eat NAMEs",
    ] {
      var game = game_of(line.replace("NAME", name))
      world = game.chronicle.world
      expect not world.tree.kinds().any(kind => world.name(kind).one.starts_with(word))
    }
  }
}

test "a build after everything or its like describes all creatures" {
  (word, build) = (each(sweeping_words), each("tiny", "light", "heavy", "very heavy", "big"))
  for rest in ["lives on the plains", "flies", "except cows has fur", "but cows can swim"] {
    response = answer("cows are heavy", "{word} {build} {rest}")
    expect response.starts_with("[2] ")
    expect response == answer("cows are heavy", "everything that is {build} {rest}")
  }
}
