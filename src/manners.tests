import ./samples { Asset, pick }
import ./spoken { answer, decree_in, facts, game_of, reading, reply, with_birds, world_of }
import ./wording

// Reading a manner.

test "a creature that can run fast can move" {
  line = "Cheetahs live on the plains and can run fast"
  expect answer("", line)
    .starts_with("[1] All cheetahs live on the plains, have legs and are able to run fast.")
  expect answer(line, "look").ends_with("cheetahs: on the plains, unable to eat")
}

expect answer("", "Eagles can fly high")
  .starts_with("[1] All eagles have wings and are able to fly high.")

expect reading("an emu runs fast") == "All emus have legs and are able to run fast"
expect reading("emus can jump high") == "All emus are able to jump high"

test "a manner that is denied is for show" {
  var game = game_of("hens have wings")
  expect reply(edit game, "hens cannot fly far")
    .starts_with("[2] All hens are not able to fly far.")
  expect facts(game).has("hens have wings")
}

const manner_words: List<Text> = ["well", "fast", "far", "high"]

test "wherever an act is given, a manner after it only keeps off its own denial" (asset: Asset) {
  for line in [
    "emus ACT",
    "emus can ACT",
    "emus are able to ACT",
    "emus are built to ACT",
    "emus ACT and eat nuts",
    "emus have fur and ACT",
    "emus are shy, ACT, and sing",
    "emus are birds that ACT but cannot dig",
    "emus cannot dig but can ACT",
    "emus are too heavy to ACT",
    "emus are too heavy to dig and ACT",
    "emus are too heavy to dig or ACT",
  ] {
    for manner in manner_words + ["very well", "far and fast"] {
      var meant = decree_in(with_birds(), line.replace("ACT", asset.act))
      if not line.contains("too heavy") {
        hows = wording.words(manner).filter(word => manner_words.has(word))
        meant.traits += hows.map(how => Trait.lifted(:ability("{asset.act} {how}")))
      }

      expect decree_in(with_birds(), line.replace("ACT", "{asset.act} {manner}")) == meant
    }
  }
}

test "a manner that is denied, only mentioned or followed by more is for show" (asset: Asset) {
  world = world_of("emus can {asset.act}")
  act = "{asset.act} {each(manner_words)}"
  for denial in ["cannot", "don't", "never", "are unable to"] {
    expect decree_in(world, "emus {denial} {act}").text() == "All emus are not able to {act}"
  }

  for line in ["All emus are afraid to {act}", "All emus are able to {act} today"] {
    expect reading(line) == line
  }

  expect reading("emus cannot dig and {act}") fails :and_after_denial
}

// Lifting a denial.

test "a manner that is given lifts its denial, and leaves just the part" {
  var game = game_of("hens cannot fly far")
  expect reply(edit game, "hens can fly far")
    .starts_with("[2] All hens have wings and are able to fly far.")
  expect reply(edit game, "look hens").ends_with("where to live. They have wings [2].")
  _ = reply(edit game, "hens live in the sky")
  expect reply(edit game, "myth").contains("to this day the hen lives in the sky and has wings. ")
  expect reply(edit game, "hens cannot fly").starts_with("[4] All hens have no wings.")
  _ = reply(edit game, "hens cannot fly far")
  expect reply(edit game, "look hens").contains("not able to fly far [5]")
}

fn is_kept_near(lines: Str, name: Str) -> Bool {
  answer(lines, "look {name}").contains("not able to fl")
}

test "a manner lifts a denial that the kind is under in any way, however it's put" {
  start = each(
    "hens cannot fly far",
    "a hen never flies far",
    "birds cannot fly far. a hen is a bird",
    "light things cannot fly far. let there be hens",
  )
  gift = each(
    "hens fly very far",
    "a hen flies far",
    "hens can fly high and far",
    "hens are allowed to fly far",
    "light hens can fly far",
    "hens can sing and fly far, but are not shy",
    "hens have no legs but can fly far",
  )
  expect is_kept_near(start, "hens") and not is_kept_near("{start}. {gift}", "hens")
}

test "a manner lifts a denial that comes with a new parent, or that only narrower kinds fit" {
  expect not is_kept_near("birds cannot fly far. a hen is a bird that can fly far", "hens")
  expect not is_kept_near(
    "heavy things cannot fly far. a hen is a heavy bird. birds fly far",
    "hens",
  )
  expect not is_kept_near(
    "birds cannot fly far. heavy birds fly far. a hen is a heavy bird",
    "hens",
  )
}

test "a manner lifts no denial but its own, and none for another kind" {
  start = "birds cannot fly far. a hen is a bird"
  gift = each(
    "hens can fly",
    "hens can fly high",
    "hens can swim far",
    "hens are afraid to fly far",
    "hens are too heavy to fly far",
    "hens can fly far and cannot fly far",
    "heavy hens can fly far",
    "birds except hens can fly far",
    "creatures can fly far",
  )
  expect is_kept_near("{start}. {gift}", "hens")
  expect is_kept_near("{start}. hens can fly far", "birds")
  expect answer("hens cannot fly far", "owls can fly far")
    .starts_with("[2] All owls have wings and are able to fly far.")
  expect is_kept_near("hens cannot fly far. owls can fly far", "hens")
}

test "a manner that is given first keeps off a later denial for a broader kind" {
  var game = game_of(
    "beasts live on the plains and have legs. a cheetah is a beast that can run fast. "
      + "a pig is a beast. beasts cannot run fast"
  )
  expect reply(edit game, "look pigs").contains("They are not able to run fast [4], being beasts.")
  expect reply(edit game, "look cheetahs").ends_with("They have legs [2].")
  expect reply(edit game, "myth")
    .contains("to this day the cheetah has legs. Being a beast, it lives on the plains. It cannot")
  _ = reply(edit game, "cheetahs cannot run fast")
  expect reply(edit game, "look cheetahs").contains("They are not able to run fast [5]")
}

table Gait | one: Str {
  fly      | "flies"
  swim     | "swims"
  walk     | "walks"
  run      | "runs"
  climb    | "climbs"
  dig      | "digs"
  glow     | "glows"
  slither  | "slithers"
}

type Manner = well | fast | far | high

const manner_gifts: List<Text> = [
  "KINDs can ACT HOW",
  "a KIND ACTS very HOW",
  "KINDs are able to ACT well and HOW",
  "KINDs are allowed to ACT HOW",
  "KINDs are shy and ACT HOW",
  "light KINDs ACT HOW",
]

const manner_denials: List<Text> = [
  "KINDs cannot ACT HOW",
  "a KIND never ACTS HOW",
  "KINDs are unable to ACT very HOW",
  "KINDs are not allowed to ACT HOW",
  "KINDs don't sing or ACT HOW",
  "KINDs cannot ACT well or HOW",
  "light KINDs cannot ACT HOW",
]

test "on any manner, each kind keeps what it was told, whichever was spoken first" (
  gait: Gait,
  manner: Manner,
  picks: [u8; 2],
) {
  for (free, bound) in [("hen", "bird"), ("bird", "hen")] {
    lines = [
      pick(manner_gifts, picks[0]).replace("KIND", free),
      pick(manner_denials, picks[1]).replace("KIND", bound),
    ].map(it => it.replace("ACTS", gait.one).replace("ACT", gait.name).replace("HOW", manner.name))
    for order in [lines, lines.reversed()] {
      // Hens may become birds at any point.
      for at in 0..=2 {
        said = order[..at] + ["a hen is a bird"] + order[at..] + ["a bantam is a hen"]
        var game = game_of(said.join(". "))
        expect game.chronicle.world.decrees.size == 4
        for (name, told) in [("bird", "bird"), ("hen", "hen"), ("bantam", "hen")] {
          expect reply(edit game, "look {name}").contains("not able to {gait.name} {manner.name}")
            == (told == bound)
        }
      }
    }
  }
}

test "a manner falls on a kind without the part only once there is a denial to keep off" {
  lines = "a penguin is a bird. an emu is a bird. penguins cannot fly"
  line = "birds except emus can fly far"
  expect answer(lines, line).contains("It falls on birds.")
  expect answer("{lines}. birds cannot fly far", line).contains("It falls on birds and penguins.")
}
