import ./samples { Remark, flock, flock_world }
import ./spoken { answer, decree_in, expect_turned_down, game_of, reply, with_birds, world_of }

// "Except".

type Few = List<u8> where 1 <= it.size <= 4

test "the spared are read alike after any subject, and at the end" (picks: Few, remark: Remark) {
  world = flock_world()
  names = picks.map(pick => Noun.from_one(flock[Int(pick) % flock.size]))
  list = english.series(names.map(name => name.many))
  for subject in ["birds", "let all things", "heavy birds", "birds that live in the sea"] {
    if subject.contains(" birds") and remark == :be
        or subject.contains("sea") and remark is :be | :live {
      continue
    }

    meant = Decree { ..decree_in(world, "{subject} {remark.plural}"), spared: Set.of(names).keys() }
    for clause in ["except {list}", "except for the {list.replace(" and ", ", and ")}"] {
      for line in [
        "{subject} {clause} {remark.plural}",
        "{subject}, {clause}, {remark.plural}",
        "{subject} {remark.plural} {clause}",
        "{subject} {remark.plural}, {clause}",
      ] {
        expect decree_in(world, line) == meant
      }
    }
  }
}

test "an except that isn't followed by just a list of kinds is turned down" {
  line = each(
    "birds fly except",
    "except emus birds fly",
    "birds except emus",
    "birds except for fly",
    "birds except emus or owls fly",
    "birds except heavy emus fly",
    "birds except emus in the sea fly",
    "birds except emus that are heavy fly",
    "birds except emus with legs fly",
    "birds except emus fly except owls",
    "birds except emus have wings except owls",
    "birds fly except emus and swim",
    "birds have wings except emus, which swim",
    "birds have wings except emus and owls have legs",
    "birds have wings except at night",
    "birds have everything except wings",
  )
  expect decree_in(world_of("an emu is a bird. an owl is a bird"), line) fails _
}

// Other ways to spare.

const two_birds = "a penguin is a bird. an emu is a bird"

test "a kind can be spared in everyday words" {
  var game = game_of(two_birds)
  line = each(
    "birds can fly, but not penguins",
    "all birds but penguins can fly",
    "birds have wings apart from penguins",
    "all birds excluding penguins can fly",
    "birds can fly, with the exception of penguins",
  )
  expect reply(edit game, line).starts_with("[3] All birds except penguins have wings.")
  expect reply(edit game, "look emus").contains("They have wings [3]")
  expect not reply(edit game, "look penguins").contains("wings")
}

expect answer(two_birds, "Birds can fly, but not penguins or emus")
  .starts_with("[3] All birds except penguins and emus have wings.")

expect answer(two_birds, "Birds can fly but not swim")
  .starts_with("[3] All birds have wings and no fins.")

test "a sparing in everyday words that can't be obeyed is turned down" {
  (line, reason) = each(
    ("Birds have wings apart from bats", "first say \"a bat is a bird\""),
    ("birds eat gnats, but not penguins", "only what isn't so"),
    ("birds have wings but penguins cannot fly", "what you are denying"),
  )
  expect_turned_down(two_birds, line, reason)
}

test "a plain but after a food spares" {
  expect answer("a sprat is a fish", "fish eat everything but sprats")
    .starts_with("[2] All fish except sprats eat creatures. It falls on fish.")
}

test "but not spares at the end of a line only if the food doesn't come last" {
  lines = "a penguin is a bird"
  food_last = "Birds live in the sky and eat gnats, but not penguins"
  expect_turned_down(lines, food_last, "only what isn't so")
  expect answer("{lines}. {food_last}", "Birds eat gnats and live in the sky, but not penguins")
    .starts_with("[2] All birds except penguins eat gnats and live in the sky.")
}

test "animals and things are read as creatures after a but" {
  line = each("cows eat everything but", "birds can fly but not", "birds fly but not emus or")
  expect answer(two_birds, "{line} {each("animals", "things")}")
    == answer(two_birds, "{line} creatures")
}

const ways_to_spare: List<Text> = [
  "apart from",
  "excluding",
  "with the exception of",
  "but",
  "but not",
]

test "each way to spare gives the decree that except does" (picks: Few, remark: Remark) {
  world = flock_world()
  list = english.series(picks.map(pick => Noun.from_one(flock[Int(pick) % flock.size]).many))
  var clauses = ways_to_spare.flat_map(way => ["{way} {list}", "{way} the {list}"])
  for joiner in [" or ", ", or ", ", and "] {
    clauses += ["but", "but not"].map(way => "{way} {list.replace(" and ", joiner)}")
  }

  for subject in ["birds", "let all things", "birds that are heavy"] {
    if subject.contains("heavy") and remark == :be { continue }
    meant = decree_in(world, "{subject} except {list} {remark.plural}")
    for clause in clauses {
      for gap in [" ", ", "] {
        expect decree_in(world, "{subject}{gap}{clause}{gap}{remark.plural}") == meant
        line = "{subject} {remark.plural}{gap}{clause}"
        if remark == :eat and clause.starts_with("but not") {
          expect decree_in(world, line) fails _
        } else {
          expect decree_in(world, line) == meant
        }
      }
    }
  }
}

test "a way to leave a kind out that isn't read as except is turned down" {
  clause = each(
    "not emus",
    "and not emus",
    "but never emus",
    "but not an emu",
    "but not the emu",
    "but not for emus",
    "but for emus",
    "but not heavy emus",
    "but not heavy birds",
    "but not the heavy ones",
    "but not emus in the sea",
    "but not emus or voles",
    "but not voles or emus",
    "but emus and voles",
    "but not emus and not sheep",
    "but not emus but not sheep",
    "but not emus except sheep",
    "but neither emus nor sheep",
    "but not emus, and have fur",
    "though not emus",
    "not including emus",
    "not counting emus",
    "aside from emus",
    "save for emus",
    "excepting emus",
    "barring emus",
    "besides emus",
    "unlike emus",
    "emus excepted",
    "with the exceptions of emus and sheep",
  )
  world = flock_world()
  for remark in Remark.all {
    for gap in [" ", ", "] {
      expect decree_in(world, "birds {remark.plural}{gap}{clause}") fails _
    }
  }
}

test "a but that singles a kind out, or can't spare it, is turned down" {
  line = each(
    "birds can swim, but only emus",
    "birds can swim, only emus",
    "birds can swim, but emus only",
    "birds can swim, but not only emus",
    "birds can swim, but not just emus",
    "not only birds but emus can swim",
    "not just birds but emus can swim",
    "birds can swim, but not voles",
    "all birds but voles can swim",
    "all birds but an emu can swim",
    "birds can swim, but not sheep and an emu",
    "all birds but emus can swim, but not sheep",
    "birds except emus have fins but sheep",
    "birds eat birds but not emus",
    "birds eat nectar but not flies",
    "birds eat nuts with their beaks but not emus",
    "birds are able to eat nuts but not emus",
    "all birds but emus fly or swim",
  )
  expect decree_in(flock_world(), line) fails _
}

test "a but that spares nobody is read as if there were no narrower kinds" {
  line = each(
    "birds can walk but not fly",
    "birds can sing but not crow",
    "birds can fly but not chase crows",
    "birds have fur but not fleas",
    "creatures have fur but no fleas",
    "birds are shy but not afraid of crows",
    "birds can save crows",
  )
  world = world_of("a fly is a bird. a crow is a bird. fleas are tiny")
  expect decree_in(world, line) == decree_in(with_birds(), line)
}

test "a but that spares may share its line with one that doesn't" {
  line = each("all birds but emus can fly but not swim", "birds fly but don't swim, but not emus")
  expect decree_in(flock_world(), line).text() == "All birds except emus have wings and no fins"
}

test "the not of a sparing denies nothing that follows" {
  rest = each("are very furry", "eat only grass")
  expect decree_in(flock_world(), "birds but not emus {rest}")
    == decree_in(flock_world(), "birds except emus {rest}")
}
