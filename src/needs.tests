fn hardships(life: Life) -> List<Hardship> { Need.all.filter_map(need => life.hardship(need)) }

const sparrow = Life { home: :sky, bed: :trees, parts: [:wings], menu: :food(:gnats) }

test "a penguin's way from the sky to the ice" {
  expect hardships(sparrow) == []
  var penguin = Life { ..sparrow, build: :heavy }
  expect hardships(penguin) == [:too_heavy, :bed_gives_way]
  penguin.home = :sea
  expect hardships(penguin) == [:stranded, :food_is_far, :bed_is_far]
  penguin = Life { ..penguin, bed: :ice, parts: [:wings, :fins], menu: :food(:plankton) }
  expect hardships(penguin) == [:food_is_awkward, :freezing]
  penguin.parts += [:baleen, :blubber]
  expect hardships(penguin) == []
}

test "wings reach food across one border, and no further" {
  expect hardships(Life { ..sparrow, menu: :food(:seeds) }) == []
  expect hardships(Life { ..sparrow, home: :trees, menu: :food(:seaweed) }) == [:food_is_absent]
}

test "small prey that is out of reach doesn't make up for big prey at home" {
  quarries = [Quarry { home: :plains, build: :heavy }, Quarry { home: :river, build: :tiny }]
  lion = Life {
    home: :plains,
    bed: :plains,
    parts: [:legs],
    menu: :prey(Noun.guess("beast"), quarries),
  }

  expect hardships(lion) == [:prey_is_too_big]
  expect hardships(Life { ..lion, parts: [:legs, each(:fangs, :hump)] }) == []
}
