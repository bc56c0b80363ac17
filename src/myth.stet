// Tells the chronicle as a creation myth.
import ./census { Census }
import ./chronicle { Chronicle, Event }
import ./english { series, short_series }
import ./page { Page }
import ./petitions { docket }
import ./tales { tales }
import ./world { World }

// A morning of decrees, and the evening of petitions that followed it.
type Day {
  sayings: List<Text> = [],
  callers: Set<Text> = Set(),
  granted: Int = 0,
  refused: Int = 0,
}

fn Day.add(edit self, world: World, event: Event) {
  match event {
    :spoken(decree) => @sayings.push(decree.text())
    :wonder(thing) => @sayings.push("Let there be {thing}")
    :repealed(position) => @sayings.push(world.decrees[position].retraction())
    :granted(_, _) => @granted += 1
    :refused(_) => @refused += 1
  }

  if event is :granted(hearing, _) | :refused(hearing) {
    _ = @callers.add(world.name(hearing.kind()).many)
  }
}

fn days(chronicle: Chronicle) -> List<Day> {
  var found = List<Day>()
  for event in chronicle.events {
    is_evening = found.last() is some(day) and day.callers.size > 0
    if found.is_empty() or is_evening and event is :spoken(_) | :wonder(_) | :repealed(_) {
      found.push(Day {})
    }

    found[found.size - 1].add(chronicle.world, event)
  }

  found
}

const ordinals: List<Text> = ["first", "second", "third", "fourth", "fifth", "sixth", "seventh"]

const verdicts: List<Text> = [
  "And it was so, and that was the trouble.",
  "And it seemed simple enough at the time.",
  "And the Maker foresaw no difficulty.",
]

fn Day.text(self, number: Size) -> Text {
  date = if ordinals.get(number) is some(ordinal) {
    "the {ordinal} day"
  } else {
    "day {number + 1}"
  }

  morning = "On {date} the Maker said, \"{@sayings.join(". ")}.\""
  if @callers.size == 0 { return "{morning} And it was so." }

  var answers = List<Text>()
  if @granted > 0 {
    answers.push("made {@granted.with_noun("exception", "exceptions")}")
  }

  if @refused > 0 {
    answers.push("turned down {@refused.with_noun("petition", "petitions")}")
  }

  "{morning} {verdicts[number % verdicts.size]} That evening the {short_series(@callers.keys())} "
    + "came to the gate, and the Maker {series(answers)}."
}

fn ending(census: Census) -> Str {
  if census.world.tree.kinds().all(kind => census.life(kind) is none) {
    "Nothing lives there to this day, and there have been no complaints."
  } else if docket(census).is_empty() {
    "At last all that lived could move, eat and rest, and the Maker rested too."
  } else {
    "Then the Maker rested, with the shutters closed."
  }
}

pub fn tell(edit page: Page, chronicle: Chronicle) {
  page.say("HOW THINGS CAME TO BE AS THEY ARE")
  page.gap()
  page.say("In the beginning there was a cloud of dust, and a Maker who disliked detail.")
  for number, day in days(chronicle) {
    page.gap()
    page.say(day.text(number))
  }

  census = Census.new(chronicle.world)
  page.gap()
  page.say(ending(census))
  for tale in tales(census, chronicle) {
    for paragraph in [tale.title, tale.story, tale.moral] {
      page.gap()
      page.say(paragraph)
    }
  }
}
