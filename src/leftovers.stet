// Finds a trait that a denial speaks of and fails to take away, as "no stripes" does "black
// stripes". It goes by the words alone, so it also catches a denial that the grammar has misread.
import ./english { Noun }
import ./lexicon { Verb, without_article }
import ./manners
import ./nature { Part }
import ./phrases { Phrase }
import ./traits { Trait }
import ./vocabulary
import ./wording

pub data Denial { verb: Verb, words: List<Text> }

// To be "not striped" is also to have no stripes.
pub fn denials_in(phrase: Phrase) -> List<Denial> {
  var found = spoken_denials(phrase)
  for denial in copy found {
    [word] = denial.words else continue
    if denial.verb != :be { continue }
    found += things_behind(word).map(thing => Denial { verb: :have, words: [thing] })
  }

  found
}

// The nouns that an adjective such as "striped", "clawed" or "spotted" may have been made from.
fn things_behind(adjective: Str) -> List<Text> {
  stem = adjective.strip_suffix("ed") else return []
  if stem.size < 3 { return [] }
  var things: List<Text> = [stem, "{stem}e"]
  if stem.bytes is [.., before, last] and before == last {
    things.push(stem.first_bytes(stem.size - 1))
  }

  things
}

// What a phrase denies outright, and by words such as "stripeless", "non-toxic" or "free of".
fn spoken_denials(phrase: Phrase) -> List<Denial> {
  words = phrase.excess()?.0 else phrase.object
  if phrase.is_denied {
    if words.is_empty() or manners.denies_only_manner(phrase) { return [] }
    return [Denial { verb: phrase.verb, words }]
  }

  if phrase.verb is not (:be | :have) { return [] }
  var found = words.filter_map(word => denial_by_affix(word))
  if phrase.verb == :be and thing_lost(words) is some(thing) {
    found.push(Denial { verb: :have, words: thing })
  }

  found
}

// "Legs", in "all missing legs", "free of legs" or "leg free".
fn thing_lost(words: [Text]) -> [Text]? {
  if words is [_, .., "free"] { return words[..words.size - 1] }
  for at in 1..words.size {
    if lexicon.is_loss(words[at - 1]) or words[..at] is [.., "free" | "far", "of" | "from"] {
      return words[at..]
    }
  }

  none
}

// What a word such as "stripeless", "venom-free" or "non-toxic" denies.
pub fn denial_by_affix(word: Str) -> Denial? {
  if (word.strip_suffix("less") else word.strip_suffix("-free")) is some(thing) and thing != "" {
    return Denial { verb: :have, words: [thing.trim_suffix("-")] }
  }

  quality = try (word.strip_prefix("non") else word.strip_prefix("un"))
  Denial { verb: :be, words: [quality.trim_prefix("-")] }
}

// The words in the singular and between spaces, so that `contains` matches only whole words.
fn gist(words: [Text]) -> Text {
  " {without_article(words).map(word => Noun.guess(word).one).join(" ")} "
}

pub fn parts_named(words: [Text]) -> List<Part> {
  var names = words + words.map(word => Noun.from_one(word).many)
  for end in 2..=words.size { names.push(words[end - 2..end].join(" ")) }
  names.filter_map(
    name => vocabulary.part(name)
      else vocabulary.implied_part(name)
      else vocabulary.part_for_activity(name)
  )
}

// Each verb that could give a part or a quirk, and the gist of what would follow it.
fn wordings_of(trait: Trait) -> List<(Verb, Text)> {
  said: List<(Verb, Text)> = match trait {
    :part(part, _) => [(:have, part.many)]
    :quirk(:having(thing), _) => [(:have, thing)]
    :quirk(:being(words) | :ability(words), _) => [(:be, words)]
    else => []
  }

  things = if trait is :quirk(quirk, _) and quirk is not :having(_) {
    things_behind(quirk.object())
  } else {
    []
  }

  (said + things.map(thing => (Verb.have, thing))).map(
    ((verb, text)) => (verb, gist(wording.words(text)))
  )
}

// Returns the first of the traits that a kind has kept which one of the denials speaks of.
pub fn left_in_place(denials: [Denial], kept: [Trait]) -> Trait? {
  wordings = kept.map(wordings_of)
  for denial in denials {
    denied = gist(denial.words)
    parts = parts_named(denial.words)
    is_thing = denial.verb == :have

    // "No big ears" is about that part, and leaves any other ears.
    is_one_part = vocabulary.part(without_article(denial.words).join(" ")) is not none
    for at, trait in kept {
      if trait is :part(part, _) and parts.has(part) { return trait }
      if trait is :build(build)
          and denial.verb == :be
          and denial.words.any(word => vocabulary.build(word) == build) {
        return trait
      }

      // "No pink feet" doesn't deny being pink, and nor does "not pink" deny having pink feet.
      for (verb, given) in wordings[at] {
        if denied.contains(given) and not is_one_part and (verb == :have or not is_thing) {
          return trait
        }

        if given.contains(denied) and (verb == :have) == is_thing { return trait }
      }
    }
  }

  none
}
