// A manner says how an act is done, as "fast" does in "run fast". To give one gives the act's part
// and lifts any denial of that manner. To deny one is for show, and leaves the part.
import ./decrees { Decree }
import ./english { Noun }
import ./lexicon { is_manner }
import ./phrases { Phrase }
import ./predicates
import ./traits { Quirk, Trait }
import ./vocabulary

// Whether the words end in an act that stands for a part, and how it's done, as in "run fast".
pub fn ends_in_manner(phrase: [Text]) -> Bool {
  phrase is [.., act, manner]
    and is_manner(manner)
    and vocabulary.implied_part(act) is not none
    and vocabulary.part_for_quality(act) is none
}

pub fn without_manner(phrase: [Text]) -> [Text] {
  if ends_in_manner(phrase) { phrase[..phrase.size - 1] } else { phrase }
}

// Whether the words end in a further manner of the act before, as "can fly high and fast" does.
pub fn adds_manner(before: Phrase, words: [Text]) -> Bool {
  has_act = before.verb == :act
    or before.excess() is not none
    or before.object.any(word => lexicon.means_able(word))
  if before.is_denied or not has_act or words is not [.., "and", _] { return false }
  words.find_last_where(word => word != "and" and not is_manner(word)) is some(act)
    and ends_in_manner(words.first_items(act + 2))
}

// The last phrase stands for "run far" in "cannot run fast or far".
pub fn share_act(edit found: List<Phrase>) {
  [before, last] = found.last_items(2) else return
  if last.has_verb or manners_in(before).is_empty() { return }
  if last.object is [how] and is_manner(how) {
    found[found.size - 1].object = without_manner(before.object) + last.object
  }
}

// The manners of an act that the phrase gives or denies, each on one topic however it's worded.
// "Flies high and far" has "able to fly high" and "able to fly far".
fn manners_in(phrase: Phrase) -> List<Quirk> {
  [.., act, how] = phrase.object else return []
  is_allowed = phrase.verb == :be
    and phrase.excess() is none
    and phrase.object is [.., word, "to", _, _]
    and lexicon.means_able(word)
  is_act = phrase.verb == :act and phrase.object.size == 2 or is_allowed
  if not (is_act and ends_in_manner(phrase.object)) { return [] }
  ([how] + phrase.more_manners).map(manner => Quirk.ability("{Noun.guess(act).one} {manner}"))
}

// What a phrase that ends in a manner gives or denies at once. Any other phrase gives none.
pub fn trait_in(phrase: Phrase) -> Trait? {
  if not ends_in_manner(phrase.object) { return none }
  if phrase.is_denied {
    return if manners_in(phrase) is [quirk] { :quirk(quirk, false) } else { none }
  }

  words = without_manner(phrase.object)
  is_act = phrase.verb == :act and words.size == 1
    or phrase.verb == :be and predicates.quality_word(words) is not none
  if is_act {
    :part(try vocabulary.implied_part(words[words.size - 1]), true)
  } else {
    none
  }
}

// Whether a denial leaves the act itself, as "cannot fly well" does. So does "cannot jump high",
// though jumping stands for no part.
pub fn denies_only_manner(denied: Phrase) -> Bool {
  denied.verb == :act and denied.object is [_, how] and is_manner(how)
    or not manners_in(denied).is_empty()
}

// Has "can fly far" lift any "cannot fly far", even one that is yet to be spoken.
pub fn lift_denials(edit decree: Decree, said: [Phrase]) {
  for quirk in said.flat_map(phrase => manners_in(phrase)) {
    if not decree.traits.has(:quirk(quirk, false)) { _ = decree.traits.push_unique(:lifted(quirk)) }
  }
}
