// Splits what a sentence says of its subject into phrases, each with a verb and an object.
import ./denials
import ./english { Noun }
import ./lexicon {
  Verb, calls_for_verb, denies, is_auxiliary, is_denial, is_joiner, is_place_preposition,
  is_pronoun, is_relative, verb_of,
}
import ./manners
import ./misreadings { Misreading }
import ./nature { Build }
import ./vocabulary
import ./wording

// What one part of a sentence says, as in "and has no" and "wings".
pub data Phrase {
  lead: [Text],  // The words before the object.
  verb: Verb,
  has_verb: Bool,  // If not, `verb` is that of an earlier phrase.
  is_denied: Bool,
  object: List<Text>,
  is_set_off: Bool = false,       // By a comma or an "and" before the lead, as in "and that has".
  more_manners: List<Text> = [],  // "Fast", in "can fly high and fast".
}

// "Fly" is a verb in "birds fly", and not in "a fruit fly is an insect".
pub fn starts_act(rest: [Text]) -> Bool {
  word = rest.first() else return false
  size = if manners.ends_in_manner(rest.first_items(2)) { 2 } else { 1 }
  is_alone =
    rest[size..] is [] | ["and" | "but" | "or" | "nor", ..] or is_place_preposition(rest[1])
  vocabulary.trick(word) is not none or vocabulary.implied_part(word) is not none and is_alone
}

pub fn starts_predicate(rest: [Text]) -> Bool {
  word = rest[0]
  starts_act(rest) or verb_of(word) is not none or is_auxiliary(word) or is_denial(word)
}

// Whether the words can't be a verb and its object. "Bright yellow" looks just like "gather
// pollen".
fn is_plain_quality(object: [Text]) -> Bool {
  object.filter(word => not lexicon.is_degree(word)) is [] | [_] | [_, "of", ..]
}

// No verb follows a bare "not", so "and not bright yellow" is a quality.
pub fn Phrase.may_hide_verb(self) -> Bool {
  @verb == :be
    and not @has_verb
    and (not @is_denied or @lead.has("never"))
    and not is_plain_quality(@object)
}

// Whether "and OBJECT" is understood after an earlier object of "be" or "have", with no verb.
pub fn can_share_verb(verb: Str, follows_ability: Bool, object: Str) -> Bool {
  words = wording.words("and {object}")
  previous = if follows_ability { some(Verb.act) } else { verb_of(verb) }
  alone = phrase(words, previous) catch _ { return false }
  alone.lead.has("able") or alone.verb == verb_of(verb) and not alone.may_hide_verb()
}

// For "a bird far too heavy to fly", returns "a bird" and the build.
fn excess_in(words: [Text]) -> (List<Text>, Build)? {
  at = try words.find("too")
  [_, word, "to", ..] = words[at..] else return none
  build = try vocabulary.build(word)
  if words[..at] is ["a", "little"] { return ([], build) }
  (words[..at].filter(other => not lexicon.is_degree(other)), build)
}

pub fn Phrase.excess(self) -> (List<Text>, Build)? {
  if @verb == :be { excess_in(@object) } else { none }
}

// Splits a predicate at each joiner. A phrase that has no verb takes the one before it.
pub fn split(predicate: [Text]) -> List<Phrase> {
  var found = List<Phrase>(), start = 0
  for end in 1..=predicate.size {
    next = predicate.get(end)
    if next is some(word) and not is_joiner(word) and word is not ("with" | "without") { continue }
    words = predicate[start..end]
    if next is some("with" | "without") and excess_in(words) is not none { continue }
    is_set_off = predicate[..start] is [.., "and" | "but"]
    start = end
    if words is [only] and is_joiner(only) and only is not ("or" | "nor") { continue }
    if found.last() is some(before) and manners.adds_manner(before, predicate[..end]) {
      found[found.size - 1].more_manners.push(predicate[end - 1])
      continue
    }

    previous = found.last().map(before => before.verb_for(words[0]))
    found.push(Phrase { ..phrase(words, previous), is_set_off })
    manners.share_act(edit found)
    denials.carry_over(edit found, words[0])
  }

  denials.check_reasons_and_losses(found)
  if found.any(said => has_own_subject(said.object)) { fail Misreading.second_subject }
  found
}

fn ends_in_plural(words: [Text]) -> Bool {
  words is [.., last] and Noun.from_many(last) is not none
}

fn ends_in_singular(words: [Text]) -> Bool { words is [.., "a" | "an" | "the" | "every", _] }

// Whether the words are a sentence, as "fish have fins" is after "birds have wings and".
fn has_own_subject(words: [Text]) -> Bool {
  for at in 1..words.size {
    (before, word) = (words[..at], words[at])
    if before is [.., "to"] or word is "with" | "without" { continue }

    // Other verbs may be nouns, as in "big nests" or "a loud roar", so they need a subject.
    is_only_verb = verb_of(word) is some(:be | :have) or is_auxiliary(word) and at < words.size - 1
    has_subject = ends_in_plural(before)
      or is_pronoun(before[at - 1])
      or ends_in_singular(before) and word.ends_with("s")
    if is_only_verb or has_subject and starts_predicate(words[at..]) { return true }
  }

  false
}

// Whether the last phrase may be about the object before it and not the subject, as it is in "cats
// eat birds that have wings" or "cats eat birds with wings".
pub fn may_describe_object(said: [Phrase]) -> Bool {
  [before, last] = said.last_items(2) else return false
  opening = last.lead.first() else return false
  earlier = said[..said.size - 1]
  if opening is "with" | "without" {
    has_noun = ends_in_plural(before.object) or ends_in_singular(before.object)
    takes_noun = before.verb == :eat or before.verb is :be | :act and before.object.size > 1
    return has_noun
      and takes_noun
      and not last.is_set_off
      and last.object[0] is not ("their" | "its")
  }

  if not is_relative(opening) { return false }

  // "A beast that eats birds and that has fur" carries on the earlier clause.
  if last.is_set_off and earlier.any(other => other.lead.first() == opening) { return false }

  // In "a beast with stripes that eats grass", stripes don't eat, and they couldn't say "is"
  // either.
  follows_with = earlier.last_where(other => other.has_verb)?.lead is some(["with" | "without", ..])
  fits_thing = last.verb is :be | :have
    and not (ends_in_plural(before.object) and last.lead.any(word => word is "is" | "has"))
  not follows_with or fits_thing
}

// The verb for a following phrase that has none. It's "be" in "are pink, able to sing and shy".
fn Phrase.verb_for(self, joiner: Str) -> Verb {
  shares_be = @lead.has("able") and @lead.all(word => verb_of(word) is none)
  if shares_be and joiner is not ("or" | "nor") { :be } else { @verb }
}

fn phrase(words: [Text], previous: Verb?) -> Phrase {
  var verb: Verb? = none, is_denied = false, at = 0
  while at < words.size {
    word = words[at]
    if denies(word) { is_denied = true }
    if verb is none and verb_of(word) is some(spoken) {
      verb = spoken
    } else if not (is_joiner(word)
        or is_auxiliary(word)
        or is_pronoun(word)
        or is_denial(word)
        or word == "longer" and is_denied) {
      break
    }

    at += 1
  }

  is_able = (verb else :be) == :be and words[at..] is ["able", "to", ..]
  if is_able { at += 2 }
  lead = words[..at]
  denials.check_position(lead, words[at..])

  object = if is_denied or words[0] is "or" | "nor" {
    without_emphasis(words[at..])
  } else {
    copy words[at..]
  }

  is_quality = object is [word] and vocabulary.part_for_quality(word) is not none
    or object is ["too", _, "to", ..]
  if is_able or verb is none and not is_quality and (lead.has("can") or starts_act(object)) {
    verb = :act
  }

  unknown = Misreading.unknown_phrase(words.join(" ").trim_prefix("and "))
  if object.is_empty() or verb is none and is_relative(words[0]) { fail unknown }
  implied: Verb? = if is_quality { :be } else { previous }
  if verb is none
      and implied is some(other)
      and other != :act
      and lead.any(word => calls_for_verb(word)) {
    fail Misreading.unknown_verb(object.join(" "))
  }

  Phrase {
    lead,
    verb: verb else implied else fail unknown,
    has_verb: verb is not none,
    is_denied,
    object,
  }
}

// To deny "any wings at all" is to deny wings.
fn without_emphasis(object: [Text]) -> List<Text> {
  has_tag = object.last_items(2) is ["at", "all"] | ["any", "more" | "longer"]
  object[..if has_tag { object.size - 2 } else { object.size }].filter(
    word => not lexicon.stresses_denial(word)
  )
}
