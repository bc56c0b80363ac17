// Splits what a sentence says of its subject into phrases, each with a verb and an object.
import ./grammar { Misreading }
import ./vocabulary

// An `act` is something that a creature can do, such as "fly" or "lay eggs".
pub type Verb = be | have | live | sleep | eat | act

// What one part of a sentence says, as in "has" and "no wings".
pub data Phrase { verb: Verb, is_denied: Bool, object: [Text] }

pub fn verb_of(word: Str) -> Verb? {
  match word {
    "is" | "are" | "be" => :be
    "has" | "have" | "with" | "without" => :have
    "live" | "lives" | "dwell" | "dwells" => :live
    "sleep" | "sleeps" | "rest" | "rests" | "roost" | "roosts" | "nest" | "nests" => :sleep
    "eat" | "eats" | "hunt" | "hunts" => :eat
    else => none
  }
}

fn is_auxiliary(word: Str) -> Bool {
  word is "shall" | "will" | "must" | "may" | "should" | "can" | "do" | "does" | "also" | "now"
}

pub fn is_denial(word: Str) -> Bool { word is "not" | "never" | "no" }

pub fn is_joiner(word: Str) -> Bool { word is "and" | "but" | "that" | "which" | "who" }

pub fn is_preposition(word: Str) -> Bool { word is "in" | "on" | "at" | "among" | "under" }

// "Fly" is a verb in "birds fly", and not in "a fruit fly is an insect".
fn starts_act(rest: [Text]) -> Bool {
  word = rest.first() else return false
  is_alone = rest.size == 1 or rest[1] is "and" | "but" or is_preposition(rest[1])
  vocabulary.trick(word) is not none or vocabulary.implied_part(word) is not none and is_alone
}

pub fn starts_predicate(rest: [Text]) -> Bool {
  word = rest[0]
  starts_act(rest) or verb_of(word) is not none or is_auxiliary(word) or is_denial(word)
}

// Splits a predicate at each joiner. A phrase that has no verb takes the one before it.
pub fn split(predicate: [Text]) -> List<Phrase> {
  var found = List<Phrase>(), start = 0
  for end in 1..=predicate.size {
    next = predicate.get(end)
    if next is some(word) and not is_joiner(word) and word is not ("with" | "without") { continue }
    words = predicate[start..end]
    start = end
    if words is [only] and is_joiner(only) { continue }
    found.push(phrase(words, found.last()?.verb))
  }

  found
}

fn phrase(words: [Text], previous: Verb?) -> Phrase {
  var verb: Verb? = none, is_denied = false, at = 0
  while at < words.size {
    word = words[at]
    if is_denial(word) or word == "without" { is_denied = true }
    if verb is none and verb_of(word) is some(spoken) {
      verb = spoken
    } else if not (is_joiner(word)
        or is_auxiliary(word)
        or is_denial(word)
        or word == "longer" and is_denied) {
      break
    }

    at += 1
  }

  is_able = verb == :be and words[at..] is ["able", "to", ..]
  object = words[if is_able { at + 2 } else { at }..]
  if is_able or verb is none and (words[..at].has("can") or starts_act(object)) { verb = :act }
  unknown = Misreading.unknown_phrase(words.join(" ").trim_prefix("and "))
  if object.is_empty() or verb is none and words[0] is "that" | "which" | "who" { fail unknown }
  Phrase { verb: verb else previous else fail unknown, is_denied, object }
}
