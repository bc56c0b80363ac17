// Splits what a sentence says of its subject into phrases, each with a verb and an object.
import ./denials { hidden_denial, parts_named }
import ./english { Noun }
import ./lexicon {
  Verb, calls_for_verb, denies, is_auxiliary, is_denial, is_joiner, is_place_preposition,
  is_pronoun, is_relative, verb_of,
}
import ./misreadings { Misreading }
import ./nature { Build }
import ./traits { Quirk }
import ./vocabulary
import ./wording

// What one part of a sentence says, as in "and has no" and "wings".
pub data Phrase {
  lead: [Text],  // The words before the object.
  verb: Verb,
  has_verb: Bool,  // If not, `verb` is that of an earlier phrase.
  is_denied: Bool,
  object: List<Text>,
  is_set_off: Bool = false,       // By a comma or an "and" before the lead, as in "and that has".
  more_manners: List<Text> = [],  // "Fast", in "can fly high and fast".
}

// In "fins not wings" or "fins instead of wings", the denial is where no phrase can have one.
fn hides_denial(object: [Text]) -> Bool {
  object is ["lost" | "missing", _, ..]
    or object.any(word => is_denial(word) or lexicon.is_roundabout_denial(word))
    or object.find_where(word => lexicon.hints_at_sparing(word)) is some(at)
      and is_sweeping(object[..at])
    or ["in place of", "in the place of", "as opposed to"].any(
      words => " {object.join(" ")} ".contains(" {words} ")
    )
}

// "Have all lost their legs" does, and "have a lost look" doesn't.
fn Phrase.tells_of_loss(self) -> Bool {
  is_for_show =
    @object is ["a" | "an", ..] and not @object.has("of") and parts_named(@object).is_empty()
  @verb == :have and @object.any(word => lexicon.is_loss(word)) and not is_for_show
}

// Whether the words are like "anything" or "every trick", from which something may be left out.
fn is_sweeping(words: [Text]) -> Bool {
  words.any(word => word is "anything" | "everything")
    or words is [.., "all" | "else" | "things" | "parts"] | [.., "every" | "any", _]
}

// Whether "but" denies the last phrase, as it does in "can do anything but fly".
fn is_left_out(before: Phrase, last: Phrase) -> Bool {
  last.lead is ["but"] | ["but", "be"] | ["but", "able", "to"]
    and is_sweeping(before.object)
    and not before.is_denied
    and before.verb != :eat
}

// A denial with a reason or a condition, as in "cannot fly because they are heavy", would be taken
// whole for a trait of its own, or for the last thing that it names.
fn has_clause(object: [Text]) -> Bool { object.any(word => lexicon.begins_clause(word)) }

// "Fly" is a verb in "birds fly", and not in "a fruit fly is an insect".
fn starts_act(rest: [Text]) -> Bool {
  word = rest.first() else return false
  size = if vocabulary.ends_in_manner(rest.first_items(2)) { 2 } else { 1 }
  is_alone =
    rest[size..] is [] | ["and" | "but" | "or" | "nor", ..] or is_place_preposition(rest[1])
  vocabulary.trick(word) is not none or vocabulary.implied_part(word) is not none and is_alone
}

pub fn starts_predicate(rest: [Text]) -> Bool {
  word = rest[0]
  starts_act(rest) or verb_of(word) is not none or is_auxiliary(word) or is_denial(word)
}

// Whether the words can't be a verb and its object. "Bright yellow" looks just like "gather
// pollen".
fn is_plain_quality(object: [Text]) -> Bool {
  object.filter(word => not lexicon.is_degree(word)) is [] | [_] | [_, "of", ..]
}

// No verb follows a bare "not", so "and not bright yellow" is a quality.
pub fn Phrase.may_hide_verb(self) -> Bool {
  @verb == :be
    and not @has_verb
    and (not @is_denied or @lead.has("never"))
    and not is_plain_quality(@object)
}

// Whether "and OBJECT" is understood after an earlier object of "be" or "have", with no verb.
pub fn can_share_verb(verb: Str, earlier: Str, object: Str) -> Bool {
  words = wording.words("and {object}")
  previous = if earlier.trim_prefix("not ").starts_with("able to ") {
    some(Verb.act)
  } else {
    verb_of(verb)
  }

  alone = phrase(words, previous) catch _ { return false }
  alone.lead.has("able") or alone.verb == verb_of(verb) and not alone.may_hide_verb()
}

// For "a bird far too heavy to fly", returns "a bird" and the build.
fn excess_in(words: [Text]) -> (List<Text>, Build)? {
  at = try words.find("too")
  [_, word, "to", ..] = words[at..] else return none
  build = try vocabulary.build(word)
  if words[..at] is ["a", "little"] { return ([], build) }
  (words[..at].filter(other => not lexicon.is_degree(other)), build)
}

pub fn Phrase.excess(self) -> (List<Text>, Build)? {
  if @verb == :be { excess_in(@object) } else { none }
}

// Splits a predicate at each joiner. A phrase that has no verb takes the one before it.
pub fn split(predicate: [Text]) -> List<Phrase> {
  var found = List<Phrase>(), start = 0
  for end in 1..=predicate.size {
    next = predicate.get(end)
    if next is some(word) and not is_joiner(word) and word is not ("with" | "without") { continue }
    words = predicate[start..end]
    if next is some("with" | "without") and excess_in(words) is not none { continue }
    is_set_off = predicate[..start] is [.., "and" | "but"]
    start = end
    if words is [only] and is_joiner(only) and only is not ("or" | "nor") { continue }
    if found.last() is some(before) and adds_manner(before, predicate[..end]) {
      found[found.size - 1].more_manners.push(predicate[end - 1])
      continue
    }

    previous = found.last().map(before => before.verb_for(words[0]))
    found.push(Phrase { ..phrase(words, previous), is_set_off })
    share_act(edit found)
    if words[0] is "or" | "nor" { close_list(edit found) } else { extend_denial(edit found) }
  }

  if found.any(said => said.is_denied and has_clause(said.object) or said.tells_of_loss()) {
    fail Misreading.stray_denial
  }

  if found.any(said => has_own_subject(said.object)) { fail Misreading.second_subject }
  found
}

// Whether the words end in a further manner of the act before, as "can fly high and fast" does.
fn adds_manner(before: Phrase, words: [Text]) -> Bool {
  has_act = before.verb == :act
    or before.excess() is not none
    or before.object.any(word => lexicon.means_able(word))
  if before.is_denied or not has_act or words is not [.., "and", _] { return false }
  words.find_last_where(word => word != "and" and not lexicon.is_manner(word)) is some(act)
    and vocabulary.ends_in_manner(words.first_items(act + 2))
}

// The last phrase stands for "run far" in "cannot run fast or far".
fn share_act(edit found: List<Phrase>) {
  [before, last] = found.last_items(2) else return
  if last.has_verb or before.manners().is_empty() { return }
  if last.object is [how] and lexicon.is_manner(how) {
    found[found.size - 1].object = vocabulary.without_manner(before.object) + last.object
  }
}

// The manners of an act that the phrase gives or denies, each on one topic however it's worded.
// "Flies high and far" has "able to fly high" and "able to fly far".
pub fn Phrase.manners(self) -> List<Quirk> {
  [.., act, how] = @object else return []
  is_allowed = @verb == :be
    and @excess() is none
    and @object is [.., leave, "to", _, _]
    and lexicon.means_able(leave)
  is_act = @verb == :act and @object.size == 2 or is_allowed
  if not (is_act and vocabulary.ends_in_manner(@object)) { return [] }
  ([how] + @more_manners).map(manner => Quirk.being("able to {Noun.guess(act).one} {manner}"))
}

fn ends_in_plural(words: [Text]) -> Bool {
  words is [.., last] and Noun.from_many(last) is not none
}

fn ends_in_singular(words: [Text]) -> Bool { words is [.., "a" | "an" | "the" | "every", _] }

// Whether the words are a sentence, as "fish have fins" is after "birds have wings and".
fn has_own_subject(words: [Text]) -> Bool {
  for at in 1..words.size {
    (before, word) = (words[..at], words[at])
    if before is [.., "to"] or word is "with" | "without" { continue }

    // Other verbs may be nouns, as in "big nests" or "a loud roar", so they need a subject.
    is_only_verb = verb_of(word) is some(:be | :have) or is_auxiliary(word) and at < words.size - 1
    has_subject = ends_in_plural(before)
      or is_pronoun(before[at - 1])
      or ends_in_singular(before) and word.ends_with("s")
    if is_only_verb or has_subject and starts_predicate(words[at..]) { return true }
  }

  false
}

// Whether the last phrase may be about the object before it and not the subject, as it is in "cats
// eat birds that have wings" or "cats eat birds with wings".
pub fn may_describe_object(said: [Phrase]) -> Bool {
  [before, last] = said.last_items(2) else return false
  opening = last.lead.first() else return false
  earlier = said[..said.size - 1]
  if opening is "with" | "without" {
    has_noun = ends_in_plural(before.object) or ends_in_singular(before.object)
    takes_noun = before.verb == :eat or before.verb is :be | :act and before.object.size > 1
    return has_noun
      and takes_noun
      and not last.is_set_off
      and last.object[0] is not ("their" | "its")
  }

  if not is_relative(opening) { return false }

  // "A beast that eats birds and that has fur" carries on the earlier clause.
  if last.is_set_off and earlier.any(other => other.lead.first() == opening) { return false }

  // In "a beast with stripes that eats grass", stripes don't eat, and they couldn't say "is"
  // either.
  follows_with = earlier.last_where(other => other.has_verb)?.lead is some(["with" | "without", ..])
  fits_thing = last.verb is :be | :have
    and not (ends_in_plural(before.object) and last.lead.any(word => word is "is" | "has"))
  not follows_with or fits_thing
}

// Whether the last phrase may say when a quality holds, as it does in "are helpless without gills".
pub fn may_be_condition(said: [Phrase]) -> Bool {
  [before, last] = said.last_items(2) else return false
  before.verb == :be and last.lead is ["without", ..] and not last.is_set_off
}

// The verb for a following phrase that has none. It's "be" in "are pink, able to sing and shy".
fn Phrase.verb_for(self, joiner: Str) -> Verb {
  shares_be = @lead.has("able") and @lead.all(word => verb_of(word) is none)
  if shares_be and joiner is not ("or" | "nor") { :be } else { @verb }
}

fn phrase(words: [Text], previous: Verb?) -> Phrase {
  var verb: Verb? = none, is_denied = false, at = 0
  while at < words.size {
    word = words[at]
    if denies(word) { is_denied = true }
    if verb is none and verb_of(word) is some(spoken) {
      verb = spoken
    } else if not (is_joiner(word)
        or is_auxiliary(word)
        or is_pronoun(word)
        or is_denial(word)
        or word == "longer" and is_denied) {
      break
    }

    at += 1
  }

  is_able = (verb else :be) == :be and words[at..] is ["able", "to", ..]
  if is_able { at += 2 }
  lead = words[..at]
  if hides_denial(words[at..]) or lead.count(word => denies(word)) > 1 {
    fail Misreading.stray_denial
  }

  object = if is_denied or words[0] is "or" | "nor" {
    without_emphasis(words[at..])
  } else {
    copy words[at..]
  }

  is_quality = object is [word] and vocabulary.part_for_quality(word) is not none
    or object is ["too", _, "to", ..]
  if is_able or verb is none and not is_quality and (lead.has("can") or starts_act(object)) {
    verb = :act
  }

  unknown = Misreading.unknown_phrase(words.join(" ").trim_prefix("and "))
  if object.is_empty() or verb is none and is_relative(words[0]) { fail unknown }
  implied: Verb? = if is_quality { :be } else { previous }
  if verb is none
      and implied is some(other)
      and other != :act
      and lead.any(word => calls_for_verb(word)) {
    fail Misreading.unknown_verb(object.join(" "))
  }

  Phrase {
    lead,
    verb: verb else implied else fail unknown,
    has_verb: verb is not none,
    is_denied,
    object,
  }
}

// To deny "any wings at all" is to deny wings.
fn without_emphasis(object: [Text]) -> List<Text> {
  has_tag = object.last_items(2) is ["at", "all"] | ["any", "more" | "longer"]
  object[..if has_tag { object.size - 2 } else { object.size }].filter(
    word => not lexicon.stresses_denial(word)
  )
}

// Whether this is like "do not have legs", which another verb may follow, and not "have no legs".
fn Phrase.denies_verb(self) -> Bool {
  denial = @lead.find_where(word => denies(word)) else return false
  @verb == :act or @lead[denial..].any(word => verb_of(word) is not none)
}

// The last phrase begins with "or" or "nor", and so ends a list that runs back to the last denial.
// The rest of a list such as "too heavy to fly or swim" says nothing, and is dropped.
fn close_list(edit found: List<Phrase>) {
  last = found.size - 1
  head = found[..last].find_last_where(
    other => other.lead.any(word => denies(word)) or other.excess() is not none
  ) else fail Misreading.undenied_or

  is_excess = found[head].excess() is not none
  is_list_of_verbs =
    (is_excess or found[head].denies_verb()) and (found[last].has_verb or found[last].verb == :act)
  for edit item in found[head + 1..] {
    if not item.can_be_listed(is_list_of_verbs) { fail Misreading.undenied_or }

    // "Too heavy to fly, nor can they swim" denies something, so it mustn't be dropped.
    has_own_denial = item.lead is ["nor", _, ..] or item.lead.any(word => denies(word))
    if is_excess and has_own_denial { fail Misreading.stray_denial }
    item.is_denied = true
  }

  if is_excess { found.truncate(head + 1) }
}

// "But", "with" and "and can" start afresh, so that no earlier denial reaches past them.
fn Phrase.can_be_listed(self, is_list_of_verbs: Bool) -> Bool {
  match @lead {
    ["nor", ..] | ["and" | "or", "able", "to"] => true
    ["and" | "or", ..] =>
      not @lead.any(word => calls_for_verb(word)) and (is_list_of_verbs or not @has_verb)
    else => false
  }
}

// An "and" usually ends a denial. It doesn't in "do not have legs and wings", "without legs and
// wings" or "too heavy to fly and swim".
fn extend_denial(edit found: List<Phrase>) {
  [before, last] = found.last_items(2) else return

  // The last phrase may belong to the denial in "not covered with fur", "cannot breathe without
  // gills", "no legs with spots" or "cannot fly, because they are heavy".
  begins_clause = has_clause(last.object[..1]) or last.object is [_, "they", ..]
  may_continue = begins_clause
    or last.lead is ["with" | "without"] and not (before.verb == :have and last.is_set_off)
    or last.lead is ["with", "no"] and not last.is_set_off
  if before.is_denied and may_continue or is_left_out(before, last) { fail Misreading.stray_denial }

  is_listed = last.lead is ["and"]
  if before.excess() is not none {
    is_infinitive = last.verb == :act
      and vocabulary.without_manner(last.object) is [act]
      and not act.ends_with("s")
    if is_listed and is_infinitive { _ = found.pop() }
  } else if before.verb == :have
      and before.denies_verb()
      and is_listed
      and not last.has_verb
      and last.object is not ["just", ..] {
    found[found.size - 1] = Phrase { ..before, object: last.object }
  }
}

// Whether the last phrase may be meant as part of the denial before it, as in "no arms and legs".
pub fn may_share_denial(said: [Phrase]) -> Bool {
  [before, last] = said.last_items(2) else return false
  before.is_denied
    and last.lead is ["and", ..]
    and last.object is not ["a" | "an" | "just", ..]
    and not last.has_denial()
    and not last.has_own_verb(before)
}

// "Flightless" has one, and "useless wings" hasn't.
fn Phrase.has_denial(self) -> Bool {
  quality = @object.filter(word => not lexicon.is_degree(word))
  @is_denied or @verb == :be and quality is [word] and hidden_denial(word) is not none
}

// "Swim" is a verb of its own in "have no legs and swim", and only an item in "cannot fly and
// swim".
fn Phrase.has_own_verb(self, before: Phrase) -> Bool {
  if @lead.any(word => calls_for_verb(word) or verb_of(word) is not none) { return true }
  if @lead.has("able") { return before.verb != :be }
  if not @has_verb { return false }
  act = before.act() else return true
  is_singular_act(@object[0]) and not is_singular_act(act)
}

fn is_singular_act(word: Text) -> Bool { word.ends_with("s") and starts_act([word]) }

// "Fly", in "cannot fly far" or "are not allowed to fly".
fn Phrase.act(self) -> Text? {
  if @verb == :act { return @object[0] }
  for at in 1..@object.size {
    [word, "to", act, ..] = @object[at - 1..] else continue
    if lexicon.means_able(word) or starts_act([act]) { return act }
  }

  none
}
