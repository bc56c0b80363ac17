// How far a denial reaches, and why one is turned down. A decree mustn't give or leave what it
// denies, or take anything else, so a denial that could be misread is turned down. The sections are
// in the order in which grammar.stet comes to them.
import ./decrees { Decree }
import ./english { Noun }
import ./family { Kind }
import ./leftovers { denial_by_affix, denials_in, left_in_place, parts_named }
import ./lexicon { calls_for_verb, denies, is_denial, verb_of }
import ./manners
import ./misreadings { Misreading }
import ./names { is_kind, is_plural_in, without_sort }
import ./nature { Build }
import ./parents { kind_start, names_kind }
import ./phrases { Phrase, starts_act }
import ./predicates { is_somewhere }
import ./vocabulary
import ./wording { find_suffix }
import ./world { World }

// While the predicate is split into phrases.

// A phrase may have one denial, before its object.
pub fn check_position(lead: [Text], object: [Text]) {
  if has_denial_inside(object) or lead.count(word => denies(word)) > 1 {
    fail Misreading.stray_denial
  }
}

// As in "fins not wings" or "fins instead of wings".
fn has_denial_inside(object: [Text]) -> Bool {
  object is ["lost" | "missing", _, ..]
    or object.any(word => is_denial(word) or lexicon.is_roundabout_denial(word))
    or object.find_where(word => lexicon.hints_at_sparing(word)) is some(at)
      and is_sweeping(object[..at])
    or ["in place of", "in the place of", "as opposed to"].any(
      words => " {object.join(" ")} ".contains(" {words} ")
    )
}

// Whether the words are like "anything" or "every trick", from which something may be left out.
fn is_sweeping(words: [Text]) -> Bool {
  words.any(word => word is "anything" | "everything")
    or words is [.., "all" | "else" | "things" | "parts"] | [.., "every" | "any", _]
}

// Settles whether an earlier denial covers the last phrase, which opens with the given word.
pub fn carry_over(edit found: List<Phrase>, opening: Str) {
  if opening is "or" | "nor" { return close_list(edit found) }
  check_continuation(found)
  extend_denial(edit found)
}

// The last phrase begins with "or" or "nor", and so ends a list that runs back to the last denial.
// The rest of a list such as "too heavy to fly or swim" says nothing, and is dropped.
fn close_list(edit found: List<Phrase>) {
  last = found.size - 1
  head = found[..last].find_last_where(
    other => other.lead.any(word => denies(word)) or other.excess() is not none
  ) else fail Misreading.undenied_or

  is_excess = found[head].excess() is not none
  is_list_of_verbs =
    (is_excess or denies_verb(found[head])) and (found[last].has_verb or found[last].verb == :act)
  for edit item in found[head + 1..] {
    if not can_be_listed(item, is_list_of_verbs) { fail Misreading.undenied_or }

    // "Too heavy to fly, nor can they swim" denies something, so it mustn't be dropped.
    has_own_denial = item.lead is ["nor", _, ..] or item.lead.any(word => denies(word))
    if is_excess and has_own_denial { fail Misreading.stray_denial }
    item.is_denied = true
  }

  if is_excess { found.truncate(head + 1) }
}

// "But", "with" and "and can" start afresh, so that no earlier denial reaches past them.
fn can_be_listed(phrase: Phrase, is_list_of_verbs: Bool) -> Bool {
  match phrase.lead {
    ["nor", ..] | ["and" | "or", "able", "to"] => true
    ["and" | "or", ..] => not phrase.lead.any(word => calls_for_verb(word))
      and (is_list_of_verbs or not phrase.has_verb)
    else => false
  }
}

// Whether this is like "do not have legs", which another verb may follow, and not "have no legs".
fn denies_verb(phrase: Phrase) -> Bool {
  denial = phrase.lead.find_where(word => denies(word)) else return false
  phrase.verb == :act or phrase.lead[denial..].any(word => verb_of(word) is not none)
}

// The last phrase may belong to the denial in "not covered with fur", "cannot breathe without
// gills", "no legs with spots" or "cannot fly, because they are heavy".
fn check_continuation(said: [Phrase]) {
  [before, last] = said.last_items(2) else return
  begins_clause = lexicon.begins_clause(last.object[0]) or last.object is [_, "they", ..]
  may_continue = begins_clause
    or last.lead is ["with" | "without"] and not (before.verb == :have and last.is_set_off)
    or last.lead is ["with", "no"] and not last.is_set_off
  if before.is_denied and may_continue or is_left_out(before, last) { fail Misreading.stray_denial }
}

// Whether "but" denies the last phrase, as it does in "can do anything but fly".
fn is_left_out(before: Phrase, last: Phrase) -> Bool {
  last.lead is ["but"] | ["but", "be"] | ["but", "able", "to"]
    and is_sweeping(before.object)
    and not before.is_denied
    and before.verb != :eat
}

// An "and" usually ends a denial. It doesn't in "do not have legs and wings", "without legs and
// wings" or "too heavy to fly and swim".
fn extend_denial(edit found: List<Phrase>) {
  [before, last] = found.last_items(2) else return
  is_listed = last.lead is ["and"]
  if before.excess() is not none {
    is_infinitive =
      last.verb == :act and manners.without_manner(last.object) is [act] and not act.ends_with("s")
    if is_listed and is_infinitive { _ = found.pop() }
  } else if before.verb == :have
      and denies_verb(before)
      and is_listed
      and not last.has_verb
      and last.object is not ["just", ..] {
    found[found.size - 1] = Phrase { ..before, object: last.object }
  }
}

// A denial with a reason or a condition, as in "cannot fly because they are heavy", would be taken
// whole for a trait of its own, or for the last thing that it names. A loss would give what was
// lost.
pub fn check_reasons_and_losses(said: [Phrase]) {
  for phrase in said {
    has_reason = phrase.is_denied and phrase.object.any(word => lexicon.begins_clause(word))
    if has_reason or tells_of_loss(phrase) { fail Misreading.stray_denial }
  }
}

// "Have all lost their legs" does, and "have a lost look" doesn't.
fn tells_of_loss(phrase: Phrase) -> Bool {
  is_for_show = phrase.object is ["a" | "an", ..]
    and not phrase.object.has("of")
    and parts_named(phrase.object).is_empty()
  phrase.verb == :have and phrase.object.any(word => lexicon.is_loss(word)) and not is_for_show
}

// While each phrase is read.

// Fails if the last phrase may be meant as part of the denial before it, as in "no arms and legs".
pub fn check_reach(said: [Phrase]) {
  [before, last] = said.last_items(2) else return
  may_share_denial = before.is_denied
    and last.lead is ["and", ..]
    and last.object is not ["a" | "an" | "just", ..]
    and not has_denial(last)
    and not has_own_verb(last, before)
  if may_share_denial { fail Misreading.and_after_denial }
}

// "Flightless" has one, and "useless wings" hasn't.
fn has_denial(phrase: Phrase) -> Bool {
  quality = phrase.object.filter(word => not lexicon.is_degree(word))
  phrase.is_denied or phrase.verb == :be and quality is [word] and denial_by_affix(word) is not none
}

// "Swim" is a verb of its own in "have no legs and swim", and only an item in "cannot fly and
// swim".
fn has_own_verb(phrase: Phrase, before: Phrase) -> Bool {
  if phrase.lead.any(word => calls_for_verb(word) or verb_of(word) is not none) { return true }
  if phrase.lead.has("able") { return before.verb != :be }
  if not phrase.has_verb { return false }
  act = act_in(before) else return true
  is_singular_act(phrase.object[0]) and not is_singular_act(act)
}

fn is_singular_act(word: Text) -> Bool { word.ends_with("s") and starts_act([word]) }

// "Fly", in "cannot fly far" or "are not allowed to fly".
fn act_in(phrase: Phrase) -> Text? {
  if phrase.verb == :act { return phrase.object[0] }
  for at in 1..phrase.object.size {
    [word, "to", act, ..] = phrase.object[at - 1..] else continue
    if lexicon.means_able(word) or starts_act([act]) { return act }
  }

  none
}

// Fails if the last phrase may say when a quality holds, as it does in "are helpless without
// gills".
pub fn check_condition(said: [Phrase]) {
  [before, last] = said.last_items(2) else return
  if before.verb == :be and last.lead is ["without", ..] and not last.is_set_off {
    fail Misreading.stray_denial
  }
}

// A kind always has one home, bed, food and parent, so a denial would leave the old one in place.
pub fn check_deniable(world: World, phrase: Phrase) {
  if phrase.is_denied and not can_be_denied(world, phrase) { fail Misreading.only_says_what_not }
}

fn can_be_denied(world: World, phrase: Phrase) -> Bool {
  object = phrase.excess()?.0 else phrase.object
  match phrase.verb {
    :live | :sleep | :eat => false
    :have => true
    _ if find_suffix(object, 0, is_about_living) is not none => false
    :be => object is not ["a" | "an", ..]
      and not (object.size > 1 and is_kind(world, object[..1]) and is_plural_in(world, object[..1]))
      and not is_somewhere(object)
      and not (names_kind(world, object) and kind_start(world, without_sort(object)) is not none)
    :act => object.size == 1 or verb_of(object[0]) is none and not is_moving_home(object)
  }
}

// As in the end of "allowed to eat nuts".
fn is_about_living(words: [Text]) -> Bool {
  words is ["to", verb, _, ..] and verb_of(verb) is some(:live | :sleep | :eat)
}

// As in "swim in the sea".
fn is_moving_home(act: [Text]) -> Bool {
  vocabulary.implied_part(act[0]) is not none and is_somewhere(act[1..])
}

// To deny "long legs" isn't to deny legs, and the dust has no other sort to leave.
pub fn check_whole_part(before_part: [Text]) {
  is_emphasis = before_part is ["at", "all"] | ["slightly" | "remotely" | "actually"]
  if not (is_emphasis or before_part.all(word => lexicon.is_filler_before_denied_part(word))) {
    fail Misreading.stray_denial
  }
}

// Once every phrase has been read.

// Without their little words, "don't have only wings" and "aren't very furry" would take the part.
pub fn check_little_words(sentence: [Text]) {
  for clause in sentence.split_where(word => word is "and" | "but") {
    denial = find_suffix(
      clause,
      0,
      rest => rest is ["not" | "never" | "neither", ..] | ["no", "longer", ..],
    ) else continue
    for at in denial + 1..clause.size {
      is_partial = match clause[at - 1..] {
        [before, "only", ..] => before != "not"
        [_, "very", quality, ..] => vocabulary.part_for_quality(quality) is not none
        else => false
      }

      if is_partial { fail Misreading.stray_denial }
    }
  }
}

// A kind always has a build, so to deny one is to give another: the one that it has, if it can.
pub fn settle_build(edit decree: Decree, world: World, denied: [Build]) {
  if denied.is_empty() or decree.traits.any(trait => trait is :build(_)) { return }

  (after, kind) = trial(world, decree) else return
  had = after.build(kind)
  choices: List<Build> = [had, :light, :heavy, :tiny]

  // If every build is denied, `check_leftovers` turns the line down.
  decree.traits.push(:build(choices.first_where(build => not denied.has(build)) else had))
}

// Tries the decree in a copy of the world, and fails if its subject keeps something that it denies.
pub fn check_leftovers(world: World, decree: Decree, said: [Phrase]) {
  denied = said.flat_map(phrase => denials_in(phrase))
  if denied.is_empty() { return }

  (after, kind) = trial(world, decree) else return
  rulings = after.rulings_for(kind)
  var kept = rulings.map(ruling => ruling.trait).filter(trait => not trait.is_denied())
  if not kept.any(trait => trait is :build(_)) { kept.push(:build(:light)) }
  if left_in_place(denied, kept) is some(trait) { fail Misreading.left_in_place(trait) }
}

// No player can name this kind.
const stand_in = Noun { one: "?", many: "?" }

// Enacts the decree in a copy of the world, and returns that with a kind that it's sure to reach.
// A paradox gives none, and is reported when the decree is enacted.
fn trial(world: World, decree: Decree) -> (World, Kind)? {
  var decrees: List<Decree> = [decree]
  if decree.description is some(description) {
    decrees.push(Decree {
      subject: stand_in,
      parent: decree.subject,
      traits: [description.trait()],
    })
  }

  var after = copy world
  for next in decrees {
    after = after.after(next) catch _ { return none }
  }

  kind = after.kind(decrees[decrees.size - 1].subject)
  (after, kind)
}
