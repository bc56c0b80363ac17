// Reads a sentence, such as "a penguin is a bird that is heavy", as a decree.
import ./decrees { Decree }
import ./denials { denials_in, left_in_place }
import ./english { Noun }
import ./family { Kind }
import ./lexicon { verb_of }
import ./misreadings { Misreading }
import ./names { is_kind, is_plural_in, is_same_kind, without_sort }
import ./nature { Build }
import ./parents {
  add_parent, description_size, kind_start, may_share_article, names_kind, remote_ancestor,
  skips_ancestors,
}
import ./phrases { Phrase }
import ./predicates { denied_build, is_somewhere, one_per_topic, sense }
import ./sparings { check_lost_sparings, check_sparing, with_except }
import ./subjects { check_description, split_subject }
import ./vocabulary
import ./wording { check_hedges, find_suffix, plain_words }
import ./world { World }

// To deny "long legs" isn't to deny legs, and the dust has no other sort to leave.
pub fn check_denied_whole(before_part: [Text]) {
  is_emphasis = before_part is ["at", "all"] | ["slightly" | "remotely" | "actually"]
  if not (is_emphasis or before_part.all(word => lexicon.is_filler_before_denied_part(word))) {
    fail Misreading.stray_denial
  }
}

// A kind always has one home, bed, food and parent, so a denial would leave the old one in place.
fn can_be_denied(world: World, phrase: Phrase) -> Bool {
  object = phrase.excess()?.0 else phrase.object
  match phrase.verb {
    :live | :sleep | :eat => false
    :have => true
    _ if find_suffix(object, 0, is_about_living) is not none => false
    :be => object is not ["a" | "an", ..]
      and not (object.size > 1 and is_kind(world, object[..1]) and is_plural_in(world, object[..1]))
      and not is_somewhere(object)
      and not (names_kind(world, object) and kind_start(world, without_sort(object)) is not none)
    :act => object.size == 1 or verb_of(object[0]) is none and not is_moving_home(object)
  }
}

// As in the end of "allowed to eat nuts".
fn is_about_living(words: [Text]) -> Bool {
  words is ["to", verb, _, ..] and verb_of(verb) is some(:live | :sleep | :eat)
}

// As in "swim in the sea".
fn is_moving_home(act: [Text]) -> Bool {
  vocabulary.implied_part(act[0]) is not none and is_somewhere(act[1..])
}

fn add_phrase(edit decree: Decree, world: World, phrase: Phrase) {
  Phrase { verb, is_denied, object, .. } = phrase
  if is_denied and not can_be_denied(world, phrase) { fail Misreading.only_says_what_not }
  if phrase.excess() is some((name, build)) {
    opening = Phrase { ..phrase, object: name }
    if not is_denied and names_kind(world, name) or opening.may_hide_verb() {
      add_phrase(edit decree, world, opening)
    }

    if not is_denied { decree.traits.push(:build(build)) }
    return
  }

  // Only a phrase with an "is" or an "are" of its own gives a parent. "And chase mice" has neither.
  if verb == :be and not is_denied and names_kind(world, object) {
    if decree.parent is not none and (phrase.has_verb or object is ["a" | "an", ..]) {
      fail Misreading.two_parents
    }

    if not phrase.has_verb { fail Misreading.unknown_verb(object.join(" ")) }
    return add_parent(edit decree, world, object)
  }

  if phrase.may_hide_verb() { fail Misreading.unknown_verb(object.join(" ")) }
  decree.traits += predicates.traits_in(world, phrase)
}

// A kind always has a build, so to deny one is to give another: the one that it has, if it can.
fn settle_build(edit decree: Decree, world: World, denied: [Build]) {
  if denied.is_empty() or decree.traits.any(trait => trait is :build(_)) { return }

  (after, kind) = trial(world, decree) else return
  had = after.build(kind)
  choices: List<Build> = [had, :light, :heavy, :tiny]

  // If every build is denied, `check_denials` turns the line down.
  decree.traits.push(:build(choices.first_where(build => not denied.has(build)) else had))
}

// No player can name this kind.
const stand_in = Noun { one: "?", many: "?" }

// Enacts the decree in a copy of the world, and returns that with a kind that it's sure to reach.
// A paradox gives none, and is reported when the decree is enacted.
fn trial(world: World, decree: Decree) -> (World, Kind)? {
  var decrees: List<Decree> = [decree]
  if decree.description is some(description) {
    decrees.push(Decree {
      subject: stand_in,
      parent: decree.subject,
      traits: [description.trait()],
    })
  }

  var after = copy world
  for next in decrees {
    after = after.after(next) catch _ { return none }
  }

  kind = after.kind(decrees[decrees.size - 1].subject)
  (after, kind)
}

// Tries the decree in a copy of the world, and fails if its subject keeps something that it denies.
fn check_denials(world: World, decree: Decree, said: [Phrase]) {
  denied = said.flat_map(phrase => denials_in(phrase))
  if denied.is_empty() { return }

  (after, kind) = trial(world, decree) else return
  rulings = after.rulings_for(kind)
  var kept = rulings.map(ruling => ruling.trait).filter(trait => not trait.is_denied())
  if not kept.any(trait => trait is :build(_)) { kept.push(:build(:light)) }
  if left_in_place(denied, kept) is some(trait) { fail Misreading.left_in_place(trait) }
}

// Has "can fly far" lift any "cannot fly far", even one that is yet to be spoken.
fn lift_denials(edit decree: Decree, said: [Phrase]) {
  for quirk in said.flat_map(phrase => phrase.manners()) {
    if not decree.traits.has(:quirk(quirk, false)) { _ = decree.traits.push_unique(:lifted(quirk)) }
  }
}

// Without their little words, "don't have only wings" and "aren't very furry" would take the part.
fn check_partial_denials(sentence: [Text]) {
  for clause in sentence.split_where(word => word is "and" | "but") {
    denial = find_suffix(
      clause,
      0,
      rest => rest is ["not" | "never" | "neither", ..] | ["no", "longer", ..],
    ) else continue
    for at in denial + 1..clause.size {
      is_partial = match clause[at - 1..] {
        [before, "only", ..] => before != "not"
        [_, "very", quality, ..] => vocabulary.part_for_quality(quality) is not none
        else => false
      }

      if is_partial { fail Misreading.stray_denial }
    }
  }
}

// After "are black and", "white birds" may describe a parent, though it looks just like "chase
// mice".
fn without_verb(world: World, said: [Phrase], text: Str) -> Misreading {
  verb = said.flat_map(phrase => phrase.lead).last_where(word => verb_of(word) is not none)
  ends_in_kind = find_suffix(wording.words(text), 0, rest => is_kind(world, rest)) is not none
  if verb is some("are" | "be") and ends_in_kind {
    :verb_or_description(text)
  } else {
    :unknown_verb(text)
  }
}

fn parse(world: World, sentence: [Text]) -> Decree {
  claim if succeeds { not skips_ancestors(world, result) }
  claim if succeeds { result.is_plain() or result.parent is none }

  reworded = with_except(world, sentence)
  plain = plain_words(reworded)
  check_hedges(sentence)
  (heading, predicate) = split_subject(world, plain)
  var decree = heading
  said = phrases.split(predicate)
  var rest = said[..], follows_parent = false
  while not rest.is_empty() {
    so_far = said[..said.size - rest.size + 1]
    if phrases.may_share_denial(so_far) { fail Misreading.and_after_denial }

    // What describes the parent, as in "a bird that is heavy", is meant for the subject.
    if not follows_parent and phrases.may_describe_object(so_far) { fail Misreading.second_subject }
    if not follows_parent and phrases.may_be_condition(so_far) { fail Misreading.stray_denial }

    if follows_parent and may_share_article(world, rest[0]) { fail Misreading.two_parents }

    had_parent = decree.parent is not none
    size = description_size(world, rest)
    add_phrase(edit decree, world, Phrase {
      ..copy rest[0],
      object: rest[..size].flat_map(phrase => phrase.object),
    }) catch :unknown_verb(text) {
      fail without_verb(world, so_far, text)
    }

    follows_parent = not had_parent and decree.parent is not none
    rest = rest[size..]
  }

  check_partial_denials(reworded)
  check_lost_sparings(world, decree.subject, said)

  // Lions that are called beasts stay cats, and any denial is judged by what cats have.
  ancestor = remote_ancestor(world, decree)
  if ancestor is not none { decree.parent = none }

  decree.traits = one_per_topic(decree.traits)
  denied_builds = said.filter_map(denied_build)
  check_description(world, decree, denied_builds)
  settle_build(edit decree, world, denied_builds)
  if ancestor is some(name) and decree.traits.is_empty() {
    fail Misreading.already_so(decree.subject, name)
  }

  check_sparing(world, decree)
  check_denials(world, decree, said)
  lift_denials(edit decree, said)
  decree
}

fn reads_back(world: World, decree: Decree) -> Bool {
  echo = parse(world, wording.sentence(decree.text())) catch _ { return false }
  has_same_parent = match (echo.parent, decree.parent) {
    (some(first), some(second)) => is_same_kind(first, second)
    (first, second) => first == second
  }

  has_same_parent
    and is_same_kind(echo.subject, decree.subject)
    and echo.description == decree.description
    and echo.spared == decree.spared
    and Set.of(echo.traits.map(sense)) == Set.of(decree.traits.map(sense))
}

// Turns down a decree whose own words would mean something else, so that the myth never misquotes.
pub fn read_decree(world: World, sentence: [Text]) -> Decree {
  claim if succeeds { not skips_ancestors(world, result) }
  claim if succeeds { result.is_plain() or result.parent is none }

  decree = parse(world, sentence)
  if not reads_back(world, decree) { fail Misreading.ambiguous(decree.text()) }
  decree
}
