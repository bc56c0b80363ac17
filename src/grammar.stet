// Reads a sentence, such as "a penguin is a bird that is heavy", as a decree.
import ./decrees { Decree }
import ./denials
import ./lexicon { verb_of }
import ./manners
import ./misreadings { Misreading }
import ./names { is_kind, is_same_kind }
import ./parents {
  add_parent, description_size, may_share_article, names_kind, remote_ancestor, skips_ancestors,
}
import ./phrases { Phrase }
import ./predicates { denied_build, one_per_topic, sense }
import ./sparings { check_lost_sparings, check_sparing, with_except }
import ./subjects { check_description, split_subject }
import ./wording { check_hedges, find_suffix, plain_words }
import ./world { World }

fn add_phrase(edit decree: Decree, world: World, phrase: Phrase) {
  Phrase { verb, is_denied, object, .. } = phrase
  denials.check_deniable(world, phrase)
  if phrase.excess() is some((name, build)) {
    opening = Phrase { ..phrase, object: name }
    if not is_denied and names_kind(world, name) or opening.may_hide_verb() {
      add_phrase(edit decree, world, opening)
    }

    if not is_denied { decree.traits.push(:build(build)) }
    return
  }

  // Only a phrase with an "is" or an "are" of its own gives a parent. "And chase mice" has neither.
  if verb == :be and not is_denied and names_kind(world, object) {
    if decree.parent is not none and (phrase.has_verb or object is ["a" | "an", ..]) {
      fail Misreading.two_parents
    }

    if not phrase.has_verb { fail Misreading.unknown_verb(object.join(" ")) }
    return add_parent(edit decree, world, object)
  }

  if phrase.may_hide_verb() { fail Misreading.unknown_verb(object.join(" ")) }
  decree.traits += predicates.traits_in(world, phrase)
}

// After "are black and", "white birds" may describe a parent, though it looks just like "chase
// mice".
fn without_verb(world: World, said: [Phrase], text: Str) -> Misreading {
  verb = said.flat_map(phrase => phrase.lead).last_where(word => verb_of(word) is not none)
  ends_in_kind = find_suffix(wording.words(text), 0, rest => is_kind(world, rest)) is not none
  if verb is some("are" | "be") and ends_in_kind {
    :verb_or_description(text)
  } else {
    :unknown_verb(text)
  }
}

fn parse(world: World, sentence: [Text]) -> Decree {
  claim if succeeds { not skips_ancestors(world, result) }
  claim if succeeds { result.is_plain() or result.parent is none }

  reworded = with_except(world, sentence)
  plain = plain_words(reworded)
  check_hedges(sentence)
  (heading, predicate) = split_subject(world, plain)
  var decree = heading
  said = phrases.split(predicate)
  var rest = said[..], follows_parent = false
  while not rest.is_empty() {
    so_far = said[..said.size - rest.size + 1]
    denials.check_reach(so_far)

    // What describes the parent, as in "a bird that is heavy", is meant for the subject.
    if not follows_parent and phrases.may_describe_object(so_far) { fail Misreading.second_subject }
    if not follows_parent { denials.check_condition(so_far) }

    if follows_parent and may_share_article(world, rest[0]) { fail Misreading.two_parents }

    had_parent = decree.parent is not none
    size = description_size(world, rest)
    add_phrase(edit decree, world, Phrase {
      ..copy rest[0],
      object: rest[..size].flat_map(phrase => phrase.object),
    }) catch :unknown_verb(text) {
      fail without_verb(world, so_far, text)
    }

    follows_parent = not had_parent and decree.parent is not none
    rest = rest[size..]
  }

  denials.check_little_words(reworded)
  check_lost_sparings(world, decree.subject, said)

  // Lions that are called beasts stay cats, and any denial is judged by what cats have.
  ancestor = remote_ancestor(world, decree)
  if ancestor is not none { decree.parent = none }

  decree.traits = one_per_topic(decree.traits)
  denied_builds = said.filter_map(denied_build)
  check_description(world, decree, denied_builds)
  denials.settle_build(edit decree, world, denied_builds)
  if ancestor is some(name) and decree.traits.is_empty() {
    fail Misreading.already_so(decree.subject, name)
  }

  check_sparing(world, decree)
  denials.check_leftovers(world, decree, said)
  manners.lift_denials(edit decree, said)
  decree
}

fn reads_back(world: World, decree: Decree) -> Bool {
  echo = parse(world, wording.sentence(decree.text())) catch _ { return false }
  has_same_parent = match (echo.parent, decree.parent) {
    (some(first), some(second)) => is_same_kind(first, second)
    (first, second) => first == second
  }

  has_same_parent
    and is_same_kind(echo.subject, decree.subject)
    and echo.description == decree.description
    and echo.spared == decree.spared
    and Set.of(echo.traits.map(sense)) == Set.of(decree.traits.map(sense))
}

// Turns down a decree whose own words would mean something else, so that the myth never misquotes.
pub fn read_decree(world: World, sentence: [Text]) -> Decree {
  claim if succeeds { not skips_ancestors(world, result) }
  claim if succeeds { result.is_plain() or result.parent is none }

  decree = parse(world, sentence)
  if not reads_back(world, decree) { fail Misreading.ambiguous(decree.text()) }
  decree
}
