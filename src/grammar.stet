// Reads a sentence, such as "a penguin is a bird that is heavy", as a decree. This module has the
// stages and their order, and each job has a module of its own.
import ./decrees { Decree }
import ./denials
import ./echoes
import ./lexicon { verb_of }
import ./manners
import ./misreadings { Misreading }
import ./names { is_kind }
import ./parents { skips_ancestors }
import ./phrases { Phrase }
import ./predicates
import ./sparings
import ./subjects
import ./wording { find_suffix }
import ./world { World }

// Turns down a decree whose own words would mean something else.
pub fn read_decree(world: World, sentence: [Text]) -> Decree {
  claim if succeeds { not skips_ancestors(world, result) }
  claim if succeeds { result.is_plain() or result.parent is none }

  decree = parse(world, sentence)
  if not echoes.reads_back(world, decree) { fail Misreading.ambiguous(decree.text()) }
  decree
}

// The player is told only the first fault that is found, so the order of the checks, here and in
// the stages below, decides the answer to a line that has several.
pub fn parse(world: World, sentence: [Text]) -> Decree {
  claim if succeeds { not skips_ancestors(world, result) }
  claim if succeeds { result.is_plain() or result.parent is none }

  // Reword the line. `full` keeps the little words, such as "only" and "always", for the two checks
  // that look for them. All else reads `plain`.
  full = sparings.with_except(world, sentence)
  plain = wording.plain_words(full)
  wording.check_hedges(full)

  // Split it into a subject and phrases, and read what each phrase says.
  (heading, predicate) = subjects.split_subject(world, plain)
  said = phrases.split(predicate)
  draft = read_phrases(world, heading, said)

  // Turn the line down if that reading has lost some of its sense.
  denials.check_little_words(full)
  sparings.check_lost_sparings(world, draft.subject, said)

  settle(world, draft, said)
}

// Adds what the phrases say to a decree that has only its subject.
fn read_phrases(world: World, take heading: Decree, said: [Phrase]) -> Decree {
  var decree = heading, rest = said, follows_parent = false
  while not rest.is_empty() {
    so_far = said[..said.size - rest.size + 1]
    check_attachment(world, so_far, follows_parent)

    had_parent = decree.parent is not none
    size = parents.description_size(world, rest)
    phrase = Phrase { ..copy rest[0], object: rest[..size].flat_map(it => it.object) }
    add_phrase(edit decree, world, phrase) catch :unknown_verb(text) {
      fail without_verb(world, so_far, text)
    }

    follows_parent = not had_parent and decree.parent is not none
    rest = rest[size..]
  }

  decree
}

// Fails if the last phrase may belong to the one before it, and not to the subject.
fn check_attachment(world: World, said: [Phrase], follows_parent: Bool) {
  denials.check_reach(said)

  // What describes the parent, as in "a bird that is heavy", is meant for the subject.
  if follows_parent {
    if parents.may_share_article(world, said[said.size - 1]) { fail Misreading.two_parents }
  } else {
    if phrases.may_describe_object(said) { fail Misreading.second_subject }
    denials.check_condition(said)
  }
}

fn add_phrase(edit decree: Decree, world: World, phrase: Phrase) {
  Phrase { verb, is_denied, object, .. } = phrase
  denials.check_deniable(world, phrase)
  if phrase.excess() is some((name, build)) {
    opening = Phrase { ..phrase, object: name }
    if not is_denied and parents.names_kind(world, name) or opening.may_hide_verb() {
      add_phrase(edit decree, world, opening)
    }

    if not is_denied { decree.traits.push(:build(build)) }
    return
  }

  // Only a phrase with an "is" or an "are" of its own gives a parent. "And chase mice" has neither.
  if verb == :be and not is_denied and parents.names_kind(world, object) {
    if decree.parent is not none and (phrase.has_verb or object is ["a" | "an", ..]) {
      fail Misreading.two_parents
    }

    if not phrase.has_verb { fail Misreading.unknown_verb(object.join(" ")) }
    return parents.add_parent(edit decree, world, object)
  }

  if phrase.may_hide_verb() { fail Misreading.unknown_verb(object.join(" ")) }
  decree.traits += predicates.traits_in(world, phrase)
}

// After "are black and", "white birds" may describe a parent, though it looks just like "chase
// mice".
fn without_verb(world: World, said: [Phrase], text: Str) -> Misreading {
  verb = said.flat_map(phrase => phrase.lead).last_where(word => verb_of(word) is not none)
  ends_in_kind = find_suffix(wording.words(text), 0, rest => is_kind(world, rest)) is not none
  if verb is some("are" | "be") and ends_in_kind {
    :verb_or_description(text)
  } else {
    :unknown_verb(text)
  }
}

// Fits what was said to the world as it is, and fails if it can't be obeyed there.
fn settle(world: World, take draft: Decree, said: [Phrase]) -> Decree {
  claim if succeeds { not skips_ancestors(world, result) }
  claim if succeeds { result.is_plain() or result.parent is none }

  // Lions that are called beasts stay cats. This is first, so that the rest goes by what cats have.
  var decree = draft
  ancestor = parents.remote_ancestor(world, decree)
  if ancestor is not none { decree.parent = none }

  // A description is checked before any step that tries the decree, which would panic on a trait
  // that it can't give.
  decree.traits = predicates.one_per_topic(decree.traits)
  denied_builds = said.filter_map(predicates.denied_build)
  subjects.check_description(world, decree, denied_builds)

  // This may add a build, which the three checks after it have to see.
  denials.settle_build(edit decree, world, denied_builds)
  if ancestor is some(name) and decree.traits.is_empty() {
    fail Misreading.already_so(decree.subject, name)
  }

  sparings.check_sparing(world, decree)
  denials.check_leftovers(world, decree, said)

  // This is last, so that a lifted denial neither clashes nor counts as a trait of the spared.
  manners.lift_denials(edit decree, said)
  decree
}
