// Reads whom a sentence is about, as in "all heavy birds" or "everything in the sea except eels".
import ./decrees { Decree }
import ./family
import ./lexicon {
  is_joiner, is_place_preposition, is_relative, sweeping_pronouns, verb_of, without_article,
}
import ./misreadings { Misreading }
import ./names { is_kind, is_plural, noun }
import ./nature { Build }
import ./phrases { starts_predicate }
import ./predicates { is_somewhere, read_place }
import ./sparings { split_at_except }
import ./traits { Description, Trait, can_give }
import ./vocabulary
import ./wording { find_suffix }
import ./world { World }

// Returns a decree that says nothing yet, and the words that are said of its subject.
pub fn split_subject(world: World, sentence: [Text]) -> (Decree, [Text]) {
  words = if sentence is ["let", ..] { sentence[1..] } else { sentence }
  (front, spared, rest) = split_at_except(world, words) else return split_at_verb(world, words)
  if not rest.is_empty() {
    return (Decree { ..subject(world, front, rest[0]), spared }, rest)
  }

  (decree, predicate) = split_at_verb(world, front)
  (Decree { ..decree, spared }, predicate)
}

fn split_at_verb(world: World, words: [Text]) -> (Decree, [Text]) {
  verb_at = main_verb(world, words) else fail Misreading.no_verb
  (subject(world, words[..verb_at], words[verb_at]), words[verb_at..])
}

// Passes over the verb of a description, as in "birds that are heavy live on the ice".
fn main_verb(world: World, words: [Text]) -> Size? {
  start = if words is ["a" | "an" | "the" | "all" | "every" | "each", ..] { 1 } else { 0 }
  first = try find_suffix(words, start + 1, starts_predicate)
  second = find_suffix(words, first + 2, starts_predicate) else return first

  // "Flies" is no verb in "horse flies in the trees have wings".
  ends_a_name = is_kind(world, words[start..first + 1]) and is_somewhere(words[first + 1..second])
  if is_relative(words[first - 1]) or ends_a_name { second } else { first }
}

fn subject(world: World, phrase: [Text], verb: Str) -> Decree {
  if verb is "with" | "without" { fail Misreading.not_one_kind }

  // "Penguins fail to fly" would give wings to a kind called "penguins fail to".
  if phrase is [.., "to"] { fail Misreading.no_verb }

  // "Birds fly. Fish swim" would give fins to a kind called "birds fly fish".
  if find_suffix(phrase, 1, rest => rest.size > 1 and vocabulary.implied_part(rest[0]) is not none)
        is some(act)
      and is_plural(phrase[..act]) {
    fail Misreading.second_subject
  }

  is_singular = phrase is ["a" | "an" | "every" | "each", ..]
    or verb is "is" | "has"
    or phrase is ["the", ..] and verb.ends_with("s")
  words =
    without_article(if phrase is ["all" | "every" | "each", _, ..] { phrase[1..] } else { phrase })
  (name, description) = split_description(world, words)
  is_anything = description is not none and name is [word] and sweeping_pronouns.has(word)
  Decree {
    subject: if is_anything { world.name(family.root) } else { noun(world, name, is_singular) },
    description,
  }
}

fn split_description(world: World, words: [Text]) -> ([Text], Description?) {
  // As in "everything heavy".
  if words is [first, next, ..]
      and sweeping_pronouns.has(first)
      and vocabulary.build(next) is some(build) {
    if words.size > 2 { fail Misreading.odd_description }
    return (words[..1], :build(build))
  }

  if find_suffix(words, 1, rest => is_relative(rest[0]) or is_place_preposition(rest[0]))
      is some(at) {
    name = words[..at]
    if leading_build(world, name) is not none { fail Misreading.odd_description }
    if has_remark(world, name) { fail Misreading.odd_name(name.join(" ")) }
    return (name, clause(world, name, words[at..]))
  }

  build = leading_build(world, words) else return (words, none)
  if leading_build(world, words[1..]) is not none { fail Misreading.odd_description }
  (words[1..], :build(build))
}

// "Big" and its like are in many names, so they describe only a kind that exists.
fn describes(world: World, word: Str, name: [Text]) -> Bool {
  Build.from_name(word) is not none or is_kind(world, name)
}

// The build in "heavy birds", unless that is the name of a kind.
fn leading_build(world: World, words: [Text]) -> Build? {
  [word, _, ..] = words else return none
  build = try vocabulary.build(word)
  if is_kind(world, words) { return none }
  if describes(world, word, words[1..]) or leading_build(world, words[1..]) is not none {
    build
  } else {
    none
  }
}

// Whether a new name is like the start of "fish found in the sea" or "a bird living on the ice".
fn has_remark(world: World, name: [Text]) -> Bool {
  [_, .., last] = name else return false
  if is_kind(world, name) or is_plural(name) or name.has("of") { return false }
  start = name[..name.size - 1]
  is_kind(world, start) or is_plural(start) or last.ends_with("ing")
}

// Reads "that are heavy", "that live in the sea" or "in the sea".
fn clause(world: World, name: [Text], words: [Text]) -> Description {
  if is_place_preposition(words[0]) { return dwelling(words) }
  [_, verb, word, ..] = words else fail Misreading.odd_description
  if verb_of(verb) == :live { return dwelling(words[2..]) }
  if verb_of(verb) != :be or words.size > 3 { fail Misreading.odd_description }
  build = vocabulary.build(word) else fail Misreading.odd_description
  if not describes(world, word, name) { fail Misreading.vague_build(word, build) }
  :build(build)
}

fn dwelling(words: [Text]) -> Description {
  if words[1..].any(word => is_joiner(word)) { fail Misreading.odd_description }
  :home(read_place(words))
}

// Fails if the decree would give what has to be settled before it's known whom it reaches. To deny
// a build is to give another.
pub fn check_description(world: World, decree: Decree, denied: [Build]) {
  description = decree.description else return
  if decree.parent is not none { fail Misreading.described_parent }
  for trait in decree.traits + denied.map(build => Trait.build(build)) {
    if not can_give(description, trait) { fail Misreading.described_trait(trait.topic()) }

    // "Heavy birds eat heavy birds" would make birds, and also a kind called "heavy birds".
    if trait is :diet(:prey(prey)) and leading_build(world, wording.words(prey.many)) is not none {
      fail Misreading.not_one_kind
    }
  }
}
