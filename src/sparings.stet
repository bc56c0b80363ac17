// Reads whom a decree spares, as in "all birds except penguins can fly". Each other way to say that
// is first reworded with "except", so that only "except" has to be read.
import ./decrees { Decree }
import ./english { Noun }
import ./family
import ./lexicon { is_joiner, verb_of, without_article }
import ./misreadings { Misreading }
import ./names { find_kind, is_kind, is_plural, is_plural_in, is_same_kind, longest_name, noun }
import ./phrases { Phrase, starts_predicate }
import ./subjects { split_subject }
import ./vocabulary
import ./wording { find_suffix, plain_words }
import ./world { World }

// Rewording.

// How many of the last words mean "except", if any do.
pub fn except_synonym_size(words: [Text]) -> Size? {
  match words {
    [.., "excluding"] => 1
    [.., "apart", "from"] => 2
    [.., "with", "the", "exception", "of"] => 4
    else => none
  }
}

// Puts "except" for a "but" that follows the subject, or else for one that ends the line. This
// comes before `plain_words`, after which "but only emus" would look like "but emus".
pub fn with_except(world: World, sentence: [Text]) -> List<Text> {
  buts = [sentence.find("but"), sentence.find_last_where(word => word == "but")]
  buts.filter_map(at => except_at(world, sentence, try at)).first() else sentence
}

// Returns none unless the "but" or "but not" introduces just the plurals of narrower kinds.
fn except_at(world: World, sentence: [Text], at: Size) -> List<Text>? {
  front = sentence[..at]
  has_not = sentence[at..] is [_, "not", ..]
  list = sentence[if has_not { at + 2 } else { at + 1 }..]
  (names, rest) = read_list(list, ["and", "or"], item => known_plural(world, item))

  // Nobody is spared in "not only birds but emus" or "but emus only".
  if names.is_empty() or not has_not and has_not_only(front) or rest is ["only"] { return none }

  clause = wording.words("except {english.series(names.map(name => name.many))}")
  reworded = front + clause + rest
  decree = (split_subject(world, plain_words(reworded)).0) catch _ { return none }
  is_sparing = decree.spared.all(name => names.has(name) and is_below(world, name, decree.subject))
  if not is_sparing { return none }

  // "Fish eat fish but not eels" may as well say what isn't eaten.
  if has_not and ends_in_food(front) { fail Misreading.only_says_what_not }
  reworded
}

fn has_not_only(words: [Text]) -> Bool {
  find_suffix(words, 0, rest => rest is ["not", "only" | "just", ..]) is not none
}

// Whether no other verb is joined on after a food. "With their beaks" only says how they eat it.
fn ends_in_food(words: [Text]) -> Bool {
  food = words[(words.find_last_where(word => verb_of(word) == :eat) else return false) + 1..]
  next = find_suffix(
    food,
    0,
    it => it is [word, _, ..] and is_joiner(word) and starts_predicate(it[1..]),
  )
  food is not ([] | ["and"]) and next is none
}

fn is_below(world: World, name: Noun, subject: Noun) -> Bool {
  (some(kind), some(broader)) = (world.find(name), world.find(subject)) else return false
  kind != broader and world.tree.is_a(kind, broader)
}

// Reading the list of kinds.

// Returns the words before any "except", the kinds that it spares, and any predicate after them.
pub fn split_at_except(world: World, words: [Text]) -> ([Text], List<Noun>, [Text])? {
  at = try words.find("except")
  front = words[..if words[..at] is [.., "and"] { at - 1 } else { at }]
  list = words[if words[at..] is [_, "for", ..] { at + 2 } else { at + 1 }..]
  (spared, rest) = read_list(list, ["and"], item => {
    is_first = item.size == list.size
    if is_first or not ends_list(world, item) { some(any_name(world, item)) } else { none }
  })

  (front, Set.of(spared).keys(), after_joiners(rest, ["and"]))
}

// Reads as many kinds as the joiners join, and returns them with the words after the last. For
// each, `read_kind` returns its name and how many words it took, or none to end the list.
fn read_list<E>(
  words: [Text],
  joiners: [Text],
  read_kind: fn([Text]) -> (Noun, Size)? fails E,
) -> (List<Noun>, [Text]) {
  var found = List<Noun>(), next = words, rest = words
  while read_kind(next) is some((name, size)) {
    found.push(name)
    rest = next[size..]
    next = after_joiners(rest, joiners)
    if next.size == rest.size { break }
  }

  (found, rest)
}

fn after_joiners(words: [Text], joiners: [Text]) -> [Text] {
  words[words.find_where(word => not joiners.has(word)) else words.size..]
}

// Any name may follow "except", so that one that can't be spared is turned down with the reason.
fn any_name(world: World, words: [Text]) -> (Noun, Size) {
  item = without_article(words)
  size = known_name_size(world, item) else find_suffix(item, 1, ends_item) else item.size

  // "Have everything except wings" is a denial.
  is_part = vocabulary.part(item[..size].join(" ")) is not none
  if is_part and not is_kind(world, item[..size]) { fail Misreading.stray_denial }

  (noun(world, item[..size]), words.size - item.size + size)
}

// "But" has other uses, so only the plural of a kind that exists may follow it.
fn known_plural(world: World, words: [Text]) -> (Noun, Size)? {
  start = if words is ["the", ..] { 1 } else { 0 }
  item = words[start..]
  size = try longest_name(
    item,
    size => is_kind(world, item[..size]) and is_plural_in(world, item[..size]),
  )
  (world.name(try find_kind(world, item[..size])), start + size)
}

fn ends_list(world: World, rest: [Text]) -> Bool {
  rest.is_empty() or starts_predicate(rest) and known_name_size(world, rest) is none
}

fn ends_item(rest: [Text]) -> Bool { rest is [] | ["and", ..] or starts_predicate(rest) }

// The size of the longest first item that is a kind. "Fruit flies" has a verb in it before "and".
fn known_name_size(world: World, words: [Text]) -> Size? {
  longest_name(words, size => ends_item(words[size..]) and is_kind(world, words[..size]))
}

// Turning down a sparing that would be lost, or that can't be obeyed.

// Fails if a phrase may be meant to leave some of the subject out, as "aside from emus" and "but
// not an emu" are. It would pass for a trait, and they would get all the others.
pub fn check_lost_sparings(world: World, subject: Noun, said: [Phrase]) {
  var is_contrast = false
  for phrase in said {
    Phrase { lead, has_verb, object, .. } = phrase
    if lead is not ["or" | "nor"] {
      is_contrast = lead is [.., "but" | "not" | "never" | "neither"]
    }

    if has_verb { is_contrast = false }

    // "Save" is a verb in "can save emus".
    is_set_aside = object[if has_verb { 1 } else { 0 }..].any(
      word => lexicon.hints_at_sparing(word)
    ) and find_suffix(object, 0, rest => begins_with_kind_of(world, subject, rest)) is not none
    if is_set_aside or is_contrast and picks_some_of(world, subject, phrase) {
      fail Misreading.unclear_sparing
    }
  }
}

// Whether the words are like "an emu", "heavy birds" or "the heavy ones".
fn picks_some_of(world: World, subject: Noun, phrase: Phrase) -> Bool {
  start =
    phrase.object.find_where(word => not lexicon.may_precede_spared_kind(word)) else return false
  name = phrase.object[start..]

  // A bare singular is no kind in "can sing but not crow", and a plural such as "voles" is no act.
  is_noun = start > 0 or longest_name(name, size => is_plural(name[..size])) is not none
  is_noun and begins_with_kind_of(world, subject, name)
    or name is ["ones" | "those", ..]
    or phrase.verb == :act
      and phrase.lead.has("not")
      and name is [word]
      and Noun.guess(word).one != word
}

// Whether the words begin with the name of the subject, or of a kind below it.
fn begins_with_kind_of(world: World, subject: Noun, words: [Text]) -> Bool {
  size = longest_name(words, size => is_kind(world, words[..size])) else return false
  name = Noun.guess(words[..size].join(" "))
  is_same_kind(name, subject) or is_below(world, name, subject)
}

// Sparing takes nothing away, so it would be empty words for a kind that has the trait anyway.
pub fn check_sparing(world: World, decree: Decree) {
  if decree.spared.is_empty() { return }
  if decree.parent is some(parent) { fail Misreading.sparing_parent(decree.subject, parent) }

  named = world.find(decree.subject)
  for name in decree.spared {
    not_below = Misreading.not_below(name, decree.subject)
    if is_same_kind(name, decree.subject) or name == world.name(family.root) {
      fail Misreading.spares_all(name)
    }

    (some(spared), some(kind)) = (world.find(name), named) else fail not_below
    if world.tree.is_a(kind, spared) { fail Misreading.spares_all(name) }
    if not world.tree.is_a(spared, kind) { fail not_below }
    for trait in decree.traits {
      if world.governing(spared, trait.topic()) is some(ruling) and ruling.trait == trait {
        fail Misreading.has_anyway(name, ruling)
      }
    }
  }
}
