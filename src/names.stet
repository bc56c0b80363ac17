// Reads the name of a kind, whether it's known or new.
import ./english { Noun }
import ./family { Kind }
import ./lexicon { is_any_preposition, is_never_in_name, names_all_creatures, sweeping_pronouns }
import ./misreadings { Misreading }
import ./phrases { starts_predicate }
import ./vocabulary
import ./wording { find_suffix }
import ./world { World }

// Returns the world's own spelling of the name, if it has such a kind.
pub fn noun(world: World, phrase: [Text], is_singular: Bool = false) -> Noun {
  if phrase.is_empty() or phrase.any(word => is_never_in_name(word)) {
    fail Misreading.not_one_kind
  }

  if without_sort(phrase).size < phrase.size { fail Misreading.not_one_kind }
  name = phrase.join(" ")
  spoken = if is_singular { Noun.from_one(name) } else { Noun.guess(name) }

  // The name will be echoed in either number, and as the subject of a decree.
  for spelling in [spoken.one, spoken.many] {
    if names_all_creatures(spelling) { return world.name(family.root) }
    if vocabulary.is_place_or_food(spelling) { fail Misreading.not_a_kind(name) }
    if find_suffix(wording.words("{spelling} be"), 1, starts_predicate) != phrase.size {
      fail Misreading.verb_in_name(name)
    }
  }

  if world.find(spoken) is some(kind) { return world.name(kind) }
  for spelling in [spoken.one, spoken.many] { check_new_name(world, wording.words(spelling)) }
  spoken
}

// Fails if the words would make a new kind out of a remark about an old one, as "all of the birds"
// and "birds simply" would.
fn check_new_name(world: World, name: [Text]) {
  if name is ["of" | "the", ..]
      or sweeping_pronouns.any(word => name.join(" ").starts_with(word))
      or name.any(word => is_any_preposition(word) or lexicon.is_amount(word)) {
    fail Misreading.not_one_kind
  }

  [first, .., last] = name else return
  is_odd = lexicon.is_auxiliary(first)
    or name.any(word => lexicon.is_remark_on_name(word))
    or lexicon.is_adverb(last)
    or goes_past_plural(world, name)
  if is_odd { fail Misreading.odd_name(name.join(" ")) }
}

// "Emu wrens", "sheep ticks" and "birds of prey" are names, and "emus generally" isn't.
fn goes_past_plural(world: World, name: [Text]) -> Bool {
  for end in 1..name.size {
    start = Noun.from_many(name[..end].join(" ")) else continue
    if start.one != start.many and name[end] != "of" and is_kind(world, name[..end]) { return true }
  }

  false
}

// A "big type of bird" is a big bird.
pub fn without_sort(name: [Text]) -> List<Text> {
  at = name.find("of") else return name
  is_sort = 0 < at < name.size - 1 and lexicon.is_sort(name[at - 1])
  if is_sort { name[..at - 1] + name[at + 1..] } else { name }
}

pub fn find_kind(world: World, phrase: [Text]) -> Kind? {
  name = phrase.join(" ")
  if names_all_creatures(name) { family.root } else { world.find(Noun.guess(name)) }
}

pub fn is_kind(world: World, phrase: [Text]) -> Bool { find_kind(world, phrase) is not none }

// A plural such as "cactuses" doesn't give its singular away, but it finds the same kind.
pub fn is_same_kind(first: Noun, second: Noun) -> Bool {
  first.one == second.one or first.many == second.many
}

pub fn is_plural(phrase: [Text]) -> Bool { Noun.from_many(phrase.join(" ")) is not none }

// Goes by the kind's own name if there is one, for "cactus" looks like a plural and "caribous"
// doesn't.
pub fn is_plural_in(world: World, phrase: [Text]) -> Bool {
  spoken = phrase.join(" ")
  name = world.name(world.find(Noun.guess(spoken)) else return is_plural(phrase))
  spoken == name.many or spoken != name.one and is_plural(phrase)
}

// The largest size that passes the test, of those that a name at the start of the words could have.
pub fn longest_name(words: [Text], passes: fn(Size) -> Bool) -> Size? {
  longest = words.find_where(word => is_never_in_name(word)) else words.size
  for size in reverse 1..longest + 1 {
    if passes(size) { return size }
  }

  none
}
