// Reads the parent that a phrase gives, as in "is a heavy bird", and judges the move that it makes.
import ./decrees { Decree }
import ./english { Noun }
import ./family
import ./lexicon { ends_name, is_any_preposition, without_article }
import ./misreadings { Misreading }
import ./names { is_kind, is_plural, is_plural_in, noun, without_sort }
import ./phrases { Phrase }
import ./predicates { quality }
import ./vocabulary
import ./wording { find_suffix }
import ./world { World }

// "Small birds" is a kind. "Friendly to birds" is a quality, and so are "light" and "orange",
// whatever kinds exist.
pub fn names_kind(world: World, object: [Text]) -> Bool {
  if object.is_empty() or is_known_quality(object) { return false }
  if without_article(object).size < object.size { return true }
  is_plural_in(world, object) and not object[1..].any(word => is_any_preposition(word))
}

fn is_known_quality(object: [Text]) -> Bool {
  object is [word]
    and (vocabulary.build(word) is not none or vocabulary.part_for_quality(word) is not none)
}

// After "is a mammal", "and bird" may share its "a".
pub fn may_share_article(world: World, phrase: Phrase) -> Bool {
  not (phrase.has_verb or phrase.is_denied or is_known_quality(phrase.object))
    and is_kind(world, phrase.object)
    and not names_kind(world, phrase.object)
}

// Returns where the name of a known kind begins, after any adjectives. A bird of prey isn't a sort
// of prey, so only the words before "of" can be adjectives.
pub fn kind_start(world: World, name: [Text]) -> Size? {
  start = try find_suffix(name, 0, rest => is_kind(world, rest))
  if name[..start].has("of") { none } else { start }
}

// Returns how many phrases to read as one. That's 1, unless they are like "is a black" and "and
// white bird", which end in a kind that is known.
pub fn description_size(world: World, rest: [Phrase]) -> Size {
  if not rest[0].lead.has("is") or rest[0].object is not ["a" | "an" | "the", _, ..] { return 1 }
  for at, phrase in rest {
    if at > 0 and (phrase.has_verb or phrase.lead is not ["and" | "but"]) { break }
    name = without_sort(without_article(phrase.excess()?.0 else phrase.object))
    start = kind_start(world, name)
    if at > 0 and not may_be_adjective(phrase.object[0]) { break }
    if not name[..start else name.size].all(word => may_be_adjective(word)) { break }
    if start is some(adjectives) {
      kind = name[adjectives..]
      is_one = not is_plural(kind) or noun(world, kind).one == kind.join(" ")
      return if adjectives > 0 and is_one { at + 1 } else { 1 }
    }
  }

  1
}

// A verb that goes with "is" ends in "s", as in "is a pet and chases fish".
fn may_be_adjective(word: Str) -> Bool {
  may_be_verb = word.ends_with("s") and not word.ends_with("ss") and not word.ends_with("ous")
  not (may_be_verb or ends_name(word) or word is "of" | "the")
}

// Reads "a bird", "birds" or "a heavy pink bird".
pub fn add_parent(edit decree: Decree, world: World, object: [Text]) {
  is_singular = without_article(object).size < object.size
  name = without_sort(without_article(object))
  if name.any(word => is_any_preposition(word)) { fail Misreading.not_one_kind }
  adjectives = kind_start(world, name)
    else name.find_where(word => vocabulary.build(word) is none)
    else fail Misreading.no_parent(name.join(" "))
  parent = noun(world, name[adjectives..], is_singular)
  words =
    name[..adjectives].filter(word => is_singular or not lexicon.is_filler_before_parent(word))
  is_described = words.any(word => not lexicon.is_degree(word))
  if decree.is_plain() { check_move(world, decree.subject, parent, is_described) }
  decree.parent = parent

  var start = 0
  for end in 1..=words.size {
    if lexicon.is_degree(words[end - 1]) { continue }
    decree.traits.push(quality(words[start..end], true))
    start = end
  }
}

// A move costs a kind all that it inherited, so "are good swimmers" mustn't be taken for one.
fn check_move(world: World, name: Noun, called: Noun, is_described: Bool) {
  kind = world.find(name) else return
  parent = world.tree.parent(kind) else return
  if parent == family.root { return }
  if world.find(called) is some(other) {
    // An ancestor leaves it where it is, and a paradox is reported when the decree is enacted.
    if not is_described or world.tree.is_a(kind, other) or world.tree.is_a(other, kind) { return }
  }

  fail Misreading.unclear_move(name, world.name(parent))
}

// Returns the decree's parent, if that is an ancestor above the one that its subject has.
pub fn remote_ancestor(world: World, decree: Decree) -> Noun? {
  parent = try world.tree.parent(try world.find(decree.subject))
  called = try world.find(try decree.parent)
  if called != parent and world.tree.is_a(parent, called) { decree.parent } else { none }
}

// Whether the decree would move its subject up to an ancestor, and so out of the kinds in between.
pub spec fn skips_ancestors(world: World, decree: Decree) -> Bool {
  nodes = world.tree.nodes
  world.find(decree.subject) is some(kind)
    and decree.parent is some(parent)
    and world.find(parent) is some(broader)
    and kind != family.root
    and broader != nodes[kind].parent
    and family.belongs(nodes, nodes[kind].parent, broader)
}
