// Reads a sentence, such as "a penguin is a bird that is heavy", as a decree.
import ./decrees { Decree }
import ./denials { denials_in, left_in_place }
import ./english { Noun }
import ./family { Kind }
import ./lexicon {
  before_preposition, ends_name, is_any_preposition, is_place_preposition, verb_of, without_article,
}
import ./misreadings { Misreading }
import ./names { is_kind, is_plural, is_plural_in, is_same_kind, noun, without_sort }
import ./nature { Build }
import ./phrases { Phrase }
import ./sparings { check_lost_sparings, check_sparing, with_except }
import ./subjects { check_description, split_subject }
import ./traits { Topic, Trait }
import ./vocabulary { without_manner }
import ./wording { check_hedges, find_suffix, plain_words }
import ./world { World }

pub fn read_place(object: [Text]) -> nature.Place {
  if object is ["under", "the", "ground"] { return :caves }
  has_preposition = object.size > 1 and is_place_preposition(object[0])
  name = without_article(if has_preposition { object[1..] } else { object }).join(" ")
  vocabulary.place(name) else fail Misreading.unknown_place(name)
}

fn diet(world: World, object: [Text]) -> traits.Diet {
  name = without_article(object)
  if vocabulary.food(name.join(" ")) is some(food) { return :food(food) }
  if name is ["meat"] { return :prey(world.name(family.root)) }

  // "Small seeds" aren't a new kind of creature.
  ends_in_food = vocabulary.food(name[name.size - 1]) is not none
  if not is_kind(world, name) and (ends_in_food or not is_plural(name)) {
    fail Misreading.unknown_food(name.join(" "))
  }

  // "Heavy birds" would otherwise become a new kind, which no bird belongs to.
  if name is [first, _, ..]
      and vocabulary.build(first) is not none
      and is_kind(world, name[1..])
      and not is_kind(world, name) {
    fail Misreading.not_one_kind
  }

  :prey(noun(world, name))
}

// To deny "long legs" isn't to deny legs, and the dust has no other sort to leave.
fn check_denied_whole(before_part: [Text]) {
  is_emphasis = before_part is ["at", "all"] | ["slightly" | "remotely" | "actually"]
  if not (is_emphasis or before_part.all(word => lexicon.is_filler_before_denied_part(word))) {
    fail Misreading.stray_denial
  }
}

fn possession(world: World, object: [Text], is_given: Bool) -> Trait {
  name = if object is ["up", "to", _, ..] { object[2..] } else { without_article(object) }

  // "Thick fur" is fur, and so is "fur on their legs". But "no fur on their legs" isn't "no fur".
  head = before_preposition(name)
  if is_given or head.size == name.size {
    for start in 0..head.size {
      part = vocabulary.part(head[start..].join(" ")) else continue
      if not is_given { check_denied_whole(head[..start]) }
      return :part(part, is_given)
    }
  }

  // "No manes" has to be on the same topic as "a mane".
  wanted = stem(object.join(" "))
  known = world.quirks.first_where(quirk => quirk is :having(thing) and stem(thing) == wanted)
  :quirk(if known is some(quirk) { quirk } else { :having(object.join(" ")) }, is_given)
}

fn stem(thing: Str) -> Text {
  Noun.guess(without_article(wording.words(thing)).join(" ")).one
}

// The last word is the quality in "quite furry" or "allowed to fly", and not in "afraid to fly" or
// "afraid of flies".
fn quality_word(object: [Text]) -> Text? {
  is_allowed = object is [.., leave, "to", _] and lexicon.means_able(leave)
  is_about_another = before_preposition(object).size < object.size and not is_allowed
    or object.has("of") and object is not ["kind" | "sort", "of", _]
  if is_about_another { none } else { object[object.size - 1] }
}

fn quality(object: [Text], is_given: Bool) -> Trait {
  word = quality_word(if is_given { without_manner(object) } else { object })
    else return :quirk(:being(object.join(" ")), is_given)
  if is_given and vocabulary.build(word) is some(build) { return :build(build) }
  if not is_given and vocabulary.part_for_quality(word) is not none {
    check_denied_whole(object[..object.size - 1])
  }

  if vocabulary.implied_part(word) is some(part) { return :part(part, is_given) }
  if vocabulary.lacked_part(word) is some(part) { return :part(part, not is_given) }
  :quirk(:being(object.join(" ")), is_given)
}

// "Swim in the sea" gives fins and a home, and "swim well" just fins. An act that stands for no
// body part is a quirk.
fn abilities(act: [Text], is_given: Bool) -> List<Trait> {
  if vocabulary.implied_part(act[0]) is some(part) {
    if act.size == 1 or is_given and without_manner(act).size == 1 {
      return [:part(part, is_given)]
    }

    if is_given and is_place_preposition(act[1]) {
      return [:part(part, true), :home(read_place(act[1..]))]
    }
  }

  verb = vocabulary.trick(act[0]) else act[0]
  [:quirk(:being("able to {verb} {act[1..].join(" ")}".trim_end()), is_given)]
}

fn is_known_quality(object: [Text]) -> Bool {
  object is [word]
    and (vocabulary.build(word) is not none or vocabulary.part_for_quality(word) is not none)
}

// After "is a mammal", "and bird" may share its "a".
fn may_share_article(world: World, phrase: Phrase) -> Bool {
  not (phrase.has_verb or phrase.is_denied or is_known_quality(phrase.object))
    and is_kind(world, phrase.object)
    and not names_kind(world, phrase.object)
}

// "Small birds" is a kind. "Friendly to birds" is a quality, and so are "light" and "orange",
// whatever kinds exist.
fn names_kind(world: World, object: [Text]) -> Bool {
  if object.is_empty() or is_known_quality(object) { return false }
  if without_article(object).size < object.size { return true }
  is_plural_in(world, object) and not object[1..].any(word => is_any_preposition(word))
}

// Returns where the name of a known kind begins, after any adjectives. A bird of prey isn't a sort
// of prey, so only the words before "of" can be adjectives.
fn kind_start(world: World, name: [Text]) -> Size? {
  start = try find_suffix(name, 0, rest => is_kind(world, rest))
  if name[..start].has("of") { none } else { start }
}

// A move costs a kind all that it inherited, so "are good swimmers" mustn't be taken for one.
fn check_move(world: World, name: Noun, called: Noun, is_described: Bool) {
  kind = world.find(name) else return
  parent = world.tree.parent(kind) else return
  if parent == family.root { return }
  if world.find(called) is some(other) {
    // An ancestor leaves it where it is, and a paradox is reported when the decree is enacted.
    if not is_described or world.tree.is_a(kind, other) or world.tree.is_a(other, kind) { return }
  }

  fail Misreading.unclear_move(name, world.name(parent))
}

// Returns the decree's parent, if that is an ancestor above the one that its subject has.
fn remote_ancestor(world: World, decree: Decree) -> Noun? {
  parent = try world.tree.parent(try world.find(decree.subject))
  called = try world.find(try decree.parent)
  if called != parent and world.tree.is_a(parent, called) { decree.parent } else { none }
}

// Reads "a bird", "birds" or "a heavy pink bird".
fn add_parent(edit decree: Decree, world: World, object: [Text]) {
  is_singular = without_article(object).size < object.size
  name = without_sort(without_article(object))
  if name.any(word => is_any_preposition(word)) { fail Misreading.not_one_kind }
  adjectives = kind_start(world, name)
    else name.find_where(word => vocabulary.build(word) is none)
    else fail Misreading.no_parent(name.join(" "))
  parent = noun(world, name[adjectives..], is_singular)
  words =
    name[..adjectives].filter(word => is_singular or not lexicon.is_filler_before_parent(word))
  is_described = words.any(word => not lexicon.is_degree(word))
  if decree.is_plain() { check_move(world, decree.subject, parent, is_described) }
  decree.parent = parent

  var start = 0
  for end in 1..=words.size {
    if lexicon.is_degree(words[end - 1]) { continue }
    decree.traits.push(quality(words[start..end], true))
    start = end
  }
}

// A verb that goes with "is" ends in "s", as in "is a pet and chases fish".
fn may_be_adjective(word: Str) -> Bool {
  may_be_verb = word.ends_with("s") and not word.ends_with("ss") and not word.ends_with("ous")
  not (may_be_verb or ends_name(word) or word is "of" | "the")
}

// Returns how many phrases to read as one. That's 1, unless they are like "is a black" and "and
// white bird", which end in a kind that is known.
fn description_size(world: World, rest: [Phrase]) -> Size {
  if not rest[0].lead.has("is") or rest[0].object is not ["a" | "an" | "the", _, ..] { return 1 }
  for at, phrase in rest {
    if at > 0 and (phrase.has_verb or phrase.lead is not ["and" | "but"]) { break }
    name = without_sort(without_article(phrase.excess()?.0 else phrase.object))
    start = kind_start(world, name)
    if at > 0 and not may_be_adjective(phrase.object[0]) { break }
    if not name[..start else name.size].all(word => may_be_adjective(word)) { break }
    if start is some(adjectives) {
      kind = name[adjectives..]
      is_one = not is_plural(kind) or noun(world, kind).one == kind.join(" ")
      return if adjectives > 0 and is_one { at + 1 } else { 1 }
    }
  }

  1
}

// "A mane" and "manes" are one trait.
fn sense(trait: Trait) -> Trait {
  if trait is :quirk(:having(thing), is_given) {
    :quirk(:having(stem(thing)), is_given)
  } else {
    trait
  }
}

// Leaves out what is said twice, and fails if two traits can't both hold.
fn one_per_topic(said: [Trait]) -> List<Trait> {
  var by_topic = Map<Topic, Trait>()
  for trait in said {
    first = by_topic.get_or_insert(sense(trait).topic(), trait)
    if sense(first) != sense(trait) { fail Misreading.clash(first, trait) }
  }

  by_topic.values()
}

// A kind always has one home, bed, food and parent, so a denial would leave the old one in place.
fn can_be_denied(world: World, phrase: Phrase) -> Bool {
  object = phrase.excess()?.0 else phrase.object
  match phrase.verb {
    :live | :sleep | :eat => false
    :have => true
    _ if find_suffix(object, 0, is_about_living) is not none => false
    :be => object is not ["a" | "an", ..]
      and not (object.size > 1 and is_kind(world, object[..1]) and is_plural_in(world, object[..1]))
      and not is_somewhere(object)
      and not (names_kind(world, object) and kind_start(world, without_sort(object)) is not none)
    :act => object.size == 1 or verb_of(object[0]) is none and not is_moving_home(object)
  }
}

// As in the end of "allowed to eat nuts".
fn is_about_living(words: [Text]) -> Bool {
  words is ["to", verb, _, ..] and verb_of(verb) is some(:live | :sleep | :eat)
}

// As in "in the sea".
pub fn is_somewhere(words: [Text]) -> Bool {
  words is [preposition, _, ..]
    and is_place_preposition(preposition)
    and vocabulary.place(without_article(words[1..]).join(" ")) is not none
}

// As in "swim in the sea".
fn is_moving_home(act: [Text]) -> Bool {
  vocabulary.implied_part(act[0]) is not none and is_somewhere(act[1..])
}

fn add_phrase(edit decree: Decree, world: World, phrase: Phrase) {
  Phrase { verb, is_denied, object, .. } = phrase
  if is_denied and not can_be_denied(world, phrase) { fail Misreading.only_says_what_not }
  if phrase.excess() is some((name, build)) {
    opening = Phrase { ..phrase, object: name }
    if not is_denied and names_kind(world, name) or opening.may_hide_verb() {
      add_phrase(edit decree, world, opening)
    }

    if not is_denied { decree.traits.push(:build(build)) }
    return
  }

  // Only a phrase with an "is" or an "are" of its own gives a parent. "And chase mice" has neither.
  if verb == :be and not is_denied and names_kind(world, object) {
    if decree.parent is not none and (phrase.has_verb or object is ["a" | "an", ..]) {
      fail Misreading.two_parents
    }

    if not phrase.has_verb { fail Misreading.unknown_verb(object.join(" ")) }
    return add_parent(edit decree, world, object)
  }

  if phrase.may_hide_verb() { fail Misreading.unknown_verb(object.join(" ")) }
  said: List<Trait> = match verb {
    :live => [:home(read_place(object))]
    :sleep => [:bed(read_place(object))]
    :eat => [:diet(diet(world, object))]
    :have => [possession(world, object, not is_denied)]
    _ if is_denied and phrase.manners() is [quirk] => [:quirk(quirk, false)]
    :be if denied_build(phrase) is not none => []  // This is left to `settle_build`.
    :be => [quality(object, not is_denied)]
    :act => abilities(object, not is_denied)
  }

  decree.traits += said
}

fn denied_build(phrase: Phrase) -> Build? {
  if phrase.verb != :be or not phrase.is_denied { return none }
  phrase.excess()?.1 else vocabulary.build(try quality_word(phrase.object))
}

// A kind always has a build, so to deny one is to give another: the one that it has, if it can.
fn settle_build(edit decree: Decree, world: World, denied: [Build]) {
  if denied.is_empty() or decree.traits.any(trait => trait is :build(_)) { return }

  (after, kind) = trial(world, decree) else return
  had = after.build(kind)
  choices: List<Build> = [had, :light, :heavy, :tiny]

  // If every build is denied, `check_denials` turns the line down.
  decree.traits.push(:build(choices.first_where(build => not denied.has(build)) else had))
}

// No player can name this kind.
const stand_in = Noun { one: "?", many: "?" }

// Enacts the decree in a copy of the world, and returns that with a kind that it's sure to reach.
// A paradox gives none, and is reported when the decree is enacted.
fn trial(world: World, decree: Decree) -> (World, Kind)? {
  var decrees: List<Decree> = [decree]
  if decree.description is some(description) {
    decrees.push(Decree {
      subject: stand_in,
      parent: decree.subject,
      traits: [description.trait()],
    })
  }

  var after = copy world
  for next in decrees {
    after = after.after(next) catch _ { return none }
  }

  kind = after.kind(decrees[decrees.size - 1].subject)
  (after, kind)
}

// Tries the decree in a copy of the world, and fails if its subject keeps something that it denies.
fn check_denials(world: World, decree: Decree, said: [Phrase]) {
  denied = said.flat_map(phrase => denials_in(phrase))
  if denied.is_empty() { return }

  (after, kind) = trial(world, decree) else return
  rulings = after.rulings_for(kind)
  var kept = rulings.map(ruling => ruling.trait).filter(trait => not trait.is_denied())
  if not kept.any(trait => trait is :build(_)) { kept.push(:build(:light)) }
  if left_in_place(denied, kept) is some(trait) { fail Misreading.left_in_place(trait) }
}

// Has "can fly far" lift any "cannot fly far", even one that is yet to be spoken.
fn lift_denials(edit decree: Decree, said: [Phrase]) {
  for quirk in said.flat_map(phrase => phrase.manners()) {
    if not decree.traits.has(:quirk(quirk, false)) { _ = decree.traits.push_unique(:lifted(quirk)) }
  }
}

// Without their little words, "don't have only wings" and "aren't very furry" would take the part.
fn check_partial_denials(sentence: [Text]) {
  for clause in sentence.split_where(word => word is "and" | "but") {
    denial = find_suffix(
      clause,
      0,
      rest => rest is ["not" | "never" | "neither", ..] | ["no", "longer", ..],
    ) else continue
    for at in denial + 1..clause.size {
      is_partial = match clause[at - 1..] {
        [before, "only", ..] => before != "not"
        [_, "very", quality, ..] => vocabulary.part_for_quality(quality) is not none
        else => false
      }

      if is_partial { fail Misreading.stray_denial }
    }
  }
}

// After "are black and", "white birds" may describe a parent, though it looks just like "chase
// mice".
fn without_verb(world: World, said: [Phrase], text: Str) -> Misreading {
  verb = said.flat_map(phrase => phrase.lead).last_where(word => verb_of(word) is not none)
  ends_in_kind = find_suffix(wording.words(text), 0, rest => is_kind(world, rest)) is not none
  if verb is some("are" | "be") and ends_in_kind {
    :verb_or_description(text)
  } else {
    :unknown_verb(text)
  }
}

fn parse(world: World, sentence: [Text]) -> Decree {
  claim if succeeds { not skips_ancestors(world, result) }
  claim if succeeds { result.is_plain() or result.parent is none }

  reworded = with_except(world, sentence)
  plain = plain_words(reworded)
  check_hedges(sentence)
  (heading, predicate) = split_subject(world, plain)
  var decree = heading
  said = phrases.split(predicate)
  var rest = said[..], follows_parent = false
  while not rest.is_empty() {
    so_far = said[..said.size - rest.size + 1]
    if phrases.may_share_denial(so_far) { fail Misreading.and_after_denial }

    // What describes the parent, as in "a bird that is heavy", is meant for the subject.
    if not follows_parent and phrases.may_describe_object(so_far) { fail Misreading.second_subject }
    if not follows_parent and phrases.may_be_condition(so_far) { fail Misreading.stray_denial }

    if follows_parent and may_share_article(world, rest[0]) { fail Misreading.two_parents }

    had_parent = decree.parent is not none
    size = description_size(world, rest)
    add_phrase(edit decree, world, Phrase {
      ..copy rest[0],
      object: rest[..size].flat_map(phrase => phrase.object),
    }) catch :unknown_verb(text) {
      fail without_verb(world, so_far, text)
    }

    follows_parent = not had_parent and decree.parent is not none
    rest = rest[size..]
  }

  check_partial_denials(reworded)
  check_lost_sparings(world, decree.subject, said)

  // Lions that are called beasts stay cats, and any denial is judged by what cats have.
  ancestor = remote_ancestor(world, decree)
  if ancestor is not none { decree.parent = none }

  decree.traits = one_per_topic(decree.traits)
  denied_builds = said.filter_map(denied_build)
  check_description(world, decree, denied_builds)
  settle_build(edit decree, world, denied_builds)
  if ancestor is some(name) and decree.traits.is_empty() {
    fail Misreading.already_so(decree.subject, name)
  }

  check_sparing(world, decree)
  check_denials(world, decree, said)
  lift_denials(edit decree, said)
  decree
}

fn reads_back(world: World, decree: Decree) -> Bool {
  echo = parse(world, wording.sentence(decree.text())) catch _ { return false }
  has_same_parent = match (echo.parent, decree.parent) {
    (some(first), some(second)) => is_same_kind(first, second)
    (first, second) => first == second
  }

  has_same_parent
    and is_same_kind(echo.subject, decree.subject)
    and echo.description == decree.description
    and echo.spared == decree.spared
    and Set.of(echo.traits.map(sense)) == Set.of(decree.traits.map(sense))
}

// Whether the decree would move its subject up to an ancestor, and so out of the kinds in between.
spec fn skips_ancestors(world: World, decree: Decree) -> Bool {
  nodes = world.tree.nodes
  world.find(decree.subject) is some(kind)
    and decree.parent is some(parent)
    and world.find(parent) is some(broader)
    and kind != family.root
    and broader != nodes[kind].parent
    and family.belongs(nodes, nodes[kind].parent, broader)
}

// Turns down a decree whose own words would mean something else, so that the myth never misquotes.
pub fn read_decree(world: World, sentence: [Text]) -> Decree {
  claim if succeeds { not skips_ancestors(world, result) }
  claim if succeeds { result.is_plain() or result.parent is none }

  decree = parse(world, sentence)
  if not reads_back(world, decree) { fail Misreading.ambiguous(decree.text()) }
  decree
}
