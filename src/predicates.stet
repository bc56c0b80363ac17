// Reads the traits that one phrase gives or denies, as in "live in the sea" or "have no wings".
import ./denials
import ./english { Noun }
import ./family
import ./lexicon { before_preposition, is_place_preposition, without_article }
import ./manners
import ./misreadings { Misreading }
import ./names { is_kind, is_plural, noun }
import ./nature { Build, Place }
import ./phrases { Phrase }
import ./traits { Diet, Quirk, Topic, Trait }
import ./vocabulary
import ./wording
import ./world { World }

pub fn traits_in(world: World, phrase: Phrase) -> List<Trait> {
  if manners.trait_in(phrase) is some(trait) { return [trait] }
  Phrase { verb, is_denied, object, .. } = phrase
  match verb {
    :live => [:home(read_place(object))]
    :sleep => [:bed(read_place(object))]
    :eat => [:diet(diet(world, object))]
    :have => [possession(world, object, not is_denied)]
    :be if denied_build(phrase) is not none => []  // This is left to `denials.settle_build`.
    :be => [quality(object, not is_denied)]
    :act => abilities(object, not is_denied)
  }
}

pub fn read_place(object: [Text]) -> Place {
  if object is ["under", "the", "ground"] { return :caves }
  has_preposition = object.size > 1 and is_place_preposition(object[0])
  name = without_article(if has_preposition { object[1..] } else { object }).join(" ")
  vocabulary.place(name) else fail Misreading.unknown_place(name)
}

// As in "in the sea".
pub fn is_somewhere(words: [Text]) -> Bool {
  words is [preposition, _, ..]
    and is_place_preposition(preposition)
    and vocabulary.place(without_article(words[1..]).join(" ")) is not none
}

fn diet(world: World, object: [Text]) -> Diet {
  name = without_article(object)
  if vocabulary.food(name.join(" ")) is some(food) { return :food(food) }
  if name is ["meat"] { return :prey(world.name(family.root)) }

  // "Small seeds" aren't a new kind of creature.
  ends_in_food = vocabulary.food(name[name.size - 1]) is not none
  if not is_kind(world, name) and (ends_in_food or not is_plural(name)) {
    fail Misreading.unknown_food(name.join(" "))
  }

  // "Heavy birds" would otherwise become a new kind, which no bird belongs to.
  if name is [first, _, ..]
      and vocabulary.build(first) is not none
      and is_kind(world, name[1..])
      and not is_kind(world, name) {
    fail Misreading.not_one_kind
  }

  :prey(noun(world, name))
}

fn possession(world: World, object: [Text], is_given: Bool) -> Trait {
  name = if object is ["up", "to", _, ..] { object[2..] } else { without_article(object) }

  // "Thick fur" is fur, and so is "fur on their legs". But "no fur on their legs" isn't "no fur".
  head = before_preposition(name)
  if is_given or head.size == name.size {
    for start in 0..head.size {
      part = vocabulary.part(head[start..].join(" ")) else continue
      if not is_given { denials.check_whole_part(head[..start]) }
      return :part(part, is_given)
    }
  }

  // "No manes" has to be on the same topic as "a mane".
  wanted = stem(object.join(" "))
  known = world.quirks.first_where(quirk => quirk is :having(thing) and stem(thing) == wanted)
  :quirk(if known is some(quirk) { quirk } else { :having(object.join(" ")) }, is_given)
}

fn stem(thing: Str) -> Text {
  Noun.guess(without_article(wording.words(thing)).join(" ")).one
}

// The last word is the quality in "quite furry" or "allowed to fly", and not in "afraid to fly" or
// "afraid of flies".
pub fn quality_word(object: [Text]) -> Text? {
  is_allowed = object is [.., word, "to", _] and lexicon.means_able(word)
  is_about_another = before_preposition(object).size < object.size and not is_allowed
    or object.has("of") and object is not ["kind" | "sort", "of", _]
  if is_about_another { none } else { object[object.size - 1] }
}

pub fn quality(object: [Text], is_given: Bool) -> Trait {
  word = quality_word(object) else return :quirk(made_up_quality(object), is_given)
  if is_given and vocabulary.build(word) is some(build) { return :build(build) }
  if not is_given and vocabulary.part_for_quality(word) is not none {
    denials.check_whole_part(object[..object.size - 1])
  }

  if vocabulary.implied_part(word) is some(part) { return :part(part, is_given) }
  if vocabulary.lacked_part(word) is some(part) { return :part(part, not is_given) }
  :quirk(made_up_quality(object), is_given)
}

// "Able to" is still in the object if another word came before it, as in "are not even able to
// sing".
fn made_up_quality(object: [Text]) -> Quirk {
  if object is ["able", "to", _, ..] { return :ability(object[2..].join(" ")) }
  :being(object.join(" "))
}

pub fn denied_build(phrase: Phrase) -> Build? {
  if phrase.verb != :be or not phrase.is_denied { return none }
  phrase.excess()?.1 else vocabulary.build(try quality_word(phrase.object))
}

// "Swim in the sea" gives fins and a home. An act that stands for no body part is a quirk.
fn abilities(act: [Text], is_given: Bool) -> List<Trait> {
  if vocabulary.implied_part(act[0]) is some(part) {
    if act.size == 1 { return [:part(part, is_given)] }
    if is_given and is_place_preposition(act[1]) {
      return [:part(part, true), :home(read_place(act[1..]))]
    }
  }

  verb = vocabulary.trick(act[0]) else act[0]
  [:quirk(:ability("{verb} {act[1..].join(" ")}".trim_end()), is_given)]
}

// "A mane" and "manes" are one trait.
pub fn sense(trait: Trait) -> Trait {
  if trait is :quirk(:having(thing), is_given) {
    :quirk(:having(stem(thing)), is_given)
  } else {
    trait
  }
}

// Leaves out what is said twice, and fails if two traits can't both hold.
pub fn one_per_topic(said: [Trait]) -> List<Trait> {
  var by_topic = Map<Topic, Trait>()
  for trait in said {
    first = by_topic.get_or_insert(sense(trait).topic(), trait)
    if sense(first) != sense(trait) { fail Misreading.clash(first, trait) }
  }

  by_topic.values()
}
