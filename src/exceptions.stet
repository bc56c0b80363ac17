// Reads an exception that is made with "but", and finds one that would be lost.
part of grammar

// Puts "except" for a "but" that follows the subject, or else for one that ends the line. This
// comes before `plain_words`, after which "but only emus" would look like "but emus".
fn with_except(world: World, sentence: [Text]) -> List<Text> {
  buts = [sentence.find("but"), sentence.find_last_where(word => word == "but")]
  buts.filter_map(at => except_at(world, sentence, try at)).first() else sentence
}

// Returns none unless the "but" or "but not" introduces just the plurals of narrower kinds.
fn except_at(world: World, sentence: [Text], at: Size) -> List<Text>? {
  front = sentence[..at]
  has_not = sentence[at..] is [_, "not", ..]
  (names, rest) = plurals(world, sentence[if has_not { at + 2 } else { at + 1 }..])

  // Nobody is spared in "not only birds but emus" or "but emus only".
  if names.is_empty() or not has_not and has_not_only(front) or rest is ["only"] { return none }

  clause = wording.words("except {english.series(names.map(name => name.many))}")
  reworded = front + clause + rest
  decree = (split_subject(world, plain_words(reworded)).0) catch _ { return none }
  is_exception =
    decree.spared.all(name => names.has(name) and is_below(world, name, decree.subject))
  if not is_exception { return none }

  // "Fish eat fish but not eels" may as well say what isn't eaten.
  if has_not and ends_in_food(front) { fail Misreading.only_says_what_not }
  reworded
}

// Reads as many plurals of kinds as "and" or "or" joins, and returns them with the words after.
fn plurals(world: World, words: [Text]) -> (List<Noun>, [Text]) {
  var names = List<Noun>(), next = words, rest = words
  loop {
    item = if next is ["the", ..] { next[1..] } else { next }
    size = longest_name(
      item,
      size => is_kind(world, item[..size]) and is_plural_in(world, item[..size]),
    ) else break
    names.push(world.name(find_kind(world, item[..size]) else panic("it was found just now")))
    rest = item[size..]
    if rest is not ["and" | "or", ..] { break }
    next = rest
    while next is ["and" | "or", ..] { next = next[1..] }
  }

  (names, rest)
}

fn has_not_only(words: [Text]) -> Bool {
  find_suffix(words, 0, rest => rest is ["not", "only" | "just", ..]) is not none
}

// Whether no other verb is joined on after a food. "With their beaks" only says how they eat it.
fn ends_in_food(words: [Text]) -> Bool {
  food = words[(words.find_last_where(word => verb_of(word) == :eat) else return false) + 1..]
  next = find_suffix(
    food,
    0,
    it => it is [word, _, ..] and is_joiner(word) and starts_predicate(it[1..]),
  )
  food is not ([] | ["and"]) and next is none
}

fn is_below(world: World, name: Noun, subject: Noun) -> Bool {
  (some(kind), some(broader)) = (world.find(name), world.find(subject)) else return false
  kind != broader and world.tree.is_a(kind, broader)
}

// Whether the words begin with the name of the subject, or of a kind below it.
fn begins_with_kind_of(world: World, subject: Noun, words: [Text]) -> Bool {
  size = longest_name(words, size => is_kind(world, words[..size])) else return false
  name = Noun.guess(words[..size].join(" "))
  is_same_kind(name, subject) or is_below(world, name, subject)
}

// Whether the words are like "an emu", "heavy birds" or "the heavy ones".
fn picks_some_of(world: World, subject: Noun, phrase: Phrase) -> Bool {
  start =
    phrase.object.find_where(word => not lexicon.may_precede_spared_kind(word)) else return false
  name = phrase.object[start..]

  // A bare singular is no kind in "can sing but not crow", and a plural such as "voles" is no act.
  is_noun = start > 0 or longest_name(name, size => is_plural(name[..size])) is not none
  is_noun and begins_with_kind_of(world, subject, name)
    or name is ["ones" | "those", ..]
    or phrase.verb == :act
      and phrase.lead.has("not")
      and name is [word]
      and Noun.guess(word).one != word
}

// Fails if a phrase may be meant to leave some of the subject out, as "aside from emus" and "but
// not an emu" are. It would pass for a trait, and they would get all the others.
fn check_lost_exceptions(world: World, subject: Noun, said: [Phrase]) {
  var is_contrast = false
  for phrase in said {
    Phrase { lead, has_verb, object, .. } = phrase
    if lead is not ["or" | "nor"] {
      is_contrast = lead is [.., "but" | "not" | "never" | "neither"]
    }

    if has_verb { is_contrast = false }

    // "Save" is a verb in "can save emus".
    is_set_aside = object[if has_verb { 1 } else { 0 }..].any(
      word => lexicon.hints_at_sparing(word)
    ) and find_suffix(object, 0, rest => begins_with_kind_of(world, subject, rest)) is not none
    if is_set_aside or is_contrast and picks_some_of(world, subject, phrase) {
      fail Misreading.unclear_exception
    }
  }
}
