// A decree, and the words that it's written down in.
import ./english { Noun, capitalized, series }
import ./phrases { can_share_verb }
import ./traits { Description, Trait }

// With no parent and no traits, a decree just calls its subject into being.
pub data Decree {
  subject: Noun,
  description: Description? = none,
  spared: List<Noun> = [],
  parent: Noun? = none,
  traits: List<Trait> = [],
  is_amendment: Bool = false,  // It answers a petition.
}

// Whether it neither describes its subject nor spares any of it.
pub fn Decree.is_plain(self) -> Bool { @description is none and @spared.is_empty() }

// The form that a verb takes: "it has", "they have" or "let them have".
pub type Form = singular | plural | bare

table Verb | singular: Str | plural: Str | bare: Str {
  be       | "is"          | "are"       | "be"
  have     | "has"         | "have"      | "have"
  live     | "lives"       | "live"      | "live"
  sleep    | "sleeps"      | "sleep"     | "sleep"
  eat      | "eats"        | "eat"       | "eat"
}

fn Verb.text(self, form: Form) -> Str {
  match form {
    :singular => @singular
    :plural => @plural
    :bare => @bare
  }
}

fn lacking(thing: Str) -> Text { "no {thing.trim_prefix("a ").trim_prefix("an ")}" }

fn verb_and_object(trait: Trait, form: Form) -> (Verb, Text) {
  match trait {
    :home(place) => (:live, place.at)
    :bed(place) => (:sleep, place.at)
    :diet(:food(food)) => (:eat, food.name)
    :diet(:prey(prey)) => (:eat, prey.many)
    :build(build) => (:be, build.name)
    :part(part, is_given) => {
      thing = if form == :singular { part.one } else { part.many }
      (:have, if is_given { thing } else { lacking(thing) })
    }
    :quirk(:having(thing), is_given) => (:have, if is_given { thing } else { lacking(thing) })
    :quirk(quirk, is_given) => (:be, if is_given { quirk.object() } else { "not {quirk.object()}" })
    :lifted(quirk) => verb_and_object(:quirk(quirk, true), form)
  }
}

// Whether words that follow the trait's, with no verb of their own, could be taken for an act. A
// player may say "have able to sing", which is a thing but reads the same way.
fn reads_as_ability(trait: Trait) -> Bool {
  trait is :quirk(:ability(_), _) | :lifted(:ability(_))
    or trait is :quirk(:having(thing), true) and thing.starts_with("able to ")
}

// Words traits as in "is heavy and has wings and a beak". Neighbors share their verb if they can.
// What they give goes before what they deny, since "no wings and fins" reads as neither.
pub fn predicate(traits: [Trait], form: Form) -> Text {
  var groups = List<(Verb, List<Text>)>(), follows_ability = false
  for neighbors in traits.chunks_by(trait => verb_and_object(trait, form).0) {
    for trait in neighbors.sorted_by(other => other.is_denied()) {
      (verb, object) = verb_and_object(trait, form)
      shares_verb = groups.last() is some((shared, _))
        and shared == verb
        and can_share_verb(verb.bare, follows_ability, object)
      if not shares_verb { groups.push((verb, [])) }
      groups[groups.size - 1].1.push(object)
      follows_ability = reads_as_ability(trait)
    }
  }

  clauses = groups.map(((verb, objects)) => "{verb.text(form)} {series(objects)}")
  if groups.size > 1 and groups.any(group => group.1.size > 1) {
    return "{clauses[..clauses.size - 1].join(", ")}, and {clauses[clauses.size - 1]}"
  }

  series(clauses)
}

// Words a kind as in "birds that are heavy" or "a bird that is heavy".
pub fn described(name: Noun, description: Description?, form: Form) -> Text {
  kind = if form == :singular { name.with_article() } else { name.many }
  trait = description?.trait() else return kind
  "{kind} that {predicate([trait], form)}"
}

// What is said to repeal the decree, without a full stop.
pub fn Decree.retraction(self) -> Text { "I take this back: {@text()}" }

// The decree as a sentence, without its full stop.
pub fn Decree.text(self) -> Text {
  if @parent is some(parent) {
    kinship = "{capitalized(@subject.with_article())} is {parent.with_article()}"
    return if @traits.is_empty() {
      kinship
    } else {
      "{kinship} that {predicate(@traits, :singular)}"
    }
  }

  if @traits.is_empty() {
    // "Caribous" doesn't look like a plural, so it would be read as a wonder.
    is_plain = Noun.from_many(@subject.many) is not none
    return "Let there be {if is_plain { @subject.many } else { @subject.with_article() }}"
  }

  var whom = described(@subject, @description, :plural)
  if not @spared.is_empty() { whom += " except {series(@spared.map(name => name.many))}" }
  if @is_amendment { return "Let {whom} {predicate(@traits, :bare)}" }
  "All {whom} {predicate(@traits, :plural)}"
}
