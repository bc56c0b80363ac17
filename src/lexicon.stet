// The lists of words that shape a sentence, grouped by the job that they do. Those that name
// places, foods, builds, parts and acts are in vocabulary.stet.
import ./vocabulary
import ./wording { find_suffix }

// Verbs.

// An `act` is something that a creature can do, such as "fly" or "lay eggs".
pub type Verb = be | have | live | sleep | eat | act

pub fn verb_of(word: Str) -> Verb? {
  match word {
    "is" | "are" | "be" => :be
    "has" | "have" | "with" | "without" => :have
    "live" | "lives" | "dwell" | "dwells" => :live
    "sleep" | "sleeps" | "rest" | "rests" | "roost" | "roosts" | "nest" | "nests" => :sleep
    "eat" | "eats" | "hunt" | "hunts" => :eat
    else => none
  }
}

pub fn is_auxiliary(word: Str) -> Bool {
  word is "shall" | "will" | "must" | "may" | "should" | "can" | "do" | "does" | "also" | "now"
}

pub fn is_pronoun(word: Str) -> Bool { word is "it" | "they" }

pub fn calls_for_verb(word: Str) -> Bool {
  is_pronoun(word) or is_auxiliary(word) and word is not ("also" | "now")
}

// To be "allowed to fly" is to be able to.
pub fn means_able(word: Str) -> Bool {
  word is "allowed" | "permitted" | "free" | "meant" | "supposed" | "going" | "made" | "built"
}

pub fn is_manner(word: Str) -> Bool { word is "well" | "fast" | "far" | "high" }

// Joiners and prepositions.

pub fn is_relative(word: Str) -> Bool { word is "that" | "which" | "who" }

pub fn is_joiner(word: Str) -> Bool { is_relative(word) or word is "and" | "but" | "or" | "nor" }

// These may introduce a home or a bed, as in "in the sea".
pub fn is_place_preposition(word: Str) -> Bool { word is "in" | "on" | "at" | "among" | "under" }

// What follows one of these is about something else, as "mice" is in "a friend to mice". "Of" and
// "with" aren't here, since "lots of legs" and "with legs" both give legs.
pub fn is_any_preposition(word: Str) -> Bool {
  is_place_preposition(word)
    or word is "to" | "for" | "from" | "by" | "like" | "near" | "about" | "around" | "as"
    or word is "over" | "above" | "below" | "beneath" | "behind" | "between" | "inside" | "into"
    or word is "along" | "across" | "against"
}

// The words before any preposition, such as "fur" in "fur on their legs".
pub fn before_preposition(words: [Text]) -> [Text] {
  words[..find_suffix(words, 1, rest => is_any_preposition(rest[0])) else words.size]
}

// Words that qualify another.

pub fn without_article(phrase: [Text]) -> [Text] {
  if phrase is ["a" | "an" | "the", _, ..] { phrase[1..] } else { phrase }
}

pub fn is_sort(word: Str) -> Bool {
  word.trim_suffix("s") is "kind" | "sort" | "type" | "breed"
    or word is "species" | "variety" | "varieties"
}

// These stay with the quality that follows them, as in "rather shy".
pub fn is_degree(word: Str) -> Bool {
  word is "quite" | "rather" | "too" | "so" | "far" | "much" | "really" | "fairly" | "slightly"
    or word is "somewhat" | "mostly" | "highly" | "extremely" | "terribly" | "incredibly"
}

// These make a decree true only in part, so a line that has one is turned down.
pub fn is_hedge(word: Str) -> Bool {
  word is "often" | "sometimes" | "occasionally" | "rarely" | "seldom" | "hardly" | "barely"
    or word is "scarcely" | "almost" | "nearly" | "less" | "might" | "maybe" | "perhaps"
}

// These are dropped from a line before it's read.
pub fn is_passed_over(word: Str) -> Bool {
  word is "always" | "usually" | "only" | "other" | "very"
}

// These describe nothing before a plural, as in "lions are all cats".
pub fn is_filler_before_parent(word: Str) -> Bool {
  word is "all" | "both" | "each" | "just" | "actually" | "simply" | "still"
}

// Names.

// With one of these, a name would pick out some of a kind, or several kinds, or none.
pub fn is_never_in_name(word: Str) -> Bool {
  is_joiner(word)
    or is_denial(word)
    or verb_of(word) is not none
    or word is "a" | "an" | "all" | "some" | "most" | "except" | "in" | "on" | "there"
    or word is "i" | "you" | "it" | "they" | "them" | "what" | "where" | "why" | "how"
    or word is "every" | "each" | "any" | "mostly" | "too"
    or is_hedge(word)
}

pub fn ends_name(word: Str) -> Bool { is_never_in_name(word) or is_any_preposition(word) }

// These would make a new kind of some of an old one, as in "many birds".
pub fn is_amount(word: Str) -> Bool {
  word is "none" | "nothing" | "nobody" | "few" | "several" | "many" | "lots" | "plenty" | "half"
    or word is "both" | "certain" | "this" | "these" | "those"
}

// These are said around a name, as in "actually penguins", and are no part of a new one.
pub fn is_remark_on_name(word: Str) -> Bool {
  word is "actually" | "please" | "let" | "then" | "so" | "yet" | "still" | "just" | "however"
    or word is "could" | "would" | "because" | "while" | "if" | "everywhere" | "again"
}

const nouns_in_ly: List<Text> = ["fly", "jelly", "lily", "belly", "grizzly", "molly", "family"]

pub fn is_adverb(word: Str) -> Bool {
  word.ends_with("ly") and not word.contains("-") and not nouns_in_ly.any(it => word.ends_with(it))
}

// By itself, each of these means all creatures.
pub fn names_all_creatures(name: Str) -> Bool {
  name is "animal" | "animals" | "things" | "everything" | "everyone" | "everybody"
}

// Before a description, each of these means all creatures, and no kind's name begins with one. This
// differs from `names_all_creatures` because a bare "anything" is turned down, and because a name
// may begin with "animal".
pub const sweeping_pronouns: List<Text> = [
  "everything", "everyone", "everybody", "anything", "anyone", "anybody",
]

// Denials.

pub fn is_denial(word: Str) -> Bool { word is "not" | "never" | "no" | "neither" }

// "Without" denies too, but it's also a verb, and so isn't in `is_denial`.
pub fn denies(word: Str) -> Bool { is_denial(word) or word == "without" }

// These deny something wherever they stand, in a way that the game can't read.
pub fn is_roundabout_denial(word: Str) -> Bool {
  word is "instead" | "except" | "lack" | "lacks" | "lacking" | "zero" | "forbidden"
    or word is "incapable" | "devoid" | "none" | "lieu"
}

// These say that a thing isn't there, and would otherwise pass for describing it. Unlike those of
// `is_roundabout_denial`, they may deny nothing, as in "can shed their scales" or "have a lost
// look".
pub fn is_loss(word: Str) -> Bool {
  word is "lost" | "missing" | "gone" | "absent" | "absence" | "nonexistent" | "non-existent" | "0"
    or word is "shed" | "dropped" | "outgrown" | "given" | "traded" | "swapped" | "exchanged"
    or word is "replaced" | "rid" | "bereft" | "deprived" | "stripped" | "minus" | "sans"
    or word is "replacing" | "discarded" | "abandoned" | "removed"
}

// These begin a reason or a condition, as in "cannot fly because they are heavy".
pub fn begins_clause(word: Str) -> Bool {
  word is "because" | "since" | "although" | "though" | "if" | "unless" | "until" | "when"
    or word is "while" | "they"
}

// These add nothing to a denial, as in "cannot even fly", and are dropped from it.
pub fn stresses_denial(word: Str) -> Bool {
  word is "any" | "anymore" | "either" | "even" | "ever" | "really" | "whatsoever"
}

// These don't describe the part in "haven't got their fur" or "no trace of fur".
pub fn is_filler_before_denied_part(word: Str) -> Bool {
  word is "got" | "their" | "its" | "a" | "an" | "the" | "single" | "more" | "trace" | "of"
    or is_sort(word)
}

// Sparings.

// These may spare a kind, as in "aside from emus", but not in a way that the game can read.
pub fn hints_at_sparing(word: Str) -> Bool {
  word is "aside" | "save" | "bar" | "barring" | "besides" | "minus" | "unlike" | "excluded"
    or word is "excepting" | "excepted" | "exception" | "exceptions"
}

// These may stand before the name in "but not for the heavy birds".
pub fn may_precede_spared_kind(word: Str) -> Bool {
  word is "a" | "an" | "the" | "all" | "some" | "just" | "for" | "including" | "counting"
    or vocabulary.build(word) is not none
}
