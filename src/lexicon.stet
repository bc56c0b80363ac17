// The lists of words that shape a sentence, grouped by the job that they do. Those that name
// places, foods, builds, parts and acts are in vocabulary.stet.
import ./grammar { find_suffix }
import ./vocabulary

// Verbs.

// An `act` is something that a creature can do, such as "fly" or "lay eggs".
pub type Verb = be | have | live | sleep | eat | act

pub fn verb_of(word: Str) -> Verb? {
  match word {
    "is" | "are" | "be" => :be
    "has" | "have" | "with" | "without" => :have
    "live" | "lives" | "dwell" | "dwells" => :live
    "sleep" | "sleeps" | "rest" | "rests" | "roost" | "roosts" | "nest" | "nests" => :sleep
    "eat" | "eats" | "hunt" | "hunts" => :eat
    else => none
  }
}

pub fn is_auxiliary(word: Str) -> Bool {
  word is "shall" | "will" | "must" | "may" | "should" | "can" | "do" | "does" | "also" | "now"
}

pub fn is_pronoun(word: Str) -> Bool { word is "it" | "they" }

pub fn calls_for_verb(word: Str) -> Bool {
  is_pronoun(word) or is_auxiliary(word) and word is not ("also" | "now")
}

// To be "allowed to fly" is to be able to.
pub fn is_leave(word: Str) -> Bool {
  word is "allowed" | "permitted" | "free" | "meant" | "supposed" | "going" | "made" | "built"
}

pub fn is_manner(word: Str) -> Bool { word is "well" | "fast" | "far" | "high" }

// Joiners and prepositions.

pub fn is_relative(word: Str) -> Bool { word is "that" | "which" | "who" }

pub fn is_joiner(word: Str) -> Bool { is_relative(word) or word is "and" | "but" | "or" | "nor" }

pub fn is_preposition(word: Str) -> Bool { word is "in" | "on" | "at" | "among" | "under" }

// What follows one of these is about something else, as "mice" is in "a friend to mice".
pub fn is_link(word: Str) -> Bool {
  is_preposition(word)
    or word is "to" | "for" | "from" | "by" | "like" | "near" | "about" | "around" | "as"
    or word is "over" | "above" | "below" | "beneath" | "behind" | "between" | "inside" | "into"
    or word is "along" | "across" | "against"
}

// The words before any link, such as "fur" in "fur on their legs".
pub fn before_link(words: [Text]) -> [Text] {
  words[..find_suffix(words, 1, rest => is_link(rest[0])) else words.size]
}

// Words that qualify another.

pub fn without_article(phrase: [Text]) -> [Text] {
  if phrase is ["a" | "an" | "the", _, ..] { phrase[1..] } else { phrase }
}

pub fn is_sort(word: Str) -> Bool {
  word.trim_suffix("s") is "kind" | "sort" | "type" | "breed"
    or word is "species" | "variety" | "varieties"
}

pub fn is_degree(word: Str) -> Bool {
  word is "quite" | "rather" | "too" | "so" | "far" | "much" | "really" | "fairly" | "slightly"
    or word is "somewhat" | "mostly" | "highly" | "extremely" | "terribly" | "incredibly"
}

pub fn is_hedge(word: Str) -> Bool {
  word is "often" | "sometimes" | "occasionally" | "rarely" | "seldom" | "hardly" | "barely"
    or word is "scarcely" | "almost" | "nearly" | "less" | "might" | "maybe" | "perhaps"
}

pub fn is_passed_over(word: Str) -> Bool {
  word is "always" | "usually" | "only" | "other" | "very"
}

// These describe nothing before a plural, as in "lions are all cats".
pub fn is_stray(word: Str) -> Bool {
  word is "all" | "both" | "each" | "just" | "actually" | "simply" | "still"
}

// Names.

// These would make a name that picks out some of a kind, or several kinds, or none.
pub fn is_grammar(word: Str) -> Bool {
  is_joiner(word)
    or is_denial(word)
    or verb_of(word) is not none
    or word is "a" | "an" | "all" | "some" | "most" | "except" | "in" | "on" | "there"
    or word is "i" | "you" | "it" | "they" | "them" | "what" | "where" | "why" | "how"
    or word is "every" | "each" | "any" | "mostly" | "too"
    or is_hedge(word)
}

pub fn ends_name(word: Str) -> Bool { is_grammar(word) or is_link(word) }

pub fn is_amount(word: Str) -> Bool {
  word is "none" | "nothing" | "nobody" | "few" | "several" | "many" | "lots" | "plenty" | "half"
    or word is "both" | "certain" | "this" | "these" | "those"
}

// These are said around a name, and are no part of it.
pub fn is_aside(word: Str) -> Bool {
  word is "actually" | "please" | "let" | "then" | "so" | "yet" | "still" | "just" | "however"
    or word is "could" | "would" | "because" | "while" | "if" | "everywhere" | "again"
}

const nouns_in_ly: List<Text> = ["fly", "jelly", "lily", "belly", "grizzly", "molly", "family"]

pub fn is_adverb(word: Str) -> Bool {
  word.ends_with("ly") and not word.contains("-") and not nouns_in_ly.any(it => word.ends_with(it))
}

pub fn is_every_creature(name: Str) -> Bool {
  name is "animal" | "animals" | "things" | "everything" | "everyone" | "everybody"
}

// Before a description, each of these means all creatures. No kind's name begins with one.
pub const everyone: List<Text> = [
  "everything", "everyone", "everybody", "anything", "anyone", "anybody",
]

// Denials.

pub fn is_denial(word: Str) -> Bool { word is "not" | "never" | "no" | "neither" }

pub fn denies(word: Str) -> Bool { is_denial(word) or word == "without" }

pub fn is_roundabout_denial(word: Str) -> Bool {
  word is "instead" | "except" | "lack" | "lacks" | "lacking" | "zero" | "forbidden"
    or word is "incapable" | "devoid" | "none" | "lieu"
}

// These say that a thing isn't there, and would otherwise pass for describing it.
pub fn is_loss(word: Str) -> Bool {
  word is "lost" | "missing" | "gone" | "absent" | "absence" | "nonexistent" | "non-existent" | "0"
    or word is "shed" | "dropped" | "outgrown" | "given" | "traded" | "swapped" | "exchanged"
    or word is "replaced" | "rid" | "bereft" | "deprived" | "stripped" | "minus" | "sans"
    or word is "replacing" | "discarded" | "abandoned" | "removed"
}

// These begin a reason or a condition, as in "cannot fly because they are heavy".
pub fn begins_clause(word: Str) -> Bool {
  word is "because" | "since" | "although" | "though" | "if" | "unless" | "until" | "when"
    or word is "while" | "they"
}

// These add nothing to a denial, as in "cannot even fly", and are dropped wherever they stand in
// it.
pub fn stresses_denial(word: Str) -> Bool {
  word is "any" | "anymore" | "either" | "even" | "ever" | "really" | "whatsoever"
}

// These don't describe the part in "haven't got their fur" or "no trace of fur".
pub fn leaves_whole(word: Str) -> Bool {
  word is "got" | "their" | "its" | "a" | "an" | "the" | "single" | "more" | "trace" | "of"
    or is_sort(word)
}

// Sparings.

// These may make an exception, as in "aside from emus", but not one that the game can read.
pub fn leaves_out(word: Str) -> Bool {
  word is "aside" | "save" | "bar" | "barring" | "besides" | "minus" | "unlike" | "excluded"
    or word is "excepting" | "excepted" | "exception" | "exceptions"
}

// These may stand before the name in "but not for the heavy birds".
pub fn picks_out(word: Str) -> Bool {
  word is "a" | "an" | "the" | "all" | "some" | "just" | "for" | "including" | "counting"
    or vocabulary.build(word) is not none
}
