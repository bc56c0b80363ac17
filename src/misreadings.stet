// Why a line can't be read as a decree or a name. guidance.stet words each reason for the player.
import ./english { Noun }
import ./heredity { Ruling }
import ./leftovers { left_in_place }
import ./nature { Build }
import ./traits { Topic, Trait }

pub type Misreading =
  // The line as a whole.
  | no_verb
  | comparison
  | hedge(Text)
  | second_subject
  | ambiguous(Text)
  // Names.
  | not_one_kind
  | more_than_a_kind
  | not_a_kind(Text)
  | verb_in_name(Text)
  | odd_name(Text)
  | unknown_kind(Text)
  // Descriptions of the subject.
  | odd_description
  | vague_build(word: Text, build: Build)
  | described_parent
  | described_trait(Topic)
  // Sparings.
  | sparing_parent(kind: Noun, parent: Noun)
  | spares_all(Noun)
  | not_below(spared: Noun, kind: Noun)
  | has_anyway(spared: Noun, Ruling)
  | unclear_sparing
  // Traits.
  | unknown_place(Text)
  | unknown_food(Text)
  | unknown_phrase(Text)
  | unknown_verb(Text)
  | verb_or_description(Text)
  | clash(Trait, Trait)
  // Denials.
  | only_says_what_not
  | stray_denial
  | left_in_place(Trait)
  | undenied_or
  | and_after_denial
  // Parents.
  | no_parent(Text)
  | two_parents
  | already_so(kind: Noun, ancestor: Noun)
  | unclear_move(kind: Noun, parent: Noun)
