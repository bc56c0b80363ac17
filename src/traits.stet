// The things that a decree can say about a kind.
import ./english { Noun }
import ./nature { Build, Food, Part, Place }

pub type Diet = food(Food) | prey(Noun)

// Something that the player made up, such as "are pink", "have stripes" or "can sing". It meets no
// need.
pub type Quirk = being(quality: Text) | having(thing: Text) | ability(act: Text)

// What follows "are" or "have" when the quirk is given.
pub fn Quirk.object(self) -> Text {
  match self {
    :being(words) | :having(words) => words
    :ability(act) => "able to {act}"
  }
}

pub type Trait =
  | home(Place)
  | bed(Place)
  | diet(Diet)
  | build(Build)
  | part(Part, is_given: Bool)
  | quirk(Quirk, is_given: Bool)
  | lifted(Quirk)  // Keeps off a denial such as "cannot fly far", and puts nothing in its place.

// A question that a trait answers. Two traits on the same topic can't both hold.
pub type Topic = home | bed | diet | build | part(Part) | quirk(Quirk)

pub fn Trait.topic(self) -> Topic {
  match self {
    :home(_) => :home
    :bed(_) => :bed
    :diet(_) => :diet
    :build(_) => :build
    :part(part, _) => :part(part)
    :quirk(quirk, _) | :lifted(quirk) => :quirk(quirk)
  }
}

pub fn Trait.is_denied(self) -> Bool { self is :part(_, false) | :quirk(_, false) }

// What a decree may pick kinds out by, as in "heavy birds" or "birds in the sea".
pub type Description = build(Build) | home(Place)

// The trait that makes a kind fit.
pub fn Description.trait(self) -> Trait {
  match self {
    :build(build) => :build(build)
    :home(place) => :home(place)
  }
}

// Build is settled first, then home, then the rest.
pub table stage(topic: Topic) -> Size {
  :build => 0
  :home  => 1
  else   => 2
}

// A decree gives only what is settled after its description, or it could undo its own reason.
pub fn can_give(description: Description?, trait: Trait) -> Bool {
  settled = description else return true
  stage(settled.trait().topic()) < stage(trait.topic())
}
