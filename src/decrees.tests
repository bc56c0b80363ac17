const bird = Noun.guess("bird")
const emu = Noun.guess("emu")

expect Decree { subject: bird }.text() == "Let there be birds"
expect Decree { subject: bird, traits: [:home(:sky)] }.text() == "All birds live in the sky"
expect Decree { subject: emu, parent: bird }.text() == "An emu is a bird"

expect Decree { subject: emu, traits: [:build(:light)], is_amendment: true }.text()
  == "Let emus be light"

test "a description and the kinds that are spared follow the subject" {
  decree = Decree { subject: bird, description: :home(:sea), spared: [emu], traits: [:bed(:ice)] }
  expect decree.text() == "All birds that live in the sea except emus sleep on the ice"
  expect Decree { ..decree, description: :build(:heavy), spared: [], is_amendment: true }.text()
    == "Let birds that are heavy sleep on the ice"
}

test "traits that share a verb are listed after it" {
  traits: List<Trait> = [:build(:heavy), :part(:long_neck, true), :part(:beak, false)]
  expect Decree { subject: emu, parent: bird, traits }.text()
    == "An emu is a bird that is heavy, and has a long neck and no beak"
  expect predicate(traits[1..], :plural) == "have long necks and no beaks"
}

type Item = wings | fins | stripes | pink | shy | tiny | grass

fn Item.trait(self, is_given: Bool) -> Trait {
  match self {
    :wings => :part(:wings, is_given)
    :fins => :part(:fins, is_given)
    :stripes => :quirk(:having("stripes"), is_given)
    :pink | :shy => :quirk(:being(@name), is_given)
    :tiny => :build(:tiny)
    :grass => :diet(:food(:grass))
  }
}

test "a reader who carries a denial as far as the next verb is never misled" (
  items: List<(Item, Bool)>,
) {
  traits = items.map(((item, is_given)) => item.trait(is_given))
  var understood = List<Trait>(), is_given = true
  for word in predicate(traits, :plural).replace(",", "").words() {
    if word is "have" | "are" | "eat" { is_given = true }
    if word is "no" | "not" { is_given = false }
    item = Item.from_name(word) else continue
    expect is_given or item is not (:tiny | :grass)
    understood.push(item.trait(is_given))
  }

  expect Set.of(understood) == Set.of(traits)
}
