const bird = Noun.guess("bird")
const emu = Noun.guess("emu")

expect Decree { subject: bird }.text() == "Let there be birds"
expect Decree { subject: bird, traits: [:home(:sky)] }.text() == "All birds live in the sky"
expect Decree { subject: emu, parent: bird }.text() == "An emu is a bird"

expect Decree { subject: emu, traits: [:build(:light)], is_amendment: true }.text()
  == "Let emus be light"

test "traits that share a verb are listed after it" {
  traits: List<Trait> = [:build(:heavy), :part(:long_neck, true), :part(:beak, false)]
  expect Decree { subject: emu, parent: bird, traits }.text()
    == "An emu is a bird that is heavy, and has a long neck and no beak"
  expect predicate(traits[1..], :plural) == "have long necks and no beaks"
}
