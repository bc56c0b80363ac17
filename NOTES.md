# Notes

## What must always hold
README.md gives the known limits of rules 2, 3, 6, 8, 9 and 15.

1. No kind ever becomes its own ancestor.
2. An exception beats the general decree, whichever was spoken first. A plain decree gives its own
   kind all that it says, whatever was described before, and changes no traits outside that kind.
3. Nobody petitions about a need that is met, and nobody in trouble goes without a spokesman, unless
   I have refused him.
4. A petition cites decrees that are in force. They are enough to cause the trouble, and none is
   beside the point.
5. A spokesman always has something to ask for, and granting it ends the trouble that he came about.
6. The myth tells what really happened, and what it says of an animal "to this day" is true.
7. A line that is turned down changes nothing.
8. Nothing that I deny is given, or left in place, by that decree, and it takes no part that I didn't
   deny. Where the dust can't tell, it turns the line down, or README.md gives the limit.
9. Any decree that the game echoes, typed in place of my own words, gives the same kinds and traits.
10. No decree that calls a kind what it already is takes an ancestor from it.
11. Every kind that a spokesman names has the unmet need that he came about.
12. No kind ever has a trait from a decree that doesn't reach it, and each has the trait of the decree
    that wins, of those that aren't repealed.
13. No kind has a trait or a parent from a decree that is repealed, and no other decree is lost with it.
14. `undo` after a repeal brings back the world as it was.
15. No remark about what a kind is like changes its parent because some kind has that name.

## Other rules
- Naming a kind creates it, directly under "creature". Places and foods can't be kinds.
- An exception reaches the kinds below its kind, until they have their own.
- A kind has one parent. Calling a bat a bird, after calling it a beast, moves it and all below it.
- A kind whose parent isn't "creature" moves only to a kind that exists, named with no describing word
  before it. Any other move is turned down. "A type of" describes nothing. Nor do "really", "all",
  "just" and their like before the plural of a kind that exists.
- With no "a", "an" or "the", a name after "is" or "are" gives a parent only if it's a plural, as "cats"
  and "fish" are. "Tigers are orange" is for show, even if there are oranges.
- Calling a kind by an ancestor above its parent leaves it where it is, and gives only the traits
  named. If there are none, the line is turned down as already so.
- A kind with no home is still dust. It has no needs, and neither hunts nor is hunted.
- A kind has one home, one bed, one food and one build. Until it's told otherwise, it sleeps at home
  and is light.
- A subject may have one description: a build, as in "heavy birds" or "birds that are heavy", or a
  home, as in "birds in the sea" or "birds that live in the sea". The echo uses "that". Any other
  description, or two at once, is turned down.
- "Tiny", "light" and "heavy" describe even a new kind, and "big" and its like only one that exists. A
  name that is already a kind stays one. "Cats that are big" is turned down while there are no cats.
- A described decree stands for good. It reaches the named kind and each kind below it just while that
  kind's own build or home fits. It can't give a parent or a build, nor a home if a home describes it.
- "Except penguins" or "except for penguins and emus" may follow the subject or end the line, but not
  both. That one decree passes over those kinds and all below them.
- "Apart from", "excluding" and "with the exception of" mean "except". So do "but" and "but not", if
  they introduce just the plurals of kinds already below the subject, with any "the", "and" or "or".
  "But not" after a food is turned down, and "but only emus" and "not only birds but emus" spare nobody.
  A plain "but" after a food spares, as in "fish eat everything but sprats".
- Other ways to leave some of the subject out, such as "aside from emus", "and not emus", "but not an
  emu" or "but not the heavy ones", are turned down. So is "can fly but not bats", if bats aren't below.
- A sparing decree is turned down if it gives a parent, if a spared kind isn't already below its
  subject, or if a spared kind has one of its traits by another decree.
- A decree that neither describes nor spares is plain. Of the decrees on a topic that reach a kind,
  those that name the narrowest kind win. Among them, one with a description that the named kind
  doesn't itself fit is preferred, and then the latest.
- A decree that isn't plain says which kinds now have a trait from it, dust included, and never that
  its subject is waiting for a home. `look KIND` and "to this day" give a description as the reason,
  and a tale quotes each such decree that gives its animal a trait.
- `look KIND` calls a trait an exception only to a broader decree that reaches that kind.
- All ten places, and what grows in them, are there from the start. Naming one only describes it.
- Wings are no use to the heavy. Working wings or a hump let a creature eat in a neighboring place.
- Nobody eats its own kind: those that a decree tells to eat a kind, and that belong to it, leave alone
  all that it reaches. If fish are told to eat sprats, other fish do, and every sort of sprat goes
  hungry. If heavy fish are told to eat fish, they eat those that aren't heavy.
- Prey can't rest where its hunter lives, unless it has a defense.
- A hunter that is too small to eat its prey still keeps it awake, as fleas do.
- Traits that the game doesn't know, such as stripes or laying eggs, meet no need. They and the
  wonders, as in "let there be light", are there for the myth.
- A petition is about one need. A kind speaks for the narrower kinds that have the same trouble by
  the same decrees, broad kinds go first, and `hear KIND` lets a narrower one speak for itself.
- A petition always cites the decree that gave its kind a home, since dust has no needs. One that is
  too heavy for wings that would have helped cites the decree that gave them.
- A petition that blames a described decree cites those that made the kind fit, a hunter or prey
  included. It cites a sparing decree that would otherwise have given a part that ends the hardship.
- If those decrees alone would reach other kinds than they do, and so not cause the trouble, it also
  cites the builds, homes and parents that it takes.
- A plea is a plain decree for the spokesman's kind, and never returns that kind to dust.
- A decree spoken during a hearing is the answer if it ends the hardship. Otherwise it stands as an
  ordinary decree, and the spokesman withdraws.
- A refused spokesman stays away until the hardship or the decrees that gave the traits behind it
  change, or until he's sent for by name. The refusal holds again if that trouble comes back, even
  after a grant, and it covers kinds that are made below his later.
- The myth begins a new day at the first decree, wonder or repeal after an answer. It leaves out a
  hearing that got no answer. A kind that is dust has no tale, unless it was once answered.
- `undo` takes back one decree, wonder, answer or repeal, as if it had never been said.
- After a repeal the other decrees hold as they were echoed, and aren't read or judged again. So an
  older one that it replaced holds again, and a kind with no parent left is directly under "creature".
- The kinds that a repealed decree made stay, and a place that it named isn't described a second time.
- Decrees keep their numbers, and a repeal takes none. `decrees` marks one as "(repealed)", and no
  petition or `look` cites it.
- A repeal is no answer. The spokesman who is present goes back to the gate, if he's still in trouble
  and that trouble was never refused.
- A line that begins with "repeal" is never a decree. It's turned down unless just one number follows,
  of a decree that isn't repealed yet, or if it would make a kind its own ancestor. Then I'm told which
  older decree to repeal first.
- The myth keeps a repealed decree, and tells the repeal as a decree spoken at that moment: "I take
  this back: ...". So does each tale that quotes the decree, and no other.
- A denial covers every item of a list that ends in "or" or "nor". Any other "or" is turned down.
- A denial reaches past "and" in "don't have legs and wings", "without legs and wings" and "too heavy
  to fly and swim". After any other, apart from "flightless" and its like, the line is turned down if
  the next item follows "and" or a comma and has no verb, denial, "a" or "an" of its own.
- An act that could share a denied act's "cannot" has no verb of its own, so "cannot fly and lay eggs"
  is turned down, as is "not heavy and able to swim". "Cannot fly and swims", "cannot fly and eat fish"
  and "have no legs and slither" all give the second.
- "Only" and "just" stand for "but" after a denial, so "no legs, only fins" gives fins.
- A denial in the middle of a phrase, as in "fins not wings", "fins instead of wings" or "fins in place
  of wings", is turned down. So is the denial of a home, a bed, a food or a parent. But "flies" after
  "and" or "but not" is a verb even in a list of food, and gives or takes wings.
- "Have all lost their legs", "have shed their legs" and their like are turned down, and so are "can do
  anything but fly" and "have everything but wings".
- A denial is made by "no", "not", "never", "neither", "nor", "without" or "unable", with or without
  the apostrophe in "can't" or "don't", or by a word such as "flightless", "unstriped", "non-toxic",
  "non toxic" or "free of". "Not striped" speaks of stripes, and "no spots" of being spotted.
- A denial with a reason or a condition is turned down, and so are "not covered with fur", "cannot
  breathe without gills" and "are helpless without gills".
- The denial of a described or counted part is turned down, as in "no long legs", "don't have two
  legs", "no legs with spots" or "not very furry". "Webbed feet" and its like are a part's own name.
- A denial is turned down if the kind would keep something that it names, even in "not afraid of
  claws". If it has no such thing, "cannot fly south" is for show, and doesn't keep off later wings.
  A described subject is judged as if it fitted its description.
- An act gives the same part when only "well", "fast", "far" or "high" follows it, or several of them.
  "Cannot fly far" denies only the manner, and is for show.
- "Can fly far" and "cannot fly far" are on one topic, as are "allowed to fly far" and its denial, so
  the decree that wins holds. The echo names a manner that is given. `look` and "to this day" don't.
- A kind that is denied a build is given the one that it has, as its own. If that's the one denied,
  it becomes light, or else heavy.
- "Too heavy to fly" gives the build, and neither gives nor takes anything else.
- Words after "and", "but" or a comma that have no known verb never give a parent. The one exception
  is a description such as "is a black and white bird", which has to end in a kind that exists.
- Where such words follow "are" or "be" and end in a kind that exists, the line is turned down, and
  the advice first shows "a penguin is a black and white bird".
- "A type of bird" and "a species of bird" are a bird. No kind is named that way.
- "Always", "usually", "only", "other" and "very" are passed over. So is a "too" that ends a line,
  with any comma before it.
- "Not only" and "not just" deny nothing, and "don't have only wings" is turned down.
- A line with "than" is turned down, and so is a name with "every" or the like in it.
- A decree with a hedge, such as "rarely", "almost" or "not always", is turned down. So is a double
  denial, such as "not unable to fly".
- Once there are birds, "small birds" is turned down as prey, unless it's a kind. Until then it
  makes a kind of that name.
- Where traits share a "have" or a "be", what is given is told before what is denied.
- An echo repeats its verb where it would otherwise be misread, as in "are able to sing and are shy".
- A name with a verb after its first word, such as "pine bark beetle", needs hyphens. So does a new
  one that reads as a remark about a kind, such as "may fly", "birds simply" or "birds from the sea".
- Prey whose name ends in a food, such as "sea grubs", has to be a kind already.
- "Animals", "things", "everything" and "everyone" mean all creatures, and so does "anything" before
  a description. "Everything heavy" is "everything that is heavy".
- No kind's name begins with "everything", "anything", "everyone" or their like, so "everything else"
  is turned down.
- A line is about one kind. One with a second subject is turned down, and so is a "that" or a "with"
  that may describe something other than the subject or its parent, as in "eat birds with wings".
- What follows a preposition is only mentioned. "Fur on their legs" gives fur, and "afraid to fly" and
  "no fur on their legs" are for show. But "allowed to fly" and its like give wings, and a place
  after an act that gives a part is a home, so "can walk on land" moves a kind to the plains.
- "Let there be" takes one kind's bare name, or else a wonder. "Fish in the sea" is turned down. A
  second "let there be" after a wonder is part of that wonder.
