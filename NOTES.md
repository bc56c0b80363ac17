# Notes

## What must always hold
README.md gives the known limits of rules 2, 3, 6, 8, 9 and 15.

1. No kind ever becomes its own ancestor.
2. An exception beats the general decree, whichever was spoken first. A plain decree gives its own
   kind all that it says, whatever was described before, and changes no traits outside that kind.
3. Nobody petitions about a need that is met, and nobody in trouble goes without a spokesman, unless
   I have refused him.
4. A petition cites decrees that are in force. They are enough to cause the trouble, and none is
   beside the point.
5. A spokesman always has something to ask for, and granting it ends the trouble that he came about.
6. The myth tells what really happened, and what it says of an animal "to this day" is true.
7. A line that is turned down changes nothing.
8. Nothing that I deny is given, or left in place, by that decree, and it takes no part that I didn't
   deny. Where the dust can't tell, it turns the line down, or README.md gives the limit.
9. Any decree that the game echoes, typed in place of my own words, gives the same kinds and traits.
10. No decree that calls a kind what it already is takes an ancestor from it.
11. Every kind that a spokesman names has the unmet need that he came about.
12. No kind ever has a trait from a decree that doesn't reach it, and each has the trait of the decree
    that wins, of those that aren't repealed.
13. No kind has a trait or a parent from a decree that is repealed, and no other decree is lost with it.
14. `undo` after a repeal brings back the world as it was.
15. No remark about what a kind is like changes its parent because some kind has that name.

## Other rules
These are the rules that neither SPEC.md nor README.md gives. A decree is plain if it neither describes
nor spares.

### Kinds and needs
- Naming a kind creates it. Places and foods can't be kinds.
- A kind has one parent, one home, one bed, one food and one build. Until it's told otherwise, it sleeps
  at home and is light.
- A kind with no home is still dust. It has no needs, and neither hunts nor is hunted.
- All ten places, and what grows in them, are there from the start. Naming one only describes it.
- Wings are no use to the heavy. Working wings or a hump let a creature eat in a neighboring place.
- Those that a decree tells to eat a kind, and that belong to it, leave alone all that it reaches. If
  fish are told to eat sprats, other fish do, and every sort of sprat goes hungry. If heavy fish are
  told to eat fish, they eat those that aren't heavy.
- Prey can't rest where its hunter lives, unless it has a defense. That's so even if the hunter is too
  small to eat it, as fleas are.

### Petitions
- A petition is about one need. A kind speaks for the narrower kinds that have the same trouble by
  the same decrees, broad kinds go first, and `hear KIND` lets a narrower one speak for itself.
- A petition always cites the decree that gave its kind a home, since dust has no needs. One that is
  too heavy for wings that would have helped cites the decree that gave them.
- A petition that blames a described decree cites those that made the kind fit, a hunter or prey
  included. It cites a sparing decree that would otherwise have given a part that ends the hardship.
  If those decrees alone would reach other kinds than they do, and so not cause the trouble, it also
  cites the builds, homes and parents that it takes.
- A decree spoken during a hearing is the answer if it ends the hardship. Otherwise it stands as an
  ordinary decree, and the spokesman withdraws.
- A refused spokesman stays away until the hardship or the decrees that gave the traits behind it
  change, or until he's sent for by name. The refusal holds again if that trouble comes back, even
  after a grant. The later kinds that it covers are those below his.

### Undo and repeal
- `undo` takes back one decree, wonder, answer or repeal, as if it had never been said.
- After a repeal the other decrees hold as they were echoed, and aren't read or judged again. A place
  that the repealed decree named isn't described a second time.
- A repeal takes no number. `decrees` marks a decree as "(repealed)", and `look` doesn't cite it.
- The spokesman who is sent away by a repeal goes back to the gate, if he's still in trouble and that
  trouble was never refused.
- A line that begins with "repeal" is never a decree. It's turned down unless just one number follows,
  of a decree that isn't repealed yet. After a paradox, I'm told which older decree to repeal first.

### What the game tells
- A decree that isn't plain says which kinds now have a trait from it, dust included, and never that
  its subject is waiting for a home. Its echo words a description with "that".
- `look KIND` gives a description as the reason for a trait. It calls a trait an exception only to a
  broader decree that reaches that kind.
- Where traits share a "have" or a "be", what is given is told before what is denied. An echo repeats
  its verb where it would otherwise be misread, as in "are able to sing and are shy".
- The myth begins a new day at the first decree, wonder or repeal after an answer. It leaves out a
  hearing that got no answer. A kind that is dust has no tale, unless it was once answered.
- The myth tells a repeal as a decree spoken at that moment: "I take this back: ...".

### Words
- "Always", "usually", "only", "other" and "very" are passed over. So is a "too" that ends a line,
  with any comma before it.
- A line with "than" is turned down, and so is a decree with a hedge, such as "rarely", "almost" or
  "not always".
- A "that" or a "with" is turned down if it may describe something other than the subject or its
  parent, as in "eat birds with wings".
- What follows a preposition is only mentioned. "Fur on their legs" gives fur, and "afraid to fly" and
  "no fur on their legs" are for show. But "allowed to fly" and its like give wings.
- "Let there be" takes one kind's bare name, or else a wonder. "Fish in the sea" is turned down.

### Names
- "Animals", "things", "everything" and "everyone" mean all creatures, and so does "anything" before
  a description. "Everything heavy" is "everything that is heavy".
- No name has "every" or the like in it, or begins with "everything", "anything", "everyone" or their
  like, so "everything else" is turned down.
- A name with a verb after its first word, such as "pine bark beetle", needs hyphens. So does a new
  one that reads as a remark about a kind, such as "may fly", "birds simply" or "birds from the sea".
- Prey whose name ends in a food, such as "sea grubs", has to be a kind already.
- A name that is already a kind stays one, as a subject or as prey, even if it's like "small birds".

### Parents
- A kind that is moved takes along all below it.
- "A type of bird" and "a species of bird" are a bird, and no kind is named that way. Those words don't
  describe a parent. Nor do "really", "all", "just" and their like before the plural of a kind that
  exists.
- With no "a", "an" or "the", a name after "is" or "are" gives a parent only if it's a plural, as "cats"
  and "fish" are.
- A line that calls a kind by an ancestor above its parent, and gives no trait, is turned down as
  already so.
- Words after "and", "but" or a comma that have no known verb give a parent only in a description such
  as "is a black and white bird", which has to end in a kind that exists. Where they follow "are" or
  "be" and end in such a kind, the line is turned down, and the advice first shows that singular form.

### Descriptions
- A description is a build, as in "heavy birds" or "birds that are heavy", or a home, as in "birds in
  the sea" or "birds that live in the sea". Any other is turned down.
- "Tiny", "light" and "heavy" describe even a new kind, and "big" and its like only one that exists.
  "Cats that are big" is turned down while there are no cats.
- A described decree is turned down if it gives a parent or a build, or a home where a home describes it.

### Sparings
- "Except penguins" or "except for penguins and emus" may follow the subject or end the line, but not
  both. The plurals after a "but" may have any "the", "and" or "or".
- "But only emus" and "not only birds but emus" spare nobody. "And not emus", "but not an emu" and "but
  not the heavy ones" are turned down, and so is "can fly but not bats", if bats aren't below.
- A sparing decree is turned down if it gives a parent, or if a spared kind has one of its traits by
  another decree.

### Denials
- A denial is made by "no", "not", "never", "neither", "nor", "without" or "unable", with or without
  the apostrophe in "can't" or "don't", or by a word such as "flightless", "unstriped", "non-toxic",
  "non toxic" or "free of". "Not striped" speaks of stripes, and "no spots" of being spotted.
- An "or" is turned down unless it ends a denied list.
- A denial reaches past "and" in "don't have legs and wings", "without legs and wings" and "too heavy
  to fly and swim". After any other, apart from "flightless" and its like, an item that follows "and" or
  a comma needs a verb, denial, "a" or "an" of its own.
- An act that could share a denied act's "cannot" has no verb of its own, so "cannot fly and lay eggs"
  is turned down, as is "not heavy and able to swim". "Cannot fly and swims", "cannot fly and eat fish"
  and "have no legs and slither" all give the second.
- "Only" and "just" stand for "but" after a denial, so "no legs, only fins" gives fins. "Not only" and
  "not just" deny nothing, and "don't have only wings" is turned down.
- The denial of a home, a bed, a food or a parent is turned down. So is a double denial, such as "not
  unable to fly", and one in the middle of a phrase, as in "fins not wings" or "fins instead of wings".
- Among the denials that README.md has turned down, "not covered with fur" and "are helpless without
  gills" count as conditions. "Don't have two legs", "no legs with spots" and "not very furry" describe
  the part, but "webbed feet" and its like are a part's own name. "Have shed their legs" and "have
  everything but wings" are roundabout.
- A denial names all that it mentions, even in "not afraid of claws". If the kind has no such thing,
  "cannot fly south" is for show.
- A kind that is denied a build is given the one that it has, as its own. If that's the one denied,
  it becomes light, or else heavy.

### Manners
- An act gives the same part when only "well", "fast", "far" or "high" follows it, or several of them.
  "Cannot fly far" denies only the manner, and is for show.
- "Can fly far" and "cannot fly far" are on one topic, as are "allowed to fly far" and its denial, so
  the decree that wins holds. The echo names a manner that is given. `look` and "to this day" don't.
