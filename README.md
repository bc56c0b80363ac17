# Let There Be Exceptions

A terminal game. Speak a world into being with sweeping decrees, hear petitions from the creatures
that they leave unable to move, eat or rest, and read the creation myth that comes of it.

Build it with `stet build`, run `tmp/main`, and type a line at a time:

    all birds live in the sky
    a penguin is a bird that is heavy
    hear penguins
    1
    quit

`hear` lets a spokesman in. Answer with the number of a plea, with `refuse`, or with a decree of
your own. `help` lists the places, foods, body parts and other commands. The myth is told when you
quit, and nothing is saved. [test/penguin.txt](test/penguin.txt) is a whole game.

A decree may describe its subject by one build or one home, spare some narrower kinds, or both:

    all heavy birds live on the ice
    everything in the sea has gills
    all birds except penguins can fly

"Apart from", "excluding" and "with the exception of" mean "except". So do "but" and "but not" before
just the plurals of kinds that are already below the subject, as in "birds can fly, but not penguins or
emus". After a food, "but not" is turned down.

A description stands for good, and reaches each kind just while it fits. Of the decrees that reach a
kind, those that name the narrowest kind win. Among them, one with a description that the named kind
doesn't itself fit is preferred, and then the latest.

`undo` takes back the last thing that you said. To strike out an older decree and keep the rest, give
its number, as `decrees` lists it:

    repeal 3

Each kind then has the parent and the traits that the other decrees give it, so one that [3] replaced
holds again. If that would make a kind its own ancestor, the repeal is turned down. The myth tells
both the decree and its repeal, and `undo` takes a repeal back.

## What the dust can't tell
It knows few verbs, and words without one take the verb before them. After "is" or "are" they have
to be a single word, not counting "quite" and its like or an "of ..." at the end. So "bees are tiny
and gather pollen" is turned down, and so is "bees are tiny and bright yellow". Say "and can gather
pollen" or "and are bright yellow". But a lone verb, as in "owls are shy and hoot", passes for a
quality, and after "have" any words pass for a thing, as in "cats have fur and chase mice".

A denial covers a list that ends in "or" or "nor", so say "no legs or wings" to deny both, or "no
legs but wings" to give the second. "No legs and wings" is turned down. So is a denial that has a
reason, as in "cannot fly because they are heavy", and one that would leave something that it names,
as "no stripes" would leave "black stripes". So are "no long legs", "cannot breathe without gills",
"have lost their legs", "anything but fly" and "flippers in place of wings".

But the dust goes by words and not by sense. "Earthbound", "have stopped flying" and "flippers for
wings" leave the wings. A word that it doesn't know passes for a description, so "fake wings" and
"formerly venomous" give the part. "Mostly hairless", "tails without fur", "can drown without gills" and
"are helpless with no gills" take the whole part. A denial that is for show, such as "not clawed" or
"non-venomous", doesn't keep off claws or venom that are given later.

Each act stands for one part, so "cannot walk" takes legs and leaves hooves. "Can run fast" gives
legs, and keeps off a broader kind's "cannot run fast", but "can run for miles" is for show. A place
after such an act is a home, so "can walk on land" moves a kind to the plains.

A line is about one kind, so "birds have wings and fish have fins" and "cats eat birds that have
wings" are turned down. But a second kind with no verb that it knows slips by: "birds have wings and
fish fins" gives birds both. Any "of" passes for an amount, so "a fear of claws" gives claws.

Most words that it doesn't know pass for part of a name, and a new name begins directly under
"creature". So "emperor penguins" are no penguins until you say so, nor "pink birds" birds, and
"octopi" are not octopuses. "Cats are chasing mice" and "cats are a little shy" give cats a parent if
they have none but "creature". Otherwise such lines are turned down: to move a kind, name one that
exists, with no describing word before it, as in "a bat is a bird that is tiny". "Tigers are orange"
is only a remark, but "are a sort of orange" and "are salmon" name a parent if there is such a kind.

An "except" spares kinds of the subject, even at the end of the line, so "fish eat fish except sprats"
doesn't save the sprats. Prey can't be described: "owls eat tiny mice" is turned down once there are
mice, and until then makes a kind called "tiny mice". Until penguins are birds, "birds have wings but
not penguins" says that birds have no penguins. And "can fly but not baby penguins" spares nobody,
since it looks just like "but not chase penguins". "Aside from penguins" is turned down, but rarer
wordings, such as "leaving out penguins", pass for a trait.

Lines that would need a dictionary, such as "owls are shy and hoot", are left to be misread. Each
decree is echoed as it was understood, and `undo` takes it back.

## Other known limits
- "Flies" at the end of a list of food is a verb. "Eat gnats and flies" gives wings, and "eat gnats but
  not flies" takes them, unless flies are below the subject.
- "Legs; claws; fur" gives only fur, and "gills as well as lungs" only gills.
- "A whale is really a beast" gives no parent, and "an eel is really a fish" adds the trait "really a".
  "Whales are really beasts" works.
- "Are able to eat gnats" is for show, so the myth may say that a bird is able to eat and cannot.
- A thing for show keeps its first wording. After "goats have horns", "has a horn" is told as "horns".
- "Let there be light, and let there be birds" is all one wonder, and is quoted with "and and".
- A plea such as "let birds eat deer flies" is turned down if you type it. Its number works.
- If nothing is left alive, the myth says that there have been no complaints, even if there were.
- A refusal also silences kinds that are made later with the same trouble, and `hear KIND` brings back
  only the first of a kind's refused petitions.

## What is proved
The proofs are about decrees as the game understood them, which may not be what you meant. They don't
cover the wording of what it prints, and they don't rule out a crash. That the game carries out each
good line is only tested.

Kinds and traits:
- No kind is its own ancestor. A decree is turned down as a paradox only if it would make one so, or if
  its subject and parent share a spelling. A repeal is turned down as a paradox exactly when the parent
  that it would bring back is now below the kind.
- A kind's parent comes from the last unrepealed decree that gave it one, or else is "creature".
- On each topic, such as home or food, a kind has the trait of the decree that wins, among those that
  reach it and aren't repealed. It has no trait from any other decree.
- A decree that neither describes nor spares gives its own kind all that it says.
- A decree changes no trait outside its kind and those below it, even when it gives a new parent. It
  never overrides a decree for a narrower kind, where that one reaches.
- No decree moves a kind up to an ancestor above its parent, so calling a lion a beast leaves it a cat.
  That such a line still gives its traits, and which other moves are turned down, is only tested.
- A decree that describes or spares never gives a parent. The other limits on it are only tested.

Needs and petitions:
- Whether a creature can move, eat and rest is judged by its traits, by all the prey that it may eat,
  and by whether a hunter of it lives where it sleeps. Dust is neither prey nor a threat.
- No kind eats itself, and no one decree sets two kinds to eat each other.
- A spokesman's need is really unmet, for as long as he is before you, and so is that of every kind
  that he speaks for. That he speaks for just those that share his trouble is only tested.
- He never blames a repealed decree. That he blames the right decrees, and none that a later one has
  replaced, is only tested.
- His pleas are for his own kind, and neither describe, spare nor move it. That he has any plea is only
  tested.
- Every unmet need has a spokesman, of that kind or an ancestor. That he comes to the gate, unless you
  refused him, is only tested.

Commands:
- A line that isn't understood, a paradox, a repeal that is turned down, or a number that has no plea
  changes nothing, even during a hearing. Nor does `look`, `decrees`, `myth` or `help`.
- A repeal strikes out one decree and no other. Every kind stays, and every decree keeps its number. A
  spokesman who is present is sent away unanswered.
- The record from which the myth is told has exactly the world's decrees and repeals, and every refusal
  that keeps a spokesman away. That the myth tells it truly is only tested.
- `undo` removes the last entry from that record, and no other. That it brings back exactly the earlier
  world, after a repeal or anything else, is only tested.

The proofs take as given which topic a trait is on, and the tables of borders, of what grows where and
of which food needs which body part.

## What is checked at run time
- Each plea is tried in a copy of the world, and is offered only if it ends the hardship and leaves
  the kind a home.
- A petition's decrees are tried in a world of their own, and more are cited if they don't cause the
  hardship there. That there are always enough to add is only tested.
- A decree with a denial is tried in a copy of the world, and is turned down if its subject would
  keep a part, a build or a trait for show that the denial names. A described subject is tried as if
  it fitted.
- A typed decree that gives a parent or a trait is accepted only if its echo reads back as the same
  kinds and traits. Their spelling may differ: "cactuses" doesn't give "cactus" away, nor "no mane"
  its "a".

## What is only tested
- On generated worlds, some of them all hunters and some with decrees that describe or spare: the
  decrees that a petition cites are enough to cause the trouble, none is beside the point, and every
  spokesman has a plea. "It falls on" names the right kinds, and a tale quotes each such decree that
  gives its animal a trait, and gives the description as the reason.
- On generated games, with repeals among their turns: everyone in trouble is heard unless refused; a
  hearing prints its need and decrees, and a number grants the plea beside it; `undo` goes back
  through the whole game; the myth has the days, sayings, callers, counts and ending that the player
  saw; and each animal's tale has its hearings in order, takes back just the repealed decrees that it
  quotes, and describes it as it now is. Every name that a spokesman prints is of a kind that `look`
  shows to have his need.
- On generated sentences: a denial covers its list and no more; whatever words follow a denial, the
  thing is taken away or the line is turned down; "too heavy to ..." gives only the build; a described
  parent is the parent; an unknown verb gives no parent; little words change nothing; a gift is never
  told as if denied; an echo makes the same world as the line did; a denied list that ends in "and"
  is denied whole or turned down; a manner that is given only keeps off its own denial, whichever is
  spoken first; the denial of a described part is turned down; and a bare quality means the same whether
  or not a kind has that name.
- On sentences put together from lists: a second subject, a hedge or a double denial is turned down; a
  part or a build that follows a preposition is neither given nor taken; a denial changes nothing else,
  and works on a noun or its adjective; a part that is lost, replaced or left out isn't kept; a stray
  word or the other number makes no new kind; no name begins with "everything"; and a kind that one "let
  there be" calls up isn't taken for a wonder. Each way to describe or spare gives the same decree. Two
  descriptions at once are turned down, and so are other ways to spare, such as "aside from".
- On examples: other ways to word a denial, what `look` and `decrees` show after a repeal, and the rest
  of the wording.
