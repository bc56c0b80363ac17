# Let There Be Exceptions

This is a terminal game about sweeping generalizations. You speak a world into being with decrees such
as "all birds live in the sky". The creatures that your decrees leave unable to move, eat or rest send
spokesmen to ask for exceptions. When you quit, all that you said becomes a creation myth, which
explains why each animal is so odd.

## A first game
Build the game with `stet build`, run `tmp/main`, and type a line at a time. In this game, which
follows the welcome, the lines that you type are marked with `>`.

```text
> all beasts live on the plains, have legs and eat grass
[1] All beasts live on the plains, have legs and eat grass.
    Beasts stir in the dust.
    The plains unroll: grass, seeds, termites, and leaves a long way up.

> a giraffe is a beast that eats leaves
[2] A giraffe is a beast that eats leaves.
    Giraffes stir in the dust.

At the gate: giraffes. Say "hear".

> hear
A giraffe comes in, sighing. Giraffes cannot eat.
    "The leaves are up there, and we are down here. We have tried jumping."
It blames these decrees:
    [1] All beasts live on the plains, have legs and eat grass.
    [2] A giraffe is a beast that eats leaves.
It asks for an exception:
    1. Let giraffes have long necks.
    2. Let giraffes eat seeds.
    3. Let giraffes have trunks.
Answer with a number, with "refuse", or with a decree of your own.

> 1
[3] Let giraffes have long necks.
    Giraffes can now move, eat and rest.

The gate is empty, and you see that it is good enough. Decree more, or say
"myth".
```

Say `quit`, and the myth is told. This one ends with the giraffe's tale:

```text
WHY THE GIRAFFE HAS A LONG NECK

The Maker said, "All beasts live on the plains, have legs and eat grass. A
giraffe is a beast that eats leaves." But the giraffe could not get at the
leaves. So the Maker said, "Let giraffes have long necks."

And so to this day the giraffe eats leaves and has a long neck. Being a beast,
it lives on the plains and has legs.
```

Nothing is saved between games. [test/penguin.txt](test/penguin.txt) is a longer one.

## How to play
A decree speaks of one kind. It says what they are, have, eat or can do, or where they live or sleep.
"A penguin is a bird" gives penguins a parent, whose traits they inherit. A trait that the game doesn't
know, such as stripes, is for show: it meets no need, but the myth tells of it.

The game echoes each decree as it was understood, so read the echo. If it can't follow a line, it turns
the line down, says why and changes nothing.

| Command | What it does |
|-|-|
| `hear`, `hear KIND` | Lets a spokesman in. Answer with a plea's number, with `refuse` or with a decree. |
| `look`, `look KIND` | Shows how all creatures fare, or why one is as it is. |
| `decrees` | Lists your decrees with their numbers. |
| `myth` | Tells the story so far. |
| `undo` | Takes back the last thing that you said. |
| `repeal NUMBER` | Strikes out that decree, and keeps the rest. |
| `help` | Lists the places, foods, builds, body parts and commands. |
| `quit` | Ends the game, and tells the myth. So do `amen` and `exit`. |

### Describing and sparing
A decree may describe its subject by one build or one home, spare some narrower kinds, or do both:

    all heavy birds live on the ice
    everything in the sea has gills
    all birds except penguins can fly

A description stands for good. It reaches the named kind, and each kind below it, just while that kind
fits it.

A kind can be spared only if it's already below the subject, so first say "a penguin is a bird". That
one decree then passes over penguins and all below them. "Apart from", "excluding" and "with the
exception of" mean "except". So do "but" and "but not" before just the plurals of such kinds, as in
"birds can fly, but not penguins or emus". After a food, a plain "but" spares, and "but not" is turned
down.

### Which decree wins
Of the decrees on a topic that reach a kind, those that name the narrowest kind win. Among them, one
with a description that the named kind doesn't itself fit is preferred, and then the latest.

### Denying
"Penguins cannot fly" and "penguins have no wings" both take their wings away. A denial covers a list
that ends in "or" or "nor", so say "no legs or wings" to deny both, or "no legs but wings" to give the
second.

### Repealing
After `repeal 3`, each kind has the parent and the traits that the other decrees give it, so a decree
that [3] replaced holds again. If that would make a kind its own ancestor, the repeal is turned down.
The myth tells both the decree and its repeal, and `undo` takes a repeal back.

## Known limits
The game goes by words and not by sense, and lines that would need a dictionary are left to be misread.
If an echo isn't what you meant, say `undo`, and put it another way.

### Verbs and lists
- The game knows few verbs, and words without one take the verb before them. After "is" or "are" they
  have to be a single word, not counting "quite" and its like or an "of ..." at the end. So "bees are
  tiny and gather pollen" and "bees are tiny and bright yellow" are turned down. Say "and can gather
  pollen" or "and are bright yellow".
- A lone verb passes for a quality in "owls are shy and hoot". After "have", any words pass for a thing,
  as in "cats have fur and chase mice".
- A line is about one kind, so "birds have wings and fish have fins" and "cats eat birds that have
  wings" are turned down. But a second kind with no known verb slips by, so "birds have wings and fish
  fins" gives birds both.
- A list needs commas or "and". "Legs; claws; fur" gives only fur, "legs + claws" only claws, and "gills
  as well as lungs" only gills.

### Names and parents
- Most unknown words pass for part of a name, and a new name begins directly under "creature". So
  "emperor penguins" are no penguins until you say so, nor "pink birds" birds, and "octopi" are not
  octopuses.
- "Let there be heavy birds" makes a kind of that name, which then gets the decrees for "heavy birds".
- "Cats are chasing mice" and "cats are a little shy" give cats a parent if they have none but
  "creature". Otherwise such lines are turned down. To move a kind, name one that exists, with no
  describing word before it, as in "a bat is a bird that is tiny".
- "Tigers are orange" is only a remark, but "are a sort of orange" and "are salmon" name a parent if
  there is such a kind.

### Body parts and acts
- An unknown word before a part passes for a description, so "fake wings" and "formerly venomous" give
  the part. Any "of" passes for an amount, so "a fear of claws" gives claws.
- Each act stands for one part, so "cannot walk" takes legs and leaves hooves.
- A place after such an act is a home, so "can walk on land" moves a kind to the plains.
- "Can run fast" gives legs, but "can run for miles" is for show.
- "Hens can fly but not far" says that they are "not able to far". Say "but cannot fly far".
- A thing for show keeps its first wording. After "goats have horns", "has a horn" is told as "horns".

### Denials that are turned down
- "No legs and wings" is turned down, since the "no" may or may not reach the wings.
- A denial can't have a reason or a condition, as "cannot fly because they are heavy" and "cannot
  breathe without gills" do.
- A denial can't leave something that it names, as "no stripes" would leave "black stripes".
- A part that is described can't be denied, as in "no long legs".
- Roundabout denials are turned down, such as "have lost their legs", "anything but fly" and "flippers
  in place of wings".

### Denials that are misread
- "Earthbound", "have stopped flying" and "flippers for wings" leave the wings.
- "Mostly hairless", "tails without fur", "can drown without gills" and "are helpless with no gills"
  take the whole part.
- A denial that is for show, such as "not clawed" or "non-venomous", doesn't keep off claws or venom
  that are given later. Nor does "no stripes" keep off a later "are striped".

### Sparing
- An "except" spares kinds of the subject, even at the end of the line. So "fish eat fish except sprats"
  doesn't save the sprats, and only leaves them out of the decree. "Fish eat everything but sprats" is
  read the same way.
- Until penguins are birds, "birds have wings but not penguins" says that birds have no penguins.
- "Can fly but not baby penguins" spares nobody, since it looks just like "but not chase penguins".
- "Aside from penguins" is turned down, but rarer wordings, such as "leaving out penguins", pass for a
  trait.

### Food and prey
- Prey can't be described. "Owls eat tiny mice" is turned down once there are mice, and until then it
  makes a kind called "tiny mice".
- "Flies" at the end of a list of food is a verb. "Eat gnats and flies" gives wings, and "eat gnats but
  not flies" takes them, unless flies are below the subject.
- "Are able to eat gnats" is for show, so the myth may say that a bird is able to eat and cannot.

### Petitions
- A plea such as "let birds eat deer flies" is turned down if you type it. Its number works.
- A decree of your own counts as the answer even if it ends a hardship by causing a worse one.
- A refusal also silences kinds that are made later with the same trouble, and `hear KIND` brings back
  only the first of a kind's refused petitions.

### Wonders and the myth
- A wonder, such as "let there be light", is only for the myth. So "let there be nuts on the ice" feeds
  nobody.
- "Let there be light, and let there be birds" is all one wonder. Any ", and" in a wonder is quoted as
  "and and".
- If nothing is left alive, the myth says that there have been no complaints, even if there were.

## What is proved
The proofs are about decrees as the game understood them, which may not be what you meant. They don't
cover the wording of what it prints, and they don't rule out a crash. That the game carries out each
good line is only tested.

### Kinds and traits
- No kind is its own ancestor. A decree is turned down as a paradox only if it would make one so, or if
  its subject and parent share a spelling. A repeal is turned down as a paradox exactly when the parent
  that it would bring back is now below the kind.
- A kind's parent comes from the last unrepealed decree that gave it one, or else is "creature".
- On each topic, such as home or food, a kind has the trait of the decree that wins, among those that
  reach it and aren't repealed. It has no trait from any other decree.
- A decree that neither describes nor spares gives its own kind all that it says.
- A decree changes no trait outside its kind and those below it, even when it gives a new parent. It
  never overrides a decree for a narrower kind, where that one reaches.
- No decree moves a kind up to an ancestor above its parent, so calling a lion a beast leaves it a cat.
  That such a line still gives its traits, and which other moves are turned down, is only tested.
- A decree that describes or spares never gives a parent. The other limits on it are only tested.

### Needs and petitions
- Whether a creature can move, eat and rest is judged by its traits, by all the prey that it may eat,
  and by whether a hunter of it lives where it sleeps. Dust is neither prey nor a threat.
- No kind eats itself, and no one decree sets two kinds to eat each other.
- A spokesman's need is really unmet, for as long as he is before you, and so is that of every kind
  that he speaks for. That he speaks for just those that share his trouble is only tested.
- He never blames a repealed decree. That he blames the right decrees, and none that a later one has
  replaced, is only tested.
- His pleas are for his own kind, and neither describe, spare nor move it. That he has any plea is only
  tested.
- Every unmet need has a spokesman, of that kind or an ancestor. That he comes to the gate, unless you
  refused him, is only tested.

### Commands
- A line that isn't understood, a paradox, a repeal that is turned down, or a number that has no plea
  changes nothing, even during a hearing. Nor does `look`, `decrees`, `myth` or `help`.
- A repeal strikes out one decree and no other. Every kind stays, and every decree keeps its number. A
  spokesman who is present is sent away unanswered.
- The record from which the myth is told has exactly the world's decrees and repeals, and every refusal
  that keeps a spokesman away. That the myth tells it truly is only tested.
- `undo` removes the last entry from that record, and no other. That it brings back exactly the earlier
  world, after a repeal or anything else, is only tested.

The proofs take as given which topic a trait is on, and the tables of borders, of what grows where and
of which food needs which body part.

## What is checked at run time
- Each plea is tried in a copy of the world, and is offered only if it ends the hardship and leaves
  the kind a home.
- A petition's decrees are tried in a world of their own, and more are cited if they don't cause the
  hardship there. That there are always enough to add is only tested.
- A decree with a denial is tried in a copy of the world, and is turned down if its subject would
  keep a part, a build or a trait for show that the denial names. A described subject is tried as if
  it fitted.
- A typed decree that gives a parent or a trait is accepted only if its echo reads back as the same
  kinds and traits. Their spelling may differ: "cactuses" doesn't give "cactus" away, nor "no mane"
  its "a".

## What is only tested
Apart from what is said above, how a line is read and all that the game prints are only tested.

These are tested on generated worlds, some of them all hunters and some with decrees that describe or
spare:
- The decrees that a petition cites are enough to cause the trouble, and none is beside the point.
- Every spokesman has a plea.
- "It falls on" names the right kinds. A tale quotes each such decree that gives its animal a trait,
  and gives the description as the reason.

These are tested on generated games, with repeals among their turns:
- Everyone in trouble is heard, unless he was refused. Every name that a spokesman prints is of a kind
  that `look` shows to have his need.
- A hearing prints its need and decrees, and a number grants the plea beside it.
- `undo` goes back through the whole game.
- The myth has the days, sayings, callers, counts and ending that the player saw.
- Each animal's tale has its hearings in order, takes back just the repealed decrees that it quotes, and
  describes the animal as it now is.

These are tested on generated sentences:
- A denial covers its list and no more. A denied list that ends in "and" is denied whole or turned down.
- Whatever words follow a denial, the thing is taken away or the line is turned down. The denial of a
  described part is turned down.
- "Too heavy to ..." gives only the build.
- A described parent is the parent, and an unknown verb gives no parent. A bare quality means the same
  whether or not a kind has that name.
- A manner that is given, as in "run fast", only keeps off its own denial, whichever is spoken first.
- Little words, such as "very", change nothing.
- A gift is never told as if denied, and an echo makes the same world as the line did.

These are tested on sentences put together from lists:
- A second subject, a hedge or a double denial is turned down.
- A part or a build that follows a preposition is neither given nor taken.
- A denial changes nothing else, and works on a noun or its adjective. A part that is lost, replaced or
  left out isn't kept.
- A stray word or the other number makes no new kind, and no name begins with "everything". A kind that
  one "let there be" calls up isn't taken for a wonder.
- Each way to describe or spare gives the same decree. Two descriptions at once are turned down, and so
  are other ways to spare, such as "aside from".

Examples test the other ways to word a denial, what `look` and `decrees` show after a repeal, and the
rest of the wording.
