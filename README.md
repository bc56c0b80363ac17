# Let There Be Exceptions

A terminal game. Speak a world into being with sweeping decrees, hear petitions from the creatures
that they leave unable to move, eat or rest, and read the creation myth that comes of it.

Build it with `stet build`, run `tmp/main`, and type a line at a time:

    all birds live in the sky
    a penguin is a bird that is heavy
    hear penguins
    1
    quit

`hear` lets a spokesman in. Answer with the number of a plea, with `refuse`, or with a decree of
your own. `help` lists the places, foods, body parts and other commands. The myth is told when you
quit, and nothing is saved. [test/penguin.txt](test/penguin.txt) is a whole game.

A decree may describe its subject by one build or one home, spare some narrower kinds, or both:

    all heavy birds live on the ice
    everything in the sea has gills
    all birds except penguins can fly

A description stands for good, and reaches each kind just while it fits. Of the decrees that reach a
kind, those that name the narrowest kind win. Among them, one with a description that the named kind
doesn't itself fit is preferred, and then the latest.

`undo` takes back the last thing that you said. To strike out an older decree and keep the rest, give
its number, as `decrees` lists it:

    repeal 3

Each kind then has the parent and the traits that the other decrees give it, so one that [3] replaced
holds again. If that would make a kind its own ancestor, the repeal is turned down. The myth tells
both the decree and its repeal, and `undo` takes a repeal back.

## What the dust can't tell
It knows few verbs, and words without one take the verb before them. After "is" or "are" they have
to be a single word, not counting "quite" and its like or an "of ..." at the end. So "bees are tiny
and gather pollen" is turned down, and so is "bees are tiny and bright yellow". Say "and can gather
pollen" or "and are bright yellow". But a lone verb, as in "owls are shy and hoot", passes for a
quality, and after "have" any words pass for a thing, as in "cats have fur and chase mice".

A denial covers a list that ends in "or" or "nor", so say "no legs or wings" to deny both, or "no
legs but wings" to give the second. "No legs and wings" is turned down. So is a denial that has a
reason, as in "cannot fly because they are heavy", and one that would leave something that it names,
as "no stripes" would leave "black stripes". But the dust goes by words and not by sense:
"earthbound" is for show and leaves the wings.

Each act stands for one part, so "cannot walk" takes legs and leaves hooves. "Can run fast" gives
legs, but "can run for miles" is for show.

A line is about one kind, so "birds have wings and fish have fins" and "cats eat birds that have
wings" are turned down. But a second kind with no verb that it knows slips by: "birds have wings and
fish fins" gives birds both. Any "of" passes for an amount, so "a fear of claws" gives claws.

Most words that it doesn't know pass for part of a name, and a new name begins directly under
"creature". So "emperor penguins" are no penguins until you say so, nor "pink birds" birds, and
"octopi" are not octopuses. "Cats are chasing mice" and "cats are a little shy" give cats a parent if
they have none but "creature". Otherwise such lines are turned down: to move a kind, name one that
exists, with no describing word before it, as in "a bat is a bird that is tiny".

An "except" spares kinds of the subject, even at the end of the line, so "fish eat fish except sprats"
doesn't save the sprats. Prey can't be described: "owls eat tiny mice" is turned down once there are
mice, and until then makes a kind called "tiny mice".

Lines that would need a dictionary, such as "owls are shy and hoot", are left to be misread. Each
decree is echoed as it was understood, and `undo` takes it back.

## What is proved
Nearly all the proofs begin once a line has been read as a decree or a command, and they stop before
the answer is put into words. They don't rule out a crash.

- No kind is its own ancestor. A decree is refused as a paradox only if it would make one so, or if
  its subject and parent share a spelling. A repeal is refused as one just if the parent that it would
  bring back is below the kind.
- A kind's parent is the last that it was given by a decree that isn't repealed, or else "creature".
- No kind has a trait from a decree that is repealed or doesn't reach it. On each topic, such as home
  or food, it has the trait of the decree that wins among the others, if any reaches it.
- A repeal strikes out one decree and no other, and leaves every kind and every decree's number. The
  spokesman who was present is sent away, with no answer recorded.
- No line is read as a decree that would move a kind up to an ancestor above its parent. That its
  traits are still given, and which other moves are turned down, is only tested.
- No line is read as a decree that describes or spares and also gives a parent. What else such a
  decree is turned down for is only tested.
- A plain decree gives its own kind all that it says, whatever was described before. No decree changes
  a trait outside its kind, even when it gives a new parent, or governs a kind that a narrower decree
  on the topic reaches.
- A creature is judged by just those traits, by all the prey that it may eat, and by whether a hunter
  of it lives where it sleeps. Dust is neither prey nor a threat. No kind eats itself, and no one
  decree sets two kinds to eat each other.
- Every spokesman who is heard, or is waiting for an answer, has a need that is unmet in the world as
  it now is, and every kind that he speaks for has that same need unmet. The decrees that he blames
  haven't been replaced or repealed, and his pleas are plain decrees for his own kind. That he blames
  the right decrees, has any plea, and speaks for just the narrower kinds that have his trouble is
  only tested.
- Every unmet need has a case, brought by that kind or an ancestor. That each case reaches the gate,
  unless it was refused, is only tested.
- A line that isn't understood, a paradox, a repeal that is turned down, or a number that has no plea
  changes nothing, even during a hearing. Nor does `look`, `decrees`, `myth` or `help`. That the game
  carries out a good line is only tested.
- The world's decrees and repeals are just those in the chronicle, from which the myth is told, and
  each refusal that is remembered is there too. Taking back an event removes the last and no other.
  That `undo` brings back exactly the earlier world, after a repeal or anything else, is only tested.

Which kind a line speaks of and which topic a trait is on are taken as given, and so are the tables
of borders, of what grows where and of which food needs which body part.

## What is checked at run time
- Each plea is tried in a copy of the world, and is offered only if it ends the hardship and leaves
  the kind a home.
- A petition's decrees are tried in a world of their own, and more are cited if they don't cause the
  hardship there. That there are always enough to add is only tested.
- A decree with a denial is tried in a copy of the world, and is turned down if its subject would
  keep a part, a build or a trait for show that the denial names. A described subject is tried as if
  it fitted.
- A decree that gives a parent or a trait is accepted only if its echo reads back as the same kinds
  and traits. Their spelling may differ: "cactuses" doesn't give "cactus" away, nor "no mane" its "a".

## What is only tested
- On generated worlds, some of them all hunters and some with decrees that describe or spare: the
  decrees that a petition cites are enough to cause the trouble, none is beside the point, and every
  spokesman has a plea. "It falls on" names the right kinds, and a tale quotes each such decree that
  gives its animal a trait, and gives the description as the reason.
- On generated games, with repeals among their turns: everyone in trouble is heard unless refused; a
  hearing prints its need and decrees, and a number grants the plea beside it; `undo` goes back
  through the whole game; the myth has the days, sayings, callers, counts and ending that the player
  saw; and each animal's tale has its hearings in order, takes back just the repealed decrees that it
  quotes, and describes it as it now is. Every name that a spokesman prints is of a kind that `look`
  shows to have his need.
- On generated sentences: a denial covers its list and no more; whatever words follow a denial, the
  thing is taken away or the line is turned down; "too heavy to ..." gives only the build; a described
  parent is the parent; an unknown verb gives no parent; little words change nothing; a gift is never
  told as if denied; an echo makes the same world as the line did; a denied list that ends in "and"
  is denied whole or turned down; and a manner after an act that is given changes nothing.
- On sentences put together from lists: a second subject, a hedge or a double denial is turned down;
  what follows a preposition is neither given nor taken; a denial changes nothing else, and works on
  a noun or its adjective; a stray word or the other number makes no new kind; and a kind is never
  taken for a wonder. Each way to describe or spare gives the same decree, and two descriptions at
  once are turned down.
- On examples: other ways to word a denial, lifting a "cannot fly far", what `look` and `decrees` show
  after a repeal, and the rest of the wording.
