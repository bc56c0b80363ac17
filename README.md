# Let There Be Exceptions

A terminal game. Speak a world into being with sweeping decrees, hear petitions from the creatures
that they leave unable to move, eat or rest, and read the creation myth that comes of it.

Build it with `stet build`, run `tmp/main`, and type a line at a time:

    all birds live in the sky
    a penguin is a bird that is heavy
    hear penguins
    1
    quit

`hear` lets a spokesman in. Answer with the number of a plea, with `refuse`, or with a decree of
your own. `help` lists the places, foods, body parts and other commands. The myth is told when you
quit, and nothing is saved. [test/penguin.txt](test/penguin.txt) is a whole game.

## What the dust can't tell
It knows few verbs, and words without one take the verb before them. After "is" or "are" they have
to be a single word, not counting "quite" and its like or an "of ..." at the end. So "bees are tiny
and gather pollen" is turned down, and so is "bees are tiny and bright yellow". Say "and can gather
pollen" or "and are bright yellow". But a lone verb, as in "owls are shy and hoot", passes for a
quality, and after "have" any words pass for a thing, as in "cats have fur and chase mice".

A denial covers a list that ends in "or" or "nor", so say "no legs or wings" to deny both. Words that
it doesn't know are for show, and are denied only by the same words: "flightless" and "cannot fly
well" leave the wings, and "no stripes" leaves "black stripes".

## What is proved
- No kind is its own ancestor, and a kind is refused a new parent only if it would become so.
- On each topic, such as home or food, a kind follows its own decree, or else its nearest ancestor's.
  An exception changes no trait outside its kind, and a later decree for a broader kind doesn't
  undo it. Turning a sentence into the right kinds and traits is only tested.
- Given a creature's traits, prey and hunters, it has a petition about a need exactly when that need
  is unmet. Gathering those facts is only tested. The tables of borders, of what grows where and of
  which food needs which body part are taken as given.

## What is checked at run time
- Each plea is tried in a copy of the world, and is offered only if it ends the hardship.
- A decree that gives a parent or a trait is accepted only if its echo reads back as the same kinds
  and traits. Their spelling may differ: "cactuses" doesn't give "cactus" away, nor "no mane" its "a".

## What is only tested
- On generated worlds and games: the decrees that a petition cites are in force and are enough to
  cause the trouble; every unmet need has a spokesman, unless he was refused; every spokesman has a
  plea; and each animal's tale has its hearings in order and describes it as it now is.
- On generated sentences: a denial covers its list and no more; "too heavy to ..." gives only the
  build; a described parent is the parent; an unknown verb gives no parent; little words change
  nothing; a gift is never told as if denied; an echo makes the same world as the line did; and a
  line that is turned down changes nothing.
- On examples: other ways to word a denial, the rest of the wording, and `undo`.
