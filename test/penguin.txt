LET THERE BE EXCEPTIONS

There is a cloud of dust, and it is listening. You might say:
    all birds live in the sky
    a penguin is a bird that is heavy
Say "help" for the rest.

> all birds live in the sky
[1] All birds live in the sky.
    Birds stir in the dust.
    The sky lifts off the dust, with gnats in it.

At the gate: birds. Say "hear".

> birds have wings, eat gnats and sleep in the trees
[2] All birds have wings, eat gnats and sleep in the trees.
    Trees shoulder up, hung with leaves, fruit, nuts, nectar and grubs.

> a penguin is a bird that is heavy
[3] A penguin is a bird that is heavy.
    Penguins stir in the dust.

At the gate: penguins. Say "hear".

> hear
A penguin arrives from above, at some speed. Penguins cannot move.
    "We are heavy, and the sky will not hold us up. I was passing anyway."
It blames these decrees:
    [1] All birds live in the sky.
    [3] A penguin is a bird that is heavy.
It asks for an exception:
    1. Let penguins live in the sea.
    2. Let penguins live in the river.
    3. Let penguins be light.
Answer with a number, with "refuse", or with a decree of your own.

> penguins live on the ice
[4] Let penguins live on the ice.
    The ice creaks into place. It is bitterly cold, and there is a little
    moss.

A penguin is carried in. Penguins cannot move.
    "We can get no grip on the ice. My aunt sneezed on Tuesday, and is still
    sliding."
It blames this decree:
    [4] Let penguins live on the ice.
It asks for an exception:
    1. Let penguins have claws.
    2. Let penguins have webbed feet.

> 2
[5] Let penguins have webbed feet.

A penguin comes in with a map. Penguins cannot eat.
    "You told us to eat gnats, which means dining in the sky. We live on the
    ice, and can't make the journey. We are too heavy for these wings."
It blames these decrees:
    [2] All birds have wings, eat gnats and sleep in the trees.
    [3] A penguin is a bird that is heavy.
    [4] Let penguins live on the ice.
It asks for an exception:
    1. Let penguins eat moss.
    2. Let penguins have humps.
    3. Let penguins live in the river.

> 1
[6] Let penguins eat moss.

A penguin trudges in with its bedding. Penguins cannot rest.
    "We live on the ice and sleep in the trees. Nobody has yet got to bed
    before it was time to get up."
It blames these decrees:
    [2] All birds have wings, eat gnats and sleep in the trees.
    [3] A penguin is a bird that is heavy.
    [4] Let penguins live on the ice.
It asks for an exception:
    1. Let penguins sleep on the ice.
    2. Let penguins sleep in the mountains.
    3. Let penguins sleep in the sea.

> 1
[7] Let penguins sleep on the ice.

A penguin is chipped free and brought in. Penguins cannot rest.
    "It is too cold to sleep on the ice. That noise is my knees."
It blames these decrees:
    [4] Let penguins live on the ice.
    [7] Let penguins sleep on the ice.
It asks for an exception:
    1. Let penguins have blubber.
    2. Let penguins have fur.

> 1
[8] Let penguins have blubber.
    Penguins can now move, eat and rest.

The gate is empty, and you see that it is good enough. Decree more, or say
"myth".

> birds are penguins
The dust will not have it. Every penguin is already a bird, and no kind can be
its own ancestor.

> look
creatures: dust
  birds: in the sky, content
    penguins: on the ice, content

> quit
HOW THINGS CAME TO BE AS THEY ARE

In the beginning there was a cloud of dust, and a Maker who disliked detail.

On the first day the Maker said, "All birds live in the sky. All birds have
wings, eat gnats and sleep in the trees. A penguin is a bird that is heavy."
And it was so, and that was the trouble. That evening the penguins came to the
gate, and the Maker made 5 exceptions.

At last all that lived could move, eat and rest, and the Maker rested too.

WHY THE BIRD HAS WINGS

The Maker said, "All birds live in the sky. All birds have wings, eat gnats
and sleep in the trees."

And so to this day the bird lives in the sky, sleeps in the trees, eats gnats
and has wings.

WHY THE PENGUIN LIVES ON THE ICE

The Maker said, "All birds live in the sky. A penguin is a bird that is
heavy." But the penguin was too heavy for the sky. So the Maker said, "Let
penguins live on the ice." Back it came, for it could not get about on the
ice. The Maker sighed, and said, "Let penguins have webbed feet." Now the
Maker had also said, "All birds have wings, eat gnats and sleep in the trees."
But then it lived on the ice, too far from the gnats. And the Maker said, "Let
penguins eat moss." It came again, because it could never get from the ice to
its bed in the trees. So the Maker said, "Let penguins sleep on the ice." Back
it came, for it was too cold to sleep on the ice. The Maker sighed, and said,
"Let penguins have blubber."

And so to this day the penguin lives on the ice, sleeps on the ice, eats moss,
is heavy, and has webbed feet and blubber. Being a bird, it has wings. Its
wings are only for show.

