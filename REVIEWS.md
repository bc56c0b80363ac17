# Reviews

## 2027-01-08, after "Repeal one old decree"

### What I tried
- 100,000 random games with descriptions, sparings, hunters, hearings, repeals and `undo`, played
  through the built program and compared with a separate model. `look` agreed with it, each petition
  was real, its decrees were unrepealed and enough to cause the trouble, and each granted plea ended it.
- 900,000 lines of jumbled words, a line of 3 MB, bytes that aren't UTF-8, CRLF and odd numbers after
  `repeal`. Nothing panicked.
- 300 kinds with 300 `undo`s or 900 answers take under 2 s. Only a single line of descent 300 deep, all
  of it hunters, was slow: 21 s for the whole game.
- About 270 sentences by hand, and the gaps that README.md and NOTES.md name.

### Bugs, worst first
Each input is a new game.

1. **A remark moves a kind out of its family, if some kind is named like the quality.** Say "cats live
   in the trees and have claws", "a tiger is a cat", "monkeys eat oranges" and "tigers are orange".
   - Right: `All tigers are orange.`, as it is without the third line, or a refusal. The line has no
     "an" and no plural, so it doesn't call tigers oranges.
   - Seen: `[4] A tiger is an orange.` Tigers are no longer cats, lose their home and claws, and are
     dust. After "let there be giants" and "a whale is a fish", "whales are giant" does the same.
2. **"Flies" in a list of food gives or takes wings.** Say "birds live in the sky and have wings" and
   "birds eat gnats but not flies".
   - Right: it's turned down, as "but not seeds" is, since NOTES.md turns down the denial of a food.
     After "birds eat", "flies" can't be a verb.
   - Seen: `[2] All birds eat gnats and have no wings.`, and birds can no longer move.
   - Likewise "frogs eat gnats and flies" is `All frogs eat gnats and have wings.`, even after "let
     there be flies". "Frogs eat flies and gnats" is rightly turned down as two foods.
3. **"But not penguins" gives penguins what it denies them.** Say "a penguin is a bird" and "birds can
   fly, but not penguins".
   - Right: penguins are spared, or the line is turned down, as "birds are heavy, but not penguins" is.
     Rule 8 of NOTES.md is that nothing denied is given. README.md warns of a second kind with no verb,
     but not that a denial can be lost that way, and this is a plain way to make an exception.
   - Seen: `All birds have wings and are not able to penguins.`, and `look penguins` gives them wings.
     "Penguins can do anything but fly" gives them wings too.
4. **A list with semicolons loses all but its last item.** Say "cats have legs; claws; fur".
   - Right: all three are given, or the line is turned down.
   - Seen: `[1] All cats have fur.` "Legs + claws" gives only claws.
5. **The myth says that nobody complained, just after telling of a petition.** Say "birds live in the
   sky", `hear`, `refuse`, `repeal 1` and `quit`.
   - Right: an ending that doesn't deny the petition, by rule 6.
   - Seen: `That evening the birds came to the gate, and the Maker turned down 1 petition.`, and then
     `Nothing lives there to this day, and there have been no complaints.`

### For the owner to decide
- **Should a refusal outlast a grant?** Say "birds live in the sky and eat gnats and have sleepless
  eyes", `hear`, `refuse`, `hear birds`, `1` and `repeal 2`. Birds can't move, and nobody is at the gate,
  though the last answer that they had was yes. NOTES.md has a refusal end when the hardship changes.
- **Should a refused spokesman who is present wait at the gate after a repeal?** He doesn't, as the
  open question in NOTES.md says. The ticket has him wait there "if he is still in trouble".
- **Should a refusal silence kinds that are made later?** Refuse those birds, and say "a penguin is a
  bird". Penguins can't move, were never spoken for, and don't come to the gate.
- **Should "can walk on land" move a kind's home?** After "penguins live on the ice", "penguins can walk
  on land" moves them to the plains. That's deliberate, but NOTES.md and README.md both say that what
  follows a preposition isn't given.
- **Should a denial for show keep off a later gift?** Say "a cat is a beast", "beasts live on the
  plains", "cats are not clawed" and "beasts have claws". To this day the cat "is not clawed" and "has
  claws", against rule 2. "Cats have no stripes" and then "cats are striped" leaves both.
- **Should "let there be heavy birds" make a kind?** It makes one that is neither heavy nor a bird, and
  from then on "heavy birds live on the ice" goes to that kind and misses heavy penguins.
- **Should "fish live in the sea and eat fish except sprats" be turned down?** README.md says that the
  sprats aren't saved. They also get no home from it.
- **Are the other misreadings that README.md names still acceptable?** "Mice have a fear of claws" gives
  claws, and "birds have wings and fish fins" gives fins. "Cats are a little shy" makes a kind called
  "shies", after which "emus are shy" meets bug 1.

## 2027-01-08, a second look at the same code
Nothing from the review above is repeated here, and none of it has been mended yet.

### What I tried
- 20,000 random games in the built program, each played again with every echo typed in place of its
  line or its plea's number. `look` was the same both times, and each tale agreed with it on home, bed,
  food and unmet needs. In 5,000 of them I then granted every first plea, and the gate always emptied.
- 600 traits for show, a decree that spares 200 kinds, and 2,000 lines followed by five `undo`s. Each
  game took about a second or less. On a terminal, replies come at once, and Ctrl-D tells the myth.
- About 200 short games by hand: exceptions spoken before the general decree, wonders, odd names,
  decrees as answers, and denials, lists and parents in everyday words. Nothing panicked.

### Bugs, worst first
Each input is a new game.

1. **An exception that is spoken first loses to the general decree.** Say "beasts live on the plains and
   have legs", "a cheetah is a beast that can run fast" and "beasts cannot run fast".
   - Right: cheetahs aren't under the denial, by SPEC.md and by rule 2 of NOTES.md, "whichever was
     spoken first". That's so if the last two lines change places, or with "jump high" for "run fast".
   - Seen: `look cheetahs` has `They are not able to run fast [3], being beasts.`, and the myth says so
     of the cheetah to this day. "Can fly far" does the same.
2. **A part is taken away by a line that doesn't deny it.**
   - Say "birds live in the sky and have wings", "a duck is a bird" and "ducks have not just wings but
     webbed feet". Right: both are given, as with "not only", or the line is turned down. Seen:
     `[3] All ducks have webbed feet and no wings.`, and ducks cannot move.
   - Say "beasts live on the plains and have legs", "a pig is a beast" and "pigs don't have long legs".
     Right: they keep their legs, as after "cannot run fast", or the line is turned down. Seen:
     `[3] All pigs have no legs.`, and pigs cannot move.
   - Say "fish live in the sea and have gills" and "fish cannot breathe without gills". Right: it's
     turned down, as NOTES.md says of a denial with a condition. Seen: `[2] All fish are not able to
     breathe and have no gills.`, and fish cannot rest.
3. **A denied part is given, or left in place,** against rule 8. Right: it's taken away, or the line is
   turned down, as these are with "non-venomous" and "instead of".
   - Say "a boa is a snake", "snakes are venomous" and "boas are non venomous". Seen: `[3] All boas have
     venom.` Likewise "snakes have all lost their legs" is `All snakes have legs.`
   - Say "birds have wings", "a penguin is a bird" and "penguins have flippers in place of wings". Seen:
     `[3] All penguins have fins.`, and `look penguins` still gives them wings.
4. **What follows "as well as" is lost.** Say "frogs live on the plains and have legs and eat grass" and
   "frogs have gills as well as lungs".
   - Right: both are given and frogs are content, or the line is turned down.
   - Seen: `[2] All frogs have gills.` A frog then comes gasping, and asks for lungs.
5. **"Really a" gives no parent.** Say "fish live in the sea", "beasts have lungs", "a whale is a fish"
   and "a whale is really a beast".
   - Right: `A whale is a beast.`, as for "whales are really beasts". NOTES.md says of such a move that
     "really" describes nothing.
   - Seen: `[4] All whales are really a beast.`, which is for show. The myth has `the whale is really a
     beast. Being a fish, it lives in the sea.` And "an eel is really a fish" is `An eel is a fish that
     is really a.`
6. **The myth says that an animal is able to eat, and that it cannot.** Say "birds live in the sky and
   have wings and sleepless eyes", `hear`, "birds are able to eat gnats" and `myth`.
   - Right: birds eat gnats, as with "can eat gnats", or the line is turned down. By rule 6, what the
     myth says "to this day" is true.
   - Seen: the line is for show, and the bird withdraws. His tale ends `is able to eat gnats. It cannot
     eat, and would like that known.`
7. **A decree for one kind changes the words of a later one for another.** Say "goats have horns" and "a
   unicorn lives on the plains and has a horn".
   - Right: the unicorn has a horn, as it does with no goats. By rule 6, the myth tells what I said.
   - Seen: `[2] All unicorns live on the plains and have horns.`, and to this day it "has horns". That
     happens even if [1] was repealed first.
8. **"Everything" with a word after it becomes a kind.** Say "cows are heavy" and "everything heavy lives
   on the plains".
   - Right: it falls on cows, as "everything that is heavy" does, or it's turned down. NOTES.md has
     "everything" mean all creatures, and turns down a name with "every" or the like in it.
   - Seen: `[2] All everything heavies live on the plains.` Cows stay dust, and "an everything heavy"
     petitions. "Everything else" makes "everything elses".
9. **A wonder is misquoted, and can swallow a kind.** Say "let there be light, and let there be birds".
   - Right: birds are made, or the line is turned down. README.md has it tested that "a kind is never
     taken for a wonder".
   - Seen: `And it was so: light and and let there be birds.`, and there are no birds. The myth quotes
     "let there be light, darkness, and rain" as `Let there be light and darkness and and rain.`
10. **An echoed decree is turned down when I type it.** Say "birds live in the sky and have wings", "deer
    flies live in the sky", `hear birds` and "let birds eat deer flies".
    - Right: it's granted, by rule 9. Those are the words of plea 2, and `2` echoes them.
    - Seen: `The dust can't tell whom that is about.`

### For the owner to decide
- **Should a decree that makes a trouble worse count as its answer?** Say "penguins live on the ice and
  have claws and fur and eat gnats" and `hear`. They're too far from the gnats. "Penguins live in the
  deep" puts them farther still, and the myth tells it as the exception that they were granted. No plea
  is allowed to do that.
- **Should "let there be nuts on the ice" be told `And it was so`?** It's a natural answer to a penguin
  who finds no nuts there. It's only a wonder, and unlike a trait for show, nothing says that it's of no
  use. "Let there be fur on penguins" is the same.
- **Should the hungry blame the decree that spared them from a food?** After "birds except penguins eat
  gnats", a penguin who has no dinner doesn't cite it. NOTES.md asks that only where a part was withheld.
- **Should I be able to recall any refused petition?** Say "birds live in the sky", `hear`, and `refuse`
  three times. `hear birds` then brings only the one about moving, however often I refuse it, so I can't
  hear about their dinner until they can move.
