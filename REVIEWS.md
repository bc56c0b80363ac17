# Reviews

## 2027-01-08, after "Repeal one old decree"

### What I tried
- 100,000 random games with descriptions, sparings, hunters, hearings, repeals and `undo`, played
  through the built program and compared with a separate model. `look` agreed with it, each petition
  was real, its decrees were unrepealed and enough to cause the trouble, and each granted plea ended it.
- 900,000 lines of jumbled words, a line of 3 MB, bytes that aren't UTF-8, CRLF and odd numbers after
  `repeal`. Nothing panicked.
- 300 kinds with 300 `undo`s or 900 answers take under 2 s. Only a single line of descent 300 deep, all
  of it hunters, was slow: 21 s for the whole game.
- About 270 sentences by hand, and the gaps that README.md and NOTES.md name.

### Bugs, worst first
Each input is a new game.

1. **A remark moves a kind out of its family, if some kind is named like the quality.** Say "cats live
   in the trees and have claws", "a tiger is a cat", "monkeys eat oranges" and "tigers are orange".
   - Right: `All tigers are orange.`, as it is without the third line, or a refusal. The line has no
     "an" and no plural, so it doesn't call tigers oranges.
   - Seen: `[4] A tiger is an orange.` Tigers are no longer cats, lose their home and claws, and are
     dust. After "let there be giants" and "a whale is a fish", "whales are giant" does the same.
2. **"Flies" in a list of food gives or takes wings.** Say "birds live in the sky and have wings" and
   "birds eat gnats but not flies".
   - Right: it's turned down, as "but not seeds" is, since NOTES.md turns down the denial of a food.
     After "birds eat", "flies" can't be a verb.
   - Seen: `[2] All birds eat gnats and have no wings.`, and birds can no longer move.
   - Likewise "frogs eat gnats and flies" is `All frogs eat gnats and have wings.`, even after "let
     there be flies". "Frogs eat flies and gnats" is rightly turned down as two foods.
3. **"But not penguins" gives penguins what it denies them.** Say "a penguin is a bird" and "birds can
   fly, but not penguins".
   - Right: penguins are spared, or the line is turned down, as "birds are heavy, but not penguins" is.
     Rule 8 of NOTES.md is that nothing denied is given. README.md warns of a second kind with no verb,
     but not that a denial can be lost that way, and this is a plain way to make an exception.
   - Seen: `All birds have wings and are not able to penguins.`, and `look penguins` gives them wings.
     "Penguins can do anything but fly" gives them wings too.
4. **A list with semicolons loses all but its last item.** Say "cats have legs; claws; fur".
   - Right: all three are given, or the line is turned down.
   - Seen: `[1] All cats have fur.` "Legs + claws" gives only claws.
5. **The myth says that nobody complained, just after telling of a petition.** Say "birds live in the
   sky", `hear`, `refuse`, `repeal 1` and `quit`.
   - Right: an ending that doesn't deny the petition, by rule 6.
   - Seen: `That evening the birds came to the gate, and the Maker turned down 1 petition.`, and then
     `Nothing lives there to this day, and there have been no complaints.`

### For the owner to decide
- **Should a refusal outlast a grant?** Say "birds live in the sky and eat gnats and have sleepless
  eyes", `hear`, `refuse`, `hear birds`, `1` and `repeal 2`. Birds can't move, and nobody is at the gate,
  though the last answer that they had was yes. NOTES.md has a refusal end when the hardship changes.
- **Should a refused spokesman who is present wait at the gate after a repeal?** He doesn't, as the
  open question in NOTES.md says. The ticket has him wait there "if he is still in trouble".
- **Should a refusal silence kinds that are made later?** Refuse those birds, and say "a penguin is a
  bird". Penguins can't move, were never spoken for, and don't come to the gate.
- **Should "can walk on land" move a kind's home?** After "penguins live on the ice", "penguins can walk
  on land" moves them to the plains. That's deliberate, but NOTES.md and README.md both say that what
  follows a preposition isn't given.
- **Should a denial for show keep off a later gift?** Say "a cat is a beast", "beasts live on the
  plains", "cats are not clawed" and "beasts have claws". To this day the cat "is not clawed" and "has
  claws", against rule 2. "Cats have no stripes" and then "cats are striped" leaves both.
- **Should "let there be heavy birds" make a kind?** It makes one that is neither heavy nor a bird, and
  from then on "heavy birds live on the ice" goes to that kind and misses heavy penguins.
- **Should "fish live in the sea and eat fish except sprats" be turned down?** README.md says that the
  sprats aren't saved. They also get no home from it.
- **Are the other misreadings that README.md names still acceptable?** "Mice have a fear of claws" gives
  claws, and "birds have wings and fish fins" gives fins. "Cats are a little shy" makes a kind called
  "shies", after which "emus are shy" meets bug 1.
