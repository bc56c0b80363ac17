# Notes

## Open questions
- SPEC.md says that an exception holds "for that kind alone". Does that take in the kinds below it?
  Here it does: an emperor is a penguin, so it shares the penguins' exceptions until it has its own.
- May a kind belong to two kinds at once? Here it may not, so that "narrower" always has one answer.
  Calling a bat a bird, after calling it a beast, moves it and all the kinds below it.

## What must always hold
1. No kind ever becomes its own ancestor.
2. An exception beats the general decree, whichever was spoken first, and changes the traits of no
   creature outside its kind.
3. Nobody petitions about a need that is met, and nobody in trouble goes without a spokesman, unless
   I have refused him.
4. A petition cites decrees that are in force, and they are enough to cause the trouble.
5. A spokesman always has something to ask for, and granting it ends the trouble that he came about.
6. The myth tells what really happened, and what it says of an animal "to this day" is true.
7. A line that is turned down changes nothing.
