# Notes

## Open questions about the spec
- **May puzzles of one size and number have the same answer at different grades?** Today they often
  do, since each grade's search starts from the same hidden dogs. At size 8, easy and medium share
  an answer for about three numbers in four, and hard shares it for about two in five. So one key
  can give another puzzle away. Mixing the grade into the seed would end that, but it would change
  the puzzles that are already in print (rule 8), so README.md just warns of it.
- **How large can a grid be?** The spec doesn't say. It's 4 to 26 squares a side: dogs can't be
  placed on a grid of 2 or 3, and the key names each yard by a letter of the alphabet.
- **What's a grade?** It's taken to be easy, medium or hard, by the hardest kind of deduction that
  the key needs.

## Rules that must always hold
1. The printed answer is right: one dog in each row, column and yard, and no two dogs touch.
2. There's no other answer.
3. Every yard is in one piece.
4. Moving a border never spoils the intended answer.
5. A heavy line runs between any two neighboring yards, and nowhere inside a yard, so a
   black-and-white copy is the same puzzle.
6. I can follow the key from an empty grid to the answer without guessing, and no step crosses off
   a square where a dog belongs.
7. Nothing on the puzzle page but the borders tells me where a dog is.
8. A size, grade and number always give the same puzzle, so I can make its key a month later. A
   change to the search, or to the order of the solver's deductions, can break this.

## Other rules
- Every yard has at least two squares, since a yard of one gives its dog away.
- Yards are lettered and colored in reading order, and each belongs to the dog with that initial.
- The key always takes the easiest deduction that gets somewhere, even one that turns out not to be
  needed.
- A hard puzzle of size 4 is refused, because trying every 4 by 4 board found none.
- The folder is made if it's missing. Running the same options again replaces that puzzle's files.
- The puzzle is saved after its keys, so it's never there without them.
