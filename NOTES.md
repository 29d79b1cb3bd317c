# Notes

## Open questions about the spec
- **Do the step numbers in a key's grid have to be 8 points too?** "Its steps" is taken to mean the
  numbered sentences. The numbers in the grid shrink with its squares, so those on the dogs' badges
  are under 8 points from about 11 by 11, and the rest from about 16 by 16.

## Rules that must always hold
1. The printed answer is right: one dog in each row, column and yard, and no two dogs touch.
2. There's no other answer.
3. Every yard is in one piece.
4. Moving a border never spoils the intended answer.
5. A heavy line runs between any two neighboring yards, and nowhere inside a yard, so a
   black-and-white copy is the same puzzle.
6. I can follow the key from an empty grid to the answer without guessing, and no step crosses off
   a square where a dog belongs.
7. Nothing on a puzzle's page but the borders tells me where a dog is.
8. A size, grade and number always give the same puzzle, so I can make its key a month later. A
   change to the search, or to the order of the solver's deductions, can break this.
9. Each puzzle on a newsletter page is the very one that its size, grade and number give alone, and
   no two on a page share an answer.
10. A saved page always has its own answers and keys beside it, even if a run that replaces it
    fails.
11. The page, its strip of answers and its keys survive photocopying, and no words on them overlap
    or are cut off.
12. Last issue's answer is that of the very puzzle that its size, grade and number give alone.
13. Adding it changes none of the page's puzzles, and leaves their keys and the strip exactly as
    they were.
14. A printed key has every step, whole and readable.
15. A dog's name and note read as I typed them, with nothing lost, out of order, overlapping or cut
    off.
16. A folder that works for a single puzzle works for a page.

## Other rules
- Every yard has at least two squares, since a yard of one gives its dog away.
- Yards are lettered and colored in reading order. In a puzzle that's made alone, each belongs to
  the invented dog with that initial.
- The key always takes the easiest deduction that gets somewhere, even one that turns out not to be
  needed.
- A hard puzzle of size 4 is refused, because trying every 4 by 4 board found none.
- A key's picture has a gap wherever a printed sheet ends.
- The folder is made if it's missing. Running the same options again replaces that puzzle's files.
- The puzzle is saved after its keys, so it's never there without them.
- A run that replaces a page removes the old page first, and saves the new one last. So if it fails
  while saving, there may be no page. Keys of puzzles that are no longer on the page are left alone.
- Runs that save pages in one folder take turns, however each spells it.
- A page's FILE is UTF-8. One that isn't can't be read, so it exits with 1.
- Its words, such as `paper`, `a4` and `easy`, are in lower case.
- A FILE whose only dot comes first, such as `.may`, has no extension.
- A FILE that's called dogs is refused before it's read, so it exits with 2 even if it's missing.
- A character is what a reader sees as one, so an accent doesn't count, however it's typed.
- A name or a note is refused if it has a control character, such as a tab, or a pile of more than
  two accents on one letter. So is a name with nothing to see.
- If the dogs' words can't fit, the line at fault is that of the first dog there's no room for.
  But if they'd all fit without last issue's answer, it's the `last` line.
- A name is always on one line, in a key's picture too, even if it has spaces.
- A run of Korean, Japanese or Chinese is only broken if it's too long for a line of its own. It may
  break after a sign such as ♪ or …, but not after an opening bracket, or before a mark such as ！,
  」 or ー.
- If there's a space before a 。 or a 、, it starts a line only when the page has no other way to fit.
- Names and notes line up on the left, whichever way they run.
- If last issue's answer is the same as a new puzzle's, the `last` line is the one at fault. The
  message gives the new puzzle's line too, as that's the one to change.
- On a page, the new grids are all about as wide as each other, whatever their sizes. The dogs' type
  is made larger only if that leaves the squares as they were, or at least 10 mm.
- Last issue's answer is in a box at the foot of the page, beside the dogs' list or below it. Its
  squares are always 4 mm, which is at most half as wide as a new puzzle's.
- The strip has no yard letters, or row and column numbers, as its squares are too small for them.
