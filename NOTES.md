# Notes

## Rules that must always hold
1. The printed answer is right: one dog in each row, column and yard, and no two dogs touch.
2. There's no other answer, and moving a border never spoils the intended one.
3. Every yard is in one piece.
4. A heavy line runs between any two neighboring yards, and nowhere inside a yard. Every picture
   survives photocopying, so a black-and-white copy is the same puzzle.
5. I can follow the key from an empty grid to the answer without guessing, and no step crosses off
   a square where a dog belongs.
6. Nothing on a puzzle's page but the borders tells me where a dog is. So no two puzzles on a page
   share an answer, counting last issue's.
7. A size, grade and number always give the same puzzle, whether it's alone, on a page or shown as
   last issue's answer, so I can make its key a month later. A change to the search, or to the order
   of the solver's deductions, can break this.
8. A page's puzzles, keys and strip are exactly the same with a `last` line as without one.
9. All words are whole and readable: none on a page, a strip or a key overlap or are cut off, and a
   printed key has every step. A dog's name and note read as I typed them, with nothing lost or out
   of order.
10. A saved page always has its own answers and keys beside it, even if a run that replaces it
    fails.
11. A folder that works for a single puzzle works for a page.

## Other rules
### Keys
- In a puzzle that's made alone, each yard belongs to the invented dog with its initial.
- The key takes the easiest deduction that gets somewhere even if it turns out not to be needed.
- A key's picture has a gap wherever a printed sheet ends.
- A printed key's 8 points are for its numbered sentences. The numbers in its grid shrink with the
  squares, so those on the dogs' badges are smaller than that from about 11 by 11, and the rest from
  about 16 by 16.

### Saving
- The folder is made if it's missing. Running the same options again replaces that puzzle's files.
- When a page is replaced, the keys of puzzles that are no longer on it are left alone.
- Runs that save pages in one folder take turns, however each spells it.

### A page's FILE
- One that isn't UTF-8 counts as a file that can't be read.
- Its words, such as `paper`, `a4` and `easy`, are in lower case.
- A FILE whose only dot comes first, such as `.may`, has no extension.
- A FILE that's called dogs is refused before it's read, so it exits with 2 even if it's missing.
- A character is what a reader sees as one, so an accent doesn't count, however it's typed.
- A name or a note is refused if it has a control character, such as a tab, or a pile of more than
  two accents on one letter. So is a name with nothing to see.
- If the dogs' words can't fit, the line at fault is that of the first dog there's no room for.
  But if they'd all fit without last issue's answer, it's the `last` line.
- If last issue's answer is the same as a new puzzle's, the `last` line is the one at fault. The
  message gives the new puzzle's line too, as that's the one to change.

### Layout
- A name is always on one line, in a key's picture too, even if it has spaces.
- A run of Korean, Japanese or Chinese is only broken if it's too long for a line of its own. It may
  break after a sign such as ♪ or …, but not after an opening bracket, or before a mark such as ！,
  」 or ー.
- If there's a space before a 。 or a 、, it starts a line only when the page has no other way to fit.
- Names and notes line up on the left, whichever way they run.
- On a page, the new grids are all about as wide as each other, whatever their sizes. The dogs' type
  is made larger only if that leaves the squares as they were, or at least 10 mm.
- Last issue's answer is in a box at the foot of the page, beside the dogs' list or below it. Its
  squares are always 4 mm, which is at most half as wide as a new puzzle's.
- The strip has no yard letters, or row and column numbers, as its squares are too small for them.
