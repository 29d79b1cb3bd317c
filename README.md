# Dogs Avoiding Eye Contact

Makes a logic puzzle with no arithmetic, for a newsletter. The reader places one dog in each row,
column and yard, and no two dogs may touch, even at a corner. The command hides the dogs, grows a
yard around each, and trades border squares until no other answer is left.

    stet build
    tmp/main puzzles                                      # a new 8 by 8 puzzle, of medium grade
    tmp/main puzzles --size 6 --grade easy --seed 42      # the same options give the same puzzle

It prints the grade, and saves three files in the folder that you name:

| File | What it has |
|-|-|
| dogs-6x6-easy-42-puzzle.svg | The puzzle and its rules. It works in black and white too |
| dogs-6x6-easy-42-key.svg | The answer, the grade and the deductions in order. Each square shows the step that settles it |
| dogs-6x6-easy-42-key.txt | The key as text, to paste into an article |

`--size` is 4 to 26. Up to 12 takes a second or less. 26 takes ten or twenty seconds, and at times a
minute, and is best printed as a poster.

| `--grade` | The hardest deduction that it needs |
|-|-|
| easy | A yard, row or column has one square left, or what's left of it lies within another |
| medium | A dog on some square would leave a yard, row or column no room |
| hard | Two to four yards, rows or columns lie within just as many others. It needs a size of 5 or more |

Give each puzzle its own number, or leave `--seed` out. Puzzles of the same size and number often
have the same answer, even at different grades.

It exits with 2 for a wrong option, and with 1 if it can't save a file or its search gives up.

## How sure it is
The proofs are about the puzzle that the command holds in memory. They stop short of the words and
pictures that are made from it, and don't say that the search will find one.

**Proved**
- A puzzle has no second answer.
- It has the size and the grade that the search was asked for. That the command passes your options
  on to the search is only tested.
- Its key places every dog and crosses off every other square. No step crosses off a dog.
- The grade is that of the key's hardest step. Which kind of step has which grade is only tested.
- Trading squares never spoils or changes the hidden answer.
- The yards are numbered in reading order, so the borders alone decide their numbers. Turning those
  into letters and colors is only tested.
- The list of heavy lines has one between two neighboring squares just when their yards differ.

**Checked on every run,** by checks that are proved not to pass a bad board or step, and can't be
skipped without breaking a proof
- The answer has exactly one dog in each row, column and yard, and no two touch.
- Every yard is in one piece and has at least two squares. That's checked once the yards are grown
  and again on the finished puzzle, and a trade that would break it is refused.
- Each step of the key is true of the squares that the earlier steps left, so it needs no guess.

**Only tested**
- That the search finds a puzzle, and that no 4 by 4 puzzle is hard. A test tries every such board.
- That a number keeps its puzzle. Tests remember about 200 puzzles, of sizes 4 to 12, 15 and 26.
  The build also refuses any random draw that Stet doesn't promise to keep between releases.
- That the key takes the easiest deduction, and that an easier grade's wouldn't solve the puzzle.
  Tests compare it with a slow solver that tries every deduction, mostly on sizes up to 9.
- That the key's sentences say what its steps do. A test reads and follows them.
- That the pictures show the right things. Tests rebuild the yards from the heavy lines alone, and
  find each row and column number, yard letter, step number and badge.
- That it will photocopy: the heavy lines are black, on top of pale squares, and at least four times
  as wide as the others.
- That the grid and the words fit on the page without overlapping, in Helvetica or Arial, and in
  the wider DejaVu Sans that a viewer may use in their place.
- That a puzzle is never saved without its keys, even after a power cut or a disk fault.
