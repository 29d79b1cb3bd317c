# Dogs Avoiding Eye Contact

Makes a logic puzzle with no arithmetic, for a newsletter. The reader places one dog in each row,
column and yard, and no two dogs may touch, even at a corner. The command hides the dogs, grows a
yard around each, and trades border squares until no other answer is left.

    stet build
    tmp/main puzzles                                      # a new 8 by 8 puzzle, of medium grade
    tmp/main puzzles --size 6 --grade easy --seed 42      # the same options give the same puzzle

It prints the grade, and saves three files in the folder that you name:

| File | What it has |
|-|-|
| dogs-6x6-easy-42-puzzle.svg | The puzzle and its rules. It works in black and white too |
| dogs-6x6-easy-42-key.svg | The answer, the grade and the deductions in order. Each square shows the step that settles it |
| dogs-6x6-easy-42-key.txt | The key as text, to paste into an article |

`--size` is 4 to 26. Up to 12 takes a second or less. 26 takes about ten seconds, and at times a
minute, and is best printed as a poster.

| `--grade` | The hardest deduction that it needs |
|-|-|
| easy | A yard, row or column has one square left, or what's left of it lies within another |
| medium | A dog on some square would leave a yard, row or column no room |
| hard | Two to four yards, rows or columns lie within just as many others. It needs a size of 5 or more |

It exits with 2 for a wrong option, and with 1 if it can't save a file or its search gives up.

## How sure it is
**Proved**
- A puzzle has no second answer, and no step of its key crosses off a square where a dog belongs.
- Trading a square never spoils the hidden answer.
- The list of heavy lines has one between two neighboring squares just when their yards differ.

**Checked on every puzzle before it's saved,** by checks that are proved not to pass a bad board
- The answer has exactly one dog in each row, column and yard, and no two touch.
- Every yard is in one piece.

**Only tested**
- That the search finds a puzzle, and that an easier grade's deductions wouldn't solve it.
- That the key's sentences are true, and lead to the answer. A test reads and follows them.
- That the pictures show the right things. A test rebuilds the yards from the heavy lines alone.
- That the yards' letters and colors don't hint at the answer.
