# Dogs Avoiding Eye Contact

Makes a logic puzzle with no arithmetic, for a newsletter. The reader places one dog in each row,
column and yard, and no two dogs may touch, even at a corner. The command hides the dogs, grows a
yard around each, and trades border squares until no other answer is left.

    stet build
    tmp/main puzzles                                      # a new 8 by 8 puzzle, of medium grade
    tmp/main puzzles --size 6 --grade easy --seed 42      # the same options give the same puzzle

It prints the grade, and saves three files in the folder that you name:

| File | What it has |
|-|-|
| dogs-6x6-easy-42-puzzle.svg | The puzzle and its rules. It works in black and white too |
| dogs-6x6-easy-42-key.svg | The answer, the grade and the deductions in order. Each square shows the step that settles it |
| dogs-6x6-easy-42-key.txt | The key as text, to paste into an article |

To print a key, open its picture in Chromium or Chrome and print it with the default settings, on A4
or letter paper. It may take several sheets. The grid and each step are whole on one of them, and
the steps' type is at least 8 points. A page's keys print in the same way.

`--size` is 4 to 26. Up to 12 takes a second or less. 26 takes ten or twenty seconds, and at times a
minute, and is best printed as a poster.

| `--grade` | The hardest deduction that it needs |
|-|-|
| easy | A yard, row or column has one square left, or what's left of it lies within another |
| medium | A dog on some square would leave a yard, row or column no room |
| hard | Two to four yards, rows or columns lie within just as many others. It needs a size of 5 or more |

Give each puzzle its own number, or leave `--seed` out. Puzzles of the same size and number often
have the same answer, even at different grades.

It exits with 2 for a wrong option, and with 1 if it can't save a file or its search gives up.

## A whole page, starring your own dogs
    tmp/main puzzles --page march.txt

`--page` takes the place of `--size`, `--grade` and `--seed`. The file is UTF-8, and its kinds of
line may be mixed:

    paper: letter
    puzzle: 6 easy 42
    puzzle: 8 hard 7
    last: 7 medium 31
    dog: Bella, beagle, loves laps
    dog: Buddy

| Line | What it gives |
|-|-|
| `paper` | `a4`, which is the default, or `letter`. Give it once at most |
| `puzzle` | A size, grade and number. A page has one puzzle of size up to 16, or two to four of size up to 9. No two may have the same answer |
| `last` | Last issue's puzzle, to show solved: a size of up to 16, a grade and a number. Give it once at most. It isn't one of the page's puzzles, so it has no keys and isn't on the strip. It may not have the same answer as one of them, which it would give away |
| `dog` | A name of up to 20 characters and, after a comma, a note of up to 60 if you like. The first dog has yard A in every puzzle, the second B, and so on. There may be none, but no more than the largest puzzle has yards |

It prints the grades, last issue's caption and the dogs' yards, and saves these:

| File | What it has |
|-|-|
| march-6x6-easy-42-key.txt and .svg | Each puzzle's keys, which say "yard A (Bella)", or "yard F" where no dog is listed |
| march-answers.svg | A strip of 185 by 70 mm for the back page, with each puzzle's caption, yards and dogs |
| march-page.svg | One sheet, with the title, the rules, the puzzles, each dog's letter, name and note, and last issue's answer |

Printed at full size, the page has margins of at least 12 mm and squares of at least 8 mm, or 4 mm
in last issue's answer. On the page and the strip, type is at least 8 points and heavy lines at
least 0.5 mm.

Each name and each note runs in the direction of its own first letter, on every line that it takes.
So one that starts with a Hebrew or Arabic letter runs right to left. With no letter, it runs left
to right. That holds for a name in a key's picture too, where the English around it keeps its order.

A file that breaks these rules, or whose words can't fit, exits with 2. Nothing is saved, and the
message gives the line. Ordinary English fits, but a full page of notes in another alphabet may not.
Last issue's answer is refused in the same way if there's no room for it. There always is when it's
up to 9 by 9 and the page has up to four dogs, in ordinary English.
A file that can't be read exits with 1.

Korean, Japanese and Chinese fit when the page has one or two puzzles, up to four dogs and no `last`
line. A note may go on to a new line between two of their characters, though not just before 。 or
、. Names, and words in other alphabets, are never split.

Running it again removes the old page first and saves the new one last, so a run that fails while
saving may leave no page. A file that's called dogs, such as dogs.txt or Dogs.md, exits with 2, since
its keys would have the same names as single puzzles' keys.

## How sure it is
The proofs are about the puzzles that the command holds in memory. Reading your options or your
page's file, and turning the puzzles into words and pictures, are only tested. Nor do the proofs say
that the search will find a puzzle, or that a good file will be accepted.

**Proved**
- A puzzle has no second answer.
- It has the size and the grade that the search was asked for.
- Its key places every dog and crosses off every other square. No step crosses off a dog.
- The grade is that of the key's hardest step. Which kind of step has which grade is only tested.
- Trading squares never spoils or changes the hidden answer.
- The yards are put in reading order, so their order, which sets their letters and colors, tells you
  nothing that the borders don't.
- Two neighboring squares get a heavy line between them if they're in different yards, and never if
  they're in the same one.
- A page's puzzles come in the order that was asked for. Each is the very one that its size, grade
  and number give alone.
- So is last issue's puzzle, and asking for it changes none of the others.

**Checked on every run.** It's proved that nothing that breaks these rules gets past the checks.
- The answer has exactly one dog in each row, column and yard, and no two touch.
- Every yard is in one piece and has at least two squares. That's checked once the yards are grown
  and again on the finished puzzle, and a trade that would break it is refused.
- Each step of the key is true of the squares that the earlier steps left, so it needs no guess.
- No two puzzles that are made for a page have the same answer, counting last issue's.

**Only tested**
- That the search finds a puzzle, and that no 4 by 4 puzzle is hard. A test tries every such board.
- That a number keeps its puzzle. Tests remember about 200 puzzles, of sizes 4 to 12, 15 and 26.
  The build also refuses any random draw that Stet doesn't promise to keep between releases.
- That the key takes the easiest deduction, and that an easier grade's wouldn't solve the puzzle.
  Tests compare it with a slow solver that tries every deduction, mostly on sizes up to 9.
- That the key's sentences say what its steps do. A test reads and follows them.
- That the pictures show the right things. Tests rebuild the yards from the heavy lines alone, and
  find each row and column number, yard letter, step number and badge.
- That it will photocopy: the heavy lines are black, on top of pale squares, and at least four times
  as wide as the others.
- That the grid and the words fit on the page without overlapping, in Helvetica or Arial, and in
  the wider DejaVu Sans that a viewer may use in their place.
- That a key prints as above. Tests work out where its sheets break, and a script prints keys from
  Chromium if it's installed. No other browser is tried.
- That a puzzle is never saved without its keys, even after a power cut or a disk fault.
- That a page's file is accepted or refused as above, with the right line.
- That the page and the strip have all their parts, at the sizes above, and that no words on them or
  on their keys overlap or are cut off. Tests read them back in both fonts, with the fullest pages
  and the widest Latin letters. Other alphabets are given generous room, but their fonts vary.
- That Korean, Japanese and Chinese have room where that's promised above. Tests count each
  character as a square, and haven't measured a real font.
- That names and notes run in the right direction. Tests read back mixed alphabets, and a script
  measures a few in Chromium if it's installed.
- That last issue's answer has room where that's promised above, and that adding it leaves the keys
  and the strip as they were.
- That a saved page has its own answers and keys beside it, after a kill, a power cut or a disk
  fault, and when two runs save it at once.
