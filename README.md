# Dogs Avoiding Eye Contact

This command makes logic puzzles with no arithmetic, for an animal shelter's newsletter. The reader
places one dog in each row, column and yard of a grid, and no two dogs may touch, even at a corner.
The command hides the dogs, grows a yard around each, and trades border squares until no other
answer is left. It can make a single puzzle, or a whole page that stars the shelter's own dogs.
Every puzzle comes with a grade, and a key that shows how to solve it.

## Making a puzzle
Run these from the top of the project. The first builds the command as tmp/main, and the second
saves a puzzle in the folder `out`.

    stet build
    tmp/main out --size 6 --grade easy --seed 42

It prints this:

    6 by 6, easy, no. 42
    Grade: easy. It takes 8 steps, and each looks at just one yard, row or column.
    Saved dogs-6x6-easy-42-key.txt
    Saved dogs-6x6-easy-42-key.svg
    Saved dogs-6x6-easy-42-puzzle.svg

| File | What it has |
|-|-|
| dogs-6x6-easy-42-puzzle.svg | The puzzle and its rules. It works in black and white too |
| dogs-6x6-easy-42-key.svg | The answer, the grade and the deductions in order. Each square shows the step that settles it |
| dogs-6x6-easy-42-key.txt | The key as text, to paste into an article |

`--size` is 4 to 26, and `--seed` is the puzzle's number. The same size, grade and number always give
the same puzzle. With no options, `tmp/main out` makes a medium 8 by 8 puzzle with a random number.

| `--grade` | The hardest deduction that it needs |
|-|-|
| easy | A yard, row or column has one square left, or what's left of it lies within another |
| medium | A dog on some square would leave a yard, row or column no room |
| hard | Two to four yards, rows or columns lie within just as many others. It needs a size of 5 or more |

## Making a page, starring your own dogs
You describe the page in a text file, which you write yourself in any editor and save as UTF-8. This
writes one called march.txt, and makes its page:

    cat > march.txt <<END
    paper: letter
    puzzle: 6 easy 42
    puzzle: 8 hard 7
    last: 7 medium 31
    dog: Bella, beagle, loves laps
    dog: Buddy
    END
    tmp/main out --page march.txt

It prints this:

    6 by 6, easy, no. 42
    Grade: easy. It takes 8 steps, and each looks at just one yard, row or column.
    8 by 8, hard, no. 7
    Grade: hard. It takes 18 steps, and at least one looks at several yards, rows or columns together.
    Last issue: 7 by 7, medium, no. 31
    Yard A: Bella
    Yard B: Buddy
    Saved march-6x6-easy-42-key.txt
    Saved march-6x6-easy-42-key.svg
    Saved march-8x8-hard-7-key.txt
    Saved march-8x8-hard-7-key.svg
    Saved march-answers.svg
    Saved march-page.svg

| File | What it has |
|-|-|
| march-page.svg | One sheet, with the title, the rules, the puzzles, each dog's letter, name and note, and last issue's answer |
| march-answers.svg | A strip of 185 by 70 mm for the back page, with each puzzle's caption, yards and dogs |
| march-6x6-easy-42-key.txt and .svg | Each puzzle's keys, which say "yard A (Bella)", or "yard F" where no dog is listed |

The saved files' names start with your file's name, without its folders or its last extension. So
march.txt and issues/march.md both give march-page.svg. A key's name also has its puzzle's size,
grade and number.

`--page` takes the place of `--size`, `--grade` and `--seed`. The file has four kinds of line, which
may be mixed:

| Line | What it gives |
|-|-|
| `paper` | `a4`, which is the default, or `letter`. Give it once at most |
| `puzzle` | A size, grade and number. A page has one puzzle of size up to 16, or two to four of size up to 9. No two may have the same answer |
| `last` | Last issue's puzzle, to show solved: a size of up to 16, a grade and a number. Give it once at most. It isn't one of the page's puzzles, so it has no keys and isn't on the strip. It may not have the same answer as one of them, which it would give away |
| `dog` | A name of up to 20 characters and, after a comma, a note of up to 60 if you like. The first dog has yard A in every puzzle, the second B, and so on. There may be none, but no more than the largest puzzle has yards |

## The fine print
### Sizes and numbers
A puzzle of size up to 12 takes about a second or less. Size 26 usually takes ten or twenty seconds,
but can take about two minutes. It's best printed as a poster.

Give each puzzle its own number, or leave `--seed` out. Puzzles of the same size and number often
have the same answer, even at different grades. A page refuses such a pair, but puzzles that are made
alone get no warning, so one's key can give away the other.

Small puzzles also share answers by chance: about half of the pairs at 4 by 4, and one in ten at 5
by 5. If that gets a `puzzle` or a `last` line refused, give the new puzzle another number.

### Printing
To print a key, open its picture in Chromium or Chrome and print it with the default settings, on A4
or letter paper. It may take several sheets. The grid and each step are whole on one of them, and
the numbered sentences are in type of at least 8 points.

Printed at full size, the page has margins of at least 12 mm and squares of at least 8 mm, or 4 mm
in last issue's answer. On the page and the strip, type is at least 8 points and heavy lines at
least 0.5 mm.

### Room, and other alphabets
Ordinary English fits on a page, but a full page of notes in another alphabet may not. There's
always room for last issue's answer when it's up to 9 by 9 and the page has up to four dogs, in
ordinary English.

Korean, Japanese and Chinese fit when the page has one or two puzzles, up to four dogs and no `last`
line. A note may go on to a new line between two of their characters, though not just before 。 or
、. Names, and words in other alphabets, are never split.

Each name and each note runs in the direction of its own first letter, on every line that it takes.
So one that starts with a Hebrew or Arabic letter runs right to left. With no letter, it runs left
to right. That holds for a name in a key's picture too, where the English around it keeps its order.

Some real text is refused, such as a Hebrew letter with three points, or a name that's pasted with
an invisible right-to-left mark (U+200F). In DejaVu Sans, the emoji 😴 is a seventh wider than the
room that it's given.

### Replacing a page
A page replaces any other of the same name in its folder, with no warning. Take care with dates:
files called 2027.04 and 2027.05 both save 2027-page.svg, unless you add .txt to their names.

The old page is removed first and the new one is saved last, so a run that fails while saving may
leave no page. That happens if there's a link or a folder in place of a key, for example. The new
page is a plain file with the usual permissions, whatever the old one had. If the old one was a
link, the file that it led to still has the old page.

### When it fails
The command exits with 2, and saves nothing, if:
- An option is wrong.
- The page's file breaks the rules above, or there's no room for its dogs' words or for last issue's
  answer. The message gives the line.
- The page's file is called dogs, such as dogs.txt or Dogs.md, since its keys would have the same
  names as single puzzles' keys.

It exits with 1 if its search gives up, or if it can't read or save a file. It can't read a page's
file that's in the folder where it saves, if that's a link to somewhere outside. It says that access
is denied, so give it the file's real path.

## What's proved, and what's only tested
The proofs are about the puzzles that the command holds in memory. Reading your options or your
page's file, and turning the puzzles into words and pictures, are only tested. Nor do the proofs say
that the search will find a puzzle, or that a good file will be accepted. `stet prove` checks the
proofs, and `stet test --scripts` runs the tests.

**These are proved.**
- A puzzle has no second answer.
- It has the size and the grade that the search was asked for.
- Its key places every dog and crosses off every other square. No step crosses off a dog.
- The grade is that of the key's hardest step. Which kind of step has which grade is only tested.
- Trading squares never spoils or changes the hidden answer.
- The yards are put in reading order, so their order, which sets their letters and colors, tells you
  nothing that the borders don't.
- Two neighboring squares get a heavy line between them if they're in different yards, and never if
  they're in the same one.
- A page's puzzles come in the order that was asked for. Each is the very one that its size, grade
  and number give alone.
- So is last issue's puzzle, and asking for it changes none of the others.

**These are checked on every run,** and it's proved that nothing that breaks them gets past the
checks.
- The answer has exactly one dog in each row, column and yard, and no two touch.
- Every yard is in one piece and has at least two squares. That's checked once the yards are grown
  and again on the finished puzzle, and a trade that would break it is refused.
- Each step of the key is true of the squares that the earlier steps left, so it needs no guess.
- No two puzzles that are made for a page have the same answer, counting last issue's.

**These are only tested.**
- The search finds a puzzle. No 4 by 4 puzzle is hard, and a test tries every such board.
- A number keeps its puzzle. Tests remember about 200 puzzles, of sizes 4 to 12, 15 and 26. The
  build also refuses any random draw that Stet doesn't promise to keep between releases.
- The key takes the easiest deduction, and an easier grade's wouldn't solve the puzzle. Tests
  compare it with a slow solver that tries every deduction, mostly on sizes up to 9.
- The key's sentences say what its steps do. A test reads and follows them.
- The pictures show the right things. Tests rebuild the yards from the heavy lines alone, and find
  each row and column number, yard letter, step number and badge.
- A puzzle will photocopy. Its heavy lines are black, on top of pale squares, and at least four
  times as wide as the others.
- The grid and the words fit on the paper without overlapping, in Helvetica or Arial, and in the
  wider DejaVu Sans that a viewer may use in their place.
- A key prints as above. Tests work out where its sheets break, and a script prints keys from
  Chromium if it's installed. No other browser is tried.
- A puzzle is never saved without its keys, even after a power cut or a disk fault.
- A page's file is accepted or refused as above, with the right line.
- The page and the strip have all their parts, at the sizes above, and no words on them or on their
  keys overlap or are cut off. Tests read them back in both fonts, with the fullest pages and the
  widest Latin letters. Other alphabets are given generous room, but their fonts vary.
- Korean, Japanese and Chinese have room where that's promised above. Tests count each character as
  a square, and haven't measured a real font.
- Names and notes run in the right direction. Tests read back mixed alphabets, and a script measures
  a few in Chromium if it's installed.
- Last issue's answer has room where that's promised above, and adding it leaves the keys and the
  strip as they were.
- A saved page has its own answers and keys beside it, after a kill, a power cut or a disk fault,
  and when two runs save it at once.
