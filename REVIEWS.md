# Reviews

## 2027-01-07, at ea0371a
One small bug was found. No puzzle, key or answer was wrong.

### Bug: Korean and Japanese words that would fit easily are refused for lack of room
Each FILE is `puzzle: 6 easy 42` and then one of these lines, so the page is nearly empty.

| Line 2 | What the program did |
|-|-|
| `dog: 백설공주님멍멍짱` | Exit 2, "line 2: this name is too wide for the keys" |
| `dog: ポチ, とても人なつっこい柴犬の男の子です。散歩とボール遊びが大好きで、猫とも仲良しです。` | Exit 2, "line 2: there's no room on the page for this dog's words" |

Both should give a page. README.md allows a name of 20 characters and a note of 60, unless the words
can't fit, and warns only of "a full page of notes in another alphabet". The name has 8 characters,
while names of 20 Chinese characters or 20 Ws are accepted. The note has 41, which take about 120 mm
of the page's 185 at its smallest type. Those widths count each character as square, as this review
had no Korean or Japanese font to measure.

### For the owner to decide
- **The same number often has the same answer at another grade,** as README.md warns. At 8 by 8, easy
  and medium shared one for 30 of the numbers 1 to 40. A page refuses such a pair, but puzzles that
  are made alone get no warning, so one's key can give away the other.
- **A good `last` line can be refused for sharing a new puzzle's answer,** which is the first question
  in NOTES.md. With unrelated numbers and equal sizes, that was 46 of 100 pairs at 4 by 4, 9 at 5 by
  5, and none at 6 by 6.
- **Misspelling `last:`, as in `Last:`, gives a message that says there's no such kind of line.** It
  lists only `paper:`, `puzzle:` and `dog:`. This is the second question in NOTES.md.
- **Replacing a page removes the old one first,** as README.md says. With a link or a folder in place
  of a key, the run exits with 1 and the old page is gone. A page that was a link becomes a plain
  file with no warning, and the link's target keeps the old page. A page with mode 600 comes back as
  644, though its keys keep theirs.
- **FILEs called 2027.04 and 2027.05, with no .txt, both save 2027-page.svg.** That follows the rule
  for NAME, but May's page and strip replace April's with no warning.
- **Some real text is refused as unprintable:** a Hebrew letter with three points, as in הַשָּׁנָה, and a
  name that's pasted with a right-to-left mark (U+200F).

### What was tried
- 1,710 single puzzles, of every size and grade. A separate checker followed each key's sentences
  from an empty grid, and checked the answer, the grade, the yards and both pictures' heavy lines.
  The slowest took 39 s. Eight more at 26 by 26 took 2 to 37 s.
- 900 page files, most of them crowded and some in capitals, each with and without `last`. Wherever
  both were accepted, the page and the strip matched the puzzles made alone, and `last` left the keys
  and the strip byte for byte the same. None was refused for room where room is promised.
- 406 pages, strips and keys, measured in Chromium in Liberation Sans and DejaVu Sans. No words
  overlapped, crossed the answer's box or left the margins. Three were also looked at.
- About 90 odd lines, file names and options: markup, emoji, other alphabets, control characters,
  other encodings, numbers at their limits, pipes, and a file of 300,000 lines.
- 400 rounds of four runs saving one page at once, some through a link to the folder, and killed in
  half of the rounds. A page never stood without its own answers and keys.

## 2027-01-07, second review, at d8f68a6
This looked where the first review didn't, and found three more bugs, all small. No puzzle, grade or
answer was wrong. The code hasn't changed, so the first review's bug and questions still stand.

### Bug: a printed key has a step cut in half between two sheets
Make a page from this FILE, open its `-6x6-easy-42-key.svg` in Chromium, and print it on A4 with the
default margins and scale.

    puzzle: 6 easy 42
    dog: Bella, beagle, loves laps
    dog: Buddy

Every step should be whole. Rule 11 in NOTES.md says that the keys survive photocopying, and that no
words on them are cut off. But step 8, "Only one square is left in yard A (Bella), so Bella sits at
r1c4", is sliced along its length. The tops of its letters are at the foot of one sheet, and the
bottoms are alone on a second. The 8 is hard to read on either.

The key of README.md's `--size 6 --grade easy --seed 42` prints the same way. Going by where those
printouts broke, so do 94 of the easy 8 by 8 keys numbered 1 to 100 on A4, and 9 of the 200 medium
and hard ones on letter paper. The page, the strip and a single puzzle each printed on one sheet.

### Bug: a Hebrew or Arabic note can come out in the wrong order
The FILE is `puzzle: 6 easy 42` and then this line, whose note means "mixed Labrador, loves
children!":

    dog: רקס, מעורב Labrador, אוהב ילדים!

The note should read from right to left in the order that it was typed. The program exits with 0,
but in Chromium the page has the first word at the far left and the "!" at the far right, so it reads
"! loves children, Labrador mixed". An Arabic note with "Husky" in it was out of order too. Even with
no Latin word, a closing "!" or comma is at the wrong end of its line.

### Bug: `--page` fails if FOLDER ends in `/.`
`tmp/main out/. --page april.txt`, with a good FILE, should save the page in `out`. That FOLDER works
for a single puzzle, and `.`, `out/./` and `out/..` all work for a page. But it exits with 1, saves
nothing and says "an invalid path, such as one with a name that's empty, . or .., or contains a
slash". So does `../.`.

### For the owner to decide
- **A FILE inside FOLDER can't be a link to somewhere outside it.** If out/m.txt links to
  ../issues/march.txt, `tmp/main out --page out/m.txt` exits with 1 and "access is denied", and tells
  the editor to change package.stet. The same FILE works with another FOLDER.
- **The largest puzzles can take two minutes,** where README.md says "at times a minute".
  `--size 26 --grade hard --seed 254428` took 116 s on an idle machine.

### What was tried
- Printing pages, strips, keys and a single puzzle to PDF from Chromium, and looking at the keys'
  breaks between sheets.
- 2,400 puzzles of sizes 5 to 16, many with 20-digit numbers, against a separate solver. Each was
  solved by its own grade's deductions, and none by an easier grade's. The slowest 12 by 12 took 1.1 s.
- 96 puzzles of sizes 25 and 26, on a busy machine. None gave up. Half took under 13 s, and six took
  over a minute.
- 264 full pages in English, with capitals, curly quotes, web addresses, long unbroken words and
  no-break spaces, half of them with `last`. None was refused.
- The room allowed for each of 37,000 characters, against its width in Chromium in two fonts, plain
  and bold. Only 😴 in DejaVu Sans was much wider, by a seventh. Many have no font here.
- About 60 folders, file names and spellings of a number, with links, dots, very long names and names
  that aren't UTF-8. `--seed` and a `puzzle` line read each number alike.
- A limit on file size that stopped a save partway. It left no broken file, but the old page was
  gone, as README.md warns.
