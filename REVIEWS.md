# Reviews

## 2027-01-07, at ea0371a
One small bug was found. No puzzle, key or answer was wrong.

### Bug: Korean and Japanese words that would fit easily are refused for lack of room
Each FILE is `puzzle: 6 easy 42` and then one of these lines, so the page is nearly empty.

| Line 2 | What the program did |
|-|-|
| `dog: 백설공주님멍멍짱` | Exit 2, "line 2: this name is too wide for the keys" |
| `dog: ポチ, とても人なつっこい柴犬の男の子です。散歩とボール遊びが大好きで、猫とも仲良しです。` | Exit 2, "line 2: there's no room on the page for this dog's words" |

Both should give a page. README.md allows a name of 20 characters and a note of 60, unless the words
can't fit, and warns only of "a full page of notes in another alphabet". The name has 8 characters,
while names of 20 Chinese characters or 20 Ws are accepted. The note has 41, which take about 120 mm
of the page's 185 at its smallest type. Those widths count each character as square, as this review
had no Korean or Japanese font to measure.

### For the owner to decide
- **The same number often has the same answer at another grade,** as README.md warns. At 8 by 8, easy
  and medium shared one for 30 of the numbers 1 to 40. A page refuses such a pair, but puzzles that
  are made alone get no warning, so one's key can give away the other.
- **A good `last` line can be refused for sharing a new puzzle's answer,** which is the first question
  in NOTES.md. With unrelated numbers and equal sizes, that was 46 of 100 pairs at 4 by 4, 9 at 5 by
  5, and none at 6 by 6.
- **Misspelling `last:`, as in `Last:`, gives a message that says there's no such kind of line.** It
  lists only `paper:`, `puzzle:` and `dog:`. This is the second question in NOTES.md.
- **Replacing a page removes the old one first,** as README.md says. With a link or a folder in place
  of a key, the run exits with 1 and the old page is gone. A page that was a link becomes a plain
  file with no warning, and the link's target keeps the old page. A page with mode 600 comes back as
  644, though its keys keep theirs.
- **FILEs called 2027.04 and 2027.05, with no .txt, both save 2027-page.svg.** That follows the rule
  for NAME, but May's page and strip replace April's with no warning.
- **Some real text is refused as unprintable:** a Hebrew letter with three points, as in הַשָּׁנָה, and a
  name that's pasted with a right-to-left mark (U+200F).

### What was tried
- 1,710 single puzzles, of every size and grade. A separate checker followed each key's sentences
  from an empty grid, and checked the answer, the grade, the yards and both pictures' heavy lines.
  The slowest took 39 s. Eight more at 26 by 26 took 2 to 37 s.
- 900 page files, most of them crowded and some in capitals, each with and without `last`. Wherever
  both were accepted, the page and the strip matched the puzzles made alone, and `last` left the keys
  and the strip byte for byte the same. None was refused for room where room is promised.
- 406 pages, strips and keys, measured in Chromium in Liberation Sans and DejaVu Sans. No words
  overlapped, crossed the answer's box or left the margins. Three were also looked at.
- About 90 odd lines, file names and options: markup, emoji, other alphabets, control characters,
  other encodings, numbers at their limits, pipes, and a file of 300,000 lines.
- 400 rounds of four runs saving one page at once, some through a link to the folder, and killed in
  half of the rounds. A page never stood without its own answers and keys.
