import random
import unicode
import ./fonts { Font }
import ./layout { Layout }
import ./printed { expect_legible, expect_numbered, grids_of, grown, letters_for }
import ./samples { east_asian_phrase, entry_line, entry_of, mixed_phrase, starts_right_to_left }
import ./sheet { Area, Label, Sheet }

// Each has the longest caption that it could.
fn grids_with(sides: [Int]) -> List<Grid> {
  var rng = random.new(1), grids = List<Grid>()
  for side in sides {
    board = Layout.random(side, edit rng).board.in_reading_order()
    grids.push(Grid {
      board,
      caption: "{side} by {side}, medium, no. {u64.max_value() - u64(grids.size)}",
    })
  }

  grids
}

fn expect_drawn(sheet: Sheet, drawn: printed.Grid, grid: Grid) {
  board = grid.board
  drawn.expect_yards_of(board)
  expect_numbered(sheet, drawn, board, beside: 60.0, above: 60.0)
  for cell in board.cells() {
    square = drawn.square(cell)
    expect square.right - square.left >= 80.0 and square.bottom - square.top >= 80.0
    expect sheet.words_in(square) == letters_for(board, cell)
  }

  area = drawn.area()
  expect sheet.words_in(Area { ..grown(area, 120.0), bottom: area.top }).has(grid.caption)
}

fn expect_finished(sheet: Sheet, grids: [Grid]) {
  expect_legible(sheet, 120.0)
  drawn = grids_of(sheet)
  expect drawn.size == grids.size
  for at, grid in grids {
    expect_drawn(sheet, drawn[at], grid)
    if at > 0 {
      (before, area) = (drawn[at - 1].area(), drawn[at].area())
      expect before.bottom < area.top or (before.top == area.top and before.right < area.left)
    }
  }

  header = Area { ..sheet.paper, bottom: drawn[0].area().top }
  for words in [
    "Dogs Avoiding Eye Contact",
    "Place one shy dog in each row, each column and each fenced yard.",
    "No two dogs may touch, not even at a corner. You never need to guess.",
  ] {
    expect sheet.words_in(header).has(words)
    expect sheet.labels.count(label => label.words == words) == 1
  }

  // The only dogs that are drawn are beside the title.
  expect sheet.dogs.size == 2 and sheet.dogs.all(dog => header.holds(dog))
}

test "the page is exactly one upright sheet" {
  expect page(:a4, grids_with([6]), []).contains("width=\"210mm\" height=\"297mm\"")
  expect page(:letter, grids_with([6]), []).contains("width=\"215.9mm\" height=\"279.4mm\"")
}

test "a browser is told to print the page on its own size of paper, with no margins" {
  (paper, size) = each((Paper.a4, "210mm 297mm"), (Paper.letter, "215.9mm 279.4mm"))
  expect page(paper, grids_with([6]), []).contains("@page \{ size: {size}; margin: 0 }")
}

test "a page of one puzzle has all its parts, at every size" {
  grids = grids_with([each(4..=16)])
  expect_finished(Sheet.read(page(each(Paper.all), grids, []), each(Font.all)), grids)
}

test "a page of several puzzles has all their parts, in order" {
  sides: List<Int> = each([4, 4], [6, 8], [9, 4, 7], [9, 9, 9, 9], [4, 9, 5, 6])
  grids = grids_with(sides)
  expect_finished(Sheet.read(page(each(Paper.all), grids, []), each(Font.all)), grids)
}

fn first_grid_width(svg: Str) -> F64 {
  sheet = Sheet.read(svg, :helvetica)
  expect_legible(sheet, 120.0)
  area = grids_of(sheet)[0].area()
  area.right - area.left
}

test "the grids are larger where there's room" {
  paper = each(Paper.all)
  expect first_grid_width(page(paper, grids_with([6]), [])) > 1700.0
  expect first_grid_width(page(paper, grids_with([6, 6]), [])) > 950.0
  expect first_grid_width(page(paper, grids_with([6, 6, 6, 6]), [])) > 800.0
}

fn dogs_of(words: [(Text, Text)]) -> List<Dog> {
  List.filled_by(words.size, at => Dog { line: at + 1, name: words[at].0, note: words[at].1 })
}

// The label is a line of `whole`, and all of it runs the way that the first letter of `whole` does.
fn expect_directed(label: Label, whole: Str) {
  expect label.runs.all(run => run.words == label.words)
  expect label.runs.any(run => run.is_right_to_left) == starts_right_to_left(whole)
}

// Where there's no space, a line ends only between Korean, Japanese or Chinese characters.
fn expect_good_break(before: Str, after: Str) {
  (last, next) = (before.char_list().reversed()[0], after.char_list()[0])
  expect Int(last) > 0x1100 and last != '「'
  expect next == '「' or unicode.script(next) is :han | :hiragana | :katakana | :hangul | :bopomofo
  expect unicode.grapheme_count("{before}{after}")
    == unicode.grapheme_count(before) + unicode.grapheme_count(after)
}

// Below the grids, each dog's letter, name and note come in order, and the letter is by the name.
fn expect_listed(sheet: Sheet, dogs: [Dog]) {
  grids_end = grids_of(sheet).map(grid => grid.area().bottom).max() else panic("there's no grid")
  labels = sheet.labels.filter(label => label.area.top > grids_end)
  var at = if dogs.is_empty() { 0 } else { 1 }  // A list starts with its heading.
  for yard, dog in dogs {
    (letter, name) = (labels[at], labels[at + 1])
    expect letter.words == "{Char('A' + u8(yard))}" and name.words == dog.name
    expect letter.area.top == name.area.top and 0.0 < name.area.left - letter.area.right < 50.0
    expect_directed(name, dog.name)
    at += 2

    var note = ""
    while note.size < dog.note.size {
      line = labels[at].words
      if dog.note.get(note.size) == ' ' {
        note.add(" ")
      } else if not note.is_empty() {
        expect_good_break(note, line)
      }

      note.add(line)
      expect_directed(labels[at], dog.note)
      at += 1
    }

    expect note == dog.note
  }

  expect at == labels.size
}

// Below the puzzles is a frame, with just the heading, the caption and the solved grid in it.
// Returns the rest of the sheet.
fn expect_solved(sheet: Sheet, last: Entry) -> Sheet {
  expect_legible(sheet, 120.0)
  [frame] = sheet.frames[..] else panic("there should be one frame")
  expect grown(sheet.paper, -120.0).holds(grown(frame, 2.0))

  var grids = grids_of(sheet)
  answer = grids.pop() else panic("there's no grid")
  expect grids.all(grid => grown(grid.area(), 20.0).bottom < frame.top)
  expect frame.holds(grown(answer.area(), 10.0))
  answer.expect_yards_of(last.puzzle.board)
  expect answer.squares.all(
    area => area.right - area.left == 40.0 and area.bottom - area.top == 40.0
  )
  for spot in last.puzzle.dogs { expect sheet.dogs.any(dog => answer.square(spot).holds(dog)) }
  expect sheet.dogs.count(dog => frame.overlaps(dog)) == answer.side
  expect sheet.words_in(answer.area()).is_empty()

  inside = sheet.labels.filter(label => grown(frame, 10.0).overlaps(label.area))
  expect inside.all(label => grown(frame, -10.0).holds(label.area))
  expect inside[0].words == "Last issue's answer"
  expect inside[1..].map(label => label.words).join(" ") == last.caption()

  Sheet {
    paper: sheet.paper,
    squares: sheet.squares.filter(square => not frame.holds(square)),
    dogs: sheet.dogs.filter(dog => not frame.holds(dog)),
    labels: sheet.labels.filter(label => not frame.holds(label.area)),
    coats: copy sheet.coats[..sheet.coats.size - answer.squares.size - 1],
  }
}

fn expect_fits(paper: Paper, grids: [Grid], dogs: [Dog], last: Entry? = none) {
  svg = page(paper, grids, dogs, last)
  for font in Font.all {
    var sheet = Sheet.read(svg, font)
    if last is some(entry) { sheet = expect_solved(sheet, entry) }
    expect_finished(sheet, grids)
    expect_listed(sheet, dogs)
  }
}

test "the dogs are listed after the puzzles" {
  dogs = dogs_of([
    ("Zoë", "terrier"),
    ("Mac & Cheese", ""),
    ("Señor Désiré Waffles", "shepherd mix, 4 years, <25 kg, good with cats & kids: ask us"),
    ("</text>", "\"O'Malley\""),
    ("Bella", "the black one"),
    ("Bella", "the brown one"),
  ])
  sides: List<Int> = each([6], [16], [6, 8], [4, 9, 5], [8, 8, 9, 4])
  expect_fits(each(Paper.all), grids_with(sides), dogs[..each(1, 2, 6)])
}

fn longest_english() -> List<(Text, Text)> {
  [
    ("Madame Wigglesworths", "warm, mellow mama who wows women and men, welcomes a new home"[..60]),
    ("MADAME WIGGLESWORTHS", "WARM, MELLOW MAMA WHO WOWS WOMEN AND MEN, WELCOMES A NEW HOME"[..60]),
    ("Bartholomew-Maxwell’", "www.example.org/adoption/meadowbrook-commonwealth/wigglebums"),
  ]
}

test "the fullest pages have room for the longest ordinary English, even in capitals" {
  words = each(longest_english())
  sides: List<Int> = each([16], [15], [9, 9], [9, 9, 9], [9, 9, 9, 9])
  expect_fits(each(Paper.all), grids_with(sides), dogs_of(List.filled(sides[0], words)))
}

test "words that can't fit are refused, at the first dog there's no room for" {
  grids = grids_with([16])
  widest = dogs_of(List.filled(16, ("W".repeat(20), "W".repeat(60))))
  expect_fits(:letter, grids, widest[..9])
  expect page(:letter, grids, widest) fails Fault { line: some(10), .. }

  too_wide = dogs_of([("Rex", ""), ("Pip", "\u{fdfd}".repeat(60)), ("Tank", "")])
  expect page(:a4, grids_with([4]), too_wide) fails Fault { line: some(2), .. }
}

fn random_words(edit rng: random.Rng, letters: Str, max_size: Int) -> Text {
  var words = ""
  for _ in 0..1 + rng.below(max_size) { words.push(letters[rng.below(letters.size)]) }
  words.words().list().join(" ")
}

fn random_dogs(edit rng: random.Rng, letters: Str, count: Int) -> List<Dog> {
  words = List.filled_by(
    count,
    _ => ("M{random_words(edit rng, letters, 19)}", random_words(edit rng, letters, 60)),
  )
  dogs_of(words)
}

fn random_sides(edit rng: random.Rng) -> List<Int> {
  count = 1 + rng.below(4)
  List.filled_by(count, _ => (if count == 1 { 16 } else { 9 }) - rng.below(6))
}

test "whatever the words, a page is legible or is refused" (seed: u32, paper: Paper) {
  set_time_limit(120s)
  var rng = random.new(seed)
  sides = random_sides(edit rng)
  letters = ["WWWWMMm ", "WM", "il. ", "Wabcdefgh&<  "][rng.below(4)]
  count = 1 + rng.below(sides[0])
  expect_fits(paper, grids_with(sides), random_dogs(edit rng, letters, count)) catch Fault(_) {
    // Only the widest letters can be too much.
    expect letters.starts_with("WW") or letters == "WM"
  }
}

test "each line of a name or a note runs the way that its first letter does" (
  seed: u32,
  paper: Paper,
) {
  set_time_limit(120s)
  var rng = random.new(seed)
  words =
    List.filled_by(1 + rng.below(6), _ => (mixed_phrase(edit rng, 20), mixed_phrase(edit rng, 60)))
  expect_fits(paper, grids_with([6]), dogs_of(words))
}

test "one or two puzzles have room for any four dogs in Korean, Japanese or Chinese" (
  seed: u32,
  paper: Paper,
) {
  set_time_limit(120s)
  var rng = random.new(seed)
  sides: List<Int> = if rng.below(2) == 0 {
    [16 - rng.below(2) * rng.below(13)]
  } else {
    [9, 4 + rng.below(6)]
  }

  words = List.filled_by(
    4,
    _ => (
      east_asian_phrase(edit rng, 20 - rng.below(2) * rng.below(20)),
      east_asian_phrase(edit rng, 60 - rng.below(2) * rng.below(60)),
    ),
  )
  expect_fits(paper, grids_with(sides), dogs_of(words))
}

test "four dogs have room for the Japanese notes that are hardest to break, or take most lines" {
  note = each(
    "ﾎﾟ{"。".repeat(59)}",
    "「".repeat(60),
    "犬W".repeat(30),
    "犬♪".repeat(30),
    "犬 {"ﾎﾟ".repeat(56)} 犬",
  )
  expect_fits(each(Paper.all), grids_with([16]), dogs_of(List.filled(4, ("ﾎﾟ".repeat(20), note))))
}

test "wherever a note has a 。 or a 、, even after a space, it doesn't start a line" {
  set_time_limit(120s)
  stop = each("。", "、", " 。", " 、")
  for before in 1..58 {
    dogs = dogs_of([("ポチ", "{"犬".repeat(before)}{stop}{"犬".repeat(58 - before)}")])
    sheet = Sheet.read(page(:a4, grids_with([4]), dogs), :helvetica)
    expect_legible(sheet, 120.0)
    expect_listed(sheet, dogs)
    expect not sheet.labels.any(label => label.words.starts_with(stop.trim()))
  }
}

test "the dogs' type is larger where there's room, and the grids give way to a long list" {
  dogs = dogs_of(List.filled(9, ("Bella", "a beagle of four years, who loves laps and long walks")))
  roomy = Sheet.read(page(:a4, grids_with([9]), dogs[..2]), :helvetica)
  expect roomy.labels.last()?.type_size == 38.0
  expect first_grid_width(page(:letter, grids_with([9]), dogs))
    < first_grid_width(page(:letter, grids_with([9]), []))
}

test "last issue's answer is drawn solved below the puzzles, small or large" {
  set_time_limit(120s)
  last = entry_of(each(4, 9, 12, 16), 7)
  dogs = dogs_of([("Bella", "beagle, loves laps"), ("Buddy", "")])
  for paper in Paper.all {
    expect_fits(paper, grids_with([6, 8]), [], last)
    expect_fits(paper, grids_with([16]), dogs, last)
  }
}

test "there's room for last issue's answer up to 9 by 9, with four dogs in ordinary English" {
  set_time_limit(120s)
  last = entry_of(each(4, 9))
  dogs = dogs_of(List.filled(4, each(longest_english())))
  sides: List<Int> = each([16], [9, 9], [9, 9, 9, 9])
  for paper in Paper.all { expect_fits(paper, grids_with(sides), dogs, last) }
}

test "last issue's answer goes below a list that needs the page's whole width" {
  dogs = dogs_of([("Rex", "W".repeat(55))])
  expect_fits(:letter, grids_with([9]), dogs, entry_of(9))
}

test "if the page fits without last issue's answer but not with it, its line is at fault" {
  set_time_limit(120s)
  grids = grids_with([9, 9, 9, 9])
  largest = entry_of(16)
  expect_fits(:a4, grids, [], largest)
  expect page(:letter, grids, [], largest) fails Fault { line: some(entry_line), .. }

  widest = dogs_of(List.filled(16, ("W".repeat(20), "W".repeat(60))))
  expect page(:letter, grids_with([16]), widest[..9], entry_of(4)) fails Fault {
    line: some(entry_line),
    ..,
  }

  expect page(:letter, grids_with([16]), widest, entry_of(4)) fails Fault { line: some(10), .. }
}

test "whatever the words, a page with last issue's answer is legible or is refused" (
  seed: u32,
  paper: Paper,
) {
  set_time_limit(120s)
  var rng = random.new(seed)
  sides = random_sides(edit rng)
  last = entry_of(4 + rng.below(7), u64.max_value() >> rng.below(64))
  letters = ["WWWWMMm ", "Wabcdefgh&<  "][rng.below(2)]
  count = rng.below(sides[0] + 1)
  expect_fits(
    paper,
    grids_with(sides),
    random_dogs(edit rng, letters, count),
    last,
  ) catch Fault(_) {
    expect letters.starts_with("WW") or count > 4 or last.order.side > 9
  }
}
