import random
import unicode
import ./board { Board, Index, Kind, Side, Unit }
import ./deduction { Confinement, Deduction, Group }
import ./fonts { Font }
import ./handout { expect_one_grid, longest_caption, read_photocopy }
import ./key_prose { has_room_for }
import ./printed { letters_for, only_grid_of }
import ./printer { Printout }
import ./request { Paper }
import ./samples {
  drawn, east_asian_phrase, is_of_right_to_left_alphabet, largest_puzzle, mixed_phrase, puzzle_of,
  small_hard_puzzle, solved, starts_right_to_left,
}
import ./sheet { Label, Sheet }
import ./solver { Grade, Step }

test "the key shows each dog, the step that settles each cell, and every sentence" {
  puzzle = puzzle_of(each(5, 8), each(Grade.all), 3)
  side = puzzle.board.side
  picture = svg(puzzle, "")
  expect read_photocopy(picture, side) == puzzle.board
  expect picture.count("font-size=\"19\"") == side * side - side
    and picture.count("r=\"10.5\"") == side
  for dog in puzzle.dogs {
    expect picture.contains("translate({dog.column * 60 + 30} {dog.row * 60 + 37})")
  }

  var prose = ""
  for line in picture.lines().filter(line => line.starts_with("<text")) {
    if line.trim_suffix("</text>").cut('>') is (_, some(words)) { prose.add("{words} ") }
  }

  for at, step in puzzle.steps {
    sentence = wording.explain(puzzle.board, step)
    expect prose.replace("&#39;", "'").contains(" {at + 1}. {sentence} ")
    for cell in step.crossed {
      place = "x=\"{cell.column * 60 + 30}\" y=\"{cell.row * 60 + 37}\""
      expect picture.contains("<text {place} font-size=\"19\" fill=\"#444\">{at + 1}</text>")
    }
  }
}

fn expect_readable_key(puzzle: Puzzle, font: Font, cast: Cast = :invented) {
  board = puzzle.board
  sheet = Sheet.read(svg(puzzle, longest_caption, cast), font)
  grid = expect_one_grid(sheet, board)
  expect sheet.words_in(sheet.paper).has("The key to {longest_caption}")
  expect sheet.words_in(sheet.paper).join(" ").contains(wording.key_legend(cast))
  expect sheet.words_in(sheet.paper).any(line => line.starts_with("Grade: {puzzle.grade.name}."))

  for at, step in puzzle.steps {
    var settled = copy step.crossed
    if step.deduction is :last_spot(_, dog) {
      settled.push(dog)
      badge = sheet.badges.first_where(badge => grid.square(dog).holds(badge))
        else panic("the dog has no badge")
      expect sheet.labels
          .filter(label => badge.holds(label.area))
          .map(label => "{label.words} in {label.color}")
        == ["{at + 1} in #fff"]
    }

    for cell in settled {
      expect sheet.words_in(grid.square(cell)) == letters_for(board, cell) + ["{at + 1}"]
    }
  }
}

type KeySide = Int where 5 <= it <= 8

test "the key has its numbers, letters and badges, and fits the paper" (
  side: KeySide,
  grade: Grade,
  seed: u64,
) {
  set_time_limit(120s)
  puzzle = puzzle_of(side, grade, seed)
  for font in Font.all { expect_readable_key(puzzle, font) }
}

test "the smallest and the largest keys have their numbers, letters and badges, and fit the paper" {
  expect_readable_key(solved(each("AABB CABB CCBB CDDB", largest_puzzle)), each(Font.all))
}

test "a key with listed dogs has every sentence, and fits the paper whatever their names" {
  puzzle = puzzle_of(each(5, 9), :hard, 3)
  name = each("W".repeat(20), "WWWW MMMM WWWW MMMM", "<Zoë> & \"O'Malley\"", "犬".repeat(20))
  expect has_room_for(name)
  cast: Cast = :listed(List.filled(puzzle.board.side - 1, name))
  for font in Font.all { expect_readable_key(puzzle, font, cast) }

  sheet = Sheet.read(svg(puzzle, "", cast), :helvetica)
  words = sheet.words_in(sheet.paper).join(" ")
  expect not words.contains("Archie")
  for at, step in puzzle.steps {
    expect words.contains(" {at + 1}. {wording.explain(puzzle.board, step, cast)}")
  }
}

test "a name in a key is on one line, in its own direction, and can't reorder the English" (
  seed: u32,
) {
  set_time_limit(120s)
  var rng = random.new(seed)
  puzzle = solved(small_hard_puzzle)
  names = List.filled_by(5, _ => mixed_phrase(edit rng, 20))
  steps = steps_of(Sheet.read(svg(puzzle, "", :listed(names)), :dejavu))
  for at, step in puzzle.steps {
    lines = steps[at][1..]
    sentence = wording.explain(puzzle.board, step, :listed(names))
    expect lines.map(line => line.words).join(" ") == sentence
    for name in names {
      if name.char_list().any(unicode.is_letter) {
        expect lines.sum(line => line.words.count(name)) == sentence.count(name)
      }
    }

    for line in lines {
      expect line.area.right <= F64(handout.width - margin)
      for run in line.runs {
        expect names.has(run.words) and run.is_right_to_left == starts_right_to_left(run.words)
      }

      expect line.words.char_list().count(is_of_right_to_left_alphabet)
        == line.runs.sum(run => run.words.char_list().count(is_of_right_to_left_alphabet))
    }
  }
}

test "a key has room for any Korean, Japanese or Chinese name, whole" (seed: u32) {
  set_time_limit(120s)
  var rng = random.new(seed)
  puzzle = solved(small_hard_puzzle)
  names = List.filled_by(5, _ => east_asian_phrase(edit rng, 20))
  expect names.first_where(name => not has_room_for(name)) is none
  sheet = Sheet.read(svg(puzzle, "", :listed(names)), :dejavu)
  _ = expect_one_grid(sheet, puzzle.board)
  for at, step in steps_of(sheet) {
    expect step[1..].map(line => line.words).join(" ")
      == wording.explain(puzzle.board, puzzle.steps[at], :listed(names))
  }
}

// Returns the labels of each step: its number, and then its lines.
fn steps_of(sheet: Sheet) -> List<List<Label>> {
  var steps = List<List<Label>>()
  for label in sheet.labels {
    if label.words == "{steps.size + 1}." { steps.push([]) }
    if not steps.is_empty() { steps[steps.size - 1].push(label) }
  }

  steps
}

fn expect_printable(puzzle: Puzzle, cast: Cast) {
  picture = svg(puzzle, longest_caption, cast)
  sheet = Sheet.read(picture, :dejavu)
  steps = steps_of(sheet)
  expect steps.size == puzzle.steps.size
  for paper in Paper.all {
    Printout { sheets, scale } = Printout.of(picture, paper)
    expect sheets[0].holds(only_grid_of(sheet).area())
    expect sheet.labels.first_where(label => not sheets.any(area => area.holds(label.area)))?.words
      is none
    expect sheets.all(area => not sheet.words_in(area).is_empty())
    for step in steps {
      expect sheets.any(area => step.all(label => area.holds(label.area)))
      expect step.all(label => label.type_size * scale >= 8.0 * 96.0 / 72.0)
    }
  }
}

// Names of many widths make steps of many heights, so the sheets end at many places.
fn random_cast(edit rng: random.Rng, side: Side) -> Cast {
  :listed(List.filled_by(rng.below(side + 1), _ => "W".repeat(1 + rng.below(20))))
}

test "a printed key has its grid and each step whole on one sheet, and no blank sheet" (
  side: KeySide,
  grade: Grade,
  seed: u64,
) {
  set_time_limit(120s)
  var rng = random.new(seed)
  puzzle = puzzle_of(side, grade, seed)
  expect_printable(puzzle, :invented)
  expect_printable(puzzle, random_cast(edit rng, side))
}

test "the largest key prints on several sheets, with its grid and each step whole and none blank" {
  set_time_limit(120s)
  puzzle = solved(largest_puzzle)
  var rng = random.new(1)
  expect_printable(puzzle, :invented)
  for _ in 0..20 { expect_printable(puzzle, random_cast(edit rng, 26)) }
}

fn lines_of(board: Board, step: Step) -> List<Text> {
  key_prose.wrapped_by_count(wording.explain(board, step))
}

fn expect_within_the_edge(lines: List<Text>) {
  (prose, _) = written(Prose { opening: [], steps: [lines] })
  picture = handout.document(1000, "<g font-size=\"{key_prose.type_size}\">\n{prose}</g>")
  for font in Font.all {
    sheet = Sheet.read(picture, font)
    expect sheet.labels.first_where(label => label.area.right > sheet.paper.right - 10.0) is none
  }
}

test "the longest sentences are wrapped to fit the paper" {
  board = drawn(largest_puzzle)
  widest = Group { kind: :yard, indexes: [12, 13, 15, 22] }
  step = each(
    Step {
      deduction: :crowding(Unit { kind: :yard, index: 22 }),
      crossed: copy board.cells().last_items(40),
    },
    Step {
      deduction: :confinement(Confinement {
        inner: widest,
        outer: Group { kind: :column, indexes: [22, 23, 24, 25] },
      }),
      crossed: [],
    },
  )
  lines = lines_of(board, step)
  expect lines.size > 1
  expect_within_the_edge(lines)
}

test "any sentence that a key could have is wrapped to fit the paper" (seed: u32) {
  var rng = random.new(seed)
  board = drawn(largest_puzzle)
  cells = rng.sample(board.cells(), 1 + rng.below(12))
  size = 1 + rng.below(4)
  indexes: List<Index> = List.filled_by(26, index => index)
  inner = Group { kind: Kind.all[rng.below(3)], indexes: rng.sample(indexes, size) }
  outer = Group { kind: Kind.all[rng.below(3)], indexes: rng.sample(indexes, size) }
  unit = Unit { kind: inner.kind, index: inner.indexes[0] }
  deductions: List<Deduction> = [
    :last_spot(unit, cells[0]),
    :crowding(unit),
    :confinement(Confinement { inner, outer }),
  ]
  for deduction in deductions {
    expect_within_the_edge(lines_of(board, Step { deduction, crossed: cells }))
  }
}

test "no word of the key is cut off where there's no Helvetica or Arial" {
  puzzle = puzzle_of(8, :medium, 5)
  sheet = Sheet.read(svg(puzzle, ""), :dejavu)
  expect sheet.labels.first_where(label => not sheet.paper.holds(label.area))?.words is none
}
