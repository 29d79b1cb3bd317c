import ./samples { at, largest_puzzle, puzzle_of, small_hard_puzzle, solved }
import ./solver { Grade }

test "the key of a hard puzzle" {
  puzzle = solved(small_hard_puzzle)
  expect key_text(puzzle, 7) == """
    Dogs Avoiding Eye Contact: the key
    5 by 5, hard, no. 7
    Grade: hard. It takes 9 steps, and at least one looks at several yards, rows or columns together.

    Each letter is a yard, and its dog is in brackets.

        1  2  3  4  5
     1  A [A] B  B  B
     2  A  A  B  B [B]
     3  A  C [C] B  B
     4 [D] D  E  E  B
     5  D  D  E [E] E

    Archie's yard is marked A, and so on. r2c5 means row 2, column 5. Whenever you place a dog, cross off the rest of its row, column and yard, and the squares that touch it.

    1. What's left of Cleo's yard lies in row 3, so cross off the rest of that row.
    2. A dog at r2c2, r2c3, r4c2 or r4c3 would leave no room in Cleo's yard, so cross them off.
    3. A dog at r4c5 would leave no room in column 4, so cross it off.
    4. What's left of Archie's and Daisy's yards lies in columns 1 and 2, so cross off the rest of those columns.
    5. Only one square is left in Cleo's yard, so Cleo sits at r3c3.
    6. Only one square is left in row 4, so Daisy sits at r4c1.
    7. Only one square is left in Archie's yard, so Archie sits at r1c2.
    8. Only one square is left in Biscuit's yard, so Biscuit sits at r2c5.
    9. Only one square is left in Echo's yard, so Echo sits at r5c4.

    """
}

test "a key with listed dogs gives each yard's letter, and its dog's name if it has one" {
  puzzle = solved(small_hard_puzzle)
  text = key_text(puzzle, 7, :listed(["Bella", "Mac & Cheese", "Bella"]))
  expect text.lines()[..13] == key_text(puzzle, 7).lines()[..13]
  expect text.lines()[13..].join("\n") == """
    Each yard is marked with its letter. r2c5 means row 2, column 5. Whenever you place a dog, cross off the rest of its row, column and yard, and the squares that touch it.

    1. What's left of yard C (Bella) lies in row 3, so cross off the rest of that row.
    2. A dog at r2c2, r2c3, r4c2 or r4c3 would leave no room in yard C (Bella), so cross them off.
    3. A dog at r4c5 would leave no room in column 4, so cross it off.
    4. What's left of yards A (Bella) and D lies in columns 1 and 2, so cross off the rest of those columns.
    5. Only one square is left in yard C (Bella), so Bella sits at r3c3.
    6. Only one square is left in row 4, so a dog sits at r4c1.
    7. Only one square is left in yard A (Bella), so Bella sits at r1c2.
    8. Only one square is left in yard B (Mac & Cheese), so Mac & Cheese sits at r2c5.
    9. Only one square is left in yard E, so a dog sits at r5c4.
    """
}

test "a key with listed dogs has no invented one, even if the list is empty" {
  puzzle = solved(largest_puzzle)
  text = key_text(puzzle, 7, :listed(List.filled(each(0, 3, 26), "Bella")))
  for name in dog_names { expect not text.contains(name) }
}

test "the yards are lettered from A to Z" {
  expect List.filled_by(26, yard => "{yard_letter(yard)}").join("") == "ABCDEFGHIJKLMNOPQRSTUVWXYZ"
}

// Someone with a pencil, who has only the grid and the key's sentences, and checks each one.
type Reader { board: Board, cast: Cast, open: List<Cell>, dogs: List<Cell> = [] }

fn between(text: Str, before: Str, after: Str) -> Str {
  (_, some(rest)) = text.cut_text(before) else panic("no `{before}` in: {text}")
  (middle, some(_)) = rest.cut_text(after) else panic("no `{after}` in: {text}")
  middle
}

fn read_cell(name: Str) -> Cell {
  (row, some(column)) = name.trim_chars(",").trim_prefix("r").cut('c') else panic("{name}?")
  at((row.to_int() else panic("{name}?")) - 1, (column.to_int() else panic("{name}?")) - 1)
}

// Returns the open cells of each unit in a phrase such as "rows 1 and 2".
fn Reader.units_in(self, phrase: Str) -> List<List<Cell>> {
  var units = List<List<Cell>>()
  for word in phrase.words() {
    if word.trim_chars(",").to_int() is some(number) {
      is_row = phrase.starts_with("row")
      units.push(@open.filter(cell => (if is_row { cell.row } else { cell.column }) == number - 1))
    } else if word.contains("'s") or word.trim_chars(",").size == 1 {
      units.push(@open.filter(cell => @board.yard_of(cell) == Int(word[0] - 'A')))
    }
  }

  units
}

fn Reader.follow(edit self, sentence: Str) {
  if sentence.starts_with("Only one") {
    dog = read_cell(between(sentence, "sits at ", "."))
    expect @units_in(between(sentence, "left in ", ", so")) == [[dog]]
    name = between(sentence, ", so ", " sits")
    yard = @board.yard_of(dog)
    match @cast {
      :invented => expect Int(name[0] - 'A') == yard
      :listed(names) => expect name == if yard < names.size { names[yard] } else { "a dog" }
    }

    @open.retain(cell => not @board.clash(cell, dog))
    @dogs.push(dog)
  } else if sentence.starts_with("A dog at") {
    spots = @units_in(between(sentence, "room in ", ", so"))[0]
    for word in between(sentence, "dog at ", " would").words() {
      if word == "or" { continue }
      crossed = read_cell(word)
      expect @open.has(crossed) and spots.all(spot => @board.clash(crossed, spot))
      @open.retain(cell => cell != crossed)
    }
  } else {
    inner = @units_in(between(sentence, "left of ", " lies in"))
    outer = @units_in(between(sentence, "lies in ", ", so"))
    expect inner.size == outer.size
    expect inner.all(unit => unit.all(cell => outer.any(other => other.has(cell))))
    @open.retain(cell => inner.any(unit => unit.has(cell)) or not outer.any(unit => unit.has(cell)))
  }
}

type TestSide = Int where 5 <= it <= 8

fn expect_key_followable(puzzle: Puzzle) {
  casts: List<Cast> = [:invented, :listed(["Zoë", "Bella", "Bella"])]
  for cast in casts {
    var reader = Reader { board: puzzle.board, cast, open: puzzle.board.cells() }
    for step in puzzle.steps {
      before = reader.open
      reader.follow(explain(puzzle.board, step, cast))
      expect step.crossed == before.filter(cell => not reader.open.has(cell))
    }

    expect reader.dogs.sorted_by(dog => dog.row) == puzzle.dogs
  }
}

test "each sentence is true, and they lead to the answer" (
  side: TestSide,
  grade: Grade,
  seed: u64,
) {
  set_time_limit(120s)
  expect_key_followable(puzzle_of(side, grade, seed))
}

test "a key with rows and columns past 9 can be followed" {
  expect_key_followable(puzzle_of(11, :hard, 1))
}

test "the text key's numbers line up with the largest grid, and its brackets are on the dogs" {
  puzzle = solved(largest_puzzle)
  text = answer_grid(puzzle)
  lines = text.lines().map(line => line.pad_end(81))
  expect lines.size == 27
  for cell in puzzle.board.cells() {
    line = lines[cell.row + 1]
    middle = 4 + 3 * cell.column
    expect line[..2].trim() == "{cell.row + 1}"
    expect lines[0][middle - 1..middle + 1].trim() == "{cell.column + 1}"
    expect Int(line[middle] - 'A') == puzzle.board.yard_of(cell)
    expect (line[middle - 1] == '[') == puzzle.dogs.has(cell)
  }
}

test "the key of the largest grid can be followed" { expect_key_followable(solved(largest_puzzle)) }

test "a key that speaks of three or four yards can be followed" {
  puzzle = solved(
    each(
      "AAABCC ABABBC ABBBBB AABDDE FBBDEE FFDDDE",
      "AAAABBBBC DDADBEEEC DDDDDDECC DDFDDDECC FFFFDEECC FFDDDCCCC FFFDGCHCC FGGGGIHHH FFFFIIIHH",
    )
  )
  expect_key_followable(puzzle)
}
