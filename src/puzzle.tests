import ./samples { dogs_in, drawn, small_hard_puzzle, solved }

test "a board with one answer is a puzzle" {
  puzzle = solved(small_hard_puzzle)
  expect puzzle.dogs == dogs_in([1, 4, 2, 0, 3]) and puzzle.grade == :hard
}

test "a board with two answers isn't a puzzle" {
  expect Puzzle.of(drawn("AABB AABB CCDD CCDD")) is none
}

test "a board with no answer isn't a puzzle" {
  expect Puzzle.of(drawn("ABBB CBBB CDDD CDDD")) is none
}

test "a board with a yard in pieces isn't a puzzle, though it has one answer" {
  board = drawn("AAABB AABBB AACEB DDCEE EEEEC")
  expect samples.all_answers(board).size == 1
  expect Puzzle.of(board) is none
}

test "a board with a yard of one cell isn't a puzzle, though deductions solve it" {
  board = drawn("BABB BBBB CCDB CDDD")
  expect solver.solve(board, :hard).open == dogs_in([1, 3, 0, 2])
  expect Puzzle.of(board) is none
}

// Returns every fair yard on a 4 by 4 grid that has `dog` and no other, with a bit for each cell.
fn yards_around(dog: Cell, dogs: [Cell]) -> List<u16> {
  var yards = List<u16>()
  for number in 0..65_536 {
    bits = u16(number)
    if dogs.all(other => has_cell(bits, other) == (other == dog))
        and board_of([bits]).has_fair_yard(1) {
      yards.push(bits)
    }
  }

  yards
}

fn has_cell(bits: u16, cell: Cell) -> Bool { ((bits >> (cell.row * 4 + cell.column)) & 1) == 1 }

// These are yards 1 and up, and yard 0 is the rest.
fn board_of(yards: [u16]) -> Board {
  var board = Board(4)
  for cell in board.cells() {
    if yards.find_where(bits => has_cell(bits, cell)) is some(at) { board.set_yard(cell, at + 1) }
  }

  board
}

// This is why the command refuses to look for one. Four dogs can be placed in just these two ways.
test "no 4 by 4 puzzle is hard" {
  dogs = dogs_in(each([1, 3, 0, 2], [2, 0, 3, 1]))
  choices = dogs.map(dog => yards_around(dog, dogs))
  var grades = Set<Grade>()
  for a in choices[1] {
    for b in choices[2].filter(bits => (bits & a) == 0) {
      for c in choices[3].filter(bits => (bits & (a | b)) == 0) {
        if Puzzle.of(board_of([a, b, c])) is some(puzzle) { grades.add(puzzle.grade) }
      }
    }
  }

  expect grades == Set.of([Grade.easy, Grade.medium])
}
