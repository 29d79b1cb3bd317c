import ./samples { dogs_in, drawn }

test "a board with one answer is a puzzle" {
  puzzle = Puzzle.of(drawn("AABBB AABBB ACCBB DDEEB DDEEE")) else panic("it has one answer")
  expect puzzle.dogs == dogs_in([1, 4, 2, 0, 3]) and puzzle.grade == :hard
}

test "a board with two answers isn't" { expect Puzzle.of(drawn("AABB AABB CCDD CCDD")) is none }

test "a board with no answer isn't" { expect Puzzle.of(drawn("ABBB CBBB CDDD CDDD")) is none }

test "a board with a yard in pieces isn't, though it has one answer" {
  board = drawn("AAABB AABBB AACEB DDCEE EEEEC")
  expect samples.all_answers(board).size == 1
  expect Puzzle.of(board) is none
}

test "a board with a yard of one cell isn't, though deductions solve it" {
  board = drawn("BABB BBBB CCDB CDDD")
  expect solver.solve(board, :hard).open == dogs_in([1, 3, 0, 2])
  expect Puzzle.of(board) is none
}
