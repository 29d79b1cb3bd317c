import random
import ./layout { Layout }
import ./samples { all_answers, dogs_in, drawn }

type SmallSide = Int where 4 <= it <= 7

test "every answer survives, however many there are" (side: SmallSide, seed: u32, limit: Grade) {
  var rng = random.new(seed)
  board = Layout.random(side, edit rng).board
  working = solve(board, limit)
  expect working.grade().rank <= limit.rank
  for dogs in all_answers(board) { expect dogs.all(dog => working.open.has(dog)) }
}

test "the solver ends on scattered yards, which may have no answer" (side: SmallSide, seed: u32) {
  var rng = random.new(seed), board = Board(side)
  for cell in board.cells() { board.set_yard(cell, rng.below(side)) }
  working = solve(board, :hard)
  expect working.open.size + working.steps.sum(step => step.crossed.size) == side * side
}

test "the solver doesn't guess between two answers" {
  board = drawn("AABB AABB CCDD CCDD")
  expect all_answers(board).size == 2
  expect solve(board, :hard).steps.is_empty()
}

fn expect_graded(rows: Str, grade: Grade, columns: [Int]) {
  board = drawn(rows)
  expect all_answers(board) == [dogs_in(columns)]
  for limit in Grade.all {
    working = solve(board, limit)
    if limit.rank >= grade.rank {
      expect working.open == dogs_in(columns) and working.grade() == grade
    } else {
      expect working.open.size > board.side
    }
  }
}

test "a board's grade is the lowest whose deductions solve it" {
  expect_graded("AAABB AABBB AACEB DDCEE EEEEE", :easy, [1, 4, 2, 0, 3])
  expect_graded("AAAAA ABBDC DDDDC DDDEC DDDEC", :medium, [0, 2, 4, 1, 3])
  expect_graded("AABBB AABBB ACCBB DDEEB DDEEE", :hard, [1, 4, 2, 0, 3])
}
