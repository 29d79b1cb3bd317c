import ./samples { at, dogs_in, drawn }

test "an answer has one dog in each row, column and yard, and none touch" {
  board = drawn("AABB AABB CCDD CCDD")
  expect board.is_solved_by(dogs_in([1, 3, 0, 2]))
  expect board.is_solved_by(dogs_in([2, 0, 3, 1]))
}

test "breaking any one rule spoils an answer" {
  stripes = drawn("AAAA BBBB CCCC DDDD")
  expect not stripes.is_solved_by(dogs_in([0, 2, 0, 2]))  // A column has two dogs.
  expect not stripes.is_solved_by(dogs_in([0, 2, 1, 3]))  // Two dogs touch at a corner.
  expect not stripes.is_solved_by(dogs_in([1, 3, 0]))     // A row has none.
  expect not stripes.is_solved_by(dogs_in([1, 4, 0, 2]))  // A dog is off the grid.
  expect not drawn("AAAA BBBA CCCC DDDD").is_solved_by(dogs_in([1, 3, 0, 2]))
}

test "dogs may share a diagonal if they don't touch" {
  board = drawn("AAAA BBBB CCCC DDDD")
  expect board.clash(at(0, 0), at(1, 1))
  expect not board.clash(at(0, 0), at(2, 2))
}

test "cells come in reading order" {
  cells = Board(4).cells()
  expect cells.size == 16 and cells[1] == at(0, 1) and cells[4] == at(1, 0)
}

test "a yard may wind, or surround another" {
  board = drawn("AAAAA ABBCA ADBCA ADDCA AAEEA")
  expect board.is_in_one_piece(each(0..5))
}

test "a yard isn't joined by a corner, or around the edge of the grid" {
  expect not drawn("ABBB BABB CCCC DDDD").is_in_one_piece(0)
  expect not drawn("BBBA ABBB CCCC DDDD").is_in_one_piece(0)
}

test "a yard with no cells isn't a piece" { expect not Board(4).is_in_one_piece(1) }
