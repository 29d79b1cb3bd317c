import random
import ./samples { at, dogs_in, drawn }

fn expect_sound(layout: Layout) {
  expect layout.board.is_solved_by(layout.dogs)
  for yard in 0..layout.board.side {
    expect layout.board.is_in_one_piece(yard)
    expect layout.board.cells_of(yard).size >= 2
  }
}

test "grown yards are whole, and each has its dog" (side: Side, seed: u32) {
  var rng = random.new(seed)
  expect_sound(Layout.random(side, edit rng))
}

type SmallSide = Int where 4 <= it <= 7

test "any run of trades keeps the yards whole and the answer right" (side: SmallSide, seed: u32) {
  var rng = random.new(seed)
  var layout = Layout.random(side, edit rng)
  dogs = layout.dogs
  for _ in 0..60 {
    cell = at(rng.below(side), rng.below(side))
    if layout.traded(cell, rng.below(side)) is some(after) { layout = after }
    expect_sound(layout)
  }

  expect layout.dogs == dogs
}

fn sample() -> Layout {
  Layout.of(drawn("AAAB AABB CCDB CDDD"), dogs_in([1, 3, 0, 2])) else panic("it's an answer")
}

test "a border cell can change yards" {
  expect sample().traded(at(0, 2), 1)?.board == drawn("AABB AABB CCDB CDDD")
}

test "a trade that would do harm is refused" {
  expect sample().traded(at(2, 0), 0) is none  // It has a dog.
  expect sample().traded(at(3, 3), 0) is none  // It isn't beside yard A.
  expect sample().traded(at(0, 0), 0) is none  // It's in yard A already.

  narrow = Layout.of(drawn("AAAB ACBB ACDB CCDD"), dogs_in([2, 0, 3, 1]))
  expect narrow is none  // Yard A has two dogs.

  bent = Layout.of(drawn("AABB ACCB CCDB CDDD"), dogs_in([1, 3, 0, 2])) else panic("it's an answer")
  expect bent.traded(at(2, 1), 3) is none  // Yard C would be cut in two.

  small =
    Layout.of(drawn("AABB CCBB CCDB CDDD"), dogs_in([1, 3, 0, 2])) else panic("it's an answer")
  expect small.traded(at(0, 0), 2) is none  // Yard A would be only its dog.
}

test "a layout can't start with a yard in pieces, or one that's only its dog" {
  board = drawn(each("AAAB AABB CCDB CDDA", "BABB BBBB CCDB CDDD"))
  dogs = dogs_in([1, 3, 0, 2])
  expect board.is_solved_by(dogs) and Layout.of(board, dogs) is none
}
