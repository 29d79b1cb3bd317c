// A puzzle in the making: hidden dogs, and yards whose borders can still move.
import random { Rng }
import ./board {
  Board, Cell, Index, Side, are_touching, is_answer, is_fair_yard, same_cells_stay_fair,
}
import ./lottery

pub type Layout { pub readonly board: Board, pub readonly dogs: List<Cell> }
  // However the borders move, the hidden dogs are an answer.
  claim is_answer(@board, @dogs)
  // And every yard is in one piece, with two cells or more.
  claim every yard in 0..@board.side { is_fair_yard(@board, yard) }

// Returns none if the dogs aren't an answer, or if a yard is in pieces or too small.
pub fn Layout.of(board: Board, dogs: [Cell]) -> Layout? {
  claim (result is not none)
    == (is_answer(board, dogs) and every yard in 0..board.side { is_fair_yard(board, yard) })

  for yard in 0..board.side {
    if not board.has_fair_yard(yard) { return none }
  }

  if board.is_solved_by(dogs) { Layout { board, dogs: copy dogs } } else { none }
}

// Hides dogs at random, and grows a yard around each. There are usually many rival answers.
pub fn Layout.random(side: Side, edit rng: Rng) -> Layout {
  claim result.board.side == side

  dogs = hide_dogs(side, edit rng)
  Layout.of(grow_yards(side, dogs, edit rng), dogs)
    else panic("each yard grew from its dog and one more cell")
}

// Every arrangement is equally likely. At least one shuffle in twelve keeps the dogs apart.
fn hide_dogs(side: Side, edit rng: Rng) -> List<Cell> {
  var dogs = List<Cell>(), columns = List.filled_by(side, column => column)
  loop {
    rng.shuffle(edit columns)
    dogs = List.filled_by(side, row => Cell { row, column: columns[row] })
    if dogs.all(a => dogs.all(b => a == b or not are_touching(a, b))) { return dogs }
  }
}

// A yard that's still growing. Its frontier has the cells beside it, though some may be taken.
type Sprout { frontier: List<Cell>, vigor: F64 }

fn Sprout.weight(self) -> F64 {
  if @frontier.is_empty() { 0.0 } else { @vigor }
}

fn grow_yards(side: Side, dogs: [Cell], edit rng: Rng) -> Board {
  var board = Board(side), taken = Set.of(dogs), sprouts = List<Sprout>()
  for yard, dog in dogs {
    // Dogs don't touch and don't share a line, so no other dog can have taken this neighbor.
    beside = board.neighbors(dog)
    doorstep = beside[rng.below(beside.size)]
    taken.add(doorstep)
    board.set_yard(dog, yard)
    board.set_yard(doorstep, yard)

    // Yards grow at different rates, since a mix of small and large ones gives the solver a start.
    vigor = 0.05 + rng.float().powi(2)
    sprouts.push(Sprout { frontier: beside + board.neighbors(doorstep), vigor })
  }

  while lottery.weighted(sprouts.map(sprout => sprout.weight()), edit rng) is some(yard) {
    edit frontier = sprouts[yard].frontier
    cell = frontier.swap_remove(rng.below(frontier.size))
    if taken.has(cell) { continue }
    taken.add(cell)
    board.set_yard(cell, yard)
    frontier.extend(board.neighbors(cell))
  }

  board
}

// Returns the layout with `cell` handed to a yard beside it. Returns none if the cell has a dog,
// or if either yard would be left in pieces or too small.
pub fn Layout.traded(self, cell: Cell, receiver: Index) -> Layout? {
  require @board.has(cell), receiver < @board.side
  claim if result is some(after) { after.dogs == @dogs and after.board.side == @board.side }
  claim if result is some(after) {
    every other: Cell {
      after.board.yard_of(other) == if other == cell { receiver } else { @board.yard_of(other) }
    }
  }

  giver = @board.yard_of(cell)
  if giver == receiver or @dogs.has(cell) { return none }

  var board = @board
  board.set_yard(cell, receiver)
  if not board.has_fair_yard(giver) or not board.is_in_one_piece(receiver) { return none }
  prove every yard in 0..board.side {
    if yard != giver and yard != receiver { is_fair_yard(board, yard) }
  } by {
    same_cells_stay_fair(@board, board, yard)
  }

  Layout { board, dogs: @dogs }
}
