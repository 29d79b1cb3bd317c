// A finished puzzle. Only a Puzzle can be printed, so its claims hold of all that the command
// writes.
import ./board { Board, Cell, is_answer, is_connected }
import ./solver { Grade, Step, spares }

pub type Puzzle {
  pub readonly board: Board,
  pub readonly dogs: List<Cell>,
  pub readonly steps: List<Step>,
  pub readonly grade: Grade,
}
  claim is_answer(@board, @dogs)
  // There's no other answer.
  claim every rival: [Cell] {
    if is_answer(@board, rival) { rival == @dogs }
  }
  claim every yard in 0..@board.side { is_connected(@board, yard) }
  // The key never crosses off a dog.
  claim spares(@steps, @dogs)

// Works out the answer from the borders alone. Returns none if a yard is in pieces, or if
// deductions don't lead to one answer.
pub fn Puzzle.of(board: Board) -> Puzzle? {
  claim if result is some(puzzle) { puzzle.board == board }

  for yard in 0..board.side {
    invariant every earlier in 0..yard { is_connected(board, earlier) }

    if not board.is_in_one_piece(yard) { return none }
  }

  working = solver.solve(board, :hard)
  if not board.is_solved_by(working.open) { return none }
  prove every rival: [Cell] {
    if is_answer(board, rival) { rival == working.open }
  } by {
    same_if_among(board, rival, working.open)
  }

  Puzzle { board, dogs: working.open, steps: working.steps, grade: working.grade() }
}

// Both answers have one dog in each row.
proof fn same_if_among(board: Board, rival: [Cell], dogs: [Cell]) {
  require is_answer(board, rival), is_answer(board, dogs), every dog in rival { dogs.has(dog) }
  claim rival == dogs
}
