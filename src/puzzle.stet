// A finished puzzle. All that the command writes is made from one, though its claims don't reach
// the words and the pictures.
import ./board { Board, Cell, is_answer, is_fair_yard }
import ./key { can_be_followed, is_left, places }
import ./solver { Grade, Step, grade_of, spares }

pub type Puzzle {
  pub readonly board: Board,
  pub readonly dogs: List<Cell>,
  pub readonly steps: List<Step>,
  pub readonly grade: Grade,
}
  claim is_answer(@board, @dogs)
  // There's no other answer.
  claim every rival: [Cell] {
    if is_answer(@board, rival) { rival == @dogs }
  }
  // Every yard is in one piece, with two cells or more.
  claim every yard in 0..@board.side { is_fair_yard(@board, yard) }
  // The key never crosses off a dog.
  claim spares(@steps, @dogs)
  // It crosses off every other cell, and places every dog.
  claim every cell: Cell { is_left(@board, @steps, cell) == @dogs.has(cell) }
  claim every dog in @dogs {
    any step in @steps { places(step, dog) }
  }
  // Each step is true of what the earlier ones left, so there's no need to guess.
  claim can_be_followed(@board, @steps)
  // The grade is that of the hardest step.
  claim every step in @steps { grade_of(step.deduction).rank <= @grade.rank }
  claim any step in @steps { grade_of(step.deduction) == @grade }

// Works out the answer from the borders alone. Returns none if a yard is in pieces or too small, or
// if deductions don't lead to one answer.
pub fn Puzzle.of(board: Board) -> Puzzle? {
  claim if result is some(puzzle) { puzzle.board == board }

  for yard in 0..board.side {
    if not board.has_fair_yard(yard) { return none }
  }

  // Every answer lies among the open cells. So if they're an answer themselves, it's the only one.
  working = solver.solve(board, :hard)
  if not board.is_solved_by(working.open) { return none }

  Puzzle { board, dogs: working.open, steps: working.steps, grade: working.grade() }
}
