// What a reader can expect of a key's steps. This is only for claims, and never runs.
import ./board { Board, Cell }
import ./solver { Step }

// Whether the cell is on the board, and none of these steps crosses it off.
pub spec fn is_left(board: Board, steps: [Step], cell: Cell) -> Bool {
  board.has(cell) and every step in steps { not step.crossed.has(cell) }
}

pub spec fn places(step: Step, dog: Cell) -> Bool {
  step.deduction is :last_spot(_, spot) and spot == dog
}
