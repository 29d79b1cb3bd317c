// What a reader can expect of a key's steps. This is only for claims, and never runs.
import ./board { Board, Cell, Unit }
import ./deduction { Confinement }
import ./solver { Step }

// Whether the cell is on the board, and none of these steps crosses it off.
pub spec fn is_left(board: Board, steps: [Step], cell: Cell) -> Bool {
  board.has(cell) and every step in steps { not step.crossed.has(cell) }
}

pub spec fn places(step: Step, dog: Cell) -> Bool {
  step.deduction is :last_spot(_, spot) and spot == dog
}

// Whether a reader who starts with an empty grid can take these steps in order, without guessing.
pub spec fn can_be_followed(board: Board, steps: [Step]) -> Bool {
  every at, step in steps { follows(board, steps[..at], step) }
}

// Whether what the step says is true after the earlier ones, and it crosses off what it should.
pub spec fn follows(board: Board, earlier: [Step], step: Step) -> Bool {
  match step.deduction {
    :last_spot(unit, spot) => is_last_spot(board, earlier, unit, spot, step.crossed)
    :crowding(unit) => is_crowding(board, earlier, unit, step.crossed)
    :confinement(confinement) => is_confinement(board, earlier, confinement, step.crossed)
  }
}

// The unit has only `spot` left, and `crossed` is what a dog there rules out.
spec fn is_last_spot(
  board: Board,
  earlier: [Step],
  unit: Unit,
  spot: Cell,
  crossed: [Cell],
) -> Bool {
  (every cell: Cell {
    (is_left(board, earlier, cell) and board.is_in(unit, cell)) == (cell == spot)
  })
    and every cell: Cell {
      crossed.has(cell) == (is_left(board, earlier, cell) and board.clash(cell, spot))
    }
}

// A dog on any of `crossed` would rule out all that's left of the unit.
spec fn is_crowding(board: Board, earlier: [Step], unit: Unit, crossed: [Cell]) -> Bool {
  unit.index < board.side and crossed.size > 0 and every cell in crossed {
    is_left(board, earlier, cell) and every spot: Cell {
      if is_left(board, earlier, spot) and board.is_in(unit, spot) { board.clash(cell, spot) }
    }
  }
}

// What's left of some units lies in just as many others, and `crossed` is the rest of those.
spec fn is_confinement(
  board: Board,
  earlier: [Step],
  confinement: Confinement,
  crossed: [Cell],
) -> Bool {
  inner = confinement.inner
  outer = confinement.outer
  inner.indexes.size == outer.indexes.size
    and inner.indexes.all_distinct(index => index)
    and (every index in inner.indexes { index < board.side })
    and crossed.size > 0
    and (every cell: Cell {
      if is_left(board, earlier, cell) and inner.has(board, cell) { outer.has(board, cell) }
    })
    and every cell: Cell {
      crossed.has(cell)
        == (is_left(board, earlier, cell) and outer.has(board, cell) and not inner.has(board, cell))
    }
}
