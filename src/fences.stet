// Where the heavy lines between yards go.
import ./board { Board, Cell, share_a_side }

// One side of a cell, from corner (x, y) rightward or downward. Corner (0, 0) is the grid's top
// left.
pub data Fence { x: Int, y: Int, is_upright: Bool }

// Whether the fence is the side that two neighboring cells share.
pub spec fn runs_between(fence: Fence, a: Cell, b: Cell) -> Bool {
  fence.x == max(a.column, b.column)
    and fence.y == max(a.row, b.row)
    and fence.is_upright == (a.row == b.row)
}

pub fn between_yards(board: Board) -> List<Fence> {
  // Two neighboring cells have a fence between them just when they're in different yards.
  claim every a: Cell {
    every b: Cell {
      if board.has(a) and board.has(b) and share_a_side(a, b) {
        (any fence in result { runs_between(fence, a, b) })
          == (board.yard_of(a) != board.yard_of(b))
      }
    }
  }

  cells = board.cells()
  upright = cells.filter(
    cell => cell.column > 0
      and board.yard_of(cell) != board.yard_of(Cell { ..cell, column: cell.column - 1 })
  )
  level = cells.filter(
    cell => cell.row > 0
      and board.yard_of(cell) != board.yard_of(Cell { ..cell, row: cell.row - 1 })
  )
  upright.map(cell => Fence { x: cell.column, y: cell.row, is_upright: true })
    + level.map(cell => Fence { x: cell.column, y: cell.row, is_upright: false })
}
