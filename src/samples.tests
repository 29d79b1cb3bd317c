// Boards and cells for the other tests, written as they'd be drawn.
import ./board { Board, Cell }

// Reads rows such as "AABB ACCB …", in which each letter is a yard.
pub fn drawn(rows: Str) -> Board {
  lines = rows.words().list()
  var board = Board(lines.size)
  for cell in board.cells() {
    board.set_yard(cell, Int(lines[cell.row][cell.column] - 'A'))
  }

  board
}

pub fn at(row: Int, column: Int) -> Cell { Cell { row, column } }

// Returns a dog for each row, in these columns.
pub fn dogs_in(columns: [Int]) -> List<Cell> {
  List.filled_by(columns.size, row => at(row, columns[row]))
}
