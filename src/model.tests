// A slow solver that tries every deduction, to check the real one. It's written from README.md's
// table of grades, and shares no search or rule with the program.
import ./board { Board, Cell }
import ./solver { Grade }

// The ways to make progress, easiest first. `units` is how many a confinement looks at together.
pub table Move | grade: Grade | units: Int {
  last_square  | :easy        | 0
  one_unit     | :easy        | 1
  crowding     | :medium      | 0
  two_units    | :hard        | 2
  three_units  | :hard        | 3
  four_units   | :hard        | 4
}

// Returns the easiest move that crosses off one of the open cells.
pub fn easiest_move(board: Board, open: [Cell], limit: Grade) -> Move? {
  for move in Move.all {
    if move.grade.rank <= limit.rank and not crossed_by(board, open, move).is_empty() {
      return move
    }
  }

  none
}

// Returns the hardest move that it takes to solve the board, or none if they all get stuck.
pub fn hardest_move_needed(board: Board) -> Move? {
  var open = board.cells(), hardest = Move.last_square
  while easiest_move(board, open, :hard) is some(move) {
    crossed = crossed_by(board, open, move)
    open.retain(cell => not crossed.has(cell))
    if Int(move) > Int(hardest) { hardest = move }
  }

  if open.size == board.side { hardest } else { none }
}

// Returns all the cells that any move of this kind would cross off.
fn crossed_by(board: Board, open: [Cell], move: Move) -> Set<Cell> {
  var crossed = Set<Cell>()
  for kind in 0..3 {
    for group in groups_of(max(move.units, 1), board.side) {
      inside = open.filter(cell => group.has(units_of(board, cell)[kind]))
      if move.units > 0 {
        for other_kind in 0..3 {
          reached = Set.of(inside.map(cell => units_of(board, cell)[other_kind]))
          if reached.size != group.size { continue }
          crossed.extend(
            open.filter(
              cell => reached.has(units_of(board, cell)[other_kind]) and not inside.has(cell)
            )
          )
        }
      } else if move is :crowding or inside.size == 1 {
        crossed.extend(open.filter(cell => inside.all(dog => rules_out(board, dog, cell))))
      }
    }
  }

  crossed
}

fn units_of(board: Board, cell: Cell) -> [Int; 3] { [board.yard_of(cell), cell.row, cell.column] }

fn rules_out(board: Board, dog: Cell, cell: Cell) -> Bool {
  down = (dog.row - cell.row).abs()
  across = (dog.column - cell.column).abs()
  dog != cell and (down * across <= 1 or board.yard_of(dog) == board.yard_of(cell))
}

// Returns every way to choose `size` of the numbers below `count`.
fn groups_of(size: Int, count: Int) -> List<List<Int>> {
  if size == 0 { return [[]] }
  var groups = List<List<Int>>()
  for last in 0..count {
    for group in groups_of(size - 1, last) { groups.push(group + [last]) }
  }

  groups
}

test "every group is tried" {
  expect groups_of(2, 3) == [[0, 1], [0, 2], [1, 2]]
  expect groups_of(4, 10).size == 210
}
