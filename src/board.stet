// The grid, its yards, and what counts as an answer.

pub const min_side = 4   // Two dogs would have to touch on a grid of 2 or 3.
pub const max_side = 26  // The key names each yard by a letter.

pub type Side = Int where min_side <= it <= max_side

// The number of a row, a column or a yard, counted from 0.
pub type Index = Int where 0 <= it < max_side

pub data Cell { row: Index, column: Index }

pub type Kind = yard | row | column

// A yard, a row or a column. Each has to hold one dog.
pub data Unit { kind: Kind, index: Index }

// The grid is the top left corner of `yards`, and the rest of that is unused.
pub type Board { pub readonly side: Side, yards: [[Index; max_side]; max_side] }
  claim every cell: Cell { @yards[cell.row][cell.column] < @side }

// Returns a board that's all yard 0.
pub fn Board.new(side: Side) -> Board { Board { side, yards: [[0; max_side]; max_side] } }

pub fn Board.has(self, cell: Cell) -> Bool { cell.row < @side and cell.column < @side }

pub fn Board.yard_of(self, cell: Cell) -> Index { @yards[cell.row][cell.column] }

pub fn Board.set_yard(edit self, cell: Cell, yard: Index) {
  require yard < @side
  claim @side == old @side
  claim every other: Cell {
    @yard_of(other) == if other == cell { yard } else { (old self).yard_of(other) }
  }

  @yards[cell.row][cell.column] = yard
}

// Returns the number of the yard, the row or the column that the cell is in.
pub fn Board.index_of(self, kind: Kind, cell: Cell) -> Index {
  match kind {
    :yard => @yard_of(cell)
    :row => cell.row
    :column => cell.column
  }
}

pub fn Board.is_in(self, unit: Unit, cell: Cell) -> Bool {
  @index_of(unit.kind, cell) == unit.index
}

pub spec fn comes_before(a: Cell, b: Cell) -> Bool {
  a.row < b.row or (a.row == b.row and a.column < b.column)
}

pub spec fn are_in_reading_order(cells: [Cell]) -> Bool {
  every j in 0..cells.size {
    every i in 0..j { comes_before(cells[i], cells[j]) }
  }
}

// Returns the cells in reading order.
pub fn Board.cells(self) -> List<Cell> {
  claim every cell: Cell { result.has(cell) == @has(cell) }
  claim are_in_reading_order(result)

  var cells = List<Cell>()
  for row in 0..@side {
    for column in 0..@side {
      invariant every cell: Cell {
        cells.has(cell)
          == (@has(cell) and (cell.row < row or (cell.row == row and cell.column < column)))
      }

      invariant are_in_reading_order(cells)

      cells.push(Cell { row, column })
    }
  }

  cells
}

// Whether two cells meet at a side or a corner, or are the same cell.
pub fn are_touching(a: Cell, b: Cell) -> Bool {
  -1 <= a.row - b.row <= 1 and -1 <= a.column - b.column <= 1
}

// Whether a dog on one of these cells rules out a dog on the other.
pub fn Board.clash(self, a: Cell, b: Cell) -> Bool {
  a != b
    and (a.row == b.row or a.column == b.column or @yard_of(a) == @yard_of(b) or are_touching(a, b))
}

// The rules of the puzzle. An answer lists its dogs from the top row down.
pub spec fn is_answer(board: Board, dogs: [Cell]) -> Bool {
  dogs.size == board.side
    and (every row, dog in dogs { dog.row == row and dog.column < board.side })
    and every a in dogs {
      every b in dogs {
        if a != b {
          a.column != b.column
            and board.yard_of(a) != board.yard_of(b)
            and ((a.row - b.row).abs() > 1 or (a.column - b.column).abs() > 1)
        }
      }
    }
}

pub fn Board.is_solved_by(self, dogs: [Cell]) -> Bool {
  claim result == is_answer(self, dogs)

  if dogs.size != @side { return false }
  for row, dog in dogs {
    if dog.row != row or not @has(dog) { return false }
  }

  dogs.all(a => dogs.all(b => not @clash(a, b)))
}

// The rules only keep dogs apart, but there are as many dogs as units of each kind.
pub proof fn every_unit_has_one_dog(board: Board, dogs: [Cell], unit: Unit) {
  require is_answer(board, dogs), unit.index < board.side
  claim any dog in dogs { board.is_in(unit, dog) }
  claim every a in dogs {
    every b in dogs {
      if board.is_in(unit, a) and board.is_in(unit, b) { a == b }
    }
  }

  pigeonhole_in_range(dogs, dog => board.index_of(unit.kind, dog), 0, board.side)
}

pub spec fn share_a_side(a: Cell, b: Cell) -> Bool {
  (a.row - b.row).abs() + (a.column - b.column).abs() == 1
}

// Returns the cells that are above, beside or below this one.
pub fn Board.neighbors(self, cell: Cell) -> List<Cell> {
  require @has(cell)
  claim every other: Cell {
    result.has(other) == (@has(other) and share_a_side(cell, other))
  }

  var found = List<Cell>()
  if cell.row > 0 { found.push(Cell { ..cell, row: cell.row - 1 }) }
  if cell.column > 0 { found.push(Cell { ..cell, column: cell.column - 1 }) }
  if cell.column + 1 < @side { found.push(Cell { ..cell, column: cell.column + 1 }) }
  if cell.row + 1 < @side { found.push(Cell { ..cell, row: cell.row + 1 }) }
  found
}

// Whether these cells are all in the yard, and each after the first joins an earlier one.
pub spec fn is_patch(board: Board, yard: Index, cells: [Cell]) -> Bool {
  (every cell in cells { board.has(cell) and board.yard_of(cell) == yard })
    and every i in 1..cells.size {
      any j in 0..i { share_a_side(cells[j], cells[i]) }
    }
}

// A yard is connected if one patch covers it.
pub spec fn is_connected(board: Board, yard: Index) -> Bool {
  any patch: [Cell] {
    is_patch(board, yard, patch) and every cell: Cell {
      if board.has(cell) and board.yard_of(cell) == yard { patch.has(cell) }
    }
  }
}

// Whether `cells` has each of the yard's cells that's beside one of `from`.
spec fn has_all_beside(board: Board, yard: Index, cells: [Cell], from: [Cell]) -> Bool {
  every cell in from {
    every next: Cell {
      if board.has(next) and board.yard_of(next) == yard and share_a_side(cell, next) {
        cells.has(next)
      }
    }
  }
}

// Returns the cells that can be reached from `start` without leaving its yard.
fn Board.patch_around(self, start: Cell) -> List<Cell> {
  require @has(start)
  claim is_patch(self, @yard_of(start), result) and result.has(start)
  claim has_all_beside(self, @yard_of(start), result, result)

  var patch: List<Cell> = [start], done = 0
  while done < patch.size {
    invariant is_patch(self, @yard_of(start), patch) and patch.has(start)
    invariant done <= patch.size and has_all_beside(self, @yard_of(start), patch, patch[..done])

    from = patch[done]
    beside = @neighbors(from)
    spec before = patch
    for at, next in beside {
      invariant before.is_prefix_of(patch)
      invariant every cell in beside[..at] {
        if @yard_of(cell) == @yard_of(start) { patch.has(cell) }
      }

      if @yard_of(next) == @yard_of(start) and not patch.has(next) { patch.push(next) }
    }

    done += 1
  }

  patch
}

// Returns the yard's cells in reading order.
pub fn Board.cells_of(self, yard: Index) -> List<Cell> {
  claim every cell: Cell { result.has(cell) == (@has(cell) and @yard_of(cell) == yard) }

  @cells().filter(cell => @yard_of(cell) == yard)
}

pub fn Board.is_in_one_piece(self, yard: Index) -> Bool {
  claim result
    == (is_connected(self, yard) and any cell: Cell { @has(cell) and @yard_of(cell) == yard })

  cells = @cells_of(yard)
  start = cells.first() else return false
  patch = @patch_around(start)

  // There's no way out of this patch, so any other is either all inside it or all outside.
  prove every other: [Cell] {
    if is_patch(self, yard, other) {
      every at in 0..other.size { patch.has(other[at]) == patch.has(other[0]) }
    }
  }

  cells.all(cell => patch.has(cell))
}

// Whether the yard is in one piece, and has at least two cells. One would give its dog away.
pub spec fn is_fair_yard(board: Board, yard: Index) -> Bool {
  is_connected(board, yard) and any a: Cell {
    any b: Cell {
      a != b
        and board.has(a)
        and board.has(b)
        and board.yard_of(a) == yard
        and board.yard_of(b) == yard
    }
  }
}

pub fn Board.has_fair_yard(self, yard: Index) -> Bool {
  claim result == is_fair_yard(self, yard)

  cells = @cells_of(yard)
  start = cells.first() else return false
  cells.any(cell => cell != start) and @is_in_one_piece(yard)
}

// A yard stays fair as long as it has the same cells, whatever happens to the others.
pub proof fn same_cells_stay_fair(before: Board, after: Board, yard: Index) {
  require is_fair_yard(before, yard), after.side == before.side
  require every cell: Cell {
    (after.yard_of(cell) == yard) == (before.yard_of(cell) == yard)
  }

  claim is_fair_yard(after, yard)

  prove every patch: [Cell] {
    if is_patch(before, yard, patch) { is_patch(after, yard, patch) }
  }
}

// Whether two boards look alike, apart from how their yards are numbered.
pub spec fn have_same_borders(one: Board, other: Board) -> Bool {
  one.side == other.side and every a: Cell {
    every b: Cell {
      if one.has(a) and one.has(b) {
        (one.yard_of(a) == one.yard_of(b)) == (other.yard_of(a) == other.yard_of(b))
      }
    }
  }
}

// Whether a reader meets each yard only after all those with lower numbers.
pub spec fn is_in_reading_order(board: Board) -> Bool {
  every cell: Cell {
    every lower in 0..board.yard_of(cell) {
      if board.has(cell) {
        any earlier: Cell {
          board.has(earlier) and comes_before(earlier, cell) and board.yard_of(earlier) == lower
        }
      }
    }
  }
}

// So the borders decide the numbers, and with them the letters and the colors.
pub proof fn borders_decide_the_numbers(one: Board, other: Board, cell: Cell) {
  require is_in_reading_order(one), is_in_reading_order(other), have_same_borders(one, other)
  require one.has(cell)
  claim one.yard_of(cell) == other.yard_of(cell)
  decreases (cell.row, cell.column)

  prove every earlier: Cell {
    if one.has(earlier) and comes_before(earlier, cell) {
      one.yard_of(earlier) == other.yard_of(earlier)
    }
  } by {
    borders_decide_the_numbers(one, other, earlier)
  }
}

// Returns the same yards, numbered in the order that a reader meets them. The numbers then depend
// on the borders alone, and can't hint at which row has a yard's dog.
pub fn Board.in_reading_order(self) -> Board {
  claim have_same_borders(self, result)
  claim is_in_reading_order(result)

  var renumbered = Board(@side), met = List<Index>()
  cells = @cells()
  for at, cell in cells {
    invariant renumbered.side == @side and met.all_distinct(yard => yard)
    invariant every done in cells[..at] { met.get(renumbered.yard_of(done)) == @yard_of(done) }
    invariant every number in 0..met.size {
      any done in cells[..at] { renumbered.yard_of(done) == number }
    }

    invariant every j in 0..at {
      every lower in 0..renumbered.yard_of(cells[j]) {
        any i in 0..j { renumbered.yard_of(cells[i]) == lower }
      }
    }

    yard = @yard_of(cell)
    met.push_unique(yard)
    renumbered.set_yard(cell, met.find(yard) else panic("it was just added"))
  }

  renumbered
}
