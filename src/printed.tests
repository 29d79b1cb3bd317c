// Reads the grids back from any of our pictures, and says what has to be true of them on paper.
import ./board { Board, Cell }
import ./sheet { Area, Coat, Sheet, gray_of }

// One of a sheet's grids. `squares` are in reading order.
pub data Grid { side: Int, squares: List<Area>, heavy: Coat }

pub fn Grid.square(self, cell: Cell) -> Area { @squares[cell.row * @side + cell.column] }

pub fn Grid.area(self) -> Area {
  last = @squares[@squares.size - 1]
  Area { ..@squares[0], right: last.right, bottom: last.bottom }
}

pub fn grown(area: Area, by: F64) -> Area {
  Area {
    left: area.left - by,
    top: area.top - by,
    right: area.right + by,
    bottom: area.bottom + by,
  }
}

// Also checks that each will photocopy. It has pale squares under black lines, which can't be taken
// for the squares' own edges.
pub fn grids_of(sheet: Sheet) -> List<Grid> {
  var grids = List<Grid>(), first = 0
  for at, heavy in sheet.coats {
    if heavy.is_square { continue }
    expect heavy.stroke == "#000" and heavy.fill == "none"
    for coat in sheet.coats[first..at] {
      expect gray_of(coat.fill) >= 192 and coat.stroke_width <= heavy.stroke_width / 4.0
    }

    squares = copy sheet.squares[first - grids.size..at - grids.size]
    grids.push(Grid { side: squares.size.isqrt(), squares, heavy })
    first = at + 1
  }

  expect first == sheet.coats.size
  grids
}

pub fn only_grid_of(sheet: Sheet) -> Grid {
  [grid] = grids_of(sheet)[..] else panic("there should be one grid")
  grid
}

// Each row's number is all that's within `beside` to its left, and each column's is all that's
// within `above` of its top.
pub fn expect_numbered(sheet: Sheet, grid: Grid, board: Board, beside: F64, above: F64) {
  expect grid.squares.size == board.side * board.side
  area = grid.area()
  for cell in board.cells() {
    square = grid.square(cell)
    row_start = Area { ..square, left: area.left - beside, right: area.left }
    column_start = Area { ..square, top: area.top - above, bottom: area.top }
    expect sheet.words_in(row_start) == ["{cell.row + 1}"]
    expect sheet.words_in(column_start) == ["{cell.column + 1}"]
  }
}

// A yard's letter is in the first of its cells that a reader meets.
pub fn letters_for(board: Board, cell: Cell) -> List<Text> {
  yard = board.yard_of(cell)
  if board.cells_of(yard)[0] == cell { ["{Char('A' + u8(yard))}"] } else { [] }
}

// There's a heavy line around the grid, and between two squares just when their yards differ.
pub fn Grid.expect_yards_of(self, board: Board) {
  expect @squares.size == board.side * board.side
  size = @squares[0].right - @squares[0].left
  whole = size * F64(board.side)
  expect @heavy.path.starts_with("M0 0H{whole}V{whole}H0Z")
  strokes = Set.of(@heavy.path.words().map(word => "{word}"))
  for cell in board.cells() {
    for next in board.neighbors(cell) {
      square = @square(Cell { row: max(cell.row, next.row), column: max(cell.column, next.column) })
      corner = "M{square.left - @squares[0].left},{square.top - @squares[0].top}"
      stroke = if cell.row == next.row { "{corner}v{size}" } else { "{corner}h{size}" }
      expect strokes.has(stroke) == (board.yard_of(cell) != board.yard_of(next))
    }
  }
}

// Everything is inside the margin, and no words run into others or into a heavy line. Outside the
// grids, none run into a dog either. Inside one, a key's dogs wear their steps' numbers.
pub fn expect_on_the_paper(sheet: Sheet, margin: F64) {
  printable = grown(sheet.paper, -margin)
  grids = grids_of(sheet)
  frames = grids.map(grid => grown(grid.area(), grid.heavy.stroke_width / 2.0))
  expect sheet.squares.all(square => printable.holds(square))
  expect sheet.dogs.all(dog => printable.holds(dog))
  for at, frame in frames {
    expect printable.holds(frame) and not frames[..at].any(other => other.overlaps(frame))
  }

  for at, label in sheet.labels {
    expect printable.holds(label.area)
    expect sheet.labels[..at].first_where(other => other.area.overlaps(label.area)) is none
    if frames.find_where(frame => frame.overlaps(label.area)) is some(index) {
      inked = grown(label.area, grids[index].heavy.stroke_width / 2.0)
      expect grids[index].squares.any(square => square.holds(inked))
    } else {
      expect not sheet.dogs.any(dog => dog.overlaps(label.area))
    }
  }
}

// A page or a strip prints at a set size, in tenths of a millimeter, so more is asked of it. Heavy
// lines are at least 0.5 mm wide, and the others at least 0.15 mm, or a copy loses them. All type
// is black, at least 8 points and clear of the dogs.
pub fn expect_legible(sheet: Sheet, margin: F64) {
  expect_on_the_paper(sheet, margin)
  for coat in sheet.coats {
    expect coat.stroke_width >= if coat.is_square { 1.5 } else { 5.0 }
  }

  for label in sheet.labels {
    expect label.type_size >= 8.0 * 254.0 / 72.0 and label.color == "#000"
    expect not sheet.dogs.any(dog => dog.overlaps(label.area))
  }
}
