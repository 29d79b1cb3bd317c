// Helpers for the tests of a single puzzle's picture and a key's.
import ./board { Cell, Side }
import ./printed { Grid, expect_numbered, expect_on_the_paper, only_grid_of }
import ./sheet { Sheet }

// Rebuilds the yards from the heavy lines alone, as someone with a photocopy would.
pub fn read_photocopy(svg: Str, side: Side) -> Board {
  black = "<path stroke=\"#000\" stroke-width=\"6\""
  line = svg.lines().first_where(line => line.starts_with(black)) else panic("no heavy lines")
  strokes = Set.of(line.trim_suffix("\"/>").words().map(word => "{word}"))
  var board = Board(side), seen = Set<Cell>(), yard = 0
  for start in board.cells() {
    if seen.has(start) { continue }
    var waiting: List<Cell> = [start]
    while waiting.pop() is some(cell) {
      if seen.has(cell) { continue }
      seen.add(cell)
      board.set_yard(cell, yard)
      for next in board.neighbors(cell) {
        corner = "M{max(cell.column, next.column) * 60},{max(cell.row, next.row) * 60}"
        stroke = if cell.row == next.row { "{corner}v60" } else { "{corner}h60" }
        if not strokes.has(stroke) { waiting.push(next) }
      }
    }

    yard += 1
  }

  board
}

// The picture has one grid, with its rows' and columns' numbers, and fits the paper. Returns the
// grid.
pub fn expect_one_grid(sheet: Sheet, board: Board) -> Grid {
  grid = only_grid_of(sheet)
  expect_numbered(sheet, grid, board, beside: grid.area().left, above: 40.0)
  expect_on_the_paper(sheet, 10.0)
  grid
}

pub const longest_caption = "26 by 26, medium, no. 18446744073709551615"
