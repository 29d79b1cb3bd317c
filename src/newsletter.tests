import random
import ./layout { Layout }
import ./printed { expect_legible, grids_of, grown }
import ./sheet { Area, Font, Sheet }

// Each has the longest caption that it could.
fn grids_with(sides: [Int]) -> List<Grid> {
  var rng = random.new(1), grids = List<Grid>()
  for side in sides {
    board = Layout.random(side, edit rng).board.in_reading_order()
    grids.push(Grid {
      board,
      caption: "{side} by {side}, medium, no. {u64.max_value() - u64(grids.size)}",
    })
  }

  grids
}

fn expect_drawn(sheet: Sheet, drawn: printed.Grid, grid: Grid) {
  board = grid.board
  drawn.expect_yards_of(board)
  area = drawn.area()
  for cell in board.cells() {
    square = drawn.square(cell)
    expect square.right - square.left >= 80.0 and square.bottom - square.top >= 80.0
    beside = Area { ..square, left: area.left - 60.0, right: area.left }
    above = Area { ..square, top: area.top - 60.0, bottom: area.top }
    if cell.column == 0 { expect sheet.words_in(beside) == ["{cell.row + 1}"] }
    if cell.row == 0 { expect sheet.words_in(above) == ["{cell.column + 1}"] }

    yard = board.yard_of(cell)
    letters: List<Text> = if board.cells_of(yard)[0] == cell {
      ["{Char('A' + u8(yard))}"]
    } else {
      []
    }

    expect sheet.words_in(square) == letters
  }

  expect sheet.words_in(Area { ..grown(area, 120.0), bottom: area.top }).has(grid.caption)
}

fn expect_finished(sheet: Sheet, grids: [Grid]) {
  expect_legible(sheet, 120.0)
  drawn = grids_of(sheet)
  expect drawn.size == grids.size
  for at, grid in grids {
    expect_drawn(sheet, drawn[at], grid)
    if at > 0 {
      (before, area) = (drawn[at - 1].area(), drawn[at].area())
      expect before.bottom < area.top or (before.top == area.top and before.right < area.left)
    }
  }

  header = Area { ..sheet.paper, bottom: drawn[0].area().top }
  for words in [
    "Dogs Avoiding Eye Contact",
    "Place one shy dog in each row, each column and each fenced yard.",
    "No two dogs may touch, not even at a corner. You never need to guess.",
  ] {
    expect sheet.words_in(header).has(words)
    expect sheet.labels.count(label => label.words == words) == 1
  }

  // The only dogs that are drawn are beside the title.
  expect sheet.dogs.size == 2 and sheet.dogs.all(dog => header.holds(dog))
}

test "the page is exactly one upright sheet" {
  expect page(:a4, grids_with([6])).contains("width=\"210mm\" height=\"297mm\"")
  expect page(:letter, grids_with([6])).contains("width=\"215.9mm\" height=\"279.4mm\"")
}

test "a page of one puzzle has all its parts, at every size" {
  grids = grids_with([each(4..=16)])
  expect_finished(Sheet.read(page(each(Paper.all), grids), each(Font.all)), grids)
}

test "a page of several puzzles has all their parts, in order" {
  sides: List<Int> = each([4, 4], [6, 8], [9, 4, 7], [9, 9, 9, 9], [4, 9, 5, 6])
  grids = grids_with(sides)
  expect_finished(Sheet.read(page(each(Paper.all), grids), each(Font.all)), grids)
}

fn first_grid_width(svg: Str) -> F64 {
  area = grids_of(Sheet.read(svg, :helvetica))[0].area()
  area.right - area.left
}

test "the grids are larger where there's room" {
  paper = each(Paper.all)
  expect first_grid_width(page(paper, grids_with([6]))) > 1700.0
  expect first_grid_width(page(paper, grids_with([6, 6]))) > 950.0
  expect first_grid_width(page(paper, grids_with([6, 6, 6, 6]))) > 800.0
}
