import random
import ./board { Side }
import ./fonts { Font }
import ./handout { expect_one_grid, longest_caption, read_photocopy }
import ./layout { Layout }
import ./printed { letters_for }
import ./samples { drawn, puzzle_of }
import ./sheet { Sheet }

test "the heavy lines alone give back the yards" (side: Side, seed: u32) {
  var rng = random.new(seed)
  board = Layout.random(side, edit rng).board.in_reading_order()
  expect read_photocopy(svg(board, ""), side) == board
}

test "there's a heavy line around the grid, and none inside a yard" {
  expect svg(drawn("AABB AABB CCDD CCDD"), "").contains(
    "d=\"M0 0H240V240H0Z M120,0v60 M120,60v60 M120,120v60 M120,180v60 M0,120h60 M60,120h60 M120,120h60 M180,120h60\""
  )
}

test "each of 26 yards has its own color and letter" {
  var board = Board(26)
  for cell in board.cells() { board.set_yard(cell, cell.row) }
  picture = svg(board, "")
  squares = picture.lines().filter(line => line.starts_with("<rect x="))
  colors = squares.map(line => "{line.last_bytes(10)}")
  expect squares.size == 26 * 26 and Set.of(colors).size == 26
  for i, color in colors { expect color == colors[i - i % 26] }
  expect picture.contains("<text x=\"6\" y=\"1517\" font-weight=\"bold\">Z</text>")
}

test "the only dogs on a single puzzle's picture are the two beside its title" {
  puzzle = puzzle_of(8, :medium, 3)
  expect svg(puzzle.board, "").count("<ellipse") == 2
}

test "at every size, a single puzzle's picture has its numbers, letters and caption, and fits the paper" {
  var rng = random.new(1)
  board = Layout.random(each(4..=26), edit rng).board.in_reading_order()
  sheet = Sheet.read(svg(board, longest_caption), each(Font.all))
  grid = expect_one_grid(sheet, board)
  for cell in board.cells() {
    expect sheet.words_in(grid.square(cell)) == letters_for(board, cell)
  }

  words = sheet.words_in(sheet.paper)
  expect words.has(longest_caption) and words.any(line => line.starts_with("Place {board.side} "))
}

test "a single puzzle's picture gives every rule" {
  sheet = Sheet.read(svg(drawn("AABB CABB CCBB CDDB"), ""), :helvetica)
  words = sheet.words_in(sheet.paper).join(" ")
  expect words.contains("Place 4 shy dogs: one in each row, each column and each fenced yard.")
  expect words.contains("No two dogs may touch, not even at a corner.")
}
