import random
import ./board { Cell, Side }
import ./layout { Layout }
import ./samples { drawn }

// Rebuilds the yards from the heavy lines alone, as someone with a photocopy would.
fn read_photocopy(svg: Str, side: Side) -> Board {
  black = "<path stroke=\"#000\" stroke-width=\"6\""
  line = svg.lines().first_where(line => line.starts_with(black)) else panic("no heavy lines")
  strokes = Set.of(line.trim_suffix("\"/>").words().map(word => "{word}"))
  var board = Board(side), seen = Set<Cell>(), yard = 0
  for start in board.cells() {
    if seen.has(start) { continue }
    var waiting: List<Cell> = [start]
    while waiting.pop() is some(cell) {
      if seen.has(cell) { continue }
      seen.add(cell)
      board.set_yard(cell, yard)
      for next in board.neighbors(cell) {
        corner = "M{max(cell.column, next.column) * 60},{max(cell.row, next.row) * 60}"
        stroke = if cell.row == next.row { "{corner}v60" } else { "{corner}h60" }
        if not strokes.has(stroke) { waiting.push(next) }
      }
    }

    yard += 1
  }

  board
}

test "the heavy lines alone give back the yards" (side: Side, seed: u32) {
  var rng = random.new(seed)
  board = Layout.random(side, edit rng).board.in_reading_order()
  expect read_photocopy(puzzle_page(board, ""), side) == board
}

test "there's a heavy line around the grid, and none inside a yard" {
  expect puzzle_page(drawn("AABB AABB CCDD CCDD"), "").contains(
    "d=\"M0 0H240V240H0Z M120,0v60 M120,60v60 M120,120v60 M120,180v60 M0,120h60 M60,120h60 M120,120h60 M180,120h60\""
  )
}

test "each of 26 yards has its own color and letter" {
  var board = Board(26)
  for cell in board.cells() { board.set_yard(cell, cell.row) }
  svg = puzzle_page(board, "")
  squares = svg.lines().filter(line => line.starts_with("<rect x="))
  colors = squares.map(line => "{line.last_bytes(10)}")
  expect squares.size == 26 * 26 and Set.of(colors).size == 26
  for i, color in colors { expect color == colors[i - i % 26] }
  expect svg.contains("<text x=\"6\" y=\"1518\" font-weight=\"bold\">Z</text>")
}
