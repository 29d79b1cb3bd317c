import random
import ./board { Cell, Side }
import ./layout { Layout }
import ./maker
import ./samples { drawn }
import ./solver { Grade }

// Rebuilds the yards from the heavy lines alone, as someone with a photocopy would.
fn read_photocopy(svg: Str, side: Side) -> Board {
  black = "<path stroke=\"#000\" stroke-width=\"6\""
  line = svg.lines().first_where(line => line.starts_with(black)) else panic("no heavy lines")
  strokes = Set.of(line.trim_suffix("\"/>").words().map(word => "{word}"))
  var board = Board(side), seen = Set<Cell>(), yard = 0
  for start in board.cells() {
    if seen.has(start) { continue }
    var waiting: List<Cell> = [start]
    while waiting.pop() is some(cell) {
      if seen.has(cell) { continue }
      seen.add(cell)
      board.set_yard(cell, yard)
      for next in board.neighbors(cell) {
        corner = "M{max(cell.column, next.column) * 60},{max(cell.row, next.row) * 60}"
        stroke = if cell.row == next.row { "{corner}v60" } else { "{corner}h60" }
        if not strokes.has(stroke) { waiting.push(next) }
      }
    }

    yard += 1
  }

  board
}

test "the heavy lines alone give back the yards" (side: Side, seed: u32) {
  var rng = random.new(seed)
  board = Layout.random(side, edit rng).board.in_reading_order()
  expect read_photocopy(puzzle_page(board, ""), side) == board
}

test "there's a heavy line around the grid, and none inside a yard" {
  expect puzzle_page(drawn("AABB AABB CCDD CCDD"), "").contains(
    "d=\"M0 0H240V240H0Z M120,0v60 M120,60v60 M120,120v60 M120,180v60 M0,120h60 M60,120h60 M120,120h60 M180,120h60\""
  )
}

test "each of 26 yards has its own color and letter" {
  var board = Board(26)
  for cell in board.cells() { board.set_yard(cell, cell.row) }
  svg = puzzle_page(board, "")
  squares = svg.lines().filter(line => line.starts_with("<rect x="))
  colors = squares.map(line => "{line.last_bytes(10)}")
  expect squares.size == 26 * 26 and Set.of(colors).size == 26
  for i, color in colors { expect color == colors[i - i % 26] }
  expect svg.contains("<text x=\"6\" y=\"1517\" font-weight=\"bold\">Z</text>")
}

test "the key shows each dog, the step that settles each cell, and every sentence" {
  puzzle = maker.make(each(5, 8), each(Grade.all), 3) else panic("the search gave up")
  side = puzzle.board.side
  svg = key_page(puzzle, "")
  expect read_photocopy(svg, side) == puzzle.board
  expect svg.count("font-size=\"19\"") == side * side - side and svg.count("r=\"10.5\"") == side
  for dog in puzzle.dogs {
    expect svg.contains("translate({dog.column * 60 + 30} {dog.row * 60 + 37})")
  }

  var prose = ""
  for line in svg.lines().filter(line => line.starts_with("<text")) {
    if line.trim_suffix("</text>").cut('>') is (_, some(words)) { prose.add("{words} ") }
  }

  for at, step in puzzle.steps {
    sentence = wording.explain(puzzle.board, step)
    expect prose.replace("&#39;", "'").contains(" {at + 1}. {sentence} ")
    for cell in step.crossed {
      place = "x=\"{cell.column * 60 + 30}\" y=\"{cell.row * 60 + 37}\""
      expect svg.contains("<text {place} font-size=\"19\" fill=\"#444\">{at + 1}</text>")
    }
  }
}

test "the only dogs on the puzzle page are the two beside its title" {
  puzzle = maker.make(8, :medium, 3) else panic("the search gave up")
  expect puzzle_page(puzzle.board, "").count("<ellipse") == 2
}
