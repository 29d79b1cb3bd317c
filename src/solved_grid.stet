// A puzzle's answer at a small size, for the strip and for last issue's box. Lengths are in tenths
// of a millimeter.
import markup
import ./drawing { cell_size }
import ./press
import ./puzzle { Puzzle }

const heavy_line = 6
const thin_line = 1.5

// Draws the yards and their dogs, at most `room` wide.
pub fn draw(puzzle: Puzzle, center: Int, top: Int, room: Int) -> Html {
  square = room / puzzle.board.side
  left = center - square * puzzle.board.side / 2
  Html.join([
    press.placed(left, top, drawing.yards(puzzle.board, square, heavy_line, thin_line)),
    press.placed(left, top, drawing.dogs(puzzle), F64(square) / F64(cell_size)),
  ])
}
