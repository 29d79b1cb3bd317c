// Draws a single puzzle, with its rules, as an SVG file.
import ./board { Board }
import ./drawing
import ./handout { grid_bottom }

// This is given the board and not the Puzzle, so it has no answer to give away.
pub fn svg(board: Board, caption: Str) -> Text {
  center = handout.width / 2
  handout.document(grid_bottom + 60, """
    <g font-size="17" text-anchor="middle">
    <text x="{center}" y="104">Place {board.side} shy dogs: one in each row, each column and each fenced yard.</text>
    <text x="{center}" y="128">No two dogs may touch, not even at a corner. You never need to guess.</text>
    <text x="{center}" y="{grid_bottom + 34}" font-size="14">{caption}</text>
    </g>
    {handout.fitted(board, drawing.grid(board))}
    """)
}
