// Lays out the pages as SVG files.
import markup
import ./board { Board }
import ./drawing { cell_size }
import ./wording

const page_width = 680
const margin = 60
const grid_width = page_width - 2 * margin
const grid_top = 190

// This is given the board and not the Puzzle, so it has no answer to give away.
pub fn puzzle_page(board: Board, caption: Str) -> Text {
  center = page_width / 2
  bottom = grid_top + grid_width
  page(bottom + 60, wording.title, """
    <g font-size="17" text-anchor="middle">
    <text x="{center}" y="104">Place {board.side} shy dogs: one in each row, each column and each fenced yard.</text>
    <text x="{center}" y="128">No two dogs may touch, not even at a corner. You never need to guess.</text>
    <text x="{center}" y="{bottom + 34}" font-size="14">{caption}</text>
    </g>
    {fitted(board, drawing.grid(board))}
    """)
}

// Scales a drawing of the grid to fill the page's width.
fn fitted(board: Board, grid: Html) -> Html {
  scale = F64(grid_width) / F64(board.side * cell_size)
  """
    <g transform="translate({margin} {grid_top}) scale({scale.to_fixed(4)})">
    {grid}
    </g>
    """
}

fn page(height: Int, heading: Str, body: Html) -> Text {
  svg: Html = """
    <svg xmlns="http://www.w3.org/2000/svg" width="{page_width}" height="{height}" viewBox="0 0 {page_width} {height}" font-family="Helvetica, Arial, sans-serif">
    <title>{heading}</title>
    <rect width="{page_width}" height="{height}" fill="#fff"/>
    <text x="{page_width / 2}" y="62" font-size="32" font-weight="bold" text-anchor="middle">{heading}</text>
    {drawing.dog(margin + 24, 50, :left, 1)}{drawing.dog(page_width - margin - 24, 50, :right, 0)}{body}
    </svg>

    """
  svg.xml()
}
