// What a single puzzle's picture and a key's have in common: the title, and one grid below it.
// Lengths are in pixels.
import markup
import ./board { Board }
import ./drawing { cell_size }
import ./wording

pub const width = 680
pub const margin = 60
const grid_width = width - 2 * margin
const grid_top = 190
pub const grid_bottom = grid_top + grid_width
const title_size = 29

// Scales a drawing of the grid to fill the width between the margins.
pub fn fitted(board: Board, grid: Html) -> Html {
  scale = F64(grid_width) / F64(board.side * cell_size)
  """
    <g transform="translate({margin} {grid_top}) scale({scale.to_fixed(4)})">
    {grid}
    </g>
    """
}

pub fn document(height: Int, body: Html, style: Str = "") -> Text {
  picture: Html = """
    <title>{wording.title}</title>
    <rect width="{width}" height="{height}" fill="#fff"/>
    <text x="{width / 2}" y="62" font-size="{title_size}" font-weight="bold" text-anchor="middle">{wording.title}</text>
    {drawing.dog(margin + 24, 50, :left, 1)}{drawing.dog(width - margin - 24, 50, :right, 0)}{body}
    """

  // This is plain text, since Html can't have a style inside an svg. So put no outside text in it.
  """
    <svg xmlns="http://www.w3.org/2000/svg" width="{width}" height="{height}" viewBox="0 0 {width} {height}" font-family="Helvetica, Arial, sans-serif">
    {style}{picture.xml()}
    </svg>

    """
}
