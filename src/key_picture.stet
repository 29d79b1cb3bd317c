// Draws a puzzle's key as an SVG file, which may print on several sheets. Lengths are in pixels.
import markup
import ./drawing
import ./handout { grid_bottom, margin }
import ./key_prose { Prose, step_indent }
import ./puzzle { Puzzle }
import ./wording { Cast }

const line_height = 19

// This much of a key is printed on each sheet. It's a narrower shape than A4 or letter paper, so it
// can be scaled to fill the height of either. No baseline comes within the margin of its ends.
const sheet_height = 1040
const sheet_margin = 50

pub fn svg(puzzle: Puzzle, caption: Str, cast: Cast = :invented) -> Text {
  (prose, bottom) = written(Prose.of(puzzle, cast))
  center = handout.width / 2
  grid = Html.join([drawing.grid(puzzle.board), drawing.solution(puzzle)])
  height = bottom + 20
  handout.document(
    height,
    """
      <g font-size="17" text-anchor="middle">
      <text x="{center}" y="104" font-weight="bold">The key to {caption}</text>
      <text x="{center}" y="128">Each number is the step that crosses off that square, or places its dog.</text>
      </g>
      {handout.fitted(puzzle.board, grid)}
      <g font-size="{key_prose.type_size}">
      {prose}</g>
      """,
    print_style(height),
  )
}

// Writes the prose below the grid, with each step on one sheet. Also returns the y where it ends.
fn written(prose: Prose) -> (Html, Int) {
  var parts = List<Html>(), y = grid_bottom + 40
  for lines in prose.opening { add_paragraph(edit parts, edit y, margin, lines) }
  for at, lines in prose.steps {
    y = start_on_one_sheet(y, lines.size)
    parts.push("""
      <text x="{margin + 22}" y="{y}" font-weight="bold" text-anchor="end">{at + 1}.</text>

      """)
    add_paragraph(edit parts, edit y, margin + step_indent, lines)
  }

  (Html.join(parts), y)
}

// Writes the lines from (x, y), and moves y below them.
fn add_paragraph(edit parts: List<Html>, edit y: Int, x: Int, lines: [Text]) {
  for line in lines {
    parts.push("""
      <text x="{x}" y="{y}">{line}</text>

      """)
    y += line_height
  }

  y += line_height / 3
}

// Returns y if that many lines fit on its sheet from there, or else the top line of the next sheet.
fn start_on_one_sheet(y: Int, lines: Int) -> Int {
  sheet_end = (y / sheet_height + 1) * sheet_height
  last_baseline = y + (lines - 1) * line_height
  if last_baseline <= sheet_end - sheet_margin { y } else { sheet_end + sheet_margin }
}

// A browser cuts a picture wherever the paper ends. In print, 100vh is the height of a sheet, so
// this puts the cuts at the multiples of `sheet_height`.
fn print_style(height: Int) -> Text {
  vh = (100.0 * F64(height) / F64(sheet_height)).to_fixed(3)
  "<style>@page \{ margin: 1cm } @media print \{ :root \{ width: 100%; height: {vh}vh } }</style>\n"
}
