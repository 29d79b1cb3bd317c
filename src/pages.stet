// Lays out the pages as SVG files.
import markup
import unicode/wrapping
import ./board { Board }
import ./direction
import ./drawing { cell_size }
import ./lettering
import ./puzzle { Puzzle }
import ./wording { Cast }

const page_width = 680
const margin = 60
const grid_width = page_width - 2 * margin
const grid_top = 190
const prose_size = 13
const line_height = 19
const step_indent = 30

// This much of a key is printed on each sheet. It's a narrower shape than A4 or letter paper, so it
// can be scaled to fill the height of either. No baseline comes within the margin of its ends.
const sheet_height = 1040
const sheet_margin = 50

// SVG doesn't wrap text, and the reader's font is unknown. These leave room for a wide one, such as
// DejaVu Sans.
const line_characters = 84.0
const title_size = 29

// This stands for a space in a name until its sentence is wrapped. No name has a control character.
const held_space = "\u{1}"

// This is given the board and not the Puzzle, so it has no answer to give away.
pub fn puzzle_page(board: Board, caption: Str) -> Text {
  center = page_width / 2
  bottom = grid_top + grid_width
  page(bottom + 60, wording.title, """
    <g font-size="17" text-anchor="middle">
    <text x="{center}" y="104">Place {board.side} shy dogs: one in each row, each column and each fenced yard.</text>
    <text x="{center}" y="128">No two dogs may touch, not even at a corner. You never need to guess.</text>
    <text x="{center}" y="{bottom + 34}" font-size="14">{caption}</text>
    </g>
    {fitted(board, drawing.grid(board))}
    """)
}

pub fn key_page(puzzle: Puzzle, caption: Str, cast: Cast = :invented) -> Text {
  var prose = List<Html>(), y = grid_top + grid_width + 40
  for words in [wording.grade_line(puzzle), wording.key_legend(cast)] {
    add_paragraph(edit prose, edit y, margin, wrapped(words, margin, cast))
  }

  shown = as_shown(cast)
  for at, step in puzzle.steps {
    lines = wrapped(wording.explain(puzzle.board, step, shown), margin + step_indent, cast)
    y = start_on_one_sheet(y, lines.size)
    prose.push("""
      <text x="{margin + 22}" y="{y}" font-weight="bold" text-anchor="end">{at + 1}.</text>

      """)
    add_paragraph(edit prose, edit y, margin + step_indent, lines)
  }

  center = page_width / 2
  grid = Html.join([drawing.grid(puzzle.board), drawing.solution(puzzle)])
  height = y + 20
  page(
    height,
    wording.title,
    """
      <g font-size="17" text-anchor="middle">
      <text x="{center}" y="104" font-weight="bold">The key to {caption}</text>
      <text x="{center}" y="128">Each number is the step that crosses off that square, or places its dog.</text>
      </g>
      {fitted(puzzle.board, grid)}
      <g font-size="{prose_size}">
      {prose}</g>
      """,
    print_style(height),
  )
}

// Returns y if that many lines fit on its sheet from there, or else the top line of the next sheet.
fn start_on_one_sheet(y: Int, lines: Int) -> Int {
  sheet_end = (y / sheet_height + 1) * sheet_height
  last_baseline = y + (lines - 1) * line_height
  if last_baseline <= sheet_end - sheet_margin { y } else { sheet_end + sheet_margin }
}

// A browser cuts a picture wherever the paper ends. In print, 100vh is the height of a sheet, so
// this puts the cuts at the multiples of `sheet_height`.
fn print_style(height: Int) -> Text {
  vh = (100.0 * F64(height) / F64(sheet_height)).to_fixed(3)
  "<style>@page \{ margin: 1cm } @media print \{ :root \{ width: 100%; height: {vh}vh } }</style>\n"
}

// Whether a key's lines have room for a dog's name, with the marks that may come around it.
pub fn has_room_for(name: Str) -> Bool {
  lettering.width("({name}),", prose_size) <= grid_width - step_indent
}

// Gives each listed name its own direction, and keeps it on one line.
fn as_shown(cast: Cast) -> Cast {
  :listed(names) = cast else return cast
  :listed(names.map(name => direction.marked(name, name).replace(" ", held_space)))
}

// Breaks the words into lines that start at x.
fn wrapped(words: Str, x: Int, cast: Cast) -> List<Text> {
  match cast {
    :invented => wrapping.at_spaces(words, line_characters, word => F64(word.char_count()))
    // A listed name may be all wide letters, so counting them won't do.
    :listed(_) => {
      lines = wrapping.at_spaces(words, F64(page_width - margin - x), word => {
        F64(lettering.width(word.replace(held_space, " "), prose_size))
      })

      lines.map(line => line.replace(held_space, " "))
    }
  }
}

// Writes the lines from (x, y), and moves y below them.
fn add_paragraph(edit prose: List<Html>, edit y: Int, x: Int, lines: [Text]) {
  for line in lines {
    prose.push("""
      <text x="{x}" y="{y}">{line}</text>

      """)
    y += line_height
  }

  y += line_height / 3
}

// Scales a drawing of the grid to fill the page's width.
fn fitted(board: Board, grid: Html) -> Html {
  scale = F64(grid_width) / F64(board.side * cell_size)
  """
    <g transform="translate({margin} {grid_top}) scale({scale.to_fixed(4)})">
    {grid}
    </g>
    """
}

fn page(height: Int, heading: Str, body: Html, style: Str = "") -> Text {
  picture: Html = """
    <title>{heading}</title>
    <rect width="{page_width}" height="{height}" fill="#fff"/>
    <text x="{page_width / 2}" y="62" font-size="{title_size}" font-weight="bold" text-anchor="middle">{heading}</text>
    {drawing.dog(margin + 24, 50, :left, 1)}{drawing.dog(page_width - margin - 24, 50, :right, 0)}{body}
    """

  // This is plain text, since Html can't have a style inside an svg. So put no outside text in it.
  """
    <svg xmlns="http://www.w3.org/2000/svg" width="{page_width}" height="{height}" viewBox="0 0 {page_width} {height}" font-family="Helvetica, Arial, sans-serif">
    {style}{picture.xml()}
    </svg>

    """
}
