// Draws a puzzle's key as an SVG file, which may print on several sheets. Lengths are in pixels.
import markup
import unicode/wrapping
import ./direction
import ./drawing
import ./handout { grid_bottom, margin }
import ./lettering
import ./puzzle { Puzzle }
import ./wording { Cast }

const prose_size = 13
const line_height = 19
const step_indent = 30

// This much of a key is printed on each sheet. It's a narrower shape than A4 or letter paper, so it
// can be scaled to fill the height of either. No baseline comes within the margin of its ends.
const sheet_height = 1040
const sheet_margin = 50

// SVG doesn't wrap text, and the reader's font is unknown. These leave room for a wide one, such as
// DejaVu Sans.
const line_characters = 84.0

// This stands for a space in a name until its sentence is wrapped. No name has a control character.
const held_space = "\u{1}"

pub fn svg(puzzle: Puzzle, caption: Str, cast: Cast = :invented) -> Text {
  var prose = List<Html>(), y = grid_bottom + 40
  for words in [wording.grade_line(puzzle), wording.key_legend(cast)] {
    add_paragraph(edit prose, edit y, margin, wrapped(words, margin, cast))
  }

  shown = as_shown(cast)
  for at, step in puzzle.steps {
    lines = wrapped(wording.explain(puzzle.board, step, shown), margin + step_indent, cast)
    y = start_on_one_sheet(y, lines.size)
    prose.push("""
      <text x="{margin + 22}" y="{y}" font-weight="bold" text-anchor="end">{at + 1}.</text>

      """)
    add_paragraph(edit prose, edit y, margin + step_indent, lines)
  }

  center = handout.width / 2
  grid = Html.join([drawing.grid(puzzle.board), drawing.solution(puzzle)])
  height = y + 20
  handout.document(
    height,
    """
      <g font-size="17" text-anchor="middle">
      <text x="{center}" y="104" font-weight="bold">The key to {caption}</text>
      <text x="{center}" y="128">Each number is the step that crosses off that square, or places its dog.</text>
      </g>
      {handout.fitted(puzzle.board, grid)}
      <g font-size="{prose_size}">
      {prose}</g>
      """,
    print_style(height),
  )
}

// Returns y if that many lines fit on its sheet from there, or else the top line of the next sheet.
fn start_on_one_sheet(y: Int, lines: Int) -> Int {
  sheet_end = (y / sheet_height + 1) * sheet_height
  last_baseline = y + (lines - 1) * line_height
  if last_baseline <= sheet_end - sheet_margin { y } else { sheet_end + sheet_margin }
}

// A browser cuts a picture wherever the paper ends. In print, 100vh is the height of a sheet, so
// this puts the cuts at the multiples of `sheet_height`.
fn print_style(height: Int) -> Text {
  vh = (100.0 * F64(height) / F64(sheet_height)).to_fixed(3)
  "<style>@page \{ margin: 1cm } @media print \{ :root \{ width: 100%; height: {vh}vh } }</style>\n"
}

// Whether a key's lines have room for a dog's name, with the marks that may come around it.
pub fn has_room_for(name: Str) -> Bool {
  lettering.width("({name}),", prose_size) <= handout.width - 2 * margin - step_indent
}

// Gives each listed name its own direction, and keeps it on one line.
fn as_shown(cast: Cast) -> Cast {
  :listed(names) = cast else return cast
  :listed(names.map(name => direction.marked(name).replace(" ", held_space)))
}

// Breaks the words into lines that start at x.
fn wrapped(words: Str, x: Int, cast: Cast) -> List<Text> {
  match cast {
    :invented => wrapping.at_spaces(words, line_characters, word => F64(word.char_count()))
    // A listed name may be all wide letters, so counting them won't do.
    :listed(_) => {
      lines = wrapping.at_spaces(words, F64(handout.width - margin - x), word => {
        F64(lettering.width(word.replace(held_space, " "), prose_size))
      })

      lines.map(line => line.replace(held_space, " "))
    }
  }
}

// Writes the lines from (x, y), and moves y below them.
fn add_paragraph(edit prose: List<Html>, edit y: Int, x: Int, lines: [Text]) {
  for line in lines {
    prose.push("""
      <text x="{x}" y="{y}">{line}</text>

      """)
    y += line_height
  }

  y += line_height / 3
}
