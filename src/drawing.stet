// The parts of the pictures: the grid and the dogs. A cell is `cell_size` units wide.
import markup
import ./board { Board, Cell, Index, max_side }
import ./fences
import ./puzzle { Puzzle }
import ./wording

pub const cell_size = 60
const heavy_line = 6

// They're all pale, so that pencil shows on them and a photocopy doesn't turn them black. The most
// distinct ones come first, for the smaller grids.
const yard_colors: [Str; max_side] = [
  "#ffd0a1", "#b5dcff", "#c4eeb0", "#ffbfd0", "#fff3a3", "#d9c7ff", "#aeeee2", "#e6e6e6",
  "#ffb8a6", "#dfe39a", "#f6c6f4", "#e3cfb5", "#bfc9f5", "#e2f7ff", "#a9dcbd", "#ffe9ee",
  "#f7dc86", "#b8d5da", "#effcd5", "#e5bccb", "#fff1dc", "#9fe3f5", "#efe4ff", "#cbd3b4",
  "#d6fae6", "#cfc5d6",
]

pub fn yard_color(yard: Index) -> Str { yard_colors[yard] }

// Draws the yards, with the top left corner at the origin. Each cell is `square` units wide.
pub fn yards(board: Board, square: Int, heavy_width: Int, thin_width: F64) -> Html {
  width = board.side * square
  var squares = List<Html>()
  for cell in board.cells() {
    squares.push("""
      <rect x="{cell.column * square}" y="{cell.row * square}" width="{square}" height="{square}" fill="{yard_color(board.yard_of(cell))}"/>

      """)
  }

  // These are one path, since separate lines show bumps where their ends overlap.
  var heavy = "M0 0H{width}V{width}H0Z"
  for fence in fences.between_yards(board) {
    direction = if fence.is_upright { "v" } else { "h" }
    heavy.add(" M{fence.x * square},{fence.y * square}{direction}{square}")
  }

  """
    <g stroke="#666" stroke-width="{thin_width}">
    {squares}</g>
    <path stroke="#000" stroke-width="{heavy_width}" stroke-linecap="square" fill="none" d="{heavy}"/>
    """
}

// Draws the yards with their letters, and numbers the rows and columns.
pub fn grid(board: Board) -> Html {
  var labels = List<Html>()

  // A larger grid is scaled down further, so its numbers start out larger.
  number_size = board.side * 3 / 2
  gap = heavy_line + number_size / 3
  for index in 0..board.side {
    middle = index * cell_size + cell_size / 2
    labels.push(yard_label(board, index))
    labels.push("""
      <text x="{middle}" y="{-gap}" font-size="{number_size}" text-anchor="middle">{index + 1}</text>
      <text x="{-gap}" y="{middle + number_size / 3}" font-size="{number_size}" text-anchor="end">{index + 1}</text>

      """)
  }

  """
    {yards(board, cell_size, heavy_line, 1.0)}
    <g font-size="14" fill="#333">
    {labels}</g>
    """
}

// The key speaks of yards by letter and never by color, so it works for a photocopy too.
fn yard_label(board: Board, yard: Index) -> Html {
  first = board.cells_of(yard).first() else panic("every yard has a cell")
  """
    <text x="{first.column * cell_size + 6}" y="{first.row * cell_size + 17}" font-weight="bold">{wording.yard_letter(yard)}</text>

    """
}

// Draws what the key adds to the grid: the dogs, and in each cell the step that settles it.
pub fn solution(puzzle: Puzzle) -> Html {
  var marks = List<Html>()
  for at, step in puzzle.steps {
    for cell in step.crossed {
      (x, y) = center_of(cell)
      marks.push("""
        <text x="{x}" y="{y + 7}" font-size="19" fill="#444">{at + 1}</text>

        """)
    }

    if step.deduction is :last_spot(_, spot) {
      (x, y) = center_of(spot)
      marks.push(dog(x, y + 7, glance_away(spot, puzzle.dogs), puzzle.board.yard_of(spot)))
      marks.push("""
        <circle cx="{x + 17}" cy="{y - 17}" r="10.5"/>
        <text x="{x + 17}" y="{y - 12}" font-size="13" font-weight="bold" fill="#fff">{at + 1}</text>

        """)
    }
  }

  """
    <g text-anchor="middle">
    {marks}</g>
    """
}

// Draws just the dogs, each in the middle of its cell.
pub fn dogs(puzzle: Puzzle) -> Html {
  Html.join(puzzle.dogs.map(spot => {
    (x, y) = center_of(spot)
    dog(x, y, glance_away(spot, puzzle.dogs), puzzle.board.yard_of(spot))
  }))
}

fn center_of(cell: Cell) -> (Int, Int) {
  (cell.column * cell_size + cell_size / 2, cell.row * cell_size + cell_size / 2)
}

// A dog looks away from the one that's nearest.
fn glance_away(spot: Cell, dogs: [Cell]) -> Glance {
  others = dogs.filter(other => other != spot)
  nearest = others.min_by(
    other => (other.row - spot.row).pow(2) + (other.column - spot.column).pow(2)
  ) else panic("there are several dogs")
  if nearest.column > spot.column { :left } else { :right }
}

pub type Glance = left | right

const coats: [Str; 4] = ["#ffffff", "#e9b872", "#f7e6c4", "#c9ced6"]

// Draws a dog's head that fits in a cell, centered on (x, y).
pub fn dog(x: Int, y: Int, glance: Glance, coat: Size) -> Html {
  pupil = if glance is :left { -2 } else { 2 }
  """
    <g transform="translate({x} {y})" stroke="#222" stroke-width="1.4" stroke-linejoin="round" stroke-linecap="round">
    <path d="M0-19C10-19 15-13 15-3C15 10 9 18 0 18S-15 10-15-3C-15-13-10-19 0-19Z" fill="{coats[coat % coats.size]}"/>
    <path d="M-9-18C-18-20-24-8-23 2C-22 9-15 7-14 0C-13-7-13-12-9-18ZM9-18C18-20 24-8 23 2C22 9 15 7 14 0C13-7 13-12 9-18Z" fill="#7a5236"/>
    <ellipse cy="9" rx="8.5" ry="7.5" fill="#fff" stroke="none"/>
    <circle cx="-6" cy="-5" r="4.4" fill="#fff" stroke-width="1"/>
    <circle cx="6" cy="-5" r="4.4" fill="#fff" stroke-width="1"/>
    <circle cx="{pupil - 6}" cy="-5" r="2.3" fill="#222" stroke="none"/>
    <circle cx="{pupil + 6}" cy="-5" r="2.3" fill="#222" stroke="none"/>
    <path d="M-3.5 4H3.5L0 7.5Z" fill="#222"/>
    <path d="M0 7V10M-5 12Q-2 13 0 10Q2 13 5 12M-10-11L-4-13M10-11L4-13" fill="none" stroke-width="1.1"/>
    </g>

    """
}
