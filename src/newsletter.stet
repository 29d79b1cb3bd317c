// Lays out the newsletter's puzzle page. Lengths are in tenths of a millimeter.
import markup
import ./board { Board, Side }
import ./drawing
import ./foot { Foot }
import ./lineup { Entry }
import ./press { Style, line_height, smallest_type }
import ./request { Dog, Fault, Paper }
import ./wording

// This is a little over 12 mm, for the letters that lean out of their places.
const margin = 125
const gap = 45
const heavy_line = 10
const thin_line = 2.0
const min_square = 80
const roomy_square = 100

const title_size = 76
const rule_size = 36

const rules: List<Text> = [
  "Place one shy dog in each row, each column and each fenced yard.",
  "No two dogs may touch, not even at a corner. You never need to guess.",
]

const header_height = line_height(title_size) + 10 + rules.size * line_height(rule_size)

const caption_size = 32
const number_size = 30

// A grid's numbers are this far from it.
const number_gap = 14

// A grid leaves this much at each side for the rows' numbers, and above for its caption and the
// columns' numbers.
const beside_grid = 55
const above_grid = line_height(caption_size) + 10 + line_height(number_size) + number_gap

// This has the board and not the Puzzle, so the page has no new answer to give away.
pub data Grid { board: Board, caption: Text }

// The grids go in rows of `across`, and each is at most `room` wide.
data Plan { across: Int, rows: Int, room: Int }

// All that decides how much room the grids can leave for the foot of the page.
data Space { paper: Paper, grid_count: Int, largest_side: Side }

// Fails if there's no room for the dogs' words, or for `last`, which is last issue's puzzle.
pub fn page(paper: Paper, grids: [Grid], dogs: [Dog], last: Entry? = none) -> Text {
  largest_side = grids.map(grid => grid.board.side).max() else panic("a page has a puzzle")
  space = Space { paper, grid_count: grids.size, largest_side }
  chosen = space.best_foot(dogs, last) else fail space.lack_of_room(dogs, last)
  body = Html.join([
    header(paper),
    puzzles(paper, grids, height_below_header(paper) - chosen.height),
    press.placed(margin, paper.height - margin - chosen.height, chosen.picture),
  ])
  press.document(paper.width, paper.height, "The puzzle page", body)
}

// Returns none if no foot fits below the grids. Well-broken notes matter most, then roomy squares,
// large type and larger grids.
fn Space.best_foot(self, dogs: [Dog], last: Entry? = none) -> Foot? {
  foot.choices(dogs, last, printable_width(@paper))
    .filter(choice => @square_above(choice) >= min_square)
    .max_by(
      choice => (
        not choice.has_stray_stop,
        min(@square_above(choice), roomy_square),
        choice.type_size,
        -choice.height,
      )
    )
}

// Returns the width of the smallest squares on a page with this foot.
fn Space.square_above(self, choice: Foot) -> Int {
  plan(@paper, @grid_count, height_below_header(@paper) - choice.height).room / @largest_side
}

// Says which line is at fault when no foot fits.
fn Space.lack_of_room(self, dogs: [Dog], last: Entry?) -> Fault {
  if last is some(entry) and @best_foot(dogs) is not none {
    problem = "there's no room on the page for last issue's answer"
    return Fault { line: entry.order.line, problem }
  }

  for at, dog in dogs {
    if @best_foot(dogs[..at + 1]) is none {
      return Fault { line: dog.line, problem: "there's no room on the page for this dog's words" }
    }
  }

  panic("the puzzles fit by themselves")
}

fn printable_width(paper: Paper) -> Int { paper.width - 2 * margin }

fn height_below_header(paper: Paper) -> Int { paper.height - 2 * margin - header_height }

// Puts the grids in one column or two, whichever makes them larger.
fn plan(paper: Paper, count: Int, height: Int) -> Plan {
  plans = [1, 2].map(across => {
    rows = count.ceil_div(across)
    room_across = printable_width(paper) / across - 2 * beside_grid
    room_down = (height - (rows + 1) * gap) / rows - above_grid
    Plan { across, rows, room: min(room_across, room_down) }
  })

  plans.max_by(each_plan => each_plan.room) else panic("there are two plans")
}

fn header(paper: Paper) -> Html {
  center = paper.width / 2
  title = Style { size: title_size, weight: :bold, anchor: :middle }
  rules_top = margin + header_height - rules.size * line_height(rule_size)
  Html.join([
    press.line(center, margin, title, wording.title),
    press.placed(center - 770, margin + 52, drawing.dog(0, 0, :left, 1), 2.5),
    press.placed(center + 770, margin + 52, drawing.dog(0, 0, :right, 0), 2.5),
    press.lines(center, rules_top, Style { size: rule_size, anchor: :middle }, rules),
  ])
}

// Spreads the grids evenly over `height` below the header.
fn puzzles(paper: Paper, grids: [Grid], height: Int) -> Html {
  Plan { across, rows, room } = plan(paper, grids.size, height)
  slot = printable_width(paper) / across
  spacing = (height - rows * (above_grid + room)) / (rows + 1)
  var parts = List<Html>(), top = margin + header_height + spacing
  for row in grids.chunks(across) {
    left = (paper.width - row.size * slot) / 2
    for at, grid in row {
      parts.push(puzzle(grid, left + at * slot + slot / 2, top, room))
    }

    top += above_grid + room + spacing
  }

  Html.join(parts)
}

fn puzzle(grid: Grid, center: Int, top: Int, room: Int) -> Html {
  board = grid.board
  square = room / board.side
  (x, y) = (center - square * board.side / 2, top + above_grid)
  caption = Style { size: caption_size, weight: :bold, anchor: :middle }
  letter = Style { size: max(square / 5, smallest_type), weight: :bold }
  var parts: List<Html> = [
    press.line(center, top, caption, grid.caption),
    press.placed(x, y, drawing.yards(board, square, heavy_line, thin_line)),
  ]

  number_height = line_height(number_size)
  for index in 0..board.side {
    middle = index * square + square / 2
    number = "{index + 1}"
    above = Style { size: number_size, anchor: :middle }
    beside = Style { size: number_size, anchor: :end }
    parts.push(press.line(x + middle, y - number_gap - number_height, above, number))
    parts.push(press.line(x - number_gap, y + middle - number_height / 2, beside, number))

    first = board.cells_of(index).first() else panic("every yard has a cell")
    (left, upper) = (x + first.column * square, y + first.row * square)
    parts.push(press.line(left + 12, upper + 6, letter, wording.yard_letter(index)))
  }

  Html.join(parts)
}
