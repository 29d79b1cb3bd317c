// Lays out the box that has last issue's answer. Lengths are in tenths of a millimeter.
import markup
import ./line_breaks
import ./lineup { Entry }
import ./press { Style, line_height, smallest_type }
import ./solved_grid

const square = 40
const padding = 20
const heading_size = 40

// This holds the heading, or a caption whose number has six digits, on one line.
const words_width = 470

// The answer and its words, in a frame whose top left corner is at the origin.
pub data Panel { width: Int, height: Int, picture: Html }

type WordsPlace = above_grid | beside_grid

// Returns each shape that the box can take, for the page to choose from.
pub fn choices(last: Entry) -> List<Panel> { WordsPlace.all.map(place => framed(last, place)) }

fn framed(last: Entry, place: WordsPlace) -> Panel {
  caption = line_breaks.wrapped(last.caption(), smallest_type, words_width)
  words_height = line_height(heading_size) + caption.size * line_height(smallest_type)
  grid = last.puzzle.board.side * square

  // Each x is a center, and each y a top.
  (words_x, words_y, grid_x, grid_y) = match place {
    :above_grid => {
      center = padding + max(words_width, grid) / 2
      (center, padding, center, padding + words_height + padding / 2)
    }
    :beside_grid => (
      padding + words_width / 2,
      padding + (grid - words_height) / 2,
      2 * padding + words_width + grid / 2,
      padding,
    )
  }

  width = max(words_x + words_width / 2, grid_x + grid / 2) + padding
  height = grid_y + grid + padding
  heading = Style { size: heading_size, weight: :bold, anchor: :middle }
  plain = Style { size: smallest_type, anchor: :middle }
  picture = Html.join([
    frame(width, height),
    press.line(words_x, words_y, heading, "Last issue's answer"),
    press.lines(words_x, words_y + line_height(heading_size), plain, caption),
    solved_grid.draw(last.puzzle, grid_x, grid_y, grid),
  ])
  Panel { width, height, picture }
}

fn frame(width: Int, height: Int) -> Html {
  """
    <rect width="{width}" height="{height}" rx="{padding}" fill="none" stroke="#000" stroke-width="3"/>

    """
}
