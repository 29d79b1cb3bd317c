// Lays out a page's list of dogs. Lengths are in tenths of a millimeter.
import markup
import ./direction
import ./drawing
import ./lettering
import ./line_breaks
import ./press { Style, TypeSize, line_height, smallest_type }
import ./request { Dog }
import ./wording

const type_sizes: List<TypeSize> = [38, 33, smallest_type]
const gutter = 40
const heading_words = "Meet the dogs in these yards"
const heading_size = 40
const heading_height = 80

// `picture` has its top left corner at the origin.
pub data Roster { type_size: TypeSize, height: Int, picture: Html, has_stray_stop: Bool = false }

type NotePlace = beside_name | below_name

// Each is a number of columns, and where the notes go. Beside the names, they only look tidy in
// one.
const arrangements: List<(Int, NotePlace)> = [
  (1, :beside_name),
  (1, :below_name),
  (2, :below_name),
  (3, :below_name),
  (4, :below_name),
]

// Returns each way to list the dogs within `width`, for the page to choose from.
pub fn choices(dogs: [Dog], width: Int) -> List<Roster> {
  if dogs.is_empty() {
    return [Roster { type_size: smallest_type, height: 0, picture: "" }]
  }

  if lettering.width(heading_words, heading_size, :bold) > width { return [] }

  var rosters = List<Roster>()
  for size in type_sizes {
    for (columns, place) in arrangements {
      if arranged(dogs, width, size, columns, place) is some(roster) { rosters.push(roster) }
    }
  }

  rosters
}

// Lists the dogs across the columns and then down. Returns none if a name or a word is too wide.
fn arranged(dogs: [Dog], width: Int, size: TypeSize, columns: Int, place: NotePlace) -> Roster? {
  column_width = (width + gutter) / columns - gutter
  name_x = line_height(size) + size / 2
  names_end = name_x + try dogs.map(dog => lettering.width(dog.name, size, :bold)).max()
  if names_end > column_width { return none }

  (note_x, note_y) = match place {
    :beside_name => (names_end + size / 2, 0)
    :below_name => (name_x, line_height(size))
  }

  note_width = column_width - note_x
  var parts: List<Html> = [heading(width)], top = heading_height, bottom = heading_height
  var has_stray_stop = false
  for yard, dog in dogs {
    if yard > 0 and yard % columns == 0 { top = bottom + size / 4 }
    left = yard % columns * (column_width + gutter)
    note = if dog.note.is_empty() { [] } else { line_breaks.wrapped(dog.note, size, note_width) }
    if note.any(row => lettering.width(row, size) > note_width) { return none }
    if line_breaks.has_stray_stop(note) { has_stray_stop = true }

    name = direction.marked(dog.name, dog.name)
    rows = note.map(row => direction.marked(row, dog.note))
    parts.push(tag(left, top, size, yard))
    parts.push(press.line(left + name_x, top, Style { size, weight: :bold }, name))
    parts.push(press.lines(left + note_x, top + note_y, Style { size }, rows))
    bottom = max(bottom, top + max(line_height(size), note_y + note.size * line_height(size)))
  }

  Roster { type_size: size, height: bottom, picture: Html.join(parts), has_stray_stop }
}

fn heading(width: Int) -> Html {
  """
    <rect width="{width}" height="3"/>
    {press.line(0, 16, Style { size: heading_size, weight: :bold }, heading_words)}
    """
}

// Draws the yard's letter on a disk of its color.
fn tag(left: Int, top: Int, size: TypeSize, yard: Int) -> Html {
  radius = line_height(size) / 2
  letter = Style { size, weight: :bold, anchor: :middle }
  """
    <circle cx="{left + radius}" cy="{top + radius}" r="{radius}" fill="{drawing.yard_color(yard)}"/>
    {press.line(left + radius, top, letter, wording.yard_letter(yard))}
    """
}
