// Lays out a page's list of dogs. Lengths are in tenths of a millimeter.
import markup
import ./direction
import ./drawing
import ./lettering
import ./line_breaks
import ./press { Style, TypeSize, line_height, smallest_type }
import ./request { Dog }
import ./wording

const type_sizes: List<TypeSize> = [38, 33, smallest_type]
const gutter = 40
const heading_words = "Meet the dogs in these yards"
const heading_size = 40
const heading_height = 80

// `picture` has its top left corner at the origin.
pub data Roster { type_size: TypeSize, height: Int, picture: Html, has_stray_stop: Bool }

type NotePlace = beside_name | below_name

data Arrangement { columns: Int, place: NotePlace }

// Beside the names, the notes only look tidy in one column.
const arrangements: List<Arrangement> = [
  Arrangement { columns: 1, place: :beside_name },
  Arrangement { columns: 1, place: :below_name },
  Arrangement { columns: 2, place: :below_name },
  Arrangement { columns: 3, place: :below_name },
  Arrangement { columns: 4, place: :below_name },
]

// Where the parts of each dog's listing go, from its top left corner.
data Template { size: TypeSize, width: Int, name_x: Int, note_x: Int, note_y: Int }

// One dog's letter, name and note. `lines` is the note, wrapped.
data Listing { yard: Int, dog: Dog, lines: List<Text> }

// Returns each way to list the dogs within `width`, for the page to choose from.
pub fn choices(dogs: [Dog], width: Int) -> List<Roster> {
  require not dogs.is_empty()

  if lettering.width(heading_words, heading_size, :bold) > width { return [] }

  var rosters = List<Roster>()
  for size in type_sizes {
    for arrangement in arrangements {
      template = Template.of(dogs, width, size, arrangement) else continue
      listings = template.listings(dogs) else continue
      rosters.push(arranged(listings, template, arrangement.columns, width))
    }
  }

  rosters
}

// Returns none if a name is too wide for its column.
fn Template.of(
  dogs: [Dog],
  whole_width: Int,
  size: TypeSize,
  arrangement: Arrangement,
) -> Template? {
  width = (whole_width + gutter) / arrangement.columns - gutter
  name_x = line_height(size) + size / 2
  names_end = name_x + try dogs.map(dog => lettering.width(dog.name, size, :bold)).max()
  if names_end > width { return none }

  (note_x, note_y) = match arrangement.place {
    :beside_name => (names_end + size / 2, 0)
    :below_name => (name_x, line_height(size))
  }

  Template { size, width, name_x, note_x, note_y }
}

// Wraps each dog's note. Returns none if a word is too wide.
fn Template.listings(self, dogs: [Dog]) -> List<Listing>? {
  room = @width - @note_x
  var listings = List<Listing>()
  for yard, dog in dogs {
    lines = line_breaks.wrapped(dog.note, @size, room)
    if lines.any(line => lettering.width(line, @size) > room) { return none }
    listings.push(Listing { yard, dog, lines })
  }

  listings
}

fn Template.height_of(self, listing: Listing) -> Int {
  max(line_height(@size), @note_y + listing.lines.size * line_height(@size))
}

// Places the listings across the columns and then down.
fn arranged(listings: [Listing], template: Template, columns: Int, width: Int) -> Roster {
  var parts: List<Html> = [heading(width)], top = heading_height, bottom = heading_height
  for row in listings.chunks(columns) {
    for column, listing in row {
      parts.push(template.drawn(listing, column * (template.width + gutter), top))
      bottom = max(bottom, top + template.height_of(listing))
    }

    top = bottom + template.size / 4
  }

  Roster {
    type_size: template.size,
    height: bottom,
    picture: Html.join(parts),
    has_stray_stop: listings.any(listing => line_breaks.has_stray_stop(listing.lines)),
  }
}

fn Template.drawn(self, listing: Listing, left: Int, top: Int) -> Html {
  name = direction.marked(listing.dog.name)
  note = direction.marked_lines(listing.lines, listing.dog.note)
  Html.join([
    tag(left, top, @size, listing.yard),
    press.line(left + @name_x, top, Style { size: @size, weight: :bold }, name),
    press.lines(left + @note_x, top + @note_y, Style { size: @size }, note),
  ])
}

fn heading(width: Int) -> Html {
  """
    <rect width="{width}" height="3"/>
    {press.line(0, 16, Style { size: heading_size, weight: :bold }, heading_words)}
    """
}

// Draws the yard's letter on a disk of its color.
fn tag(left: Int, top: Int, size: TypeSize, yard: Int) -> Html {
  radius = line_height(size) / 2
  letter = Style { size, weight: :bold, anchor: :middle }
  """
    <circle cx="{left + radius}" cy="{top + radius}" r="{radius}" fill="{drawing.yard_color(yard)}"/>
    {press.line(left + radius, top, letter, wording.yard_letter(yard))}
    """
}
