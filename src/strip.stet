// Lays out the strip of answers for the back page. Lengths are in tenths of a millimeter.
import markup
import ./line_breaks
import ./lineup { Entry }
import ./press { Style, line_height, smallest_type }
import ./solved_grid
import ./wording

const width = 1850
const height = 700
const margin = 30
const gap = 40
const heading_size = 40

pub fn answers(entries: [Entry]) -> Text {
  require not entries.is_empty()

  body = if entries is [only] { beside_its_words(only) } else { in_a_row(entries) }
  press.document(width, height, "The answers", body)
}

// A lone puzzle may have many squares, so it gets the strip's whole height.
fn beside_its_words(entry: Entry) -> Html {
  room = height - 2 * margin
  center = (width - margin - room) / 2
  heading = Style { size: 54, weight: :bold, anchor: :middle }
  Html.join([
    press.lines(center, 230, heading, [wording.title, "The answer"]),
    press.line(center, 400, Style { size: 36, anchor: :middle }, entry.caption()),
    solved_grid.draw(entry.puzzle, width - margin - room / 2, margin, room),
  ])
}

fn in_a_row(entries: [Entry]) -> Html {
  slot = (width - 2 * margin) / entries.size
  captions = entries.map(entry => line_breaks.wrapped(entry.caption(), smallest_type, slot - gap))
  caption_lines = captions.map(rows => rows.size).max() else panic("there's a puzzle")
  caption_height = caption_lines * line_height(smallest_type) + gap / 2
  heading_height = line_height(heading_size) + gap / 2
  spare = height - 2 * margin - heading_height - caption_height
  room = min(slot - gap, spare)
  top = margin + (spare - room) / 2

  heading = Style { size: heading_size, weight: :bold, anchor: :middle }
  var parts: List<Html> = [press.line(width / 2, top, heading, "{wording.title}: the answers")]
  for at, entry in entries {
    center = margin + at * slot + slot / 2
    caption = Style { size: smallest_type, anchor: :middle }
    parts.push(press.lines(center, top + heading_height, caption, captions[at]))
    parts.push(solved_grid.draw(entry.puzzle, center, top + heading_height + caption_height, room))
  }

  Html.join(parts)
}
