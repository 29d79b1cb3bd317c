// Which way a dog's name or note runs. A viewer takes every line for English unless it's told.
import unicode

// These are Unicode's isolates, which a name or a note can't have of its own. A tspan's `direction`
// won't do, since one that starts a line moves the whole line to the left in Chromium.
const start_left_to_right = '\u{2066}'
const start_right_to_left = '\u{2067}'
const end = '\u{2069}'

// Marks the words to run the way that their first letter does, and to leave the words around them
// in order.
pub fn marked(words: Str) -> Text { enclosed(words, start_of(words)) }

// Marks each line that `whole` was broken into, to run the way that the first letter of `whole`
// does.
pub fn marked_lines(lines: [Text], whole: Str) -> List<Text> {
  start = start_of(whole)
  lines.map(line => enclosed(line, start))
}

// Words with nothing to reorder get no marks.
fn start_of(words: Str) -> Char? {
  letters = words.char_list()
  if not letters.any(is_right_to_left) { return none }

  is_reversed = letters.first_where(unicode.is_letter) is some(first) and is_right_to_left(first)
  if is_reversed { start_right_to_left } else { start_left_to_right }
}

fn enclosed(words: Str, start: Char?) -> Text {
  if start is some(mark) { "{mark}{words}{end}" } else { words }
}

// The marks take no room.
pub fn is_mark(letter: Char) -> Bool { [start_left_to_right, start_right_to_left, end].has(letter) }

// Unicode keeps these blocks for Hebrew, Arabic and the other alphabets that run that way.
fn is_right_to_left(letter: Char) -> Bool {
  Int(letter) is 0x590..=0x8ff | 0xfb1d..=0xfdff | 0xfe70..=0xfefc | 0x10800..=0x10fff
    | 0x1e800..=0x1efff
}
