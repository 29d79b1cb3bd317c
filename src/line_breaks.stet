// Where a line may break. SVG doesn't wrap text itself.
import unicode
import ./lettering { is_east_asian, width }

// Breaks the words into lines at their spaces. A word that's wider than `room` gets its own line,
// or several if it's Korean, Japanese or Chinese.
pub fn wrapped(words: Str, type_size: Int, room: Int) -> List<Text> {
  var lines = List<Text>()
  for row in filled(words.words().map(word => "{word}"), type_size, room) {
    var line = ""
    for piece in pieces_of(row) {
      if not line.is_empty() and width("{line}{piece}", type_size) > room {
        lines.push(replace(edit line, ""))
      }

      line.add(piece)
    }

    lines.push(line)
  }

  lines
}

// Puts as many of the words on each line as fit. It never breaks one, even at a space.
pub fn filled(words: [Text], type_size: Int, room: Int) -> List<Text> {
  space = width(" ", type_size)
  var lines = List<Text>(), used = 0
  for word in words {
    needed = width(word, type_size)
    if not lines.is_empty() and used + space + needed <= room {
      lines[lines.size - 1].add(" {word}")
      used += space + needed
    } else {
      lines.push(word)
      used = needed
    }
  }

  lines
}

// Cuts the words wherever a line may end without a space.
fn pieces_of(words: Str) -> List<Text> {
  var pieces: List<Text> = [""], before = ' '
  for character in unicode.graphemes(words) {
    letter = character.char_list()[0]
    if may_end_line(before) and may_start_line(letter) { pieces.push("") }
    pieces[pieces.size - 1].add(character)
    before = letter
  }

  pieces
}

// A sign such as ♪ or … may, since these languages use them with no space.
fn may_end_line(letter: Char) -> Bool {
  if unicode.category(letter) is :open_punctuation | :initial_punctuation { return false }
  is_east_asian(letter) or (Int(letter) > 127 and unicode.is_punctuation_or_symbol(letter))
}

// This leaves out the marks that belong with what's before them, such as 。, 、, ！ and ー.
fn may_start_line(letter: Char) -> Bool {
  is_east_asian(letter) and unicode.category(letter) is :other_letter | :open_punctuation
}

// A line may end at any space, so a 。 or a 、 that's typed after one can still start the next.
// This tells a caller with a choice of widths which ones to avoid.
pub fn has_stray_stop(lines: [Text]) -> Bool {
  lines.size > 1 and lines[1..].any(line => line.starts_with("。") or line.starts_with("、"))
}
