// How much room words need. The reader's font is unknown, so each letter is taken to be as wide as
// in Helvetica, Arial or DejaVu Sans, whichever is widest.
import unicode
import ./direction

pub type Weight = regular | bold

// These are for ASCII, from the space to the tilde, in hundredths of the type's size.
const regular_widths: [Int; 95] = [
  32, 41, 46, 84, 64, 96, 78, 28, 40, 40, 50, 84, 32, 37, 32, 34,
  64, 64, 64, 64, 64, 64, 64, 64, 64, 64, 34, 34, 84, 84, 84, 56,
  102, 69, 69, 73, 78, 67, 62, 78, 76, 30, 50, 67, 56, 87, 75, 79,
  67, 79, 73, 67, 62, 74, 69, 99, 69, 67, 69, 40, 34, 40, 84, 56,
  50, 62, 64, 55, 64, 62, 36, 64, 64, 28, 28, 58, 28, 98, 64, 62,
  64, 64, 42, 53, 40, 64, 60, 82, 60, 60, 53, 64, 34, 64, 84,
]

const bold_widths: [Int; 95] = [
  35, 46, 53, 84, 70, 101, 88, 31, 46, 46, 53, 84, 38, 42, 38, 37,
  70, 70, 70, 70, 70, 70, 70, 70, 70, 70, 40, 40, 84, 84, 84, 62,
  100, 78, 77, 74, 84, 69, 69, 83, 84, 38, 56, 78, 64, 100, 84, 86,
  74, 86, 78, 73, 69, 82, 78, 111, 78, 73, 73, 46, 37, 46, 84, 56,
  50, 68, 72, 60, 72, 68, 44, 72, 72, 35, 35, 67, 35, 105, 72, 69,
  72, 72, 50, 60, 48, 72, 66, 93, 65, 66, 59, 72, 37, 72, 84,
]

// Beyond ASCII, a letter counts as the widest of its kind.
fn letter_width(letter: Char, weight: Weight) -> Int {
  match Int(letter) {
    32..=126 => (if weight is :bold { bold_widths } else { regular_widths })[Int(letter) - 32]
    // An accent can stick out, as on an ľ.
    0x300..=0x36f => 14
    // Curly quotes.
    0x2018..=0x201f => 66
    // Other Latin letters, dashes and common signs.
    0xa0..=0x17f | 0x2010..=0x2027 | 0x20ac => 117
    // Greek, Cyrillic, Armenian, Hebrew and Arabic.
    0x370..=0x6ff => 141
    // These signs are as wide as whole words.
    0xbf3..=0xbfa | 0x102a | 0x2e3a | 0x2e3b | 0xa9c1..=0xa9c5 | 0xfdfa..=0xfdfd => 1200
    0x12000..=0x1254f => 1200
    // These are half as wide, but the box that a viewer shows for a missing letter may not be.
    0xff61..=0xffdc => 80
    _ if is_east_asian(letter) => 100
    _ if direction.is_mark(letter) => 0
    else => if unicode.char_width(letter) == 2 { 140 } else { 202 }
  }
}

// Whether it's a Korean, Japanese or Chinese letter or mark. Their fonts draw each within a square.
pub fn is_east_asian(letter: Char) -> Bool {
  // These are emoji, which are wider.
  if letter is '〰' | '〽' | '🈀' { return false }

  Int(letter) is 0x3000..=0x30ff | 0xff01..=0xffe6
    or unicode.script(letter) is :han | :hiragana | :katakana | :hangul | :bopomofo
}

// Whether a letter, in NFD, is drawn in the same square as the one before it.
table shares_square(before: Int, letter: Int) -> Bool {
  // The vowel of a Korean syllable, and then its last consonant.
  0x1100..=0x115f or 0xa960..=0xa97c   | 0x1160..=0x11a7 or 0xd7b0..=0xd7c6   => true
  0x1160..=0x11a7 or 0xd7b0..=0xd7c6   | 0x11a8..=0x11ff or 0xd7cb..=0xd7fb   => true
  // The mark that makes ホ into ボ or ポ.
  0x3041..=0x30ff or 0x31f0..=0x31ff   | 0x3099..=0x309a                      => true
  // A selector, which picks a Chinese character's shape.
  0x3400..=0x9fff or 0x20000..=0x3ffff | 0xfe00..=0xfe02 or 0xe0100..=0xe01ef => true
  _                                    | _                                    => false
}

// Returns a width that the words won't exceed, in the same units as `type_size`.
pub fn width(words: Str, type_size: Int, weight: Weight = :regular) -> Int {
  var hundredths = 0, before = ' '
  for letter in unicode.nfd(words).chars {
    if not shares_square(Int(before), Int(letter)) { hundredths += letter_width(letter, weight) }
    before = letter
  }

  // The extra 2% is for kerning, and for a viewer that rounds each letter's width.
  (hundredths * type_size * 102).ceil_div(100 * 100)
}
