// How wide words are in the fonts that a viewer may use. These widths are the tests' own, and stay
// apart from those in lettering.stet, which they check.
import unicode

// Arial and Liberation Sans have Helvetica's widths. Without any of those, a viewer falls back on
// its own sans-serif. On Linux that's often DejaVu Sans, which is one of the widest.
pub type Font = helvetica | dejavu

pub fn width_of(words: Str, font_size: F64, font: Font, is_bold: Bool) -> F64 {
  // An accent takes no room of its own, and nor do the later parts of a Korean syllable.
  letters = unicode.nfd(words)
    .char_list()
    .filter(letter => unicode.char_width(letter) > 0 or is_half_width(letter))
  font_size * F64(letters.sum(letter => letter_width(letter, font, is_bold))) / 1000.0
}

fn is_half_width(letter: Char) -> Bool { letter is '｡'..='ﾟ' }

fn letter_width(letter: Char, font: Font, is_bold: Bool) -> Int {
  if is_half_width(letter) { return 500 }

  widths = match font {
    :helvetica => if is_bold { helvetica_bold_widths } else { helvetica_widths }
    :dejavu => if is_bold { dejavu_bold_widths } else { dejavu_widths }
  }

  widths.first_where(((_, letters)) => letters.char_list().has(letter))?.0 else 1000
}

// These are the letters' widths, in thousandths of the font's size.
const helvetica_widths: List<(Int, Text)> = [
  (191, "'"),
  (222, "ijl’"),
  (278, " ,.:Ift!/;"),
  (333, "r()-"),
  (355, "\""),
  (500, "Jcksvxyz"),
  (556, "0123456789Labdeghnopqu?"),
  (584, "<>"),
  (611, "FTZ"),
  (667, "ABEKPSVXY&"),
  (722, "CDHNRUw"),
  (778, "GOQ"),
  (833, "Mm"),
  (944, "W"),
]

const helvetica_bold_widths: List<(Int, Text)> = [
  (238, "'"),
  (278, " ,.Iijl/’"),
  (333, ":ft()-!;"),
  (389, "r"),
  (474, "\""),
  (500, "z"),
  (556, "0123456789Jaceksvxy"),
  (584, "<>"),
  (611, "FLTZbdghnopqu?"),
  (667, "EPSVXY"),
  (722, "ABCDHKNRU&"),
  (778, "GOQw"),
  (833, "M"),
  (889, "m"),
  (944, "W"),
]

// DejaVu's are rounded up to a multiple of 20.
const dejavu_widths: List<(Int, Text)> = [
  (280, "'ijl"),
  (300, "IJ"),
  (320, " ,.’"),
  (340, ":/;"),
  (360, "f"),
  (380, "-"),
  (400, "t()"),
  (420, "r!"),
  (460, "\""),
  (540, "sz?"),
  (560, "Lc"),
  (580, "Fk"),
  (600, "vxy"),
  (620, "PTYaeo"),
  (640, "0123456789ESbdghnpqu"),
  (660, "K"),
  (700, "ABCRVXZ"),
  (740, "U"),
  (760, "HN"),
  (780, "DG&"),
  (800, "OQ"),
  (820, "w"),
  (840, "<>"),
  (880, "M"),
  (980, "m"),
  (1000, "W"),
]

const dejavu_bold_widths: List<(Int, Text)> = [
  (320, "'"),
  (360, " ijl"),
  (380, ",.IJ/’"),
  (400, ":;"),
  (420, "-"),
  (440, "f"),
  (460, "()!"),
  (480, "t"),
  (500, "r"),
  (540, "\""),
  (600, "csz?"),
  (640, "L"),
  (660, "vxy"),
  (680, "aek"),
  (700, "0123456789EFTo"),
  (720, "Sbdghnpqu"),
  (740, "CPYZ"),
  (780, "ABKRVX"),
  (820, "U"),
  (840, "DGHN<>"),
  (860, "OQ"),
  (880, "&"),
  (940, "w"),
  (1000, "M"),
  (1060, "m"),
  (1120, "W"),
]
