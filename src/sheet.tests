// Reads one of our SVG pages as a viewer would, to find where each thing lands on the paper. It
// expects each tag to start a line, or to follow the end of a group.
import ./fonts { Font, width_of }

pub data Area { left: F64, top: F64, right: F64, bottom: F64 }

pub fn Area.holds(self, other: Area) -> Bool {
  @left <= other.left and other.right <= @right and @top <= other.top and other.bottom <= @bottom
}

pub fn Area.overlaps(self, other: Area) -> Bool {
  @left < other.right and other.left < @right and @top < other.bottom and other.top < @bottom
}

// `runs` are the parts of `words` that have their own direction. The rest runs left to right.
pub data Label { words: Text, runs: List<Run>, area: Area, color: Text, type_size: F64 }

pub data Run { words: Text, is_right_to_left: Bool }

// How a square of the grid, or the path of its heavy lines, is painted.
pub data Coat { is_square: Bool, fill: Text, stroke: Text, stroke_width: F64, path: Text = "" }

// If the paper is sized in millimeters, all lengths are in tenths of one.
// `badges` are the black circles, and `frames` the empty boxes. Each of `coats` is painted over
// those before it.
pub data Sheet {
  paper: Area,
  squares: List<Area> = [],
  badges: List<Area> = [],
  frames: List<Area> = [],
  dogs: List<Area> = [],
  labels: List<Label> = [],
  coats: List<Coat> = [],
}

pub fn Sheet.words_in(self, area: Area) -> List<Text> {
  @labels.filter(label => area.holds(label.area)).map(label => label.words)
}

// What a tag inherits from the groups around it.
data Style {
  font: Font,
  x: F64 = 0.0,
  y: F64 = 0.0,
  scale: F64 = 1.0,
  font_size: F64 = 16.0,
  is_bold: Bool = false,
  anchor: Text = "start",
  fill: Text = "#000",
  stroke: Text = "none",
  stroke_width: F64 = 1.0,
}

pub fn Sheet.read(svg: Str, font: Font) -> Sheet {
  source = svg.replace("</g><", "</g>\n<")
  tags = source.lines()
  width = length_in(tags[0], "width")
  height = length_in(tags[0], "height")
  expect attribute(tags[0], "xmlns") == "http://www.w3.org/2000/svg"
  expect attribute(tags[0], "viewBox") == "0 0 {width} {height}"

  var sheet = Sheet { paper: Style { font }.area(0.0, 0.0, width, height) }
  var groups: List<Style> = [Style { font }]
  for tag in tags {
    style = groups[groups.size - 1].applied(tag)
    if tag.starts_with("<g ") {
      groups.push(style)
    } else if tag.starts_with("<ellipse ") {
      // Only a dog has one, for its muzzle. Its head and ears fill this much of their group.
      sheet.dogs.push(groups[groups.size - 1].area(-24.0, -20.0, 48.0, 39.0))
    } else if tag.starts_with("</g>") {
      _ = groups.pop()
    } else if tag.starts_with("<rect x=") {
      (x, y) = (number_in(tag, "x"), number_in(tag, "y"))
      sheet.squares.push(style.area(x, y, number_in(tag, "width"), number_in(tag, "height")))
      sheet.coats.push(style.coat(is_square: true))
    } else if tag.starts_with("<rect ") and style.fill == "none" {
      sheet.frames.push(style.area(0.0, 0.0, number_in(tag, "width"), number_in(tag, "height")))
    } else if attribute(tag, "d") is some(path) and path.starts_with("M0 0H") {
      sheet.coats.push(Coat { ..style.coat(is_square: false), path })
    } else if tag.starts_with("<circle ") and style.fill == "#000" {
      (x, y, radius) = (number_in(tag, "cx"), number_in(tag, "cy"), number_in(tag, "r"))
      sheet.badges.push(style.area(x - radius, y - radius, 2.0 * radius, 2.0 * radius))
    } else if tag.starts_with("<text ") {
      sheet.labels.push(style.label(tag))
    }
  }

  expect groups.size == 1 and sheet.labels.size == svg.count("<text")
  sheet
}

fn Style.applied(self, tag: Str) -> Style {
  var style = self
  if attribute(tag, "font-size") is some(size) { style.font_size = number(size) }
  if attribute(tag, "font-weight") is some(weight) { style.is_bold = weight == "bold" }
  if attribute(tag, "text-anchor") is some(anchor) { style.anchor = anchor }
  if attribute(tag, "fill") is some(fill) { style.fill = fill }
  if attribute(tag, "stroke") is some(stroke) { style.stroke = stroke }
  if attribute(tag, "stroke-width") is some(width) { style.stroke_width = number(width) }
  if attribute(tag, "transform") is some(transform) {
    (shift, scale) = transform.trim_prefix("translate(").trim_suffix(")").cut_text(") scale(")
    [x, y] = shift.words().map(number)[..] else panic("can't follow {transform}")
    style.x += x * @scale
    style.y += y * @scale
    style.scale *= number(scale else "1")
  }

  style
}

fn Style.area(self, x: F64, y: F64, width: F64, height: F64) -> Area {
  Area {
    left: @x + x * @scale,
    top: @y + y * @scale,
    right: @x + (x + width) * @scale,
    bottom: @y + (y + height) * @scale,
  }
}

fn Style.coat(self, is_square: Bool) -> Coat {
  Coat { is_square, fill: @fill, stroke: @stroke, stroke_width: @stroke_width * @scale }
}

fn Style.label(self, tag: Str) -> Label {
  (_, some(source)) = tag.trim_suffix("</text>").cut('>') else panic("no words in {tag}")
  expect not source.contains("<")
  marked = source
    .replace("&#39;", "'")
    .replace("&quot;", "\"")
    .replace("&lt;", "<")
    .replace("&gt;", ">")
    .replace("&amp;", "&")
  words = marked.replace("\u{2066}", "").replace("\u{2067}", "").replace("\u{2069}", "")
  width = width_of(words, @font_size, @font, @is_bold)
  left = number_in(tag, "x") - match @anchor {
    "middle" => width / 2.0
    "end" => width
    else => 0.0
  }

  // Letters reach about three quarters of the font's size above their line, and a fifth below.
  top = number_in(tag, "y") - 0.75 * @font_size
  Label {
    words,
    runs: runs_in(marked),
    area: @area(left, top, width, 0.95 * @font_size),
    color: @fill,
    type_size: @font_size * @scale,
  }
}

// A run starts at U+2066 if it's left to right, or else at U+2067, and ends at U+2069.
fn runs_in(marked: Str) -> List<Run> {
  var runs = List<Run>(), is_open = false
  for letter in marked.chars {
    if letter is '\u{2066}' | '\u{2067}' | '\u{2069}' {
      expect is_open == (letter == '\u{2069}')
      is_open = not is_open
      if is_open {
        runs.push(Run { words: "", is_right_to_left: letter == '\u{2067}' })
      }
    } else if is_open {
      runs[runs.size - 1].words.push_char(letter)
    }
  }

  expect not is_open
  runs
}

fn attribute(tag: Str, name: Str) -> Str? {
  rest = try tag.cut_text(" {name}=\"").1
  rest.cut('"').0
}

pub fn number(text: Str) -> F64 { text.to_float() else panic("{text} isn't a number") }

fn number_in(tag: Str, name: Str) -> F64 {
  number(attribute(tag, name) else panic("no {name} in {tag}"))
}

pub fn length_in(tag: Str, name: Str) -> F64 {
  length = attribute(tag, name) else panic("no {name} in {tag}")
  if length.strip_suffix("mm") is some(mm) { (number(mm) * 10.0).round() } else { number(length) }
}

// Returns how light a color such as #ffd0a1 is in gray, from 0 for black to 255 for white.
pub fn gray_of(color: Str) -> Int {
  rgb = color.trim_prefix("#").parse_digits(16) else panic("{color} isn't a color")
  (299 * (rgb / 65_536) + 587 * (rgb / 256 % 256) + 114 * (rgb % 256)) / 1000
}
