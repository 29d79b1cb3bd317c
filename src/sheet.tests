// Reads one of our SVG pages as a viewer would, to find where each thing lands on the paper. It
// expects each tag to start a line, or to follow the end of a group.

pub data Area { left: F64, top: F64, right: F64, bottom: F64 }

pub fn Area.holds(self, other: Area) -> Bool {
  @left <= other.left and other.right <= @right and @top <= other.top and other.bottom <= @bottom
}

pub fn Area.overlaps(self, other: Area) -> Bool {
  @left < other.right and other.left < @right and @top < other.bottom and other.top < @bottom
}

pub data Label { words: Text, area: Area, color: Text }

// `badges` are the black circles.
pub data Sheet {
  paper: Area,
  squares: List<Area> = [],
  badges: List<Area> = [],
  labels: List<Label> = [],
}

pub fn Sheet.words_in(self, area: Area) -> List<Text> {
  @labels.filter(label => area.holds(label.area)).map(label => label.words)
}

// What a tag inherits from the groups around it.
data Style {
  x: F64 = 0.0,
  y: F64 = 0.0,
  scale: F64 = 1.0,
  font_size: F64 = 16.0,
  is_bold: Bool = false,
  anchor: Text = "start",
  fill: Text = "#000",
}

pub fn Sheet.read(svg: Str) -> Sheet {
  source = svg.replace("</g><", "</g>\n<")
  tags = source.lines()
  width = number_in(tags[0], "width")
  height = number_in(tags[0], "height")
  expect attribute(tags[0], "viewBox") == "0 0 {width} {height}"

  var sheet = Sheet { paper: Style {}.area(0.0, 0.0, width, height) }
  var groups: List<Style> = [Style {}]
  for tag in tags {
    style = groups[groups.size - 1].applied(tag)
    if tag.starts_with("<g ") {
      groups.push(style)
    } else if tag.starts_with("</g>") {
      _ = groups.pop()
    } else if tag.starts_with("<rect x=") {
      (x, y) = (number_in(tag, "x"), number_in(tag, "y"))
      sheet.squares.push(style.area(x, y, number_in(tag, "width"), number_in(tag, "height")))
    } else if tag.starts_with("<circle ") and style.fill == "#000" {
      (x, y, radius) = (number_in(tag, "cx"), number_in(tag, "cy"), number_in(tag, "r"))
      sheet.badges.push(style.area(x - radius, y - radius, 2.0 * radius, 2.0 * radius))
    } else if tag.starts_with("<text ") {
      sheet.labels.push(style.label(tag))
    }
  }

  expect groups.size == 1 and sheet.labels.size == svg.count("<text")
  sheet
}

fn Style.applied(self, tag: Str) -> Style {
  var style = self
  if attribute(tag, "font-size") is some(size) { style.font_size = number(size) }
  if attribute(tag, "font-weight") is some(weight) { style.is_bold = weight == "bold" }
  if attribute(tag, "text-anchor") is some(anchor) { style.anchor = anchor }
  if attribute(tag, "fill") is some(fill) { style.fill = fill }
  if attribute(tag, "transform") is some(transform) {
    (shift, scale) = transform.trim_prefix("translate(").trim_suffix(")").cut_text(") scale(")
    [x, y] = shift.words().map(number)[..] else panic("can't follow {transform}")
    style.x += x * @scale
    style.y += y * @scale
    style.scale *= number(scale else "1")
  }

  style
}

fn Style.area(self, x: F64, y: F64, width: F64, height: F64) -> Area {
  Area {
    left: @x + x * @scale,
    top: @y + y * @scale,
    right: @x + (x + width) * @scale,
    bottom: @y + (y + height) * @scale,
  }
}

fn Style.label(self, tag: Str) -> Label {
  (_, some(source)) = tag.trim_suffix("</text>").cut('>') else panic("no words in {tag}")
  words = source.replace("&#39;", "'")
  width = @font_size * F64(words.bytes.sum(letter => letter_width(letter, @is_bold))) / 1000.0
  left = number_in(tag, "x") - match @anchor {
    "middle" => width / 2.0
    "end" => width
    else => 0.0
  }

  // Letters reach about three quarters of the font's size above their line, and a fifth below.
  top = number_in(tag, "y") - 0.75 * @font_size
  Label { words, area: @area(left, top, width, 0.95 * @font_size), color: @fill }
}

// Helvetica's and Arial's widths, in thousandths of the font's size.
const regular_widths: List<(Int, Text)> = [
  (191, "'"),
  (222, "ijl"),
  (278, " ,.:Ift"),
  (333, "r"),
  (500, "Jcksvxyz"),
  (556, "0123456789Labdeghnopqu"),
  (611, "FTZ"),
  (667, "ABEKPSVXY"),
  (722, "CDHNRUw"),
  (778, "GOQ"),
  (833, "Mm"),
  (944, "W"),
]

const bold_widths: List<(Int, Text)> = [
  (238, "'"),
  (278, " ,.Iijl"),
  (333, ":ft"),
  (389, "r"),
  (500, "z"),
  (556, "0123456789Jaceksvxy"),
  (611, "FLTZbdghnopqu"),
  (667, "EPSVXY"),
  (722, "ABCDHKNRU"),
  (778, "GOQw"),
  (833, "M"),
  (889, "m"),
  (944, "W"),
]

fn letter_width(letter: u8, is_bold: Bool) -> Int {
  widths = if is_bold { bold_widths } else { regular_widths }
  widths.first_where(((_, letters)) => letters.bytes.has(letter))?.0 else 1000
}

fn attribute(tag: Str, name: Str) -> Str? {
  rest = try tag.cut_text(" {name}=\"").1
  rest.cut('"').0
}

fn number(text: Str) -> F64 { text.to_float() else panic("{text} isn't a number") }

fn number_in(tag: Str, name: Str) -> F64 {
  number(attribute(tag, name) else panic("no {name} in {tag}"))
}
