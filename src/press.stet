// The parts of an SVG file that prints at a set size. All lengths are in tenths of a millimeter.
import markup
import ./lettering { Weight }

// 8 points is 2.82 mm.
pub const smallest_type = 29

pub type TypeSize = Int where it >= smallest_type

// The part of a line of words that's at its x.
pub type Anchor = start | middle | end

pub data Style { size: TypeSize, weight: Weight = :regular, anchor: Anchor = :start }

// This leaves room for accents above the capitals.
pub fn line_height(size: TypeSize) -> Int { (size * 13).ceil_div(10) }

// Writes one line, whose top is at y.
pub fn line(x: Int, y: Int, style: Style, words: Str) -> Html {
  weight = if style.weight is :bold { "bold" } else { "normal" }
  """
    <text x="{x}" y="{y + style.size}" font-size="{style.size}" font-weight="{weight}" text-anchor="{style.anchor.name}">{words}</text>

    """
}

pub fn lines(x: Int, y: Int, style: Style, rows: [Text]) -> Html {
  Html.join(
    List.filled_by(rows.size, at => line(x, y + at * line_height(style.size), style, rows[at]))
  )
}

// Puts a picture's origin at (x, y). Don't shrink one that has words or heavy lines.
pub fn placed(x: Int, y: Int, picture: Html, scale: F64 = 1.0) -> Html {
  """
    <g transform="translate({x} {y}) scale({scale.to_fixed(4)})">
    {picture}
    </g>

    """
}

// Without @page, a browser prints it inside margins of its own, and may run on to a second sheet.
pub fn document(width: Int, height: Int, name: Str, body: Html) -> Text {
  (width_mm, height_mm) = (F64(width) / 10.0, F64(height) / 10.0)
  title: Html = "<title>{name}</title>"

  // This is plain text, since Html can't have a style inside an svg. So add only numbers and Html.
  """
    <svg xmlns="http://www.w3.org/2000/svg" width="{width_mm}mm" height="{height_mm}mm" viewBox="0 0 {width} {height}" font-family="Helvetica, Arial, sans-serif" text-rendering="geometricPrecision">
    {title.xml()}
    <style>@page \{ size: {width_mm}mm {height_mm}mm; margin: 0 }</style>
    <rect width="{width}" height="{height}" fill="#fff"/>
    {body.xml()}</svg>

    """
}
