// A model of how a browser prints a picture that's sized in pixels, inside margins of 1 cm.
import ./request { Paper }
import ./sheet { Area, length_in, number }

// Each of `sheets` is the part of the picture that lands on one, and `scale` is how much it's
// enlarged.
pub data Printout { sheets: List<Area>, scale: F64 }

pub fn Printout.of(svg: Str, paper: Paper) -> Printout {
  root = svg.lines()[0]
  (width, height) = (length_in(root, "width"), length_in(root, "height"))
  room_across = F64(paper.width - 200) * 96.0 / 254.0
  room_down = F64(paper.height - 200) * 96.0 / 254.0

  // A style can give the printed height in vh, which are hundredths of a sheet.
  printed_height = match svg.cut_text("vh }") {
    (before, some(_)) => number(before.cut_last(' ').1 else before) / 100.0 * room_down
    (_, none) => height
  }

  scale = printed_height / height
  expect width * scale <= room_across
  stretch = room_down / scale
  count = (printed_height / room_down).ceil().to_int() else panic("it has a height")
  sheets = List.filled_by(count, at => Area {
    left: 0.0,
    top: F64(at) * stretch,
    right: width,
    bottom: F64(at + 1) * stretch,
  })

  Printout { sheets, scale }
}
