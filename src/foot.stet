// Lays out the foot of a page, which has the list of dogs, last issue's answer, both or neither.
// Lengths are in tenths of a millimeter.
import markup
import ./lineup { Entry }
import ./press { TypeSize, smallest_type }
import ./recap { Panel }
import ./request { Dog }
import ./roster

const gap = 45

// `picture` has its top left corner at the origin. The last two fields are about the dogs' words.
pub data Foot {
  height: Int = 0,
  picture: Html = "",
  type_size: TypeSize = smallest_type,
  has_stray_stop: Bool = false,
}

// Returns each way to fill the foot within `width`. Last issue's answer goes below the dogs or
// beside them.
pub fn choices(dogs: [Dog], last: Entry?, width: Int) -> List<Foot> {
  full_width = with_just_dogs(dogs, width)
  entry = last else return full_width

  var feet = List<Foot>()
  for panel in recap.choices(entry) {
    for foot in full_width {
      top = if dogs.is_empty() { 0 } else { foot.height + gap }
      feet.push(foot.with_panel(panel, (width - panel.width) / 2, top))
    }

    if dogs.is_empty() { continue }
    for foot in with_just_dogs(dogs, width - panel.width - gap) {
      feet.push(foot.with_panel(panel, width - panel.width, 0))
    }
  }

  feet
}

fn with_just_dogs(dogs: [Dog], width: Int) -> List<Foot> {
  if dogs.is_empty() { return [Foot {}] }
  roster.choices(dogs, width).map(list => Foot {
    height: list.height,
    picture: list.picture,
    type_size: list.type_size,
    has_stray_stop: list.has_stray_stop,
  })
}

fn Foot.with_panel(self, panel: Panel, left: Int, top: Int) -> Foot {
  Foot {
    ..self,
    height: max(@height, top + panel.height),
    picture: Html.join([@picture, press.placed(left, top, panel.picture)]),
  }
}
