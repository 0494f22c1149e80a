// Closes in on some of the people in the picture.
import ./drawing { Lettering, Placement, bounds_of, label_lines, least_size }
import ./name_tags { Area, hidden_parts }
import ./point { Point }
import ./screen { Viewport }

// In a close-up, the names that matter are at least this many pixels tall.
const readable_pixels = 14.0

// Sideways, a close-up is drawn at most this many times wider than its true shape.
const most_stretch = 3.0

// Sideways, this much of the plane is kept free above and below the people, half of it each way.
// That's about what a token at its bulkiest takes, with one line of a name.
const sideways_borders = 130.0

// What the picture shows, and the parts of it that a name has to keep out of.
pub data Framing { placement: Placement, hidden: List<Area> = [] }

// Frames just these people from the `whole` web.
pub fn Framing.close_up(whole: Placement, names: [Text], viewport: Viewport) -> Framing {
  group = Group(whole, names, Lettering(viewport.screen))
  match viewport.screen {
    :roomy | :upright => Framing { placement: group.in_true_shape(whole, viewport.room) }
    :sideways => {
      placement = group.stretched(whole, viewport.room)
      Framing { placement, hidden: hidden_parts(placement, viewport) }
    }
  }
}

// The box that the people stand in, the most characters on a line of any of their names, and the
// most lines.
type Group { middle: Point, spread: Point, widest: Size, tallest: Size, lettering: Lettering }

fn Group.new(whole: Placement, names: [Text], lettering: Lettering) -> Group {
  (middle, spread) = bounds_of(names.map(name => whole.spots[name]))
  labels = names.map(name => label_lines(name, lettering.width))
  widest = labels.flat_map(lines => lines.map(line => line.char_count())).max() else 0
  Group { middle, spread, widest, tallest: labels.map(lines => lines.size).max() else 0, lettering }
}

// A scale is the pixels that a unit of the plane takes. This is the least at which names can be
// read.
fn Group.readable_scale(self) -> F64 { readable_pixels / @lettering.size }

// Centers the group on a `stage` of that many pixels. If its names couldn't be read at that scale,
// they're boosted.
fn Group.placed(self, take spots: Map<Text, Point>, stage: Point, scale: F64) -> Placement {
  boost = max(@readable_scale() / scale, 1.0)
  Placement { spots, middle: @middle, size: stage.times(1.0 / scale), boost }
}

fn Group.in_true_shape(self, whole: Placement, room: Point) -> Placement {
  // The borders hold a token, with the largest of the names above it or below it.
  borders = Point { x: F64(max(@widest, 7)), y: F64(5 + 2 * @tallest) }.times(@lettering.size)
  least_borders = borders.times(@readable_scale())
  stage = room.at_least(least_borders.times(1.2))
  scale = min(
    scale_to_fit(@spread.plus(borders).at_least(least_size), stage),
    scale_to_fit(@spread, stage.minus(least_borders)),
  )

  @placed(whole.spots, stage, scale)
}

// On a phone held sideways, borders for names above and below would take up most of the stage. So
// the names get room at the sides, and the web is stretched to use the width. Neither way is its
// scale less than the whole web's.
fn Group.stretched(self, whole: Placement, room: Point) -> Placement {
  whole_scale = scale_to_fit(whole.size, room)
  beside = F64(@widest + 5) * readable_pixels
  across = max(min((room.x - beside) / max(@spread.x, 1.0), @readable_scale()), whole_scale)
  scale = max(min(room.y / (@spread.y + sideways_borders), across), whole_scale)
  stretch = min(across / scale, most_stretch)

  var spots = whole.spots
  for _, edit spot in spots { spot.x = @middle.x + (spot.x - @middle.x) * stretch }
  @placed(spots, room, scale)
}

fn scale_to_fit(size: Point, room: Point) -> F64 {
  min(room.x / max(size.x, 1.0), room.y / max(size.y, 1.0))
}
