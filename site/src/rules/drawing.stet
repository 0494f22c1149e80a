// The geometry of the picture: where everyone stands, and how its lines and labels run.
import ./layout { Layout }
import ./point { Point }
import ./screen { Screen }
import ./web { Link, Web }

const margin = Point { x: 95.0, y: 85.0 }

// A web of two or three people isn't blown up to fill the stage.
internal const least_size = Point { x: 640.0, y: 520.0 }

const gap_between_parallels = 44.0

// How names are set: the size of their type, and how many characters go on a line.
pub data Lettering { size: F64, width: Size }

pub fn Lettering.new(screen: Screen) -> Lettering {
  match screen {
    :roomy | :sideways => Lettering { size: 18.0, width: 16 }
    :upright => Lettering { size: 25.0, width: 10 }
  }
}

// Where each face is drawn, and the part of the plane that's in view. `boost` is how many times
// larger than the others the names that stand out are drawn.
pub data Placement { spots: Map<Text, Point>, middle: Point, size: Point, boost: F64 = 1.0 }

// The whole web. It's turned on its side for a phone that's held upright.
pub fn Placement.new(web: Web, layout: Layout, screen: Screen) -> Placement {
  points = layout.points.map(point => if screen == :upright { point.quarter_turn() } else { point })
  var spots = Map<Text, Point>()
  for position, person in web.people {
    for face in person.faces { spots[face.name] = points[position] }
  }

  (middle, spread) = bounds_of(points)
  Placement { spots, middle, size: spread.plus(margin.times(2.0)).at_least(least_size) }
}

// The middle and the size of the smallest box that holds the points.
internal fn bounds_of(points: [Point]) -> (Point, Point) {
  (xs, ys) = (points.map(it => it.x), points.map(it => it.y))
  low = Point { x: xs.min() else 0.0, y: ys.min() else 0.0 }
  high = Point { x: xs.max() else 0.0, y: ys.max() else 0.0 }
  (low.toward(high, 0.5), high.minus(low))
}

// Tokens and lines are boosted along with their names, but only so far, to leave the names room.
pub fn bulk_for(boost: F64) -> F64 { min(boost, 1.3) }

// A frame of the glide from this placement to `goal`. Someone new appears where they'll stay.
pub fn Placement.toward(self, goal: Placement, share: F64) -> Placement {
  if share >= 1.0 { return goal }

  var spots = goal.spots
  for name, edit spot in spots { spot = (@spots.get(name) else spot).toward(spot, share) }
  Placement {
    spots,
    middle: @middle.toward(goal.middle, share),
    size: @size.toward(goal.size, share),
    boost: @boost + (goal.boost - @boost) * share,
  }
}

pub fn Placement.corner(self) -> Point { @middle.minus(@size.times(0.5)) }

// A link as it's drawn. `bend` is how far its middle is from the straight line, to its right.
pub data Thread { link: Link, bend: F64 }

// Links between the same two people fan out, so that each can be seen. A link between two faces of
// one person has no line.
pub fn threads_of(shown: [Link]) -> List<Thread> {
  links = shown.filter(link => link.from != link.to)
  var totals = Map<(Size, Size), Int>(), drawn = Map<(Size, Size), Int>()
  for link in links { totals.get_or_insert(link.pair(), 0) += 1 }

  links.map(link => {
    edit earlier = drawn.get_or_insert(link.pair(), 0)
    lane = F64(earlier) - F64(totals[link.pair()] - 1) / 2.0
    earlier += 1
    Thread { link, bend: gap_between_parallels * (if link.from < link.to { lane } else { -lane }) }
  })
}

// A quadratic curve. `tilt` is the angle of its label in degrees, which is never upside down.
pub data Curve { start: Point, control: Point, end: Point, middle: Point, tilt: F64 }

pub fn Curve.new(start: Point, end: Point, bend: F64) -> Curve {
  along = end.minus(start)
  aside = along.quarter_turn().with_length(bend)
  middle = start.toward(end, 0.5).plus(aside)
  tilt = degrees(if along.x < 0.0 { along.times(-1.0) } else { along })
  Curve { start, control: middle.plus(aside), end, middle, tilt }
}

// Where an arrowhead goes if it's to be about `gap` short of the end, and its angle in degrees.
pub fn Curve.arrow(self, gap: F64) -> (Point, F64) {
  share = 1.0 - min(gap / max(2.0 * @end.minus(@control).length(), 1.0), 0.5)
  (behind, ahead) = (@start.toward(@control, share), @control.toward(@end, share))
  (behind.toward(ahead, share), degrees(ahead.minus(behind)))
}

fn degrees(direction: Point) -> F64 { direction.y.atan2(direction.x) * 180.0 / 3.141592653589793 }

// SVG doesn't wrap text, so a label is broken into one or two lines of up to `width` characters.
pub fn label_lines(text: Str, width: Size) -> List<Text> {
  if text.char_count() <= width { return [text] }
  words = text.words().list()
  splits = List.filled_by(words.size, at => [words[..at].join(" "), words[at..].join(" ")])
  evenest = splits.min_by(lines => max(lines[0].char_count(), lines[1].char_count())) else return []
  evenest.filter(line => not line.is_empty()).map(line => shortened(line, width))
}

fn shortened(text: Str, width: Size) -> Text {
  if text.char_count() <= width { return text }
  var kept = ""
  for char in text.chars {
    if kept.char_count() + 1 < width { kept.push_char(char) }
  }

  "{kept}…"
}

expect label_lines("Wren Ashby", 12) == ["Wren Ashby"]
expect label_lines("is the big sister of", 12) == ["is the big", "sister of"]
expect label_lines("Rumpelstiltskin", 8) == ["Rumpels…"]
expect Curve(Point { x: 100.0 }, Point {}, 0.0).tilt == 0.0
expect Curve(Point {}, Point { x: 100.0 }, 0.0).arrow(25.0) == (Point { x: 75.0 }, 0.0)
