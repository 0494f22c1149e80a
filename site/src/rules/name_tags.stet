// Finds room for the names of the people who stand out in the picture.
import ./drawing { Lettering, Placement, bulk_for, label_lines }
import ./point { Point }
import ./screen { Viewport }
import ./web { Link, Web }

pub const token_radius = 30.0

// The sides of a token, from the best for a name to the worst, and the way that each one faces.
pub table Side | x: F64 | y: F64 {
  below        | 0.0    | 1.0
  above        | 0.0    | -1.0
  right        | 1.0    | 0.0
  left         | -1.0   | 0.0
}

pub data Area { middle: Point, size: Point }

fn Area.overlap(self, other: Area) -> F64 {
  apart = @middle.minus(other.middle)
  shared_length(apart.x, @size.x, other.size.x) * shared_length(apart.y, @size.y, other.size.y)
}

fn shared_length(apart: F64, one: F64, other: F64) -> F64 {
  ((one + other) / 2.0 - apart.abs()).clamp(0.0, min(one, other))
}

// Where a name would be clipped or covered in a close-up that fills its room: the very top and
// bottom, and the corner that the zoom buttons take.
internal fn hidden_parts(placement: Placement, viewport: Viewport) -> List<Area> {
  pixel = placement.size.y / viewport.room.y
  half = placement.size.times(0.5)
  edge = Point { x: placement.size.x, y: 6.0 * pixel }
  [
    Area { middle: placement.middle.minus(Point { y: half.y }), size: edge },
    Area { middle: placement.middle.plus(Point { y: half.y }), size: edge },
    Area { middle: placement.middle.plus(half), size: viewport.buttons.times(2.0 * pixel) },
  ]
}

// The side for each of the people at `positions`, who choose in that order. A name stays in the
// frame, then keeps clear of their tokens, each other's names and what's `hidden`, and then of the
// `links`.
pub fn sides_for(
  web: Web,
  positions: [Size],
  links: [Link],
  placement: Placement,
  lettering: Lettering,
  hidden: [Area],
) -> Map<Size, Side> {
  spots = web.people.map(person => placement.spots[person.name])
  frame = Area { middle: placement.middle, size: placement.size }
  token = Point { x: 2.0 * token_radius, y: 2.0 * token_radius }.times(bulk_for(placement.boost))
  captions =
    links.map(link => Area { middle: spots[link.from].toward(spots[link.to], 0.5), size: token })
  var taken = positions.map(position => Area { middle: spots[position], size: token }) + hidden
  var sides = Map<Size, Side>()
  for position in positions {
    at = spots[position]
    size = size_of(web.people[position].name, lettering).times(placement.boost)
    ways = links
      .filter(link => link.touches(position) and link.from != link.to)
      .map(link => spots[link.other_end(position)].minus(at).with_length(1.0))

    reach = token.plus(size).times(0.5)
    areas = Side.all.map(side => Area {
      middle: at.plus(Point { x: side.x * reach.x, y: side.y * reach.y }),
      size,
    })

    best = Side.all.min_by(side => {
      area = areas[Int(side)]
      facing = ways.map(way => way.dot(Point { x: side.x, y: side.y })).max() else 0.0
      (
        (size.x * size.y - area.overlap(frame)).round(),
        taken.sum(other => area.overlap(other)).round(),
        captions.sum(caption => area.overlap(caption)).round(),
        max(facing, 0.5),
      )
    }) else panic("there are four sides")

    taken.push(areas[Int(best)])
    sides[position] = best
  }

  sides
}

// The font isn't known, so this is a guess on the large side, with a little space all round.
fn size_of(name: Str, lettering: Lettering) -> Point {
  lines = label_lines(name, lettering.width)
  widths = lines.map(line => line.chars.list()
    .sum(char => if char is ' '..='9' | 'a'..='z' { 0.6 } else { 1.0 }))
  Point { x: (widths.max() else 0.0) + 0.4, y: F64(lines.size) + 0.4 }.times(lettering.size)
}
