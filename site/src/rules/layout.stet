// Where each person is drawn. Laying out the finished web and hiding some of it would leave telling
// gaps, so each episode's layout is grown from the one before, and never looks ahead.
import ./guide { Guide }
import ./known { Known }
import ./point { Point, at_angle, middle_of }
import ./springs
import ./web { Person, Web }

const golden_angle = 2.399963

// `points` is in the order of the web's people.
pub type Layout {
  people: List<Person> = [],
  edges: List<(Size, Size)> = [],
  pub readonly points: List<Point> = [],
}

// The layouts of episodes 0 to `watched`.
pub fn layouts_up_to(guide: Guide, watched: Size) -> List<Layout> {
  claim result.size == watched + 1 and identical(result[0], Layout {})
  claim every episode in 1..=watched {
    Web(Known(guide, episode)) returns _
      and identical(result[episode], result[episode - 1].grown(Web(Known(guide, episode))))
  }

  var layouts: List<Layout> = [Layout {}]
  for previous in 0..watched {
    layouts.push(layouts[previous].grown(Web(Known(guide, previous + 1))))
  }

  layouts
}

fn Layout.grown(self, web: Web) -> Layout {
  edges = edges_of(web)
  if web.people == @people and edges == @edges { return self }

  var points = @starting_points(web.people, edges)
  springs.relax(edit points, edges)
  Layout { people: web.people, edges, points }
}

// Each pair of people that has a link, once.
fn edges_of(web: Web) -> List<(Size, Size)> {
  var pairs = Set<(Size, Size)>()
  for link in web.standing_links() {
    if link.from != link.to { pairs.add(link.pair()) }
  }

  pairs.map(pair => pair)
}

// People start where their faces were, and newcomers beside those they know. Each is nudged a
// different way, so that two faces that have just been parted don't sit on one spot.
fn Layout.starting_points(self, people: [Person], edges: [(Size, Size)]) -> List<Point> {
  var was_at = Map<Text, Point>()
  for position, person in @people {
    for face in person.faces { was_at[face.name] = @points[position] }
  }

  earlier = people.map(person => person.faces.filter_map(face => was_at.get(face.name)))
  List.filled_by(people.size, position => {
    angle = golden_angle * F64(position)
    if not earlier[position].is_empty() {
      return middle_of(earlier[position]).plus(at_angle(angle, 1.0))
    }

    acquaintances = neighbors(position, edges).flat_map(other => earlier[other])
    middle_of(acquaintances).plus(at_angle(angle, springs.link_length))
  })
}

fn neighbors(position: Int, edges: [(Size, Size)]) -> List<Size> {
  edges.filter_map(((a, b)) => if a == position { b } else if b == position { a } else { none })
}
