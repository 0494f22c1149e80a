import ./entries { Character, death }
import ./long_serial { long_serial }
import ./sample { saltlight }

fn least_gap(points: [Point]) -> F64 {
  var least = 1000.0
  for a, point in points {
    for other in points[..a] { least = min(least, point.minus(other).length()) }
  }

  least
}

test "in the sample, nobody overlaps and no line runs behind a stranger" {
  for episode, layout in layouts_up_to(saltlight, 10) {
    expect layout.points.size == Web(Known(saltlight, episode)).people.size
    expect least_gap(layout.points) > 120.0
    for (a, b) in layout.edges {
      for position, point in layout.points {
        gap = point.minus(point.nearest_on(layout.points[a], layout.points[b])).length()
        expect position == a or position == b or gap > 45.0
      }
    }
  }
}

test "a crowd of strangers is spread out" {
  count = each(1, 2, 3, 40)
  crowd = List.filled_by(count, i => Character { name: "Extra {i}", debut: 1 })
  expect least_gap(layouts_up_to(Guide("Crowd", [""], crowd), 1)[1].points) > 100.0
}

test "going back shows the layout that was there at the time" {
  all = layouts_up_to(saltlight, 10)
  for episode in 0..10 { expect layouts_up_to(saltlight, episode) == all[..=episode] }
}

test "a death moves nobody" {
  facts = saltlight.facts + [death(3, "Pip Marlow", ""), death(5, "The Heron", "").ended(9, "")]
  bleaker = Guide(saltlight.title, saltlight.episodes, saltlight.characters, facts)
  expect layouts_up_to(bleaker, 10) == layouts_up_to(saltlight, 10)
}

test "nobody overlaps in a long serial" {
  set_time_limit(2m)
  for layout in layouts_up_to(long_serial(150), 150) { expect least_gap(layout.points) > 90.0 }
}
