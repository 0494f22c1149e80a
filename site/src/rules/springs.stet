// Moves the nodes of a graph until it's easy to read. It knows nothing about episodes.
import ./point { Point, middle_of }

pub const link_length = 190.0

// The room that a node needs for its name, and how far it stays from lines that aren't its own.
const node_clearance = 150.0
const line_clearance = 62.0

// Nodes that are further apart than this, or not connected at all, count as being this far apart.
const max_hops = 4

// A large graph gets fewer rounds, so that each takes about this many steps at most.
const step_budget = 150_000

// Beyond this many nodes, links get longer, so that the crowd has somewhere to stand.
const roomy_count = 24.0
const most_final_rounds = 30

pub fn relax(edit points: List<Point>, edges: [(Size, Size)]) {
  hops = hops_between(points.size, edges)
  length = link_length * max(F64(points.size) / roomy_count, 1.0).sqrt()
  rounds = (step_budget / (points.size * (points.size + edges.size) + 1)).clamp(1, 80)
  for _ in 0..rounds {
    for node in 0..points.size { points[node] = best_place(node, points, hops[node], length) }
    flatten(edit points)
  }

  for _ in 0..rounds {
    clear_lines(edit points, edges)
    _ = clear_nodes(edit points)
  }

  // Nodes that overlap are worse than a line behind one, so they have the last word.
  for _ in 0..most_final_rounds {
    if clear_nodes(edit points) < node_clearance / 4.0 { break }
  }
}

fn hops_between(count: Size, edges: [(Size, Size)]) -> List<List<Int>> {
  List.filled_by(count, start => {
    var hops = List.filled(count, max_hops)
    hops[start] = 0
    for reached in 0..max_hops - 1 {
      for (a, b) in edges {
        if hops[a] == reached { hops[b] = min(hops[b], reached + 1) }
        if hops[b] == reached { hops[a] = min(hops[a], reached + 1) }
      }
    }

    hops
  })
}

// Every other node says where this one would be at the right distance from it, and the near ones
// have the most say. This is known as stress majorization.
fn best_place(node: Size, points: [Point], hops: [Int], length: F64) -> Point {
  var total = Point {}, total_weight = 0.0
  for other, point in points {
    if other == node { continue }
    steps = F64(hops[other])
    wanted = point.plus(points[node].minus(point).with_length(length * (0.25 + 0.75 * steps)))
    weight = 1.0 / (steps * steps)
    total = total.plus(wanted.times(weight))
    total_weight += weight
  }

  if total_weight > 0.0 { total.times(1.0 / total_weight) } else { points[node] }
}

// A gentle squeeze from above makes the graph lie down, to suit a screen that's wider than tall.
fn flatten(edit points: List<Point>) {
  middle = middle_of(points)
  for edit point in points {
    point = Point { x: (point.x - middle.x) * 1.03, y: (point.y - middle.y) * 0.96 }
  }
}

// A line that runs behind someone would look like two relationships that they don't have.
fn clear_lines(edit points: List<Point>, edges: [(Size, Size)]) {
  for (a, b) in edges {
    for node in 0..points.size {
      away = points[node].minus(points[node].nearest_on(points[a], points[b]))
      if node == a or node == b or away.length() >= line_clearance { continue }
      push = away.with_length((line_clearance - away.length()) / 3.0)
      points[node] = points[node].plus(push)
      (points[a], points[b]) = (points[a].minus(push), points[b].minus(push))
    }
  }
}

// Returns the worst overlap that it found.
fn clear_nodes(edit points: List<Point>) -> F64 {
  var worst = 0.0
  for a in 0..points.size {
    for b in 0..a {
      away = points[a].minus(points[b])
      if away.length() >= node_clearance { continue }
      worst = max(worst, node_clearance - away.length())
      push = away.with_length((node_clearance - away.length()) / 2.0)
      (points[a], points[b]) = (points[a].plus(push), points[b].minus(push))
    }
  }

  worst
}
