// Finds how two people are connected.
import graph
import ./web { Link, Web }

// One link of a chain, and the position of the person whom it arrives at.
pub data Step { link: Link, arrives_at: Size }

// A chain with the fewest links between two of the web's people, or none if nothing joins them.
// Going from a mask to its wearer takes no step if they're one person, and one if it's shared.
pub fn shortest_chain(web: Web, from: Size, to: Size) -> List<Step>? {
  claim if result is some(steps) {
    every step in steps { web.links.has(step.link) or web.mask_links.has(step.link) }
  }

  links = web.all_links()
  ends: List<(Int, Int)> = links.map(link => (link.from, link.to))
  network = graph.Network.undirected(web.people.size, ends) else panic("links join people")
  path = try network.shortest_path(from, to, List.filled(ends.size, u32(1)))
  List.filled_by(path.edges.size, i => Step {
    link: links[path.edges[i]],
    arrives_at: path.nodes[i + 1],
  })
}
