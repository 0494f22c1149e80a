// Finds how two people are connected.
import graph
import ./web { Link, Web, belief_of }

// One link of a chain, and the position of the person whom it arrives at.
pub data Step { link: Link, arrives_at: Size }

// A chain with the fewest links between two of the web's people, or none if nothing joins them.
// Going from a mask to its wearer takes no step if they're one person, and one if it's shared.
// It goes through the past only if what still stands won't do.
pub fn shortest_chain(web: Web, from: Size, to: Size) -> List<Step>? {
  claim if result is some(steps) {
    every step in steps {
      if step.link.ending is none {
        (web.relationships.has(step.link) or web.mask_links.has(step.link))
          and web.standing.has(belief_of(step.link))
      } else {
        web.ended.has(belief_of(step.link))
      }
    }
  }

  chain_along(web.standing_links(), web.people.size, from, to)
    else chain_along(web.standing_links() + web.past_links(), web.people.size, from, to)
}

fn chain_along(links: [Link], people_count: Size, from: Size, to: Size) -> List<Step>? {
  claim if result is some(steps) {
    every step in steps { links.has(step.link) }
  }

  ends: List<(Int, Int)> = links.map(link => (link.from, link.to))
  network = graph.Network.undirected(people_count, ends) else panic("links join people")

  // An ended link costs a little more. That settles a tie, and can never add up to a whole step.
  costs = links.map(link => u32(if link.has_ended() { people_count + 1 } else { people_count }))
  path = try network.shortest_path(from, to, costs)
  List.filled_by(path.edges.size, i => Step {
    link: links[path.edges[i]],
    arrives_at: path.nodes[i + 1],
  })
}
