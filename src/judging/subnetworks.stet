// Divides the links into sets that have no bearing on each other, so that each can be judged alone.
import graph
import ../network { Link }

// `links` goes by each one's position in the whole list. Its antennas are numbered afresh, so
// nothing in it depends on the rest of the network.
pub data Subnetwork { count: Size, links: Map<Size, Link> }

// Two links are together if a chain joins them.
pub fn joined_groups(count: Size, links: [Link]) -> List<Subnetwork> {
  labels = network.chain_groups(count, links)
  divide(links, links.map(link => labels[link.first]))
}

// Two links are together if they're on one loop that passes no antenna twice.
pub fn blocks(count: Size, links: [Link]) -> List<Subnetwork> {
  routes = forest_routes(count, links)
  var together = graph.UnionFind()
  for at, link in links {
    // With the link, the routes to its ends make a loop from where they part.
    (one, other) = (routes[link.first], routes[link.second])
    var fork = 0
    while fork < one.size and other.get(fork) == one[fork] { fork += 1 }
    for on_loop in one[fork..] + other[fork..] { _ = together.union(at, on_loop) }
  }

  divide(links, List.filled_by(links.size, at => Int(together.find(at))))
}

// Returns the positions of the links that lead to each antenna, in a forest of shortest chains.
fn forest_routes(count: Size, links: [Link]) -> List<List<u32>> {
  ends = links.map(link => (Int(link.first), Int(link.second)))
  whole = graph.Network.undirected(count, ends) else panic("each link's ends are antennas")
  roots = Set.of(network.chain_groups(count, links)).keys()
  paths = whole.shortest_paths(roots, List.filled(links.size, u32(1)))
  List.filled_by(count, antenna => paths.path(antenna)?.edges else panic("its group has a root"))
}

fn divide(links: [Link], labels: [Int]) -> List<Subnetwork> {
  List.filled_by(links.size, at => at).group_by(at => labels[at]).map((_, positions) => {
    var numbers = Map<Size, Size>(), renumbered = Map<Size, Link>()
    for at in positions {
      first = numbers.get_or_insert(links[at].first, numbers.size)
      second = numbers.get_or_insert(links[at].second, numbers.size)
      renumbered[at] = Link { ..links[at], first, second }
    }

    Subnetwork { count: numbers.size, links: renumbered }
  })
}
