// Finds whether a fitted difference keeps enough of its precision without any one link.
//
// A new fit for each link would take seconds in a large array. The usual short cut subtracts the
// link's weight from the whole, which leaves only rounding if it's a million times finer than its
// loops. So the other links' weight is built up without it, by the star-mesh transform as in
// fit.stet, and the links share most of that work.
import ./fit { Fit }
import ./network { Link }

// How many times as large an uncertainty may be without one link.
const max_growth = 10.0

pub type CrossCheck { mainstays: List<Mainstay> }

// `fitted` is the fit of just these links, and `loops` has their labels from `network.loop_groups`.
pub fn CrossCheck.new(links: [Link], fitted: Fit, loops: [Int]) -> CrossCheck {
  var dominant = List<Link>(), others = List<Link>()
  for link in links {
    if loops[link.first] != loops[link.second] { continue }
    if dominates(link, fitted) { dominant.push(link) } else { others.push(link) }
  }

  CrossCheck { mainstays: find_mainstays(loops.size, dominant, others) }
}

// Whether the difference between two antennas of one loop group can spare any link. `fitted` is the
// fit that the check was made with.
pub fn CrossCheck.passes(self, fitted: Fit, a: Size, b: Size) -> Bool {
  variance = fitted.variance(a, b)
  @mainstays.all(one => variance + one.sway(a, b).powi(2) <= max_growth.powi(2) * variance)
}

// No difference depends on a link more than that of its own ends, so only a link that they can't
// spare matters. Its leverage is over 99%, and all the links' leverages add up to less than the
// number of antennas, so there's at most about one such link for each antenna.
pub fn dominates(link: Link, fitted: Fit) -> Bool {
  1.0 - fitted.leverage(link) < 1.0 / max_growth.powi(2)
}

// A link that dominates its loops. `others` is the weight that all the other links give to the
// difference between its ends. If its first end were pulled away from its second, each antenna
// would go along by the fraction in `follows`.
pub type Mainstay { pub readonly link: Link, others: F64, follows: List<F64> }

pub fn Mainstay.is_on_no_loop(self) -> Bool { @others == 0.0 }

// How much of a change between the link's ends shows in a difference, from -1 to 1.
pub fn Mainstay.share(self, a: Size, b: Size) -> F64 { @follows[a] - @follows[b] }

// Without this link, the variance of a difference grows by the square of this.
pub fn Mainstay.sway(self, a: Size, b: Size) -> F64 {
  @share(a, b) / (@others * (1.0 + @others * @link.variance())).sqrt()
}

// The standard deviation of the link's residual.
pub fn Mainstay.spread(self) -> F64 { @link.variance() / (@link.variance() + 1.0 / @others).sqrt() }

// Returns one for each of `dominant`, in order.
pub fn find_mainstays(count: Size, dominant: [Link], others: [Link]) -> List<Mainstay> {
  mainstays(Mesh(count).plus(others), dominant)
}

// The mesh has all the links but these.
fn mainstays(take mesh: Mesh, links: [Link]) -> List<Mainstay> {
  decreases links.size

  if links.is_empty() { return [] }

  var stars = List<Star>()
  for antenna in 0..mesh.weights.size {
    if mesh.has(antenna) and not links.any(link => link.ends_at(antenna)) {
      stars.push(mesh.eliminate(antenna))
    }
  }

  var found = if links is [link] {
    [mesh.mainstay(link)]
  } else {
    (left, right) = (links[..links.size / 2], links[links.size / 2..])
    mainstays(mesh.plus(right), left) + mainstays(mesh.plus(left), right)
  }

  for edit one in found {
    for star in reverse stars { one.follows[star.center] = star.mean_of(one.follows) }
  }

  found
}

// The weight between each two antennas. One that's been eliminated has an empty row.
type Mesh { weights: List<List<F64>> }

fn Mesh.new(count: Size) -> Mesh {
  Mesh { weights: List.filled(count, List.filled(count, 0.0)) }
}

fn Mesh.has(self, antenna: Size) -> Bool { not @weights[antenna].is_empty() }

fn Mesh.add(edit self, link: Link) {
  @weights[link.first][link.second] += 1.0 / link.variance()
  @weights[link.second][link.first] += 1.0 / link.variance()
}

fn Mesh.plus(self, links: [Link]) -> Mesh {
  var larger = copy self
  for link in links { larger.add(link) }
  larger
}

// Only the link's ends are left in the mesh.
fn Mesh.mainstay(self, link: Link) -> Mainstay {
  Mainstay {
    link,
    others: @weights[link.first][link.second],
    follows: List.filled_by(@weights.size, antenna => if antenna == link.first {
      1.0
    } else {
      0.0
    }),
  }
}

// An eliminated antenna, and each neighbor's share of its weight.
data Star { center: Size, shares: List<(Size, F64)> }

fn Star.mean_of(self, values: [F64]) -> F64 {
  @shares.sum(((neighbor, share)) => share * values[neighbor])
}

fn Mesh.eliminate(edit self, center: Size) -> Star {
  row = replace(edit @weights[center], [])
  total = row.sum()
  var shares = List<(Size, F64)>()
  for neighbor, weight in row {
    if weight > 0.0 { shares.push((neighbor, weight / total)) }
  }

  for (neighbor, _) in shares {
    edit weights = @weights[neighbor]
    for (other, share) in shares { weights[other] += row[neighbor] * share }
    weights[neighbor] = 0.0
    weights[center] = 0.0
  }

  Star { center, shares }
}
