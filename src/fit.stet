// The weighted least-squares fit of an offset to each antenna.
//
// Antennas are eliminated one at a time: each two links that meet at one become a direct link (the
// star-mesh transform). Weights are only ever added, so unlike a matrix inverse, this stays
// accurate when some links are a million times more precise than others.
import ./network { Link }

// A bound on the relative rounding error of a variance.
pub const precision = 1e-13

// In standard deviations. An honest link is this far out once in two million.
pub const tolerance = 5.0

// A number for each pair of antennas, at [higher][lower].
type PairTable = List<List<F64>>

// An antenna's offset is `whole` + `rest`. Keeping the large part in an integer saves the floats'
// digits for what fails to cancel around loops.
pub type Fit { groups: List<Int>, whole: List<Int>, rest: List<F64>, variances: PairTable }

pub fn Fit.new(count: Size, links: [Link]) -> Fit {
  whole = network.forest_offsets(count, links)
  var mesh = Mesh { weights: zeros(count), pulls: zeros(count) }
  for link in links { mesh.add(link, left_over(link, whole)) }
  for antenna in reverse 0..count { mesh.eliminate(antenna) }

  groups = network.chain_groups(count, links)
  Fit { groups, whole, rest: mesh.offsets(), variances: mesh.variances() }
}

pub fn Fit.without(count: Size, links: [Link], is_left_out: [Bool]) -> Fit {
  claim identical(result, Fit(count, remaining(links, is_left_out)))

  var kept = List<Link>()
  for at, link in links {
    if not is_left_out[at] { kept.push(link) }
  }

  Fit(count, kept)
}

spec fn remaining(links: [Link], is_left_out: [Bool]) -> [Link] {
  range_list(0, links.size).filter(at => is_left_out.get(at) == false).map(at => links[at])
}

// To the nearest picosecond. Only differences within a chain group have a meaning.
pub fn Fit.offset(self, antenna: Size) -> Int {
  @whole[antenna] + (@rest[antenna].round().to_int() else panic("no offset exceeds a chain's sum"))
}

// How much later the first antenna is than the second, unrounded.
pub fn Fit.difference(self, a: Size, b: Size) -> F64 {
  F64(@whole[a] - @whole[b]) + (@rest[a] - @rest[b])
}

// The measured delay, less the fitted one.
pub fn Fit.residual(self, link: Link) -> F64 {
  left_over(link, @whole) - (@rest[link.first] - @rest[link.second])
}

pub fn Fit.joins(self, a: Size, b: Size) -> Bool { @groups[a] == @groups[b] }

// The variance of the fitted difference between two antennas.
pub fn Fit.variance(self, a: Size, b: Size) -> F64 {
  require @joins(a, b)

  if a == b { 0.0 } else { @variances[max(a, b)][min(a, b)] }
}

// The covariance of the fitted differences between the ends of two links. A chain has to join the
// ends of each.
pub fn Fit.covariance(self, one: Link, other: Link) -> F64 {
  if not @joins(one.first, other.first) { return 0.0 }
  across = @variance(one.first, other.second) + @variance(one.second, other.first)
  along = @variance(one.first, other.first) + @variance(one.second, other.second)
  (across - along) / 2.0
}

// How much of the fitted difference between a link's ends comes from its own reading, which is all
// of it, or 1, if it's on no loop. The fit has to have been made with it.
pub fn Fit.leverage(self, link: Link) -> F64 {
  @variance(link.first, link.second) / link.variance()
}

// Whether the loops fail that a link would close. The fit has to have been made without it.
pub fn Fit.contradicts(self, link: Link) -> Bool {
  // NOTES.md sets the limit at five standard deviations, of the link and the others together.
  claim result
    == (@residual(link).abs()
      > 5.0 * (link.uncertainty * link.uncertainty + @variance(link.first, link.second)).sqrt())

  variance = link.variance() + @variance(link.first, link.second)
  @residual(link).abs() > tolerance * variance.sqrt()
}

fn left_over(link: Link, offsets: [Int]) -> F64 {
  F64(link.delay - (offsets[link.first] - offsets[link.second]))
}

fn zeros(count: Size) -> PairTable { List.filled_by(count, size => List.filled(size, 0.0)) }

// A pair's pull is its weight times the delay of its higher antenna behind its lower one.
type Mesh { weights: PairTable, pulls: PairTable }

fn Mesh.add(edit self, link: Link, delay: F64) {
  (high, low) = (max(link.first, link.second), min(link.first, link.second))
  weight = 1.0 / link.variance()
  @weights[high][low] += weight
  @pulls[high][low] += if link.first == high { weight * delay } else { -weight * delay }
}

// The higher antennas have been eliminated already. This one's own row is left as it is.
fn Mesh.eliminate(edit self, antenna: Size) {
  weights = copy @weights[antenna]
  pulls = copy @pulls[antenna]
  total = weights.sum()
  for neighbor, weight in weights {
    if weight == 0.0 { continue }
    add_scaled(edit @weights[neighbor], weights[..neighbor], weight / total)
    add_scaled(edit @pulls[neighbor], pulls[..neighbor], weight / total)
    add_scaled(edit @pulls[neighbor], weights[..neighbor], -pulls[neighbor] / total)
  }
}

// After elimination, an antenna lies at the weighted mean of where its lower neighbors put it. The
// lowest of each chain group has none, and stays at zero.
fn Mesh.offsets(self) -> List<F64> {
  var offsets = List<F64>()
  for antenna, weights in @weights {
    total = weights.sum()
    pull = dot(weights, offsets) + @pulls[antenna].sum()
    offsets.push(if total == 0.0 { 0.0 } else { pull / total })
  }

  offsets
}

// An antenna's error is that of its neighbors' mean, plus an independent one of variance 1 / total.
fn Mesh.variances(self) -> PairTable {
  var variances = zeros(@weights.size)
  for antenna, weights in @weights {
    total = weights.sum()
    if total == 0.0 { continue }

    shares = weights.map(weight => weight / total)
    to_neighbors = symmetric_product(variances[..antenna], shares)
    among_neighbors = dot(shares, to_neighbors) / 2.0
    variances[antenna] = to_neighbors.map(mean => mean - among_neighbors + 1.0 / total)
  }

  variances
}

// Multiplies by the symmetric matrix that has these rows below a diagonal of zeros.
fn symmetric_product(rows: [List<F64>], vector: [F64]) -> List<F64> {
  var product = List.filled(vector.size, 0.0)
  for at, row in rows {
    product[at] += dot(row, vector[..at])
    add_scaled(edit product[..at], row, vector[at])
  }

  product
}

fn add_scaled(edit sums: [F64], terms: [F64], scale: F64) {
  require sums.size == terms.size

  for at in 0..sums.size { sums[at] += scale * terms[at] }
}

fn dot(left: [F64], right: [F64]) -> F64 {
  require left.size == right.size

  var sum = 0.0
  for at in 0..left.size { sum += left[at] * right[at] }
  sum
}
