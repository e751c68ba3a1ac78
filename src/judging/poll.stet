// Takes a quick vote on one suspect, at just the likeliest boundaries between its ends.
import ../fit { Fit, tolerance }
import ../network { Link }
import ./vote { Suspect, Voters, min_lead }

// Returns the positions of the kept links that are tied with a suspect. `fitted` is the fit of all
// the kept links.
pub fn tied_links(voters: Voters, fitted: Fit, suspect: Suspect) -> List<Size> {
  var poll = Poll(layers_along(suspect.link, voters.count, fitted))
  for one in voters.kept { poll.cast(one.link, one.vote(suspect.miss)) }

  // The suspect votes for itself, and so do the others that the same shift would clear.
  for other in voters.suspects {
    miss = if poll.runs_forward(other.link) { other.miss } else { -other.miss }
    if (miss - suspect.miss).abs() <= tolerance * (suspect.variance + other.variance).sqrt() {
      poll.cast(other.link, -1.0)
    }
  }

  undecided = poll.undecided_along(suspect.link)
  voters.kept
    .filter(one => undecided.any(boundary => poll.crosses(one.link, boundary)))
    .map(one => one.at)
}

// Numbers the antennas in layers, from a link's first end to its second, by how far each would
// follow if the ends were pulled apart. The layers part where the graph between the ends is
// weakest. Antennas that no chain joins to the link stay in layer 0, where their links cross no
// boundary.
fn layers_along(link: Link, count: Size, fitted: Fit) -> List<Size> {
  var places = List<Place>()
  for antenna in 0..count {
    if not fitted.joins(antenna, link.first) { continue }
    to_first = fitted.variance(antenna, link.first)
    to_second = fitted.variance(antenna, link.second)
    rounding = fit.precision * (to_first + to_second)
    places.push(Place { antenna, position: to_first - to_second, rounding })
  }

  places.sort_by(place => place.position)
  var layers = List.filled(count, Size(0))
  for at in 1..places.size {
    (before, place) = (places[at - 1], places[at])
    is_apart = place.position - before.position > place.rounding + before.rounding
    layers[place.antenna] = layers[before.antenna] + if is_apart { 1 } else { 0 }
  }

  layers
}

data Place { antenna: Size, position: F64, rounding: F64 }

// The votes against a shift, less those for it. Boundary n lies after layer n, and its lead is the
// sum of `changes` up to n, so a link votes at all the boundaries that it crosses in one go.
type Poll { layers: List<Size>, changes: List<F64> }

fn Poll.new(take layers: List<Size>) -> Poll {
  Poll { changes: List.filled(layers.size, 0.0), layers }
}

fn Poll.span(self, link: Link) -> (Size, Size) {
  (first, second) = (@layers[link.first], @layers[link.second])
  (min(first, second), max(first, second))
}

fn Poll.runs_forward(self, link: Link) -> Bool { @layers[link.first] < @layers[link.second] }

fn Poll.crosses(self, link: Link, boundary: Size) -> Bool {
  (low, high) = @span(link)
  low <= boundary < high
}

fn Poll.cast(edit self, link: Link, vote: F64) {
  (low, high) = @span(link)
  if low == high { return }
  @changes[low] += vote
  @changes[high] -= vote
}

// Returns the boundaries between a link's ends at which the shift wasn't voted down.
fn Poll.undecided_along(self, link: Link) -> List<Size> {
  var undecided = List<Size>(), lead = 0.0
  for boundary, change in @changes {
    lead += change
    if @crosses(link, boundary) and lead < min_lead { undecided.push(boundary) }
  }

  undecided
}
