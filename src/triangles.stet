// Adds up the delays around three antennas that have all been measured against each other.
import ./network { Link }

// Each link is at [first][second], and as its other end sees it at [second][first].
pub type Triangles { between: List<List<Link?>> }

pub fn Triangles.new(count: Size, links: [Link]) -> Triangles {
  var between = List.filled(count, List<Link?>.filled(count, none))
  for link in links {
    between[link.first][link.second] = link
    between[link.second][link.first] = Link {
      ..link,
      first: link.second,
      second: link.first,
      delay: -link.delay,
    }
  }

  Triangles { between }
}

// `gap` is what the three delays fail to cancel by, without its sign, and `deviation` is the
// standard deviation of that.
pub data Triangle { gap: F64, deviation: F64 }

// Returns none unless the third antenna was measured against both of the link's ends.
pub fn Triangles.through(self, link: Link, third: Size) -> Triangle? {
  direct = try @between[link.first][third]
  onward = try @between[link.second][third]
  Triangle {
    gap: F64(link.delay + onward.delay - direct.delay).abs(),
    deviation: (link.variance() + onward.variance() + direct.variance()).sqrt(),
  }
}
