// What an observation's reported uncertainties are multiplied by, since agents may understate them.
import ./network { Link }
import ./triangles { Triangles }

pub type Tenths = Decimal(1)
pub type Factor = Tenths where 1 <= it <= 20

// `auto` takes its factor from how far the triangles are from closing.
pub type Scale = fixed(Factor) | auto

// A triangle that misses by more standard deviations than this has a fault, and isn't counted.
const max_miss = 50.0

const min_triangles = 10

pub fn parse(word: Str) -> Scale? {
  if word == "auto" { return :auto }
  :fixed(try Factor.of(try Tenths.read(word)))
}

// The links have their uncertainties as reported.
pub fn Scale.factor(self, count: Size, links: [Link]) -> Factor {
  match self {
    :fixed(factor) => factor
    :auto => median_factor(tally_triangles(count, links))
  }
}

pub fn scaled(link: Link, factor: Factor) -> Link {
  Link { ..link, uncertainty: link.uncertainty * F64(factor.units) / 10.0 }
}

// How many triangles call for each factor, in tenths. A larger miss never calls for a smaller
// factor, so the median factor is the median miss's, and millions of misses needn't be kept.
type Tally = [Int; 201]

fn tally_triangles(count: Size, links: [Link]) -> Tally {
  triangles = Triangles(count, links)
  var tally: Tally = [0; 201]
  for link in links {
    // Each triangle is counted from the link between its two lower antennas.
    for third in max(link.first, link.second) + 1..count {
      triangle = triangles.through(link, third) else continue
      miss = triangle.gap / triangle.deviation
      if miss <= max_miss { tally[factor_for(miss).units] += 1 }
    }
  }

  tally
}

// If the uncertainties are right, the median miss is about two thirds.
fn factor_for(miss: F64) -> Factor { Tenths.units((15.0 * miss).round().to_int_clamped(10, 200)) }

// Of two middle ones, it's the lower.
fn median_factor(tally: Tally) -> Factor {
  total = tally.sum()
  if total < min_triangles { return 1 }

  var so_far = 0
  for tenths, triangles in tally {
    so_far += triangles
    if 2 * so_far >= total { return Tenths.units(tenths) }
  }

  panic("the whole tally is at least half of it")
}
