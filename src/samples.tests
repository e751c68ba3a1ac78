// Small networks for the tests.
import ./network { Link }

pub const count = 7

pub type Node = Int where 0 <= it < count
pub type SmallDelay = Int where -1_000 <= it <= 1_000
pub type SmallUncertainty = Int where 1 <= it <= 30
pub type Exponent = Int where 0 <= it <= 6
pub type Drawn = (Node, Node, SmallDelay, SmallUncertainty)

pub fn link(first: Size, second: Size, delay: Int = 0, uncertainty: Int = 10) -> Link {
  Link { first, second, delay, uncertainty: F64(uncertainty) }
}

// Like the store, this keeps one link for each pair, and none from an antenna to itself.
pub fn links_of(drawn: [Drawn]) -> List<Link> {
  var links = Map<(Int, Int), Link>()
  for (a, b, delay, uncertainty) in drawn {
    if a != b {
      links[(min(a, b), max(a, b))] = link(a, b, delay, uncertainty)
    }
  }

  links.values()
}

// A slow and obvious search.
pub fn are_joined(links: [Link], from: Int, to: Int) -> Bool {
  var reached = Set.of([from])
  for _ in links {
    for one in links {
      if reached.has(one.first) or reached.has(one.second) {
        reached.extend([one.first, one.second])
      }
    }
  }

  reached.has(to)
}

// Every pair of the antennas from `low` up to `high`, all measured as level.
pub fn all_pairs(low: Size, high: Size) -> List<Link> {
  var links = List<Link>()
  for a in low..high {
    for b in a + 1..high { links.push(link(a, b)) }
  }

  links
}
