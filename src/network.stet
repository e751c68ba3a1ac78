// The measurement graph. Its antennas are numbered from 0 to `count` - 1.
part proofs/network

import graph

// The first antenna's signal arrives `delay` later than the second's. Both times are in
// picoseconds.
pub data Link { first: Size, second: Size, delay: Int, uncertainty: F64 }

pub fn Link.ends_at(self, antenna: Size) -> Bool { @first == antenna or @second == antenna }
pub fn Link.variance(self) -> F64 { @uncertainty * @uncertainty }

pub spec fn is_same_pair(a: Int, b: Int, c: Int, d: Int) -> Bool {
  (a == c and b == d) or (a == d and b == c)
}

pub spec fn is_linked(links: [Link], a: Int, b: Int) -> Bool {
  any link in links { is_same_pair(link.first, link.second, a, b) }
}

// Each antenna in `path` was measured against the one before it.
pub spec fn is_chain(links: [Link], path: [Int]) -> Bool {
  every at in 1..path.size { is_linked(links, path[at - 1], path[at]) }
}

pub spec fn runs(links: [Link], path: [Int], from: Int, to: Int) -> Bool {
  path.size > 0 and path[0] == from and path[path.size - 1] == to and is_chain(links, path)
}

// A path of any length.
pub spec data Chain { antennas: List<Int> }

pub spec fn has_chain(links: [Link], from: Int, to: Int) -> Bool {
  any chain: Chain { runs(links, chain.antennas, from, to) }
}

pub spec fn share_no_link(one: [Int], other: [Int]) -> Bool {
  every i in 1..one.size {
    every j in 1..other.size { not is_same_pair(one[i - 1], one[i], other[j - 1], other[j]) }
  }
}

pub spec fn are_two_chains(links: [Link], one: [Int], other: [Int], from: Int, to: Int) -> Bool {
  runs(links, one, from, to) and runs(links, other, from, to) and share_no_link(one, other)
}

pub spec fn has_two_chains(links: [Link], from: Int, to: Int) -> Bool {
  any one: Chain {
    any other: Chain {
      are_two_chains(links, one.antennas, other.antennas, from, to)
    }
  }
}

// No link runs between antennas on different sides. Two antennas have no chain between them exactly
// when some such split parts them.
pub spec fn is_split(links: [Link], sides: [Int]) -> Bool {
  every link in links {
    link.first < sides.size and link.second < sides.size and sides[link.first] == sides[link.second]
  }
}

// Each antenna's label is the number of an antenna that no split parts it from.
spec fn labels_are_joined(links: [Link], labels: [Int]) -> Bool {
  (every label in labels { 0 <= label < labels.size }) and every sides: [Int] {
    if sides.size == labels.size and is_split(links, sides) {
      every antenna in 0..labels.size { sides[labels[antenna]] == sides[antenna] }
    }
  }
}

// Two antennas have the same label exactly when a chain of links joins them.
pub spec fn labels_chains(links: [Link], labels: [Int]) -> Bool {
  is_split(links, labels) and labels_are_joined(links, labels)
}

pub fn chain_groups(count: Size, links: [Link]) -> List<Int> {
  claim result.size == count and labels_chains(links, result)

  var labels = List.filled_by(count, antenna => Int(antenna))
  for at, link in links {
    // Each link so far has one label at both ends, and labels have only ever merged along a link.
    invariant labels.size == count
      and is_split(links[..at], labels)
      and labels_are_joined(links, labels)

    (kept, merged) = (labels[link.first], labels[link.second])
    if kept != merged {
      labels = labels.map(label => if label == merged { kept } else { label })
    }
  }

  labels
}

// Two chains that share no link join any two antennas that have the same label.
pub spec fn labels_loops(links: [Link], labels: [Int]) -> Bool {
  every from in 0..labels.size {
    every to in 0..labels.size {
      if labels[from] == labels[to] { has_two_chains(links, from, to) }
    }
  }
}

// Labels the antennas, so that two have the same label exactly when they'd still be joined without
// any one link. Every link between them is then on a loop that checks it.
pub fn loop_groups(count: Size, links: [Link]) -> List<Int> {
  require links.all(link => link.first < count and link.second < count)

  claim result.size == count and labels_loops(links, result)

  // A second forest covers each gap that any of the other links would, and is much smaller.
  (forest, others) = split_off_forest(links)
  (spares, _) = split_off_forest(others)
  both = forest + spares

  on_loops = forest.filter(link => are_joined_without(link, both))
  labels = chain_groups(count, on_loops)
  prove every from in 0..count {
    every to in 0..count {
      if labels[from] == labels[to] { has_two_chains(links, from, to) }
    }
  } by {
    loops_give_two_chains(links, on_loops, labels, from, to)
  }

  labels
}

// Whether the other pairs join a link's ends.
fn are_joined_without(link: Link, links: [Link]) -> Bool {
  claim every sides: [Int] {
    if result
        and link.first < sides.size
        and link.second < sides.size
        and is_split_but_for(links, sides, link.first, link.second) {
      sides[link.first] == sides[link.second]
    }
  }

  var joined = graph.UnionFind()
  for other in links {
    invariant every sides: [Int] {
      if is_split_but_for(links, sides, link.first, link.second) {
        every antenna in 0..sides.size {
          sides.get(joined.smallest_in_set(antenna)) == sides[antenna]
        }
      }
    }

    if not (other.ends_at(link.first) and other.ends_at(link.second)) {
      _ = joined.union(other.first, other.second)
    }
  }

  joined.find(link.first) == joined.find(link.second)
}

// Returns a spanning forest, and the other links, each of which closes a loop in it.
fn split_off_forest(links: [Link]) -> (List<Link>, List<Link>) {
  claim (every link in result.0 { is_linked(links, link.first, link.second) })
    and every link in result.1 { is_linked(links, link.first, link.second) }

  var joined = graph.UnionFind(), forest = List<Link>(), others = List<Link>()
  for link in links {
    if joined.union(link.first, link.second) { forest.push(link) } else { others.push(link) }
  }

  (forest, others)
}

// Returns offsets that agree exactly with a spanning forest. What any other link misses them by is
// the sum of the delays around the loop that it closes.
pub fn forest_offsets(count: Size, links: [Link]) -> List<Int> {
  var labels = List.filled_by(count, antenna => antenna), offsets = List.filled(count, 0)
  for link in links {
    (kept, merged) = (labels[link.first], labels[link.second])
    if kept == merged { continue }

    shift = offsets[link.first] - offsets[link.second] - link.delay
    for antenna in 0..count {
      if labels[antenna] == merged {
        labels[antenna] = kept
        offsets[antenna] += shift
      }
    }
  }

  offsets
}
