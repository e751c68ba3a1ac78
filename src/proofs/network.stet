// Turns facts about splits, which are easy to prove of the code, into chains.
//
// Each proof marks the antennas that have the chains that it wants, and shows that no link runs
// from a marked antenna to an unmarked one. That's a split, so it can't part the two antennas.
part of network

pub proof fn chain_stays_on_one_side(links: [Link], sides: [Int], path: [Int]) {
  require is_split(links, sides) and is_chain(links, path) and path.size > 0

  claim sides.get(path[0]) == sides.get(path[path.size - 1])

  if path.size > 1 { chain_stays_on_one_side(links, sides, path[..path.size - 1]) }
}

pub proof fn one_label_means_a_chain(links: [Link], labels: [Int], from: Int, to: Int) {
  require labels_chains(links, labels) and labels.size <= 1 << 48
  require 0 <= from < labels.size and 0 <= to < labels.size

  claim (labels[from] == labels[to]) == has_chain(links, from, to)

  prove every chain: Chain {
    if runs(links, chain.antennas, from, to) { labels[from] == labels[to] }
  } by {
    chain_stays_on_one_side(links, labels, chain.antennas)
  }

  marks = range_list(0, labels.size).map(end => if has_chain(links, from, end) { 1 } else { 0 })
  prove runs(links, Chain { antennas: [from] }.antennas, from, from)
  prove marks[from] == 1
  prove every link in links { marks[link.first] == marks[link.second] } by {
    chain_goes_on(links, from, link.first, link.second)
    chain_goes_on(links, from, link.second, link.first)
  }

  prove is_split(links, marks)
  prove marks[labels[from]] == marks[from] and marks[labels[to]] == marks[to]
}

proof fn chain_goes_on(links: [Link], from: Int, end: Int, next: Int) {
  require is_linked(links, end, next)

  claim if has_chain(links, from, end) { has_chain(links, from, next) }

  prove every chain: Chain {
    if runs(links, chain.antennas, from, end) { has_chain(links, from, next) }
  } by {
    prove runs(links, Chain { antennas: chain.antennas + [next] }.antennas, from, next)
  }
}
