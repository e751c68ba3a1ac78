// Turns facts about splits, which are easy to prove of the code, into chains.
//
// Each proof marks the antennas that have the chains that it wants, and shows that no link runs
// from a marked antenna to an unmarked one. That's a split, so it can't part the two antennas.
part of network

pub proof fn chain_stays_on_one_side(links: [Link], sides: [Int], path: [Int]) {
  require is_split(links, sides) and is_chain(links, path) and path.size > 0

  claim sides.get(path[0]) == sides.get(path[path.size - 1])

  if path.size > 1 { chain_stays_on_one_side(links, sides, path[..path.size - 1]) }
}

pub proof fn one_label_means_a_chain(links: [Link], labels: [Int], from: Int, to: Int) {
  require labels_chains(links, labels) and labels.size <= 1 << 48
  require 0 <= from < labels.size and 0 <= to < labels.size

  claim (labels[from] == labels[to]) == has_chain(links, from, to)

  prove every chain: Chain {
    if runs(links, chain.antennas, from, to) { labels[from] == labels[to] }
  } by {
    chain_stays_on_one_side(links, labels, chain.antennas)
  }

  marks = range_list(0, labels.size).map(end => if has_chain(links, from, end) { 1 } else { 0 })
  prove runs(links, Chain { antennas: [from] }.antennas, from, from)
  prove every link in links { marks[link.first] == marks[link.second] } by {
    // A chain that reaches either end of a link goes on to the other.
    chain_goes_on(links, from, link.first, link.second)
    chain_goes_on(links, from, link.second, link.first)
  }
}

proof fn chain_goes_on(links: [Link], from: Int, end: Int, next: Int) {
  require is_linked(links, end, next)

  claim if has_chain(links, from, end) { has_chain(links, from, next) }

  prove every chain: Chain {
    if runs(links, chain.antennas, from, end) { has_chain(links, from, next) }
  } by {
    prove runs(links, Chain { antennas: chain.antennas + [next] }.antennas, from, next)
  }
}

// ## Two chains

// Like `is_split`, but the pair of `a` and `b` may cross.
spec fn is_split_but_for(links: [Link], sides: [Int], a: Int, b: Int) -> Bool {
  every link in links {
    link.first < sides.size
      and link.second < sides.size
      and (sides[link.first] == sides[link.second] or is_same_pair(link.first, link.second, a, b))
  }
}

// The other links join `a` and `b` too.
spec fn is_on_loop(links: [Link], count: Int, a: Int, b: Int) -> Bool {
  every sides: [Int] {
    if sides.size == count and is_split_but_for(links, sides, a, b) { sides.get(a) == sides.get(b) }
  }
}

spec fn avoids(path: [Int], a: Int, b: Int) -> Bool {
  every at in 1..path.size { not is_same_pair(path[at - 1], path[at], a, b) }
}

// Menger's theorem for two chains: they reach as far as a chain of links that are all on loops.
proof fn loops_give_two_chains(links: [Link], on_loops: [Link], labels: [Int], from: Int, to: Int) {
  require labels_chains(on_loops, labels) and labels.size <= 1 << 48
  require every link in links { link.first < labels.size and link.second < labels.size }
  require every link in on_loops {
    is_linked(links, link.first, link.second)
      and is_on_loop(links, labels.size, link.first, link.second)
  }

  require 0 <= from < labels.size and 0 <= to < labels.size and labels[from] == labels[to]

  claim has_two_chains(links, from, to)

  marks =
    range_list(0, labels.size).map(end => if has_two_chains(links, from, end) { 1 } else { 0 })
  found_two_chains(links, [from], [from], from, from)
  prove every link in on_loops { marks[link.first] == marks[link.second] } by {
    // A mark passes along a link in either direction.
    two_chains_go_on(links, labels.size, from, link.first, link.second)
    two_chains_go_on(links, labels.size, from, link.second, link.first)
  }
}

proof fn found_two_chains(links: [Link], one: [Int], other: [Int], from: Int, to: Int) {
  require are_two_chains(links, one, other, from, to)

  claim has_two_chains(links, from, to)
}

// If two chains reach `end`, and its link to `next` is on a loop, then two reach `next`.
proof fn two_chains_go_on(links: [Link], count: Int, from: Int, end: Int, next: Int) {
  require count <= 1 << 48 and every link in links { link.first < count and link.second < count }
  require is_linked(links, end, next) and is_on_loop(links, count, end, next)

  claim if has_two_chains(links, from, end) { has_two_chains(links, from, next) }

  prove every one: Chain {
    every other: Chain {
      if are_two_chains(links, one.antennas, other.antennas, from, end) {
        has_two_chains(links, from, next)
      }
    }
  } by {
    these_two_go_on(links, count, one.antennas, other.antennas, from, end, next)
  }
}

// Cuts a path off where it first meets `a` or `b`, so that it doesn't use their link.
spec fn up_to_either(path: [Int], a: Int, b: Int) -> [Int] {
  path[..(path.find_where(antenna => antenna == a or antenna == b) else path.size - 1) + 1]
}

proof fn these_two_go_on(
  links: [Link],
  count: Int,
  one: [Int],
  other: [Int],
  from: Int,
  end: Int,
  next: Int,
) {
  require count <= 1 << 48 and every link in links { link.first < count and link.second < count }
  require is_linked(links, end, next) and is_on_loop(links, count, end, next)
  require are_two_chains(links, one, other, from, end)

  claim has_two_chains(links, from, next)

  (short, other_short) = (up_to_either(one, end, next), up_to_either(other, end, next))
  if short[short.size - 1] == next {
    other_takes_the_link(links, short, other, from, end, next)
  } else if other_short[other_short.size - 1] == next {
    other_takes_the_link(links, other_short, one, from, end, next)
  } else {
    one_goes_round_the_loop(links, count, short, other_short, from, end, next)
  }
}

proof fn other_takes_the_link(
  links: [Link],
  one: [Int],
  other: [Int],
  from: Int,
  end: Int,
  next: Int,
) {
  require runs(links, one, from, next)
    and runs(links, other, from, end)
    and share_no_link(one, other)
  require is_linked(links, end, next) and avoids(one, end, next)

  claim has_two_chains(links, from, next)

  // The two chains are `one`, and `other` with the link added.
  prove runs(links, other + [next], from, next) and share_no_link(one, other + [next])
}

// A detour leaves one of the two chains free, and the link from `end` to `next`.
spec fn is_detour(path: [Int], one: [Int], other: [Int], end: Int, next: Int) -> Bool {
  avoids(path, end, next) and (share_no_link(path, one) or share_no_link(path, other))
}

spec fn has_detour(
  links: [Link],
  one: [Int],
  other: [Int],
  from: Int,
  end: Int,
  next: Int,
  to: Int,
) -> Bool {
  any path: Chain {
    runs(links, path.antennas, from, to) and is_detour(path.antennas, one, other, end, next)
  }
}

proof fn one_goes_round_the_loop(
  links: [Link],
  count: Int,
  one: [Int],
  other: [Int],
  from: Int,
  end: Int,
  next: Int,
) {
  require count <= 1 << 48 and every link in links { link.first < count and link.second < count }
  require is_linked(links, end, next) and is_on_loop(links, count, end, next)
  require are_two_chains(links, one, other, from, end)
    and avoids(one, end, next)
    and avoids(other, end, next)

  claim has_two_chains(links, from, next)

  marks = range_list(0, count)
    .map(to => if has_detour(links, one, other, from, end, next, to) { 1 } else { 0 })

  // `one` is itself a detour to `end`, so the marks spread from there round the loop to `next`.
  a_start_is_a_detour(links, one, other, from, end, next, one.size - 1)
  prove every link in links {
    if not is_same_pair(link.first, link.second, end, next) {
      marks[link.first] == marks[link.second]
    }
  } by {
    detour_goes_on(links, one, other, from, end, next, link.first, link.second)
    detour_goes_on(links, one, other, from, end, next, link.second, link.first)
  }

  prove is_split_but_for(links, marks, end, next)
  prove every path: Chain {
    if runs(links, path.antennas, from, next) and is_detour(path.antennas, one, other, end, next) {
      has_two_chains(links, from, next)
    }
  } by {
    free = if share_no_link(path.antennas, one) { one } else { other }
    other_takes_the_link(links, path.antennas, free, from, end, next)
  }
}

proof fn a_start_is_a_detour(
  links: [Link],
  one: [Int],
  other: [Int],
  from: Int,
  end: Int,
  next: Int,
  at: Int,
) {
  require are_two_chains(links, one, other, from, end)
    and avoids(one, end, next)
    and avoids(other, end, next)

  claim if 0 <= at < one.size { has_detour(links, one, other, from, end, next, one[at]) }
  claim if 0 <= at < other.size { has_detour(links, one, other, from, end, next, other[at]) }

  if 0 <= at < one.size {
    path = Chain { antennas: one[..at + 1] }
    prove runs(links, path.antennas, from, one[at])
      and share_no_link(path.antennas, other)
      and avoids(path.antennas, end, next)
  }

  if 0 <= at < other.size {
    path = Chain { antennas: other[..at + 1] }
    prove runs(links, path.antennas, from, other[at])
      and share_no_link(path.antennas, one)
      and avoids(path.antennas, end, next)
  }
}

// A detour that meets either chain can start again as that chain. Elsewhere it just goes on.
proof fn detour_goes_on(
  links: [Link],
  one: [Int],
  other: [Int],
  from: Int,
  end: Int,
  next: Int,
  here: Int,
  there: Int,
) {
  require are_two_chains(links, one, other, from, end)
    and avoids(one, end, next)
    and avoids(other, end, next)
  require is_linked(links, here, there) and not is_same_pair(here, there, end, next)

  claim if has_detour(links, one, other, from, end, next, here) {
    has_detour(links, one, other, from, end, next, there)
  }

  if (one.find(there) else other.find(there)) is some(at) {
    a_start_is_a_detour(links, one, other, from, end, next, at)
  } else {
    prove every path: Chain {
      if runs(links, path.antennas, from, here)
          and is_detour(path.antennas, one, other, end, next) {
        has_detour(links, one, other, from, end, next, there)
      }
    } by {
      longer = Chain { antennas: path.antennas + [there] }
      prove runs(links, longer.antennas, from, there)
      prove is_detour(longer.antennas, one, other, end, next)
    }
  }
}
