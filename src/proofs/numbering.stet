// Carries chains between the graph, whose antennas have numbers, and the measurements, where they
// have names.
part of numbering

// Each antenna's number is its place in the Map, so no two have the same.
spec fn is_numbering(numbers: Map<Antenna, Size>) -> Bool {
  every at, entry in numbers.entry_list() { entry.value == at }
}

spec fn has_ends_of(link: Link, measured: Measurement, numbers: Map<Antenna, Size>) -> Bool {
  numbers.get(measured.first) == link.first and numbers.get(measured.second) == link.second
}

spec fn come_from(links: [Link], measurements: [Measurement], numbers: Map<Antenna, Size>) -> Bool {
  every link in links {
    any measured in measurements { has_ends_of(link, measured, numbers) }
  }
}

spec fn names_along(path: [Int], numbers: Map<Antenna, Size>) -> [Antenna] {
  path.map(number => numbers.entry_list().get(number)?.key else "-")
}

proof fn a_chain_has_names(
  links: [Link],
  measurements: [Measurement],
  numbers: Map<Antenna, Size>,
  path: [Int],
  from: Antenna,
  to: Antenna,
) {
  require is_numbering(numbers) and come_from(links, measurements, numbers)
  require numbers.get(from) is some(start)
    and numbers.get(to) is some(end)
    and network.runs(links, path, start, end)

  claim measurement.runs(measurements, names_along(path, numbers), from, to)
  claim every at, name in names_along(path, numbers) {
    numbers.get(name) is some(n) and n == path[at]
  }
}

pub spec fn have_one_label(
  numbers: Map<Antenna, Size>,
  labels: [Int],
  from: Antenna,
  to: Antenna,
) -> Bool {
  if from == to { return true }
  start = numbers.get(from) else return false
  end = numbers.get(to) else return false
  labels.get(start) == labels.get(end)
}

proof fn a_route_keeps_its_label(
  measurements: [Measurement],
  numbers: Map<Antenna, Size>,
  links: [Link],
  labels: [Int],
  route: [Antenna],
  from: Antenna,
  to: Antenna,
) {
  require is_graph_of(measurements, numbers, links) and network.is_split(links, labels)
  require measurement.runs(measurements, route, from, to)

  claim have_one_label(numbers, labels, from, to)

  if route.size > 1 {
    (shorter, last_but_one) = (route[..route.size - 1], route[route.size - 2])
    a_route_keeps_its_label(measurements, numbers, links, labels, shorter, from, last_but_one)
  }
}

pub proof fn labels_follow_the_measurements(
  measurements: [Measurement],
  numbers: Map<Antenna, Size>,
  links: [Link],
  labels: [Int],
  from: Antenna,
  to: Antenna,
) {
  require is_graph_of(measurements, numbers, links)
  require labels.size == numbers.size <= 1 << 48 and network.labels_chains(links, labels)

  claim have_one_label(numbers, labels, from, to) == measurement.has_chain(measurements, from, to)

  prove every route: Route {
    if measurement.runs(measurements, route.antennas, from, to) {
      have_one_label(numbers, labels, from, to)
    }
  } by {
    a_route_keeps_its_label(measurements, numbers, links, labels, route.antennas, from, to)
  }

  if from == to {
    prove measurement.runs(measurements, Route { antennas: [from] }.antennas, from, to)
  } else if numbers.get(from) is some(start) and numbers.get(to) is some(end) {
    network.one_label_means_a_chain(links, labels, start, end)
    prove every chain: network.Chain {
      if network.runs(links, chain.antennas, start, end) {
        measurement.has_chain(measurements, from, to)
      }
    } by {
      a_chain_has_names(links, measurements, numbers, chain.antennas, from, to)
    }
  }
}

pub proof fn two_chains_have_names(
  measurements: [Measurement],
  numbers: Map<Antenna, Size>,
  links: [Link],
  from: Antenna,
  to: Antenna,
) {
  require is_graph_of(measurements, numbers, links)

  claim if numbers.get(from) is some(start)
      and numbers.get(to) is some(end)
      and network.has_two_chains(links, start, end) {
    measurement.has_two_chains(measurements, from, to)
  }

  if numbers.get(from) is some(start) and numbers.get(to) is some(end) {
    prove every one: network.Chain {
      every other: network.Chain {
        if network.are_two_chains(links, one.antennas, other.antennas, start, end) {
          measurement.has_two_chains(measurements, from, to)
        }
      }
    } by {
      a_chain_has_names(links, measurements, numbers, one.antennas, from, to)
      a_chain_has_names(links, measurements, numbers, other.antennas, from, to)
      route = Route { antennas: names_along(one.antennas, numbers) }
      other_route = Route { antennas: names_along(other.antennas, numbers) }
      prove measurement.share_no_pair(route.antennas, other_route.antennas)
    }
  }
}
