// Carries chains between the graph, whose antennas have numbers, and the measurements, where they
// have names.
part of solution

// Each antenna's number is its place in the Map, so no two have the same.
spec fn is_numbering(numbers: Map<Antenna, Size>) -> Bool {
  every at, entry in numbers.entry_list() { entry.value == at }
}

spec fn has_ends_of(link: Link, measured: Measurement, numbers: Map<Antenna, Size>) -> Bool {
  numbers.get(measured.first) == link.first and numbers.get(measured.second) == link.second
}

spec fn come_from(links: [Link], measurements: [Measurement], numbers: Map<Antenna, Size>) -> Bool {
  every link in links {
    any measured in measurements { has_ends_of(link, measured, numbers) }
  }
}

spec fn names_along(path: [Int], numbers: Map<Antenna, Size>) -> [Antenna] {
  path.map(number => numbers.entry_list().get(number)?.key else "-")
}

proof fn a_chain_has_names(
  links: [Link],
  measurements: [Measurement],
  numbers: Map<Antenna, Size>,
  path: [Int],
  from: Antenna,
  to: Antenna,
) {
  require is_numbering(numbers) and come_from(links, measurements, numbers)
  require numbers.get(from) is some(start)
    and numbers.get(to) is some(end)
    and network.runs(links, path, start, end)

  claim measurement.runs(measurements, names_along(path, numbers), from, to)
  claim every at, name in names_along(path, numbers) {
    numbers.get(name) is some(n) and n == path[at]
  }
}

proof fn a_route_stays_on_one_side(
  solution: Solution,
  route: [Antenna],
  from: Antenna,
  to: Antenna,
) {
  require measurement.runs(solution.measurements, route, from, to)

  claim solution.has_correction(from, to)

  if route.size > 1 {
    a_route_stays_on_one_side(solution, route[..route.size - 1], from, route[route.size - 2])
  }
}

proof fn labels_follow_the_measurements(solution: Solution, from: Antenna, to: Antenna) {
  claim solution.has_correction(from, to) == measurement.has_chain(solution.measurements, from, to)

  Solution { measurements, links, numbers, chains, .. } = solution
  prove every route: Route {
    if measurement.runs(measurements, route.antennas, from, to) {
      solution.has_correction(from, to)
    }
  } by {
    a_route_stays_on_one_side(solution, route.antennas, from, to)
  }

  if from == to {
    prove measurement.runs(measurements, Route { antennas: [from] }.antennas, from, to)
  } else if numbers.get(from) is some(start) and numbers.get(to) is some(end) {
    network.one_label_means_a_chain(links, chains, start, end)
    prove come_from(links, measurements, numbers)
    prove every chain: network.Chain {
      if network.runs(links, chain.antennas, start, end) {
        measurement.has_chain(measurements, from, to)
      }
    } by {
      a_chain_has_names(links, measurements, numbers, chain.antennas, from, to)
      route = Route { antennas: names_along(chain.antennas, numbers) }
      prove measurement.runs(measurements, route.antennas, from, to)
    }
  }
}

spec fn Solution.has_correction(self, antenna: Antenna, reference: Antenna) -> Bool {
  if antenna == reference { return true }
  from = @numbers.get(antenna) else return false
  to = @numbers.get(reference) else return false
  @chains.get(from) == @chains.get(to)
}
