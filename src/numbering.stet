// Builds the graph, whose antennas have numbers, from the measurements, where they have names.
part proofs/numbering

import ./measurement { Antenna, Measurement, Route }
import ./network { Link }

// Numbers the antennas, and makes a link of each measurement. The numbers set the order of the
// fit's sums, so they go by name, which a faulty link can't affect.
pub fn graph_of(measurements: [Measurement]) -> (Map<Antenna, Size>, List<Link>) {
  claim is_graph_of(measurements, result.0, result.1) and are_as_reported(result.1, measurements)

  var numbers = Map<Antenna, Size>(), links = List<Link>()
  for antenna in names_in(measurements) { _ = numbers.get_or_insert(antenna, numbers.size) }

  for at, measured in measurements {
    invariant is_graph_of(measurements[..at], numbers, links)
      and are_as_reported(links, measurements[..at])

    links.push(Link {
      first: numbers.get(measured.first) else panic("each antenna has a number"),
      second: numbers.get(measured.second) else panic("each antenna has a number"),
      delay: measured.reading.delay.units,
      uncertainty: F64(measured.reading.uncertainty.units),
    })
  }

  (numbers, links)
}

fn names_in(measurements: [Measurement]) -> List<Antenna> {
  var names = Set<Antenna>()
  for measured in measurements {
    names.add(measured.first)
    names.add(measured.second)
  }

  names.keys().sorted()
}

pub spec fn is_graph_of(
  measurements: [Measurement],
  numbers: Map<Antenna, Size>,
  links: [Link],
) -> Bool {
  is_numbering(numbers) and links.size == measurements.size and every at, measured in measurements {
    has_ends_of(links[at], measured, numbers) and links[at].delay == measured.reading.delay.units
  }
}

spec fn are_as_reported(links: [Link], measurements: [Measurement]) -> Bool {
  links.size == measurements.size and every at, measured in measurements {
    identical(links[at].uncertainty, F64(measured.reading.uncertainty.units))
  }
}
