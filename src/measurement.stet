// What agents report. Each range is part of a type, so it's checked once, where a value is read
// from a request or from the disk.

pub type Antenna = Text where is_antenna_name(it)
pub type ObservationId = Int where it >= 0

// Its units are picoseconds.
pub type Nanoseconds = Decimal(3)

// A second is more than any baseline on Earth needs.
pub type Delay = Nanoseconds where -1_000_000_000 <= it <= 1_000_000_000

// One standard deviation. The fit's weights go by its square, so they span twelve of a float's
// sixteen digits.
pub type Uncertainty = Nanoseconds where 0.001 <= it <= 1_000

fn is_antenna_name(text: Str) -> Bool {
  1 <= text.size <= 32 and text.bytes.all(c => c is 'a'..='z' | 'A'..='Z' | '0'..='9' | '-' | '_')
}

// One signal arrives `delay` later than another.
pub data Reading { delay: Delay, uncertainty: Uncertainty }

// The same reading, as the other end sees it.
pub fn Reading.reversed(self) -> Reading {
  claim result.delay == -@delay and result.uncertainty == @uncertainty

  Reading { ..self, delay: -@delay }
}

// How much later the first antenna's signal arrives than the second's. The names are in order, so a
// pair has only one spelling.
pub data Measurement { first: Antenna, second: Antenna, reading: Reading } where first < second

// Returns none if an antenna is measured against itself.
pub fn from_report(reporter: Antenna, other: Antenna, reading: Reading) -> Measurement? {
  claim (result is none) == (reporter == other)
  claim if result is some(made) {
    (made.first == reporter and made.second == other and made.reading == reading)
      or (made.first == other and made.second == reporter and made.reading == reading.reversed())
  }

  if reporter == other { return none }
  if reporter < other {
    return Measurement { first: reporter, second: other, reading }
  }

  Measurement { first: other, second: reporter, reading: reading.reversed() }
}

pub proof fn either_end_reports_the_same(one: Antenna, other: Antenna, reading: Reading) {
  claim from_report(one, other, reading) == from_report(other, one, reading.reversed())
}

// ## Chains of measurements

pub spec fn is_same_pair(a: Antenna, b: Antenna, c: Antenna, d: Antenna) -> Bool {
  (a == c and b == d) or (a == d and b == c)
}

// The antennas along a chain, however many there are.
pub spec data Route { antennas: List<Antenna> }

// Each antenna on the way was measured against the one before it.
pub spec fn runs(
  measurements: [Measurement],
  route: [Antenna],
  from: Antenna,
  to: Antenna,
) -> Bool {
  route.size > 0
    and route[0] == from
    and route[route.size - 1] == to
    and every at in 1..route.size {
      any one in measurements {
        is_same_pair(one.first, one.second, route[at - 1], route[at])
      }
    }
}

// An antenna is joined to itself by a chain of no measurements.
pub spec fn has_chain(measurements: [Measurement], from: Antenna, to: Antenna) -> Bool {
  any route: Route { runs(measurements, route.antennas, from, to) }
}

pub spec fn share_no_pair(one: [Antenna], other: [Antenna]) -> Bool {
  every i in 1..one.size {
    every j in 1..other.size { not is_same_pair(one[i - 1], one[i], other[j - 1], other[j]) }
  }
}

// Two chains join them, and no pair of antennas is a step in both.
pub spec fn has_two_chains(measurements: [Measurement], from: Antenna, to: Antenna) -> Bool {
  any one: Route {
    any other: Route {
      runs(measurements, one.antennas, from, to)
        and runs(measurements, other.antennas, from, to)
        and share_no_pair(one.antennas, other.antennas)
    }
  }
}
