// The consensus on one observation. It's worked out without a reference, so the choice of one can't
// affect which links are set aside, or the fit.
import ./fit { Fit }
import ./measurement { Antenna, Measurement, Nanoseconds }
import ./network { Link }
import ./verdicts { Verdict }

// What stands behind a correction.
pub type Support =
  | reference  // The antenna is the reference.
  | checked    // It's joined to the reference by links that are all on loops that close.
  | unchecked  // It depends on a link that no such loop checks.
  | disputed   // It depends on a disputed link.

// Adding `delay` to the antenna's signal lines it up with the reference's.
pub data Correction { delay: Nanoseconds, uncertainty: Nanoseconds, support: Support }

// `residual` is the measured delay, less the fitted one.
pub data Finding { measured: Measurement, residual: Nanoseconds, verdict: Verdict }

// `links` and `verdicts` run parallel to `measurements`, and the other lists go by antenna number.
pub type Solution {
  pub readonly measurements: List<Measurement>,
  links: List<Link>,
  verdicts: List<Verdict>,
  numbers: Map<Antenna, Size>,
  fitted: Fit,
  offsets: List<Int>,
  chains: List<Int>,
  accepted_chains: List<Int>,
  accepted_loops: List<Int>,
}
  claim @chains.size == @numbers.size and network.labels_chains(@links, @chains)

pub fn Solution.new(take measurements: List<Measurement>) -> Solution {
  claim result.measurements == old measurements

  var numbers = Map<Antenna, Size>(), links = List<Link>()
  for measured in measurements {
    links.push(Link {
      first: numbers.get_or_insert(measured.first, numbers.size),
      second: numbers.get_or_insert(measured.second, numbers.size),
      delay: measured.reading.delay.units,
      uncertainty: F64(measured.reading.uncertainty.units),
    })
  }

  count = numbers.size
  judged = verdicts.judge(count, links)
  var accepted = List<Link>(), weakened = List<Link>()
  for at, link in links {
    match judged[at] {
      :accepted => accepted.push(link)
      // It still places the antennas that depend on it, but can't bend the sound part of the array.
      :disputed(miss) => weakened.push(Link { ..link, uncertainty: link.uncertainty.hypot(miss) })
      :faulty => {}
    }
  }

  fitted = Fit(count, accepted + weakened)
  Solution {
    offsets: List.filled_by(count, antenna => fitted.offset(antenna)),
    chains: network.chain_groups(count, links),
    accepted_chains: network.chain_groups(count, accepted),
    accepted_loops: network.loop_groups(count, accepted),
    verdicts: judged,
    measurements,
    numbers,
    links,
    fitted,
  }
}

spec fn Solution.has_correction(self, antenna: Antenna, reference: Antenna) -> Bool {
  if antenna == reference { return true }
  from = @numbers.get(antenna) else return false
  to = @numbers.get(reference) else return false
  @chains.get(from) == @chains.get(to)
}

// Returns none if no chain of measurements joins the antenna to the reference.
pub fn Solution.correction(self, antenna: Antenna, reference: Antenna) -> Correction? {
  claim (result is not none) == @has_correction(antenna, reference)

  if antenna == reference {
    return Correction { delay: 0, uncertainty: 0, support: :reference }
  }

  from = try @numbers.get(antenna)
  to = try @numbers.get(reference)
  if @chains[from] != @chains[to] { return none }

  Correction {
    delay: Nanoseconds.units(@offsets[to] - @offsets[from]),
    uncertainty: from_picoseconds(@fitted.variance(from, to).sqrt()),
    support: @support(from, to),
  }
}

fn Solution.support(self, from: Size, to: Size) -> Support {
  if @accepted_chains[from] != @accepted_chains[to] { return :disputed }
  if @accepted_loops[from] == @accepted_loops[to] { :checked } else { :unchecked }
}

// The antennas that have been measured.
pub fn Solution.antennas(self) -> List<Antenna> { @numbers.keys() }

pub fn Solution.findings(self) -> List<Finding> {
  List.filled_by(@links.size, at => Finding {
    measured: @measurements[at],
    residual: from_picoseconds(@fitted.residual(@links[at])),
    verdict: @verdicts[at],
  })
}

fn from_picoseconds(time: F64) -> Nanoseconds {
  Nanoseconds.units(time.round().to_int() else panic("no time exceeds a chain's sum"))
}

// ## What callers can rely on

pub proof fn reference_changes_no_difference(
  solution: Solution,
  a: Antenna,
  b: Antenna,
  before: Antenna,
  after: Antenna,
) {
  claim if solution.correction(a, before) is some(a_before)
      and solution.correction(b, before) is some(b_before)
      and solution.correction(a, after) is some(a_after)
      and solution.correction(b, after) is some(b_after) {
    a_before.delay - b_before.delay == a_after.delay - b_after.delay
  }
}

pub proof fn a_chain_gives_a_correction(
  solution: Solution,
  antenna: Antenna,
  reference: Antenna,
  path: [Int],
) {
  require path.size > 0 and network.is_chain(solution.links, path)
  require solution.numbers.get(antenna) is some(from) and from == path[0]
  require solution.numbers.get(reference) is some(to) and to == path[path.size - 1]

  claim solution.has_correction(antenna, reference)

  network.chain_stays_on_one_side(solution.links, solution.chains, path)
}

pub proof fn no_correction_crosses_a_split(
  solution: Solution,
  antenna: Antenna,
  reference: Antenna,
  sides: [Int],
) {
  require sides.size == solution.numbers.size and network.is_split(solution.links, sides)

  claim if antenna != reference and solution.correction(antenna, reference) is not none {
    solution.numbers.get(antenna) is some(from)
      and solution.numbers.get(reference) is some(to)
      and sides[from] == sides[to]
  }
}
