// Reads the answers out of a solution: each antenna's correction, and what was found of each link.
part of solution

// What stands behind a correction.
pub type Support =
  // The antenna is the reference.
  | reference
  // Without any one accepted link, it would be at most ten times as uncertain, and the accepted
  // links alone give about the same figures.
  | checked
  // It would be checked, but the accepted links' misfit is over its limit.
  | noisy
  // It depends on a link that no loop of accepted links checks well enough, or it has accepted
  // links but takes its figures from disputed ones.
  | unchecked
  // Each of its chains to the reference has a disputed link.
  | disputed

// Adding `delay` to the antenna's signal lines it up with the reference's.
pub data Correction { delay: Nanoseconds, uncertainty: Nanoseconds, support: Support }

// `residual` is the measured delay, less the fitted one.
pub data Finding { measured: Measurement, residual: Nanoseconds, verdict: Verdict }

// How many of an antenna's links have each verdict.
pub data LinkCounts { antenna: Antenna, accepted: Int = 0, disputed: Int = 0, faulty: Int = 0 }

pub spec fn Solution.accepted(self) -> [Measurement] { accepted_among(@measurements, @verdicts) }

// What each kind of support promises.
spec fn Solution.stands_behind(
  self,
  support: Support,
  antenna: Antenna,
  reference: Antenna,
) -> Bool {
  (support is :reference) == (antenna == reference) and match support {
    :reference => true
    :checked | :noisy => measurement.has_two_chains(@accepted(), antenna, reference)
    :unchecked => measurement.has_chain(@accepted(), antenna, reference)
    :disputed => not measurement.has_chain(@accepted(), antenna, reference)
  }
}

proof fn support_follows_the_labels(solution: Solution, from: Antenna, to: Antenna) {
  claim numbering.have_one_label(solution.numbers, solution.accepted_chains, from, to)
    == measurement.has_chain(solution.accepted(), from, to)
  claim if from != to
      and numbering.have_one_label(solution.numbers, solution.accepted_loops, from, to) {
    measurement.has_two_chains(solution.accepted(), from, to)
  }

  (accepted, numbers) = (solution.accepted(), solution.numbers)
  links = accepted_among(solution.links, solution.verdicts)
  numbering.labels_follow_the_measurements(
    accepted, numbers, links, solution.accepted_chains, from, to,
  )
  numbering.two_chains_have_names(accepted, numbers, links, from, to)
}

// Returns none if no chain of measurements joins the antenna to the reference.
pub fn Solution.correction(self, antenna: Antenna, reference: Antenna, step: Step) -> Correction? {
  claim (result is not none) == measurement.has_chain(@measurements, antenna, reference) by {
    numbering.labels_follow_the_measurements(
      @measurements, @numbers, @links, @chains, antenna, reference,
    )
  }

  claim if result is some(given) { @stands_behind(given.support, antenna, reference) } by {
    support_follows_the_labels(self, antenna, reference)
  }

  claim if result?.support is some(:checked | :noisy) {
    @numbers.get(antenna) is some(from)
      and @numbers.get(reference) is some(to)
      and @cross_check.passes(@accepted_fit, from, to)
      and @is_backed(from, to)
      and result?.uncertainty == from_picoseconds(@fitted.variance(from, to).sqrt())
      and (result?.support == :noisy) == @scatter.is_noisy()
  }

  // The delay comes from the fit alone, which has no faulty link in it. At the finest step, it's
  // exactly the fit's.
  claim if result is some(given) and antenna != reference {
    @numbers.get(antenna) is some(from)
      and @numbers.get(reference) is some(to)
      and -step.units < given.delay.units - (@fitted.offset(to) - @fitted.offset(from)) < step.units
  }

  if antenna == reference {
    return Correction { delay: 0, uncertainty: 0, support: :reference }
  }

  from = try @numbers.get(antenna)
  to = try @numbers.get(reference)
  if @chains[from] != @chains[to] { return none }

  support = @support(from, to)
  var uncertainty = from_picoseconds(@fitted.variance(from, to).sqrt())

  // The fit can't know which side of a dispute is right, so its own figure may be far too small.
  if support is :disputed { uncertainty = max(uncertainty, @worst_disputes[@chains[to]]) }
  Correction { delay: @delay(from, to, step), uncertainty, support }
}

// Each end is rounded, and not their difference, so the reference can't affect how two corrections
// differ. Both are taken from the first antenna of their chain group, since the fit's own zero can
// move when a link is set aside.
fn Solution.delay(self, from: Size, to: Size, step: Step) -> Nanoseconds {
  first = @chains.find(@chains[to]) else panic("an antenna is in its own group")
  origin = @offsets[first]
  to_nearest_step(@offsets[to] - origin, step) - to_nearest_step(@offsets[from] - origin, step)
}

fn Solution.support(self, from: Size, to: Size) -> Support {
  if @accepted_chains[from] != @accepted_chains[to] { return :disputed }
  if @accepted_loops[from] != @accepted_loops[to] { return :unchecked }
  if not @cross_check.passes(@accepted_fit, from, to) or not @is_backed(from, to) {
    return :unchecked
  }

  if @scatter.is_noisy() { :noisy } else { :checked }
}

// Whether the accepted links alone give about the same figures. Even once they're widened, disputed
// links can outweigh coarse ones.
fn Solution.is_backed(self, from: Size, to: Size) -> Bool {
  uncertainty = @fitted.variance(from, to).sqrt()
  (@fitted.difference(from, to) - @accepted_fit.difference(from, to)).abs() <= uncertainty
    and uncertainty >= @accepted_fit.variance(from, to).sqrt() / 2.0
}

// The antennas that have been measured.
pub fn Solution.antennas(self) -> List<Antenna> { @numbers.keys() }

pub fn Solution.findings(self) -> List<Finding> {
  claim result.size == @measurements.size and every at, finding in result {
    finding.measured == @measurements[at] and identical(finding.verdict, @verdicts[at])
  }

  List.filled_by(@links.size, at => Finding {
    measured: @measurements[at],
    residual: residual(@links[at], @fitted),
    verdict: @verdicts[at],
  })
}

// There's one for each antenna that has been measured.
pub fn Solution.link_counts(self) -> List<LinkCounts> {
  var counts = @antennas().map(antenna => LinkCounts { antenna })
  for at, link in @links {
    for end in [link.first, link.second] {
      match @verdicts[at] {
        :accepted => counts[end].accepted += 1
        :disputed(_) => counts[end].disputed += 1
        :faulty => counts[end].faulty += 1
      }
    }
  }

  counts
}

// ## What callers can rely on

pub proof fn reference_changes_no_difference(
  solution: Solution,
  a: Antenna,
  b: Antenna,
  before: Antenna,
  after: Antenna,
  step: Step,
) {
  claim if solution.correction(a, before, step) is some(a_before)
      and solution.correction(b, before, step) is some(b_before)
      and solution.correction(a, after, step) is some(a_after)
      and solution.correction(b, after, step) is some(b_after) {
    a_before.delay - b_before.delay == a_after.delay - b_after.delay
  }
}

pub proof fn a_step_only_rounds_the_delay(
  solution: Solution,
  antenna: Antenna,
  reference: Antenna,
  step: Step,
) {
  claim if solution.correction(antenna, reference, 0.001) is some(exact)
      and solution.correction(antenna, reference, step) is some(given) {
    given.delay.units % step.units == 0
      and -step < given.delay - exact.delay < step
      and given.uncertainty == exact.uncertainty
      and given.support == exact.support
  }
}

pub proof fn a_dispute_is_never_understated(
  solution: Solution,
  antenna: Antenna,
  reference: Antenna,
  step: Step,
  at: Size,
) {
  claim if solution.correction(antenna, reference, step) is some(given)
      and given.support is :disputed
      and solution.findings().get(at) is some(finding)
      and finding.verdict is :disputed(_)
      and measurement.has_chain(solution.measurements, finding.measured.first, reference) {
    -given.uncertainty <= finding.residual <= given.uncertainty
  }

  if solution.measurements.get(at) is some(measured) {
    numbering.labels_follow_the_measurements(
      solution.measurements, solution.numbers, solution.links, solution.chains, measured.first,
      reference,
    )
  }
}
