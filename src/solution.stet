// The consensus on one observation. It's worked out without a reference, so the choice of one can't
// affect which links are set aside, or the fit. This file works it out, and answers.stet reads it.
part answers

import ./cross_check { CrossCheck }
import ./delay_line { Step, to_nearest_step }
import ./fit { Fit }
import ./judging
import ./judging/retrial
import ./measurement { Antenna, Measurement, Nanoseconds }
import ./network { Link }
import ./numbering
import ./scaling { Factor, Scale }
import ./scatter { Scatter }
import ./selection { accepted_among }
import ./verdicts { Verdict }

// There are two fits. The corrections and the residuals come from `fitted`, which takes in the
// disputed links too. The misfit and a correction's support go by `accepted_fit`, which doesn't.
//
// `links` and `verdicts` run parallel to `measurements`, `worst_disputes` goes by the labels in
// `chains`, and the other lists go by antenna number. Only `measurements` has the uncertainties as
// reported: all the rest goes by the scaled ones in `links`.
pub type Solution {
  pub readonly measurements: List<Measurement>,
  pub readonly scale: Scale,
  pub readonly factor: Factor,
  links: List<Link>,
  verdicts: List<Verdict>,
  numbers: Map<Antenna, Size>,
  fitted: Fit,
  offsets: List<Int>,
  chains: List<Int>,
  worst_disputes: List<Nanoseconds>,
  accepted_fit: Fit,
  accepted_chains: List<Int>,
  accepted_loops: List<Int>,
  cross_check: CrossCheck,
  pub readonly scatter: Scatter,
}
  claim numbering.is_graph_of(@measurements, @numbers, @links)
    and are_scaled(@links, @measurements, @factor)
  claim if @scale is :fixed(chosen) { @factor == chosen }
  claim @chains.size == @numbers.size and network.labels_chains(@links, @chains)
  claim @verdicts.size == @links.size and judging.have_grounds(@numbers.size, @links, @verdicts)
  claim retrial.blame_is_settled(@numbers.size, @links, @verdicts)
  claim identical(@fitted, Fit(@numbers.size, selection.links_to_fit(@links, @verdicts)))
  claim @offsets.size == @numbers.size
    and every antenna, offset in @offsets { offset == @fitted.offset(antenna) }
  claim cover_disputes(@worst_disputes, @links, @verdicts, @fitted, @chains)
  claim identical(@accepted_fit, Fit(@numbers.size, accepted_among(@links, @verdicts)))
  claim @accepted_chains.size == @numbers.size
    and network.labels_chains(accepted_among(@links, @verdicts), @accepted_chains)
  claim @accepted_loops.size == @numbers.size
    and network.labels_loops(accepted_among(@links, @verdicts), @accepted_loops)
  claim identical(
    @cross_check,
    CrossCheck(accepted_among(@links, @verdicts), @accepted_fit, @accepted_loops),
  )
  claim identical(
    @scatter,
    Scatter(accepted_among(@links, @verdicts), @accepted_fit, @accepted_chains),
  )

pub fn Solution.new(take measurements: List<Measurement>, scale: Scale) -> Solution {
  claim result.measurements == old measurements and result.scale == scale

  (numbers, reported) = numbering.graph_of(measurements)
  count = numbers.size
  factor = scale.factor(count, reported)
  links = reported.map(link => scaling.scaled(link, factor))
  verdicts = judging.judge(count, links)

  fitted = Fit(count, selection.links_to_fit(links, verdicts))
  chains = network.chain_groups(count, links)

  accepted = selection.accepted_links(links, verdicts)
  accepted_fit = Fit(count, accepted)
  accepted_chains = network.chain_groups(count, accepted)
  accepted_loops = network.loop_groups(count, accepted)
  Solution {
    offsets: List.filled_by(count, antenna => fitted.offset(antenna)),
    worst_disputes: worst_disputes(links, verdicts, fitted, chains),
    cross_check: CrossCheck(accepted, accepted_fit, accepted_loops),
    scatter: Scatter(accepted, accepted_fit, accepted_chains),
    measurements,
    scale,
    factor,
    links,
    verdicts,
    numbers,
    fitted,
    chains,
    accepted_fit,
    accepted_chains,
    accepted_loops,
  }
}

spec fn are_scaled(links: [Link], measurements: [Measurement], factor: Factor) -> Bool {
  links.size == measurements.size and every at, measured in measurements {
    reported = F64(measured.reading.uncertainty.units)
    identical(links[at].uncertainty, reported * F64(factor.units) / 10.0)
  }
}

// Returns the largest residual of a disputed link, without its sign, for each label in `chains`.
fn worst_disputes(
  links: [Link],
  verdicts: [Verdict],
  fitted: Fit,
  chains: [Int],
) -> List<Nanoseconds> {
  claim cover_disputes(result, links, verdicts, fitted, chains)

  var worst = List<Nanoseconds>.filled(chains.size, 0)
  for at, link in links {
    if verdicts[at] is :disputed(_) {
      label = chains[link.first]
      worst[label] = max(worst[label], residual(link, fitted).abs())
    }
  }

  worst
}

spec fn cover_disputes(
  worst: [Nanoseconds],
  links: [Link],
  verdicts: [Verdict],
  fitted: Fit,
  chains: [Int],
) -> Bool {
  every at, link in links {
    if verdicts.get(at) is some(:disputed(_)) {
      chains.get(link.first) is some(label)
        and worst.get(label) is some(limit)
        and residual(link, fitted) returns _
        and -limit <= residual(link, fitted) <= limit
    }
  }
}

fn residual(link: Link, fitted: Fit) -> Nanoseconds { from_picoseconds(fitted.residual(link)) }

fn from_picoseconds(time: F64) -> Nanoseconds {
  Nanoseconds.units(time.round().to_int() else panic("no time exceeds a chain's sum"))
}
