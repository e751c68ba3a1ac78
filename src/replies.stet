// Writes results as the protocol's lines.
import ./delay_line { Step }
import ./measurement { Antenna, Measurement }
import ./scaling { Scale }
import ./solution { Correction, Finding, Solution, Support }
import ./state { Summary }
import ./verdicts { Verdict }

// A warning changes the first word, so that an agent can't overlook it.
table first_word(support: Support) -> Str {
  :reference or :checked            => "OK"
  :noisy or :unchecked or :disputed => "WARN"
}

pub fn correction(found: Correction?, reference: Antenna) -> Text {
  claim match found?.support {
    none => result.starts_with("NONE ")
    some(:reference | :checked) => result.starts_with("OK ")
    some(_) => result.starts_with("WARN ")
  }

  Correction { delay, uncertainty, support } = found else return "NONE {reference}"
  "{first_word(support)} {delay} {uncertainty} {reference} {support.name}"
}

// What an agent can rely on, if it reads only the first word.
pub proof fn no_cross_check_means_a_warning(
  solved: Solution,
  antenna: Antenna,
  reference: Antenna,
  step: Step,
) {
  claim if solved.correction(antenna, reference, step) returns found {
    reply = correction(found, reference)
    if not measurement.has_chain(solved.measurements, antenna, reference) {
      reply.starts_with("NONE ")
    } else if antenna == reference {
      reply.starts_with("OK ")
    } else {
      reply.starts_with("WARN ")
        or (reply.starts_with("OK ")
          and measurement.has_two_chains(solved.accepted(), antenna, reference))
    }
  }
}

// The limit is written out here, so that a slip in the code's can't hide.
pub proof fn noise_means_a_warning(
  solved: Solution,
  antenna: Antenna,
  reference: Antenna,
  step: Step,
) {
  claim if antenna != reference and solved.correction(antenna, reference, step) returns found {
    reply = correction(found, reference)
    if solved.scatter.misfit is some(misfit)
        and misfit > 1.5
        and misfit > 1.0 + 3.0 / F64(solved.scatter.loops).sqrt() {
      reply.starts_with("WARN ") or reply.starts_with("NONE ")
    } else {
      found?.support != :noisy
    }
  }
}

// The reference is listed even if nobody has measured it.
pub fn antennas(solved: Solution, reference: Antenna, step: Step) -> Text {
  var names = solved.antennas()
  names.push_unique(reference)
  names.sort()
  listing(names.map(name => {
    "{name} {correction(solved.correction(name, reference, step), reference)}"
  }))
}

pub fn links(solved: Solution) -> Text { listing(solved.findings().map(link_line)) }

fn link_line(finding: Finding) -> Text {
  Measurement { first, second, reading } = finding.measured
  verdict = verdict_word(finding.verdict)
  "{first} {second} {reading.delay} {reading.uncertainty} {finding.residual} {verdict}"
}

table verdict_word(verdict: Verdict) -> Str {
  :accepted    => "accepted"
  :disputed(_) => "disputed"
  :faulty      => "faulty"
}

pub fn quality(solved: Solution) -> Text {
  lines = solved.link_counts()
    .sorted_by(one => one.antenna)
    .map(one => { "{one.antenna} {one.accepted} {one.disputed} {one.faulty}" })

  misfit = solved.scatter.misfit.map(figure => figure.to_fixed(2)) else "-"
  listing(lines, " {mode_word(solved.scale)} {solved.factor} {solved.scatter.loops} {misfit}")
}

table mode_word(scale: Scale) -> Str {
  :fixed(_) => "fixed"
  :auto     => "auto"
}

pub fn observations(summaries: [Summary]) -> Text {
  listing(summaries.map(one => "{one.id} {one.reference} {one.pairs}"))
}

fn listing(lines: [Text], after_count: Str = "") -> Text {
  var text = "OK {lines.size}{after_count}"
  for line in lines { text.add("\n{line}") }
  text
}
