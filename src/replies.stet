// Writes results as the protocol's lines.
import ./measurement { Antenna, Measurement }
import ./solution { Correction, Finding, Solution, Support }
import ./verdicts { Verdict }

// A warning changes the first word, so that an agent can't overlook it.
table first_word(support: Support) -> Str {
  :reference or :checked  => "OK"
  :unchecked or :disputed => "WARN"
}

pub fn correction(found: Correction?, reference: Antenna) -> Text {
  Correction { delay, uncertainty, support } = found else return "NONE {reference}"
  "{first_word(support)} {delay} {uncertainty} {reference} {support.name}"
}

// The reference is listed even if nobody has measured it.
pub fn antennas(solved: Solution, reference: Antenna) -> Text {
  var names = solved.antennas()
  names.push_unique(reference)
  names.sort()
  listing(names.map(name => "{name} {correction(solved.correction(name, reference), reference)}"))
}

pub fn links(solved: Solution) -> Text { listing(solved.findings().map(link_line)) }

fn link_line(finding: Finding) -> Text {
  Measurement { first, second, reading } = finding.measured
  verdict = verdict_word(finding.verdict)
  "{first} {second} {reading.delay} {reading.uncertainty} {finding.residual} {verdict}"
}

table verdict_word(verdict: Verdict) -> Str {
  :accepted    => "accepted"
  :disputed(_) => "disputed"
  :faulty      => "faulty"
}

fn listing(lines: [Text]) -> Text {
  var text = "OK {lines.size}"
  for line in lines { text.add("\n{line}") }
  text
}
