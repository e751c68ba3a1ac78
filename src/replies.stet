// Writes results as the protocol's lines.
import ./measurement { Antenna }
import ./solution { Correction, Support }

// A warning changes the first word, so that an agent can't overlook it.
table first_word(support: Support) -> Str {
  :reference or :checked  => "OK"
  :unchecked or :disputed => "WARN"
}

pub fn correction(found: Correction?, reference: Antenna) -> Text {
  Correction { delay, uncertainty, support } = found else return "NONE {reference}"
  "{first_word(support)} {delay} {uncertainty} {reference} {support.name}"
}
