// Parses a line into a request. README.md lists the commands.
import ./measurement { Antenna, Delay, Nanoseconds, ObservationId, Reading, Uncertainty }
import ./rejection { Rejection }
import ./scaling { Scale }

pub type Request =
  | report(id: ObservationId, other: Antenna, reading: Reading)
  | correction(id: ObservationId)
  | antennas(id: ObservationId)
  | links(id: ObservationId)
  | quality(id: ObservationId)
  | set_reference(id: ObservationId, reference: Antenna)
  | set_scale(id: ObservationId, scale: Scale)
  | forget(id: ObservationId)
  | observations

pub fn Request.is_question(self) -> Bool {
  self is :correction(_) | :antennas(_) | :links(_) | :quality(_) | :observations
}

// A connection's first line.
pub type Hello = agent(token: Text) | operator(token: Text)

pub fn parse_hello(line: [u8]) -> Hello? {
  match (try line.utf8()).words().list() {
    ["HELLO", token] => :agent(token)
    ["HELLO", "OPERATOR", token] => :operator(token)
    else => none
  }
}

pub fn parse(line: [u8]) -> Request {
  text = line.utf8() else fail Rejection.unknown_command
  match text.words().list() {
    ["REPORT", id, other, delay, uncertainty] =>
      :report(parse_id(id), parse_antenna(other), parse_reading(delay, uncertainty))
    ["CORRECTION", id] => :correction(parse_id(id))
    ["ANTENNAS", id] => :antennas(parse_id(id))
    ["LINKS", id] => :links(parse_id(id))
    ["QUALITY", id] => :quality(parse_id(id))
    ["REFERENCE", id, antenna] => :set_reference(parse_id(id), parse_antenna(antenna))
    ["SCALE", id, scale] => :set_scale(parse_id(id), parse_scale(scale))
    ["FORGET", id] => :forget(parse_id(id))
    ["OBSERVATIONS"] => :observations
    [
      "REPORT" | "CORRECTION" | "ANTENNAS" | "LINKS" | "QUALITY" | "REFERENCE" | "SCALE" | "FORGET"
        | "OBSERVATIONS",
      ..,
    ] => fail Rejection.bad_arguments
    else => fail Rejection.unknown_command
  }
}

fn parse_id(word: Str) -> ObservationId {
  word.parse_digits(10) else fail Rejection.bad_observation
}

fn parse_antenna(word: Str) -> Antenna { Antenna.of(word) else fail Rejection.unknown_antenna }

fn parse_scale(word: Str) -> Scale { scaling.parse(word) else fail Rejection.bad_scale }

fn parse_reading(delay: Str, uncertainty: Str) -> Reading {
  Reading {
    delay: parse_delay(delay) else fail Rejection.bad_delay,
    uncertainty: parse_uncertainty(uncertainty) else fail Rejection.bad_uncertainty,
  }
}

fn parse_delay(word: Str) -> Delay? { Delay.of(try Nanoseconds.read(word)) }
fn parse_uncertainty(word: Str) -> Uncertainty? { Uncertainty.of(try Nanoseconds.read(word)) }
