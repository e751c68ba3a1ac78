// Carries out requests. A write gets its reply only once it's on disk.
import server/rules
import ./measurement { Antenna, ObservationId, Reading }
import ./protocol { Request }
import ./rejection { Rejection }
import ./replies
import ./roster { Roster }
import ./solution { Solution }
import ./state { database }

// Returns the reply.
pub fn run(array: Roster, caller: Antenna, request: Request) -> Text {
  match request {
    :report(id, other, reading) => report(array, id, caller, other, reading)
    :correction(id) => {
      (solved, reference) = look_up(id)
      replies.correction(solved.correction(caller, reference), reference)
    }
    :antennas(id) => {
      (solved, reference) = look_up(id)
      replies.antennas(solved, reference)
    }
    :links(id) => {
      (solved, _) = look_up(id)
      replies.links(solved)
    }
  }
}

// Returns an observation's solution and its reference.
fn look_up(id: ObservationId) -> (Solution, Antenna) {
  saved = database.state()
  (Solution(saved.measurements(id)), saved.observation(id).reference)
}

fn report(
  array: Roster,
  id: ObservationId,
  own: Antenna,
  other: Antenna,
  reading: Reading,
) -> Text {
  array.check_has(other)
  measured = measurement.from_report(own, other, reading) else fail Rejection.same_antenna
  reference = array.default_reference
  recorded = database.change(rules.no_caller(), (state, _) => {
    state.open_if_new(id, reference)
    state.record(id, measured)
  })

  "OK {recorded.name}"
}
