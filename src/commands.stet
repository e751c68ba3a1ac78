// Carries out requests. A write gets its reply only once it's on disk.
import server/rules
import ./measurement { Antenna, ObservationId, Reading }
import ./protocol { Request }
import ./rejection { Rejection }
import ./replies
import ./roster { Roster }
import ./solution { Solution }
import ./state { database }

// Returns the reply.
pub fn run(array: Roster, caller: Antenna, request: Request) -> Text {
  match request {
    :report(id, other, reading) => report(array, id, caller, other, reading)
    :correction(id) => {
      saved = database.state()
      reference = saved.observation(id).reference
      replies.correction(Solution(saved.measurements(id)).correction(caller, reference), reference)
    }
  }
}

fn report(
  array: Roster,
  id: ObservationId,
  own: Antenna,
  other: Antenna,
  reading: Reading,
) -> Text {
  array.check_has(other)
  measured = measurement.from_report(own, other, reading) else fail Rejection.same_antenna
  reference = array.default_reference
  recorded = database.change(rules.no_caller(), (state, _) => {
    state.open_if_new(id, reference)
    state.record(id, measured)
  })

  "OK {recorded.name}"
}
