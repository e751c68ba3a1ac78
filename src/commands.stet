// Carries out requests. A write gets its reply only once it's on disk.
import server/rules
import ./measurement { Antenna }
import ./protocol { Request }
import ./rejection { Rejection }
import ./roster { Roster }
import ./state { database }

// Returns the reply.
pub fn run(array: Roster, caller: Antenna, request: Request) -> Text {
  match request {
    :report(id, other, reading) => {
      array.check_has(other)
      measured = measurement.from_report(caller, other, reading) else fail Rejection.same_antenna
      recorded = database.change(rules.no_caller(), (state, _) => state.record(id, measured))
      "OK {recorded.name}"
    }
  }
}
