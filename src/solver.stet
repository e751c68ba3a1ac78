// Solves observations on a helper thread, and remembers the latest solutions. All the agents tend
// to ask at once, and they share one fit.
import cores
import lru { Lru }
import server/slots
import ./measurement { Antenna, ObservationId }
import ./rejection { Rejection }
import ./solution { Solution }
import ./state { Observation, database }

// The largest solution takes about 7 MB.
const max_remembered = 16

const max_fits_at_once = 4

// The longest that a caller waits for a turn to fit.
const max_wait = 2m

pub shared port Solutions = Memory { recall, remember }

// An observation's solution and its reference, as they both were at one moment.
pub data Consensus { solution: Frozen<Solution>, reference: Antenna }

data Remembered { revision: Int, consensus: Consensus }

pub type Memory { latest: Lru<ObservationId, Remembered> }

pub fn Memory.new() -> Memory { Memory { latest: Lru(max_remembered, 0) } }

// Returns a consensus that's at least as new as `wanted`.
fn Memory.recall(edit self, id: ObservationId, wanted: Observation) -> Consensus? {
  found = try @latest.get(id)
  if found.revision < wanted.revision { return none }

  // The reference may have changed between the two, so the later one's is taken.
  if found.revision > wanted.revision { return found.consensus }
  Consensus { ..found.consensus, reference: wanted.reference }
}

fn Memory.remember(edit self, id: ObservationId, revision: Int, take consensus: Consensus) {
  _ = @latest.put(id, Remembered { revision, consensus }, 0)
}

// The answer takes in every change that was confirmed before this call.
pub fn consensus(id: ObservationId) -> Consensus {
  wanted = database.state().observation(id)
  Solutions.recall(id, wanted) else solve_in_turn(id, wanted)
}

fn solve_in_turn(id: ObservationId, wanted: Observation) -> Consensus {
  in_turn("observation {id}", 1, () => {
    // The caller ahead of this one may have done the work.
    Solutions.recall(id, wanted) else in_turn("fits", max_fits_at_once, () => solve_latest(id))
  })
}

fn in_turn(queue: Str, at_once: Int, solve: fn() -> Consensus fails Rejection) -> Consensus {
  slots.run_when_free(queue, () => at_once, max_wait, () => solve()) else fail Rejection.busy
}

fn solve_latest(id: ObservationId) -> Consensus {
  saved = database.state()
  Observation { reference, revision } = saved.observation(id)
  measurements = saved.measurements(id)
  solution = cores.compute(() => Frozen.of(Solution(measurements))) else fail Rejection.busy
  solved = Consensus { solution, reference }
  Solutions.remember(id, revision, solved)
  solved
}
