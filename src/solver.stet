// Solves observations on a helper thread, and remembers the latest solutions. All the agents tend
// to ask at once, and they share one fit.
import cores
import lru { Lru }
import server/slots
import ./measurement { Antenna, ObservationId }
import ./rejection { Rejection }
import ./solution { Solution }
import ./state { database }

// The largest solution takes about 7 MB.
const max_remembered = 16

const max_fits_at_once = 4

// The longest that a caller waits for a turn to fit.
const max_wait = 2m

pub shared port Solutions = Memory { recall, remember }

data Remembered { revision: Int, solution: Frozen<Solution> }

pub type Memory { latest: Lru<ObservationId, Remembered> }

pub fn Memory.new() -> Memory { Memory { latest: Lru(max_remembered, 0) } }

// Returns a solution that's at least as new as `revision`.
fn Memory.recall(edit self, id: ObservationId, revision: Int) -> Frozen<Solution>? {
  found = try @latest.get(id)
  if found.revision >= revision { found.solution } else { none }
}

fn Memory.remember(edit self, id: ObservationId, revision: Int, take solution: Frozen<Solution>) {
  _ = @latest.put(id, Remembered { revision, solution }, 0)
}

pub data Consensus { solution: Frozen<Solution>, reference: Antenna }

// The answer takes in every change that was confirmed before this call.
pub fn consensus(id: ObservationId) -> Consensus {
  wanted = database.state().observation(id)
  solution = Solutions.recall(id, wanted.revision) else solve_in_turn(id, wanted.revision)
  Consensus { solution, reference: wanted.reference }
}

fn solve_in_turn(id: ObservationId, revision: Int) -> Frozen<Solution> {
  in_turn("observation {id}", 1, () => {
    // The caller ahead of this one may have done the work.
    Solutions.recall(id, revision) else in_turn("fits", max_fits_at_once, () => solve_latest(id))
  })
}

fn in_turn(
  queue: Str,
  at_once: Int,
  solve: fn() -> Frozen<Solution> fails Rejection,
) -> Frozen<Solution> {
  slots.run_when_free(queue, () => at_once, max_wait, () => solve()) else fail Rejection.busy
}

fn solve_latest(id: ObservationId) -> Frozen<Solution> {
  saved = database.state()
  revision = saved.observation(id).revision
  measurements = saved.measurements(id)
  solution = cores.compute(() => Frozen.of(Solution(measurements))) else fail Rejection.busy
  Solutions.remember(id, revision, solution)
  solution
}
