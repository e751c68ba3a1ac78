// Solves observations on a helper thread, and remembers the latest solutions. All the agents tend
// to ask at once, and they share one fit.
import cores
import lru { Lru }
import server/saved_state
import server/slots
import ./measurement { Antenna, ObservationId }
import ./rejection { Rejection }
import ./solution { Solution }
import ./state { Observation, Snapshot, State, database }

// The largest solution takes about 7 MB.
const max_remembered = 16

const max_fits_at_once = 4

// The longest that a caller waits for a turn to fit.
const max_wait = 2m

pub shared port Solutions = Memory { recall, remember }

// An observation's solution and its reference, as they both were at one moment.
pub data Consensus { solution: Frozen<Solution>, reference: Antenna }

// The consensus on an observation, when the store held `source`. By
// `state.a_fit_never_outlives_its_readings`, it's right for as long as that revision lasts.
type Remembered { id: ObservationId, revision: Int, consensus: Consensus, source: ProofOnly<State> }
  claim @source.has_observation(@id, Observation {
    reference: @consensus.reference,
    revision: @revision,
    scale: @consensus.solution.scale,
  })
  claim @source.lists_readings(@id, @consensus.solution.measurements)
  claim depends_only_on_readings_and_scale(@consensus.solution)

spec fn depends_only_on_readings_and_scale(solved: Solution) -> Bool {
  identical(solved, Solution(solved.measurements, solved.scale))
}

fn Remembered.new(snapshot: Snapshot) -> Remembered {
  claim result.id == snapshot.id and identical(result.source, snapshot.source)

  Observation { reference, revision, scale } = snapshot.observation
  solved = Consensus { solution: Frozen.of(Solution(snapshot.measurements, scale)), reference }
  Remembered { id: snapshot.id, revision, consensus: solved, source: snapshot.source }
}

pub type Memory { latest: Lru<ObservationId, Remembered> }
  claim lru.is_well_formed(@latest)
  claim every id: ObservationId {
    if lru.value_of(@latest, id) is some(held) { held.id == id }
  }

pub fn Memory.new() -> Memory { Memory { latest: Lru(max_remembered, 0) } }

// Returns a consensus that's at least as new as `wanted`.
fn Memory.recall(edit self, id: ObservationId, wanted: Observation) -> Consensus? {
  claim if result is some(given) {
    lru.value_of(old @latest, id) is some(held)
      and held.revision >= wanted.revision
      and identical(given.solution, held.consensus.solution)
  }

  found = try @latest.get(id)
  if found.revision < wanted.revision { return none }

  // The reference may have changed between the two, so the later one's is taken.
  if found.revision > wanted.revision { return found.consensus }
  Consensus { ..found.consensus, reference: wanted.reference }
}

fn Memory.remember(edit self, take fit: Remembered) {
  id = fit.id
  _ = @latest.put(id, fit, 0)
}

// The answer takes in every change that was confirmed before this call.
pub fn consensus(id: ObservationId) -> Consensus {
  // A fit is looked up by a revision that this very call read from the store.
  claim before Solutions.recall(asked, wanted) {
    asked == id and any saved_state.Database<State>.state() returned saved {
      saved.has_observation(id, wanted)
    }
  }

  // A new fit is made from readings that it read there too.
  claim before Remembered.new(snapshot) {
    snapshot.id == id and any saved_state.Database<State>.state() returned saved {
      identical(saved.value, snapshot.source)
    }
  }

  wanted = database.state().observation(id)
  Solutions.recall(id, wanted) else solve_in_turn(id, wanted)
}

fn solve_in_turn(id: ObservationId, wanted: Observation) -> Consensus {
  in_turn("observation {id}", 1, () => {
    // The caller ahead of this one may have done the work.
    Solutions.recall(id, wanted) else in_turn("fits", max_fits_at_once, () => solve_latest(id))
  })
}

fn in_turn(queue: Str, at_once: Int, solve: fn() -> Consensus fails Rejection) -> Consensus {
  slots.run_when_free(queue, () => at_once, max_wait, () => solve()) else fail Rejection.busy
}

fn solve_latest(id: ObservationId) -> Consensus {
  snapshot = database.state().snapshot(id)
  fit = cores.compute(() => Remembered(snapshot)) else fail Rejection.busy
  Solutions.remember(fit)
  fit.consensus
}
