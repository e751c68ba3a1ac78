// The stored measurements.
import server/saved_state
import server/store
import ./measurement { Antenna, Measurement, ObservationId, Reading }
import ./rejection { Rejection }

const max_observations = 100_000
const max_readings = 1_000_000

type PairKey = (ObservationId, Antenna, Antenna)

// `revision` goes up whenever the observation's readings change.
pub data Observation { reference: Antenna, revision: Int }

pub type State {
  observations: store.Table<ObservationId, Observation> = store.Table(max_rows: max_observations),
  readings: store.Table<PairKey, Reading> = store.Table(max_rows: max_readings),
  last_revision: Int = 0,
}

pub State is store.Tables

pub const database = saved_state.Database<State>.new()

pub State is saved_state.Stored {
  fn rules(before: State, after: State, edit tx: saved_state.Tx) {
    in_order = after.readings.all_changes(before.readings, (key, _, _) => key.1 < key.2)
    tx.guard_rule("a pair is stored under only one spelling", in_order)

    is_open = after.readings.all_changes(before.readings, (key, _, reading) => {
      reading is none or after.observations.has(key.0)
    })

    tx.guard_rule("a reading is stored only for an observation that exists", is_open)
  }
}

pub fn State.observation(self, id: ObservationId) -> Observation {
  @observations.get(id) else fail Rejection.unknown_observation
}

// An observation keeps the reference that it was opened with, even if the server's default changes.
pub fn State.open_if_new(edit self, id: ObservationId, reference: Antenna) {
  if @observations.has(id) { return }
  if @observations.size() >= @observations.max_rows { fail Rejection.full }
  revision = @new_revision()
  @observations.insert(id, Observation { reference, revision })
}

// All observations share the counter, so one that's forgotten and opened again repeats no revision.
fn State.new_revision(edit self) -> Int {
  @last_revision += 1
  @last_revision
}

pub fn State.set_reference(edit self, id: ObservationId, reference: Antenna) {
  claim identical(@readings, old @readings)

  @open_if_new(id, reference)
  _ = @observations.update(id, observation => { observation.reference = reference })
}

pub fn State.forget(edit self, id: ObservationId) {
  if not @observations.has(id) { fail Rejection.unknown_observation }
  @observations.remove(id)
  _ = @readings.remove_range(:under(id))
}

pub type Recorded = added | replaced | unchanged

pub fn State.record(edit self, id: ObservationId, measured: Measurement) -> Recorded {
  proved require @observations.has(id)

  // A pair's latest report takes the place of its earlier ones, and touches no other pair.
  spec pair = (id, measured.first, measured.second)

  claim if succeeds { @readings.row(pair) == measured.reading }
  claim every other: PairKey {
    other == pair or @readings.row(other) == (old @readings).row(other)
  }

  claim succeeds == ((old @readings).has(pair) or (old @readings).size() < old @readings.max_rows)

  key: PairKey = (id, measured.first, measured.second)
  earlier = @readings.get(key)
  if earlier == measured.reading { return :unchanged }
  if earlier is none and @readings.size() >= @readings.max_rows { fail Rejection.full }

  @readings.put(key, measured.reading)
  revision = @new_revision()
  _ = @observations.update(id, observation => { observation.revision = revision })
  if earlier is none { :added } else { :replaced }
}

// They're in order of their names, whatever order they were reported in.
pub fn State.measurements(self, id: ObservationId) -> List<Measurement> {
  @readings.all()
    .under(id)
    .to_list()
    .map((((_, first, second), reading)) => Measurement { first, second, reading })
}
