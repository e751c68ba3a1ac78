// The stored measurements.
import server/saved_state
import server/store
import ./measurement { Antenna, Measurement, ObservationId, Reading }
import ./rejection { Rejection }
import ./scaling { Scale }

const max_observations = 100_000
const max_readings = 1_000_000

type PairKey = (ObservationId, Antenna, Antenna)

// `revision` goes up whenever the observation's readings or its scale change.
pub data Observation { reference: Antenna, revision: Int, scale: Scale = :fixed(1) }

// What a new observation starts with.
pub data Defaults { reference: Antenna, scale: Scale }

pub type State {
  observations: store.Table<ObservationId, Observation> = store.Table(max_rows: max_observations),
  readings: store.Table<PairKey, Reading> = store.Table(max_rows: max_readings),
  last_revision: Int = 0,
}

pub State is store.Tables

pub const database = saved_state.Database<State>.new()

pub State is saved_state.Stored {
  fn rules(before: State, after: State, edit tx: saved_state.Tx) {
    in_order = after.readings.all_changes(before.readings, (key, _, reading) => {
      reading is none or key.1 < key.2
    })

    kept_in_order = tx.keeps_rule("a pair is stored under only one spelling", in_order)
    proved require kept_in_order

    is_open = after.readings.all_changes(before.readings, (key, _, reading) => {
      reading is none or after.observations.has(key.0)
    })

    kept_is_open = tx.keeps_rule("a reading is stored only for an observation that exists", is_open)
    proved require kept_is_open

    // Only the tests that break a rule on purpose skip the proof.
    if not tx.skips_proof {
      proved require after.loses_only_whole_observations(before)
      proved require after.follows(before)
      proved require if before.has_counted_revisions() { after.has_counted_revisions() }
    }
  }
}

// A reading goes when its observation does, and not before or after.
spec fn State.loses_only_whole_observations(self, before: State) -> Bool {
  every key: PairKey {
    if before.readings.row(key) is not none and before.observations.row(key.0) is not none {
      (@readings.row(key) is none) == (@observations.row(key.0) is none)
    }
  }
}

spec fn State.keeps_other_observations(self, before: State, id: ObservationId) -> Bool {
  every other: ObservationId {
    other == id or @observations.row(other) == before.observations.row(other)
  }
}

pub spec fn State.has_observation(self, id: ObservationId, observation: Observation) -> Bool {
  @observations.row(id) == observation
}

// The list has each of the observation's stored readings once, and nothing else.
pub spec fn State.lists_readings(self, id: ObservationId, listed: [Measurement]) -> Bool {
  (every one in listed { @readings.row((id, one.first, one.second)) == one.reading })
    and (every j in 0..listed.size {
      every i in 0..j {
        listed[i].first != listed[j].first or listed[i].second != listed[j].second
      }
    })
    and every key: PairKey {
      if key.0 == id and @readings.row(key) is not none {
        any one in listed { one.first == key.1 and one.second == key.2 }
      }
    }
}

pub fn State.observation(self, id: ObservationId) -> Observation {
  claim if @observations.row(id) is some(found) { succeeds and result == found } else { fails }

  @observations.get(id) else fail Rejection.unknown_observation
}

// An observation keeps what it was opened with, even if the server's defaults change.
pub fn State.open_if_new(edit self, id: ObservationId, defaults: Defaults) {
  claim identical(@readings, old @readings) and @keeps_other_observations(old self, id)
  claim if (old @observations).has(id) {
    succeeds and @observations.row(id) == (old @observations).row(id)
  } else {
    succeeds == ((old @observations).size() < old @observations.max_rows)
      and (fails or @observations.row(id)?.reference == defaults.reference)
      and (fails or @observations.row(id)?.scale == defaults.scale)
  }

  if @observations.has(id) { return }
  if @observations.size() >= @observations.max_rows { fail Rejection.full }
  revision = @new_revision()
  Defaults { reference, scale } = defaults
  @observations.insert(id, Observation { reference, revision, scale })
}

// All observations share the counter, so one that's forgotten and opened again repeats no revision.
fn State.new_revision(edit self) -> Int {
  @last_revision += 1
  @last_revision
}

pub fn State.set_reference(edit self, id: ObservationId, reference: Antenna, defaults: Defaults) {
  claim identical(@readings, old @readings) and @keeps_other_observations(old self, id)
  claim if succeeds { @observations.row(id)?.reference == reference }
  claim if (old @observations).has(id) { succeeds }
  claim if succeeds {
    @observations.row(id)?.scale == ((old @observations).row(id)?.scale else defaults.scale)
  }

  @open_if_new(id, defaults)
  _ = @observations.update(id, observation => { observation.reference = reference })
}

pub fn State.set_scale(edit self, id: ObservationId, scale: Scale, defaults: Defaults) {
  claim identical(@readings, old @readings) and @keeps_other_observations(old self, id)
  claim if succeeds { @observations.row(id)?.scale == scale }
  claim if (old @observations).has(id) { succeeds }
  claim if succeeds {
    @observations.row(id)?.reference
      == ((old @observations).row(id)?.reference else defaults.reference)
  }

  @open_if_new(id, defaults)
  if @observation(id).scale == scale { return }

  revision = @new_revision()
  _ = @observations.update(id, observation => {
    observation.scale = scale
    observation.revision = revision
  })
}

pub fn State.forget(edit self, id: ObservationId) {
  // All of this observation goes, and nothing of another.
  claim succeeds == (old @observations).has(id)
  claim @observations.row(id) is none and @keeps_other_observations(old self, id)
  claim every key: PairKey {
    @readings.row(key) == if succeeds and key.0 == id { none } else { (old @readings).row(key) }
  }

  if not @observations.has(id) { fail Rejection.unknown_observation }
  @observations.remove(id)
  _ = @readings.remove_range(:under(id))
}

pub type Recorded = added | replaced | unchanged

pub fn State.record(edit self, id: ObservationId, measured: Measurement) -> Recorded {
  proved require @observations.has(id)

  // A pair's latest report takes the place of its earlier ones, and touches no other pair.
  spec pair = (id, measured.first, measured.second)

  claim if succeeds { @readings.row(pair) == measured.reading }
  claim every other: PairKey {
    other == pair or @readings.row(other) == (old @readings).row(other)
  }

  claim succeeds == ((old @readings).has(pair) or (old @readings).size() < old @readings.max_rows)

  claim @observations.row(id)?.reference == (old @observations).row(id)?.reference
  claim @observations.row(id)?.scale == (old @observations).row(id)?.scale
  claim @keeps_other_observations(old self, id)

  key: PairKey = (id, measured.first, measured.second)
  earlier = @readings.get(key)
  if earlier == measured.reading { return :unchanged }
  if earlier is none and @readings.size() >= @readings.max_rows { fail Rejection.full }

  @readings.put(key, measured.reading)
  revision = @new_revision()
  _ = @observations.update(id, observation => { observation.revision = revision })
  if earlier is none { :added } else { :replaced }
}

// They're in order of their names, whatever order they were reported in.
pub fn State.measurements(self, id: ObservationId) -> List<Measurement> {
  claim @lists_readings(id, result)

  @readings.all()
    .under(id)
    .to_list()
    .map((((_, first, second), reading)) => Measurement { first, second, reading })
}

pub data Summary { id: ObservationId, reference: Antenna, pairs: Int }

// They're in rising order of number.
pub fn State.summaries(self) -> List<Summary> {
  claim every id: ObservationId {
    (@observations.row(id) is not none) == any one in result { one.id == id }
  }

  claim every one in result {
    @observations.row(one.id)?.reference == one.reference
      and one.pairs == @readings.count_in(:under(one.id))
  }

  @observations.all().to_list().map(((id, observation)) => {
    Summary { id, reference: observation.reference, pairs: @readings.count_under(id) }
  })
}

// One observation as it was in `source`, copied out so that another thread can fit it.
pub type Snapshot {
  pub readonly id: ObservationId,
  pub readonly observation: Observation,
  pub readonly measurements: List<Measurement>,
  pub readonly source: ProofOnly<State>,
}
  claim @source.has_observation(@id, @observation) and @source.lists_readings(@id, @measurements)

pub fn State.snapshot(self, id: ObservationId) -> Snapshot {
  observation = @observation(id)
  Snapshot { id, observation, measurements: @measurements(id), source: proof_only(self) }
}

// ## Revisions
//
// A fit is remembered under its observation's revision. These say why that's enough to tell whether
// it's stale. `State.rules` proves the first two of every change.

spec fn State.has_counted_revisions(self) -> Bool {
  every id: ObservationId {
    if @observations.row(id) is some(observation) { observation.revision <= @last_revision }
  }
}

// Each observation has the revision, the scale and the readings that it had, or a revision that's
// new.
spec fn State.follows(self, earlier: State) -> Bool {
  @last_revision >= earlier.last_revision and every id: ObservationId {
    if @observations.row(id) is some(now) and now.revision <= earlier.last_revision {
      earlier.observations.row(id)?.revision == now.revision
        and earlier.observations.row(id)?.scale == now.scale
        and @has_same_readings(earlier, id)
    }
  }
}

spec fn State.has_same_readings(self, other: State, id: ObservationId) -> Bool {
  every key: PairKey { key.0 != id or @readings.row(key) == other.readings.row(key) }
}

pub proof fn a_new_store_has_counted_revisions() { claim State {}.has_counted_revisions() }

// So a state follows every earlier one, however many changes came between.
pub proof fn following_carries_on(first: State, second: State, third: State) {
  require second.follows(first) and third.follows(second)

  claim third.follows(first)
}

// If an observation's revision hasn't gone up, neither its scale nor any of its readings has
// changed. That holds even if it was forgotten and opened again.
pub proof fn a_fit_never_outlives_its_readings(earlier: State, later: State, id: ObservationId) {
  require earlier.has_counted_revisions() and later.follows(earlier)

  claim if earlier.observations.row(id) is some(fitted)
      and later.observations.row(id) is some(wanted)
      and wanted.revision <= fitted.revision {
    wanted.revision == fitted.revision
      and wanted.scale == fitted.scale
      and later.has_same_readings(earlier, id)
  }
}
