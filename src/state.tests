import server/saved_state { fake_tx, run_rules }
import ./measurement { Delay }

const defaults = Defaults { reference: "a", scale: :fixed(1) }

type Dish = a | b | c

fn measured(reporter: Antenna, other: Antenna, delay: Delay) -> Measurement {
  measurement.from_report(reporter, other, Reading { delay, uncertainty: 1 })
    else panic("the antennas differ")
}

test "each pair is kept once, with its latest reading" (reports: List<(Dish, Dish, Delay)>) {
  var state = State {}, latest = Map<(Text, Text), Delay>()
  state.open_if_new(7, defaults)
  for (reporter, other, delay) in reports {
    if reporter == other { continue }
    _ = state.record(7, measured(reporter.name, other.name, delay))
    latest[(reporter.name, other.name)] = delay
    latest[(other.name, reporter.name)] = -delay
  }

  kept = state.measurements(7)
  expect 2 * kept.size == latest.size
  for one in kept {
    expect latest.get((one.first, one.second)) == one.reading.delay
  }

  expect state.measurements(8).is_empty()
}

test "a full store refuses a new pair, and still lets an old one be mended" {
  var state = State { readings: store.Table(max_rows: 1) }
  state.open_if_new(7, defaults)
  expect state.record(7, measured("a", "b", 1)) == :added
  expect state.record(7, measured("a", "c", 1)) fails :full
  expect state.record(7, measured("b", "a", 2)) == :replaced
}

test "a full store opens no new observation" {
  var state = State { observations: store.Table(max_rows: 1) }
  state.open_if_new(7, defaults)
  state.open_if_new(7, Defaults { reference: "b", scale: :auto })
  expect state.open_if_new(8, defaults) fails :full
  expect state.set_scale(8, :auto, defaults) fails :full
  expect state.observation(7).reference == "a"
  expect state.observation(7).scale == :fixed(1)
}

test "the rules refuse a pair that's spelled backward, or has no observation" {
  (key, rule): (PairKey, Text) = each(
    ((7, "b", "a"), "a pair is stored under only one spelling"),
    ((7, "a", "a"), "a pair is stored under only one spelling"),
    ((8, "a", "b"), "a reading is stored only for an observation that exists"),
  )
  var before = State {}, tx = fake_tx("", Moment.epoch())
  before.open_if_new(7, defaults)
  var after = copy before
  after.readings.put(key, Reading { delay: 1, uncertainty: 1 })
  tx.skip_proof()
  run_rules(before, after, edit tx)
  expect tx.broken_rule is some(broken) and "{broken.text()}" == rule
}
