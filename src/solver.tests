// A fit takes no time in main.tests. These tests make a caller wait for one, by holding its turn.
import tasks
import server/rules
import server/saved_state
import server/scenarios
import ./measurement { Delay, Measurement, Reading }
import ./scaling { Scale }
import ./state { Defaults }

with scenarios, saved_state.Store = database.open_in("data"), Solutions = Memory()

const defaults = Defaults { reference: "a", scale: :fixed(1) }

fn report(delay: Delay) {
  measured = Measurement { first: "a", second: "b", reading: Reading { delay, uncertainty: 1 } }
  database.change(rules.no_caller(), (state, _) => {
    state.open_if_new(7, defaults)
    _ = state.record(7, measured)
  })
}

fn set_reference(reference: Antenna) {
  database.change(rules.no_caller(), (state, _) => state.set_reference(7, reference, defaults))
}

fn set_scale(scale: Scale) {
  database.change(rules.no_caller(), (state, _) => state.set_scale(7, scale, defaults))
}

fn forget() {
  database.change(rules.no_caller(), (state, _) => state.forget(7))
}

// Returns the reference, the delay that was fitted and the factor.
fn ask() -> Text {
  Consensus { solution, reference } = consensus(7) catch reason { return reason.name }
  "{reference} {solution.findings()[0].measured.reading.delay} {solution.factor}"
}

// Two callers ask, and wait for their turns until the change has been made.
fn ask_during(change: fn()) -> List<Text> {
  (_, answers) = tasks.all(
    () => slots.run_when_free("observation 7", () => 1, 1s, () => {
      _ = tasks.sleep(2s)
      change()
    }),
    () => {
      _ = tasks.sleep(1s)
      tasks.map_index(2, _ => ask())
    },
  )

  answers
}

test "a caller who waits never gets new readings with the reference from before them" {
  report(1)
  set_reference("b")
  answers = ask_during(() => {
    if each(true, false) { forget() } else { set_reference("a") }
    report(2)
  })

  expect answers == ["a 2.000 1.0", "a 2.000 1.0"]
}

test "a caller who waits gets the readings, the reference and the scale of one moment" {
  report(1)
  answers = ask_during(() => {
    set_reference("b")
    set_scale(:fixed(3))
    report(2)
  })

  expect answers == ["b 2.000 3.0", "b 2.000 3.0"]
}

test "a caller who waits through a FORGET is told that there's no such observation" {
  report(1)
  expect ask_during(() => forget()) == ["unknown_observation", "unknown_observation"]
}

test "a caller who waits too long is told that the server is busy" {
  report(1)
  expect ask_during(() => { _ = tasks.sleep(3m) }) == ["busy", "busy"]
  expect ask() == "a 1.000 1.0"
}

test "callers share a fit until the readings or the scale change, even if the reference does" {
  report(1)
  expect tasks.map_index(3, _ => ask()).all(answer => answer == "a 1.000 1.0")
  set_reference("b")
  report(1)
  set_scale(:fixed(1))
  expect ask() == "b 1.000 1.0"
  expect Solutions.remember.calls.size == 1
}
