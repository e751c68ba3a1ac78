// These tests run the real main on a simulated network, disk and clock.
import concurrency_check { Call, Timing }
import tasks
import server/scenarios { checkpoint, power_loss, send_sigterm, set_disk_fault, start }
import ./delay_line { Step }
import ./model
import ./model_server { Action, Id, Server }
import ./samples { Noise }
import ./scenes/harness { antenna_tokens, call, call_on, report, restart, token, with_server }

with scenarios

// ## Beside a plain model

fn ask(action: Action) -> Text {
  (caller, request) = action.request()
  call(caller, request)
}

type Actions = List<Action> where it.size <= 12

test "each reply is the model's, and a power failure loses nothing" (
  before: Actions,
  after: Actions,
) {
  with_server(() => {
    var server = Server {}
    for actions in [before, after] {
      for action in actions {
        expect model.says(ask(action), server.answer(action))
        expect model.says(ask(:observations), server.answer(:observations))

        // This leaves a fit in memory, for the next action to make stale.
        for id in Id.all {
          expect model.says(ask(:antennas(id)), server.answer(:antennas(id)))
        }
      }

      power_loss()
      restart()
      expect model.says(ask(:observations), server.answer(:observations))
      for id in Id.all {
        expect model.says(ask(:links(id)), server.answer(:links(id)))
        expect model.says(ask(:quality(id)), server.answer(:quality(id)))
      }
    }
  })
}

test "under any --step, each reply is the model's, and a restart leaves no trace of it" (
  actions: Actions,
  step: Step,
) {
  triangle = [report_action(1, 0, 100), report_action(2, 1, 50), report_action(2, 0, -100)]
  questions =
    Id.all.flat_map(id => [Action.correction(id, 2), :antennas(id), :links(id), :quality(id)])
  with_server(() => {
    restart(["--step", "{step}"])
    var server = Server { step: step.units }
    for action in triangle + actions + questions {
      expect model.says(ask(action), server.answer(action))
    }

    restart()
    server.step = 1
    for action in questions + [:observations] {
      expect model.says(ask(action), server.answer(action))
    }
  })
}

// ## Questions that are asked during a change

type Asked = Call<Action, Text>

// Each caller takes its actions in turn. An action that got no reply, or `ERR down`, has no result.
fn at_once(callers: [List<Action>], pace: Timing = Timing {}) -> List<Asked> {
  concurrency_check.merge(tasks.map_index(callers.size, number => {
    callers[number].map(next => {
      concurrency_check.call_or_unknown(next, pace, action => {
        (caller, request) = action.request()

        // A simulation may cancel this caller, and a scene can't go on if its own wait is canceled.
        reply = tasks.uncanceled(forever, () => call_on("caller {number}", caller, request))
        if reply is "" | "ERR down" { none } else { some(reply) }
      })
    })
  }))
}

// Whether the model gives the same replies, to some order of the requests that fits their times.
fn is_explained(asked: [Asked]) -> Bool {
  violation = concurrency_check.find_violation(Server {}, asked, (edit server, one) => {
    expected = server.answer(one.request)
    one.result is some(reply) and model.says(reply, expected)
  })

  violation is none
}

fn report_action(own: Int, other: Int, percent: Int) -> Action {
  :report(:usual, own, other, Noise { uncertainty: 20, percent })
}

// A triangle, with its fit in memory.
fn opening() -> List<Asked> {
  reports = [report_action(1, 0, 100), report_action(2, 1, 50), report_action(2, 0, -100)]
  at_once([reports + [:set_reference(:usual, 1), :correction(:usual, 2)]])
}

fn closing() -> List<Asked> {
  at_once([
    Id.all.flat_map(id => [Action.antennas(id), :links(id), :quality(id)]) + [:observations],
  ])
}

type FewActions = List<Action> where it.size <= 3

test "callers who act at once get the replies of some order, however slow the disk" (
  callers: [FewActions; 3],
  is_slow: Bool,
) {
  with_server(() => {
    var asked = opening()
    if is_slow { set_disk_fault(:slow(300ms), optional: true) }
    asked += at_once(callers, Timing { gaps: [0s, 1ms, 150ms] })
    asked += closing()
    expect asked.all(one => one.result is not none)
    expect is_explained(asked)
  })
}

test "whatever fails during a FORGET, a REFERENCE, a SCALE or a REPORT, no correction is stale" {
  change: Action = each(:forget(:usual), :set_reference(:usual, 0), :set_scale(:usual, :fixed(3)))
  questions: List<Action> = List.filled(3, :correction(:usual, 2))
  with_server(() => {
    var asked = opening()
    asked += simulate(() => at_once([[change, report_action(2, 0, 100)], questions]))
    after = closing()
    expect after.all(one => one.result is not none)
    expect is_explained(asked + after)
  })
}

test "a write that the disk holds up or refuses shows in no answer before it's saved" {
  (caller, request) = each(
    ("b", "REPORT 7 a 20 1"),
    ("ops", "REFERENCE 7 b"),
    ("ops", "SCALE 7 2"),
    ("ops", "FORGET 7"),
  )
  (fault, reply): (scenarios.DiskFault, Text) = each((:full, "ERR down"), (:slow(2s), "OK"))
  with_server(() => {
    expect call("b", "REPORT 7 a 10 1") == "OK added"
    set_disk_fault(fault)
    tasks.all(
      () => { expect call(caller, request).starts_with(reply) },
      () => {
        _ = tasks.sleep(50ms)
        expect call_on("reader", "b", "CORRECTION 7") == "WARN -10.000 1.000 a unchecked"
      },
    )

    // If the write was refused, this one takes the revision that it would have had.
    set_disk_fault(:ok)
    expect call("ops", "REFERENCE 7 a\nSCALE 7 1") == "OK\nOK"
    expect call("b", "REPORT 7 a 30 1\nCORRECTION 7").ends_with("\nWARN -30.000 1.000 a unchecked")
  })
}

// ## Settings

test "an antenna that's taken out of the array keeps its readings, and can't be named or sign in" {
  with_server(() => {
    report("b-a 10, c-b 5")
    start([antenna_tokens(["a", "c"])])
    expect call("c", "CORRECTION 7") == "WARN -15.000 0.141 a unchecked"
    expect call("c", "ANTENNAS 7").contains("\nb WARN -10.000 0.100 a unchecked\n")
    expect call("c", "REPORT 7 b 5 0.1") == "ERR unknown_antenna"
    expect call("ops", "REFERENCE 7 b") == "ERR unknown_antenna"
    expect call("b", "CORRECTION 7") == "ERR denied"
  })
}

test "the server doesn't start with a bad list of antennas" {
  too_many = List.filled_by(256, number => "n{number}") + ["a"]
  names: List<Text> = each(["b", "c"], ["a", "not.a.name"], ["a", "x".repeat(33)], too_many)
  with_server(() => {
    send_sigterm()
    since = checkpoint()
    start([antenna_tokens(names)])
    expect since.exit_codes() == [2]
  })
}

test "the server doesn't start if an agent's token is also an operator's" {
  with_server(() => {
    send_sigterm()
    since = checkpoint()
    start(["OPERATOR_TOKENS=ops:{token("b")}"])
    expect since.exit_codes() == [2]
  })
}

test "the server doesn't start with a bad scale" {
  scale = each("0.9", "20.1", "1.25", "-2", "AUTO")
  with_server(() => {
    send_sigterm()
    since = checkpoint()
    restart(["--scale", scale])
    expect since.exit_codes() == [2]
  })
}

test "the server doesn't start with a bad step, and names the option" {
  step = each("0", "-0.5", "0.0005", "0.5005", "1000.001", "auto", "NaN", "")
  with_server(() => {
    send_sigterm()
    since = checkpoint()
    restart(["--step", step])
    expect since.exit_codes() == [2]
    expect since.was_logged("--step")
  })
}
