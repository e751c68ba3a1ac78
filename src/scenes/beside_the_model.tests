// Sets the server's replies beside those of the plain model in model_server.tests.
import concurrency_check { Call, Timing }
import tasks
import server/scenarios { power_loss, set_disk_fault }
import ../delay_line { Step }
import ../model
import ../model_server { Action, Id, Server }
import ../samples { Noise }
import ./harness { call, call_on, restart, with_server }

with scenarios

fn ask(action: Action) -> Text {
  (caller, request) = action.request()
  call(caller, request)
}

type Actions = List<Action> where it.size <= 12

type Asked = Call<Action, Text>

// Each caller takes its actions in turn. An action that got no reply, or `ERR down`, has no result.
fn at_once(callers: [List<Action>], pace: Timing = Timing {}) -> List<Asked> {
  concurrency_check.merge(tasks.map_index(callers.size, number => {
    callers[number].map(next => {
      concurrency_check.call_or_unknown(next, pace, action => {
        (caller, request) = action.request()

        // A simulation may cancel this caller, and a scene can't go on if its own wait is canceled.
        reply = tasks.uncanceled(forever, () => call_on("caller {number}", caller, request))
        if reply is "" | "ERR down" { none } else { some(reply) }
      })
    })
  }))
}

// Whether the model gives the same replies, to some order of the requests that fits their times.
fn is_explained(asked: [Asked]) -> Bool {
  violation = concurrency_check.find_violation(Server {}, asked, (edit server, one) => {
    expected = server.answer(one.request)
    one.result is some(reply) and model.says(reply, expected)
  })

  violation is none
}

fn report_action(own: Int, other: Int, percent: Int) -> Action {
  :report(:usual, own, other, Noise { uncertainty: 20, percent })
}

// A triangle, with its fit in memory.
fn opening() -> List<Asked> {
  reports = [report_action(1, 0, 100), report_action(2, 1, 50), report_action(2, 0, -100)]
  at_once([reports + [:set_reference(:usual, 1), :correction(:usual, 2)]])
}

fn closing() -> List<Asked> {
  at_once([
    Id.all.flat_map(id => [Action.antennas(id), :links(id), :quality(id)]) + [:observations],
  ])
}

type FewActions = List<Action> where it.size <= 3

// ## One request at a time

test "each reply is the model's, and a power failure loses nothing" (
  before: Actions,
  after: Actions,
) {
  with_server(() => {
    var server = Server {}
    for actions in [before, after] {
      for action in actions {
        expect model.says(ask(action), server.answer(action))
        expect model.says(ask(:observations), server.answer(:observations))

        // This leaves a fit in memory, for the next action to make stale.
        for id in Id.all {
          expect model.says(ask(:antennas(id)), server.answer(:antennas(id)))
        }
      }

      power_loss()
      restart()
      expect model.says(ask(:observations), server.answer(:observations))
      for id in Id.all {
        expect model.says(ask(:links(id)), server.answer(:links(id)))
        expect model.says(ask(:quality(id)), server.answer(:quality(id)))
      }
    }
  })
}

test "under any --step, each reply is the model's, and a restart leaves no trace of it" (
  actions: Actions,
  step: Step,
) {
  triangle = [report_action(1, 0, 100), report_action(2, 1, 50), report_action(2, 0, -100)]
  questions =
    Id.all.flat_map(id => [Action.correction(id, 2), :antennas(id), :links(id), :quality(id)])
  with_server(() => {
    restart(["--step", "{step}"])
    var server = Server { step: step.units }
    for action in triangle + actions + questions {
      expect model.says(ask(action), server.answer(action))
    }

    restart()
    server.step = 1
    for action in questions + [:observations] {
      expect model.says(ask(action), server.answer(action))
    }
  })
}

// ## Questions that are asked during a change

test "callers who act at once get the replies of some order, however slow the disk" (
  callers: [FewActions; 3],
  is_slow: Bool,
) {
  with_server(() => {
    var asked = opening()
    if is_slow { set_disk_fault(:slow(300ms), optional: true) }
    asked += at_once(callers, Timing { gaps: [0s, 1ms, 150ms] })
    asked += closing()
    expect asked.all(one => one.result is not none)
    expect is_explained(asked)
  })
}

test "whatever fails during a FORGET, a REFERENCE, a SCALE or a REPORT, no correction is stale" {
  change: Action = each(:forget(:usual), :set_reference(:usual, 0), :set_scale(:usual, :fixed(3)))
  questions: List<Action> = List.filled(3, :correction(:usual, 2))
  with_server(() => {
    var asked = opening()
    asked += simulate(() => at_once([[change, report_action(2, 0, 100)], questions]))
    after = closing()
    expect after.all(one => one.result is not none)
    expect is_explained(asked + after)
  })
}
