// These tests run the real main on a simulated network, disk and clock.
import concurrency_check { Call, Timing }
import tasks
import server/scenarios { checkpoint, power_loss, send_sigterm, set_disk_fault, start }
import ./delay_line { Step }
import ./model
import ./model_server { Action, Id, Server }
import ./samples { Noise }
import ./scenes/harness {
  antenna_tokens, call, call_on, every_pair, nine_noisy_links, pairs_that_are, quality_line, report,
  restart, token, with_server,
}

with scenarios

// ## Understated uncertainties

test "too much noise turns checked into noisy, and leaves the other supports" {
  with_server(() => {
    report("{nine_noisy_links}, d-e 0.2, g-e 7")
    expect pairs_that_are("faulty") == "b-c"
    expect call("b", "CORRECTION 7") == "WARN 0.167 0.068 a noisy"
    expect call("g", "CORRECTION 7") == "WARN -7.000 0.118 a unchecked"
    expect call("a", "CORRECTION 7") == "OK 0.000 0.000 a reference"
    expect call("b", "QUALITY 7")
      == "OK 6 fixed 1.0 5 2.58\na 4 0 0\nb 3 0 1\nc 3 0 1\nd 4 0 0\ne 5 0 0\ng 1 0 0"
  })
}

test "auto ends the warning and takes the link back, whichever antenna is the reference" {
  with_server(() => {
    report("{nine_noisy_links}, d-e 0.2, g-e 7")
    expect call("ops", "SCALE 7 auto") == "OK"
    expect quality_line() == "OK 6 auto 2.6 6 1.36"
    expect call("a", "LINKS 7").count("accepted") == 11
    expect call("b", "CORRECTION 7") == "OK 0.000 0.164 a checked"

    before = call("ops", "QUALITY 7")
    expect call("ops", "REFERENCE 7 c\nQUALITY 7") == "OK\n{before}"

    // Nobody has measured i, and a restart makes the server fit again.
    restart()
    expect call("ops", "REFERENCE 7 i\nQUALITY 7") == "OK\n{before}"
  })
}

test "auto follows the latest readings, and leaves out the triangles that have a fault" {
  with_server(() => {
    expect call("ops", "SCALE 7 auto\nQUALITY 7") == "OK\nOK 0 auto 1.0 0 -"
    expect call("ops", "OBSERVATIONS") == "OK 1\n7 a 0"
    report(nine_noisy_links)
    expect quality_line() == "OK 5 auto 1.0 4 2.58"
    report("d-e 0.2")
    expect quality_line() == "OK 5 auto 2.6 6 1.36"

    report("a-f 0.1, b-f -0.2, c-f 30, d-f 0.2, e-f -0.1")
    expect quality_line() == "OK 6 auto 1.7 9 1.79"
    expect pairs_that_are("faulty") == "c-f"
    expect call("f", "CORRECTION 7") == "OK 0.017 0.104 a checked"
  })
}

test "the factor stops at 20, and may take an uncertainty past 1,000 ns" {
  with_server(() => {
    report("{every_pair("abcde")} 3")
    expect call("ops", "SCALE 7 auto") == "OK"
    expect quality_line() == "OK 5 auto 20.0 6 0.87"
    expect call("e", "CORRECTION 7") == "OK 4.800 1.265 a checked"
    report("g-a 0 ±1000")
    expect call("g", "CORRECTION 7") == "WARN 0.000 20000.000 a unchecked"
  })
}

test "a dead receiver stands out in QUALITY, and isn't taken for noise" {
  with_server(() => {
    report("{every_pair("abcde")} 0, a-f 400, b-f 401, c-f -200, d-f 50, e-f 0")
    expect call("ops", "REFERENCE 7 f\nSCALE 7 auto") == "OK\nOK"
    expect call("a", "CORRECTION 7") == "WARN -400.495 600.496 f disputed"
    expect call("a", "QUALITY 7")
      == "OK 6 auto 1.0 6 0.00\na 4 1 0\nb 4 1 0\nc 4 1 0\nd 4 1 0\ne 4 1 0\nf 0 5 0"
  })
}

test "noise counts even where no chain joins it to the reference" {
  with_server(() => {
    report("a-b 0, a-c 0, b-c 0, g-h 0, g-i 0, h-i 0.84")
    expect call("a", "LINKS 7").count("accepted") == 6
    expect quality_line() == "OK 6 fixed 1.0 2 3.43"
    expect call("b", "CORRECTION 7") == "WARN 0.000 0.082 a noisy"
    expect call("g", "CORRECTION 7") == "NONE a"

    expect call("h", "REPORT 7 i 0.75 0.1") == "OK replaced"
    expect quality_line() == "OK 6 fixed 1.0 2 3.06"
    expect call("b", "CORRECTION 7") == "OK 0.000 0.082 a checked"
  })
}

test "a scale changes the answers and no reading, so setting it back restores them" {
  with_server(() => {
    report("b-a 10, c-b 5, c-a 16.2")
    expect call("c", "CORRECTION 7") == "WARN -15.800 0.983 a disputed"
    expect call("c", "QUALITY 7") == "OK 3 fixed 1.0 0 -\na 0 2 0\nb 0 2 0\nc 0 2 0"
    questions = "CORRECTION 7\nANTENNAS 7\nLINKS 7\nQUALITY 7"
    at_first = call("c", questions)

    expect call("ops", "SCALE 7 1.5") == "OK"
    expect call("c", "CORRECTION 7") == "WARN -15.800 0.122 a noisy"
    expect quality_line() == "OK 3 fixed 1.5 1 4.62"

    expect call("ops", "SCALE 7 2") == "OK"
    expect call("c", "CORRECTION 7") == "OK -15.800 0.163 a checked"
    expect call("c", "LINKS 7").contains("\na b -10.000 0.100 0.400 accepted\n")
    expect call("b", "REPORT 7 a 10 0.1") == "OK unchanged"

    expect call("ops", "SCALE 7 auto") == "OK"
    expect quality_line() == "OK 3 auto 1.0 0 -"

    expect call("ops", "SCALE 7 1") == "OK"
    expect call("c", questions) == at_first
  })
}

test "a SCALE that's refused opens nothing" {
  with_server(() => {
    for value in "0.9 20.1 1.25 -2 AUTO 0 NaN 1e99 fixed".words() {
      expect call("ops", "SCALE 7 {value}") == "ERR bad_scale"
    }

    expect call("b", "SCALE 7 2") == "ERR operators_only"
    expect call("ops", "SCALE 7\nSCALE x 2") == "ERR bad_arguments\nERR bad_observation"
    expect call("ops", "OBSERVATIONS") == "OK 0"
    expect call("b", "QUALITY\nQUALITY x\nQUALITY 7")
      == "ERR bad_arguments\nERR bad_observation\nERR unknown_observation"
  })
}

test "a scale survives a power failure, and another default affects only new observations" {
  with_server(() => {
    expect call("ops", "SCALE 1 2.50") == "OK"
    expect call("b", "REPORT 2 a 1 1") == "OK added"
    power_loss()
    restart(["--scale", "auto"])

    expect call("b", "REPORT 2 a 2 1\nREPORT 3 a 1 1") == "OK replaced\nOK added"
    expect call("ops", "REFERENCE 1 b\nREFERENCE 4 b") == "OK\nOK"
    expect quality_line(1) == "OK 0 fixed 2.5 0 -"
    expect quality_line(2) == "OK 2 fixed 1.0 0 -"
    expect quality_line(3) == "OK 2 auto 1.0 0 -"
    expect quality_line(4) == "OK 0 auto 1.0 0 -"

    expect call("ops", "FORGET 1\nREFERENCE 1 a") == "OK\nOK"
    expect quality_line(1) == "OK 0 auto 1.0 0 -"
  })
}

// The last release without scales wrote these, for b's `REPORT 7 a 10 0.1` and for `REFERENCE 8 c`.
// The log's padding is cut off.
const store_before_scales = embed "../test/store_before_scales/"

test "an observation that was stored before there were scales has a scale of 1" {
  with_server(() => {
    send_sigterm()
    for (name, contents) in store_before_scales { scenarios.write_file("data/{name}", contents) }
    restart(["--scale", "auto"])
    expect quality_line() == "OK 2 fixed 1.0 0 -"
    expect call("ops", "OBSERVATIONS") == "OK 2\n7 a 1\n8 c 0"
    expect call("b", "CORRECTION 7") == "WARN -10.000 0.100 a unchecked"
    expect call("ops", "SCALE 7 2") == "OK"
    expect call("b", "CORRECTION 7") == "WARN -10.000 0.200 a unchecked"
  })
}

// ## Whole steps
//
// Where either neighbouring step would be near enough, these expect the one that NOTES.md gives.

test "a delay that's a whole number of steps stays as it is" {
  with_server(() => {
    restart(["--step", "0.5"])
    report("b-a 10, c-b 5.5, c-a 15.5")
    expect call("b", "CORRECTION 7") == "OK -10.000 0.082 a checked"
    expect call("c", "CORRECTION 7") == "OK -15.500 0.082 a checked"
    expect call("a", "CORRECTION 7") == "OK 0.000 0.000 a reference"
  })
}

test "a delay between two steps always gets the same one, and its report keeps every picosecond" {
  step = each("0.5", "0.50")
  with_server(() => {
    restart(["--step", step])
    report("b-a 10.1, d-c 3")
    reply = "WARN -10.000 0.100 a unchecked"
    expect call("b", "CORRECTION 7\nCORRECTION 7") == "{reply}\n{reply}"

    restart(["--step", step])
    expect call("b", "CORRECTION 7") == reply
    expect call("b", "ANTENNAS 7")
      == "OK 4\na OK 0.000 0.000 a reference\nb {reply}\nc NONE a\nd NONE a"
    expect call("d", "CORRECTION 7") == "NONE a"
    expect call("b", "LINKS 7").contains("\na b -10.100 0.100 0.000 accepted\n")
    expect call("b", "REPORT 7 a 10.1 0.1") == "OK unchanged"
    expect call("b", "REPORT 7 a 10.101 0.1") == "OK replaced"
  })
}

test "the step covers disputes and scales, and a restart brings the new one" {
  with_server(() => {
    restart(["--step", "0.25"])
    report("b-a 10, c-b 5, c-a 16.2")
    expect call("c", "CORRECTION 7") == "WARN -15.750 0.983 a disputed"
    expect call("ops", "SCALE 7 2") == "OK"
    expect call("c", "CORRECTION 7") == "OK -15.750 0.163 a checked"
    expect quality_line() == "OK 3 fixed 2.0 1 3.46"

    restart(["--step", "0.2"])
    expect call("c", "CORRECTION 7") == "OK -15.800 0.163 a checked"
    restart()
    expect call("c", "CORRECTION 7") == "OK -15.800 0.163 a checked"
  })
}

test "the largest delay takes the largest step, or one that doesn't divide it" {
  with_server(() => {
    restart(["--step", "1000"])
    report("b-a -1000000000")
    expect call("b", "CORRECTION 7") == "WARN 1000000000.000 0.100 a unchecked"
    restart(["--step", "0.003"])
    expect call("b", "CORRECTION 7") == "WARN 999999999.999 0.100 a unchecked"
  })
}

test "a delay that goes to zero has no sign" {
  with_server(() => {
    restart(["--step", "0.5"])
    report("b-a 0.1, c-a -0.1")
    expect call("b", "CORRECTION 7") == "WARN 0.000 0.100 a unchecked"
    expect call("c", "CORRECTION 7") == "WARN 0.000 0.100 a unchecked"
  })
}

// Under b, every exact delay is nearest to zero, which would put c level with a and b.
test "a new reference changes no difference between delays in whole steps" {
  with_server(() => {
    restart(["--step", "0.5"])
    report("b-a 0.2, c-a 0.4")
    for (reference, delays) in [
      ("a", "0.000 0.000 -0.500"),
      ("b", "0.000 0.000 -0.500"),
      ("c", "0.500 0.500 0.000"),
    ] {
      expect call("ops", "REFERENCE 7 {reference}") == "OK"
      listed = call("ops", "ANTENNAS 7")
      expect listed.lines().filter_map(line => line.words().get(2)).join(" ") == delays
    }
  })
}

test "a delay can move by a step when an earlier name joins its group" {
  with_server(() => {
    restart(["--step", "0.5"])
    expect call("ops", "REFERENCE 7 b") == "OK"
    report("c-b 0.2")
    expect call("c", "CORRECTION 7") == "WARN 0.000 0.100 b unchecked"

    report("b-a 0.1")
    expect call("c", "CORRECTION 7") == "WARN -0.500 0.100 b unchecked"
  })
}

// c's fitted delay is -14.7495 in the first array, and -14.7115 in the second.
test "a faulty link doesn't tip a delay that's exactly between two picoseconds" {
  first = ("b-c -15.204, c-d 7.936", "a-c -64.742")
  second = ("b-c -15.166, c-d 7.898", "a-c -64.704")
  ((good, fault), step, either) = each(
    (first, "0.5", ["-15.000", "-14.500"]),
    (first, "0.001", ["-14.750", "-14.749"]),
    (second, "0.016", ["-14.720", "-14.704"]),
    (second, "0.001", ["-14.712", "-14.711"]),
  )
  with_server(() => {
    restart(["--step", step])
    report("a-b 0.47, a-d -6.829, b-d -7.416, {good}")
    expect either.map(delay => "OK {delay} 0.100 a checked").has(call("c", "CORRECTION 7"))

    before = call("c", "ANTENNAS 7")
    report(fault)
    expect pairs_that_are("faulty") == "a-c"
    expect call("c", "ANTENNAS 7") == before
  })
}

test "a step shows in no other reply, and restarting without it restores every answer" {
  with_server(() => {
    report("{nine_noisy_links}, d-e 0.2, g-e 7.1")
    others = "LINKS 7\nQUALITY 7\nOBSERVATIONS"
    (corrections, other_replies) = (call("ops", "ANTENNAS 7"), call("ops", others))

    restart(["--step", "0.25"])
    expect call("b", "CORRECTION 7") == "WARN 0.250 0.068 a noisy"
    expect call("g", "REPORT 7 e 9 0.1\nREPORT 7 e 7.1 0.1") == "OK replaced\nOK replaced"
    expect call("ops", others) == other_replies

    restart()
    expect call("ops", "ANTENNAS 7") == corrections
    expect call("ops", others) == other_replies
  })
}

// ## Beside a plain model

fn ask(action: Action) -> Text {
  (caller, request) = action.request()
  call(caller, request)
}

type Actions = List<Action> where it.size <= 12

test "each reply is the model's, and a power failure loses nothing" (
  before: Actions,
  after: Actions,
) {
  with_server(() => {
    var server = Server {}
    for actions in [before, after] {
      for action in actions {
        expect model.says(ask(action), server.answer(action))
        expect model.says(ask(:observations), server.answer(:observations))

        // This leaves a fit in memory, for the next action to make stale.
        for id in Id.all {
          expect model.says(ask(:antennas(id)), server.answer(:antennas(id)))
        }
      }

      power_loss()
      restart()
      expect model.says(ask(:observations), server.answer(:observations))
      for id in Id.all {
        expect model.says(ask(:links(id)), server.answer(:links(id)))
        expect model.says(ask(:quality(id)), server.answer(:quality(id)))
      }
    }
  })
}

test "under any --step, each reply is the model's, and a restart leaves no trace of it" (
  actions: Actions,
  step: Step,
) {
  triangle = [report_action(1, 0, 100), report_action(2, 1, 50), report_action(2, 0, -100)]
  questions =
    Id.all.flat_map(id => [Action.correction(id, 2), :antennas(id), :links(id), :quality(id)])
  with_server(() => {
    restart(["--step", "{step}"])
    var server = Server { step: step.units }
    for action in triangle + actions + questions {
      expect model.says(ask(action), server.answer(action))
    }

    restart()
    server.step = 1
    for action in questions + [:observations] {
      expect model.says(ask(action), server.answer(action))
    }
  })
}

// ## Questions that are asked during a change

type Asked = Call<Action, Text>

// Each caller takes its actions in turn. An action that got no reply, or `ERR down`, has no result.
fn at_once(callers: [List<Action>], pace: Timing = Timing {}) -> List<Asked> {
  concurrency_check.merge(tasks.map_index(callers.size, number => {
    callers[number].map(next => {
      concurrency_check.call_or_unknown(next, pace, action => {
        (caller, request) = action.request()

        // A simulation may cancel this caller, and a scene can't go on if its own wait is canceled.
        reply = tasks.uncanceled(forever, () => call_on("caller {number}", caller, request))
        if reply is "" | "ERR down" { none } else { some(reply) }
      })
    })
  }))
}

// Whether the model gives the same replies, to some order of the requests that fits their times.
fn is_explained(asked: [Asked]) -> Bool {
  violation = concurrency_check.find_violation(Server {}, asked, (edit server, one) => {
    expected = server.answer(one.request)
    one.result is some(reply) and model.says(reply, expected)
  })

  violation is none
}

fn report_action(own: Int, other: Int, percent: Int) -> Action {
  :report(:usual, own, other, Noise { uncertainty: 20, percent })
}

// A triangle, with its fit in memory.
fn opening() -> List<Asked> {
  reports = [report_action(1, 0, 100), report_action(2, 1, 50), report_action(2, 0, -100)]
  at_once([reports + [:set_reference(:usual, 1), :correction(:usual, 2)]])
}

fn closing() -> List<Asked> {
  at_once([
    Id.all.flat_map(id => [Action.antennas(id), :links(id), :quality(id)]) + [:observations],
  ])
}

type FewActions = List<Action> where it.size <= 3

test "callers who act at once get the replies of some order, however slow the disk" (
  callers: [FewActions; 3],
  is_slow: Bool,
) {
  with_server(() => {
    var asked = opening()
    if is_slow { set_disk_fault(:slow(300ms), optional: true) }
    asked += at_once(callers, Timing { gaps: [0s, 1ms, 150ms] })
    asked += closing()
    expect asked.all(one => one.result is not none)
    expect is_explained(asked)
  })
}

test "whatever fails during a FORGET, a REFERENCE, a SCALE or a REPORT, no correction is stale" {
  change: Action = each(:forget(:usual), :set_reference(:usual, 0), :set_scale(:usual, :fixed(3)))
  questions: List<Action> = List.filled(3, :correction(:usual, 2))
  with_server(() => {
    var asked = opening()
    asked += simulate(() => at_once([[change, report_action(2, 0, 100)], questions]))
    after = closing()
    expect after.all(one => one.result is not none)
    expect is_explained(asked + after)
  })
}

test "a write that the disk holds up or refuses shows in no answer before it's saved" {
  (caller, request) = each(
    ("b", "REPORT 7 a 20 1"),
    ("ops", "REFERENCE 7 b"),
    ("ops", "SCALE 7 2"),
    ("ops", "FORGET 7"),
  )
  (fault, reply): (scenarios.DiskFault, Text) = each((:full, "ERR down"), (:slow(2s), "OK"))
  with_server(() => {
    expect call("b", "REPORT 7 a 10 1") == "OK added"
    set_disk_fault(fault)
    tasks.all(
      () => { expect call(caller, request).starts_with(reply) },
      () => {
        _ = tasks.sleep(50ms)
        expect call_on("reader", "b", "CORRECTION 7") == "WARN -10.000 1.000 a unchecked"
      },
    )

    // If the write was refused, this one takes the revision that it would have had.
    set_disk_fault(:ok)
    expect call("ops", "REFERENCE 7 a\nSCALE 7 1") == "OK\nOK"
    expect call("b", "REPORT 7 a 30 1\nCORRECTION 7").ends_with("\nWARN -30.000 1.000 a unchecked")
  })
}

// ## Settings

test "an antenna that's taken out of the array keeps its readings, and can't be named or sign in" {
  with_server(() => {
    report("b-a 10, c-b 5")
    start([antenna_tokens(["a", "c"])])
    expect call("c", "CORRECTION 7") == "WARN -15.000 0.141 a unchecked"
    expect call("c", "ANTENNAS 7").contains("\nb WARN -10.000 0.100 a unchecked\n")
    expect call("c", "REPORT 7 b 5 0.1") == "ERR unknown_antenna"
    expect call("ops", "REFERENCE 7 b") == "ERR unknown_antenna"
    expect call("b", "CORRECTION 7") == "ERR denied"
  })
}

test "the server doesn't start with a bad list of antennas" {
  too_many = List.filled_by(256, number => "n{number}") + ["a"]
  names: List<Text> = each(["b", "c"], ["a", "not.a.name"], ["a", "x".repeat(33)], too_many)
  with_server(() => {
    send_sigterm()
    since = checkpoint()
    start([antenna_tokens(names)])
    expect since.exit_codes() == [2]
  })
}

test "the server doesn't start if an agent's token is also an operator's" {
  with_server(() => {
    send_sigterm()
    since = checkpoint()
    start(["OPERATOR_TOKENS=ops:{token("b")}"])
    expect since.exit_codes() == [2]
  })
}

test "the server doesn't start with a bad scale" {
  scale = each("0.9", "20.1", "1.25", "-2", "AUTO")
  with_server(() => {
    send_sigterm()
    since = checkpoint()
    restart(["--scale", scale])
    expect since.exit_codes() == [2]
  })
}

test "the server doesn't start with a bad step, and names the option" {
  step = each("0", "-0.5", "0.0005", "0.5005", "1000.001", "auto", "NaN", "")
  with_server(() => {
    send_sigterm()
    since = checkpoint()
    restart(["--step", step])
    expect since.exit_codes() == [2]
    expect since.was_logged("--step")
  })
}
