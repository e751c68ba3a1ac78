// Understated uncertainties: the warning, QUALITY and SCALE.
import server/scenarios { power_loss, send_sigterm }
import ./harness {
  call, every_pair, nine_noisy_links, pairs_that_are, quality_line, report, restart, with_server,
}

with scenarios

test "too much noise turns checked into noisy, and leaves the other supports" {
  with_server(() => {
    report("{nine_noisy_links}, d-e 0.2, g-e 7")
    expect pairs_that_are("faulty") == "b-c"
    expect call("b", "CORRECTION 7") == "WARN 0.167 0.068 a noisy"
    expect call("g", "CORRECTION 7") == "WARN -7.000 0.118 a unchecked"
    expect call("a", "CORRECTION 7") == "OK 0.000 0.000 a reference"
    expect call("b", "QUALITY 7")
      == "OK 6 fixed 1.0 5 2.58\na 4 0 0\nb 3 0 1\nc 3 0 1\nd 4 0 0\ne 5 0 0\ng 1 0 0"
  })
}

test "auto ends the warning and takes the link back, whichever antenna is the reference" {
  with_server(() => {
    report("{nine_noisy_links}, d-e 0.2, g-e 7")
    expect call("ops", "SCALE 7 auto") == "OK"
    expect quality_line() == "OK 6 auto 2.6 6 1.36"
    expect call("a", "LINKS 7").count("accepted") == 11
    expect call("b", "CORRECTION 7") == "OK 0.000 0.164 a checked"

    before = call("ops", "QUALITY 7")
    expect call("ops", "REFERENCE 7 c\nQUALITY 7") == "OK\n{before}"

    // Nobody has measured i, and a restart makes the server fit again.
    restart()
    expect call("ops", "REFERENCE 7 i\nQUALITY 7") == "OK\n{before}"
  })
}

test "auto follows the latest readings, and leaves out the triangles that have a fault" {
  with_server(() => {
    expect call("ops", "SCALE 7 auto\nQUALITY 7") == "OK\nOK 0 auto 1.0 0 -"
    expect call("ops", "OBSERVATIONS") == "OK 1\n7 a 0"
    report(nine_noisy_links)
    expect quality_line() == "OK 5 auto 1.0 4 2.58"
    report("d-e 0.2")
    expect quality_line() == "OK 5 auto 2.6 6 1.36"

    report("a-f 0.1, b-f -0.2, c-f 30, d-f 0.2, e-f -0.1")
    expect quality_line() == "OK 6 auto 1.7 9 1.79"
    expect pairs_that_are("faulty") == "c-f"
    expect call("f", "CORRECTION 7") == "OK 0.017 0.104 a checked"
  })
}

test "the factor stops at 20, and may take an uncertainty past 1,000 ns" {
  with_server(() => {
    report("{every_pair("abcde")} 3")
    expect call("ops", "SCALE 7 auto") == "OK"
    expect quality_line() == "OK 5 auto 20.0 6 0.87"
    expect call("e", "CORRECTION 7") == "OK 4.800 1.265 a checked"
    report("g-a 0 ±1000")
    expect call("g", "CORRECTION 7") == "WARN 0.000 20000.000 a unchecked"
  })
}

test "a dead receiver stands out in QUALITY, and isn't taken for noise" {
  with_server(() => {
    report("{every_pair("abcde")} 0, a-f 400, b-f 401, c-f -200, d-f 50, e-f 0")
    expect call("ops", "REFERENCE 7 f\nSCALE 7 auto") == "OK\nOK"
    expect call("a", "CORRECTION 7") == "WARN -400.495 600.496 f disputed"
    expect call("a", "QUALITY 7")
      == "OK 6 auto 1.0 6 0.00\na 4 1 0\nb 4 1 0\nc 4 1 0\nd 4 1 0\ne 4 1 0\nf 0 5 0"
  })
}

test "noise counts even where no chain joins it to the reference" {
  with_server(() => {
    report("a-b 0, a-c 0, b-c 0, g-h 0, g-i 0, h-i 0.84")
    expect call("a", "LINKS 7").count("accepted") == 6
    expect quality_line() == "OK 6 fixed 1.0 2 3.43"
    expect call("b", "CORRECTION 7") == "WARN 0.000 0.082 a noisy"
    expect call("g", "CORRECTION 7") == "NONE a"

    expect call("h", "REPORT 7 i 0.75 0.1") == "OK replaced"
    expect quality_line() == "OK 6 fixed 1.0 2 3.06"
    expect call("b", "CORRECTION 7") == "OK 0.000 0.082 a checked"
  })
}

test "a scale changes the answers and no reading, so setting it back restores them" {
  with_server(() => {
    report("b-a 10, c-b 5, c-a 16.2")
    expect call("c", "CORRECTION 7") == "WARN -15.800 0.983 a disputed"
    expect call("c", "QUALITY 7") == "OK 3 fixed 1.0 0 -\na 0 2 0\nb 0 2 0\nc 0 2 0"
    questions = "CORRECTION 7\nANTENNAS 7\nLINKS 7\nQUALITY 7"
    at_first = call("c", questions)

    expect call("ops", "SCALE 7 1.5") == "OK"
    expect call("c", "CORRECTION 7") == "WARN -15.800 0.122 a noisy"
    expect quality_line() == "OK 3 fixed 1.5 1 4.62"

    expect call("ops", "SCALE 7 2") == "OK"
    expect call("c", "CORRECTION 7") == "OK -15.800 0.163 a checked"
    expect call("c", "LINKS 7").contains("\na b -10.000 0.100 0.400 accepted\n")
    expect call("b", "REPORT 7 a 10 0.1") == "OK unchanged"

    expect call("ops", "SCALE 7 auto") == "OK"
    expect quality_line() == "OK 3 auto 1.0 0 -"

    expect call("ops", "SCALE 7 1") == "OK"
    expect call("c", questions) == at_first
  })
}

test "a SCALE that's refused opens nothing" {
  with_server(() => {
    for value in "0.9 20.1 1.25 -2 AUTO 0 NaN 1e99 fixed".words() {
      expect call("ops", "SCALE 7 {value}") == "ERR bad_scale"
    }

    expect call("b", "SCALE 7 2") == "ERR operators_only"
    expect call("ops", "SCALE 7\nSCALE x 2") == "ERR bad_arguments\nERR bad_observation"
    expect call("ops", "OBSERVATIONS") == "OK 0"
    expect call("b", "QUALITY\nQUALITY x\nQUALITY 7")
      == "ERR bad_arguments\nERR bad_observation\nERR unknown_observation"
  })
}

test "a scale survives a power failure, and another default affects only new observations" {
  with_server(() => {
    expect call("ops", "SCALE 1 2.50") == "OK"
    expect call("b", "REPORT 2 a 1 1") == "OK added"
    power_loss()
    restart(["--scale", "auto"])

    expect call("b", "REPORT 2 a 2 1\nREPORT 3 a 1 1") == "OK replaced\nOK added"
    expect call("ops", "REFERENCE 1 b\nREFERENCE 4 b") == "OK\nOK"
    expect quality_line(1) == "OK 0 fixed 2.5 0 -"
    expect quality_line(2) == "OK 2 fixed 1.0 0 -"
    expect quality_line(3) == "OK 2 auto 1.0 0 -"
    expect quality_line(4) == "OK 0 auto 1.0 0 -"

    expect call("ops", "FORGET 1\nREFERENCE 1 a") == "OK\nOK"
    expect quality_line(1) == "OK 0 auto 1.0 0 -"
  })
}

// The last release without scales wrote these, for b's `REPORT 7 a 10 0.1` and for `REFERENCE 8 c`.
// The log's padding is cut off.
const store_before_scales = embed "../../test/store_before_scales/"

test "an observation that was stored before there were scales has a scale of 1" {
  with_server(() => {
    send_sigterm()
    for (name, contents) in store_before_scales { scenarios.write_file("data/{name}", contents) }
    restart(["--scale", "auto"])
    expect quality_line() == "OK 2 fixed 1.0 0 -"
    expect call("ops", "OBSERVATIONS") == "OK 2\n7 a 1\n8 c 0"
    expect call("b", "CORRECTION 7") == "WARN -10.000 0.100 a unchecked"
    expect call("ops", "SCALE 7 2") == "OK"
    expect call("b", "CORRECTION 7") == "WARN -10.000 0.200 a unchecked"
  })
}
