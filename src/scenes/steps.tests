// Delays in whole steps. Where either neighbouring step would be near enough, these expect the one
// that NOTES.md gives.
import server/scenarios
import ./harness {
  call, nine_noisy_links, pairs_that_are, quality_line, report, restart, with_server,
}

with scenarios

test "a delay that's a whole number of steps stays as it is" {
  with_server(() => {
    restart(["--step", "0.5"])
    report("b-a 10, c-b 5.5, c-a 15.5")
    expect call("b", "CORRECTION 7") == "OK -10.000 0.082 a checked"
    expect call("c", "CORRECTION 7") == "OK -15.500 0.082 a checked"
    expect call("a", "CORRECTION 7") == "OK 0.000 0.000 a reference"
  })
}

test "a delay between two steps always gets the same one, and its report keeps every picosecond" {
  step = each("0.5", "0.50")
  with_server(() => {
    restart(["--step", step])
    report("b-a 10.1, d-c 3")
    reply = "WARN -10.000 0.100 a unchecked"
    expect call("b", "CORRECTION 7\nCORRECTION 7") == "{reply}\n{reply}"

    restart(["--step", step])
    expect call("b", "CORRECTION 7") == reply
    expect call("b", "ANTENNAS 7")
      == "OK 4\na OK 0.000 0.000 a reference\nb {reply}\nc NONE a\nd NONE a"
    expect call("d", "CORRECTION 7") == "NONE a"
    expect call("b", "LINKS 7").contains("\na b -10.100 0.100 0.000 accepted\n")
    expect call("b", "REPORT 7 a 10.1 0.1") == "OK unchanged"
    expect call("b", "REPORT 7 a 10.101 0.1") == "OK replaced"
  })
}

test "the step covers disputes and scales, and a restart brings the new one" {
  with_server(() => {
    restart(["--step", "0.25"])
    report("b-a 10, c-b 5, c-a 16.2")
    expect call("c", "CORRECTION 7") == "WARN -15.750 0.983 a disputed"
    expect call("ops", "SCALE 7 2") == "OK"
    expect call("c", "CORRECTION 7") == "OK -15.750 0.163 a checked"
    expect quality_line() == "OK 3 fixed 2.0 1 3.46"

    restart(["--step", "0.2"])
    expect call("c", "CORRECTION 7") == "OK -15.800 0.163 a checked"
    restart()
    expect call("c", "CORRECTION 7") == "OK -15.800 0.163 a checked"
  })
}

test "the largest delay takes the largest step, or one that doesn't divide it" {
  with_server(() => {
    restart(["--step", "1000"])
    report("b-a -1000000000")
    expect call("b", "CORRECTION 7") == "WARN 1000000000.000 0.100 a unchecked"
    restart(["--step", "0.003"])
    expect call("b", "CORRECTION 7") == "WARN 999999999.999 0.100 a unchecked"
  })
}

test "a delay that goes to zero has no sign" {
  with_server(() => {
    restart(["--step", "0.5"])
    report("b-a 0.1, c-a -0.1")
    expect call("b", "CORRECTION 7") == "WARN 0.000 0.100 a unchecked"
    expect call("c", "CORRECTION 7") == "WARN 0.000 0.100 a unchecked"
  })
}

// Under b, every exact delay is nearest to zero, which would put c level with a and b.
test "a new reference changes no difference between delays in whole steps" {
  with_server(() => {
    restart(["--step", "0.5"])
    report("b-a 0.2, c-a 0.4")
    for (reference, delays) in [
      ("a", "0.000 0.000 -0.500"),
      ("b", "0.000 0.000 -0.500"),
      ("c", "0.500 0.500 0.000"),
    ] {
      expect call("ops", "REFERENCE 7 {reference}") == "OK"
      listed = call("ops", "ANTENNAS 7")
      expect listed.lines().filter_map(line => line.words().get(2)).join(" ") == delays
    }
  })
}

test "a delay can move by a step when an earlier name joins its group" {
  with_server(() => {
    restart(["--step", "0.5"])
    expect call("ops", "REFERENCE 7 b") == "OK"
    report("c-b 0.2")
    expect call("c", "CORRECTION 7") == "WARN 0.000 0.100 b unchecked"

    report("b-a 0.1")
    expect call("c", "CORRECTION 7") == "WARN -0.500 0.100 b unchecked"
  })
}

// c's fitted delay is -14.7495 in the first array, and -14.7115 in the second.
test "a faulty link doesn't tip a delay that's exactly between two picoseconds" {
  first = ("b-c -15.204, c-d 7.936", "a-c -64.742")
  second = ("b-c -15.166, c-d 7.898", "a-c -64.704")
  ((good, fault), step, either) = each(
    (first, "0.5", ["-15.000", "-14.500"]),
    (first, "0.001", ["-14.750", "-14.749"]),
    (second, "0.016", ["-14.720", "-14.704"]),
    (second, "0.001", ["-14.712", "-14.711"]),
  )
  with_server(() => {
    restart(["--step", step])
    report("a-b 0.47, a-d -6.829, b-d -7.416, {good}")
    expect either.map(delay => "OK {delay} 0.100 a checked").has(call("c", "CORRECTION 7"))

    before = call("c", "ANTENNAS 7")
    report(fault)
    expect pairs_that_are("faulty") == "a-c"
    expect call("c", "ANTENNAS 7") == before
  })
}

test "a step shows in no other reply, and restarting without it restores every answer" {
  with_server(() => {
    report("{nine_noisy_links}, d-e 0.2, g-e 7.1")
    others = "LINKS 7\nQUALITY 7\nOBSERVATIONS"
    (corrections, other_replies) = (call("ops", "ANTENNAS 7"), call("ops", others))

    restart(["--step", "0.25"])
    expect call("b", "CORRECTION 7") == "WARN 0.250 0.068 a noisy"
    expect call("g", "REPORT 7 e 9 0.1\nREPORT 7 e 7.1 0.1") == "OK replaced\nOK replaced"
    expect call("ops", others) == other_replies

    restart()
    expect call("ops", "ANTENNAS 7") == corrections
    expect call("ops", others) == other_replies
  })
}
