// The examples under Limits in README.md. If an answer here changes, change that page too.
import server/scenarios
import ./harness {
  call, every_pair, nine_noisy_links, pairs_that_are, quality_line, report, with_server,
}

with scenarios

test "equal faults in a sparse array can get a good link set aside" {
  with_server(() => {
    report("a-f c-e -30, b-c 30 ±0.05, a-c a-d a-e a-g b-e b-g c-f d-e e-f 0")
    expect pairs_that_are("faulty") == "a-c"
    expect call("c", "CORRECTION 7") == "OK 30.000 0.092 a checked"
  })
}

test "equal faults in a sparse array can stay in dispute" {
  with_server(() => {
    report("a-c b-e -30, d-g 30, a-b a-d a-e b-f b-g c-f c-g d-e d-f e-f 0")
    expect pairs_that_are("disputed") == "a-b a-c b-e b-f c-f c-g d-g"
  })
}

test "a faulty link can bring out two faults that were hiding each other" {
  with_server(() => {
    report("a-b -0.683, b-f 0.683, b-d b-e b-g b-h 0, {every_pair("acdefgh")} 0")
    expect call("a", "LINKS 7").count("accepted") == 27
    expect call("b", "CORRECTION 7") == "OK -0.285 0.052 a checked"

    report("b-c -0.683")
    expect pairs_that_are("faulty") == "a-b b-c b-f"
    expect call("b", "CORRECTION 7") == "OK 0.000 0.065 a checked"
  })
}

test "a faulty link can move a disputed correction" {
  with_server(() => {
    report("a-c a-e b-c b-e d-e 0, b-d 100, c-d -500")
    expect pairs_that_are("disputed") == "b-d c-d d-e"
    expect call("d", "CORRECTION 7") == "WARN 42.466 542.466 a disputed"

    report("c-e 2")
    expect pairs_that_are("faulty") == "c-e"
    expect pairs_that_are("disputed") == "b-d c-d d-e"
    expect call("d", "CORRECTION 7") == "WARN 39.216 539.216 a disputed"
  })
}

test "auto can take two faults for noise, and accept them" {
  with_server(() => {
    report("a-c a-d a-e b-c b-d b-e c-e d-e 0, a-b 3, c-d 4")
    expect pairs_that_are("faulty") == "a-b c-d"
    expect call("d", "CORRECTION 7") == "OK 0.000 0.073 a checked"

    expect call("ops", "SCALE 7 auto") == "OK"
    expect call("a", "LINKS 7").count("accepted") == 10
    expect quality_line() == "OK 5 auto 20.0 6 0.79"
    expect call("d", "CORRECTION 7") == "OK 1.400 1.265 a checked"
  })
}

test "a quiet group that isn't joined to the reference can end the warning" {
  with_server(() => {
    report("{nine_noisy_links}, d-e 0.2")
    expect call("b", "CORRECTION 7") == "WARN 0.167 0.068 a noisy"

    report("{every_pair("fghij")} 0")
    expect quality_line() == "OK 10 fixed 1.0 11 1.74"
    expect pairs_that_are("faulty") == "b-c"
    expect call("b", "CORRECTION 7") == "OK 0.167 0.068 a checked"
  })
}
