// How far a correction can be trusted.
import server/scenarios
import ./harness { call, every_pair, report, with_server }

with scenarios

test "a loop that's too coarse to show a link's fault is no cross-check" {
  with_server(() => {
    report("a-b 30, a-c b-c 0 ±10")
    expect call("a", "LINKS 7").count("accepted") == 3
    expect call("b", "CORRECTION 7") == "WARN 29.999 0.100 a unchecked"
    expect call("c", "CORRECTION 7") == "OK 14.999 7.071 a checked"

    expect call("ops", "REFERENCE 7 c") == "OK"
    expect call("a", "CORRECTION 7") == "OK -14.999 7.071 c checked"
    expect call("b", "CORRECTION 7") == "OK 15.000 7.071 c checked"
  })
}

test "a cross-check may be ten times coarser than its correction, and no more" {
  (coarse, for_b, for_c) = each(
    ("0.7", "OK 0.000 0.099 a checked", "OK 0.000 0.497 a checked"),
    ("0.71", "WARN 0.000 0.100 a unchecked", "OK 0.000 0.505 a checked"),
  )
  with_server(() => {
    report("a-b 0, a-c b-c 0 ±{coarse}")
    expect call("b", "CORRECTION 7") == for_b
    expect call("c", "CORRECTION 7") == for_c
  })
}

test "a fine link that nothing checks brings no warning to those it hardly matters to" {
  with_server(() => {
    report("a-b 0 ±0.001, a-c b-c b-d c-d 0 ±1000")
    expect call("b", "CORRECTION 7") == "WARN 0.000 0.001 a unchecked"
    expect call("c", "CORRECTION 7") == "OK 0.000 632.456 a checked"
    expect call("d", "CORRECTION 7") == "OK 0.000 774.597 a checked"
  })
}

test "a correction that takes its figures from disputed links comes with a warning" {
  with_server(() => {
    report("{every_pair("acde")} 0, a-b b-c 0 ±50")
    expect call("b", "CORRECTION 7") == "OK 0.000 35.355 a checked"

    report("a-f 0, b-f 100, c-f 1000, d-f -2000, f-g 1, a-g 0, c-g 0, d-g 3000, e-g -4000")
    expect call("b", "CORRECTION 7") == "WARN -100.270 1.272 a unchecked"
    for sound in "c d e".words() { expect call(sound, "CORRECTION 7").starts_with("OK ") }
  })
}

test "a disputed correction is as uncertain as the worst dispute that's joined to it" {
  with_server(() => {
    report("{every_pair("abcde")} 0, a-f 400, b-f 401, c-f -200, d-f 50, e-f 0")
    expect call("a", "LINKS 7").count("disputed") == 5
    expect call("a", "LINKS 7").contains("\nc f -200.000 0.100 -600.496 disputed\n")
    expect call("f", "CORRECTION 7") == "WARN 400.495 600.496 a disputed"
    expect call("b", "CORRECTION 7") == "OK -0.002 0.063 a checked"

    report("g-h g-i 0, h-i 9000")
    expect call("a", "LINKS 7").count("3000.000 disputed") == 3
    expect call("f", "CORRECTION 7") == "WARN 400.495 600.496 a disputed"

    expect call("ops", "REFERENCE 7 f") == "OK"
    expect call("a", "CORRECTION 7") == "WARN -400.495 600.496 f disputed"
  })
}

test "a disputed correction keeps the fit's uncertainty if that's the larger" {
  with_server(() => {
    report("b-a 10, c-b 5, c-a 45")
    expect call("a", "LINKS 7").count("10.000 disputed") == 3
    expect call("c", "CORRECTION 7") == "WARN -35.000 24.495 a disputed"
  })
}
