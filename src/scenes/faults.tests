// Which link takes the blame.
import server/scenarios
import ./harness { call, pairs_that_are, report, with_server }

with scenarios

test "a chain that's too coarse to settle a dispute leaves it standing" {
  with_server(() => {
    report("a-b 0, b-c 0, a-c 1.5")
    expect call("c", "CORRECTION 7") == "WARN 1.000 1.227 a disputed"

    report("a-d d-e e-f f-b 0.2 ±0.4")
    expect pairs_that_are("faulty") == ""
    expect pairs_that_are("disputed") == "a-b a-c b-c"
    expect call("c", "CORRECTION 7").starts_with("WARN ")
  })
}

test "a chain that's too coarse to settle a dispute clears none of its links" {
  with_server(() => {
    report("a-b 0, b-c 0, a-c 1.5, a-d d-e e-f f-c 0.2 ±0.4")
    expect pairs_that_are("disputed") == "a-b a-c b-c"
    expect call("c", "CORRECTION 7").starts_with("WARN ")
  })
}

test "a chain that's fine enough settles a dispute" {
  with_server(() => {
    report("a-b 0, b-c 0, a-c 1.5, a-d 0, d-e 0, e-f 0, f-c 0")
    expect pairs_that_are("faulty") == "a-c"
    expect pairs_that_are("disputed") == ""
    expect call("c", "CORRECTION 7") == "OK 0.000 0.115 a checked"
  })
}

test "an exact tie is a dispute, whatever the antennas are called" {
  (uncertainty, tied) = each(
    ("1", "b-d 2, c-d -2"),
    ("1", "b-d -2, c-d 2"),
    ("0.1", "b-d 0.5, c-d -0.5"),
    ("0.1", "b-d -0.5, c-d 0.5"),
  )
  with_server(() => {
    report("a-b 0, a-c 0, b-c 0, {tied}, a-d 0 ±{uncertainty}")
    expect pairs_that_are("faulty") == ""
    expect pairs_that_are("disputed") == "b-d c-d"
    expect call("d", "CORRECTION 7").starts_with("WARN ")
  })
}

test "a second fault gets no good link set aside in the place of the first" {
  with_server(() => {
    report("a-b b-c b-d 0 ±0.05, a-c 0, a-d b-e c-e 0 ±0.5, a-e 0 ±1, c-d 2 ±0.05")
    expect pairs_that_are("faulty") == "c-d"
    expect call("d", "CORRECTION 7") == "OK 0.000 0.067 a checked"

    report("d-e -10 ±0.05")
    expect pairs_that_are("faulty") == "c-d d-e"
    expect pairs_that_are("disputed") == ""
    expect call("d", "CORRECTION 7") == "OK 0.000 0.067 a checked"
  })
}

test "faults in a second group change nothing in the first, though a link may join them" {
  with_server(() => {
    report("a-b 0, b-c 0, c-d 0, d-e 0, a-e 0, b-d 820")
    expect pairs_that_are("faulty") == "b-d"
    expect call("d", "CORRECTION 7") == "OK 0.000 0.110 a checked"

    report("m-n m-o m-r n-o o-p o-r p-q p-r q-r 0, m-p 950, n-p 760, n-q 720, o-q 970")
    if each(false, true) { report("e-m 0") }
    expect pairs_that_are("faulty") == "b-d m-p n-p n-q o-q"
    expect pairs_that_are("disputed") == ""
    expect call("d", "CORRECTION 7") == "OK 0.000 0.110 a checked"
  })
}

test "a coarse dispute in an unjoined group has no vote on a clear fault" {
  with_server(() => {
    report("a-b 2, a-c 0, a-d 0, b-c 0, b-d 0, c-d 0, g-i h-i 0 ±10, g-h 88 ±10")
    expect pairs_that_are("faulty") == "a-b"
    expect call("b", "CORRECTION 7") == "OK 0.000 0.100 a checked"
  })
}
