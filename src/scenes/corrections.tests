// How a correction follows the reports.
import tasks
import server/scenarios { set_disk_fault }
import ./harness { call, call_on, pairs_that_are, report, restart, with_server }

with scenarios

test "a correction follows the evidence as reports come in" {
  with_server(() => {
    expect call("c", "CORRECTION 7") == "ERR unknown_observation"
    expect call("c", "REPORT 7 b 5 0.1\nCORRECTION 7") == "OK added\nNONE a"
    expect call("a", "CORRECTION 7") == "OK 0.000 0.000 a reference"

    expect call("b", "REPORT 7 a 10 0.1") == "OK added"
    expect call("c", "CORRECTION 7") == "WARN -15.000 0.141 a unchecked"

    expect call("c", "REPORT 7 a 45 0.1") == "OK added"
    expect call("c", "CORRECTION 7") == "WARN -35.000 24.495 a disputed"

    expect call("d", "REPORT 7 a 1 0.1\nREPORT 7 c -14 0.1") == "OK added\nOK added"
    expect call("c", "CORRECTION 7") == "OK -15.000 0.100 a checked"
    expect call("e", "CORRECTION 7") == "NONE a"
  })
}

test "reporting a pair again, or from its other end, is no cross-check and adds no weight" {
  with_server(() => {
    _ = call("b", "REPORT 7 a 10 0.1\nREPORT 7 a 10 0.1")
    _ = call("a", "REPORT 7 b -11 0.1")
    expect call("b", "CORRECTION 7") == "WARN -11.000 0.100 a unchecked"
  })
}

test "a restart with another default reference affects only new observations" {
  with_server(() => {
    _ = call("b", "REPORT 7 c 10 1")
    restart(reference: "c")
    _ = call("b", "REPORT 8 c 10 1")
    expect call("b", "CORRECTION 7\nCORRECTION 8") == "NONE a\nWARN -10.000 1.000 c unchecked"
  })
}

test "agents that report and ask at once each see their own report" {
  with_server(() => {
    _ = call("e", "REPORT 7 a 9 1\nCORRECTION 7")
    replies = simulate(only: [], () => {
      tasks.map_index(3, i => call(["b", "c", "d"][i], "REPORT 7 a -{i} 1\nCORRECTION 7"))
    })

    expect replies == List.filled_by(3, i => "OK added\nWARN {i}.000 1.000 a unchecked")
  })
}

test "two slips that two other links could explain as well bring a warning" {
  with_server(() => {
    report("a-b a-c b-d 0, a-d b-c 30")
    expect call("c", "REPORT 7 d 0 0.1\nCORRECTION 7") == "OK added\nWARN 15.000 15.000 a disputed"
  })
}

// c-e would have over half a vote against a shift of 38 ns, but has less against one of 34.
test "two slips of nearly the same size are a tie if the smaller shift is" {
  with_server(() => {
    report("a-d 34 ±1, b-c 38 ±1, c-e 0 ±10, a-b a-c a-e b-d c-d 0 ±1")
    expect pairs_that_are("disputed") == "a-c a-d b-c b-d c-e"
    expect pairs_that_are("accepted") == "a-b a-e c-d"
    expect call("c", "CORRECTION 7") == "WARN 13.642 24.353 a disputed"
    expect call("b", "CORRECTION 7") == "WARN -0.005 1.000 a unchecked"
  })
}

test "mending a bad measurement ends its dispute" {
  with_server(() => {
    report("b-a 10, b-c -5")
    expect call("c", "REPORT 7 a 45 0.1\nCORRECTION 7").ends_with("disputed")
    expect call("c", "REPORT 7 a 15 0.1\nCORRECTION 7") == "OK replaced\nOK -15.000 0.082 a checked"
  })
}

test "whatever fails, a confirmed report counts" {
  with_server(() => {
    reply = simulate(() => call("b", "REPORT 7 a 10 1"))
    answer = call("b", "CORRECTION 7")
    was_dropped = answer == "ERR unknown_observation"
    expect answer == "WARN -10.000 1.000 a unchecked" or (was_dropped and reply != "OK added")
  })
}

test "a write that the disk holds up or refuses shows in no answer before it's saved" {
  (caller, request) = each(
    ("b", "REPORT 7 a 20 1"),
    ("ops", "REFERENCE 7 b"),
    ("ops", "SCALE 7 2"),
    ("ops", "FORGET 7"),
  )
  (fault, reply): (scenarios.DiskFault, Text) = each((:full, "ERR down"), (:slow(2s), "OK"))
  with_server(() => {
    expect call("b", "REPORT 7 a 10 1") == "OK added"
    set_disk_fault(fault)
    tasks.all(
      () => { expect call(caller, request).starts_with(reply) },
      () => {
        _ = tasks.sleep(50ms)
        expect call_on("reader", "b", "CORRECTION 7") == "WARN -10.000 1.000 a unchecked"
      },
    )

    // If the write was refused, this one takes the revision that it would have had.
    set_disk_fault(:ok)
    expect call("ops", "REFERENCE 7 a\nSCALE 7 1") == "OK\nOK"
    expect call("b", "REPORT 7 a 30 1\nCORRECTION 7").ends_with("\nWARN -30.000 1.000 a unchecked")
  })
}
