// Which reports are taken, and when they're confirmed.
import tasks
import server/scenarios { power_loss, set_disk_fault }
import ./harness { call, restart, with_server }

with scenarios

test "a pair is one pair from either end, and another in the next observation" {
  with_server(() => {
    expect call("a", "REPORT 7 b 1.5 0.1\nREPORT 7 b 1.5 0.1") == "OK added\nOK unchanged"
    expect call("b", "REPORT 7 a -1.5 0.1") == "OK unchanged"
    expect call("b", "REPORT 7 a -1.6 0.1") == "OK replaced"
    expect call("b", "REPORT 8 a -1.6 0.1") == "OK added"
  })
}

test "a bad report is refused, and the connection stays open" {
  with_server(() => {
    for id, (arguments, reason) in [
      ("7 b 1", "bad_arguments"),
      ("-7 b 1 1", "bad_observation"),
      ("9223372036854775808 b 1 1", "bad_observation"),
      ("7 z 1 1", "unknown_antenna"),
      ("7 not.a.name 1 1", "unknown_antenna"),
      ("7 a 1 1", "same_antenna"),
      ("7 b NaN 1", "bad_delay"),
      ("7 b 0.0001 1", "bad_delay"),
      ("7 b -1000000000.001 1", "bad_delay"),
      ("7 b 1 0", "bad_uncertainty"),
      ("7 b 1 -1", "bad_uncertainty"),
      ("7 b 1 1000.001", "bad_uncertainty"),
    ] {
      expect call("a", "REPORT {arguments}\nREPORT {id} b -1e9 1000") == "ERR {reason}\nOK added"
    }
  })
}

test "when both ends report at once, the pair is added once" {
  with_server(() => {
    replies = simulate(only: [], () => {
      tasks.map([("a", "b 2"), ("b", "a -2")], ((end, rest)) => call(end, "REPORT 7 {rest} 1"))
    })

    expect replies.sorted() == ["OK added", "OK unchanged"]
  })
}

test "a report that can't be saved isn't confirmed" {
  with_server(() => {
    set_disk_fault(:full)
    expect call("a", "REPORT 7 b 1 1") == "ERR down"
    set_disk_fault(:ok)
    expect call("a", "REPORT 7 b 1 1") == "OK added"

    power_loss()
    restart()
    expect call("a", "REPORT 7 b 1 1") == "OK unchanged"
  })
}
