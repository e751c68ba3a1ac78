// REFERENCE, FORGET and OBSERVATIONS, and who may send what.
import server/scenarios { power_loss }
import ./harness { call, one_fault, report, restart, with_server }

with scenarios

test "a new reference shifts every correction alike, and survives a power failure" {
  with_server(() => {
    report(one_fault)
    expect call("b", "CORRECTION 7") == "OK -10.000 0.087 a checked"
    expect call("ops", "REFERENCE 7 c") == "OK"
    expect call("ops", "ANTENNAS 7") == """
      OK 4
      a OK 15.000 0.100 c checked
      b OK 5.000 0.087 c checked
      c OK 0.000 0.000 c reference
      d OK 14.000 0.087 c checked
      """

    power_loss()
    restart()
    expect call("b", "CORRECTION 7") == "OK 5.000 0.087 c checked"
  })
}

test "the reference can be chosen before the first report" {
  with_server(() => {
    expect call("ops", "REFERENCE 7 z\nREFERENCE 7 c\nLINKS 7") == "ERR unknown_antenna\nOK\nOK 0"
    expect call("b", "REPORT 7 c 1 1\nCORRECTION 7") == "OK added\nWARN -1.000 1.000 c unchecked"
  })
}

test "a forgotten observation starts afresh, and its neighbors stay" {
  with_server(() => {
    _ = call("b", "REPORT 6 a 1 1\nREPORT 7 a 1 1\nREPORT 8 a 1 1\nCORRECTION 7")
    expect call("ops", "FORGET 7\nFORGET 7") == "OK\nERR unknown_observation"
    expect call("b", "CORRECTION 7") == "ERR unknown_observation"
    expect call("ops", "REFERENCE 7 a\nLINKS 7") == "OK\nOK 0"
    expect call("b", "REPORT 7 c 1 1\nCORRECTION 7") == "OK added\nNONE a"
    for id in [6, 8] {
      expect call("b", "CORRECTION {id}") == "WARN -1.000 1.000 a unchecked"
    }
  })
}

test "an operator can list the observations, and so learn what to forget" {
  with_server(() => {
    expect call("ops", "OBSERVATIONS") == "OK 0"
    expect call("b", "REPORT 10 a 1 1") == "OK added"
    expect call("a", "REPORT 10 b 1 1") == "OK replaced"
    expect call("c", "REPORT 10 a 1 1") == "OK added"
    expect call("ops", "REFERENCE 9 c\nOBSERVATIONS") == "OK\nOK 2\n9 c 0\n10 a 2"

    restart()
    expect call("ops", "OBSERVATIONS") == "OK 2\n9 c 0\n10 a 2"
    expect call("ops", "FORGET 9\nOBSERVATIONS") == "OK\nOK 1\n10 a 2"
    expect call("b", "OBSERVATIONS") == "ERR operators_only"
    expect call("ops", "OBSERVATIONS 10\nOBSERVATIONS") == "ERR bad_arguments\nOK 1\n10 a 2"
  })
}

test "agents and operators keep to their own commands" {
  with_server(() => {
    _ = call("b", "REPORT 7 a 1 1")
    expect call("b", "REFERENCE 7 b\nFORGET 7") == "ERR operators_only\nERR operators_only"
    expect call("ops", "REPORT 7 a 2 1\nCORRECTION 7") == "ERR agents_only\nERR agents_only"
    expect call("b", "CORRECTION 7") == "WARN -1.000 1.000 a unchecked"
  })
}
