// The server's settings. scenes/ has the other tests that run the real main.
import server/scenarios { checkpoint, send_sigterm, start }
import ./scenes/harness { antenna_tokens, call, report, restart, token, with_server }

with scenarios

test "an antenna that's taken out of the array keeps its readings, and can't be named or sign in" {
  with_server(() => {
    report("b-a 10, c-b 5")
    start([antenna_tokens(["a", "c"])])
    expect call("c", "CORRECTION 7") == "WARN -15.000 0.141 a unchecked"
    expect call("c", "ANTENNAS 7").contains("\nb WARN -10.000 0.100 a unchecked\n")
    expect call("c", "REPORT 7 b 5 0.1") == "ERR unknown_antenna"
    expect call("ops", "REFERENCE 7 b") == "ERR unknown_antenna"
    expect call("b", "CORRECTION 7") == "ERR denied"
  })
}

test "the server doesn't start with a bad list of antennas" {
  too_many = List.filled_by(256, number => "n{number}") + ["a"]
  names: List<Text> = each(["b", "c"], ["a", "not.a.name"], ["a", "x".repeat(33)], too_many)
  with_server(() => {
    send_sigterm()
    since = checkpoint()
    start([antenna_tokens(names)])
    expect since.exit_codes() == [2]
  })
}

test "the server doesn't start if an agent's token is also an operator's" {
  with_server(() => {
    send_sigterm()
    since = checkpoint()
    start(["OPERATOR_TOKENS=ops:{token("b")}"])
    expect since.exit_codes() == [2]
  })
}

test "the server doesn't start with a bad scale" {
  scale = each("0.9", "20.1", "1.25", "-2", "AUTO")
  with_server(() => {
    send_sigterm()
    since = checkpoint()
    restart(["--scale", scale])
    expect since.exit_codes() == [2]
  })
}

test "the server doesn't start with a bad step, and names the option" {
  step = each("0", "-0.5", "0.0005", "0.5005", "1000.001", "auto", "NaN", "")
  with_server(() => {
    send_sigterm()
    since = checkpoint()
    restart(["--step", step])
    expect since.exit_codes() == [2]
    expect since.was_logged("--step")
  })
}
