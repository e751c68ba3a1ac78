// Signing in, and how a connection is served and closed.
import server/scenarios { checkpoint, send_sigterm, set_disk_fault, write_bytes }
import ./harness { call, token, with_server }

with scenarios

test "a stranger is turned away, and its later lines aren't run" {
  (greeting, refusal) = each(
    ("", "ERR hello_first\n"),
    ("HELLO guess\n", "ERR denied\n"),
    ("HELLO OPERATOR the-test-token-of-a\n", "ERR denied\n"),
  )
  with_server(() => {
    reply = write_bytes("stranger", "{greeting}REPORT 7 b 1 1\n", 1s)
    expect reply.bytes() == refusal
    expect reply.is_closed()
  })
}

test "a line that isn't a command, or is too long, closes the connection" {
  with_server(() => {
    expect call("a", "DANCE\nREPORT 7 b 1 1") == "ERR unknown_command"
    expect call("a", "{"x".repeat(2_000)}\nREPORT 7 b 1 1") == "ERR too_long"
    expect call("a", "REPORT 7 b 1 1\r") == "OK added"
  })
}

test "a reply doesn't wait for a slow request that was sent after it" {
  (question, answer) = each(
    ("CORRECTION 7", "OK 0.000 0.000 a reference\n"),
    ("QUALITY 7", "OK 2 fixed 1.0 0 -\na 1 0 0\nb 1 0 0\n"),
  )
  with_server(() => {
    expect write_bytes("a", "HELLO {token("a")}\nREPORT 7 b 1 1\n", 1s).bytes()
      == "OK a\nOK added\n"
    set_disk_fault(:slow(2s))
    reply = write_bytes("a", "{question}\nREPORT 8 b 1 1\n", 1s)
    expect reply.bytes() == answer
    expect write_bytes("a", "", 10s).bytes() == "OK added\n"
  })
}

test "a silent connection is closed after an hour, and not before" {
  with_server(() => {
    expect write_bytes("a", "HELLO {token("a")}\n", 1s).bytes() == "OK a\n"
    expect not write_bytes("a", "", 59m).is_closed()
    expect write_bytes("a", "", 2m).is_closed()
  })
}

test "a shutdown doesn't wait for an idle agent" {
  with_server(() => {
    expect write_bytes("a", "HELLO {token("a")}\n", 1s).bytes() == "OK a\n"
    since = checkpoint()
    send_sigterm()
    expect since.exit_codes() == [0]
    expect checkpoint().at - since.at < 1000
  })
}
