// ANTENNAS and LINKS.
import server/scenarios { start }
import ./harness { antenna_tokens, call, one_fault, report, with_server }

with scenarios

test "the listings show each antenna's correction, and which link was set aside" {
  with_server(() => {
    report(one_fault)
    expect call("e", "ANTENNAS 7\nLINKS 7") == """
      OK 4
      a OK 0.000 0.000 a reference
      b OK -10.000 0.087 a checked
      c OK -15.000 0.100 a checked
      d OK -1.000 0.087 a checked
      OK 5
      a b -10.000 0.100 0.000 accepted
      a c -45.000 0.100 -30.000 faulty
      a d -1.000 0.100 0.000 accepted
      b c -5.000 0.100 0.000 accepted
      c d 14.000 0.100 0.000 accepted
      """
  })
}

test "a reference that nobody has measured is listed, and gives nobody else a correction" {
  with_server(() => {
    _ = call("b", "REPORT 7 c 10 1")
    expect call("b", "ANTENNAS 7") == "OK 3\na OK 0.000 0.000 a reference\nb NONE a\nc NONE a"
  })
}

test "names that differ in case are two antennas, and capitals are listed first" {
  with_server(() => {
    start([antenna_tokens(["a", "b", "B"])])
    report("b-a 1, B-a 2")
    expect call("a", "ANTENNAS 7\nLINKS 7") == """
      OK 3
      B WARN -2.000 0.100 a unchecked
      a OK 0.000 0.000 a reference
      b WARN -1.000 0.100 a unchecked
      OK 2
      B a 2.000 0.100 0.000 accepted
      a b -1.000 0.100 0.000 accepted
      """
  })
}
