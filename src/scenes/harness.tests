// What the scenes share. Each runs the real main on a simulated network, disk and clock.
import server/scenarios { start, write_bytes }
import ../main
import ../samples

// ## The server

pub fn token(name: Str) -> Text { "the-test-token-of-{name}" }

pub fn antenna_tokens(names: [Text]) -> Text {
  "ANTENNA_TOKENS={names.map(name => "{name}:{token(name)}").join(",")}"
}

fn command_line(options: [Text] = [], reference: Str = "a") -> List<Text> {
  required: List<Text> = ["--listen", "127.0.0.1:8090", "--reference", reference]
  required + options
}

// The array's antennas are a to r, and its operator is ops.
pub fn with_server(scenario: fn()) {
  names = "abcdefghijklmnopqr".char_list().map(letter => "{letter}")
  settings = command_line() + [antenna_tokens(names), "OPERATOR_TOKENS=ops:{token("ops")}"]
  scenarios.run(main.main, settings: settings.map(one => one[..]), scenario)
}

// Starts the server again on the same data, with none of its earlier options.
pub fn restart(options: [Text] = [], reference: Str = "a") {
  start(command_line(options, reference))
}

// ## Requests

// Signs in on a new connection, and sends the requests. Returns the replies to them, which are
// empty if none came.
pub fn call(caller: Str, requests: Str) -> Text { call_on(caller, caller, requests) }

pub fn call_on(connection: Str, caller: Str, requests: Str) -> Text {
  greeting = if caller == "ops" { "HELLO OPERATOR" } else { "HELLO" }
  reply = write_bytes(connection, "{greeting} {token(caller)}\n{requests}\n", 10s)
  scenarios.close(connection)
  reply.bytes().utf8_lossy().trim_prefix("OK {caller}\n").trim_end()
}

// ## Observation 7

// Reports new pairs, as in "a-b a-c 0, b-d 2 ±0.5", where b sends `REPORT 7 d 2 0.5`. An
// uncertainty is 0.1 unless it's given.
pub fn report(readings: Str) {
  for reading in readings.split(',') {
    (measured, uncertainty) = reading.cut_text(" ±")
    (pairs, some(delay)) = measured.trim().cut_last(' ') else panic("it has a pair and a delay")
    for pair in pairs.words() {
      (own, some(other)) = pair.cut('-') else panic("a pair has two ends")
      expect call(own, "REPORT 7 {other} {delay} {uncertainty else "0.1"}") == "OK added"
    }
  }
}

// For "abc", this is "a-b a-c b-c".
pub fn every_pair(antennas: Str) -> Text {
  letters = antennas.char_list()
  samples.all_pairs(0, letters.size)
    .map(pair => "{letters[pair.first]}-{letters[pair.second]}")
    .join(" ")
}

pub fn pairs_that_are(verdict: Str) -> Text {
  listed = call("a", "LINKS 7")
  listed.lines()
    .filter(line => line.ends_with(verdict))
    .map(line => line[..3].replace(" ", "-"))
    .join(" ")
}

pub fn quality_line(id: Int = 7) -> Text { call("ops", "QUALITY {id}").lines()[0] }

// All the pairs of a to e but d-e.
pub const nine_noisy_links =
  "a-b 0.3, a-c -0.3, a-d 0.2, a-e -0.2, b-c 0.5, b-d -0.3, b-e 0.1, c-d 0.3, c-e -0.1"

// The true delays behind a are 10 for b, 15 for c and 1 for d. c's measurement against a is wrong.
pub const one_fault = "b-a 10, c-b 5, c-a 45, d-a 1, d-c -14"
