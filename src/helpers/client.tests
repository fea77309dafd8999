// Talks to the server that main.tests' `with_server` runs. Each connection has a name.
import server/scenarios { write_bytes }
import ../inclining { Inclining }
import ../protocol { Answer }
import ../report
import ./barge { prepared_lines }
import ./example

// Opens a connection under a name, and reads its greeting.
pub fn connect(connection: Str) {
  expect write_bytes(connection, "", 1s).bytes().starts_with("OK ")
}

// Returns the whole reply, which is empty if there wasn't one.
pub fn exchange(connection: Str, request: Str) -> Text {
  write_bytes(connection, "{request}\n", 10s).bytes().utf8_lossy()
}

// Returns the whole reply, without its prompt.
pub fn answer(connection: Str, request: Str) -> Text {
  exchange(connection, request).cut_text("NEXT ").0
}

// Returns the reply's first line.
pub fn send(connection: Str, request: Str) -> Text { exchange(connection, request).cut('\n').0 }

pub fn send_all(connection: Str, lines: [Text]) {
  for line in lines { expect send(connection, line).starts_with("OK") }
}

// ## Getting a test under way

// Connects, starts a test and returns its key.
pub fn start_test(connection: Str, ship: Str) -> Text {
  connect(connection)
  reply = send(connection, "NEW {ship}")
  reply.words().get(1) else panic("no key")
}

pub fn join_test(connection: Str, key: Str) {
  connect(connection)
  expect send(connection, "OPEN {key}").starts_with("OK")
}

// Starts a test, sends these lines and returns its key.
pub fn play(connection: Str, lines: [Text]) -> Text {
  key = start_test(connection, "Barge")
  send_all(connection, lines)
  key
}

// Takes a new test as far as its first reading, and returns its key.
pub fn begin_test(connection: Str) -> Text {
  play(connection, prepared_lines + ["BEGIN", "READ 1 500 300"])
}

// Plays the example as far as a PREVIEW, and returns its key.
pub fn preview_example(connection: Str) -> Text {
  key = play(connection, example.lines())
  expect send(connection, "PREVIEW") == previewed + example.figures
  key
}

// With a at home and c to port, this checks the tilt to each side and brings both weights home.
pub fn checks_and_home(step: Int) -> List<Text> {
  [
    "MOVE c -5 0",
    "READ {step + 1} 450 260",
    "MOVE c 0 5",
    "MOVE a -5 0",
    "READ {step + 4} 550 340",
    "MOVE a 0 -5",
    "READ {step + 6} 500 300",
  ]
}

// ## What the server says

pub fn report_of(inclining: Inclining) -> Text {
  protocol.ok(Answer {
    summary: "inclining test of {inclining.ship}",
    details: report.lines(inclining),
  })
}

pub const finish_prompt = "NEXT FINISH, which is final, so check the PREVIEW and the REPORT first\n"
pub const previewed = "OK preview, not issued: "
pub const stale = "ERR stale the figures have changed since your PREVIEW"
