// One connection: its limits, its slips, and when it leaves the test that it has open.
import server/scenarios { checkpoint, send_sigterm, write_bytes }
import ./helpers/client {
  answer, connect, exchange, finish_prompt, join_test, play, report_of, send, start_test,
}
import ./helpers/example
import ./inclining { Inclining }
import ./main { with_server }

with scenarios

// ## Limits and goodbyes

test "a stranger's unknown line closes the connection, and an architect's slip doesn't" {
  with_server(() => {
    connect("stranger")
    reply = write_bytes("stranger", "HELO\nNEW Tern\n", 1s)
    expect reply.bytes() == "ERR unknown there's no such command; HELP lists them\nBYE\n"
    expect reply.is_closed()

    _ = start_test("ann", "Tern")
    expect send("ann", "HLEP").starts_with("ERR unknown")
    expect send("ann", "OPEN") == "ERR usage write OPEN <key>"
    expect send("ann", "HELP") == "OK commands"
    expect exchange("ann", "HELP").contains("port is negative")
    expect exchange("ann", "HELP").contains("ABANDON <remark>")
    expect exchange("ann", "HELP").contains("\n  PREVIEW ")
    expect exchange("ann", "QUIT") == "BYE\n"
  })
}

test "a line that's too long ends the connection" {
  with_server(() => {
    connect("ann")
    expect exchange("ann", "NEW {"x".repeat(2_000)}") == "BYE that line is too long\n"
  })
}

test "a connection may be idle for two hours, and no longer" {
  with_server(() => {
    _ = start_test("ann", "Tern")
    scenarios.wait(119m)
    expect send("ann", "DECK") == "OK test weights"
    scenarios.wait(121m)
    expect write_bytes("ann", "", 1s).bytes() == "BYE the line was idle for too long\n"
  })
}

test "one address can't start tests without end" {
  with_server(() => {
    connect("ann")
    for _ in 0..100 { expect send("ann", "NEW Tern").starts_with("OK") }
    expect send("ann", "NEW Tern") == "ERR full an address may start 100 tests in a day"
  })
}

test "a shutdown says goodbye to an idle architect, and doesn't wait" {
  with_server(() => {
    _ = start_test("ann", "Tern")
    since = checkpoint()
    send_sigterm()
    expect since.exit_codes() == [0]
    expect checkpoint().at - since.at < 1000
    expect write_bytes("ann", "", 1s).bytes() == "BYE the server is stopping\n"
  })
}

// ## Leaving a test

const unknown = "ERR unknown there's no such command; HELP lists them"

test "after a NEW or an OPEN that's refused, commands don't go to the ship that was open before" {
  (refused, code) = each(("OPEN 0123", "missing"), ("open 01 23", "usage"), ("NEW", "usage"))
  with_server(() => {
    _ = start_test("ann", "Tern")
    expect send("ann", "HULL 60 12 1.025").starts_with("OK")
    expect send("ann", refused).starts_with("ERR {code}")
    expect send("ann", "HULL 90 15 1.025") == "ERR early start a NEW test or OPEN one first"
  })
}

test "a NEW or an OPEN that's run together or pasted with an odd character ends the connection" {
  with_server(() => {
    key = play("ann", example.lines())
    for slip in ["NWE Barge", "# new ship"] {
      expect exchange("ann", slip) == "{unknown}\n{finish_prompt}"
    }

    for i, line in ["NEWBarge", "\u{feff}NEW Barge", "NEW\u{a0}Barge", "open\u{3000}{key}"] {
      join_test("paster {i}", key)
      reply = write_bytes("paster {i}", "{line}\nHULL 70 14 1.025\n", 10s)
      expect reply.bytes() == "{unknown}\nBYE\n" and reply.is_closed()
    }

    join_test("bo", key)
    expect exchange("bo", "REPORT").contains("60.000 m by 12.000 m")
    expect send("bo", "FINISH") == "OK {example.figures}"
  })
}

// What a paste may bring with it. A byte by itself is a character in some other encoding.
type Stray = space | tab | carriage_return | character(OutsideAscii) | byte(HighByte)
type OutsideAscii = Char where Int(it) >= 128
type HighByte = u8 where it >= 128
type Strays = List<Stray> where it.size <= 4
type Rest = List<u8> where it.size <= 12 and not it.has('\n')

fn Stray.bytes(self) -> List<u8> {
  match self {
    :space => [' ']
    :tab => ['\t']
    :carriage_return => ['\r']
    :character(char) => concat(["{char}"])
    :byte(value) => [value]
  }
}

test "whatever is around a NEW or an OPEN, the lines after it don't reach the test that was open" (
  strays: Strays,
  is_upper: [Bool; 4],
  rest: Rest,
) {
  word = each("new", "open")
  letters =
    List.filled_by(word.size, i => if is_upper[i] { word[i].upper_ascii() } else { word[i] })
  line = strays.flat_map(stray => stray.bytes()) + letters + rest

  with_server(() => {
    key = start_test("ann", "Tern")
    reply = write_bytes("ann", concat([line, "\nHULL 70 14 1.025\n"]), 10s)
    if reply.bytes().starts_with("ERR unknown") {
      expect reply.bytes().cut('\n').1 == some("BYE\n".bytes) and reply.is_closed()
    }

    join_test("bo", key)
    expect answer("bo", "REPORT") == report_of(Inclining("Tern"))
  })
}

test "any other misspelling leaves the test open" {
  slip = each("NE", "OPE N", "N\u{a0}EW Tern", "RENEW Tern", "-OPEN", "\u{feff}", "\u{feff}DECK")
  with_server(() => {
    _ = start_test("ann", "Tern")
    expect send("ann", slip) == unknown
    expect send("ann", "HULL 60 12 1.025").starts_with("OK")
  })
}
