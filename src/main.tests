// These tests run the real main on a simulated network, disk and clock.
import tasks
import server/scenarios { checkpoint, power_loss, send_sigterm, set_disk_fault, start, write_bytes }
import ./guide
import ./helpers/barge { calm_result, prepared_lines }
import ./helpers/dialogue
import ./helpers/example
import ./inclining { Inclining }
import ./protocol { Answer }
import ./report

with scenarios

fn with_server(scenario: fn()) {
  scenarios.run(main, settings: ["--listen", "127.0.0.1:8090"], scenario)
}

// Opens a connection under a name, and reads its greeting.
fn connect(connection: Str) {
  expect write_bytes(connection, "", 1s).bytes().starts_with("OK ")
}

// Returns the whole reply, which is empty if there wasn't one.
fn exchange(connection: Str, request: Str) -> Text {
  write_bytes(connection, "{request}\n", 10s).bytes().utf8_lossy()
}

// Returns the whole reply, without its prompt.
fn answer(connection: Str, request: Str) -> Text {
  exchange(connection, request).cut_text("NEXT ").0
}

// Returns the reply's first line.
fn send(connection: Str, request: Str) -> Text { exchange(connection, request).cut('\n').0 }

// Connects, starts a test and returns its key.
fn start_test(connection: Str, ship: Str) -> Text {
  connect(connection)
  reply = send(connection, "NEW {ship}")
  reply.words().get(1) else panic("no key")
}

test "a test opens only with its own key, even after a power failure" {
  with_server(() => {
    petrel = start_test("ann", "MV Petrel")
    tern = start_test("bo", "Tern")
    power_loss()
    start([])

    connect("cy")
    expect send("cy", "OPEN {petrel}") == "OK opened the test of MV Petrel"
    expect send("cy", "open {tern}") == "OK opened the test of Tern"
    expect send("cy", "OPEN {tern[1..]}") == "ERR missing no test has that key"
  })
}

test "a stranger's unknown line closes the connection, and an architect's slip doesn't" {
  with_server(() => {
    connect("stranger")
    reply = write_bytes("stranger", "HELO\nNEW Tern\n", 1s)
    expect reply.bytes() == "ERR unknown there's no such command; HELP lists them\nBYE\n"
    expect reply.is_closed()

    _ = start_test("ann", "Tern")
    expect send("ann", "HLEP").starts_with("ERR unknown")
    expect send("ann", "OPEN") == "ERR usage write OPEN <key>"
    expect send("ann", "HELP") == "OK commands"
    expect exchange("ann", "HELP").contains("port is negative")
    expect exchange("ann", "HELP").contains("ABANDON <remark>")
    expect exchange("ann", "HELP").contains("\n  PREVIEW ")
    expect exchange("ann", "QUIT") == "BYE\n"
  })
}

test "a line that's too long ends the connection" {
  with_server(() => {
    connect("ann")
    expect exchange("ann", "NEW {"x".repeat(2_000)}") == "BYE that line is too long\n"
  })
}

test "a connection may be idle for two hours, and no longer" {
  with_server(() => {
    _ = start_test("ann", "Tern")
    scenarios.wait(119m)
    expect send("ann", "DECK") == "OK test weights"
    scenarios.wait(121m)
    expect write_bytes("ann", "", 1s).bytes() == "BYE the line was idle for too long\n"
  })
}

test "one address can't start tests without end" {
  with_server(() => {
    connect("ann")
    for _ in 0..100 { expect send("ann", "NEW Tern").starts_with("OK") }
    expect send("ann", "NEW Tern") == "ERR full an address may start 100 tests in a day"
  })
}

test "a test that can't be saved gets no key" {
  with_server(() => {
    connect("ann")
    set_disk_fault(:full)
    expect send("ann", "NEW Tern").starts_with("ERR down")
  })
}

test "a shutdown says goodbye to an idle architect, and doesn't wait" {
  with_server(() => {
    _ = start_test("ann", "Tern")
    since = checkpoint()
    send_sigterm()
    expect since.exit_codes() == [0]
    expect checkpoint().at - since.at < 1000
    expect write_bytes("ann", "", 1s).bytes() == "BYE the server is stopping\n"
  })
}

test "after a NEW or an OPEN that's refused, commands don't go to the ship that was open before" {
  (refused, code) = each(("OPEN 0123", "missing"), ("open 01 23", "usage"), ("NEW", "usage"))
  with_server(() => {
    _ = start_test("ann", "Tern")
    expect send("ann", "HULL 60 12 1.025").starts_with("OK")
    expect send("ann", refused).starts_with("ERR {code}")
    expect send("ann", "HULL 90 15 1.025") == "ERR early start a NEW test or OPEN one first"
  })
}

// Takes a new test as far as its first reading, and returns its key.
fn begin_test(connection: Str) -> Text {
  key = start_test(connection, "Barge")
  for line in prepared_lines + ["BEGIN", "READ 1 500 300"] {
    expect send(connection, line).starts_with("OK")
  }

  key
}

// With a at home and c to port, this checks the tilt to each side and brings both weights home.
fn checks_and_home(step: Int) -> List<Text> {
  [
    "MOVE c -5 0",
    "READ {step + 1} 450 260",
    "MOVE c 0 5",
    "MOVE a -5 0",
    "READ {step + 4} 550 340",
    "MOVE a 0 -5",
    "READ {step + 6} 500 300",
  ]
}

fn join_test(connection: Str, key: Str) {
  connect(connection)
  expect send(connection, "OPEN {key}").starts_with("OK")
}

test "when two people move the same weight at once, only one of them does" {
  with_server(() => {
    join_test("bo", begin_test("ann"))
    moves = [("ann", "MOVE a -5 5"), ("bo", "MOVE a -5 0")]
    replies = simulate(only: [], () => tasks.map(moves, ((who, line)) => send(who, line))).sorted()
    expect replies[0].starts_with("ERR elsewhere") and replies[1].starts_with("OK step 2")
  })
}

test "a reading that races a move is never put down to the new arrangement" {
  with_server(() => {
    join_test("bo", begin_test("ann"))
    replies = simulate(
      only: [],
      () => tasks.all(() => send("ann", "READ 2 500 300"), () => send("bo", "MOVE a -5 5")),
    )
    was_read_first = replies.0.starts_with("OK reading 2") and replies.1.starts_with("OK step 3")
    was_moved_first = replies.0.starts_with("ERR stale") and replies.1.starts_with("OK step 2")
    expect was_read_first or was_moved_first
  })
}

// This runs many times, each with a different fault inside `simulate`: a crash, a power loss, a
// full disk or a failed sync, at each write and sync in turn.
test "whatever fails, a confirmed move is kept, and sending a move again never makes it twice" {
  with_server(() => {
    key = begin_test("ann")
    reply = simulate(() => send("ann", "MOVE a -5 5"))

    join_test("bo", key)
    again = send("bo", "MOVE a -5 5")
    expect again.starts_with("ERR elsewhere")
      or (again.starts_with("OK") and not reply.starts_with("OK"))
    expect send("bo", "MOVE a 5 -5").starts_with("OK step 3")
  })
}

// Somebody who sends a move again takes `ERR elsewhere` to mean that it was saved.
test "whatever fails, a move isn't refused because of one that's then lost" {
  with_server(() => {
    key = begin_test("ann")
    join_test("bo", key)
    replies = simulate(() => tasks.map(["ann", "bo"], who => send(who, "MOVE a -5 5")))
    power_loss()
    start([])

    join_test("cy", key)
    if replies.any(reply => reply.starts_with("ERR elsewhere")) {
      expect send("cy", "MOVE a 5 -5").starts_with("OK step 3")
    }
  })
}

test "whatever fails, a reading, a strike, an ABANDON or a result is saved whole, and kept once it's confirmed" {
  set_time_limit(120s)
  (rest, line) = each(
    (0, "READ 7 400 220"),  // This gets reading 6 rejected.
    (0, "STRIKE 6 a tug went by"),
    (1, "ABANDON the wind got up"),
    (8, "FINISH"),
  )
  so_far: List<Text> = [
    "MOVE a -5 5", "READ 3 600 380", "MOVE a 5 -5", "MOVE c 5 -5", "READ 6 420 236",
  ]
  to_the_end: List<Text> = ["READ 7 400 220"] + checks_and_home(8)
  played = so_far + copy to_the_end[..rest]
  without = dialogue.after(prepared_lines + ["BEGIN", "READ 1 500 300"] + played)
  var with_it = copy without
  dialogue.send_all(edit with_it, [line])

  with_server(() => {
    key = begin_test("ann")
    for earlier in played { expect send("ann", earlier).starts_with("OK") }
    reply = simulate(() => send("ann", line))
    power_loss()
    start([])

    join_test("bo", key)
    found = answer("bo", "REPORT")
    expect found == report_of(with_it)
      or (found == report_of(without) and not reply.starts_with("OK"))
  })
}

fn report_of(inclining: Inclining) -> Text {
  protocol.ok(Answer {
    summary: "inclining test of {inclining.ship}",
    details: report.lines(inclining),
  })
}

test "whatever fails, a key that was given out opens its test" {
  with_server(() => {
    connect("ann")
    reply = simulate(() => send("ann", "NEW Tern"))
    power_loss()
    start([])
    if reply.words().list() is ["OK", key, ..] { join_test("bo", key) }
  })
}

test "when a result and a STRIKE race, the result never rests on the struck reading" {
  with_server(() => {
    join_test("bo", begin_test("ann"))
    for line in ["MOVE a -5 5", "READ 3 600 380", "MOVE a 5 -5", "MOVE c 5 -5", "READ 6 400 220"]
        + checks_and_home(7) {
      expect send("ann", line).starts_with("OK")
    }

    (finish, strike) = simulate(
      only: [],
      () => tasks.all(() => send("ann", "FINISH"), () => send("bo", "STRIKE 3 gust")),
    )
    was_finished_first = finish == calm_result and strike.starts_with("ERR late")
    was_struck_first = finish.starts_with("ERR early") and strike == "OK reading 3 is struck"
    expect was_finished_first or was_struck_first
  })
}

test "when a result and an ABANDON race, the run ends in just one of them" {
  with_server(() => {
    join_test("bo", begin_test("ann"))
    for line in ["MOVE a -5 5", "READ 3 600 380", "MOVE a 5 -5", "MOVE c 5 -5", "READ 6 400 220"]
        + checks_and_home(7) {
      expect send("ann", line).starts_with("OK")
    }

    (finish, abandon) = simulate(
      only: [],
      () => tasks.all(() => send("ann", "FINISH"), () => send("bo", "ABANDON gust")),
    )
    was_finished_first = finish == calm_result and abandon.starts_with("ERR late")
    was_abandoned_first = finish.starts_with("ERR early") and abandon == "OK run 1 is abandoned"
    expect was_finished_first or was_abandoned_first
  })
}

test "when two people abandon at once, only one run is spent" {
  with_server(() => {
    join_test("bo", begin_test("ann"))
    replies = simulate(only: [], () => tasks.map(["ann", "bo"], who => send(who, "ABANDON rain")))
    expect replies.sorted() == ["ERR early no run is under way", "OK run 1 is abandoned"]
  })
}

test "there's no report without a key, and a blank line just repeats the prompt" {
  with_server(() => {
    _ = begin_test("ann")
    connect("bo")
    for line in ["REPORT", "DECK", "PREVIEW"] { expect send("bo", line).starts_with("ERR early") }
    expect exchange("ann", "\r") == "OK ready\nNEXT MOVE a -5.000 5.000\n"
  })
}

test "a result, and the reading that was rejected on the way, outlast a power failure" {
  with_server(() => {
    key = begin_test("ann")
    for line in [
      "MOVE a -5 5", "READ 3 600 380", "MOVE a 5 -5", "MOVE c 5 -5", "READ 6 420 236",
      "READ 7 400 220",
    ] + checks_and_home(8) {
      expect send("ann", line).starts_with("OK")
    }

    expect send("ann", "FINISH") == calm_result
    report = exchange("ann", "REPORT")
    expect report.contains("reading 6 is rejected; taut mooring suspected")

    power_loss()
    start([])
    join_test("bo", key)
    expect exchange("bo", "REPORT") == report
  })
}

test "a key is written to neither the disk nor the log" {
  with_server(() => {
    since = checkpoint()
    key = start_test("ann", "MV Petrel")
    join_test("bo", key)
    set_disk_fault(:full)
    expect send("bo", "HULL 60 12 1.025").starts_with("ERR down")

    expect scenarios.count_writes_containing("MV Petrel") > 0 and since.was_logged("can't save")
    expect scenarios.count_writes_containing(key) == 0 and not since.was_logged(key)
  })
}

// ## PREVIEW

const previewed = "OK preview, not issued: "

// Starts a test, sends these lines and returns its key.
fn play(connection: Str, lines: [Text]) -> Text {
  key = start_test(connection, "Barge")
  for line in lines { expect send(connection, line).starts_with("OK") }

  key
}

test "a preview shows the figures as often as I ask, until FINISH issues them" {
  with_server(() => {
    _ = play("ann", example.lines())
    before = exchange("ann", "REPORT")
    expect before.ends_with("  not issued\n{finish_prompt}")

    for _ in 0..2 {
      expect exchange("ann", "PREVIEW") == """
        OK preview, not issued: {example.figures}
          KM 7.000 m, GM 2.502 m, free surface correction 0.100 m
          ship         tonnes   LCG m  TCG m  VCG m
          as tested  1476.000  29.750  0.009  4.398
          empty      1402.000  30.261  0.009  4.482
        {finish_prompt}
        """
    }

    expect exchange("ann", "REPORT") == before
    expect send("ann", "PREVIEW now") == "ERR usage write PREVIEW"
    expect send("ann", "FINISH") == "OK {example.figures}"
    expect send("ann", "PREVIEW") == "ERR late the result has been issued, and the REPORT has it"
  })
}

test "a preview has the corrections that somebody else has made" {
  with_server(() => {
    key = play("ann", example.lines().map(line => line.replace("staging 6.48", "staging 64.8")))
    expect send("ann", "PREVIEW")
      == "{previewed}the empty ship weighs 1343.680 t; LCG 29.839 m, TCG 0.010 m, VCG 4.286 m"

    join_test("bo", key)
    for line in ["DROP ITEM staging", "REMOVE staging 6.48 40 0 9"] {
      expect send("bo", line).starts_with("OK")
    }

    expect send("ann", "PREVIEW") == previewed + example.figures
  })
}

test "a preview that races a correction is wholly before it or wholly after it" {
  either = [example.lines(), example.lines() + [fresh_water]].map(lines => {
    var inclining = dialogue.after(lines)
    dialogue.send(edit inclining, "PREVIEW") + "\n"
  })

  with_server(() => {
    join_test("bo", play("ann", example.lines()))
    (shown, corrected) = simulate(
      only: [],
      () => tasks.all(() => exchange("ann", "PREVIEW"), () => send("bo", fresh_water)),
    )
    expect corrected.starts_with("OK") and either.has(shown.cut_text("NEXT ").0)
    expect answer("ann", "PREVIEW") == either[1]
  })
}

test "a preview saves nothing, so it works when the disk is full" {
  with_server(() => {
    _ = play("ann", example.lines())
    set_disk_fault(:full)
    expect send("ann", "PREVIEW") == previewed + example.figures
    expect send("ann", "FINISH").starts_with("ERR down")
  })
}

// ## FINISH after a PREVIEW

const finish_prompt = "NEXT FINISH, which is final, so check the PREVIEW and the REPORT first\n"
const preview_prompt = "NEXT PREVIEW again, since the figures have changed\n"
const stale = "ERR stale the figures have changed since your PREVIEW"
const fresh_water = "AFLOAT 2.05 1.95 1.000 0.2"

const fresh_water_figures =
  "the empty ship weighs 1366.000 t; LCG 30.275 m, TCG 0.009 m, VCG 4.416 m"

// Plays the example as far as a PREVIEW, and returns its key.
fn preview_example(connection: Str) -> Text {
  key = play(connection, example.lines())
  expect send(connection, "PREVIEW") == previewed + example.figures
  key
}

test "FINISH is refused while somebody else's change leaves figures that I haven't seen" {
  with_server(() => {
    join_test("bo", preview_example("ann"))
    expect exchange("bo", "DROP ITEM fuel").ends_with(finish_prompt)
    expect exchange("ann", "FINISH") == "{stale}\n{preview_prompt}"
    expect exchange("ann", "REPORT").ends_with("  not issued\n{preview_prompt}")

    expect send("bo", "TANK fuel 40 10 0 1 147.6").starts_with("OK")
    expect send("ann", "FINISH") == "OK {example.figures}"
  })
}

test "after my own change, FINISH needs a new PREVIEW, and its other refusals come first" {
  with_server(() => {
    _ = preview_example("ann")
    expect exchange("ann", fresh_water).ends_with(preview_prompt)
    expect send("ann", "FINISH") == stale

    expect send("ann", "MOVE a -5 5").starts_with("OK")
    for line in ["PREVIEW", "FINISH"] { expect send("ann", line).starts_with("ERR early") }
    for line in ["READ 21 600 380", "MOVE a 5 -5", "READ 23 500 300"] {
      expect send("ann", line).starts_with("OK")
    }

    expect send("ann", "FINISH") == stale
    figures = send("ann", "PREVIEW").trim_prefix(previewed)
    expect figures.starts_with("the empty ship weighs 1366.000 t")
    expect send("ann", "FINISH") == "OK {figures}"
  })
}

test "after an OPEN or a NEW, or on a new connection, no earlier preview counts" {
  with_server(() => {
    key = preview_example("ann")
    expect send("ann", fresh_water).starts_with("OK")
    (who, lines) = each(
      ("ann", List<Text>.filled(1, "OPEN {key}")),
      ("ann", ["NEW Tern"] + example.lines() + [fresh_water]),
      ("bo", ["OPEN {key}"]),
    )
    connect("bo")
    for line in lines { expect send(who, line).starts_with("OK") }
    expect exchange(who, "").ends_with(finish_prompt)
    expect send(who, "FINISH") == "OK {fresh_water_figures}"
  })
}

// Each is some lines, of which any may be refused. The one to the heights changes KM and the free
// surface correction, and leaves the empty ship as she was.
table Change | lines: Str {
  drop_fuel  | "DROP ITEM fuel"
  add_fuel   | "TANK fuel 40 10 0 1 147.6"
  fresh      | "AFLOAT 2.05 1.95 1.000 0.2"
  salt       | "AFLOAT 2.05 1.95 1.025 0.2"
  heights    | "DROP ROW 2;ROW 2 1476 7.1 30 30 36.9;DROP ITEM fuel;TANK fuel 40 10 0 1 295.2"
  wider      | "HULL 60 13 1.025"
  reading    | "READ 20 501 301"
  disagree   | "PENDULUM aft 4.4"
  agree      | "PENDULUM aft 4"
  abandon    | "ABANDON rain;SURVEYED;AFLOAT 2.05 1.95 1.025 0.2;BEGIN"
}

type Deed = change(Change) | preview | reopen | finish
type Deeds = List<(Bool, Deed)> where it.size <= 10

test "whoever changes what, my FINISH issues the figures that I last saw, or nothing" (
  deeds: Deeds,
) {
  set_time_limit(120s)
  with_server(() => {
    key = play("ann", example.lines())
    for joiner in ["bo", "onlooker"] { join_test(joiner, key) }
    var seen = Map.of_pairs([("ann", answer("ann", "PREVIEW"))])

    for (is_ann, deed) in deeds + [(true, :finish), (false, :finish)] {
      who = if is_ann { "ann" } else { "bo" }
      now = answer("onlooker", "PREVIEW")
      match deed {
        :change(change) => for line in change.lines.split(';') { _ = send(who, line) }
        :preview => {
          expect answer(who, "PREVIEW") == now
          if now.starts_with("OK") { seen[who] = now }
        }
        :reopen => {
          expect send(who, "OPEN {key}").starts_with("OK")
          _ = seen.swap_remove(who)
        }
        :finish if now.starts_with("ERR") => expect answer(who, "FINISH") == now
        :finish if seen.get(who) is some(last) and last != now =>
          expect exchange(who, "FINISH") == "{stale}\n{preview_prompt}"
        :finish => {
          expect exchange(who, "").ends_with(finish_prompt)
          expect send(who, "FINISH").starts_with("OK")
          expect answer(who, "REPORT").ends_with("== Result\n{now.cut('\n').1 else ""}")
          return
        }
      }
    }
  })
}

test "a FINISH that races a correction issues what I saw, or nothing" {
  with_server(() => {
    join_test("bo", preview_example("ann"))
    (dropped, issued) = simulate(
      only: [],
      () => tasks.all(() => send("bo", "DROP ITEM fuel"), () => send("ann", "FINISH")),
    )
    was_finished_first = issued == "OK {example.figures}" and dropped.starts_with("ERR late")
    was_dropped_first = issued == stale and dropped.starts_with("OK")
    expect was_finished_first or was_dropped_first
  })
}

// ## Leaving a test

const unknown = "ERR unknown there's no such command; HELP lists them"

test "a NEW or an OPEN that's run together or pasted with an odd character ends the connection" {
  with_server(() => {
    key = play("ann", example.lines())
    for slip in ["NWE Barge", "# new ship"] {
      expect exchange("ann", slip) == "{unknown}\n{finish_prompt}"
    }

    for i, line in ["NEWBarge", "\u{feff}NEW Barge", "NEW\u{a0}Barge", "open\u{3000}{key}"] {
      join_test("paster {i}", key)
      reply = write_bytes("paster {i}", "{line}\nHULL 70 14 1.025\n", 10s)
      expect reply.bytes() == "{unknown}\nBYE\n" and reply.is_closed()
    }

    join_test("bo", key)
    expect exchange("bo", "REPORT").contains("60.000 m by 12.000 m")
    expect send("bo", "FINISH") == "OK {example.figures}"
  })
}

// What a paste may bring with it. A byte by itself is a character in some other encoding.
type Stray = space | tab | carriage_return | character(OutsideAscii) | byte(HighByte)
type OutsideAscii = Char where Int(it) >= 128
type HighByte = u8 where it >= 128
type Strays = List<Stray> where it.size <= 4
type Rest = List<u8> where it.size <= 12 and not it.has('\n')

fn Stray.bytes(self) -> List<u8> {
  match self {
    :space => [' ']
    :tab => ['\t']
    :carriage_return => ['\r']
    :character(char) => concat(["{char}"])
    :byte(value) => [value]
  }
}

test "whatever is around a NEW or an OPEN, the lines after it don't reach the test that was open" (
  strays: Strays,
  is_upper: [Bool; 4],
  rest: Rest,
) {
  word = each("new", "open")
  letters =
    List.filled_by(word.size, i => if is_upper[i] { word[i].upper_ascii() } else { word[i] })
  line = strays.flat_map(stray => stray.bytes()) + letters + rest

  with_server(() => {
    key = start_test("ann", "Tern")
    reply = write_bytes("ann", concat([line, "\nHULL 70 14 1.025\n"]), 10s)
    if reply.bytes().starts_with("ERR unknown") {
      expect reply.bytes().cut('\n').1 == some("BYE\n".bytes) and reply.is_closed()
    }

    join_test("bo", key)
    expect answer("bo", "REPORT") == report_of(Inclining("Tern"))
  })
}

test "any other misspelling leaves the test open" {
  slip = each("NE", "OPE N", "N\u{a0}EW Tern", "RENEW Tern", "-OPEN", "\u{feff}", "\u{feff}DECK")
  with_server(() => {
    _ = start_test("ann", "Tern")
    expect send("ann", slip) == unknown
    expect send("ann", "HULL 60 12 1.025").starts_with("OK")
  })
}

// ## Against tests that are kept apart

type Person = ann | bo | cy

table Line | text: Str {
  out      | "MOVE a -5 5"
  back     | "MOVE a 5 -5"
  read_2   | "READ 2 500 300"
  read_3   | "READ 3 600 380"
  strike   | "STRIKE 1 a tug went by"
  hull     | "HULL 61 13 1.025"
  item     | "REMOVE ladder 0.1 3 0 4"
  abandon  | "ABANDON rain"
  surveyed | "SURVEYED"
  afloat   | "AFLOAT 2 2 1.025 0"
  begin    | "BEGIN"
  finish   | "FINISH"
}

type Request = new | open(u8) | open_near_miss(u8) | command(Line) | deck | preview | report
type Event = request(Person, Request) | power_loss
type Events = List<Event> where it.size <= 24

// Each test is a value of its own, so a reply that's worked out from one can't depend on another.
data Kept { key: Text, inclining: Inclining }
data Model { tests: List<Kept>, opened: [Int?; 3] }

// Sends the request, and expects just the reply that the person's own test gives.
fn Model.ask(edit self, person: Person, request: Request) {
  who = Int(person)
  (reply, expected) = match request {
    :new => {
      ship = "Hull {@tests.size}"
      started = exchange(person.name, "NEW {ship}")
      key = started.words().get(1) else panic("no key")
      expect key.size == 32 and @tests.all(kept => kept.key != key)
      @opened[who] = @tests.size
      @tests.push(Kept { key, inclining: Inclining(ship) })
      (started, "OK {key} is the key to the test of {ship}; keep it\n")
    }
    :open(which) => {
      index = Int(which) % @tests.size
      @opened[who] = index
      kept = @tests[index]
      (exchange(person.name, "OPEN {kept.key}"), "OK opened the test of {kept.inclining.ship}\n")
    }
    :open_near_miss(which) => {
      key = @tests[Int(which) % @tests.size].key
      @opened[who] = none
      wrong = key[..31] + if key.ends_with("0") { "1" } else { "0" }
      (exchange(person.name, "OPEN {wrong}"), "ERR missing no test has that key\n")
    }
    :command(line) => (exchange(person.name, line.text), @reply_to(who, line.text))
    :deck => (exchange(person.name, "DECK"), @reply_to(who, "DECK"))
    :preview => (exchange(person.name, "PREVIEW"), @reply_to(who, "PREVIEW"))
    :report => (exchange(person.name, "REPORT"), @reply_to(who, "REPORT"))
  }

  prompt = @opened[who].map(index => guide.next_step(@tests[index].inclining))
  expect reply == "{expected}NEXT {prompt else guide.no_test_open}\n"
}

fn Model.reply_to(edit self, who: Int, line: Str) -> Text {
  index = @opened[who] else return "ERR early start a NEW test or OPEN one first\n"
  edit own = @tests[index].inclining
  match line {
    "DECK" => protocol.ok(Answer { summary: "test weights", details: report.weights(own.deck) })
    "REPORT" => report_of(own)
    else => dialogue.send(edit own, line) + "\n"
  }
}

test "whatever the others do, each person gets the replies that their own test gives" (
  events: Events,
) {
  with_server(() => {
    begun = dialogue.after(prepared_lines + ["BEGIN", "READ 1 500 300"])
    tests = ["ann", "bo"].map(owner => Kept { key: begin_test(owner), inclining: begun })
    var model = Model { tests, opened: [0, 1, none] }
    connect("cy")

    for event in events {
      match event {
        :request(person, request) => model.ask(person, request)
        :power_loss => {
          power_loss()
          start([])
          model.opened = [none, none, none]
          for person in Person.all {
            scenarios.close(person.name)
            connect(person.name)
          }
        }
      }
    }

    for index in 0..model.tests.size {
      model.ask(:cy, :open(u8(index)))
      model.ask(:cy, :report)
    }
  })
}
