// What's confirmed is kept, through a crash, a power failure or a full disk.
import tasks
import server/scenarios { power_loss, set_disk_fault, start }
import ./helpers/barge { calm_result, prepared_lines }
import ./helpers/client {
  answer, begin_test, checks_and_home, connect, exchange, join_test, report_of, send, send_all,
}
import ./helpers/dialogue
import ./main { with_server }

with scenarios

test "a test that can't be saved gets no key" {
  with_server(() => {
    connect("ann")
    set_disk_fault(:full)
    expect send("ann", "NEW Tern").starts_with("ERR down")
  })
}

test "a result, and the reading that was rejected on the way, outlast a power failure" {
  with_server(() => {
    key = begin_test("ann")
    send_all(
      "ann",
      [
        "MOVE a -5 5", "READ 3 600 380", "MOVE a 5 -5", "MOVE c 5 -5", "READ 6 420 236",
        "READ 7 400 220",
      ] + checks_and_home(8),
    )

    expect send("ann", "FINISH") == calm_result
    report = exchange("ann", "REPORT")
    expect report.contains("reading 6 is rejected; taut mooring suspected")

    power_loss()
    start([])
    join_test("bo", key)
    expect exchange("bo", "REPORT") == report
  })
}

// ## Any fault, at any point

// This runs many times, each with a different fault inside `simulate`: a crash, a power loss, a
// full disk or a failed sync, at each write and sync in turn.
test "whatever fails, a confirmed move is kept, and sending a move again never makes it twice" {
  with_server(() => {
    key = begin_test("ann")
    reply = simulate(() => send("ann", "MOVE a -5 5"))

    join_test("bo", key)
    again = send("bo", "MOVE a -5 5")
    expect again.starts_with("ERR elsewhere")
      or (again.starts_with("OK") and not reply.starts_with("OK"))
    expect send("bo", "MOVE a 5 -5").starts_with("OK step 3")
  })
}

// Somebody who sends a move again takes `ERR elsewhere` to mean that it was saved.
test "whatever fails, a move isn't refused because of one that's then lost" {
  with_server(() => {
    key = begin_test("ann")
    join_test("bo", key)
    replies = simulate(() => tasks.map(["ann", "bo"], who => send(who, "MOVE a -5 5")))
    power_loss()
    start([])

    join_test("cy", key)
    if replies.any(reply => reply.starts_with("ERR elsewhere")) {
      expect send("cy", "MOVE a 5 -5").starts_with("OK step 3")
    }
  })
}

test "whatever fails, a reading, a strike, an ABANDON or a result is saved whole, and kept once it's confirmed" {
  set_time_limit(120s)
  (rest, line) = each(
    (0, "READ 7 400 220"),  // This gets reading 6 rejected.
    (0, "STRIKE 6 a tug went by"),
    (1, "ABANDON the wind got up"),
    (8, "FINISH"),
  )
  so_far: List<Text> = [
    "MOVE a -5 5", "READ 3 600 380", "MOVE a 5 -5", "MOVE c 5 -5", "READ 6 420 236",
  ]
  to_the_end: List<Text> = ["READ 7 400 220"] + checks_and_home(8)
  played = so_far + copy to_the_end[..rest]
  without = dialogue.after(prepared_lines + ["BEGIN", "READ 1 500 300"] + played)
  var with_it = copy without
  dialogue.send_all(edit with_it, [line])

  with_server(() => {
    key = begin_test("ann")
    send_all("ann", played)
    reply = simulate(() => send("ann", line))
    power_loss()
    start([])

    join_test("bo", key)
    found = answer("bo", "REPORT")
    expect found == report_of(with_it)
      or (found == report_of(without) and not reply.starts_with("OK"))
  })
}

test "whatever fails, a key that was given out opens its test" {
  with_server(() => {
    connect("ann")
    reply = simulate(() => send("ann", "NEW Tern"))
    power_loss()
    start([])
    if reply.words().list() is ["OK", key, ..] { join_test("bo", key) }
  })
}
