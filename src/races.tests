// Two people act on one test at the same time.
import tasks
import server/scenarios
import ./helpers/barge { calm_result }
import ./helpers/client {
  answer, begin_test, checks_and_home, exchange, join_test, play, preview_example, send, send_all,
  stale,
}
import ./helpers/dialogue
import ./helpers/example
import ./main { with_server }

with scenarios

test "when two people move the same weight at once, only one of them does" {
  with_server(() => {
    join_test("bo", begin_test("ann"))
    moves = [("ann", "MOVE a -5 5"), ("bo", "MOVE a -5 0")]
    replies = simulate(only: [], () => tasks.map(moves, ((who, line)) => send(who, line))).sorted()
    expect replies[0].starts_with("ERR elsewhere") and replies[1].starts_with("OK step 2")
  })
}

test "a reading that races a move is never put down to the new arrangement" {
  with_server(() => {
    join_test("bo", begin_test("ann"))
    replies = simulate(
      only: [],
      () => tasks.all(() => send("ann", "READ 2 500 300"), () => send("bo", "MOVE a -5 5")),
    )
    was_read_first = replies.0.starts_with("OK reading 2") and replies.1.starts_with("OK step 3")
    was_moved_first = replies.0.starts_with("ERR stale") and replies.1.starts_with("OK step 2")
    expect was_read_first or was_moved_first
  })
}

test "when two people abandon at once, only one run is spent" {
  with_server(() => {
    join_test("bo", begin_test("ann"))
    replies = simulate(only: [], () => tasks.map(["ann", "bo"], who => send(who, "ABANDON rain")))
    expect replies.sorted() == ["ERR early no run is under way", "OK run 1 is abandoned"]
  })
}

test "when a result and a STRIKE race, the result never rests on the struck reading" {
  with_server(() => {
    join_test("bo", begin_test("ann"))
    send_all(
      "ann",
      ["MOVE a -5 5", "READ 3 600 380", "MOVE a 5 -5", "MOVE c 5 -5", "READ 6 400 220"]
        + checks_and_home(7),
    )

    (finish, strike) = simulate(
      only: [],
      () => tasks.all(() => send("ann", "FINISH"), () => send("bo", "STRIKE 3 gust")),
    )
    was_finished_first = finish == calm_result and strike.starts_with("ERR late")
    was_struck_first = finish.starts_with("ERR early") and strike == "OK reading 3 is struck"
    expect was_finished_first or was_struck_first
  })
}

test "when a result and an ABANDON race, the run ends in just one of them" {
  with_server(() => {
    join_test("bo", begin_test("ann"))
    send_all(
      "ann",
      ["MOVE a -5 5", "READ 3 600 380", "MOVE a 5 -5", "MOVE c 5 -5", "READ 6 400 220"]
        + checks_and_home(7),
    )

    (finish, abandon) = simulate(
      only: [],
      () => tasks.all(() => send("ann", "FINISH"), () => send("bo", "ABANDON gust")),
    )
    was_finished_first = finish == calm_result and abandon.starts_with("ERR late")
    was_abandoned_first = finish.starts_with("ERR early") and abandon == "OK run 1 is abandoned"
    expect was_finished_first or was_abandoned_first
  })
}

test "a preview that races a correction is wholly before it or wholly after it" {
  either = [example.lines(), example.lines() + [example.fresh_water]].map(lines => {
    var inclining = dialogue.after(lines)
    dialogue.send(edit inclining, "PREVIEW") + "\n"
  })

  with_server(() => {
    join_test("bo", play("ann", example.lines()))
    (shown, corrected) = simulate(
      only: [],
      () => tasks.all(() => exchange("ann", "PREVIEW"), () => send("bo", example.fresh_water)),
    )
    expect corrected.starts_with("OK") and either.has(shown.cut_text("NEXT ").0)
    expect answer("ann", "PREVIEW") == either[1]
  })
}

test "a FINISH that races a correction issues what I saw, or nothing" {
  with_server(() => {
    join_test("bo", preview_example("ann"))
    (dropped, issued) = simulate(
      only: [],
      () => tasks.all(() => send("bo", "DROP ITEM fuel"), () => send("ann", "FINISH")),
    )
    was_finished_first = issued == "OK {example.figures}" and dropped.starts_with("ERR late")
    was_dropped_first = issued == stale and dropped.starts_with("OK")
    expect was_finished_first or was_dropped_first
  })
}
