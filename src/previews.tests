// What a connection is shown in a PREVIEW, and what its FINISH may then issue. inclining.tests has
// when a run has earned one.
import server/scenarios { set_disk_fault }
import ./helpers/barge { steady_run }
import ./helpers/client {
  answer, connect, exchange, finish_prompt, join_test, play, preview_example, previewed, send,
  send_all, stale,
}
import ./helpers/dialogue
import ./helpers/example
import ./inclining { Inclining }
import ./main { with_server }

with scenarios

const preview_prompt = "NEXT PREVIEW again, since the figures have changed\n"

// ## PREVIEW

test "a preview shows the figures as often as I ask, until FINISH issues them" {
  with_server(() => {
    _ = play("ann", example.lines())
    before = exchange("ann", "REPORT")
    expect before.ends_with("  not issued\n{finish_prompt}")

    for _ in 0..2 {
      expect exchange("ann", "PREVIEW") == """
        OK preview, not issued: {example.figures}
          KM 7.000 m, GM 2.502 m, free surface correction 0.100 m
          ship         tonnes   LCG m  TCG m  VCG m
          as tested  1476.000  29.750  0.009  4.398
          empty      1402.000  30.261  0.009  4.482
        {finish_prompt}
        """
    }

    expect exchange("ann", "REPORT") == before
    expect send("ann", "PREVIEW now") == "ERR usage write PREVIEW"
    expect send("ann", "FINISH") == "OK {example.figures}"
    expect send("ann", "PREVIEW") == "ERR late the result has been issued, and the REPORT has it"
  })
}

test "a preview has the corrections that somebody else has made" {
  with_server(() => {
    key = play("ann", example.lines().map(line => line.replace("staging 6.48", "staging 64.8")))
    expect send("ann", "PREVIEW")
      == "{previewed}the empty ship weighs 1343.680 t; LCG 29.839 m, TCG 0.010 m, VCG 4.286 m"

    join_test("bo", key)
    send_all("bo", ["DROP ITEM staging", "REMOVE staging 6.48 40 0 9"])

    expect send("ann", "PREVIEW") == previewed + example.figures
  })
}

test "a preview saves nothing, so it works when the disk is full" {
  with_server(() => {
    _ = play("ann", example.lines())
    set_disk_fault(:full)
    expect send("ann", "PREVIEW") == previewed + example.figures
    expect send("ann", "FINISH").starts_with("ERR down")
  })
}

// ## FINISH after a PREVIEW

test "FINISH is refused while somebody else's change leaves figures that I haven't seen" {
  with_server(() => {
    join_test("bo", preview_example("ann"))
    expect exchange("bo", "DROP ITEM fuel").ends_with(finish_prompt)
    expect exchange("ann", "FINISH") == "{stale}\n{preview_prompt}"
    expect exchange("ann", "REPORT").ends_with("  not issued\n{preview_prompt}")

    expect send("bo", "TANK fuel 40 10 0 1 147.6").starts_with("OK")
    expect send("ann", "FINISH") == "OK {example.figures}"
  })
}

test "after my own change, FINISH needs a new PREVIEW, and its other refusals come first" {
  with_server(() => {
    _ = preview_example("ann")
    expect exchange("ann", example.fresh_water).ends_with(preview_prompt)
    expect send("ann", "FINISH") == stale

    expect send("ann", "MOVE a -5 5").starts_with("OK")
    for line in ["PREVIEW", "FINISH"] { expect send("ann", line).starts_with("ERR early") }
    send_all("ann", ["READ 21 600 380", "MOVE a 5 -5", "READ 23 500 300"])

    expect send("ann", "FINISH") == stale
    figures = send("ann", "PREVIEW").trim_prefix(previewed)
    expect figures.starts_with("the empty ship weighs 1366.000 t")
    expect send("ann", "FINISH") == "OK {figures}"
  })
}

// Returns the moves and the readings of the present run, as they were sent.
fn run_lines(inclining: Inclining) -> List<Text> {
  moves = inclining.deck.moves.map(move => (move.step, "MOVE {move.weight} {move.from} {move.to}"))
  readings = inclining.logbook.readings.map(
    reading => (reading.step, "READ {reading.step} {reading.marks[0]} {reading.marks[1]}")
  )
  (moves + readings).sorted().map(((_, line)) => line)
}

test "the figures that I was shown in one run hold up my FINISH in the next" {
  next_run: List<Text> = ["ABANDON rain", "SURVEYED", example.drafts, "BEGIN"]
  var rehearsal = dialogue.after(example.lines() + next_run)
  steady_run(edit rehearsal)

  with_server(() => {
    _ = preview_example("ann")
    send_all("ann", next_run)
    for line in run_lines(rehearsal) {
      expect exchange("ann", "").contains("NEXT {line.words().list()[..2].join(" ")} ")
      send_all("ann", [line])
    }

    expect exchange("ann", "").ends_with(preview_prompt)
    expect send("ann", "FINISH") == stale
    send_all("ann", ["PREVIEW"])
    expect send("ann", "FINISH") == example.true_result
  })
}

test "an OPEN with no key leaves the test, and no preview counts once I'm back in it" {
  with_server(() => {
    key = preview_example("ann")
    send_all("ann", [example.fresh_water])
    expect send("ann", "OPEN") == "ERR usage write OPEN <key>"
    expect send("ann", "FINISH") == "ERR early start a NEW test or OPEN one first"
    send_all("ann", ["OPEN {key.upper_ascii()}"])
    expect send("ann", "FINISH") == "OK {example.fresh_water_figures}"
  })
}

test "after an OPEN or a NEW, or on a new connection, no earlier preview counts" {
  with_server(() => {
    key = preview_example("ann")
    expect send("ann", example.fresh_water).starts_with("OK")
    (who, lines) = each(
      ("ann", List<Text>.filled(1, "OPEN {key}")),
      ("ann", ["NEW Tern"] + example.lines() + [example.fresh_water]),
      ("bo", ["OPEN {key}"]),
    )
    connect("bo")
    send_all(who, lines)
    expect exchange(who, "").ends_with(finish_prompt)
    expect send(who, "FINISH") == "OK {example.fresh_water_figures}"
  })
}

// Each is some lines, of which any may be refused. The one to the heights changes KM and the free
// surface correction, and leaves the empty ship as she was.
table Change | lines: Str {
  drop_fuel  | "DROP ITEM fuel"
  add_fuel   | "TANK fuel 40 10 0 1 147.6"
  fresh      | "AFLOAT 2.05 1.95 1.000 0.2"
  salt       | "AFLOAT 2.05 1.95 1.025 0.2"
  heights    | "DROP ROW 2;ROW 2 1476 7.1 30 30 36.9;DROP ITEM fuel;TANK fuel 40 10 0 1 295.2"
  wider      | "HULL 60 13 1.025"
  reading    | "READ 20 501 301"
  disagree   | "PENDULUM aft 4.4"
  agree      | "PENDULUM aft 4"
  abandon    | "ABANDON rain;SURVEYED;AFLOAT 2.05 1.95 1.025 0.2;BEGIN"
}

type Deed = change(Change) | preview | reopen | finish
type Deeds = List<(Bool, Deed)> where it.size <= 10

test "whoever changes what, my FINISH issues the figures that I last saw, or nothing" (
  deeds: Deeds,
) {
  set_time_limit(120s)
  with_server(() => {
    key = play("ann", example.lines())
    for joiner in ["bo", "onlooker"] { join_test(joiner, key) }
    var seen = Map.of_pairs([("ann", answer("ann", "PREVIEW"))])

    for (is_ann, deed) in deeds + [(true, :finish), (false, :finish)] {
      who = if is_ann { "ann" } else { "bo" }
      now = answer("onlooker", "PREVIEW")
      match deed {
        :change(change) => for line in change.lines.split(';') { _ = send(who, line) }
        :preview => {
          expect answer(who, "PREVIEW") == now
          if now.starts_with("OK") { seen[who] = now }
        }
        :reopen => {
          expect send(who, "OPEN {key}").starts_with("OK")
          _ = seen.swap_remove(who)
        }
        :finish if now.starts_with("ERR") => expect answer(who, "FINISH") == now
        :finish if seen.get(who) is some(last) and last != now =>
          expect exchange(who, "FINISH") == "{stale}\n{preview_prompt}"
        :finish => {
          expect exchange(who, "").ends_with(finish_prompt)
          expect send(who, "FINISH").starts_with("OK")
          expect answer(who, "REPORT").ends_with("== Result\n{now.cut('\n').1 else ""}")
          return
        }
      }
    }
  })
}
