// Whole dialogues, on generated ships and with generated slips.
import ./deck
import ./helpers/barge { calm, calm_result, inclined, prepared_lines, read, usual_moves }
import ./helpers/dialogue {
  after, follow_prompts, next_prompt, rejected_steps, rejection_lines, send, send_all,
}
import ./logbook
import ./units

type EmptyTonnes = Int where 1_000 <= it <= 1_700
type HeightCm = Int where 200 <= it <= 500
type OffsetCm = Int where -50 <= it <= 50
type StoresTonnes = Int where 1 <= it <= 80

// This works forward from a ship's true figures to what would be measured, using a box's own
// formulas and not the table's. The dialogue then has to find its way back.
test "the result is the ship that the measurements came from" (
  empty: EmptyTonnes,
  height: HeightCm,
  offset: OffsetCm,
  stores: StoresTonnes,
) {
  (lcg, vcg) = (30.0 + F64(offset) / 100.0, F64(height) / 100.0)
  displacement = F64(empty) + 29.52 + F64(stores)
  draft = displacement / (60.0 * 12.0 * 1.01)
  kg = (F64(empty) * vcg + 29.52 * 4.5 + F64(stores) * 2.0) / displacement
  gm = draft / 2.0 + 12.0 / draft - kg - 60.0 / displacement
  forward_of_middle = (F64(empty) * (lcg - 30.0) + F64(stores) * 5.0) / displacement
  trim = forward_of_middle * 12.0 * draft / 60.0

  var inclining = after(["HULL 60 12 1.025"])
  for centimetres in 130..270 by 2 {
    level = F64(centimetres) / 100.0
    km = level / 2.0 + 12.0 / level
    send_all(edit inclining, [
      "ROW {level} {(738.0 * level).to_fixed(3)} {km.to_fixed(3)} 30 30 36.9",
    ])
  }

  send_all(edit inclining, [
    "AFLOAT {(draft - trim / 2.0).to_fixed(3)} {(draft + trim / 2.0).to_fixed(3)} 1.01 0",
    "TANK stores {stores} 35 0 2 60",
    "SURVEYED",
  ])
  send_all(edit inclining, prepared_lines.last_items(6))
  send_all(edit inclining, ["BEGIN", "READ 1 0 0"])
  for move, weights_over in [1, 2, 1, 0, -1, -2, -1, 0] {
    tilt = 73.8 * F64(weights_over) / (displacement * gm)
    marks = "{(5_000.0 * tilt).to_fixed(1)} {(4_000.0 * tilt).to_fixed(1)}"
    send_all(edit inclining, [usual_moves[move], "READ {2 * move + 3} {marks}"])
  }

  // The drafts are only to the millimetre, and half of one is 0.36 t.
  found = inclining.finish(shown: none).empty
  expect (F64(found.mass) - F64(empty)).abs() < 0.8
  expect (F64(found.lcg) - lcg).abs() < 0.01
  expect (F64(found.vcg) - vcg).abs() < 0.015
}

type Which = a | b | c | d
type Place = Int where -6 <= it <= 6
type Push = Int where -40 <= it <= 40
type StrayTonnes = Int where 1 <= it <= 2_000

type Act =
  | move(Which, from: Place, to: Place)
  | move_from_its_place(Which, to: Place)
  | read_truly
  | read_pushed(Push)
  | read_anything(units.Mark, units.Mark)
  | strike(u8)
  | strike_a_reading(u8)
  | remove(StrayTonnes)
  | follow_calmly
  | finish

fn act(edit inclining: Inclining, what: Act) {
  _ = match what {
    :move(which, from, to) => send(edit inclining, "MOVE {which.name} {from} {to}")
    :move_from_its_place(which, to) =>
      send(edit inclining, "MOVE {which.name} {inclining.deck.weights[Int(which)].at} {to}")
    :read_truly => read(edit inclining)
    :read_pushed(push) => read(edit inclining, push)
    :read_anything(fore, aft) => send(edit inclining, "READ {inclining.next_step()} {fore} {aft}")
    :strike(step) => send(edit inclining, "STRIKE {step} doubt about {step}")
    :strike_a_reading(index) => {
      readings =
        inclining.abandoned.flat_map(run => run.logbook.readings) + inclining.logbook.readings
      step = readings[Int(index) % readings.size].step
      send(edit inclining, "STRIKE {step} doubt about {step}")
    }
    :remove(tonnes) => send(edit inclining, "REMOVE stray{tonnes} {tonnes} 30 0 1")
    :follow_calmly => return follow_calmly(edit inclining, 12)
    :finish => send(edit inclining, "FINISH")
  }
}

// Follows up to this many prompts on a calm day, and goes on to FINISH if that's one of them.
fn follow_calmly(edit inclining: Inclining, prompts: Int) {
  first_step = inclining.next_step()
  _ = follow_prompts(edit inclining, (edit ship, _) => read(edit ship), prompts)
  if inclining.next_step() - first_step < prompts
      and next_prompt(inclining).starts_with("FINISH,") {
    send_all(edit inclining, ["FINISH"])
  }
}

// A reason is the remark that went with the STRIKE, or else a cause and how far off she hung.
fn expect_reason(line: Str, step: Int) {
  if line == "reading {step} is rejected; struck by the architect: doubt about {step}" { return }

  (heading, detail) = line.cut_text(": ")
  expect ["wind suspected", "taut mooring suspected", "the pendulums disagree"].any(
    cause => heading == "reading {step} is rejected; {cause}"
  )
  expect (detail else "").words().list()
      is ["fore" | "aft", "hung", off, "mm", "to", "port" | "starboard", "of", "the", "line"]
    and off.to_float() is some(millimetres)
    and millimetres >= 2.0
}

test "whatever the architect does, the guide's advice is allowed, and the report keeps every reason" (
  acts: [Act; 12],
) {
  var inclining = after(prepared_lines + ["BEGIN", "READ 1 500 300"])
  for what in acts {
    earlier = rejection_lines(inclining)
    act(edit inclining, what)
    expect not next_prompt(inclining).is_empty()

    reported = rejection_lines(inclining)
    expect earlier.all(line => reported.has(line))
    rejected = rejected_steps(inclining)
    expect reported.size == rejected.size
    for i, step in rejected { expect_reason(reported[i], step) }
  }
}

fn expect_preview_agrees(take trial: Inclining) {
  shown = send(edit trial, "PREVIEW")
  issued = send(edit trial, "FINISH")
  if issued.strip_prefix("OK ") is some(figures) {
    result_section = report.lines(trial).last_items(4).join("\n  ")
    expect shown == "OK preview, not issued: {figures}\n  {result_section}"
  } else {
    expect shown == issued
  }
}

test "whatever the architect does, a preview has just the figures or the refusal that FINISH gives" (
  acts: [Act; 6],
) {
  var inclining = inclined(calm[..each(1, 9)])
  for what in acts {
    act(edit inclining, what)
    if inclining.stage is :finished(_) { return }
    expect_preview_agrees(inclining)
  }
}

// Follows the prompts from ABANDON to the next run's first reading.
fn follow_into_next_run(edit inclining: Inclining) {
  follow_calmly(edit inclining, 4)
  for line in ["SURVEYED", "AFLOAT 2 2 1.025 0", "BEGIN"] {
    expect next_prompt(inclining).cut(' ').0 == line.cut(' ').0
    send_all(edit inclining, [line])
  }

  expect read(edit inclining).starts_with("OK")
}

// Returns the part of the report that comes before the present run.
fn history(inclining: Inclining) -> List<Text> {
  written = report.lines(inclining)
  copy written[..written.find_where(line => line.ends_with("the present one")) else 0]
}

data Attempt { during: [Act; 6], on_the_way_home: [Act; 3] }

test "whatever was done in the abandoned runs, they stay as shown and the result is the same" (
  attempts: [Attempt; 3],
) {
  var inclining = after(prepared_lines + ["BEGIN", "READ 1 500 300"]), shown = List<Text>()
  for attempt in attempts {
    for what in attempt.during { act(edit inclining, what) }
    if inclining.stage is :finished(_) { return }

    (reasons, places, step) =
      (rejection_lines(inclining), inclining.deck.arrangement(), inclining.next_step())
    send_all(edit inclining, ["ABANDON rain"])
    expect inclining.deck.arrangement() == places and inclining.next_step() == step
    expect history(inclining).first_items(shown.size) == shown
    shown = history(inclining)

    for what in attempt.on_the_way_home { act(edit inclining, what) }
    follow_into_next_run(edit inclining)
    expect rejection_lines(inclining) == reasons
  }

  for item in copy inclining.survey.items {
    if item.name != "staging" { send_all(edit inclining, ["DROP ITEM {item.name}"]) }
  }

  follow_calmly(edit inclining, 16)
  expect send(edit inclining, "FINISH") == calm_result
  expect history(inclining).first_items(shown.size) == shown
}

// The usual pattern takes eight moves and eight more readings.
type Spare = Int where 0 <= it <= 12

// Returns a test that has this many readings and moves left, or one more move if that's odd.
fn near_quotas(readings: Int, moves: Int) -> Inclining {
  var inclining = after(prepared_lines + ["BEGIN", "READ 1 500 300"])
  while inclining.deck.moves.size + 2 <= deck.max_moves - moves {
    inclining.move_weight("a", -5, 5)
    inclining.move_weight("a", 5, -5)
  }

  while inclining.logbook.readings.size < logbook.max_readings - readings {
    inclining.read(inclining.next_step(), [500, 300])
  }

  inclining
}

test "near a quota, the guide's advice is still allowed" (spare: Spare, acts: [Act; 4]) {
  set_time_limit(120s)
  var inclining = if each(true, false) {
    near_quotas(spare, deck.max_moves)
  } else {
    near_quotas(logbook.max_readings, spare)
  }

  for what in acts { act(edit inclining, what) }
  follow_calmly(edit inclining, 40)
}

test "the guide gives up on a calm day only if the usual pattern doesn't fit in the quotas" {
  (readings, moves) = (each(7, 8, 9), each(6, 8, 10))
  var inclining = near_quotas(readings, moves)
  follow_calmly(edit inclining, 40)
  expected = if readings >= 8 and moves >= 8 { "REPORT, or QUIT" } else { "ABANDON <remark> " }
  expect next_prompt(inclining).starts_with(expected)
}

test "any line gets a reply" (line: Text) {
  _ = protocol.parse(line) catch refusal {
    expect protocol.refused(refusal).count("\n") == 1
    return
  }
}
