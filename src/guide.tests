// What the prompts say. plan.tests has which moves they ask for.
import ./helpers/barge {
  calm, inclined, lines_but_weights, obey, prepared_lines, read, table_lines, true_swing,
}
import ./helpers/dialogue { after, follow_prompts, next_prompt, rejected_steps, send, send_all }
import ./helpers/drawn { Stack, weight_lines }
import ./helpers/example
import ./units

// ## Preparing

test "the guide asks for the table, the survey, the weights and the pendulums in turn" {
  var inclining = after([]), asked = List<Text>()
  for line in prepared_lines + ["BEGIN"] {
    asked.push(next_prompt(inclining).cut(' ').0)
    send_all(edit inclining, [line])
  }

  asked.dedup()
  expect asked == ["HULL", "ROW", "AFLOAT", "REMOVE", "WEIGHT", "PENDULUM", "BEGIN"]
}

test "the first run's prompt for the drafts, and HELP, ask for the test weights to be aboard" {
  expect next_prompt(example.through("ROW 2.5"))
    == "AFLOAT <aft-draft> <forward-draft> <density> <list> once every ROW is in, with the test "
      + "weights aboard in their starting places"
  expect protocol.help().any(line => {
    line.starts_with("AFLOAT ")
      and line.ends_with("  say how she floats with the test weights aboard")
  })
}

test "each run's prompt for the survey leaves out the test weights" {
  expect next_prompt(example.through("AFLOAT"))
    == "REMOVE <item> <tonnes> <LCG> <TCG> <VCG>, ADD or TANK for each item but the test weights, "
      + "and then SURVEYED"
  expect next_prompt(after(example.lines() + ["ABANDON b is too hard to reach"]))
    == "SURVEYED once the survey has what's aboard now, but for the test weights"
}

// She displaces 1446.48 t without the test weights, and sinks a metre for each 738 t. This
// architect has the weights aboard for the drafts only when told to.
fn drafts_as_asked(prompt: Str, kilograms: Int) -> Text {
  aboard = if prompt.contains("weights aboard") { F64(kilograms) / 1_000.0 } else { 0.0 }
  draft = ((1_446.48 + aboard) / 738.0).to_fixed(3)
  "AFLOAT {draft} {draft} 1.025 0"
}

// Unless told to leave the test weights out, this architect lists them as one lump, which no
// refusal can catch.
fn survey_as_asked(prompt: Str, kilograms: Int) -> List<Text> {
  if prompt.contains("but the test weights") or prompt.contains("but for the test weights") {
    return ["SURVEYED"]
  }

  ["REMOVE blocks {units.Tonnes.units(kilograms)} 30 0 4.5", "SURVEYED"]
}

// Makes the entries that the prompts ask for, through BEGIN.
fn prepare_as_asked(edit inclining: Inclining, weights: [Text], kilograms: Int) {
  while inclining.stage is :preparing {
    prompt = next_prompt(inclining)
    lines: List<Text> = match prompt.cut(' ').0 {
      "HULL" | "ROW" => table_lines
      "AFLOAT" => [drafts_as_asked(prompt, kilograms)]
      "REMOVE" => ["REMOVE staging 6.48 40 0 9"] + survey_as_asked(prompt, kilograms)
      "SURVEYED" => survey_as_asked(prompt, kilograms)
      "WEIGHT" => copy weights
      "PENDULUM" => ["PENDULUM fore 5", "PENDULUM aft 4"]
      "BEGIN" => ["BEGIN"]
      else => panic("the prompt is {prompt}")
    }

    send_all(edit inclining, lines)
  }
}

test "entries that are made just as the prompts ask give her true weight, in any run" (
  port: Stack,
  starboard: Stack,
) {
  (weights, kilograms) = (weight_lines(port, starboard), port.sum() + starboard.sum())
  var inclining = after([])
  prepare_as_asked(edit inclining, weights, kilograms)
  if each(false, true) {
    send_all(edit inclining, ["ABANDON rain"])
    prepare_as_asked(edit inclining, weights, kilograms)
  }

  // The drafts are only to the millimetre, and half of one is 0.369 t.
  _ = obey(edit inclining, [])
  expect (inclining.finish(shown: none).empty.mass.units - 1_440_000).abs() <= 369
}

// ## Readings and repeats

test "a prompt for a new reading asks for slack moorings, and one for a repeat keeps its own advice" {
  var inclining = example.through("BEGIN")
  how = "in mm, on battens that read higher to starboard, with the moorings slack"
  expect next_prompt(inclining) == "READ 1 <fore> <aft> {how}"
  send_all(edit inclining, ["READ 1 500 300", "MOVE a -5 5"])
  expect next_prompt(inclining) == "READ 3 <fore> <aft> {how}"

  expect next_prompt(example.through("READ 7"))
    == "READ 8 <fore> <aft> to repeat reading 7, once the wind has settled"
  expect next_prompt(example.through("READ 14"))
    == "READ 15 <fore> <aft> to repeat reading 14, once the moorings are slack"
}

test "it says what to put right before a repeat, and what to do if that fails too" {
  var inclining = inclined([0, 0, 0, 0, 0, 0, 20])
  expect next_prompt(inclining)
    == "READ 14 <fore> <aft> to repeat reading 13, once the moorings are slack"
  _ = read(edit inclining, 20)
  expect next_prompt(inclining).contains("to repeat reading 14, once the moorings are slack; ")
  expect next_prompt(inclining).ends_with("STRIKE those")
}

test "when a repeat is rejected as wind too, it names the wind, the moorings and STRIKE" {
  var inclining = example.with_b("7.011")
  send_all(edit inclining, [
    "READ 1 500 300", "MOVE a -5 5", "READ 3 600 380", "MOVE b -5 5", "READ 5 695 456",
    "MOVE a 5 -5",
  ])
  expect send(edit inclining, "READ 7 607 385.6").contains("reading 7 is rejected; wind suspected")
  expect next_prompt(inclining)
    == "READ 8 <fore> <aft> to repeat reading 7, once the wind has settled"

  expect send(edit inclining, "READ 8 607 385.6").contains("reading 8 is rejected; wind suspected")
  expect next_prompt(inclining)
    == "READ 9 <fore> <aft> to repeat reading 8, after checking both the wind and the moorings; "
      + "if it's the earlier readings that were wrong, STRIKE those"

  expect send(edit inclining, "READ 9 595 376") == "OK reading 9 is recorded"
  expect rejected_steps(inclining) == [7, 8]
}

test "a repeat that's rejected too gets the moorings checked, whatever was blamed" {
  (push, slips) = each((-20, [0.0, 0.0]), (20, [0.0, 0.0]), (0, [-20.0, 0.0]))
  var inclining = inclined(calm[..4])
  send_all(edit inclining, ["MOVE a -5 5"])
  for _ in 0..2 {
    expect read(edit inclining, push, slips).contains("is rejected")
  }

  expect next_prompt(inclining).contains("the moorings")
}

// ## When the usual advice is no use

test "where it has no move to offer, it says what's wanting" {
  central = lines_but_weights() + ["WEIGHT a 7.38 30 0 4", "BEGIN", "READ 1 0 0"]
  expect next_prompt(after(central)).starts_with("MOVE <weight> <from-TCG> <to-TCG> to starboard")
  expect next_prompt(inclined([0, 31, -17, -45, 22, 60, 9, -38, -11]))
    .ends_with("aren't on one line")

  var inclining = inclined(calm)
  send_all(edit inclining, ["PENDULUM aft 3"])
  expect next_prompt(inclining).ends_with("check their lengths")
  send_all(edit inclining, ["DROP ROW 1.5", "DROP ROW 2", "ROW 3 2214 5.5 30 30 36.9"])
  expect next_prompt(inclining)
    == "ROW or AFLOAT, since the table needs a ROW on each side of 2.000 m"
}

test "a jammed pendulum gets no reading rejected, and a prompt for more tilt" {
  var inclining = example.through("BEGIN")
  _ = follow_prompts(edit inclining, (edit ship, _) => {
    send(edit ship, "READ {ship.next_step()} {500 + true_swing(ship)} 300")
  })

  expect rejected_steps(inclining).is_empty() and inclining.logbook.readings.size == 9
  expect next_prompt(inclining)
    == "MOVE <weight> <from-TCG> <to-TCG> to starboard, since no counted reading has every "
      + "pendulum 20.0 mm or more to starboard of upright; or ABANDON <remark> to start again"
}

test "when the readings have run out, the prompt doesn't ask for another" {
  var inclining = inclined([0, 0, 0, 0, 0, 0, 20])
  while inclining.logbook.readings.size < 200 { _ = read(edit inclining, 20) }
  expect read(edit inclining) == "ERR full a test may have 200 readings"
  expect next_prompt(inclining)
    .starts_with("ABANDON <remark> to start again, since a run may have 200 readings")
}

test "when the figures lead to no ship, the prompt doesn't ask for FINISH" {
  var inclining = inclined(calm)
  send_all(edit inclining, ["REMOVE ballast 1500 30 0 1"])
  expect next_prompt(inclining)
    == "REPORT to find the figure to correct, since the survey leaves an empty ship of -60.000 t"
}
