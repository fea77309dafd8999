import ./helpers/barge { calm, inclined, prepared_lines, steady_run }
import ./helpers/dialogue { after, next_prompt, send, send_all }
import ./helpers/example
import ./inclining { Inclining }
import ./report

const next_run_lines: List<Text> = ["SURVEYED", example.drafts, "BEGIN"]

fn expect_refused(edit inclining: Inclining, code: Str, lines: [Text]) {
  for line in lines { expect send(edit inclining, line).words().get(1) == code }
}

test "after a wind, the weights go home and the next run gives the result" {
  var inclining = example.through("READ 5")
  expect send(edit inclining, "ABANDON the wind got up") == "OK run 1 is abandoned"
  expect report.weights(inclining.deck)[1..].map(line => copy line.cut_last(' ').1)
    == [some("5.000"), some("5.000"), some("5.000"), some("5.000")]
  expect next_prompt(inclining) == "MOVE a 5.000 -5.000"
  expect_refused(edit inclining, "elsewhere", ["MOVE a -5 5"])
  expect_refused(edit inclining, "early", [
    "READ 6 700 460",
    example.drafts,
    "WEIGHT e 1 30 0 4",
    "DROP WEIGHT c",
    "BEGIN",
    "STRIKE 3 doubtful",
    "FINISH",
    "ABANDON again",
  ])

  expect send(edit inclining, "MOVE a 5 -5").starts_with("OK step 6:")
  expect send(edit inclining, "MOVE b 5 -5").starts_with("OK step 7:")
  expect_refused(edit inclining, "early", [
    "MOVE a -5 5", "READ 8 510 308", "STRIKE 3 doubtful", "FINISH", "ABANDON again",
  ])

  expect_refused(edit inclining, "early", ["BEGIN"])
  send_all(edit inclining, [example.drafts])
  expect send(edit inclining, "BEGIN") == "ERR early end the survey with SURVEYED first"
  send_all(edit inclining, ["SURVEYED", "BEGIN"])
  expect next_prompt(inclining).starts_with("READ 8 ")
  expect_refused(edit inclining, "stale", ["READ 1 510 308"])
  expect_refused(edit inclining, "early", ["MOVE a -5 5"])
  steady_run(edit inclining)
  expect inclining.logbook.readings.all(reading => reading.counts())
  expect send(edit inclining, "FINISH") == example.true_result
  expect_refused(edit inclining, "late", ["ABANDON too late"])
}

test "only a run that's under way can be abandoned, and only with a remark" {
  var inclining = after(prepared_lines)
  expect send(edit inclining, "ABANDON rain") == "ERR early no run is under way"
  send_all(edit inclining, ["BEGIN"])
  expect send(edit inclining, "ABANDON") == "ERR usage write ABANDON <remark>"
  expect_refused(edit inclining, "usage", ["ABANDON {"x".repeat(121)}"])
  send_all(edit inclining, ["ABANDON {"x".repeat(120)}"] + next_run_lines + ["READ 1 500 300"])
}

test "on the way home, any move is accepted, and so is an entry that doesn't need the weights" {
  var inclining = inclined(calm[..2])
  send_all(edit inclining, [
    "ABANDON rain", "MOVE c 5 0", "MOVE a 5 -5", "TOLERANCE 3", "PENDULUM mid 3",
    "DROP PENDULUM aft",
  ])
  expect next_prompt(inclining) == "MOVE c 0.000 5.000"

  // AFLOAT would be refused, so the prompt doesn't offer it yet.
  send_all(edit inclining, ["DROP ROW 1.5", "DROP ROW 2", "ROW 3 2214 5.5 30 30 36.9"])
  expect next_prompt(inclining) == "MOVE c 0.000 5.000"
}

test "a run that could have finished lends the next one nothing" {
  var inclining = example.through("READ 19")
  expect next_prompt(inclining).starts_with("FINISH")
  send_all(edit inclining, ["ABANDON a barge was alongside"] + next_run_lines + ["READ 20 510 308"])
  expect_refused(edit inclining, "early", ["FINISH"])
  expect send(edit inclining, "STRIKE 3 doubtful")
    == "ERR late reading 3 belongs to an abandoned run"
  expect_refused(edit inclining, "late", ["STRIKE 7 doubtful"])
  expect_refused(edit inclining, "missing", ["STRIKE 2 a move"])
  steady_run(edit inclining)
  expect send(edit inclining, "FINISH") == example.true_result
  for line in [
    "remark: a barge was alongside",
    "reading 7 is rejected; wind suspected: fore hung 11.7 mm to starboard of the line",
    "reading 14 is rejected; taut mooring suspected: fore hung 18.5 mm to starboard of the line",
  ] {
    expect report.lines(inclining).has(line)
  }
}

test "an abandoned run doesn't restrict the hull, but a weight that's still away does" {
  var inclining =
    after(prepared_lines + ["BEGIN", "READ 1 500 300", "MOVE a -5 6", "READ 3 610 388"])
  narrower = "HULL 60 11.999 1.025"
  var away = copy inclining
  send_all(edit away, ["ABANDON wrong breadth"])
  expect_refused(edit away, "implausible", [narrower])

  send_all(edit inclining, ["MOVE a 6 -5"])
  expect_refused(edit inclining, "implausible", [narrower])
  send_all(edit inclining, ["ABANDON wrong breadth", narrower] + next_run_lines + [narrower])
}

test "a test may have ten runs, and the tenth can still give the result" {
  var inclining = in_tenth_run(example.through("READ 1"))
  expect send(edit inclining, "ABANDON rain") == "ERR full a test may have 10 runs"
  steady_run(edit inclining)
  expect send(edit inclining, "FINISH") == example.true_result
  expect_refused(edit inclining, "late", ["ABANDON rain"])
}

// ## Between runs

test "the prompts ask for the survey, any weight or pendulum that's lacking, and the drafts last" {
  var inclining = inclined([0]), asked = List<Text>()
  send_all(edit inclining, ["ABANDON rain", "DROP PENDULUM fore", "DROP PENDULUM aft"])
  for weight in ["a", "b", "c", "d"] { send_all(edit inclining, ["DROP WEIGHT {weight}"]) }
  for line in ["SURVEYED", "WEIGHT a 9 30 5 4", "PENDULUM mid 3", example.drafts, "BEGIN"] {
    expect next_prompt(inclining).cut(' ').0 == line.cut(' ').0
    send_all(edit inclining, [line])
  }
}

test "a SURVEYED on the way home counts, and an entry that's refused counts for nothing" {
  var inclining = inclined(calm[..2])
  send_all(edit inclining, ["ABANDON rain", "SURVEYED", "MOVE a 5 -5"])
  expect_refused(edit inclining, "early", ["AFLOAT 9 9 1.025 0", "BEGIN"])
  send_all(edit inclining, [example.drafts])
  expect_refused(edit inclining, "exists", ["WEIGHT a 1 30 0 4"])
  expect_refused(edit inclining, "missing", ["DROP WEIGHT e"])
  send_all(edit inclining, ["BEGIN"])
}

test "a change of weights calls for new drafts, even if it's taken back" {
  var inclining = inclined([0])
  send_all(edit inclining, ["ABANDON rain", "SURVEYED"])
  for line in ["WEIGHT e 1 30 0 4", "DROP WEIGHT e"] {
    send_all(edit inclining, [example.drafts, line])
    expect send(edit inclining, "BEGIN") == "ERR early enter this run's drafts with AFLOAT first"
  }
}

fn first_run_of(inclining: Inclining) -> List<Text> {
  written = report.lines(inclining)
  end = written.find_where(line => line.starts_with("reading 7 is")) else panic("it was rejected")
  copy written[..=end]
}

test "the next run may have other weights, pendulums and tolerance, and needs no old repeat" {
  var inclining = example.through("READ 7")
  send_all(edit inclining, ["ABANDON the crane is wanted elsewhere"])
  shown = first_run_of(inclining)
  send_all(edit inclining, [
    "MOVE b 5 -5",
    "SURVEYED",
    example.drafts,
    "DROP WEIGHT b",
    "DROP WEIGHT d",
    "DROP PENDULUM aft",
    "TOLERANCE 3",
  ])
  expect_refused(edit inclining, "early", ["BEGIN"])
  expect next_prompt(inclining).starts_with("AFLOAT ")

  send_all(edit inclining, ["AFLOAT 2.03 1.93 1.025 0.2", "BEGIN"])
  steady_run(edit inclining)
  expect send(edit inclining, "FINISH")
    == "OK the empty ship weighs 1402.000 t; LCG 30.292 m, TCG 0.009 m, VCG 4.531 m"
  expect first_run_of(inclining) == shown
}

// ## When the prompts offer ABANDON

const offer = "; or ABANDON <remark> to start again"

// Returns that test just after the BEGIN of its tenth run.
fn in_tenth_run(take inclining: Inclining) -> Inclining {
  for _ in 0..9 { send_all(edit inclining, ["ABANDON rain"] + next_run_lines) }
  inclining
}

// Five readings in a row are rejected, and no prompt names ABANDON before the last of them.
fn read_in_a_breeze(edit inclining: Inclining) {
  for line in [
    "READ # 500 300", "MOVE a -5 5", "READ # 600 380", "MOVE b -5 5", "READ # 700 460",
    "MOVE a 5 -5",
  ] + List.filled(5, "READ # 610 388") {
    expect not next_prompt(inclining).contains("ABANDON")
    send_all(edit inclining, [line.replace("#", "{inclining.next_step()}")])
  }
}

test "in a breeze that stays, the fifth rejection brings the offer, and each run counts its own" {
  var inclining = example.through("BEGIN")
  read_in_a_breeze(edit inclining)
  prompt = next_prompt(inclining)
  expect prompt.starts_with("READ 12 <fore> <aft> to repeat reading 11") and prompt.ends_with(offer)

  send_all(edit inclining, ["ABANDON the breeze stays"])
  steady_run(edit inclining)
  expect next_prompt(inclining).starts_with("SURVEYED ")
  send_all(edit inclining, next_run_lines)
  var windy_again = copy inclining
  read_in_a_breeze(edit windy_again)
  expect next_prompt(windy_again).ends_with(offer)

  steady_run(edit inclining)
  expect send(edit inclining, "FINISH") == example.true_result
  for step in 7..=11 {
    expect report.lines(inclining)
      .has("reading {step} is rejected; wind suspected: fore hung 10.0 mm to starboard of the line")
  }
}

test "the offer comes with a move for a repeat too, and ends once the repeat is in" {
  var inclining = example.through("BEGIN")
  read_in_a_breeze(edit inclining)
  send_all(edit inclining, ["MOVE b 5 -5"])
  expect next_prompt(inclining) == "MOVE b -5.000 5.000 to repeat reading 7{offer}"
  send_all(edit inclining, ["MOVE b -5 5", "READ 14 600 380"])
  expect next_prompt(inclining) == "MOVE b 5.000 -5.000"
}

fn with_light_weights() -> Inclining {
  example.with_weights([
    "WEIGHT a 0.5 28 -5 4.5",
    "WEIGHT b 0.5 32 -5 4.5",
    "WEIGHT c 0.5 26 5 4.5",
    "WEIGHT d 0.5 34 5 4.5",
  ])
}

test "weights that are too light bring the offer, and heavier ones need new drafts" {
  var inclining = with_light_weights()
  steady_run(edit inclining)
  expect inclining.next_step() == 18
  expect next_prompt(inclining)
    == "MOVE <weight> <from-TCG> <to-TCG> to starboard, since no counted reading has every "
      + "pendulum 20.0 mm or more to starboard of upright{offer}"

  send_all(edit inclining, [
    "ABANDON too little tilt",
    "SURVEYED",
    example.drafts,
    "WEIGHT e 14.76 30 -5 4.5",
    "WEIGHT f 14.76 30 5 4.5",
  ])
  expect_refused(edit inclining, "early", ["BEGIN"])
  send_all(edit inclining, ["AFLOAT 2.09 1.99 1.025 0.2", "BEGIN"])
  expect next_prompt(inclining).starts_with("READ 18 ")
}

test "in the tenth run, no prompt offers ABANDON" {
  var windy = in_tenth_run(example.through("BEGIN"))
  read_in_a_breeze(edit windy)
  expect next_prompt(windy).ends_with("STRIKE those")

  var light = in_tenth_run(with_light_weights())
  steady_run(edit light)
  expect next_prompt(light).ends_with("to starboard of upright")
}

// ## The quotas

fn use_up_readings(edit inclining: Inclining) {
  for _ in 0..200 {
    send_all(edit inclining, ["READ {inclining.next_step()} 500 300"])
  }
}

test "once the readings have run out, a slip in a READ is refused as that, and a weight may still move" {
  var inclining = example.through("BEGIN")
  use_up_readings(edit inclining)
  expect send(edit inclining, "READ 201 500") == "ERR usage write READ 201 <fore> <aft>"
  expect send(edit inclining, "READ 201 500 300") == "ERR full a test may have 200 readings"
  expect send(edit inclining, "MOVE a -5 5").starts_with("OK step 201:")
}

test "each run has its own readings, and only the last ends in NEW" {
  var inclining = example.through("BEGIN")
  use_up_readings(edit inclining)
  prompt = next_prompt(inclining)
  expect prompt.starts_with("ABANDON <remark> to start again") and not prompt.contains("NEW")
  send_all(edit inclining, ["ABANDON out of readings"] + next_run_lines + ["READ 201 510 308"])
  for _ in 0..8 { send_all(edit inclining, ["ABANDON rain"] + next_run_lines) }
  expect_refused(edit inclining, "full", ["ABANDON rain"])

  var spent = copy inclining
  use_up_readings(edit spent)
  expect send(edit spent, "READ 402 500 300") == "ERR full a run may have 200 readings"
  expect next_prompt(spent).starts_with("NEW <ship> to start again, since a run may have 200 ")

  steady_run(edit inclining)
  expect send(edit inclining, "FINISH") == example.true_result
}

fn shuttle_c(edit inclining: Inclining, moves: Int) {
  for _ in 0..moves / 2 {
    inclining.move_weight("c", 5, 0)
    inclining.move_weight("c", 0, 5)
  }
}

test "a run that's out of moves can still go home, on the next run's quota" {
  var inclining = example.through("READ 5")
  shuttle_c(edit inclining, 1_998)
  expect send(edit inclining, "MOVE a 5 -5") == "ERR full a test may have 2000 moves"
  expect next_prompt(inclining).starts_with("ABANDON <remark> to start again")

  send_all(edit inclining, ["ABANDON out of moves", "MOVE a 5 -5", "MOVE b 5 -5"] + next_run_lines)
  send_all(edit inclining, ["READ 2006 510 308"])
  shuttle_c(edit inclining, 1_998)
  expect send(edit inclining, "MOVE a -5 5") == "ERR full a run may have 2000 moves"
}

test "when the moves run out on the way home, the prompt names nothing that would be refused" {
  var inclining = example.through("READ 3")
  send_all(edit inclining, ["ABANDON rain"])
  shuttle_c(edit inclining, 2_000)
  expect_refused(edit inclining, "full", ["MOVE a 5 -5"])
  expect_refused(edit inclining, "early", ["ABANDON out of moves"])
  expect next_prompt(inclining).starts_with("NEW <ship> to start again")
}
