// Holds a dialogue with one test of any ship, with no network or disk.
import ../commands
import ../guide
import ../inclining { Inclining }
import ../logbook { Cause }
import ../protocol
import ../readiness { Side }
import ../replies
import ../report
import ../units

// Returns the reply without its prompt. As in the server, a refused command's draft is discarded.
pub fn send(edit inclining: Inclining, line: Str) -> Text {
  var draft = copy inclining
  answer = match protocol.parse(line) {
    :command(command) => commands.run(edit draft, command, none)
    :preview => replies.preview_answer(draft.preview())
    else => panic("that isn't a command")
  } catch refusal {
    return protocol.refused(refusal).trim_end()
  }

  inclining = draft
  protocol.ok(answer).trim_end()
}

pub fn send_all(edit inclining: Inclining, lines: [Text]) {
  for line in lines { expect send(edit inclining, line).first_bytes(3) == "OK " }
}

pub fn after(lines: [Text]) -> Inclining {
  var inclining = Inclining("Barge")
  send_all(edit inclining, lines)
  inclining
}

// Takes the weights to these places, in the order that they were entered.
pub fn arrange(edit inclining: Inclining, places: [units.Position]) {
  for i, place in places {
    weight = inclining.deck.weights[i]
    if weight.at != place {
      send_all(edit inclining, ["MOVE {weight.name} {weight.at} {place}"])
    }
  }
}

pub fn is_read_both_ways(inclining: Inclining) -> Bool {
  Side.all.all(side => inclining.logbook.readings.any(taken => side.sign * taken.moment > 0))
}

// ## Following the prompts

// Returns the prompt for an architect who hasn't been shown a preview.
pub fn next_prompt(inclining: Inclining) -> Text { guide.prompt(inclining, shown: none) }

// Does as the prompts say while they name a move or a reading, each of which has to be accepted,
// and returns the moves that they asked for. Each prompt for a reading is passed to `take_reading`,
// which returns the reply. An architect who's hasty takes a weight right across when it should stop
// half way, and makes no move to check.
pub fn follow_prompts(
  edit inclining: Inclining,
  take_reading: fn(edit Inclining, Str) -> Text,
  max_prompts: Int = 100,
  is_hasty: Bool = false,
) -> List<Text> {
  var moves = List<Text>()
  for _ in 0..max_prompts {
    prompt = next_prompt(inclining)
    match prompt.words().list() {
      ["MOVE", _, _, _, "to", "check", ..] if is_hasty => break
      ["MOVE", weight, from, "0.000"] if is_hasty and from.to_float() is some(place) =>
        send_all(edit inclining, ["MOVE {weight} {from} {-place}"])
      ["MOVE", weight, from, to, ..] if from.to_float() is not none => {
        moves.push("{weight} {to}")
        send_all(edit inclining, ["MOVE {weight} {from} {to}"])
      }
      ["READ", step, ..] =>
        expect take_reading(edit inclining, prompt).starts_with("OK reading {step} ")
      else => break
    }
  }

  moves
}

// Follows the prompts, which have to end by saying to finish.
pub fn obey_with(
  edit inclining: Inclining,
  take_reading: fn(edit Inclining, Str) -> Text,
) -> List<Text> {
  moves = follow_prompts(edit inclining, take_reading)
  expect next_prompt(inclining).starts_with("FINISH")
  moves
}

// ## Rejected readings

// Returns the step and the cause of each of the present run's.
pub fn rejections(inclining: Inclining) -> List<(Int, Cause)> {
  inclining.logbook.readings.filter_map(
    reading => reading.rejection.map(reason => (reading.step, reason.cause))
  )
}

pub fn rejected_steps(inclining: Inclining) -> List<Int> {
  rejections(inclining).map(((step, _)) => step)
}

// Returns what the report says of every run's.
pub fn rejection_lines(inclining: Inclining) -> List<Text> {
  report.lines(inclining).filter(line => line.contains(" is rejected; "))
}
