import ./barge { after, calm, calm_result, inclined, prepared_lines, read, send, send_all }

// Does as the guide says, with a push for each of the first readings, until it says to finish.
// Returns the moves that it asked for.
fn obey(edit inclining: Inclining, pushes: [Int]) -> List<Text> {
  var moves = List<Text>()
  for _ in 0..100 {
    prompt = next_step(inclining)
    match prompt.words().list() {
      ["MOVE", weight, from, to, ..] => {
        moves.push("{weight} {to}")
        send_all(edit inclining, ["MOVE {weight} {from} {to}"])
      }
      ["READ", step, ..] => {
        push = pushes.get(inclining.logbook.readings.size) else 0
        expect read(edit inclining, push).starts_with("OK reading {step} ")
      }
      else => break
    }
  }

  expect next_step(inclining).starts_with("FINISH")
  moves
}

test "the guide asks for the table, the survey, the weights and the pendulums in turn" {
  var inclining = after([]), asked = List<Text>()
  for line in prepared_lines + ["BEGIN"] {
    asked.push(next_step(inclining).cut(' ').0)
    send_all(edit inclining, [line])
  }

  asked.dedup()
  expect asked == ["HULL", "ROW", "AFLOAT", "REMOVE", "WEIGHT", "PENDULUM", "BEGIN"]
}

test "on a calm day it leads through the usual eight moves" {
  var inclining = after(prepared_lines + ["BEGIN"])
  expect obey(edit inclining, []).join(", ")
    == "a 5.000, b 5.000, a -5.000, b -5.000, c -5.000, d -5.000, c 5.000, d 5.000"
  expect inclining.logbook.readings.size == 9
}

test "whichever two readings gusts spoil, obeying the guide gives the calm day's result" {
  var pushes = List.filled(11, 0)
  pushes[each(0..10)] = 37
  pushes[each(0..11)] = each(-23, 61)

  var inclining = after(prepared_lines + ["BEGIN"])
  _ = obey(edit inclining, pushes)
  expect send(edit inclining, "FINISH") == calm_result
}

test "it leads home from moves of the architect's own" {
  var inclining = inclined([0])
  send_all(edit inclining, ["MOVE d 5 -2", "MOVE a -5 {each(-6, 0, 2, 6)}"])
  _ = obey(edit inclining, [])
  expect send(edit inclining, "FINISH") == calm_result
}

test "it says what to put right before a repeat, and what to do if that fails too" {
  var inclining = inclined([0, 0, 0, 0, 0, 0, 20])
  expect next_step(inclining)
    == "READ 14 <fore> <aft> to repeat reading 13, once the moorings are slack"
  _ = read(edit inclining, 20)
  expect next_step(inclining).ends_with("STRIKE those")
}

test "after a wind that drops for good, striking the windy readings leads to a result" {
  var inclining = inclined([30, 30, 30, 30, 0])
  for step in [1, 3, 5, 7] { send_all(edit inclining, ["STRIKE {step} wind on the beam"]) }
  _ = obey(edit inclining, [])
  expect send(edit inclining, "FINISH") == calm_result
}

test "where it has no move to offer, it says what's wanting" {
  central = prepared_lines.filter(line => not line.starts_with("WEIGHT"))
    + ["WEIGHT a 7.38 30 0 4", "BEGIN", "READ 1 0 0"]
  expect next_step(after(central)).starts_with("MOVE <weight> <from-TCG> <to-TCG> to starboard")
  expect next_step(inclined([0, 31, -17, -45, 22, 60, 9, -38, -11])).ends_with("aren't on one line")

  var inclining = inclined(calm)
  send_all(edit inclining, ["PENDULUM aft 3"])
  expect next_step(inclining).ends_with("check their lengths")
  send_all(edit inclining, ["DROP ROW 1.5", "DROP ROW 2", "ROW 3 2214 5.5 30 30 36.9"])
  expect next_step(inclining)
    == "ROW or AFLOAT, since the table needs a ROW on each side of 2.000 m"
}
