// Helpers for tests, which hold a dialogue with no network or disk. Their ship is a box, 60 m by
// 12 m, whose figures can be worked out by hand.
import ./commands
import ./inclining { Inclining }
import ./protocol

pub const table_lines: List<Text> = [
  "HULL 60 12 1.025",
  "ROW 1.5 1107 8.75 30 30 36.9",
  "ROW 2 1476 7 30 30 36.9",
  "ROW 2.5 1845 6.05 30 30 36.9",
]

// She displaces 1476 t, and moving a weight across shifts 73.8 t.m. If her GM is 2.5 m, that tilts
// her by 1 in 50, and swings the pendulums by 100 mm and 80 mm.
pub const prepared_lines: List<Text> = table_lines + [
  "AFLOAT 2 2 1.025 0",
  "REMOVE staging 6.48 40 0 9",
  "SURVEYED",
  "WEIGHT a 7.38 28 -5 4.5",
  "WEIGHT b 7.38 32 -5 4.5",
  "WEIGHT c 7.38 26 5 4.5",
  "WEIGHT d 7.38 34 5 4.5",
  "PENDULUM fore 5",
  "PENDULUM aft 4",
]

// Returns the reply without its prompt. As in the server, a refused command's draft is discarded.
pub fn send(edit inclining: Inclining, line: Str) -> Text {
  var draft = copy inclining
  answer = {
    :command(command) = protocol.parse(line) else panic("that isn't a command")
    commands.run(edit draft, command)
  } catch refusal {
    return protocol.refused(refusal).trim_end()
  }

  inclining = draft
  protocol.ok(answer).trim_end()
}

pub fn send_all(edit inclining: Inclining, lines: [Text]) {
  for line in lines { expect send(edit inclining, line).first_bytes(3) == "OK " }
}

pub fn after(lines: [Text]) -> Inclining {
  var inclining = Inclining("Barge")
  send_all(edit inclining, lines)
  inclining
}
