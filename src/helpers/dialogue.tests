// Holds a dialogue with one test of any ship, with no network or disk.
import ../commands
import ../inclining { Inclining }
import ../protocol
import ../report

// Returns the reply without its prompt. As in the server, a refused command's draft is discarded.
pub fn send(edit inclining: Inclining, line: Str) -> Text {
  var draft = copy inclining
  answer = match protocol.parse(line) {
    :command(command) => commands.run(edit draft, command, none)
    :preview => report.preview(draft.preview())
    else => panic("that isn't a command")
  } catch refusal {
    return protocol.refused(refusal).trim_end()
  }

  inclining = draft
  protocol.ok(answer).trim_end()
}

pub fn send_all(edit inclining: Inclining, lines: [Text]) {
  for line in lines { expect send(edit inclining, line).first_bytes(3) == "OK " }
}

pub fn after(lines: [Text]) -> Inclining {
  var inclining = Inclining("Barge")
  send_all(edit inclining, lines)
  inclining
}
