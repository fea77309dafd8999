// Why a request was refused. A refused request changes nothing.

// The code is for programs, and the message is for the architect.
pub data Refusal { code: Code, message: Text }

pub type Code =
  | unknown      // There's no such command.
  | usage        // An argument is missing, malformed or out of range.
  | missing      // Nothing has that key, name or number.
  | exists       // Something already has that name, or those figures.
  | implausible  // The figures can't all be true of a ship.
  | early        // Something else has to be done first.
  | late         // It's too late in the test for that.
  | elsewhere    // The weight doesn't stand where the move says.
  | stale        // A reading isn't for the next step, or the figures have changed since a PREVIEW.
  | full         // A quota has been reached.

pub fn Refusal.new(code: Code, message: Str) -> Refusal { Refusal { code, message } }
