// Why a request was refused. A refused request saves nothing.
import json { Json }

pub type Reason =
  | not_signed_in  // The first line has no valid token.
  | bad_request    // The line isn't a command, or an argument is malformed or out of range.
  | not_found      // Nothing has that name or number.
  | not_yours      // The label is another coder's.
  | exists         // The name is taken.
  | conflict       // The request contradicts a decision that has been made.
  | too_large      // The request would pass one of the server's limits.

// This is also the reply. `error` is for programs, and `message` is for people.
pub data Rejection is Json { error: Reason, message: Text }

pub fn Rejection.new(error: Reason, take message: Text) -> Rejection {
  Rejection { error, message }
}
