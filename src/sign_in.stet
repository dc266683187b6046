// A connection's first line says who the coder is. Nothing else is read until that's checked.
import tasks
import server/auth
import server/auth_throttle
import server/config
import server/listener
import ./names { Name }
import ./rejection { Rejection }

const max_line_size = 1_024
const time_to_sign_in = 1m

// Reads the coders' tokens. A coder's name has to be one that a request can spell.
pub fn read_tokens() -> config.Tokens {
  tokens = config.tokens_from_env("TOKENS")
  if tokens.names().any(name => names.normalize(name) is none) {
    fail config.exit_error(2, "a name in TOKENS needs 1 to {names.max_name_size} printable bytes")
  }

  tokens
}

// Returns the name of the coder who signed in as this user, which is spelled as in TOKENS.
pub fn coder_of(user: Str) -> Name {
  names.normalize(user) else panic("the names were checked at startup")
}

// Returns the token's owner, in the form that the store accepts as the author of a change.
pub fn sign_in(edit connection: listener.Connection, tokens: config.Tokens) -> auth.VerifiedUser {
  connection.mark_idle()
  line = tasks.limit_waits(time_to_sign_in, () => connection.read_line(max_line_size))
  token = line.utf8()?.strip_prefix("login ")?.trim()
    else fail Rejection(:not_signed_in, "begin with: login TOKEN")

  match auth_throttle.verify_token_text(connection.socket, token, tokens) {
    :valid(_) => {
      // The throttle only gives a name, and the store takes nothing less than a proof.
      verified = auth.verify_token_text(token, tokens) else panic("it has just been accepted")
      verified.with_stamp("")
    }
    :invalid => fail Rejection(:not_signed_in, "that token isn't known")
    :try_later => fail Rejection(:not_signed_in, "there were too many tries, so try again later")
  }
}
