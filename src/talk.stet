// Handles one connection. A write gets its reply only once it's safely on disk, and a read sees
// only what's on disk.
import cores
import error
import json
import net
import server/auth
import server/config
import server/listener
import server/rules
import ./reads
import ./rejection { Rejection }
import ./sessions { Session }
import ./sign_in { coder_of, sign_in }
import ./state { database }
import ./writes

// This has room for the largest interview with every byte escaped.
const max_line_size = 8 << 20

pub const options: listener.Options = listener.Options {
  idle_timeout: 2h,  // People read and think between requests.
  request_read_timeout: 1m,
  shutdown_timeout: 4s,
  memory_per_connection: 16 << 20,  // for a long line, or a large query's hits
}

pub fn handle_connection(edit connection: listener.Connection, tokens: config.Tokens) {
  // This closes the connection, since the client may be speaking another protocol.
  user = sign_in(edit connection, tokens) catch Rejection(refusal) {
    return connection.send("{json.encode(refusal)}\n")
  }

  coder = coder_of(user.user)
  connection.send("{json.object().put("coder", coder).finish()}\n")
  var session = Session { coder }
  loop {
    connection.mark_idle()  // A shutdown doesn't wait for a connection that is between requests.
    line = connection.read_line(max_line_size)
    reply = respond(edit session, user, line) catch e {
      match e {
        Rejection(refusal) => json.encode(refusal)
        error.Error(failure) => report_failure(failure)
        listener.EndReason(reason) => fail reason
      }
    }

    connection.send("{reply}\n")
  }
}

fn respond(edit session: Session, user: auth.VerifiedUser, line: [u8]) -> Text {
  match session.receive(line) {
    :read(request) => {
      snapshot = database.state()

      // Other connections are served while a long read runs.
      answer = cores.compute(() => reads.run(snapshot, session, request))
      session.keep(answer else fail listener.EndReason.aborted)
    }
    :write(write) => database.change(rules.verified_user(user), (state, tx) => {
      writes.run(edit state, coder_of(tx.user_id), session.results, write)
    })
  }
}

fn report_failure(failure: error.Error) -> Text {
  Log.line("can't save a change: {failure}")
  if failure.had_no_effect() {
    error_reply("not_saved", "nothing was saved: {failure.public_message()}")
  } else {
    error_reply("unconfirmed", "the change may have been saved, so check before you repeat it")
  }
}

fn error_reply(code: Str, message: Str) -> Text {
  json.object().put("error", code).put("message", message).finish()
}

// The listener calls this whenever a connection ends, unless handle_connection returned normally.
pub fn send_goodbye(socket: net.Conn, reason: listener.EndReason) {
  reply = match reason {
    :full => error_reply("busy", "the server is full, so try again later")
    :too_long => error_reply("too_large", "the line is too long")
    :draining | :idle | :stopped(_) | :closed | :aborted => return
  }

  _ = Net.write(socket, "{reply}\n")
}
