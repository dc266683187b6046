// TOKENS=name:token,name:token server --listen HOST:PORT [--data DIR]
//
// A server for coding interviews, with its own line-based protocol. README.md lists the commands.

import cli
import net
import system
import tasks
import server/config
import server/listener
import server/saved_state
import ./sign_in
import ./state { database }
import ./talk

data Options is cli.Cli {
  listen: net.Address,  // where clients connect
  data: cli.File?,      // the folder that holds the study (data by default)
}

// A commit is one change, which may give every label twenty themes with the longest names.
const store_options = saved_state.Options { max_change_bytes: 256 << 20 }

fn run_listener(address: net.Address, tokens: config.Tokens) {
  has_listened = listener.serve(
    address.host,
    address.port,
    talk.options,
    port => Console.line("listening on {address.line_with_port(port)}"),
    connection => talk.handle_connection(edit connection, tokens),
    talk.send_goodbye,
  )
  if not has_listened { tasks.quit(1) }
}

// The exit code is 2 for a bad setting, 3 if the data is in use, 4 if it's damaged, and 1 for any
// other failure.
fn main() {
  system.private_file_modes()  // so that this machine's other users can't read the interviews
  options = cli.read<Options>("server")
  tokens = sign_in.read_tokens()
  data: Path = options.data?.path() else "data"
  with saved_state.Store = database.open_in(data, store_options) {
    database.upkeep().run(() => run_listener(options.listen, tokens))
  }
}
