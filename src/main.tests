// These tests run the real main on a simulated network, disk and clock.
import server/scenarios { checkpoint, power_loss, send_sigterm, set_disk_fault, start, write_bytes }

with scenarios

const tokens = "TOKENS=sara:sara-0123456789abcdef,omid:omid-0123456789abcdef"

// Starts the server, with a connection for each of the two coders that's named after them.
fn with_server(scenario: fn()) {
  scenarios.run(main, settings: [tokens, "--listen", "127.0.0.1:8090"], () => {
    for coder in ["sara", "omid"] { connect(coder, coder) }
    scenario()
  })
}

fn connect(connection: Str, coder: Str) {
  expect send(connection, "login {coder}-0123456789abcdef") == "\{\"coder\":\"{coder}\"}"
}

// Sends a request on the named connection, which stays open. Returns the reply, which is empty if
// there wasn't one.
fn send(connection: Str, request: Str) -> Text {
  write_bytes(connection, "{request}\n", 10s).bytes().utf8_lossy().trim_end()
}

fn is_error(reply: Str, code: Str) -> Bool { reply.starts_with("\{\"error\":\"{code}\"") }

test "without a valid token, the connection is closed and nothing runs" {
  with_server(() => {
    first_line = each("theme a", "login", "login ", "login sara", "")
    reply = write_bytes("stranger", "{first_line}\ntheme a\n", 1s)
    expect reply.bytes().utf8_lossy().lines() is [line] and is_error(line, "not_signed_in")
    expect reply.is_closed()
    expect send("sara", "theme a") == `{"theme":"a"}`
  })
}

test "a client has a minute to sign in, and can then stay quiet for longer" {
  with_server(() => {
    expect write_bytes("stranger", "", 70s).is_closed()
    expect send("sara", "theme a") == `{"theme":"a"}`
  })
}

test "a confirmed theme survives a power failure" {
  with_server(() => {
    expect send("sara", "theme اعتماد") == `{"theme":"اعتماد"}`
    power_loss()
    start([])
    connect("after", "sara")
    expect is_error(send("after", "theme اعتماد"), "exists")
  })
}

test "a write that can't be saved says so, and can be repeated" {
  with_server(() => {
    set_disk_fault(:full)
    expect is_error(send("sara", "theme trust"), "not_saved")
    set_disk_fault(:ok)
    expect send("sara", "theme trust") == `{"theme":"trust"}`
  })
}

test "a shutdown doesn't wait for an idle client" {
  with_server(() => {
    expect is_error(send("sara", "dance"), "bad_request")
    since = checkpoint()
    send_sigterm()
    expect since.exit_codes() == [0]
    elapsed_ms = checkpoint().at - since.at
    expect elapsed_ms < 1000
  })
}
