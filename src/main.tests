// These tests run the real main on a simulated network, disk and clock.
import server/scenarios { checkpoint, power_loss, send_sigterm, set_disk_fault, start, write_bytes }

with scenarios

fn with_server(scenario: fn()) {
  scenarios.run(main, settings: ["--listen", "127.0.0.1:8090"], scenario)
}

// Sends a request on the named connection, which stays open. Returns the reply, which is empty if
// there wasn't one.
fn send(connection: Str, request: Str) -> Text {
  write_bytes(connection, "{request}\n", 10s).bytes().utf8_lossy().trim_end()
}

fn is_error(reply: Str, code: Str) -> Bool { reply.starts_with("\{\"error\":\"{code}\"") }

test "a confirmed theme survives a power failure" {
  with_server(() => {
    expect send("before", "theme اعتماد") == `{"theme":"اعتماد"}`
    power_loss()
    start([])
    expect is_error(send("after", "theme اعتماد"), "exists")
  })
}

test "a write that can't be saved says so, and can be repeated" {
  with_server(() => {
    set_disk_fault(:full)
    expect is_error(send("sara", "theme trust"), "not_saved")
    set_disk_fault(:ok)
    expect send("sara", "theme trust") == `{"theme":"trust"}`
  })
}

test "a shutdown doesn't wait for an idle client" {
  with_server(() => {
    expect is_error(send("sara", "dance"), "bad_request")
    since = checkpoint()
    send_sigterm()
    expect since.exit_codes() == [0]
    elapsed_ms = checkpoint().at - since.at
    expect elapsed_ms < 1000
  })
}
