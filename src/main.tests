// These tests run the real main on a simulated network, disk and clock.
import server/scenarios { checkpoint, power_loss, send_sigterm, start, write_bytes }

with scenarios

fn with_server(scenario: fn()) {
  scenarios.run(main, settings: ["--listen", "127.0.0.1:8090"], scenario)
}

// Sends a request on the named connection, which stays open. Returns the reply, which is empty if
// there wasn't one.
fn send(connection: Str, request: Str) -> Text {
  write_bytes(connection, "{request}\n", 10s).bytes().utf8_lossy().trim_end()
}

test "a chart survives a power failure" {
  with_server(() => {
    expect send("before", "CHART m 2 -50 50") == "OK"
    power_loss()
    start([])
    expect send("after", "STATUS m").starts_with("OK chart=m batch-size=2 spec=-50..50")
  })
}

test "a line that isn't a command closes the connection, and the lines after it aren't run" {
  with_server(() => {
    reply = write_bytes("stranger", "HELLO\nCHART m 2 0 1\n", 1s)
    expect reply.bytes() == "ERR unknown_command there's no such command\n"
    expect reply.is_closed()
    expect send("ann", "STATUS m") == "ERR no_chart there's no such chart"
  })
}

test "a line that's too long is refused" {
  with_server(() => {
    expect send("ann", "STATUS {"m".repeat(5_000)}").starts_with("ERR line_too_long")
  })
}

test "a shutdown doesn't wait for an idle client" {
  with_server(() => {
    expect send("ann", "CHART m 2 -50 50") == "OK"
    since = checkpoint()
    send_sigterm()
    expect since.exit_codes() == [0]
    expect checkpoint().at - since.at < 1000
  })
}
