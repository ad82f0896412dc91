// These tests run the real main on a simulated network, disk and clock.
import server/scenarios { checkpoint, power_loss, send_sigterm, start, write_bytes }

with scenarios

fn with_server(scenario: fn()) {
  tokens = ["ann", "bo", "rig"].map(name => "{name}:{token_of(name)}").join(",")
  scenarios.run(
    main,
    settings: ["TOKENS={tokens}", "--listen", "127.0.0.1:8090", "--engineer=ann", "--engineer=bo"],
    scenario,
  )
}

fn token_of(name: Str) -> Text { "the-secret-token-of-{name}" }

// Sends a request on the named connection, which stays open. Returns the reply, which is empty if
// there wasn't one.
fn send(connection: Str, request: Str) -> Text {
  write_bytes(connection, "{request}\n", 10s).bytes().utf8_lossy().trim_end()
}

fn sign_in(connection: Str, name: Str) {
  expect send(connection, "AUTH {token_of(name)}").starts_with("OK {name} ")
}

test "nothing is run for a client without a token" {
  with_server(() => {
    (first_line, rejection) = each(("AUTH guess", "bad_token"), ("STATUS m", "not_signed_in"))
    reply = write_bytes("stranger", "{first_line}\nCHART m 2 0 1\n", 1s)
    expect reply.bytes().utf8_lossy().lines().map(line => line.words().get(1)) == [rejection]
    expect reply.is_closed()

    sign_in("ann", "ann")
    expect send("ann", "STATUS m").starts_with("ERR no_chart")
  })
}

test "a rig can't do an engineer's work" {
  with_server(() => {
    expect send("ann", "AUTH {token_of("ann")}") == "OK ann engineer"
    expect send("rig", "AUTH {token_of("rig")}") == "OK rig rig"
    expect send("ann", "CHART m 2 -50 50") == "OK"
    expect send("rig", "RESULT m 1 5").starts_with("OK")
    expect send("rig", "STATUS m").starts_with("OK")
    for request in [
      "CHART n 2 0 1",
      "BATCHES m",
      "APPROVE m 1 20",
      "CORRECT m 1 5 0 oops",
      "RECALIBRATE m 1 oops",
    ] {
      expect send("rig", request) == "ERR forbidden only an engineer may do that"
    }
  })
}

test "a chart survives a power failure" {
  with_server(() => {
    sign_in("before", "ann")
    expect send("before", "CHART m 2 -50 50") == "OK"
    power_loss()
    start([])
    sign_in("after", "ann")
    expect send("after", "STATUS m").starts_with("OK chart=m batch-size=2 spec=-50..50")
  })
}

test "a line that isn't a command closes the connection, and the lines after it aren't run" {
  with_server(() => {
    for connection in ["confused", "ann"] { sign_in(connection, "ann") }
    reply = write_bytes("confused", "HELLO\nCHART m 2 0 1\n", 1s)
    expect reply.bytes() == "ERR unknown_command there's no such command\n"
    expect reply.is_closed()
    expect send("ann", "STATUS m") == "ERR no_chart there's no such chart"
  })
}

test "a line that's too long is refused" {
  with_server(() => {
    sign_in("ann", "ann")
    expect send("ann", "STATUS {"m".repeat(5_000)}").starts_with("ERR line_too_long")
  })
}

test "a shutdown doesn't wait for an idle client" {
  with_server(() => {
    sign_in("ann", "ann")
    since = checkpoint()
    send_sigterm()
    expect since.exit_codes() == [0]
    expect checkpoint().at - since.at < 1000
  })
}
