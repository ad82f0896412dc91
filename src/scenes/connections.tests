// Signing in, who may do what, and what closes a connection, through the whole server.
import server/scenarios { checkpoint, send_sigterm, write_bytes }
import ../helpers { column }
import ./harness { passphrase, send, set_up_chart, sign_in, token_of, with_server }

with scenarios

test "nothing is run for a client without a token" {
  with_server(() => {
    (first_line, rejection) = each(("AUTH guess", "bad_token"), ("STATUS m", "not_signed_in"))
    reply = write_bytes("stranger", "{first_line}\nCHART m 2 0 1\n", 1s)
    expect reply.bytes().utf8_lossy().lines().map(line => line.words().get(1)) == [rejection]
    expect reply.is_closed()

    sign_in("ann", "ann")
    expect send("ann", "STATUS m").starts_with("ERR no_chart")
  })
}

test "a stranger gets the same refusal however close its guess is, and whatever is stored" {
  with_server(() => {
    if each(false, true) { set_up_chart() }
    token = token_of("ann")
    (first_line, refusal) = each<(Text, Text)>(
      ("AUTH {token.first_bytes(token.size - 1)}", "ERR bad_token nobody has that token"),
      ("AUTH {token}n", "ERR bad_token nobody has that token"),
      ("AUTH {token.upper_ascii()}", "ERR bad_token nobody has that token"),
      ("AUTH ann:{token}", "ERR bad_token nobody has that token"),
      ("AUTH ann", "ERR bad_token nobody has that token"),
      ("STATUS m", "ERR not_signed_in the first line has to be AUTH and a token"),
    )
    expect send("stranger", first_line) == refusal
  })
}

test "a token with spaces in it signs in" {
  with_server(() => { expect send("rig", "AUTH {passphrase}") == "OK old-rig rig" })
}

test "the history names the engineer who was signed in" {
  with_server(() => {
    set_up_chart()
    expect send("bo", "CORRECT m 2 1 2 typo").starts_with("OK")
    expect column(send("ann", "HISTORY m"), "by") == ["ann", "ann", "bo"]
  })
}

test "a rig can't do an engineer's work" {
  with_server(() => {
    expect send("ann", "AUTH {token_of("ann")}") == "OK ann engineer"
    expect send("rig", "AUTH {token_of("rig")}") == "OK rig rig"
    expect send("ann", "CHART m 2 -50 50") == "OK"
    expect send("rig", "RESULT m 1 5").starts_with("OK")
    expect send("rig", "STATUS m").starts_with("OK")
    for request in [
      "CHART n 2 0 1",
      "BATCHES m",
      "APPROVE m 1 20",
      "CORRECT m 1 5 0 oops",
      "RECALIBRATE m 1 oops",
      "ACKNOWLEDGE m 1 1 1 fine",
      "EPISODES m",
      "EPISODE m 1",
      "FINDINGS m open",
    ] {
      expect send("rig", request) == "ERR forbidden only an engineer may do that"
    }
  })
}

test "a line that isn't a command closes the connection, and the lines after it aren't run" {
  with_server(() => {
    for connection in ["confused", "ann"] { sign_in(connection, "ann") }
    reply = write_bytes("confused", "HELLO\nCHART m 2 0 1\n", 1s)
    expect reply.bytes() == "ERR unknown_command there's no such command\n"
    expect reply.is_closed()
    expect send("ann", "STATUS m") == "ERR no_chart there's no such chart"
  })
}

test "a line that's too long is refused" {
  with_server(() => {
    sign_in("ann", "ann")
    expect send("ann", "STATUS {"m".repeat(5_000)}").starts_with("ERR line_too_long")
  })
}

test "a shutdown doesn't wait for an idle client" {
  with_server(() => {
    sign_in("ann", "ann")
    since = checkpoint()
    send_sigterm()
    expect since.exit_codes() == [0]
    expect checkpoint().at - since.at < 1000
  })
}
