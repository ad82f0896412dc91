// Runs the real main on a simulated network, disk and clock. ann and bo are engineers, and rig and
// old-rig are rigs.
import server/scenarios { close, power_loss, start, write_bytes }
import ../helpers { steady_start }
import ../main

pub fn with_server(scenario: fn()) {
  tokens = everyone.map(name => "{name}:{token_of(name)}").join(",") + ",old-rig:{passphrase}"
  scenarios.run(
    main.main,
    settings: ["TOKENS={tokens}", "--listen", "127.0.0.1:8090", "--engineer=ann", "--engineer=bo"],
    scenario,
  )
}

const everyone: List<Text> = ["ann", "bo", "rig"]

pub const passphrase = "four words  make this"

pub const too_far_ahead = "ERR too_far_ahead a rig may begin at most 1000 above last-result, but an engineer can send this result"

pub fn token_of(name: Str) -> Text { "the-secret-token-of-{name}" }

// Sends a request on the named connection, which stays open. Returns the reply, which is empty if
// there wasn't one.
pub fn send(connection: Str, request: Str) -> Text {
  write_bytes(connection, "{request}\n", 10s).bytes().utf8_lossy().trim_end()
}

pub fn sign_in(connection: Str, name: Str) {
  expect send(connection, "AUTH {token_of(name)}").starts_with("OK {name} ")
}

// Signs in ann, bo and rig, on connections with their names. ann then sends the requests, which all
// have to get OK.
pub fn set_up(requests: [Text]) {
  for name in everyone { sign_in(name, name) }
  for request in requests { expect send("ann", request).starts_with("OK") }
}

// Does `set_up` with the helpers' chart m.
pub fn set_up_chart() { set_up(steady_start()) }

// Replaces the connections that `set_up` made, which a fault may have broken.
pub fn reconnect() {
  for name in everyone {
    close(name)
    sign_in(name, name)
  }
}

// Loses all that isn't on disk, starts the server again and reconnects.
pub fn cut_power_and_restart() {
  power_loss()
  start([])
  reconnect()
}
