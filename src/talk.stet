// Handles one connection. A write gets its reply only once it's safely on disk, and a read sees
// only what's on disk.
import error
import net
import server/listener
import server/rules
import server/store
import ./access { User, Users }
import ./commands
import ./history { Stamp }
import ./protocol
import ./queries
import ./rejection { Rejection }
import ./state { database }

const max_line_size = 4_096

pub const options: listener.Options = listener.Options {
  request_read_timeout: 30s,
  shutdown_timeout: 4s,
  files_per_connection: 0,
}

pub fn handle_connection(edit connection: listener.Connection, users: Users) {
  connection.mark_idle()
  first_line = connection.read_line(max_line_size)
  user = users.sign_in(connection.socket, protocol.parse_sign_in(first_line)) catch reason {
    return connection.send("{reason.reply()}\n")
  }

  // A rig may be silent for days. TCP keepalive drops a dead one.
  connection.idle_timeout = forever
  connection.send("OK {user.name} {user.role.name}\n")
  answer_requests(edit connection, user)
}

fn answer_requests(edit connection: listener.Connection, user: User) {
  loop {
    connection.mark_idle()  // A shutdown doesn't wait for a connection that is between requests.
    line = connection.read_line(max_line_size)
    reply = respond(user, line) catch e {
      match e {
        // The client may be speaking another protocol, so its later lines mustn't run as commands.
        Rejection(:unknown_command) =>
          return connection.send("{Rejection.unknown_command.reply()}\n")
        Rejection(reason) => reason.reply()
        error.Error(failure) => {
          Log.line("the store failed: {failure}")
          return connection.send("{Rejection.unavailable.reply()}\n")
        }
      }
    }

    connection.send("{reply}\n")
  }
}

fn respond(user: User, line: [u8]) -> Text {
  // **A rig can only add results and ask for a status.**
  claim before commands.run(_, command, _, _) {
    user.role is :engineer or command is :record(_, _, _)
  }

  claim before queries.run(_, query) { user.role is :engineer or query is :status(_) }

  // **The history names whoever sent the command.**
  claim before commands.run(_, _, _, stamp) { stamp.by == user.name }

  // **A command is held to its sender's role.**
  claim before commands.run(_, _, role, _) { role == user.role }

  request = protocol.parse(line)
  if not user.role.may_send(request) { fail Rejection.forbidden }
  match request {
    :query(query) => store.read_state(database.state(), state => queries.run(state, query))
    :command(command) => database.change(
      rules.no_caller(),
      (state, tx) => commands.run(edit state, command, user.role, Stamp {
        by: user.name,
        at: tx.now,
      }),
    )
  }
}

pub fn send_goodbye(socket: net.Conn, reason: listener.EndReason) {
  match reason {
    :full => _ = Net.write(socket, "{Rejection.busy.reply()}\n")
    :too_long => _ = Net.write(socket, "{Rejection.line_too_long.reply()}\n")
    :draining | :idle | :stopped(_) | :closed | :aborted => {}
  }
}
