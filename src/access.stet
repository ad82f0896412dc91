// Who may do what. A rig can't do anything that would withdraw a finding or set a limit.
import net
import server/auth_throttle
import server/config
import ./protocol { Request }
import ./rejection { Rejection }
import ./units { Name }

pub type Role = rig | engineer
pub data User { name: Name, role: Role }

// Everyone who has a token is a rig, unless they're named as an engineer.
pub type Users { tokens: config.Tokens, engineers: List<Text> }

pub fn Users.from_settings(engineers: [Text]) -> Users {
  tokens = config.tokens_from_env("TOKENS")
  if tokens.names().any(name => Name.of(name) is none) {
    fail config.exit_error(2, "a name in TOKENS isn't 1 to 100 letters, digits or - _ . / @")
  }

  if not engineers.all(name => tokens.has(name)) {
    fail config.exit_error(2, "an --engineer has no token in TOKENS")
  }

  Users { tokens, engineers: copy engineers }
}

pub fn Users.sign_in(self, socket: net.Conn, token: Str) -> User {
  match auth_throttle.verify_token_text(socket, token, @tokens) {
    :valid(name) => User {
      name: Name.of(name) else panic("the names were checked at startup"),
      role: if @engineers.has(name) { :engineer } else { :rig },
    }
    :invalid => fail Rejection.bad_token
    :try_later => fail Rejection.busy
  }
}

pub fn Role.may_send(self, request: Request) -> Bool {
  self is :engineer or request is :command(:record(_, _, _)) | :query(:status(_))
}
