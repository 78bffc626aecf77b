// Who may sign in. A token says which buoy or operator is calling.
import net
import server/auth_throttle
import server/config

pub type Access { buoys: config.Tokens, operators: config.Tokens }

pub fn load(buoys_file: Path, operators_file: Path) -> Access {
  buoys = config.tokens_from_file(buoys_file)
  operators = config.tokens_from_file(operators_file)

  // Anyone who fishes a buoy out of the sea has its token.
  if buoys.overlaps(operators) {
    fail config.exit_error(2, "a buoy and an operator have the same token")
  }

  Access { buoys, operators }
}

pub fn Access.has_buoy(self, name: Str) -> Bool { @buoys.has(name) }

pub fn Access.check_operator(self, socket: net.Conn, token: Str) -> auth_throttle.Outcome<Text> {
  claim before auth_throttle.verify_token_text(_, given, known) {
    given == token and identical(known, @operators)
  }

  claim last auth_throttle.verify_token_text returned outcome and outcome == result

  auth_throttle.verify_token_text(socket, token, @operators)
}

pub fn Access.check_buoy(self, socket: net.Conn, token: Str) -> auth_throttle.Outcome<Text> {
  claim before auth_throttle.verify_token_text(_, given, known) {
    given == token and identical(known, @buoys)
  }

  claim last auth_throttle.verify_token_text returned outcome and outcome == result

  auth_throttle.verify_token_text(socket, token, @buoys)
}
