// Helpers for the tests that run the real main on a simulated network, disk and clock.
import server/scenarios { close, write_bytes }
import ./main

pub const buoy_tokens = "argo 0 argo-token-0123456789\nnemo 0 nemo-token-0123456789\n"

const operator_tokens = """
  ann 0 ann-token-0123456789
  bob 0 bob-token-0123456789
  cy 0 cy-token-0123456789
  """

pub const arguments: [Str] = [
  "--operators", "127.0.0.1:8090",
  "--operator-tokens", "operators.txt",
  "--buoy-tokens", "buoys.txt",
  "--data", "data",
]

pub fn with_server(scenario: fn()) {
  scenarios.run(
    main.main,
    settings: arguments,
    files: [("buoys.txt", buoy_tokens), ("operators.txt", operator_tokens)],
    scenario,
  )
}

pub fn token_of(name: Str) -> Text { "{name}-token-0123456789" }

// Signs in on a new connection, and sends one request. Returns the reply, which is empty if there
// wasn't one.
pub fn ask(request: Str, operator: Str = "ann") -> Text {
  greeting = write_bytes(operator, "login {token_of(operator)}\n", 20s).bytes()
  reply = if greeting == "ok\n" { write_bytes(operator, "{request}\n", 20s).bytes() } else { [] }
  close(operator)
  reply.utf8_lossy().trim_end()
}
