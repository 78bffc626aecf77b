// Amends the built server's commands to the largest values until its memory is short, and checks
// that after a kill each buoy gets just the values that were confirmed.
import ./driver { ask, check, fill, kill, pull_commands, save_tokens, start_under, stop }

fn largest_value(id: Int) -> Text { id.zero_pad(4096) }

// Returns whether each of the buoy's 1,000 commands was amended.
fn amend_all(buoy: Str) -> List<Bool> {
  replies = ask(List.filled_by(1000, n => "amend {buoy} {n + 1} {largest_value(n + 1)}"))
  check(replies.all(reply => reply == "ok" or reply == "error try_later"), "a reply is wrong")
  replies.map(reply => reply == "ok")
}

fn main() {
  buoys = List.filled_by(4, n => "buoy{n}")
  save_tokens(buoys)

  first_run = start_under("16M")
  for buoy in buoys { check(fill(buoy, 1).size == 1000, "there was no room") }

  amended = buoys.map(buoy => amend_all(buoy))
  check(not amended[0].has(false) and amended[3].has(false), "memory didn't run short")
  kill(first_run)

  second_run = start_under("16M")
  for n, buoy in buoys {
    expected = List.filled_by(1000, at => if amended[n][at] { largest_value(at + 1) } else { "v" })
    check(pull_commands(buoy).map(next => Text(next.value)) == expected, "a buoy got a wrong value")
  }

  stop(second_run)
}
