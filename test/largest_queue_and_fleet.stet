// Tries the built server on real sockets and a real disk: the largest queue, a kill, and a fleet
// that surfaces all at once.
import tasks
import ./driver { ask, check, kill, pull_all, save_tokens, start_server, stop }

const fleet_size = 300

fn main() {
  fleet = List.filled_by(fleet_size, n => "buoy{n}")
  save_tokens(fleet + ["full"])

  first_run = start_server()
  _ = tasks.map(fleet, max_tasks: 20, buoy => {
    replies = ask(["depth 500", "rate 10", "depth 900"].map(words => "queue {buoy} {words}"))
    check(replies == ["ok 1", "ok 2", "ok 3"], "a buoy's commands got the wrong ids")
  })

  largest = ask(List.filled_by(1001, n => "queue full {n.zero_pad(64)} {"v".repeat(4096)}"))
  check(largest[999..] == ["ok 1000", "error too_many_settings"], "the queue's limit is wrong")
  kill(first_run)

  second_run = start_server()
  check(ask(["list full"], 1001)[1000].starts_with("1000 waiting "), "the listing is wrong")
  _ = tasks.map(fleet, buoy => check(pull_all(buoy) == [2, 3], "a buoy got the wrong commands"))
  stop(second_run)

  third_run = start_server()
  _ = tasks.map(fleet, buoy => check(pull_all(buoy).is_empty(), "a command was sent again"))
  check(pull_all("full") == List.filled_by(1000, n => n + 1), "the full queue lost commands")
  stop(third_run)
}
