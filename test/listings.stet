// Has the built server send several of its largest listings at the same time.
import io
import ./driver { ask, call, check, fill, is_command, save_tokens, start_under, stop }
import ./scenes { beside_unread_listings, list_at_once }

fn leave_listings_unread(buoys: [Text]) {
  server = start_under("64M")
  check(ask(["queue x a 1"]) == ["ok 1"] and fill("b0").size == 1000, "there was no room")
  beside_unread_listings("b0", () => {
    check(buoys[1..].map(buoy => fill(buoy)).last() == [], "memory didn't run short")
    for _ in 0..50 {
      _ = fill("b11")
      check(is_command(call("x"), 1), "x wasn't served")
    }
  })

  stop(server)
}

fn list_from_seven_full_queues(buoys: [Text]) {
  server = start_under("64M")
  for buoy in buoys[..7] { check(fill(buoy).size == 1000, "there was no room") }

  for _ in 0..5 { list_at_once(buoys[..4]) }

  stop(server)
}

fn main() {
  buoys = List.filled_by(12, n => "b{n}")
  save_tokens(buoys + ["x"])
  leave_listings_unread(buoys)
  io.remove_tree("data")
  list_from_seven_full_queues(buoys)
}
