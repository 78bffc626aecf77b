// Has the built server send several of its largest listings at the same time.
import io
import tasks
import ./driver {
  Operator, ask, begin, call, check, fill, is_command, save_tokens, sign_in, start_under, stop,
}

fn leave_listings_unread(buoys: [Text]) {
  server = start_under("64M")
  check(ask(["queue x a 1"]) == ["ok 1"] and fill("b0").size == 1000, "there was no room")
  var readers = List<Operator>()
  for _ in 0..4 {
    readers.push(begin("list b0"))
    _ = tasks.sleep(200ms)
  }

  check(buoys[1..].map(buoy => fill(buoy)).last() == [], "memory didn't run short")
  for _ in 0..50 {
    _ = fill("b11")
    check(is_command(call("x"), 1), "x wasn't served")
  }

  for edit reader in readers { _ = reader.read_full_listing() }

  stop(server)
}

fn is_listed(buoy: Str) -> Bool {
  var reader = begin("list {buoy}")
  reader.read_full_listing()
}

fn list_at_once(buoys: [Text]) {
  server = start_under("64M")
  for buoy in buoys[..7] { check(fill(buoy).size == 1000, "there was no room") }

  for _ in 0..5 {
    var readers = List.filled_by(4, _ => sign_in())
    for n, reader in readers { reader.send("list {buoys[n]}") }

    tasks.each(edit readers, (_, reader) => { _ = reader.read_full_listing() })
    check(buoys[..4].all(buoy => is_listed(buoy)), "a lone listing was refused")
  }

  stop(server)
}

fn main() {
  buoys = List.filled_by(12, n => "b{n}")
  save_tokens(buoys + ["x"])
  leave_listings_unread(buoys)
  io.remove_tree("data")
  list_at_once(buoys)
}
