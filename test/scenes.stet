// Scenes of short memory that season.stet plays in a row, and that other scripts play alone.
import tasks
import ../src/command { CommandId }
import ./driver {
  Operator, ask, begin, call, check, fill, is_command, is_put_off, receive, say_hello, sign_in,
}

// Gives b0, b1 and b2 full queues, which is more than 16 MB has room for.
pub fn fill_the_smallest_memory() {
  check(["b0", "b1", "b2"].map(buoy => fill(buoy))[2].size < 1000, "memory didn't run short")
}

pub fn queue_one_each(fleet: [Text], value: Str) {
  replies = ask(fleet.map(buoy => "queue {buoy} depth {value}"))
  check(replies.all(reply => reply == "ok 1"), "there was no room")
}

pub fn check_withdrawal(buoy: Str, id: CommandId) {
  check(ask(["withdraw {buoy} {id}"]) == ["ok unsent"], "a withdrawal failed")
}

// However short memory is, a buoy gets its first command and an operator can withdraw another.
pub fn check_still_serving(buoy: Str, withdrawn: CommandId) {
  check(is_command(call(buoy), 1), "{buoy} wasn't served")
  check_withdrawal(buoy, withdrawn)
}

pub fn call_for_the_first_time(newcomers: [Text]) {
  for buoy in newcomers {
    check(call(buoy) is :done | :refused(:try_later), "a new buoy got a wrong answer")
  }
}

// Buoys that each have a command say hello, and stay connected while an operator withdraws b0's
// second. Returns how many of them got their command.
pub fn surface_together(fleet: [Text]) -> Int {
  links = fleet.map(buoy => say_hello(buoy))
  heard = links.map(link => receive(link))
  check(heard.all(each => is_command(each, 1) or is_put_off(each)), "a buoy got a wrong answer")
  check_withdrawal("b0", 2)
  heard.count(each => is_command(each, 1))
}

// Lists these full queues at the same time, which may be put off, and then one at a time.
pub fn list_at_once(buoys: [Text]) {
  var readers = buoys.map(_ => sign_in())
  for n, reader in readers { reader.send("list {buoys[n]}") }

  tasks.each(edit readers, (_, reader) => { _ = reader.read_full_listing() })
  for buoy in buoys {
    var reader = begin("list {buoy}")
    check(reader.read_full_listing(), "a lone listing was refused")
  }
}

// Four operators list a full queue, and only read their replies after `meanwhile`.
pub fn beside_unread_listings<E>(buoy: Str, meanwhile: fn() fails E) {
  var readers = List<Operator>()
  for _ in 0..4 {
    readers.push(begin("list {buoy}"))
    _ = tasks.sleep(200ms)
  }

  meanwhile()
  for edit reader in readers { _ = reader.read_full_listing() }
}
