// Goes on from src/season.tests on the built server, with a large fleet under 16 MB and then 64 MB.
import tasks
import ./driver {
  Operator, ask, ask_for_ids, begin, call, check, fill, is_command, is_put_off, receive,
  save_tokens, say_hello, sign_in, start_server, start_under, stop,
}

// Leaves argo and nemo with the ids, the queues and the full histories that the season left them.
fn catch_up() {
  _ = ask(["resume argo 1000000", "resume argo 2000000", "resume argo 2000012"])
  check(fill("argo").last() == 2_001_012, "argo has the wrong ids")
  check(ask_for_ids("resume argo 2001012")?.size == 1000, "argo's commands weren't dropped")

  _ = ask(["resume nemo 100005"])
  _ = fill("nemo", 200)
  _ = ask(["queue nemo s1 1"])
  check(fill("nemo", 1).first() == 101_007, "nemo has the wrong ids")
}

fn check_nemo_is_served() {
  check(is_command(call("nemo", 100_005), 101_007), "nemo wasn't served")
}

fn check_withdrawal(id: Int) {
  check(ask(["withdraw b0 {id}"]) == ["ok unsent"], "a withdrawal failed")
}

fn surface_together(fleet: [Text]) {
  replies = ask(fleet.map(buoy => "queue {buoy} depth 500"))
  check(replies.all(reply => reply == "ok 1"), "there was no room")
  for buoy in ["b0", "b1", "b2"] { _ = fill(buoy) }

  links = fleet.map(buoy => say_hello(buoy))
  for link in links {
    heard = receive(link)
    check(is_command(heard, 1) or is_put_off(heard), "a buoy got a wrong answer")
  }

  check_withdrawal(2)
  _ = take links
  _ = tasks.sleep(1s)
  for buoy in fleet { check(is_command(call(buoy), 1), "a buoy wasn't served") }
}

fn call_for_the_first_time(newcomers: [Text]) {
  for buoy in newcomers {
    check(call(buoy) is :done | :refused(:try_later), "a new buoy got a wrong answer")
  }

  check(is_command(call("b0"), 1), "b0 wasn't served")
  check_withdrawal(3)
}

fn list_at_once(buoys: [Text]) {
  for buoy in buoys { check(fill(buoy).size == 1000, "there was no room") }

  var readers = List.filled_by(2 * buoys.size, _ => sign_in())
  for n, reader in readers { reader.send("list {buoys[n / 2]}") }

  tasks.each(edit readers, (_, reader) => { _ = reader.read_full_listing() })
  for buoy in buoys {
    var reader = begin("list {buoy}")
    check(reader.read_full_listing(), "a lone listing was refused")
  }
}

fn fill_beside_unread_listings(buoys: [Text]) {
  var readers = List<Operator>()
  for _ in 0..4 {
    readers.push(begin("list b3"))
    _ = tasks.sleep(200ms)
  }

  check(buoys.any(buoy => fill(buoy).size < 1000), "memory didn't run short")
  _ = tasks.all(
    () => {
      for _ in 0..40 {
        _ = tasks.sleep(100ms)
        _ = fill("b11")
      }
    },
    () => {
      for _ in 0..20 {
        check_nemo_is_served()
        _ = tasks.sleep(200ms)
      }
    },
  )

  for edit reader in readers { _ = reader.read_full_listing() }
}

fn main() {
  dozen = List.filled_by(12, n => "b{n}")
  fleet = List.filled_by(9000, n => "f{n}")
  save_tokens(["argo", "nemo"])
  unlimited = start_server()
  catch_up()
  stop(unlimited)

  save_tokens(dozen + fleet + ["argo", "nemo"])
  small = start_under("16M")
  surface_together(fleet[..200])
  call_for_the_first_time(fleet[200..])
  stop(small)

  restarted = start_under("16M")
  check(is_command(call("b0"), 1), "b0 wasn't served")
  check_nemo_is_served()
  check_withdrawal(4)
  stop(restarted)

  larger = start_under("64M")
  list_at_once(dozen[3..6])
  fill_beside_unread_listings(dozen[6..])
  stop(larger)
}
