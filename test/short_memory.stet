// Fills the built server's memory with the largest queues, and checks that buoys are still served:
// beside operators who list those queues, and after a kill.
import tasks
import ./driver { ask, check, fill, introduce, kill, pull_all, save_tokens, start_under, stop }
import ./scenes { queue_one_each }

fn main() {
  large = List.filled_by(16, n => "large{n}")
  small = List.filled_by(50, n => "small{n}")
  save_tokens(large + small)

  first_run = start_under("64M")
  introduce(large)
  queue_one_each(small, "500")
  queued = large.map(buoy => fill(buoy))
  check(queued[0].size == 1000 and queued[15].size < 1000, "memory didn't run short")

  (listings, pulled) = tasks.all(
    () => tasks.map_index(20, _ => ask(List.filled(5, Text("list large0")))),
    () => tasks.map(small, buoy => pull_all(buoy)),
  )
  check(pulled.all(ids => ids == [1]), "a buoy wasn't served")
  for replies in listings {
    check(replies.all(reply => reply == "error try_later"), "a large listing wasn't refused")
  }

  check(ask(["list small0"]) == ["ok 0 pending, last acknowledged 1"], "a small listing failed")
  kill(first_run)

  second_run = start_under("64M")
  check(tasks.map(large, buoy => pull_all(buoy)) == queued, "the buoys got the wrong commands")
  check(ask(["queue small0 depth 900"]) == ["ok 2"], "emptying the queues made no room")
  stop(second_run)
}
