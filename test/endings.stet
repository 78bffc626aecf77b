// Ends the built server's commands in each way while its memory is short. Their lines have to fit,
// even though a short command's line is nearly as large as the command.
import io
import tasks
import ../src/utc
import ./driver {
  ask, ask_for_ids, check, fill, introduce, pull_all, save_tokens, start_under, stop,
}

fn end_short_commands(buoys: [Text]) {
  server = start_under("16M")
  introduce(buoys)
  queued = tasks.map(buoys, max_tasks: 20, buoy => fill(buoy, 150))
  check(queued[0].size == 1000 and queued[buoys.size - 1].size < 1000, "memory didn't run short")

  _ = tasks.map_index(buoys.size, max_tasks: 20, n => {
    (buoy, ids) = (buoys[n], queued[n])
    if n % 2 == 0 {
      check(pull_all(buoy) == ids, "a buoy got the wrong commands")
    } else {
      replies = ask(ids.map(id => "withdraw {buoy} {id}"))
      check(replies.all(reply => reply == "ok unsent"), "a withdrawal failed")
    }
  })

  stop(server)
  restarted = start_under("64M")
  for n, buoy in buoys {
    check(ask_for_ids("history {buoy}") == queued[n], "a history is wrong")
  }

  stop(restarted)
}

// The time that one fill takes says how far ahead the deadline has to be.
fn expire_the_largest_queue() {
  server = start_under("16M")
  began = Clock.monotonic()
  check(fill("timer", 1).size == 1000, "there was no room")
  deadline = (Clock.now() + (Clock.monotonic() - began) * 5 + 5s).round_up(1s)

  command = "queue_until largest {utc.format(deadline)}"
  replies = ask(List.filled_by(1000, n => "{command} {n.zero_pad(64)} {"v".repeat(4096)}"))
  check(replies[999] == "ok 1000", "the queue wasn't filled")
  check(fill("filler").size < 1000, "memory didn't run short")

  _ = tasks.sleep(deadline - Clock.now())
  check(ask_for_ids("list largest") == [], "an expired command is listed")
  last_line = "1000 {utc.format(deadline)} expired unsent {999.zero_pad(64)} {"v".repeat(200)}..."
  check(ask(["history largest"], 1001)[1000] == last_line, "the history is wrong")
  check(ask(["queue largest depth 5"]) == ["ok 1001"], "the expiry made no room")
  stop(server)
}

fn main() {
  buoys = List.filled_by(60, n => "buoy{n}")
  save_tokens(buoys + ["timer", "largest", "filler"])
  end_short_commands(buoys)
  io.remove_tree("data")
  expire_the_largest_queue()
}
