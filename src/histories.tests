// Scenes in which an operator asks the real main what became of each command.
import tasks
import server/scenarios { set_disk_fault, start, wait, write_bytes }
import ./frame
import ./harness {
  acknowledge, ask, deadline_in, hello, redial, stop_in_each_way, surface, untimed_history,
  wait_until, with_server,
}
import ./utc

with scenarios

// Waits until early in a later second, and returns how that second is written.
fn next_second() -> Text {
  (moment, written) = deadline_in(2s)
  wait_until(moment + 1ms)
  written
}

test "each ending gets its line and its time, and they survive a restart" {
  with_server(() => {
    expect ask("history argo") == "ok 0 ended, last heard unknown"
    (deadline, expired_at) = deadline_in(1m)
    for request in ["depth 500", "rate 10", "reboot", "ballast 2", "lamp on"] {
      expect ask("queue argo {request}").starts_with("ok")
    }

    expect ask("queue_until argo {expired_at} mission surface") == "ok 6"
    expect surface("link", "argo", 0) == "1 depth 500"
    done_at = next_second()
    expect acknowledge("link", 1) == "2 rate 10"
    replaced_at = next_second()
    expect ask("queue argo rate 20") == "ok 7"
    withdrawn_at = next_second()
    expect ask("withdraw argo 3") == "ok unsent"
    dropped_at = next_second()
    expect ask("resume argo 5").starts_with("ok 2 dropped")
    wait_until(deadline + 1m)

    // If the history is looked at first, the expiry is saved before `start` stops the server.
    if each(true, false) { _ = ask("history argo") } else { stop_in_each_way() }
    start([])
    expect ask("history argo").lines() == [
      "ok 6 ended, last heard {done_at}",
      "1 {done_at} done acknowledged depth 500",
      "2 {replaced_at} replaced sent rate 10",
      "3 {withdrawn_at} withdrawn unsent reboot ",
      "4 {dropped_at} dropped unsent ballast 2",
      "5 {dropped_at} dropped unsent lamp on",
      "6 {expired_at} expired unsent mission surface",
    ]
    expect ask("history nemo") == "ok 0 ended, last heard unknown"
  })
}

test "a sent line is acknowledged by its own id, and neither by a higher one nor by a resume" {
  with_server(() => {
    expect ask("queue argo depth 500") == "ok 1"
    expect surface("link", "argo", 0) == "1 depth 500"
    expect ask("queue argo depth 900") == "ok 2"
    expect surface("link", "argo", 0) == "2 depth 900"
    expect ask("resume argo 3").starts_with("ok 1 dropped")
    expect surface("link", "argo", 3) == "done, closed"
    expect untimed_history("argo")[1..]
      == ["1 T replaced sent depth 500", "2 T dropped sent depth 900"]

    expect surface("link", "argo", 1) == "done, closed"
    expect untimed_history("argo")[1..]
      == ["1 T replaced acknowledged depth 500", "2 T dropped sent depth 900"]
  })
}

test "a refused hello or acknowledgement doesn't count as hearing from the buoy" {
  with_server(() => {
    expect ask("queue argo depth 500") == "ok 1"
    expect surface("link", "argo", 57) == "refused unknown_id, closed"
    expect ask("history argo") == "ok 0 ended, last heard unknown"

    heard_at = next_second()
    expect surface("link", "argo", 0) == "1 depth 500"
    wait(5s)
    expect acknowledge("link", 57) == "refused unknown_id, closed"
    set_disk_fault(:full)
    redial("link")
    expect write_bytes("link", hello("argo", 1), 20s).bytes() == frame.encode(:refused(:try_later))
    expect ask("history argo") == "ok 0 ended, last heard {heard_at}"
  })
}

test "a buoy is heard when its hello is read, however long that waits for the turn and the disk" {
  with_server(() => {
    (deadline, written) = deadline_in(10s)
    expect ask("queue_until argo {written} depth 500") == "ok 1"
    set_disk_fault(:slow(4s))
    wait_until(deadline - 6s)
    replies = tasks.all(
      () => ask("queue argo depth_limit 900"),
      () => {
        _ = tasks.sleep(1s)
        redial("link")
        write_bytes("link", hello("argo", 0), 20s).bytes().is_empty()
      },
    )

    expect replies == ("ok 2", false)
    expect ask("history argo").lines() == [
      "ok 1 ended, last heard {utc.format(deadline - 5s)}",
      "1 {written} expired sent depth 500",
    ]
  })
}

test "whatever fails, each command is pending or has one line, and unsent is true" {
  set_time_limit(120s)
  with_server(() => {
    expect ask("queue argo depth 500") == "ok 1"
    expect ask("queue argo rate 10") == "ok 2"
    (reply, heard) = simulate(() => {
      tasks.all(() => ask("withdraw argo 1"), () => surface("link", "argo", 0))
    })

    ended = untimed_history("argo")[1..]
    ids = (ended + ask("list argo").lines()[1..].map(line => Text(line))).map(line => line[0])
    expect ids == "12".bytes
    if heard.starts_with("1 depth 500") { expect not ended.has("1 T withdrawn unsent depth 500") }
    if reply.starts_with("ok ") {
      expect ended == ["1 T withdrawn {reply.lines()[0][3..]} depth 500"]
    }
  })
}
