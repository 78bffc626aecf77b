// Scenes in which commands expire in the real main.
import fake_net
import runtime
import tasks
import server/scenarios { move_clock, power_loss, set_disk_fault, start, wait, write_bytes }
import ./command { Command }
import ./frame
import ./harness {
  acknowledge, ask, buoys_port, deadline_in, expect_replies, hello, redial, state_after,
  stop_in_each_way, surface, untimed_history, wait_until, with_server,
}
import ./utc

with scenarios

test "a deadline follows the status in a listing and in what a resume drops" {
  with_server(() => {
    expect ask("queue_until argo 2099-01-01T00:00:00Z depth 500 m") == "ok 1"
    expect ask("queue_until argo 2099-01-02T00:00:00Z reboot") == "ok 2"
    expect ask("queue argo rate 10") == "ok 3"
    expect surface("link", "argo", 0) == "1 depth 500 m"
    expect ask("list argo").lines()[1..] == [
      "1 sent/2099-01-01T00:00:00Z depth 500 m",
      "2 waiting/2099-01-02T00:00:00Z reboot ",
      "3 waiting rate 10",
    ]
    expect ask("resume argo 3").lines()[1..] == [
      "1 dropped/2099-01-01T00:00:00Z depth 500 m",
      "2 dropped/2099-01-02T00:00:00Z reboot ",
      "3 dropped rate 10",
    ]
  })
}

test "a deadline that has come is too_late, which changes nothing and leaves the connection open" {
  with_server(() => {
    expect_replies([
      ("queue argo depth 500", "ok 1"),
      ("queue_until argo 2020-01-01T00:00:00Z depth 900", "error too_late"),
      ("list argo", "ok 1 pending, last acknowledged 0\n1 waiting depth 500"),
      ("queue argo rate 10", "ok 2"),
    ])
  })
}

test "a command expires while the server is stopped" {
  with_server(() => {
    (deadline, written) = deadline_in(1m)
    expect ask("queue_until argo {written} depth 500") == "ok 1"
    stop_in_each_way()
    wait_until(deadline)
    start([])
    expect surface("link", "argo", 0) == "done, closed"
  })
}

test "a sent command expires too, and its link stays open" {
  with_server(() => {
    (deadline, written) = deadline_in(10s)
    expect ask("queue_until argo {written} depth 500") == "ok 1"
    expect ask("queue argo rate 10") == "ok 2"
    expect surface("link", "argo", 0) == "1 depth 500"
    wait_until(deadline)
    expect ask("list argo") == "ok 1 pending, last acknowledged 0\n2 waiting rate 10"
    expect state_after("link") == "open"
    expect acknowledge("link", 1) == "2 rate 10"
  })
}

test "a command whose deadline comes while its pull is being saved is passed over for the next" {
  with_server(() => {
    (deadline, written) = deadline_in(10s)
    expect ask("queue_until argo {written} depth 500") == "ok 1"
    expect ask("queue_until argo {utc.format(deadline + 2s)} mission reload") == "ok 2"
    expect ask("queue argo rate 10") == "ok 3"
    set_disk_fault(:slow(2s))
    wait_until(deadline - 1s)
    redial("link")
    expect write_bytes("link", hello("argo", 0), 20s).bytes()
      == frame.encode(:command(Command { id: 3, setting: "rate", value: "10" }))
  })
}

// Nemo's command has no deadline, and its changes keep the disk busy.
test "whenever a buoy surfaces on a slow disk, nothing is written to it after the deadline" {
  set_time_limit(120s)
  with_server(() => {
    (deadline, written) = deadline_in(10s)
    expect ask("queue_until argo {written} depth 500") == "ok 1"
    set_disk_fault(:slow(400ms))
    early = each(1500ms, 900ms, 700ms, 500ms, 300ms, 10ms)
    wait_until(deadline - early)
    Network.set_recording(true)  // Its times count from here.
    redial("link")
    (heard, _) = simulate(only: [], () => {
      tasks.all(
        () => write_bytes("link", hello("argo", 0), 20s).bytes(),
        () => ask("queue nemo rate 10"),
      )
    })

    if heard != frame.encode(:done) {
      expect heard == frame.encode(:command(Command { id: 1, setting: "depth", value: "500" }))
      write = Network.recorded_events().first_where(event => {
        event.port == buoys_port and event.side is :server and event.kind is :sent(_)
      }) else panic("the write wasn't recorded")

      expect write.at < early.ms()
    }
  })
}

test "a deadline that comes while its request waits for the turn is too_late" {
  with_server(() => {
    (_, written) = deadline_in(2s)
    set_disk_fault(:slow(5s))
    replies = tasks.all(
      () => ask("queue argo depth 500"),
      () => {
        _ = tasks.sleep(500ms)
        ask("queue_until argo {written} depth 900", "bob")
      },
    )

    expect replies == ("ok 1", "error too_late")
  })
}

test "when memory is short, a command with a deadline can't be queued either" {
  with_server(() => {
    runtime.simulate_memory_shortage(true)
    expect ask("queue_until argo 2099-01-01T00:00:00Z depth 500") == "error try_later"
  })
}

test "setting the clock back doesn't revive a command that was seen to have expired" {
  with_server(() => {
    (deadline, written) = deadline_in(10s)
    expect ask("queue_until argo {written} depth 500") == "ok 1"
    wait_until(deadline + 1s)
    _ = ask(each("list argo", "history argo", "withdraw argo 1"))

    move_clock(-1h)
    power_loss()
    start([])
    expect surface("link", "argo", 0) == "done, closed"
    expect ask("history argo").lines()[1..] == ["1 {written} expired unsent depth 500"]
  })
}

test "setting the clock back delays an expiry that nobody has seen" {
  with_server(() => {
    (deadline, written) = deadline_in(10s)
    expect ask("queue_until argo {written} depth 500") == "ok 1"
    wait_until(deadline + 1s)
    move_clock(-1h)
    expect surface("link", "argo", 0) == "1 depth 500"
  })
}

test "an expiry is shown while the disk is full or memory is short, and gets one line" {
  with_server(() => {
    (deadline, written) = deadline_in(10s)
    expect ask("queue_until argo {written} depth 500") == "ok 1"
    if each(true, false) { set_disk_fault(:full) } else { runtime.simulate_memory_shortage(true) }
    wait_until(deadline)
    expect ask("list argo") == "ok 0 pending, last acknowledged 0"
    expect untimed_history("argo")[1..] == ["1 T expired unsent depth 500"]

    set_disk_fault(:ok)
    wait(10s)
    expect surface("link", "argo", 0) == "done, closed"
    expect untimed_history("argo")[1..] == ["1 T expired unsent depth 500"]
  })
}

test "whatever fails, looking at an expired command doesn't get outcome_unknown or add a line" {
  with_server(() => {
    (deadline, written) = deadline_in(10s)
    expect ask("queue_until argo {written} depth 500") == "ok 1"
    wait_until(deadline)
    replies = simulate(() => tasks.all(() => ask("list argo"), () => ask("history argo", "bob")))

    expect not (replies.0 + replies.1).contains("outcome_unknown")
    expect ask("history argo").lines()[1..] == ["1 {written} expired unsent depth 500"]
  })
}
