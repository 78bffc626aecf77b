// Scenes in which an operator withdraws commands from the real main.
import runtime
import tasks
import server/scenarios { start }
import ./harness {
  acknowledge, ask, expect_replies, shut_down_while_saving, state_after, stop_in_each_way, surface,
  with_server,
}

with scenarios

test "a withdrawn command is never sent, and neither its id nor what it replaced comes back" {
  with_server(() => {
    expect ask("queue argo mission abort") == "ok 1"
    expect ask("queue argo mission reload") == "ok 2"
    expect ask("withdraw argo 2") == "ok unsent"

    stop_in_each_way()
    start([])
    expect surface("link", "argo", 0) == "done, closed"
    expect ask("queue argo rate 10") == "ok 3"
  })
}

test "withdrawing a sent command leaves its link open, and the buoy may still acknowledge it" {
  with_server(() => {
    expect ask("queue argo depth 500") == "ok 1"
    expect ask("queue argo rate 10") == "ok 2"
    expect surface("link", "argo", 0) == "1 depth 500"
    expect ask("withdraw argo 1") == "ok sent"
    expect state_after("link") == "open"
    expect ask("list argo") == "ok 1 pending, last acknowledged 0\n2 waiting rate 10"
    expect acknowledge("link", 1) == "2 rate 10"
  })
}

test "any other id is not_pending, which changes nothing and leaves the connection open" {
  with_server(() => {
    expect_replies([
      ("queue argo depth 500", "ok 1"),
      ("queue argo depth 900", "ok 2"),
      ("withdraw argo 0", "error not_pending"),
      ("withdraw argo 1", "error not_pending"),
      ("withdraw argo 4294967295", "error not_pending"),
      ("withdraw nemo 2", "error not_pending"),
      ("list argo", "ok 1 pending, last acknowledged 0\n2 waiting depth 900"),
    ])
  })
}

test "of operators who withdraw one command at once, only one succeeds" {
  with_server(() => {
    expect ask("queue argo depth 500") == "ok 1"
    replies = simulate(only: [], () => {
      tasks.map(["ann", "bob", "cy"], operator => ask("withdraw argo 1", operator))
    })

    expect replies.sorted() == ["error not_pending", "error not_pending", "ok unsent"]
  })
}

test "a command can be withdrawn when memory is short" {
  with_server(() => {
    expect ask("queue argo depth 500") == "ok 1"
    runtime.simulate_memory_shortage(true)
    expect ask("queue argo rate 10") == "error try_later"
    expect ask("withdraw argo 1") == "ok unsent"
  })
}

test "whatever fails, a withdrawal that gets try_later has changed nothing, and a confirmed one is kept" {
  with_server(() => {
    expect ask("queue argo depth 500") == "ok 1"
    reply = simulate(() => ask("withdraw argo 1"))

    heard = surface("link", "argo", 0)
    if heard == "done, closed" {
      expect reply != "error try_later"
    } else {
      expect heard == "1 depth 500" and not reply.starts_with("ok")
    }
  })
}

test "a shutdown answers outcome_unknown to a withdrawal that's being saved" {
  with_server(() => {
    expect ask("queue argo depth 500") == "ok 1"
    expect shut_down_while_saving("withdraw argo 1") == "error outcome_unknown"
  })
}
