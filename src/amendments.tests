// Scenes in which an operator amends commands on the real main.
import runtime
import tasks
import server/scenarios { close, kill, main_host, send_sigterm, start }
import ./harness {
  acknowledge, ask, expect_replies, shut_down_while_saving, stop_in_each_way, surface,
  untimed_history, with_server,
}

with scenarios

test "a buoy gets an amended value in its command's place, however the server was stopped" {
  with_server(() => {
    expect ask("queue argo mission.file survey-7b") == "ok 1"
    expect ask("queue argo mission reload") == "ok 2"
    expect ask("queue nemo mission.file survey-7b") == "ok 1"
    expect ask("amend argo 1 survey-7c") == "ok"

    stop_in_each_way()
    start([])
    expect ask("history argo") == "ok 0 ended, last heard unknown"
    expect surface("argo", "argo", 0) == "1 mission.file survey-7c"
    expect acknowledge("argo", 1) == "2 mission reload"
    expect surface("nemo", "nemo", 0) == "1 mission.file survey-7b"
    expect ask("queue argo rate 10") == "ok 3"
  })
}

test "a sent command keeps its value, since the buoy may have applied it" {
  with_server(() => {
    expect ask("queue argo depth 9000") == "ok 1"
    expect surface("link", "argo", 0) == "1 depth 9000"
    close("link")
    kill()
    start([])

    expect ask("amend argo 1 900") == "error cannot_amend"
    expect ask("amend argo 1 9000") == "ok"
    expect ask("list argo") == "ok 1 pending, last acknowledged 0\n1 sent depth 9000"
    expect surface("link", "argo", 0) == "1 depth 9000"
    expect acknowledge("link", 1) == "done, closed"
    expect untimed_history("argo")[1..] == ["1 T done acknowledged depth 9000"]
  })
}

test "a command can be amended while the one before it is on the link" {
  with_server(() => {
    expect ask("queue argo rate 10") == "ok 1"
    expect ask("queue argo depth 9000") == "ok 2"
    expect surface("link", "argo", 0) == "1 rate 10"
    expect ask("amend argo 2 900") == "ok"
    expect acknowledge("link", 1) == "2 depth 900"
  })
}

test "any other id is cannot_amend, which changes nothing and leaves the connection open" {
  with_server(() => {
    expect_replies([
      ("queue argo depth 500", "ok 1"),
      ("queue argo depth 900", "ok 2"),
      ("amend argo 0 5", "error cannot_amend"),
      ("amend argo 1 500", "error cannot_amend"),
      ("amend argo 4294967295 5", "error cannot_amend"),
      ("amend nemo 2 5", "error cannot_amend"),
      ("list argo", "ok 1 pending, last acknowledged 0\n2 waiting depth 900"),
    ])
  })
}

test "operators who amend at once each change only their own command" {
  with_server(() => {
    operators = ["ann", "bob", "cy"]
    for n in 1..=3 { expect ask("queue argo s{n} nobody") == "ok {n}" }

    replies = simulate(only: [], () => {
      tasks.map_index(3, n => ask("amend argo {n + 1} {operators[n]}", operators[n]))
    })

    expect replies == ["ok", "ok", "ok"]
    expect ask("list argo").lines()[1..]
      == ["1 waiting s1 ann", "2 waiting s2 bob", "3 waiting s3 cy"]
  })
}

test "a restore takes an amended value back to the one in the backup" {
  with_server(() => {
    expect ask("queue argo depth 9000") == "ok 1"
    expect ask("amend argo 1 900") == "ok"
    send_sigterm()
    backup = main_host().edit_disk(disk => copy disk.files)
    start([])
    expect ask("amend argo 1 90") == "ok"

    send_sigterm()
    main_host().edit_disk(disk => { disk.files = backup })
    start([])
    expect ask("list argo") == "ok 1 pending, last acknowledged 0\n1 waiting depth 900"
  })
}

test "amending is refused when memory is short" {
  with_server(() => {
    expect ask("queue argo depth 9000") == "ok 1"
    runtime.simulate_memory_shortage(true)
    expect ask("amend argo 1 900") == "error try_later"
    expect surface("link", "argo", 0) == "1 depth 9000"
  })
}

test "whatever fails, an amendment that gets try_later has changed nothing, and a confirmed one is kept" {
  with_server(() => {
    expect ask("queue argo depth 9000") == "ok 1"
    reply = simulate(() => ask("amend argo 1 900"))

    heard = surface("link", "argo", 0)
    if heard == "1 depth 900" {
      expect reply != "error try_later"
    } else {
      expect heard == "1 depth 9000" and not reply.starts_with("ok")
    }
  })
}

test "a shutdown answers outcome_unknown to an amendment that's being saved" {
  with_server(() => {
    expect ask("queue argo depth 9000") == "ok 1"
    expect shut_down_while_saving("amend argo 1 900") == "error outcome_unknown"
  })
}
