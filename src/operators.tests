// Scenes in which operators sign in to the real main, send it requests and are disconnected.
import tasks
import test_peers { Client, Step, with_peers }
import server/scenarios {
  close, power_loss, send_sigterm, set_disk_fault, start, wait, write_bytes,
}
import ./harness { ask, expect_replies, operators_port, sign_in, token_of, with_server }

with scenarios

test "a bad line closes the connection, and the lines after it aren't run" {
  with_server(() => {
    bad_lines: List<Text> = [
      "",
      "dive argo",
      "queue argo",
      "resume argo -1",
      "resume argo 4294967296",
      "queue_until argo 2099-01-01T00:00:00Z",
      "queue_until argo depth 500",
      "queue_until argo 2099-02-29T00:00:00Z depth 500",
      "queue_until argo 2099-01-01T00:00:00Z mission {"m".repeat(4097)}",
      "history",
      "history argo 5",
      "withdraw argo",
      "withdraw argo depth",
      "withdraw argo 1 2",
      "withdraw argo 4294967296",
      "amend argo",
      "amend argo depth 500",
      "amend argo  1 500",
      "amend argo 4294967296 500",
      "amend argo 1 5\r00",
      "amend argo 1 {"m".repeat(4097)}",
      "queue argo Depth 500",
      "queue argo  500",
      "queue argo depth 5\r00",
      "queue argo {"s".repeat(65)} 1",
      "queue argo mission {"m".repeat(4097)}",
      "q".repeat(9000),
    ]

    for line in bad_lines {
      expect ask("{line}\nqueue argo rate 10") == "error bad_request"
    }

    expect ask("queue argo {"s".repeat(64)} {"m".repeat(4096)}") == "ok 1"
  })
}

test "a line that's cut short queues nothing" {
  with_server(() => {
    expect write_bytes("ann", "login {token_of("ann")}\nqueue argo depth 5", 1s).bytes() == "ok\n"
    close("ann")
    expect ask("queue argo depth 500") == "ok 1"
  })
}

test "the rest of a batch runs after its operator has closed the sending side" {
  with_server(() => {
    batch = List.filled_by(5, n => "queue argo depth {n + 1}00\n").join("")
    steps: List<Step> = [
      Step { action: :dial(operators_port) },
      test_peers.send(0, "login {token_of("ann")}\n{batch}"),
      Step { after_ms: 500, action: :shutdown },  // while the first line is being saved
    ]

    set_disk_fault(:slow(1s))
    _ = with_peers(1m, [], [Client { name: "script", steps }], (_, _) => [], () => tasks.sleep(15s))
    expect ask("list argo") == "ok 1 pending, last acknowledged 0\n5 waiting depth 500"
  })
}

test "a command that can't be saved isn't queued" {
  with_server(() => {
    set_disk_fault(:full)
    expect ask("queue argo depth 500") == "error try_later"
    set_disk_fault(:ok)
    wait(10s)
    expect ask("queue argo depth 900") == "ok 1"
  })
}

test "operators who queue at once each get a different id" {
  with_server(() => {
    replies = simulate(only: [], () => {
      tasks.map(["ann", "bob", "cy"], operator => ask("queue argo depth 500", operator))
    })

    expect replies.sorted() == ["ok 1", "ok 2", "ok 3"]
  })
}

test "a listing shows what's pending, without what was superseded" {
  with_server(() => {
    expect ask("list argo") == "ok 0 pending, last acknowledged 0"
    expect ask("queue argo depth 500") == "ok 1"
    expect ask("queue argo mission  Øresund survey") == "ok 2"
    expect ask("queue argo reboot") == "ok 3"
    expect ask("queue argo depth 900") == "ok 4"
    expect ask("list argo").lines() == [
      "ok 3 pending, last acknowledged 0",
      "2 waiting mission  Øresund survey",
      "3 waiting reboot ",
      "4 waiting depth 900",
    ]
    expect ask("list nemo") == "ok 0 pending, last acknowledged 0"
  })
}

// This runs many times, each with a crash, a power cut or a bad disk at a different point.
test "whatever fails, a replacement is saved whole or not at all, and a confirmed one is kept" {
  with_server(() => {
    expect ask("queue argo depth 500") == "ok 1"
    reply = simulate(() => ask("queue argo depth 900"))

    pending = ask("list argo").lines()[1..].join("\n")
    if pending == "2 waiting depth 900" {
      expect reply != "error try_later"
    } else {
      expect pending == "1 waiting depth 500" and reply != "ok 2"
    }
  })
}

test "whatever fails, a resume that gets try_later has changed nothing, and a confirmed one is kept" {
  with_server(() => {
    expect ask("queue argo depth 500") == "ok 1"
    reply = simulate(() => ask("resume argo 57"))

    listing = ask("list argo")
    if listing == "ok 0 pending, last acknowledged 57" {
      expect reply != "error try_later"
    } else {
      expect listing == "ok 1 pending, last acknowledged 0\n1 waiting depth 500"
      expect not reply.starts_with("ok")
    }
  })
}

// Bob's request waits for the turn that Ann's holds.
test "a shutdown answers outcome_unknown to a change that's being saved, and try_later to the next" {
  with_server(() => {
    (request, listing) = each(
      ("queue argo depth 50", "ok 1 pending, last acknowledged 0\n1 waiting depth 50"),
      ("resume argo 57", "ok 0 pending, last acknowledged 57"),
    )

    set_disk_fault(:slow(10s))
    (to_ann, to_bob, _) = tasks.all(
      () => ask(request),
      () => {
        _ = tasks.sleep(500ms)
        ask("resume argo 99", "bob")
      },
      () => {
        _ = tasks.sleep(1s)
        send_sigterm()
      },
    )

    expect to_ann.lines()[0] == "error outcome_unknown" and to_bob.lines()[0] == "error try_later"
    set_disk_fault(:ok)
    start([])
    expect ask("list argo") == listing
  })
}

test "a resume that goes too far is refused, changes nothing and leaves the connection open" {
  with_server(() => {
    expect_replies([
      ("queue argo depth 500", "ok 1"),
      ("resume argo 4294967295", "error too_far"),
      ("resume argo 1000002", "error too_far"),
      ("resume nemo 1000001", "error too_far"),
      ("list argo", "ok 1 pending, last acknowledged 0\n1 waiting depth 500"),
    ])

    // The refused requests are in the log, and are refused again as it's replayed.
    power_loss()
    start([])
    expect ask("queue argo rate 10") == "ok 2"
    expect ask("resume nemo 1000000") == "ok 0 dropped"
  })
}

test "only an operator's token can queue a command" {
  with_server(() => {
    for (first_line, answer) in [
      ("queue argo depth 1", "error bad_request\n"),
      ("login guess", "error bad_token\n"),
      ("login argo-token-0123456789", "error bad_token\n"),
    ] {
      reply = write_bytes("stranger", "{first_line}\nqueue argo depth 500\n", 1s)
      expect reply.bytes() == answer and reply.is_closed()
      close("stranger")
    }

    expect ask("list argo") == "ok 0 pending, last acknowledged 0"
  })
}

test "a buoy that has no token can't be given commands" {
  with_server(() => {
    expect ask("queue agro depth 500") == "error unknown_buoy"
    expect ask("list agro") == "error unknown_buoy"
    expect ask("history agro") == "error unknown_buoy"
    expect ask("withdraw agro 1") == "error unknown_buoy"
    expect ask("amend agro 1 500") == "error unknown_buoy"
  })
}

// Listens on an operator's connection for a second.
fn has_been_disconnected(operator: Str) -> Bool { write_bytes(operator, "", 1s).is_closed() }

test "an operator who hasn't signed in is disconnected after a minute of silence" {
  with_server(() => {
    expect not write_bytes("ann", each("", "login ann-tok"), 1s).is_closed()
    wait(56s)
    expect not has_been_disconnected("ann")
    wait(3s)
    expect has_been_disconnected("ann")
  })
}

test "an operator who has signed in is disconnected after ten minutes of silence" {
  with_server(() => {
    sign_in()

    // A request starts the time again, and one that's left unfinished isn't run.
    wait(9m)
    unfinished = each("", "queue argo depth 9")
    expect write_bytes("ann", "queue argo depth 500\n{unfinished}", 1s).bytes() == "ok 1\n"
    wait(10m - 3s)
    expect not has_been_disconnected("ann")
    wait(3s)
    expect has_been_disconnected("ann")
    expect ask("list argo") == "ok 1 pending, last acknowledged 0\n1 waiting depth 500"
  })
}

test "a shutdown tells an operator to try later" {
  with_server(() => {
    sign_in()
    send_sigterm()
    reply = write_bytes("ann", "", 1s)
    expect reply.bytes() == "error try_later\n" and reply.is_closed()
  })
}
