// Scenes in which requests to the real main have to wait for a buoy's turn.
import tasks
import test_peers { Client, Step, with_peers }
import server/scenarios { set_disk_fault, write_bytes }
import ./frame
import ./harness {
  ask, buoys_port, hello, operators_port, surface, timed_ask, token_of, with_server,
}

with scenarios

// A request on a connection of its own.
data Call { from: Text, line: Text, hangs_up: Bool = false }

// Has argo hold its turn on a slow disk, and makes the calls during that wait, 50 ms apart. Returns
// each call's reply, which is empty if it hung up.
fn call_while_turn_is_taken(calls: [Call]) -> List<Text> {
  var clients: List<Client> = [
    Client {
      name: "argo",
      steps: [Step { action: :dial(buoys_port) }, Step { action: :send(hello("argo", 0)) }],
    },
  ]
  for n, call in calls {
    var steps: List<Step> = [
      Step { action: :set_source(call.from) },
      Step { action: :dial(operators_port) },
      test_peers.send(0, "login {token_of("ann")}\n"),
      test_peers.send(50 * (n + 1), "{call.line}\n"),
    ]
    if call.hangs_up { steps.push(Step { after_ms: 10, action: :close }) }
    clients.push(Client { name: "{n}", steps })
  }

  var replies = List.filled(calls.size, Text(""))
  set_disk_fault(:slow(1s))
  _ = with_peers(
    1m,
    [],
    clients,
    (event, input) => {
      if event.kind is :bytes and event.peer.to_int() is some(n) {
        replies[n] = input.utf8_lossy().trim_prefix("ok\n").trim_end()
      }

      []
    },
    () => tasks.sleep(15s),
  )
  set_disk_fault(:ok)
  replies
}

test "a listing shows what became of a request that got no reply" {
  with_server(() => {
    replies = call_while_turn_is_taken([
      Call { from: "127.0.0.1", line: "queue argo depth 500", hangs_up: true },
      Call { from: "127.0.0.1", line: "list argo" },
    ])

    expect replies == ["", "ok 1 pending, last acknowledged 0\n1 waiting depth 500"]
  })
}

test "a history shows what became of a request that got no reply" {
  with_server(() => {
    expect ask("queue argo depth 500") == "ok 1"
    replies = call_while_turn_is_taken([
      Call { from: "127.0.0.1", line: "withdraw argo 1", hangs_up: true },
      Call { from: "127.0.0.1", line: "history argo" },
    ])

    expect replies[1].starts_with("ok 1 ended") and replies[1].ends_with("withdrawn sent depth 500")
  })
}

test "a request that got no reply doesn't replace a later one from another address" {
  with_server(() => {
    replies = call_while_turn_is_taken([
      Call { from: "198.51.100.1", line: "queue argo rate 10" },
      Call { from: "198.51.100.1", line: "queue argo depth 500", hangs_up: true },
      Call { from: "203.0.113.7", line: "queue argo depth 900" },
    ])

    expect ask("list argo").lines()[1..] == ["1 waiting rate 10", "3 waiting depth 900"]
    expect replies == ["ok 1", "", "ok 3"]
  })
}

// One operator's change holds the turn while the disk is slow, and the others come a second later.
test "a change that has waited 15 seconds for its turn gets try_later, and changes nothing" {
  with_server(() => {
    expect ask("queue argo depth 500") == "ok 1"
    expect surface("link", "argo", 0) == "1 depth 500"
    set_disk_fault(:slow(18s))
    (first, others) = tasks.all(
      () => ask("queue argo rate 10"),
      () => {
        _ = tasks.sleep(1s)
        tasks.all(
          () => timed_ask("queue argo depth 900", "bob"),
          () => timed_ask("resume argo 57", "cy"),
          () => write_bytes("link", frame.encode(:acknowledge(1)), 20s).bytes(),
        )
      },
    )

    expect first == "ok 2"
    expect others
      == (("error try_later", 15), ("error try_later", 15), frame.encode(:refused(:try_later)))

    set_disk_fault(:ok)
    expect ask("list argo")
      == "ok 2 pending, last acknowledged 0\n1 sent depth 500\n2 waiting rate 10"
  })
}

type Place = office | ship | home
type Errand = set_depth | set_rate | resume | list
data Visit { from: Place, errand: Errand, hangs_up: Bool }

fn Visit.call(self, buoy: Str, n: Int) -> Call {
  line = match @errand {
    :set_depth => "queue {buoy} depth {n}"
    :set_rate => "queue {buoy} rate {n}"
    :resume => "resume {buoy} {n}"
    :list => "list {buoy}"
  }

  Call { from: "198.51.100.{Int(@from) + 1}", line, hangs_up: @hangs_up }
}

// Nemo is given the same requests as argo, each after the reply to the one before.
test "requests that wait for a turn do what they would have done one after another" (
  visits: [Visit; 6],
) {
  set_time_limit(120s)
  with_server(() => {
    replies = call_while_turn_is_taken(List.filled_by(visits.size, n => visits[n].call("argo", n)))
    in_order =
      List.filled_by(visits.size, n => { (ask(visits[n].call("nemo", n).line), ask("list nemo")) })

    expect ask("list argo") == ask("list nemo")
    for n, visit in visits {
      if visit.hangs_up { continue }

      // A listing misses no earlier change, though it may show later ones too.
      if visit.errand is :list {
        expect in_order[n..].any(((_, listing)) => listing == replies[n])
      } else {
        expect replies[n] == in_order[n].0
      }
    }
  })
}
