// Operators stop reading the real main's replies, as in a pager.
import tasks
import test_peers { Client, Step, with_peers }
import server/scenarios { checkpoint, close, send_sigterm, wait, write_bytes }
import ./harness {
  acknowledge, ask, fill, operators_port, server_time, surface, token_of, with_server,
}

with scenarios

test "an operator who pauses in the reply to a resume still gets every dropped command" {
  with_server(() => {
    fill("argo", 100)
    start_of_reply = write_bytes("ann", "resume argo 100\n", 0s).bytes()
    wait(75s)
    lines = (start_of_reply + write_bytes("ann", "", 1s).bytes()).utf8_lossy().lines()
    expect lines.size == 101
    expect lines[100] == "100 dropped s100 {"v".repeat(4096)}"
  })
}

// What an operator sends straight after its request.
type Sequel = nothing | another_request | bad_line | long_line | end_of_input

// Reads the reply in steps, each after a pause of nearly ten minutes. Returns its lines, and
// whether the server ended the connection before the last of them had been read.
fn read_with_pauses(request: Str, sequel: Sequel) -> (List<Text>, Bool) {
  var steps: List<Step> = [
    Step { action: :dial(operators_port) },
    Step { action: :limit_reads(48 << 10, 595_000) },
    test_peers.send(0, "login {token_of("ann")}\n{request}\n"),
  ]
  match sequel {
    :nothing => {}
    :another_request => steps.push(test_peers.send(0, "list nemo\n"))
    :bad_line => steps.push(test_peers.send(0, "dive\n"))
    :long_line => steps.push(test_peers.send(0, "q".repeat(9000)))
    :end_of_input => steps.push(Step { after_ms: 500, action: :shutdown })
  }

  var lines = List<Text>(), was_reset = false
  _ = with_peers(
    41m,
    [],
    [Client { name: "pager", steps }],
    (event, input) => {
      if event.kind is :bytes { lines = input.utf8_lossy().lines().map(line => Text(line)) }
      if event.kind is :reset { was_reset = true }
      []
    },
    () => tasks.sleep(40m),
  )
  (lines, was_reset)
}

test "any reply arrives whole, however often its operator pauses for under ten minutes" {
  set_time_limit(120s)
  with_server(() => {
    fill("argo", 600, 200)
    close("ann")
    request = each("list argo", "resume argo 600", "history argo")
    if request == "history argo" { expect ask("resume argo 600").starts_with("ok 600 dropped") }

    sequel = each(Sequel.all)
    (lines, was_reset) = read_with_pauses(request, sequel)
    expect not was_reset and lines.size >= 602 and lines[1].starts_with("ok 600 ")
    for id in 1..=600 {
      expect lines[id + 1].starts_with("{id} ")
      expect lines[id + 1].ends_with(" s{id} {"v".repeat(200)}")
    }

    expect lines[602..].join("") == match sequel {
      :nothing | :end_of_input => ""
      :another_request => "ok 0 pending, last acknowledged 0"
      :bad_line | :long_line => "error bad_request"
    }
  })
}

test "a paused reply holds up no buoy, no other operator's change and no shutdown" {
  with_server(() => {
    fill("argo", 100)
    _ = write_bytes("ann", each("list argo\n", "resume argo 50\n"), 0s)
    wait(5m)

    expect ask("queue argo depth 500", "bob") == "ok 101"
    expect ask("resume argo 100", "bob").lines().last() == "100 dropped s100 {"v".repeat(4096)}"
    expect surface("link", "argo", 100) == "101 depth 500"
    expect acknowledge("link", 101) == "done, closed"

    (since, began) = (checkpoint(), server_time())
    send_sigterm()
    expect since.exit_codes() == [0] and server_time() - began <= 4s
  })
}

test "an operator who reads nothing for over ten minutes is disconnected" {
  with_server(() => {
    fill("argo", 100)
    _ = write_bytes("ann", "list argo\n", 0s)
    wait(10m + 5s)
    expect write_bytes("ann", "", 1s).bytes().utf8_lossy().lines().size < 100
  })
}
