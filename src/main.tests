// Scenes in which the real main starts, stops and starts again.
import server/scenarios { checkpoint, power_loss, send_sigterm, start, write_file }
import ./harness { ask, token_of, with_server }

with scenarios

test "each buoy's ids count from 1, and carry on after a power cut or a shutdown" {
  with_server(() => {
    expect ask("queue argo depth 500") == "ok 1"
    expect ask("queue argo depth 900") == "ok 2"
    expect ask("queue nemo depth 100") == "ok 1"

    power_loss()
    start([])
    expect ask("queue argo rate 10") == "ok 3"

    since = checkpoint()
    send_sigterm()
    expect since.exit_codes() == [0]
    start([])
    expect ask("queue argo rate 20") == "ok 4"
  })
}

test "the server doesn't start if a buoy has an operator's token" {
  with_server(() => {
    send_sigterm()
    write_file("buoys.txt", "argo 0 {token_of("ann")}\n")
    since = checkpoint()
    start([])
    expect since.exit_codes() == [2]
  })
}
