// Scenes in which a buoy opens more connections to the real main than it may keep.
import server/scenarios
import ./harness { acknowledge, ask, surface, transmit, with_server }

with scenarios

test "a buoy that keeps saying hello is served each time, and keeps only its last four connections" {
  with_server(() => {
    expect ask("queue argo depth 500") == "ok 1"
    expect ask("queue nemo rate 10") == "ok 1"
    expect surface("nemo", "nemo", 0) == "1 rate 10"
    for n in 0..10 { expect surface("argo {n}", "argo", 0) == "1 depth 500" }

    for n in 0..10 {
      expect transmit("argo {n}", []) == if n < 6 { "closed" } else { "" }
    }

    expect ask("list argo") == "ok 1 pending, last acknowledged 0\n1 sent depth 500"
    expect acknowledge("nemo", 1) == "done, closed"
  })
}
