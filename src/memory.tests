// Tests the check for room, and calls the real main while it's told that memory is short.
import runtime
import server/scenarios { main_host, send_sigterm }
import ./harness { ask, surface, with_server }
import ./sample_fleets { second }

with scenarios

fn can_pull(state: Fleet, buoy: Text, room: Size) -> Bool {
  has_room_for(Change { buoy, action: :pull(0, second(0)), room }, state)
}

test "a new buoy needs more room in a larger fleet, and a known one needs none" {
  var state = fleet.new()
  expect can_pull(state, "new", 1000) and not can_pull(state, "new", 0)
  for n in 0..1000 {
    _ = state.apply(Change { buoy: "f{n}", action: :pull(0, none), at: second(0) })
  }

  expect can_pull(state, "new", 1_000_000) and not can_pull(state, "new", 100_000)
  expect can_pull(state, "f0", 0)
}

test "a queue from before there were histories needs room for one, unless it has commands" {
  var state = fleet.new()
  _ = state.apply(Change { buoy: "argo", action: :add("depth", "500", none) })
  _ = state.apply(Change { buoy: "nemo", action: :pull(0, none) })
  expect can_pull(state, "argo", 0) and not can_pull(state, "nemo", 0)
}

type Few = u32 where it <= 3

type Call =
  | hello(Few)
  | queue
  | queue_until
  | amend(Few)
  | withdraw(Few)
  | resume(Few)
  | list
  | history

fn Call.make(self, buoy: Str) -> Text {
  match self {
    :hello(id) => surface("link", buoy, id)
    :queue => ask("queue {buoy} extra 1")
    :queue_until => ask("queue_until {buoy} 2099-01-01T00:00:00Z extra 1")
    :amend(id) => ask("amend {buoy} {id} extra")
    :withdraw(id) => ask("withdraw {buoy} {id}")
    :resume(id) => ask("resume {buoy} {id}")
    :list => ask("list {buoy}")
    :history => ask("history {buoy}")
  }
}

// Whether the word is anywhere in the data folder. After a shutdown, that holds just the state.
fn is_saved(word: Str) -> Bool {
  main_host().edit_disk(disk => {
    disk.files.any((path, contents) => path.contains("data/") and contents.contains(word))
  })
}

test "while memory is short, the server comes to keep nothing more, whatever it's asked" (
  calls: [Call; 4],
) {
  set_time_limit(120s)
  with_server(() => {
    expect ask("queue argo depth 500") == "ok 1" and ask("queue argo rate 10") == "ok 2"
    runtime.simulate_memory_shortage(true)
    for call in calls {
      expect not call.make("nemo").is_empty()

      // Argo is known already, so only a longer queue or a new value has to wait.
      is_put_off = call.make("argo").contains("try_later")
      expect is_put_off == (call is :queue | :queue_until | :amend(_))
    }

    send_sigterm()
    expect is_saved("argo")
    expect not is_saved("nemo") and not is_saved("extra")
  })
}
