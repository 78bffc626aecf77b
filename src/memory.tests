// Calls the real main while it's told that memory is short.
import runtime
import server/scenarios { main_host, send_sigterm }
import ./harness { ask, surface, with_server }

with scenarios

type Few = u32 where it <= 3

type Call =
  | hello(Few)
  | queue
  | queue_until
  | amend(Few)
  | withdraw(Few)
  | resume(Few)
  | list
  | history

fn Call.make(self, buoy: Str) -> Text {
  match self {
    :hello(id) => surface("link", buoy, id)
    :queue => ask("queue {buoy} extra 1")
    :queue_until => ask("queue_until {buoy} 2099-01-01T00:00:00Z extra 1")
    :amend(id) => ask("amend {buoy} {id} extra")
    :withdraw(id) => ask("withdraw {buoy} {id}")
    :resume(id) => ask("resume {buoy} {id}")
    :list => ask("list {buoy}")
    :history => ask("history {buoy}")
  }
}

// Whether the word is anywhere in the data folder. After a shutdown, that holds just the state.
fn is_saved(word: Str) -> Bool {
  main_host().edit_disk(disk => {
    disk.files.any((path, contents) => path.contains("data/") and contents.contains(word))
  })
}

test "while memory is short, the server comes to keep nothing more, whatever it's asked" (
  calls: [Call; 4],
) {
  set_time_limit(120s)
  with_server(() => {
    expect ask("queue argo depth 500") == "ok 1" and ask("queue argo rate 10") == "ok 2"
    runtime.simulate_memory_shortage(true)
    for call in calls {
      expect not call.make("nemo").is_empty()

      // Argo is known already, so only a longer queue or a new value has to wait.
      is_put_off = call.make("argo").contains("try_later")
      expect is_put_off == (call is :queue | :queue_until | :amend(_))
    }

    send_sigterm()
    expect is_saved("argo")
    expect not is_saved("nemo") and not is_saved("extra")
  })
}
