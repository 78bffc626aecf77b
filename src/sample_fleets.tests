// Helpers for the tests that change a fleet directly, with no server.
import ./changes { Action, Change, Outcome }
import ./command { Value }
import ./fleet { Fleet }

pub fn second(n: Int) -> Moment { Moment.from_seconds(n) }

pub fn fleet_with(command_count: Int, value: Value) -> Fleet {
  var state = fleet.new()
  for buoy in ["argo", "nemo"] {
    _ = state.apply(Change { buoy, action: :resume_after(57), at: second(0) })
    for n in 0..command_count {
      _ = state.apply(Change { buoy, action: :add("s{n}", value, none) })
    }
  }

  _ = state.apply(Change { buoy: "argo", action: :pull(0, none) })
  state
}

pub fn act_at(edit state: Fleet, now: Moment, action: Action) -> Outcome {
  state.apply(Change { buoy: "argo", action, at: now })
}
