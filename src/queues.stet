// How connections reach the saved queues. Each call returns once what it did is on disk.
import error
import server/state_machine
import ./buoy_queue { Queue, Refusal }
import ./command { CommandId, Setting, Value }
import ./fleet { Change, Fleet, Outcome }

pub shared port Engine = state_machine.Machine<Fleet, Change, Text, Outcome, Refusal, Queue>

// Loads the queues from the folder, and keeps them there while `serve` runs.
pub fn run(folder: Path, serve: concurrent fn() fails error.Error) {
  state_machine.run(
    Engine,
    folder,
    fleet.new,
    execute: (state, change) => state.apply(change),
    look_up: (state, buoy) => state.queue_of(buoy),
    serve: serve,
  )
}

pub fn add(buoy: Str, setting: Setting, value: Value) -> CommandId {
  :added(id) = state_machine.execute(Engine, Change { buoy, action: :add(setting, value) })
  id
}

pub fn queue_of(buoy: Str) -> Queue { state_machine.look_up(Engine, buoy) }
