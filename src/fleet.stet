// The state that's saved, which is a queue for each buoy. Nothing here waits, and a panic would end
// the server.
must only panic explicitly

import bytes { Bytes }
import server/state_machine
import ./buoy_queue { Queue, Refusal }
import ./command { Command, CommandId, Setting, Value }

pub type Fleet { queues: Map<Text, Queue> = Map() }

// A snapshot is written a buoy at a time, so it needs little memory.
pub Fleet is state_machine.InRows {
  Row = (Text, Queue)

  fn each_row(self, save: fn(take (Text, Queue))) {
    for buoy, queue in @queues { save((buoy, queue)) }
  }

  fn restore(edit self, row: (Text, Queue)) { @queues[row.0] = row.1 }
}

// A change is written to the log, and applied again after a restart.
pub data Change { buoy: Text, action: Action }
pub Change is Bytes

pub type Action =
  | add(setting: Setting, value: Value)
  | pull(applied: CommandId)
  | resume_after(applied: CommandId)

pub type Outcome = added(CommandId) | pulled(Command?) | resumed(dropped: List<Command>)

pub fn new() -> Fleet { Fleet {} }

pub fn Fleet.queue_of(self, buoy: Text) -> Queue { @queues.get(buoy) else Queue.new() }

pub fn Fleet.apply(edit self, change: Change) -> Outcome fails Refusal {
  // No other buoy's queue is touched.
  claim every other: Text {
    other == change.buoy or @queues.get(other) == (old @queues).get(other)
  }

  // A buoy is only given a command that was pending in its own queue.
  claim if succeeds and result is :pulled(some(next)) {
    (old @queues).get(change.buoy) is some(before) and before.pending.has(next)
  }

  edit queue = @queues.get_or_insert(change.buoy, Queue.new())
  match change.action {
    :add(setting, value) => :added(queue.add(setting, value))
    :pull(applied) => :pulled(queue.pull(applied))
    :resume_after(applied) => :resumed(queue.resume_after(applied))
  }
}
