// One buoy's queue, and the rules for changing it. Other modules can't write its fields.
import bytes { Bytes }
import ./command { Command, CommandId, Setting, Value }

pub const max_pending = 1000

pub type Refusal = too_many_settings | out_of_ids

pub type Queue { pub readonly pending: List<Command> = [], pub readonly last_queued: CommandId = 0 }
  claim @pending.size <= max_pending
  claim every waiting in @pending { 0 < waiting.id <= @last_queued }

  // The oldest command comes first, and no two are for the same setting.
  // allow(slow-guard): a queue is only read from our own snapshots, and has a limited size.
  claim every later in 0..@pending.size {
    every earlier in 0..later {
      @pending[earlier].id < @pending[later].id
        and @pending[earlier].setting != @pending[later].setting
    }
  }

pub Queue is Bytes

pub fn Queue.new() -> Queue { Queue {} }

// Queues a command in place of any that's pending for the same setting, and returns its id.
pub fn Queue.add(edit self, setting: Setting, value: Value) -> CommandId fails Refusal {
  claim succeeds
    == (old @last_queued < u32.max_value()
      and (old @pending.size < max_pending or (old @pending).any(each => each.setting == setting)))
  claim if fails { self == old self }
  claim if succeeds { result == @last_queued and result == old @last_queued + 1 }
  claim if succeeds { @pending.last() == Command { id: result, setting, value } }

  // Only the commands for other settings stay, and they all do.
  claim if succeeds {
    every waiting in old @pending { @pending.has(waiting) == (waiting.setting != setting) }
  }

  id = @last_queued.checked_add(1) else fail Refusal.out_of_ids
  if @pending.find_where(waiting => waiting.setting == setting) is some(superseded) {
    _ = @pending.remove(superseded)
  } else if @pending.size == max_pending {
    fail Refusal.too_many_settings
  }

  @pending.push(Command { id, setting, value })
  @last_queued = id
  id
}
