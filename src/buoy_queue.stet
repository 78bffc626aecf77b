// One buoy's queue, and the rules for changing it. Other modules can't write its fields.
must only panic explicitly

import bytes { Bytes }
import ./changes { Refusal }
import ./command { CommandId, Pending, Setting, Value, max_setting_size, max_value_size }

pub const max_pending = 1000
const max_jump = 1_000_000

// The most that a queue's settings and values can add up to.
pub const full_queue_bytes = max_pending * (max_setting_size + max_value_size)

pub type Queue {
  pub readonly pending: List<Pending> = [],
  pub readonly last_queued: CommandId = 0,
  pub readonly last_sent: CommandId = 0,
  pub readonly last_acknowledged: CommandId = 0,
}
  claim @pending.size <= max_pending
  claim @last_acknowledged <= @last_sent <= @last_queued

  // Nothing that's pending has been acknowledged, or overtaken by a later command.
  claim every waiting in @pending {
    @last_acknowledged < waiting.id and @last_sent <= waiting.id <= @last_queued
  }

  // The oldest command comes first, and no two are for the same setting.
  // allow(slow-guard): a queue is only read from our own snapshots, and has a limited size.
  claim every later in 0..@pending.size {
    every earlier in 0..later {
      @pending[earlier].id < @pending[later].id
        and @pending[earlier].setting != @pending[later].setting
    }
  }

  // An acknowledgement is never forgotten, and an id is never used again.
  claim every method {
    @last_acknowledged >= old @last_acknowledged
      and @last_sent >= old @last_sent
      and @last_queued >= old @last_queued
  }

  // No one change can use up a buoy's ids, since there's no way to get them back.
  claim every method { @last_queued <= old @last_queued + 1_000_000 }

  // A command that has left the queue never comes back, and only `amend` changes one that stays.
  claim every method except [amend] {
    every waiting in @pending { (old @pending).has(waiting) or waiting.id > old @last_queued }
  }

  // Once a buoy may have a command, nothing changes what its id stands for.
  claim every method {
    every waiting in @pending { waiting.id > old @last_sent or (old @pending).has(waiting) }
  }

pub Queue is Bytes

pub fn Queue.new() -> Queue { Queue {} }

// Queues a command in place of any that's pending for the same setting, and returns its id.
pub fn Queue.add(edit self, setting: Setting, value: Value, deadline: Moment? = none) -> CommandId
    fails Refusal {
  claim succeeds
    == (old @last_queued < u32.max_value()
      and (old @pending.size < max_pending or (old @pending).any(each => each.setting == setting)))
  claim if fails { self == old self }
  claim if succeeds { result == @last_queued and result == old @last_queued + 1 }
  claim @last_sent == old @last_sent and @last_acknowledged == old @last_acknowledged

  // Just the commands for other settings stay, in their order, and the new one comes last.
  claim if succeeds {
    @pending
      == (old @pending).filter(each => each.setting != setting)
        + [Pending { id: result, setting, value, deadline }]
  }

  id = @last_queued.checked_add(1) else fail Refusal.out_of_ids
  if @pending.find_where(waiting => waiting.setting == setting) is some(superseded) {
    _ = @pending.remove(superseded)
  } else if @pending.size == max_pending {
    fail Refusal.too_many_settings
  }

  @pending.push(Pending { id, setting, value, deadline })
  @last_queued = id
  id
}

// Takes a buoy's word for the last id that it applied, and returns the command to send it next.
// That command stays in the queue, since the link may drop before it arrives.
pub fn Queue.pull(edit self, applied: CommandId) -> Pending? fails Refusal {
  claim succeeds == (applied <= old @last_sent)
  claim if fails { self == old self }
  claim if succeeds { @last_acknowledged == max(old @last_acknowledged, applied) }
  claim if succeeds { result == @pending.first() }
  claim if succeeds { @last_sent == (result?.id else old @last_sent) }
  claim @last_queued == old @last_queued

  // What's sent has never been acknowledged, and isn't older than anything that was sent before.
  claim if succeeds and result is some(next) {
    next.id > applied and next.id > old @last_acknowledged and next.id >= old @last_sent
  }

  // Whatever id a buoy reports, it can only remove the very command that has that id.
  claim if succeeds {
    every waiting in old @pending { @pending.has(waiting) == (waiting.id != applied) }
  }

  if applied > @last_sent { fail Refusal.unknown_id }
  @last_acknowledged = max(@last_acknowledged, applied)
  if @pending.first()?.id == applied { _ = @pending.remove(0) }

  next = try @pending.first()
  @last_sent = next.id
  next
}

// Takes an operator's word that the buoy has applied ids that this queue never sent, as after a
// restore from a backup. Drops and returns the pending commands with those ids, since the buoy may
// have applied them, and would ignore them if it hadn't.
pub fn Queue.resume_after(edit self, applied: CommandId) -> List<Pending> fails Refusal {
  claim succeeds == (old @last_sent < applied <= old @last_queued + 1_000_000)
  claim if fails { self == old self }
  claim if succeeds { @last_acknowledged == applied }

  // The commands up to that id are returned and the others stay, each in their order.
  claim if succeeds {
    result == (old @pending).filter(waiting => waiting.id <= applied)
      and @pending == (old @pending).filter(waiting => waiting.id > applied)
  }

  // The next id is the lowest that neither this queue nor the buoy has used.
  claim if succeeds {
    @last_sent == applied and @last_queued == max(old @last_queued, applied)
  }

  if applied <= @last_sent { fail Refusal.not_ahead }
  if Int(applied) - @last_queued > max_jump { fail Refusal.too_far }

  // The commands are moved, since there may be no memory for a copy.
  kept = @pending.split_off(@pending.count(waiting => waiting.id <= applied))
  dropped = replace(edit @pending, kept)
  @last_queued = max(@last_queued, applied)
  @last_sent = applied
  @last_acknowledged = applied
  dropped
}

// Takes a command out of the queue, and returns whether it had been sent.
pub fn Queue.withdraw(edit self, id: CommandId) -> Bool fails Refusal {
  claim succeeds == (old @pending).any(waiting => waiting.id == id)
  claim if fails { self == old self }
  claim if succeeds { result == (id == @last_sent) }
  claim @pending == (old @pending).filter(waiting => waiting.id != id)
  claim @has_same_ids(old self)

  if not @pending.any(waiting => waiting.id == id) { fail Refusal.not_pending }
  @pending.retain(waiting => waiting.id != id)
  @was_sent(id)
}

// Gives a command a new value, unless it has been sent. A buoy that had applied the old value would
// acknowledge the new one without applying it, since it only goes by the id.
pub fn Queue.amend(edit self, id: CommandId, value: Value) fails Refusal {
  claim succeeds
    == (old @pending).any(each => each.id == id and (id > old @last_sent or each.value == value))
  claim if fails { self == old self }
  claim if succeeds {
    @pending
      == (old @pending).map(each => if each.id == id { Pending { ..each, value } } else { each })
  }

  claim @has_same_ids(old self)

  at = @pending.find_where(waiting => waiting.id == id) else fail Refusal.cannot_amend
  if @was_sent(id) and @pending[at].value != value { fail Refusal.cannot_amend }
  @pending[at].value = value
}

// Takes out the commands whose deadlines have come, even one that was sent.
pub fn Queue.expire(edit self, now: Moment) {
  claim self == (old self).as_of(now)

  @pending.retain(waiting => not waiting.has_expired(now))
}

// Returns a copy without the commands whose deadlines have come.
pub fn Queue.as_of(self, now: Moment) -> Queue {
  claim result.has_same_ids(self)
  claim result.pending
    == @pending.filter(waiting => not (waiting.deadline is some(due) and due <= now))

  Queue {
    pending: @pending.filter(waiting => not waiting.has_expired(now)),
    last_queued: @last_queued,
    last_sent: @last_sent,
    last_acknowledged: @last_acknowledged,
  }
}

pub fn Queue.free_room_if_empty(edit self) {
  claim self == old self

  if @pending.is_empty() { @pending.shrink_to_fit() }
}

// Whether the pending command with this id has been handed out. Only the oldest can have been.
pub fn Queue.was_sent(self, id: CommandId) -> Bool { id == @last_sent }

// The size of the settings and values of the commands that haven't expired.
pub fn Queue.byte_count(self, now: Moment) -> Int {
  claim result <= full_queue_bytes

  @pending.sum(waiting => if waiting.has_expired(now) {
    0
  } else {
    waiting.setting.size + waiting.value.size
  })
}

pub fn Queue.has_same_ids(self, other: Queue) -> Bool {
  @last_queued == other.last_queued
    and @last_sent == other.last_sent
    and @last_acknowledged == other.last_acknowledged
}

// Returns a copy that has only `count` of the commands, or as many as there are from `first` on.
pub fn Queue.part(self, first: Size, count: Size) -> Queue {
  require first <= @pending.size
  claim result.pending == @pending[first..].first_items(count) and result.has_same_ids(self)

  Queue {
    pending: @pending[first..].first_items(count),
    last_queued: @last_queued,
    last_sent: @last_sent,
    last_acknowledged: @last_acknowledged,
  }
}

// Puts two parts together again. Returns none if they can't have come from one queue, in this
// order.
pub fn join(take front: Queue, back: Queue) -> Queue? {
  claim if result is some(joined) {
    joined.pending == (old front).pending + back.pending and joined.has_same_ids(back)
  }

  fits = front.has_same_ids(back)
    and front.pending.size + back.pending.size <= max_pending
    and front.pending.all(earlier => {
      back.pending.all(later => earlier.id < later.id and earlier.setting != later.setting)
    })

  if not fits { return none }

  front.pending.extend(back.pending)
  front
}
