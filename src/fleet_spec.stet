// What `Fleet.apply` claims of each action. It's kept apart from the code that it checks, so that
// one slip can't change both.
part of fleet

spec fn refusal_for(change: Change, queue: Queue) -> Refusal? {
  match change.action {
    :add(_, _, some(deadline)) if change.at is some(now) and deadline <= now => :too_late
    :add(_, _, _) if queue.last_queued == u32.max_value() => :out_of_ids
    :add(setting, _, _) if not has_a_place_for(setting, queue) => :too_many_settings
    :pull(applied, _) if applied > queue.last_sent => :unknown_id
    :resume_after(applied) if applied <= queue.last_sent => :not_ahead
    :resume_after(applied) if applied > queue.last_queued + 1_000_000 => :too_far
    :withdraw(id) if not queue.pending.any(waiting => waiting.id == id) => :not_pending
    :amend(id, value) if not can_amend(id, value, queue) => :cannot_amend
    else => none
  }
}

spec fn has_a_place_for(setting: Setting, queue: Queue) -> Bool {
  queue.pending.size < 1000 or queue.pending.any(waiting => waiting.setting == setting)
}

// No id above `last_sent` has ever been handed out.
spec fn can_amend(id: CommandId, value: Value, queue: Queue) -> Bool {
  queue.pending.any(each => each.id == id and (id > queue.last_sent or each.value == value))
}

// What an action that isn't refused answers, and all that it does to the queue.
spec fn has_taken_effect(action: Action, outcome: Outcome, was: Queue, now: Queue) -> Bool {
  match action {
    :add(setting, value, deadline) => {
      outcome is :added(id)
        and id == was.last_queued + 1
        and now.pending
          == was.pending.filter(each => each.setting != setting)
            + [Pending { id, setting, value, deadline }]
        and now.last_queued == id
        and now.last_sent == was.last_sent
        and now.last_acknowledged == was.last_acknowledged
    }
    :pull(applied, _) => {
      outcome is :pulled(next)
        and next == now.pending.first()
        and now.pending == was.pending.filter(each => each.id != applied)
        and now.last_queued == was.last_queued
        and now.last_sent == (next?.id else was.last_sent)
        and now.last_acknowledged == max(was.last_acknowledged, applied)
    }
    :resume_after(applied) => {
      outcome is :resumed(dropped)
        and dropped == was.pending.filter(each => each.id <= applied)
        and now.pending == was.pending.filter(each => each.id > applied)
        and now.last_queued == max(was.last_queued, applied)
        and now.last_sent == applied
        and now.last_acknowledged == applied
    }
    :withdraw(id) => {
      outcome == :withdrawn(id == was.last_sent)
        and now.pending == was.pending.filter(each => each.id != id)
        and now.has_same_ids(was)
    }
    :expire => outcome is :expired and now == was
    :amend(id, value) => {
      outcome is :amended
        and now.pending
          == was.pending.map(each => if each.id == id { Pending { ..each, value } } else { each })
        and now.has_same_ids(was)
    }
  }
}

// Only a buoy's own word acknowledges a line, or counts as hearing from it.
spec fn has_recorded(action: Action, lines: [Line], last_heard: Moment?, now: History) -> Bool {
  if action is :pull(applied, some(heard)) {
    now.lines == lines.last_items(1000).map(line => history.after_hearing(line, applied))
      and now.last_heard == heard
  } else {
    now.lines == lines.last_items(1000) and now.last_heard == last_heard
  }
}
