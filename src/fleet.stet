// The state that's saved, which is a queue and a history for each buoy. Nothing here waits, and a
// panic would end the server.
must only panic explicitly

import bytes { Bytes }
import server/state_machine
import ./buoy_queue { Queue }
import ./changes { Action, Change, Outcome, Refusal }
import ./command { CommandId, Pending, Setting, Value, max_value_size }
import ./endings
import ./history { History, Line }

// A queue from an earlier build has no history until it changes, and so needs no room for one.
pub type Fleet { queues: Map<Text, Queue> = Map(), histories: Map<Text, History> = Map() }

// About what it takes to double both maps, for each buoy that's in them.
const doubling_bytes_per_buoy = 256

// A snapshot's rows are copied as they're written and read back, and if memory is too short for
// that the server ends. A whole queue can take 4 MB, so a long one is saved as several rows.
const items_per_row = 16

// Some of a buoy's commands and some of its history. Rows used to hold whole queues, and the
// version stops a build from that time, which would keep only the last part of each.
pub data Part { buoy: Text, queue: Queue, history: History? = none }

pub Part is Bytes {
  is_saved = true
  version = 2

  fn upgrade(take whole: (Text, Queue)) -> Part { Part { buoy: whole.0, queue: whole.1 } }
}

pub Fleet is state_machine.InRows {
  Row = Part

  fn each_row(self, save: fn(take Part)) {
    for buoy, queue in @queues {
      past = @histories.get(buoy)
      line_count = past?.lines.size else 0

      // An empty queue has a row too, for its ids.
      for first in 0..max(max(queue.pending.size, line_count), 1) by items_per_row {
        save(Part {
          buoy,
          queue: queue.part(min(first, queue.pending.size), items_per_row),
          history: past.map(whole => whole.part(min(first, whole.lines.size), items_per_row)),
        })
      }
    }
  }

  fn restore(edit self, row: Part) {
    claim every other: Text {
      other == row.buoy or @queues.get(other) == (old @queues).get(other)
    }

    claim @queue_of(row.buoy).pending == (old self).queue_of(row.buoy).pending + row.queue.pending
    claim @queue_of(row.buoy).has_same_ids(row.queue)

    queue = match @queues.swap_remove(row.buoy) {
      some(earlier) => buoy_queue.join(earlier, row.queue) else panic("a snapshot's rows don't fit")
      none => row.queue
    }

    if row.history is some(part) {
      edit past = @histories.get_or_insert(row.buoy, History.new())
      past.restore(part)
      past.make_room(queue.pending.size)
    }

    @queues[row.buoy] = queue
  }
}

// Asks for a copy of a buoy's queue or history as it is at that time, unless it holds more than
// that many bytes.
pub data Query { buoy: Text, subject: Subject, at: Moment, max_bytes: Size }

pub table Subject | max_bytes: Size {
  queue           | buoy_queue.max_bytes
  history         | history.max_bytes
}

pub type View = queue(Queue) | history(History)

// There's no view if it would have been too large.
pub data Finding { view: Frozen<View>?, has_unsaved_expiry: Bool }

pub fn new() -> Fleet { Fleet {} }

pub fn Fleet.queue_of(self, buoy: Text) -> Queue { @queues.get(buoy) else Queue.new() }

pub fn Fleet.history_of(self, buoy: Text) -> History { @histories.get(buoy) else History.new() }

pub fn Fleet.look_up(self, query: Query) -> Finding {
  spec current = @queue_of(query.buoy)
  claim if query.subject is :queue {
    if current.byte_count(query.at) > query.max_bytes {
      result.view is none
    } else {
      result.view is some(:queue(copied)) and copied == current.as_of(query.at)
    }
  }

  // A history is shown with the lines that the next change will record for what has expired.
  claim if result.view is some(:history(shown)) {
    shown.lines
        == (@history_of(query.buoy).lines + endings.expired_by(query.at, current)).last_items(1000)
      and shown.last_heard == @history_of(query.buoy).last_heard
  }

  has_unsaved_expiry = @queues.get(query.buoy) is some(queue)
    and queue.pending.any(waiting => waiting.has_expired(query.at))
  Finding { view: @view(query).map(copied => Frozen.of(copied)), has_unsaved_expiry }
}

fn Fleet.view(self, query: Query) -> View? {
  match query.subject {
    :queue => :queue(try @copy_queue(query))
    :history => :history(try @copy_history(query))
  }
}

fn Fleet.copy_queue(self, query: Query) -> Queue? {
  queue = @queues.get(query.buoy) else return Queue.new()
  if queue.byte_count(query.at) <= query.max_bytes { queue.as_of(query.at) } else { none }
}

fn Fleet.copy_history(self, query: Query) -> History? {
  var past = @history_of(query.buoy)
  if @queues.get(query.buoy) is some(queue) { past.record(endings.expired_by(query.at, queue)) }
  if past.byte_count() <= query.max_bytes { past } else { none }
}

// Refuses a change that would take more memory than is left, before it's logged or applied.
pub fn Fleet.check_room(self, change: Change) fails Refusal {
  // However full the memory is, a command can be pulled, acknowledged and withdrawn.
  claim if change.action is :pull(_, _) | :withdraw(_) {
    if @queue_of(change.buoy).pending.size > 0 { succeeds }
  }

  // Nothing adds a buoy without room, not even a change that its queue would refuse.
  claim if succeeds and change.room == 0 { @queues.has(change.buoy) or @histories.has(change.buoy) }

  // A queue from an earlier build gets its history regardless, or it could never be emptied.
  is_known = @histories.has(change.buoy)
    or @queues.get(change.buoy) is some(queue) and not queue.pending.is_empty()

  // Any new buoy may be the one that makes the maps double.
  for_buoy = if is_known { 0 } else { (@queues.size + 1) * doubling_bytes_per_buoy }
  for_value = if change.adds_a_value() { max_value_size } else { 0 }
  if for_buoy > change.room - for_value { fail Refusal.no_room }
}

pub fn Fleet.apply(edit self, change: Change) -> Outcome fails Refusal {
  // No other buoy's queue or history is touched.
  claim every other: Text {
    other == change.buoy or @queues.get(other) == (old @queues).get(other)
  }

  claim every other: Text {
    other == change.buoy or @histories.get(other) == (old @histories).get(other)
  }

  // A buoy is only given a command that was pending in its own queue.
  claim if succeeds and result is :pulled(some(next)) {
    (old @queues).get(change.buoy) is some(before) and before.pending.has(next)
  }

  // It's never given one whose deadline has come.
  claim if succeeds and result is :pulled(some(next)) and change.at is some(now) {
    if next.deadline is some(due) { now < due }
  }

  // A change takes effect on the named buoy's queue, unless that queue has a reason to refuse it.
  // The answer follows from that queue alone, so it can't give away what's in another.
  // Expiry comes first, even if the change is then refused.
  spec saved = (old self).queue_of(change.buoy)
  spec was = if change.at is some(now) { saved.as_of(now) } else { saved }
  claim if refusal_for(change, was) is some(reason) { fails reason } else { succeeds }
  claim if fails { @queue_of(change.buoy) == was }
  claim if succeeds {
    has_taken_effect(change.action, result, was, @queue_of(change.buoy))
  }

  // An acknowledgement is never forgotten, and what it covers is no longer pending.
  claim @queue_of(change.buoy).last_acknowledged >= was.last_acknowledged
  claim if succeeds and change.action is :pull(applied, _) {
    every waiting in @queue_of(change.buoy).pending { waiting.id > applied }
  }

  // The history gains the lines for what expired, and then for what the action ended.
  spec earlier = (old self).history_of(change.buoy)
  claim if change.at is some(now) {
    lines = (earlier.lines + endings.expired_by(now, saved)).last_items(1000)
    if fails {
      @history_of(change.buoy).lines == lines
        and @history_of(change.buoy).last_heard == earlier.last_heard
    } else {
      has_recorded(
        change.action,
        lines + endings.caused_by(change.action, now, was),
        earlier.last_heard,
        @history_of(change.buoy),
      )
    }
  }

  // A command gets one of the latter just if the action took it out of the queue.
  claim if succeeds and change.at is some(now) {
    every waiting in was.pending {
      endings.caused_by(change.action, now, was).any(line => line.id == waiting.id)
        != @queue_of(change.buoy).pending.any(kept => kept.id == waiting.id)
    }
  }

  edit queue = @queues.get_or_insert(change.buoy, Queue.new())
  now = change.at else return act(edit queue, change.action)

  edit past = @histories.get_or_insert(change.buoy, History.new())
  past.make_room(queue.pending.size)
  past.record(endings.expired_by(now, queue))
  queue.expire(now)
  act_and_record(edit queue, edit past, change.action, now)
}

fn act_and_record(edit queue: Queue, edit past: History, action: Action, now: Moment) -> Outcome
    fails Refusal {
  if action is :add(_, _, some(deadline)) and deadline <= now { fail Refusal.too_late }

  ended = endings.caused_by(action, now, queue)
  outcome = act(edit queue, action)
  past.record(ended)
  if action is :pull(applied, some(heard)) { past.hear(applied, heard) }

  past.make_room(queue.pending.size)
  queue.free_room_if_empty()
  outcome
}

fn act(edit queue: Queue, action: Action) -> Outcome fails Refusal {
  claim if succeeds { has_taken_effect(action, result, old queue, queue) }

  match action {
    :add(setting, value, deadline) => :added(queue.add(setting, value, deadline))
    :pull(applied, _) => :pulled(queue.pull(applied))
    :resume_after(applied) => :resumed(Frozen.of(queue.resume_after(applied)))
    :withdraw(id) => :withdrawn(queue.withdraw(id))
    :expire => :expired
    :amend(id, value) => {
      queue.amend(id, value)
      :amended
    }
  }
}

spec fn refusal_for(change: Change, queue: Queue) -> Refusal? {
  match change.action {
    :add(_, _, some(deadline)) if change.at is some(now) and deadline <= now => :too_late
    :add(_, _, _) if queue.last_queued == u32.max_value() => :out_of_ids
    :add(setting, _, _) if not has_room_for(setting, queue) => :too_many_settings
    :pull(applied, _) if applied > queue.last_sent => :unknown_id
    :resume_after(applied) if applied <= queue.last_sent => :not_ahead
    :resume_after(applied) if applied > queue.last_queued + 1_000_000 => :too_far
    :withdraw(id) if not queue.pending.any(waiting => waiting.id == id) => :not_pending
    :amend(id, value) if not can_amend(id, value, queue) => :cannot_amend
    else => none
  }
}

spec fn has_room_for(setting: Setting, queue: Queue) -> Bool {
  queue.pending.size < 1000 or queue.pending.any(waiting => waiting.setting == setting)
}

// No id above `last_sent` has ever been handed out.
spec fn can_amend(id: CommandId, value: Value, queue: Queue) -> Bool {
  queue.pending.any(each => each.id == id and (id > queue.last_sent or each.value == value))
}

// What an action that isn't refused answers, and all that it does to the queue.
spec fn has_taken_effect(action: Action, outcome: Outcome, was: Queue, now: Queue) -> Bool {
  match action {
    :add(setting, value, deadline) => {
      outcome is :added(id)
        and id == was.last_queued + 1
        and now.pending
          == was.pending.filter(each => each.setting != setting)
            + [Pending { id, setting, value, deadline }]
        and now.last_queued == id
        and now.last_sent == was.last_sent
        and now.last_acknowledged == was.last_acknowledged
    }
    :pull(applied, _) => {
      outcome is :pulled(next)
        and next == now.pending.first()
        and now.pending == was.pending.filter(each => each.id != applied)
        and now.last_queued == was.last_queued
        and now.last_sent == (next?.id else was.last_sent)
        and now.last_acknowledged == max(was.last_acknowledged, applied)
    }
    :resume_after(applied) => {
      outcome is :resumed(dropped)
        and dropped == was.pending.filter(each => each.id <= applied)
        and now.pending == was.pending.filter(each => each.id > applied)
        and now.last_queued == max(was.last_queued, applied)
        and now.last_sent == applied
        and now.last_acknowledged == applied
    }
    :withdraw(id) => {
      outcome == :withdrawn(id == was.last_sent)
        and now.pending == was.pending.filter(each => each.id != id)
        and now.has_same_ids(was)
    }
    :expire => outcome is :expired and now == was
    :amend(id, value) => {
      outcome is :amended
        and now.pending
          == was.pending.map(each => if each.id == id { Pending { ..each, value } } else { each })
        and now.has_same_ids(was)
    }
  }
}

// Only a buoy's own word acknowledges a line, or counts as hearing from it.
spec fn has_recorded(action: Action, lines: [Line], last_heard: Moment?, now: History) -> Bool {
  if action is :pull(applied, some(heard)) {
    now.lines == lines.last_items(1000).map(line => history.after_hearing(line, applied))
      and now.last_heard == heard
  } else {
    now.lines == lines.last_items(1000) and now.last_heard == last_heard
  }
}
