// The state that's saved, which is a queue and a history for each buoy, and how a change is applied
// to it. Nothing here waits, and a panic would end the server.
must only panic explicitly

part fleet_spec, snapshots

import bytes { Bytes }
import server/state_machine
import ./buoy_queue { Queue }
import ./changes { Action, Change, Outcome, Refusal }
import ./command { CommandId, Pending, Setting, Value }
import ./endings
import ./history { History, Line }

// A queue from an earlier build has no history until it changes, and so needs no room for one.
pub type Fleet {
  pub readonly queues: Map<Text, Queue> = Map(),
  pub readonly histories: Map<Text, History> = Map(),
}

pub fn new() -> Fleet { Fleet {} }

pub fn Fleet.queue_of(self, buoy: Text) -> Queue { @queues.get(buoy) else Queue.new() }

pub fn Fleet.history_of(self, buoy: Text) -> History { @histories.get(buoy) else History.new() }

pub fn Fleet.apply(edit self, change: Change) -> Outcome fails Refusal {
  // No other buoy's queue or history is touched.
  claim every other: Text {
    other == change.buoy or @queues.get(other) == (old @queues).get(other)
  }

  claim every other: Text {
    other == change.buoy or @histories.get(other) == (old @histories).get(other)
  }

  // A buoy is only given a command that was pending in its own queue.
  claim if succeeds and result is :pulled(some(next)) {
    (old @queues).get(change.buoy) is some(before) and before.pending.has(next)
  }

  // It's never given one whose deadline has come.
  claim if succeeds and result is :pulled(some(next)) and change.at is some(now) {
    if next.deadline is some(due) { now < due }
  }

  // A change takes effect on the named buoy's queue, unless that queue has a reason to refuse it.
  // The answer follows from that queue alone, so it can't give away what's in another.
  // Expiry comes first, even if the change is then refused.
  spec saved = (old self).queue_of(change.buoy)
  spec was = if change.at is some(now) { saved.as_of(now) } else { saved }
  claim if refusal_for(change, was) is some(reason) { fails reason } else { succeeds }
  claim if fails { @queue_of(change.buoy) == was }
  claim if succeeds {
    has_taken_effect(change.action, result, was, @queue_of(change.buoy))
  }

  // An acknowledgement is never forgotten, and what it covers is no longer pending.
  claim @queue_of(change.buoy).last_acknowledged >= was.last_acknowledged
  claim if succeeds and change.action is :pull(applied, _) {
    every waiting in @queue_of(change.buoy).pending { waiting.id > applied }
  }

  // The history gains the lines for what expired, and then for what the action ended.
  spec earlier = (old self).history_of(change.buoy)
  claim if change.at is some(now) {
    lines = (earlier.lines + endings.expired_by(now, saved)).last_items(1000)
    if fails {
      @history_of(change.buoy).lines == lines
        and @history_of(change.buoy).last_heard == earlier.last_heard
    } else {
      has_recorded(
        change.action,
        lines + endings.caused_by(change.action, now, was),
        earlier.last_heard,
        @history_of(change.buoy),
      )
    }
  }

  // A command gets one of the latter just if the action took it out of the queue.
  claim if succeeds and change.at is some(now) {
    every waiting in was.pending {
      endings.caused_by(change.action, now, was).any(line => line.id == waiting.id)
        != @queue_of(change.buoy).pending.any(kept => kept.id == waiting.id)
    }
  }

  edit queue = @queues.get_or_insert(change.buoy, Queue.new())
  now = change.at else return act(edit queue, change.action)

  edit past = @histories.get_or_insert(change.buoy, History.new())
  past.make_room(queue.pending.size)
  past.record(endings.expired_by(now, queue))
  queue.expire(now)
  act_and_record(edit queue, edit past, change.action, now)
}

fn act_and_record(edit queue: Queue, edit past: History, action: Action, now: Moment) -> Outcome
    fails Refusal {
  if action is :add(_, _, some(deadline)) and deadline <= now { fail Refusal.too_late }

  ended = endings.caused_by(action, now, queue)
  outcome = act(edit queue, action)
  past.record(ended)
  if action is :pull(applied, some(heard)) { past.hear(applied, heard) }

  past.make_room(queue.pending.size)
  queue.free_room_if_empty()
  outcome
}

fn act(edit queue: Queue, action: Action) -> Outcome fails Refusal {
  // `Fleet.apply` claims this too. It's repeated here as a step that the prover needs.
  claim if succeeds { has_taken_effect(action, result, old queue, queue) }

  match action {
    :add(setting, value, deadline) => :added(queue.add(setting, value, deadline))
    :pull(applied, _) => :pulled(queue.pull(applied))
    :resume_after(applied) => :resumed(Frozen.of(queue.resume_after(applied)))
    :withdraw(id) => :withdrawn(queue.withdraw(id))
    :expire => :expired
    :amend(id, value) => {
      queue.amend(id, value)
      :amended
    }
  }
}
