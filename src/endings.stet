// Works out the history's lines for the commands that are about to leave a queue.
must only panic explicitly

import ./buoy_queue { Queue }
import ./changes { Action }
import ./command { Pending }
import ./history { Ending, Line }

// Expiry is only noticed later, so these are put in the order of their deadlines.
pub fn expired_by(now: Moment, queue: Queue) -> List<Line> {
  claim result.size == queue.pending.count(waiting => waiting.deadline is some(due) and due <= now)
  claim every waiting in queue.pending {
    if waiting.deadline is some(due) and due <= now {
      result.has(Line(waiting, due, :expired, waiting.id == queue.last_sent))
    }
  }

  claim every line in result { has_true_reach(line, queue) }
  claim every later in 1..result.size { result[later - 1].at <= result[later].at }

  var lines = queue.pending.filter_map(waiting => {
    if not waiting.has_expired(now) { return none }
    some(Line(waiting, try waiting.deadline, :expired, queue.was_sent(waiting.id)))
  })

  lines.sort_by(line => line.at)
  lines
}

// These only apply if the queue doesn't refuse the action.
pub fn caused_by(action: Action, now: Moment, queue: Queue) -> List<Line> {
  claim every line in result { line.at == now and has_true_reach(line, queue) }
  claim every line in result { queue.pending.any(waiting => waiting.id == line.id) }
  claim every later in 0..result.size {
    every earlier in 0..later { result[earlier].id < result[later].id }
  }

  claim every waiting in queue.pending {
    match ending_of(waiting, action) {
      some(ending) => result.has(Line(waiting, now, ending, waiting.id == queue.last_sent))
      none => every line in result { line.id != waiting.id }
    }
  }

  queue.pending.filter_map(waiting => {
    some(Line(waiting, now, try ending_of(waiting, action), queue.was_sent(waiting.id)))
  })
}

fn ending_of(waiting: Pending, action: Action) -> Ending? {
  match action {
    :add(setting, _, _) => if waiting.setting == setting { :replaced } else { none }
    :pull(applied, _) => if waiting.id == applied { :done } else { none }
    :resume_after(applied) => if waiting.id <= applied { :dropped } else { none }
    :withdraw(id) => if waiting.id == id { :withdrawn } else { none }
    :expire | :amend(_, _) => none
  }
}

// No id above `last_sent` has ever been handed out. Only the buoy's word makes a line acknowledged.
spec fn has_true_reach(line: Line, queue: Queue) -> Bool {
  line.reach == if line.id > queue.last_sent { :unsent } else { :sent }
}
