// Works out the history's lines for the commands that are about to leave a queue.
must only panic explicitly

import ./buoy_queue { Queue }
import ./command { Pending }
import ./fleet { Action }
import ./history { Ending, Line }

// Expiry is only noticed later, so these are put in the order of their deadlines.
pub fn expired_by(now: Moment, queue: Queue) -> List<Line> {
  var lines = queue.pending.filter_map(waiting => {
    if not waiting.has_expired(now) { return none }
    some(Line(waiting, try waiting.deadline, :expired, queue.was_sent(waiting.id)))
  })

  lines.sort_by(line => line.at)
  lines
}

// These only apply if the queue doesn't refuse the action.
pub fn caused_by(action: Action, now: Moment, queue: Queue) -> List<Line> {
  queue.pending.filter_map(waiting => {
    some(Line(waiting, now, try ending_of(waiting, action), queue.was_sent(waiting.id)))
  })
}

fn ending_of(waiting: Pending, action: Action) -> Ending? {
  match action {
    :add(setting, _) | :add_until(setting, _, _) => {
      if waiting.setting == setting { :replaced } else { none }
    }
    :pull(applied) | :report(applied, _) => if waiting.id == applied { :done } else { none }
    :resume_after(applied) => if waiting.id <= applied { :dropped } else { none }
    :withdraw(id) => if waiting.id == id { :withdrawn } else { none }
    :expire => none
  }
}
