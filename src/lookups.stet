// Copies a buoy's queue or history for an operator to read. Like the fleet, this runs in the
// engine, so a panic would end the server.
must only panic explicitly

import ./buoy_queue { Queue }
import ./endings
import ./fleet { Fleet }
import ./history { History }

// Asks for a copy of a buoy's queue or history as it is at that time, unless its settings and
// values add up to more than the limit.
pub data Query { buoy: Text, subject: Subject, at: Moment, byte_limit: Size }

pub type Subject = queue | history

pub type View = queue(Queue) | history(History)

// There's no view if it would have been too large.
pub data Finding { view: Frozen<View>?, has_unsaved_expiry: Bool }

pub fn look_up(state: Fleet, query: Query) -> Finding {
  spec current = state.queue_of(query.buoy)
  claim if query.subject is :queue {
    if current.byte_count(query.at) > query.byte_limit {
      result.view is none
    } else {
      result.view is some(:queue(copied)) and copied == current.as_of(query.at)
    }
  }

  // A history is shown with the lines that the next change will record for what has expired.
  spec recorded = state.history_of(query.buoy)
  claim if result.view is some(:history(shown)) {
    shown.lines == (recorded.lines + endings.expired_by(query.at, current)).last_items(1000)
      and shown.last_heard == recorded.last_heard
  }

  has_unsaved_expiry = state.queues.get(query.buoy) is some(queue)
    and queue.pending.any(waiting => waiting.has_expired(query.at))
  Finding { view: view(state, query).map(copied => Frozen.of(copied)), has_unsaved_expiry }
}

fn view(state: Fleet, query: Query) -> View? {
  match query.subject {
    :queue => :queue(try copy_queue(state, query))
    :history => :history(try copy_history(state, query))
  }
}

fn copy_queue(state: Fleet, query: Query) -> Queue? {
  queue = state.queues.get(query.buoy) else return Queue.new()
  if queue.byte_count(query.at) <= query.byte_limit { queue.as_of(query.at) } else { none }
}

fn copy_history(state: Fleet, query: Query) -> History? {
  var past = state.history_of(query.buoy)
  if state.queues.get(query.buoy) is some(queue) {
    past.record(endings.expired_by(query.at, queue))
  }

  if past.byte_count() <= query.byte_limit { past } else { none }
}
