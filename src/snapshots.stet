// How the fleet is written to a snapshot, and read back. `Part` exists only for saved data.
part of fleet

// A snapshot's rows are copied as they're written and read back, and if memory is too short for
// that the server ends. A whole queue can take 4 MB, so a long one is saved as several rows.
const items_per_row = 16

// Some of a buoy's commands and some of its history. Rows used to hold whole queues, and the
// version stops a build from that time, which would keep only the last part of each.
pub data Part { buoy: Text, queue: Queue, history: History? = none }

pub Part is Bytes {
  is_saved = true
  version = 2

  fn upgrade(take whole: (Text, Queue)) -> Part { Part { buoy: whole.0, queue: whole.1 } }
}

pub Fleet is state_machine.InRows {
  Row = Part

  fn each_row(self, save: fn(take Part)) {
    for buoy, queue in @queues {
      past = @histories.get(buoy)
      line_count = past?.lines.size else 0

      // An empty queue has a row too, for its ids.
      for first in 0..max(max(queue.pending.size, line_count), 1) by items_per_row {
        save(Part {
          buoy,
          queue: queue.part(min(first, queue.pending.size), items_per_row),
          history: past.map(whole => whole.part(min(first, whole.lines.size), items_per_row)),
        })
      }
    }
  }

  fn restore(edit self, row: Part) {
    claim every other: Text {
      other == row.buoy or @queues.get(other) == (old @queues).get(other)
    }

    claim @queue_of(row.buoy).pending == (old self).queue_of(row.buoy).pending + row.queue.pending
    claim @queue_of(row.buoy).has_same_ids(row.queue)

    queue = match @queues.swap_remove(row.buoy) {
      some(earlier) => buoy_queue.join(earlier, row.queue) else panic("a snapshot's rows don't fit")
      none => row.queue
    }

    if row.history is some(part) {
      edit past = @histories.get_or_insert(row.buoy, History.new())
      past.restore(part)
      past.make_room(queue.pending.size)
    }

    @queues[row.buoy] = queue
  }
}
