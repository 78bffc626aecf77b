// Only one task at a time may change a buoy's queue or send from it. A pull waits for the disk, and
// without this its command could be superseded or acknowledged during that wait, and still be sent.
//
// Tasks get the turn in the order that they asked, or an older command could replace a newer one.
// That rules out server/slots, where the callers' addresses take turns.
import error
import semaphore { Semaphore }
import tasks

const max_wait = 15s

// A semaphore for each buoy whose turn is taken.
pub port type Lines { by_buoy: Map<Text, Semaphore> = Map() }

pub shared port Turns = Lines { handle }
default Turns = Lines {}

pub fn Lines.handle(edit self, buoy: Str, request: semaphore.Request) -> semaphore.Response {
  edit line = @by_buoy.get_or_insert_by(buoy, () => Semaphore.new(1))
  response = line.handle(request)
  if line.is_idle() { _ = @by_buoy.swap_remove(buoy) }
  response
}

// Only `in_turn` can make one, and it lends it to the work.
pub check Turn { pub buoy: Str }

pub fn in_turn<T, E>(buoy: Str, work: fn(Turn) -> T fails E) -> T {
  claim before Turns.handle(line, _) { line == buoy }

  semaphore.with_permit_from(request => Turns.handle(buoy, request), max_wait, () => {
    work(Turn { buoy })
  }) catch tasks.CancelReason(_) {
    fail error.new(503, "the buoy's queue is busy")
  }
}
