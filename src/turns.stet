// Only one task at a time may change a buoy's queue or send from it. A pull waits for the disk, and
// without this its command could be superseded or acknowledged during that wait, and still be sent.
import error
import server/slots

const max_wait = 15s

// Only `in_turn` can make one, and it lends it to the work.
pub check Turn { pub buoy: Str }

pub fn in_turn<T, E>(buoy: Str, work: fn(Turn) -> T fails E) -> T {
  claim before slots.run_when_free(key, _, _) { key == key_of(buoy) }

  slots.run_when_free(key_of(buoy), () => 1, max_wait, () => work(Turn { buoy }))
    else fail error.new(503, "the buoy's queue is busy")
}

fn key_of(buoy: Str) -> Text { "buoy {buoy}" }
