// Shares out the memory limit. Near it the runtime stops connections without a word, so everything
// that can grow has a share, and gets `try_later` once that's used up. The rules are these:
//
// - A connection needs a place at its port, which `bytes_per_buoy_connection` and
//   `bytes_per_operator_connection` decide.
// - A change has to pass `has_room_for`. The engine also has a check of its own, at 70% of the
//   limit, for one that `adds_a_value`.
// - A `list` or a `history` has to fit in what `room_for_copy` allows.
// - A `resume` needs `hold_for_resume` to succeed.
import error
import runtime
import ./buoy_queue { full_queue_bytes }
import ./changes { Change }
import ./command { max_value_size }
import ./fleet { Fleet }
import ./history { full_history_bytes }
import ./lookups { Subject }

// What's kept includes the tokens, the queues, the histories and any large listing. Its share has
// to be well over a half, since a snapshot borrows whatever is free below that.
const kept_percent = 66
const code_size = 2_200_000  // The runtime counts about this much of the program itself.

// Other replies have this share to themselves, so that they can be sent when the rest is full.
const replies_percent = 4

// Connections get the rest. The listener lets each port have a quarter of the limit, which is more
// than is left, so these are several times the 40 KB or so that a busy one really takes.
pub const bytes_per_buoy_connection = 128 << 10
pub const bytes_per_operator_connection = 160 << 10

// About what it takes to double both of the fleet's maps, for each buoy that's in them.
const doubling_bytes_per_buoy = 256

// A copy counts as small up to the limit divided by this, which is 64 KB under 16 MB. Even there,
// three small copies fit in the replies' share together.
const small_copy_divisor = 256

// A copy takes more than its settings and values. The allocator rounds each text up, for which we
// allow an eighth, and each of a thousand commands or lines has a record that holds its texts.
const rounding_divisor = 8
const bytes_for_records = 1000 * 120

fn limit() -> Size? { runtime.read(:memory_limit).map(bytes => Size(bytes)) }

// How many more bytes may be kept.
pub fn room() -> Size {
  all = limit() else return Size.max_items()
  used = runtime.read(:memory_long_lived) else panic("memory is counted wherever it has a limit")
  max(all / 100 * kept_percent - code_size - used, 0)
}

// The other actions only end commands, whose lines have had their room since they were queued.
pub fn adds_a_value(change: Change) -> Bool { change.action is :add(_, _, _) | :amend(_, _) }

// Whether a change fits in the memory that was left for it. This is asked before it's logged.
pub fn has_room_for(change: Change, state: Fleet) -> Bool {
  claim never panics  // The engine calls this, so a panic would end the server.

  // However full the memory is, a command can be pulled, acknowledged and withdrawn.
  claim if change.action is :pull(_, _) | :withdraw(_) {
    if state.queue_of(change.buoy).pending.size > 0 { result }
  }

  // Nothing adds a buoy without room, not even a change that its queue would refuse.
  claim if result and change.room == 0 {
    state.queues.has(change.buoy) or state.histories.has(change.buoy)
  }

  // A queue from an earlier build gets its history regardless, or it could never be emptied.
  is_known = state.histories.has(change.buoy)
    or state.queues.get(change.buoy) is some(queue) and not queue.pending.is_empty()

  // Any new buoy may be the one that makes the maps double.
  for_buoy = if is_known { 0 } else { (state.queues.size + 1) * doubling_bytes_per_buoy }
  for_value = if adds_a_value(change) { max_value_size } else { 0 }
  for_buoy <= change.room - for_value
}

// Returns how many bytes of settings and values a copy may hold. Unless there's room to keep the
// largest, it has to be small, and memory is set aside for it.
pub fn room_for_copy(subject: Subject) -> (Size, Hold?) {
  largest = match subject {
    :queue => full_queue_bytes
    :history => full_history_bytes
  }

  all = limit() else return (largest, none)
  if room() >= memory_for(largest) { return (largest, none) }

  small = min(all / small_copy_divisor, largest)
  (small, hold(memory_for(small)))
}

// The commands that a resume drops aren't freed until they've been sent, so meanwhile their lines
// in the history take memory of their own.
pub fn hold_for_resume() -> Hold { hold(memory_for(full_history_bytes)) }

// The most that a thousand commands or lines take, if their settings and values have this size.
fn memory_for(byte_count: Size) -> Size {
  byte_count + byte_count / rounding_divisor + bytes_for_records
}

// Sets memory aside before a reply is made. All that's set aside has to fit either in the replies'
// own share or in what may still be kept.
fn hold(bytes: Size) -> Hold {
  share = (limit() else 0) / 100 * replies_percent
  Holds.hold(bytes, max(share, room())) else fail error.new(507, "there's no room for the reply")
}

// What a reply lists. It's frozen so that the engine hands it over without a copy, and so that
// `room` counts it for as long as its operator takes to read it.
pub data Held<T: Owned> { contents: Frozen<T>, hold: Hold? }

// Memory that's set aside for a reply, until this is dropped.
pub unique type Hold { bytes: Size } cleanup Holds.release(bytes)

pub type Ledger { held: Int = 0 }

pub shared port Holds = Ledger { hold, release }
default Holds = Ledger {}

pub fn Ledger.hold(edit self, bytes: Size, available: Size) -> Hold? {
  claim result is none or @held <= available

  if @held > available - bytes { return none }
  @held += bytes
  Hold { bytes }
}

pub fn Ledger.release(edit self, bytes: Size) { @held -= bytes }
