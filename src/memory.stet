// Shares out the memory limit. Near it the runtime stops connections without a word, so everything
// that can grow has a share, and is told to try later once that's used up.
import error
import runtime

// What's kept includes the tokens, the queues, the histories and any large listing. Its share has
// to be well over a half, since a snapshot borrows whatever is free below that.
const kept_percent = 66
const code_size = 2_200_000  // The runtime counts about this much of the program itself.

// Other replies have this share to themselves, so that they can be sent when the rest is full.
const replies_percent = 4

// Connections get the rest. The listener lets each port have a quarter of the limit, which is more
// than is left, so these are several times the 40 KB or so that a busy one really takes.
pub const bytes_per_buoy_connection = 128 << 10
pub const bytes_per_operator_connection = 160 << 10

pub fn limit() -> Size? { runtime.read(:memory_limit).map(bytes => Size(bytes)) }

// How many more bytes may be kept.
pub fn room() -> Size {
  all = limit() else return Size.max_items()
  used = runtime.read(:memory_long_lived) else panic("memory is counted wherever it has a limit")
  max(all / 100 * kept_percent - code_size - used, 0)
}

// What a reply lists. It's frozen so that the engine hands it over without a copy, and so that
// `room` counts it for as long as its operator takes to read it.
pub data Held<T: Owned> { contents: Frozen<T>, hold: Hold? }

// Memory that's set aside for a reply, until this is dropped.
pub unique type Hold { bytes: Size } cleanup Holds.release(bytes)

pub type Ledger { held: Int = 0 }

pub shared port Holds = Ledger { hold, release }
default Holds = Ledger {}

pub fn Ledger.hold(edit self, bytes: Size, available: Size) -> Hold? {
  claim result is none or @held <= available

  if @held > available - bytes { return none }
  @held += bytes
  Hold { bytes }
}

pub fn Ledger.release(edit self, bytes: Size) { @held -= bytes }

// Sets memory aside before a reply is made. All that's set aside has to fit either in the replies'
// own share or in what may still be kept.
pub fn hold(bytes: Size) -> Hold {
  share = (limit() else 0) / 100 * replies_percent
  Holds.hold(bytes, max(share, room())) else fail error.new(507, "there's no room for the reply")
}
