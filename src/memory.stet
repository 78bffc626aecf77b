// Says how much of the memory limit is left for the queues and histories.
import runtime

// How many more bytes may be kept.
pub fn room() -> Size {
  limit = runtime.read(:memory_limit) else return Size.max_items()
  used = runtime.read(:memory_long_lived) else panic("memory is counted wherever it has a limit")
  max(limit / 100 * 70 - used, 0)
}
