// What became of the commands that have left one buoy's queue.
must only panic explicitly

import bytes { Bytes }
import ./command { CommandId, Pending, Setting, Value, max_setting_size }

const max_lines = 1000
const max_kept_size = 200
const max_excerpt_size = max_kept_size + 3

// The most that a history's settings and values can add up to.
pub const full_history_bytes = max_lines * (max_setting_size + max_excerpt_size)

pub type Ending = done | replaced | withdrawn | expired | dropped
pub type Reach = unsent | sent | acknowledged
pub type Excerpt = Text where it.size <= max_excerpt_size

pub data Line {
  id: CommandId,
  ending: Ending,
  reach: Reach,
  at: Moment,
  setting: Setting,
  value: Excerpt,
}

pub fn Line.new(ended: Pending, at: Moment, ending: Ending, was_sent: Bool) -> Line {
  reach: Reach = if was_sent { :sent } else { :unsent }
  Line { id: ended.id, at, ending, reach, setting: ended.setting, value: excerpt(ended.value) }
}

fn excerpt(value: Value) -> Excerpt {
  claim if value.size <= 200 { result == value } else { result == value.first_bytes(200) + "..." }

  if value.size <= max_kept_size { value } else { value.first_bytes(max_kept_size) + "..." }
}

pub type History { pub readonly lines: List<Line> = [], pub readonly last_heard: Moment? = none }
  claim @lines.size <= max_lines

pub History is Bytes

pub fn History.new() -> History { History {} }

// Adds lines, and forgets as many of the oldest as it has to.
pub fn History.record(edit self, ended: [Line]) {
  claim @lines == (old @lines + ended).last_items(1000)
  claim @last_heard == old @last_heard

  kept = ended.last_items(max_lines)
  @lines.remove_range(0, max(@lines.size + kept.size - max_lines, 0))
  @lines.extend(kept)
}

// Commands end even when memory is short, so the room for their lines is taken beforehand. It grows
// in powers of two, so that a history takes no more once it's restored than it did before.
pub fn History.make_room(edit self, pending_count: Size) {
  claim self == old self

  var room = 1
  while room < min(@lines.size + pending_count, max_lines) { room *= 2 }

  @lines.reserve(room - @lines.size)
}

// Notes that the buoy gave this id in a hello or an acknowledgement.
pub fn History.hear(edit self, id: CommandId, at: Moment) {
  claim @lines == (old @lines).map(line => after_hearing(line, id))
  claim @last_heard == at

  for edit line in @lines {
    if line.id == id and line.reach is :sent { line.reach = :acknowledged }
  }

  @last_heard = at
}

// Only that very id acknowledges a line, only if it was sent, and nothing else in it changes.
pub spec fn after_hearing(line: Line, id: CommandId) -> Line {
  if line.id == id and line.reach == :sent { Line { ..line, reach: :acknowledged } } else { line }
}

// The size of the lines' settings and values.
pub fn History.byte_count(self) -> Int {
  claim result <= full_history_bytes

  @lines.sum(line => line.setting.size + line.value.size)
}

// Returns a copy that has only `count` of the lines, or as many as there are from `first` on.
pub fn History.part(self, first: Size, count: Size) -> History {
  require first <= @lines.size
  claim result.lines == @lines[first..].first_items(count) and result.last_heard == @last_heard

  History { lines: @lines[first..].first_items(count), last_heard: @last_heard }
}

// Puts a part back, after those that came before it.
pub fn History.restore(edit self, back: History) {
  claim @lines == (old @lines + back.lines).last_items(1000) and @last_heard == back.last_heard

  @record(back.lines)
  @last_heard = back.last_heard
}
