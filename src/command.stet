// What an operator can tell a buoy to do. The server doesn't interpret settings or their values.

pub const max_setting_size = 64
pub const max_value_size = 4096

// Each buoy's commands are numbered from 1, in the order that they were queued. 0 stands for none.
pub type CommandId = u32

// There's no upper case, so that `Depth` can't be queued beside the `depth` it was meant to
// replace.
pub type Setting = Text
  where 1 <= it.size <= max_setting_size
    and it.bytes.all(byte => byte is 'a'..='z' | '0'..='9' | '_' | '-' | '.')

pub type Value = Text where it.size <= max_value_size

pub data Command { id: CommandId, setting: Setting, value: Value }

// A command in a queue. Its deadline stays on the server, and isn't part of its frame.
pub data Pending { id: CommandId, setting: Setting, value: Value, deadline: Moment? = none }

pub fn Pending.command(self) -> Command { Command { id: @id, setting: @setting, value: @value } }

pub fn Pending.has_expired(self, now: Moment) -> Bool { @deadline is some(due) and due <= now }
