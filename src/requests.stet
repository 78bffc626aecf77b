// Parses an operator's lines. README.md has their layout.
import ./command { CommandId, Setting, Value }
import ./lookups { Subject }
import ./utc

pub data Request { buoy: Text, verb: Verb }

pub type Verb =
  | queue(setting: Setting, value: Value, deadline: Moment?)
  | show(Subject)
  | resume(applied: CommandId)
  | withdraw(id: CommandId)
  | amend(id: CommandId, value: Value)

// Returns the token.
pub fn parse_login(line: [u8]) -> Text? { Text(try line.utf8_lossy().strip_prefix("login ")) }

pub fn parse(line: [u8]) -> Request? {
  text = try line.utf8()
  if text.chars.any(char => char.is_unsafe_to_print()) { return none }

  // A list of all the words could take far more memory than the line.
  (name, after_name) = text.cut(' ')
  (buoy, after_buoy) = (try after_name).cut(' ')
  verb: Verb = match (name, after_buoy) {
    ("queue", some(words)) => try parse_command(words, none)
    ("queue_until", some(words)) => {
      (time, after_time) = words.cut(' ')
      try parse_command(try after_time, try utc.parse(time))
    }
    ("list", none) => :show(:queue)
    ("history", none) => :show(:history)
    ("resume", some(id)) => :resume(try parse_id(id))
    ("withdraw", some(id)) => :withdraw(try parse_id(id))
    ("amend", some(words)) => {
      (id, value) = words.cut(' ')
      :amend(try parse_id(id), try Value.of(value else ""))
    }
    else => return none
  }

  Request { buoy, verb }
}

fn parse_command(words: Str, deadline: Moment?) -> Verb? {
  (setting, value) = words.cut(' ')
  :queue(try Setting.of(setting), try Value.of(value else ""), deadline)
}

fn parse_id(word: Str) -> CommandId? { u32.of(try word.parse_digits(10)) }
