// The changes that can be made to a buoy's queue, and their answers. fleet.stet applies them.
must only panic explicitly

part logged_actions

import bytes { Bytes }
import ./command { CommandId, Pending, Setting, Value }

// A change is written to the log, and applied again after a restart. Only one that was logged by a
// build from before deadlines has no time.
pub data Change {
  buoy: Text,
  action: Action,
  at: Moment? = none,
  room: Size = 0,  // The memory that was left for it, for `memory.has_room_for`. It isn't logged.
}

pub Change is Bytes { skip room }

pub type Action =
  | add(setting: Setting, value: Value, deadline: Moment?)
  // Acknowledges an id, and hands out the next command. `heard` is when the buoy gave that id.
  // It's none in `try_the_next`, and in a log from before there were histories.
  | pull(applied: CommandId, heard: Moment?)
  | resume_after(applied: CommandId)
  | withdraw(id: CommandId)
  | amend(id: CommandId, value: Value)
  | expire  // Does only what every change begins with.

// Hands out the next command with no word from the buoy. It acknowledges nothing, since no command
// has the id 0.
pub const try_the_next: Action = :pull(0, none)

// The dropped commands are handed over without a copy, which there may be no memory for.
pub type Outcome =
  | added(CommandId)
  | pulled(Pending?)
  | resumed(dropped: Frozen<List<Pending>>)
  | withdrawn(was_sent: Bool)
  | expired
  | amended

// Why a change goes against the rules, whatever memory there is. An operator is told the case's
// name.
pub type Refusal =
  | too_many_settings
  | out_of_ids
  | unknown_id  // The buoy reported an id that's higher than any that it was sent.
  | not_ahead   // There's no need to resume, since the buoy may report that id already.
  | too_far     // Resuming would skip too many ids.
  | not_pending
  | too_late      // The deadline has already come.
  | cannot_amend  // The command isn't pending, or has been sent with another value.
