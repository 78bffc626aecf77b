// How connections reach the saved queues. Each call returns once what it did is on disk.
import error
import server/slots
import server/state_machine
import ./changes { Action, Change, Outcome, Refusal }
import ./command { Command, CommandId, Pending, Setting, Value }
import ./fleet { Fleet }
import ./lookups { Finding, Query, Subject, View }
import ./memory { Held }
import ./turns { Turn, in_turn }

const max_wait_for_copy = 15s

// The engine needs one type for both of its reasons to turn a change down.
pub type Denial = refused(Refusal) | no_room

pub shared port Engine = state_machine.Machine<Fleet, Change, Query, Outcome, Denial, Finding>

// Loads the queues from the folder, and keeps them there while `serve` runs.
pub fn run(folder: Path, serve: concurrent fn() fails error.Error) {
  state_machine.run(
    Engine,
    folder,
    fleet.new,
    // Without this, the engine would refuse even a pull when memory is short.
    state_machine.Config<Change> { may_grow: memory.adds_a_value },
    execute: (state, change) => state.apply(change) catch refusal { fail Denial.refused(refusal) },
    look_up: (state, query) => lookups.look_up(state, query),
    serve: serve,
    precheck: (state, change) => {
      if not memory.has_room_for(change, state) { fail Denial.no_room }
    },
  )
}

pub fn add(buoy: Str, setting: Setting, value: Value, deadline: Moment?) -> CommandId {
  in_turn(buoy, turn => {
    :added(id) =
      execute(turn, :add(setting, value, deadline)) else panic("adding a command gives its id")
    id
  })
}

// Records the last id that the buoy applied, and passes its next command to `send`, which has to
// write it to the socket before it returns. Returns that command's id, or none if there isn't one.
pub fn deliver<E>(buoy: Str, applied: CommandId, send: fn(Command) fails E) -> CommandId? {
  claim before execute(turn, action) {
    turn.buoy == buoy
      and (action is :pull(id, some(_)) and id == applied or action == :pull(0, none))
  }

  claim if succeeds { last execute returned :pulled(next) and result == next?.id }

  var pull: Action = :pull(applied, Clock.now())
  loop {
    match in_turn(buoy, turn => pull_and_send(turn, pull, send)) {
      :sent(id) => return id
      :nothing_pending => return none
      :expired => pull = changes.try_the_next
    }
  }
}

type Delivery = sent(CommandId) | nothing_pending | expired

fn pull_and_send<E>(turn: Turn, pull: Action, send: fn(Command) fails E) -> Delivery {
  // The clock is read again between saving the pull and handing its command over.
  claim before Pending.command(_) {
    after execute returned _ { Clock.now returned _ }
  }

  :pulled(pulled) = execute(turn, pull) else panic("a pull gives the next command")
  next = pulled else return :nothing_pending

  // Its deadline may have come while the pull was being saved.
  if next.has_expired(Clock.now()) { return :expired }
  send(next.command())
  :sent(next.id)
}

// Returns the commands that were dropped.
pub fn resume_after(buoy: Str, applied: CommandId) -> Held<List<Pending>> {
  in_turn(buoy, turn => {
    hold = memory.hold_for_resume()
    :resumed(dropped) =
      execute(turn, :resume_after(applied)) else panic("resuming gives the dropped commands")
    Held { contents: dropped, hold }
  })
}

// Returns whether the command had been sent.
pub fn withdraw(buoy: Str, id: CommandId) -> Bool {
  in_turn(buoy, turn => {
    :withdrawn(was_sent) =
      execute(turn, :withdraw(id)) else panic("withdrawing says whether the command was sent")
    was_sent
  })
}

pub fn amend(buoy: Str, id: CommandId, value: Value) {
  in_turn(buoy, turn => {
    :amended = execute(turn, :amend(id, value)) else panic("amending says that it's done")
  })
}

// Every change to a queue goes through here. It fails with a Refusal if the rules forbid the
// change, and with an error if there's no memory for it or it can't be saved.
fn execute(turn: Turn, action: Action) -> Outcome {
  claim before state_machine.execute<Fleet, Change>(_, change) {
    change.buoy == turn.buoy
      and change.action == action
      and last Clock.now returned now
      and change.at == now
  }

  claim if succeeds {
    last state_machine.execute<Fleet, Change, Query, Outcome> returned outcome and outcome == result
  }

  change = Change { buoy: turn.buoy, action, at: Clock.now(), room: memory.room() }
  state_machine.execute(Engine, change) catch Denial(denial) {
    match denial {
      :refused(refusal) => fail refusal
      :no_room => fail error.new(507, "there's no room for the change")
    }
  }
}

// Returns a copy of the queue or the history, once the changes that were waiting for the buoy's
// turn are over.
pub fn view(buoy: Str, subject: Subject) -> Held<View> {
  // The time is read in the turn, so that a command which has expired by then can't still end in
  // some other way. The turn isn't kept, or the buoy would wait for other listings.
  now = in_turn(buoy, _ => Clock.now())

  // Copies are made one at a time, so that each is counted before the next looks for room.
  (finding, hold) = slots.run_when_free(
    "copy",
    max_slots: () => 1,
    timeout: max_wait_for_copy,
    () => {
      (byte_limit, set_aside) = memory.room_for_copy(subject)
      (state_machine.look_up(Engine, Query { buoy, subject, at: now, byte_limit }), set_aside)
    },
  ) else fail error.new(503, "other queues are being copied")

  // Otherwise, setting the clock back could revive a command that was shown as expired. If the disk
  // is full, the operator still gets an answer, and a later change saves the expiry.
  if finding.has_unsaved_expiry {
    save_expiry(buoy) catch error.Error(failure) {
      Log.line("couldn't save an expiry for buoy {buoy}: {failure}")
    }
  }

  contents = finding.view else fail error.new(507, "there's no room for the copy")
  Held { contents, hold }
}

fn save_expiry(buoy: Str) { _ = in_turn(buoy, turn => execute(turn, :expire)) }
