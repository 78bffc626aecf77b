// Compares a buoy's queue and history with a slow model, which is written from README.md and
// NOTES.md and shares no logic with the code.
import ./changes { Action, Change, Refusal }
import ./command { Pending, Value }
import ./fleet
import ./history { Ending, Line, Reach }
import ./lookups { Query }

// With so few settings, ids and seconds, random steps often meet.
type Topic = depth | rate | mission
type Few = u32 where it <= 3

// An id is given as how far it's below the next unused one.
type Step =
  | add(Topic)
  | add_until(Topic, seconds_ahead: Few)
  | hello(back: Few)
  | acknowledge_last
  | withdraw(back: Few)
  | amend(back: Few, value: Few)
  | resume(back: Few)
  | wait(seconds: Few)

type Entry { command: Pending, reach: Reach = :unsent, end: (Moment, Ending)? = none }

// Nothing is ever removed from `entries`, and a command expires as soon as the clock gets there.
type Model {
  entries: List<Entry> = [],
  end_order: List<u32> = [],
  now: Moment = Moment.epoch(),
  last_heard: Moment? = none,
  highest_id: u32 = 0,
  highest_known: u32 = 0,  // The highest id that was sent or resumed.
}

fn Model.pending(self) -> List<Pending> {
  @entries.filter(entry => entry.end is none).map(entry => entry.command)
}

fn Model.end(edit self, ending: Ending, applies: fn(Pending) -> Bool) {
  for edit entry in @entries {
    if entry.end is none and applies(entry.command) {
      entry.end = (@now, ending)
      @end_order.push(entry.command.id)
    }
  }
}

fn Model.lines(self) -> List<Line> {
  @end_order.map(id => {
    Entry { command, reach, end } =
      copy (@entries.first_where(entry => entry.command.id == id) else panic("it was queued"))
    (at, ending) = end else panic("it has ended")
    Line { id, at, ending, reach, setting: command.setting, value: command.value }
  })
}

fn Model.add(edit self, topic: Topic, deadline: Moment?) {
  if deadline == @now { fail Refusal.too_late }
  @end(:replaced, each => each.setting == topic.name)
  @highest_id += 1
  command = Pending { id: @highest_id, setting: topic.name, value: "{@highest_id}", deadline }
  @entries.push(Entry { command })
}

fn Model.hear(edit self, id: u32) {
  if id > @highest_known { fail Refusal.unknown_id }
  @last_heard = @now
  @end(:done, each => each.id == id)
  next = @pending().first()?.id
  for edit entry in @entries {
    if entry.command.id == id and entry.reach is :sent { entry.reach = :acknowledged }
    if entry.command.id == next { entry.reach = :sent }
  }

  @highest_known = next else @highest_known
}

fn Model.amend(edit self, id: u32, value: Value) {
  edit entry = @entries.first_where(each => each.command.id == id and each.end is none)
    else fail Refusal.cannot_amend
  if entry.reach is not :unsent and entry.command.value != value { fail Refusal.cannot_amend }
  entry.command.value = value
}

fn Model.act(edit self, action: Action) {
  match action {
    :add(setting, _, due) => @add(Topic.from_name(setting) else panic("it's a topic"), due)
    :pull(id, _) => @hear(id)
    :withdraw(id) => {
      if not @pending().any(each => each.id == id) { fail Refusal.not_pending }
      @end(:withdrawn, each => each.id == id)
    }
    :amend(id, value) => @amend(id, value)
    :resume_after(id) => {
      if id <= @highest_known { fail Refusal.not_ahead }
      @end(:dropped, each => each.id <= id)
      @highest_known = id
      @highest_id = max(@highest_id, id)
    }
    else => panic("no step does that")
  }
}

fn Model.wait(edit self, seconds: Few) {
  for _ in 0..seconds {
    @now += 1s
    now = @now
    @end(:expired, each => each.deadline == now)
  }
}

fn Model.id_at(self, back: Few) -> u32 { u32(max(Int(@highest_id) + 1 - back, 0)) }

fn refusal_of(work: fn() fails Refusal) -> Refusal? {
  work() catch refusal { return refusal }
  none
}

test "a queue and its history agree with a model that keeps every command" (steps: List<Step>) {
  var state = fleet.new(), model = Model {}
  for step in steps {
    value = "{model.highest_id + 1}"
    action: Action = match step {
      :add(topic) => :add(topic.name, value, none)
      :add_until(topic, ahead) => :add(topic.name, value, model.now + 1s * Int(ahead))
      :hello(back) => :pull(model.id_at(back), model.now)
      :acknowledge_last => :pull(model.highest_known, model.now)
      :withdraw(back) => :withdraw(model.id_at(back))
      :amend(back, new_value) => :amend(model.id_at(back), "{new_value}")
      :resume(back) => :resume_after(model.id_at(back))
      :wait(seconds) => {
        model.wait(seconds)
        query = Query { buoy: "argo", subject: :history, at: model.now, byte_limit: 1 << 20 }
        expect lookups.look_up(state, query).view is some(:history(shown))
          and shown.lines == model.lines()
        continue
      }
    }

    change = Change { buoy: "argo", action, at: model.now }
    expect refusal_of(() => { _ = state.apply(change) }) == refusal_of(() => model.act(action))
    expect state.queue_of("argo").pending == model.pending()
    expect state.history_of("argo").lines == model.lines()
    expect state.history_of("argo").last_heard == model.last_heard
  }
}
